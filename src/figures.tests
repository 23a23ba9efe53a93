import ./samples { history, january, stated }

fn History.limits(self) -> List<Limit> {
  @figures(Rounding { direction: :down }).map(figure => figure.limit)
}

fn History.shown(self) -> List<Text> { @figures(Rounding {}).map(figure => figure.shown) }

test "a weekly total covers its date and the six before it, back to the release" {
  (day, start, end) = each((1, 0, 0), (9, 0, 0), (10, 0, 1), (16, 0, 7), (17, 1, 8), (31, 15, 22))
  expect history(weekly: [stated(day, 5)]).limits() == [Limit { start, end, low: 5, high: 5 }]
}

test "a lifetime count covers every day since the release" {
  expect history(lifetime: [stated(31, "1.2K")]).limits()
    == [Limit { start: 0, end: 22, low: 1200, high: 1299 }]
}

test "the latest statement of a date stands, whatever the order of the list" {
  weekly: List<Statement<Int>> = [
    stated(12, 7, 48h),
    stated(12, 8, 72h),
    stated(11, 3),
    stated(12, 9),
  ]
  expect history(weekly).shown() == ["3", "8"]
  expect history(weekly.reversed()).shown() == ["3", "8"]
}

test "one kind of figure doesn't restate the other" {
  expect history([stated(12, 7)], [stated(12, "9", 48h)]).shown() == ["7", "9"]
}

test "statements that tie all stand, and a repeat counts once" {
  expect history([stated(12, 7), stated(12, 8), stated(12, 7)]).shown() == ["7", "8"]
}

test "a count that can't be read is refused, unless it was restated" {
  expect history(lifetime: [stated(12, "lots")]).shown() fails :not_a_count(_, "lots")
  expect history(lifetime: [stated(12, "lots"), stated(12, "9", 48h)]).shown() == ["9"]
}

test "a figure for an unfinished day is refused, allowing for time zones" {
  expect history([stated(12, 7, 10h)]).shown() == ["7"]
  expect history([stated(12, 7, each(10h - 1s, -25h))]).shown() fails :premature(:weekly, _)
}
