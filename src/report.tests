import ./figures { History }
import ./rounding { Rounding }
import ./samples { history, stated }

fn recovered(published: History) -> Recovery {
  recovery.recover(published.figures(Rounding { direction: :down }))
}

fn lines_of(published: History) -> List<Text> {
  as_text("moon-1", published.released, recovered(published)).lines()[1..].map(line => "{line}")
}

test "weekly totals with no gaps give every day exactly" {
  reads = [900, 400, 0, 70, 65, 30, 31, 12, 0, 0, 5, 800, 3, 2, 1, 0, 9]
  weekly =
    List.filled_by(reads.size, day => stated(10 + day, reads[max(day - 6, 0)..day + 1].sum()))
  expect lines_of(history(weekly))
    == List.filled_by(reads.size, day => "  2027-01-{10 + day}  {reads[day]}")
}

test "a rounded count narrows the days around a missing total" {
  expect lines_of(history([stated(10, 900), stated(12, 1500)], [stated(11, "1.3K")]))
    == ["  2027-01-10  900", "  2027-01-11  400 to 499", "  2027-01-12  101 to 200"]
}

test "a day that no figure covers has no ceiling" {
  expect lines_of(history([stated(17, 0)]))[..2] == ["  2027-01-10  0 or more", "  2027-01-11  0"]
}

test "there are no reads before the release" {
  expect lines_of(history([stated(9, 0)])) == ["  no figures since the release"]
  expect lines_of(history([stated(9, 4), stated(10, 50)])) == [
    "  contradiction: this figure can't be true",
    "    seven-day total for 2027-01-09 (before the release): 4, published 2027-01-10T00:00:00.000Z",
    "  2027-01-10  50 (provisional)",
  ]
}

test "figures that contradict are named, and neither one nor their average is used" {
  expect lines_of(history([stated(10, 900), stated(11, 2000)], [stated(10, "1.1K")])) == [
    "  contradiction: these figures can't all be true",
    "    seven-day total for 2027-01-10: 900, published 2027-01-11T00:00:00.000Z",
    "    lifetime count for 2027-01-10: 1.1K, published 2027-01-11T00:00:00.000Z",
    "  2027-01-10  0 to 2000 (provisional)",
    "  2027-01-11  0 to 2000 (provisional)",
  ]
}

test "an episode's id can't forge a line" {
  expect as_text("a\n  2027-01-10  5", history().released, recovered(history())).lines().size == 2
}
