fn counts(text: Str, direction: Direction, has_significant_zeros: Bool = false) -> (Int, Int)? {
  found = try Rounding { direction, has_significant_zeros }.counts_shown_as(text)
  (found.low, found.high)
}

test "each direction has its own margins" {
  expect counts("1.2K", :nearest) == (1150, 1250)
  expect counts("1.2K", :down) == (1200, 1299)
  expect counts("1.2K", :up) == (1101, 1200)
  expect counts("1.2K", :unknown) == (1101, 1299)
}

test "the last digit that's shown sets the step" {
  expect counts("1K", :down) == (1000, 1999)
  expect counts("1.0k", :down) == (1000, 1099)
  expect counts(" 3.45 M ", :down) == (3_450_000, 3_459_999)
  expect counts("2B", :down) == (2_000_000_000, 2_999_999_999)
  expect counts("0.0K", :nearest) == (0, 50)
}

test "a count that has all of its digits is exact" {
  direction = each(Direction.all)
  expect counts("1,234,567", direction) == (1_234_567, 1_234_567)
  expect counts("1.234K", direction) == (1234, 1234)
  expect counts("0", direction) == (0, 0)
}

test "closing zeros may come from rounding, unless they're known not to" {
  expect counts("12,300", :down) == (12_300, 12_399)
  expect counts("120K", :down) == (120_000, 129_999)
  expect counts("12,300", :down, has_significant_zeros: true) == (12_300, 12_300)
  expect counts("120K", :down, has_significant_zeros: true) == (120_000, 120_999)
}

test "anything else is refused" {
  text = each(
    "",
    "K",
    "-5",
    "1.5",
    "1.K",
    ".5K",
    "1,2K",
    ",123",
    "1.2.3K",
    "1.2,3M",
    "1.2345K",
    "1K+",
    "1.2만",
    "9223372036854775808",
    "9223372037B",
    "9223372036B",
  )
  expect counts(text, :unknown) is none
}

test "a count is among those that its display stands for" (count: u32, direction: Direction) {
  reads = Int(count)
  hundreds = match direction {
    :down => reads / 100
    :up => (reads + 99) / 100
    :nearest | :unknown => (reads + 50) / 100
  }

  for assumed in [direction, :unknown] {
    (low, high) = counts("{hundreds / 10}.{hundreds % 10}K", assumed) else panic("it's a count")
    expect low <= reads <= high
  }
}

test "no text makes it panic" (text: Text, rounding: Rounding) {
  _ = rounding.counts_shown_as(text)
}
