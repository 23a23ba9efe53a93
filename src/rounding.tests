import random

fn counts(text: Str, direction: Direction, has_significant_zeros: Bool = false) -> (Int, Int)? {
  found = try Rounding { direction, has_significant_zeros }.counts_shown_as(text)
  (found.low, found.high)
}

test "each direction has its own margins" {
  expect counts("1.2K", :nearest) == (1150, 1250)
  expect counts("1.2K", :down) == (1200, 1299)
  expect counts("1.2K", :up) == (1101, 1200)
  expect counts("1.2K", :unknown) == (1101, 1299)
}

test "the last digit that's shown sets the step" {
  expect counts("1K", :down) == (1000, 1999)
  expect counts("1.0k", :down) == (1000, 1099)
  expect counts(" 3.45 M ", :down) == (3_450_000, 3_459_999)
  expect counts("2B", :down) == (2_000_000_000, 2_999_999_999)
  expect counts("0.0K", :nearest) == (0, 50)
}

test "a count that has all of its digits is exact" {
  direction = each(Direction.all)
  expect counts("1,234,567", direction) == (1_234_567, 1_234_567)
  expect counts("1.234K", direction) == (1234, 1234)
  expect counts("0", direction) == (0, 0)
}

test "closing zeros may come from rounding, unless they're known not to" {
  expect counts("12,300", :down) == (12_300, 12_399)
  expect counts("120K", :down) == (120_000, 129_999)
  expect counts("12,300", :down, has_significant_zeros: true) == (12_300, 12_300)
  expect counts("120K", :down, has_significant_zeros: true) == (120_000, 120_999)
}

test "anything else is refused" {
  text = each(
    "",
    "K",
    "-5",
    "1.5",
    "1.K",
    ".5K",
    "1,2K",
    ",123",
    "1.2.3K",
    "1.2,3M",
    "1,234,",
    "1234,567",
    "1,2345",
    "1 234",
    "1.2345K",
    "1K+",
    "1.2만",
    "9223372036854775808",
    "9223372037B",
    "9223372036B",
  )
  expect counts(text, :unknown) is none
}

test "a comma after a leading zero isn't taken to set off thousands" {
  expect counts("0,500K", :unknown) is none
}

test "commas are only read where they'd be written for that number" {
  var texts: List<Text> = [""]
  for _ in 0..9 {
    texts = texts.flat_map(text => ["0", "7", ","].map(last => text + last))
    misread = texts.filter(text => {
      written = text.replace(",", "").to_int().map(number => number.with_commas())
      text.has(',') and (counts(text, :unknown) is not none) != (written == text)
    })

    expect misread == []
  }
}

test "a count is among those that its display stands for" (count: u32, direction: Direction) {
  reads = Int(count)
  hundreds = match direction {
    :down => reads / 100
    :up => (reads + 99) / 100
    :nearest | :unknown => (reads + 50) / 100
  }

  for assumed in [direction, :unknown] {
    (low, high) = counts("{hundreds / 10}.{hundreds % 10}K", assumed) else panic("it's a count")
    expect low <= reads <= high
  }
}

// How a partner would display a count, with `places` digits after the point.
fn display(count: Int, direction: Direction, suffix: Str, places: Int, has_commas: Bool) -> Text {
  scale = Int(10).pow(places)
  step = Int(1000).pow(["", "K", "M", "B"].find(suffix) else panic("it's a suffix")) / scale
  digits = match direction {
    :down => count / step
    :up => count.ceil_div(step)
    :nearest | :unknown => (count + step / 2) / step
  }

  whole = if has_commas { (digits / scale).with_commas() } else { "{digits / scale}" }
  if places == 0 { whole + suffix } else { "{whole}.{(digits % scale).zero_pad(places)}{suffix}" }
}

test "a display stands for the counts that give it, in every style" (seed: u32) {
  var rng = random.new(seed)
  count = rng.below(10_000) * Int(10).pow(rng.below(10)) + rng.below(3)
  for (suffix, places) in [("", 0), ("K", 0), ("K", 1), ("K", 3), ("M", 0), ("M", 2), ("B", 1)] {
    has_commas = rng.below(2) == 0
    for direction in [Direction.down, :up, :nearest] {
      text = display(count, direction, suffix, places, has_commas)
      (least, most) = counts(text, :unknown) else panic("it's a count")
      (low, high) = counts(text, direction, has_significant_zeros: true) else panic("it's a count")
      expect least <= low <= count <= high <= most

      // A count that's exactly halfway may have gone down, though `display` takes it up.
      highest = if direction == :nearest and low < high { high - 1 } else { high }
      expect [low, highest].all(end => display(end, direction, suffix, places, has_commas) == text)
      expect display(highest + 1, direction, suffix, places, has_commas) != text
      expect low == 0 or display(low - 1, direction, suffix, places, has_commas) != text
    }
  }
}

test "no text makes it panic" (text: Text, rounding: Rounding) {
  _ = rounding.counts_shown_as(text)
}
