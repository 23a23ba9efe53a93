// Reads a count that was rounded for display, such as 1.2K, as the numbers that it may stand for.

// Which way the partner rounds. `unknown` allows for all of the others.
pub type Direction = unknown | nearest | down | up

// What's known of how the partner rounds. The defaults assume the least.
pub data Rounding {
  direction: Direction = :unknown,
  // Whether the zeros that end 12,300 or 120K are real digits, and not left by rounding.
  has_significant_zeros: Bool = false,
}

pub data Counts { low: Int, high: Int }

table unit_zeros(suffix: Str) -> Size? {
  ""   => 0
  "K"  => 3
  "M"  => 6
  "B"  => 9
  else => none
}

const numeral = ascii_set("0123456789,.")

// A comma that doesn't set off thousands may be a decimal mark, so it can't just be dropped.
fn is_well_grouped(whole: Str) -> Bool {
  (first, some(rest)) = whole.cut(',') else return not whole.is_empty()
  1 <= first.size <= 3 and rest.split(',').all(group => group.size == 3)
}

// `step` is what the last significant digit of `value` is worth.
data Displayed { value: Int, step: Int } where value >= 0 and step >= 1

fn parse(text: Str, has_significant_zeros: Bool) -> Displayed? {
  number_end = text.skip(0, numeral)
  zeros = try unit_zeros(text[number_end..].trim().upper_ascii())
  (whole, after_point) = text[..number_end].cut('.')
  fraction = after_point else ""
  if not is_well_grouped(whole) or after_point == "" or fraction.size > zeros { return none }

  digits = try (whole.replace(",", "") + fraction).parse_digits(10)
  var step = Int(10).pow(zeros - fraction.size)
  value = try digits.checked_mul(step)
  if fraction.is_empty() and not has_significant_zeros {
    while value > 0 and value / step % 10 == 0 { step *= 10 }
  }

  Displayed { value, step }
}

// How far below and above a displayed value the true count can be. A count that's exactly halfway
// between two steps may have gone to either.
fn Direction.margins(self, step: Int) -> (Int, Int) {
  match self {
    :unknown => (step - 1, step - 1)
    :nearest => (step / 2, step / 2)
    :down => (0, step - 1)
    :up => (step - 1, 0)
  }
}

// Whether rounding `count` can give the value that's displayed.
spec fn Displayed.can_show(self, count: Int, direction: Direction) -> Bool {
  is_nearest = 2 * (count - @value).abs() <= @step
  is_floor = @value <= count < @value + @step
  is_ceiling = @value - @step < count <= @value
  match direction {
    :unknown => is_nearest or is_floor or is_ceiling
    :nearest => is_nearest
    :down => is_floor
    :up => is_ceiling
  }
}

fn Displayed.counts(self, direction: Direction) -> Counts? {
  claim if result is some(counts) {
    every count: Int {
      (counts.low <= count <= counts.high) == (count >= 0 and @can_show(count, direction))
    }
  }

  (below, above) = direction.margins(@step)
  Counts { low: max(@value - below, 0), high: try @value.checked_add(above) }
}

// Returns none if the text isn't a count, or may stand for one that's too large for an Int.
pub fn Rounding.counts_shown_as(self, text: Str) -> Counts? {
  displayed = try parse(text.trim(), @has_significant_zeros)
  displayed.counts(@direction)
}
