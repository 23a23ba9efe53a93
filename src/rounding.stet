// Reads a count that was rounded for display, such as 1.2K, as the numbers that it may stand for.
part proofs/parsing

import ./notation { Written, are_digits, has_thousands, last_nonzero_place, unit }

// Which way the partner rounds. `unknown` allows for all of the others.
pub type Direction = unknown | nearest | down | up

// What's known of how the partner rounds. The defaults assume the least.
pub data Rounding {
  direction: Direction = :unknown,
  // Whether the zeros that end 12,300 or 120K are real digits, and not left by rounding.
  has_significant_zeros: Bool = false,
}

pub data Counts { low: Int, high: Int }

type Zeros = Int where 0 <= it <= 9

table unit_zeros(suffix: Str) -> Zeros? {
  ""   => 0
  "K"  => 3
  "M"  => 6
  "B"  => 9
  else => none
}

const numeral = ascii_set("0123456789,.")

// A comma that doesn't set off thousands may be a decimal mark, so it can't just be dropped.
fn is_well_grouped(whole: Str) -> Bool {
  claim if every c in whole.bytes { c == ',' or '0' <= c <= '9' } {
    result == (not whole.is_empty() and (are_digits(whole) or has_thousands(whole)))
  }

  (first, some(rest)) = whole.cut(',') else return not whole.is_empty()
  proof groups_of_three(rest)
  1 <= first.size <= 3 and first[0] != '0' and rest.split(',').all(group => group.size == 3)
}

// `step` is what the last significant digit of `value` is worth.
data Displayed { value: Int, step: Int } where value >= 0 and step >= 1

fn suffix_zeros(suffix: Str) -> Zeros? {
  claim unit(suffix) == if result is some(zeros) { Int(10).power(zeros) } else { 0 }

  unit_zeros(suffix.trim().upper_ascii())
}

// A count's digits on each side of the point, and how many zeros its suffix stands for.
data Numeral { whole: Str, fraction: Str, zeros: Zeros } where fraction.size <= zeros

fn split_numeral(text: Str) -> Numeral? {
  claim (result is not none) == any written: Written { written.spells(text) }
  claim every written: Written {
    if written.spells(text) {
      result is some(parts)
        and parts.whole == written.whole
        and parts.fraction == written.fraction
        and unit(written.suffix) == Int(10).power(parts.zeros)
    }
  }

  number_end = text.skip(0, numeral)
  (whole, after_point) = text[..number_end].cut('.')
  fraction = after_point else ""
  spec found = Written {
    whole: whole.bytes,
    fraction: fraction.bytes,
    suffix: text.bytes[number_end..],
  }

  prove every written: Written {
    if written.spells(text) { written == found and after_point != "" }
  }

  zeros = try suffix_zeros(text[number_end..])
  proof places_fit(fraction.size, zeros)
  if not is_well_grouped(whole) or after_point == "" or fraction.size > zeros { return none }
  if not fraction.bytes.all(c => c.is_digit()) { return none }
  Numeral { whole, fraction, zeros }
}

fn last_significant_place(number: Int) -> Int {
  claim result == last_nonzero_place(number) and result <= max(number, 1)

  var rest = number, place = 1
  while rest > 0 and rest % 10 == 0 {
    invariant place >= 1 and rest * place == number
    invariant place * last_nonzero_place(rest) == last_nonzero_place(number)

    rest /= 10
    place *= 10
  }

  place
}

fn parse(text: Str, has_significant_zeros: Bool) -> Displayed? {
  claim if result is not none {
    any written: Written { written.spells(text) }
  }

  claim every written: Written {
    if written.spells(text) {
      if result is some(displayed) {
        displayed.value == written.value() and displayed.step == written.step(has_significant_zeros)
      } else {
        written.value() > Int.max_value()
      }
    }
  }

  Numeral { whole, fraction, zeros } = try split_numeral(text)
  proof places_fit(fraction.size, zeros)
  proof replace_drops_commas(whole)
  digits = try (whole.replace(",", "") + fraction).parse_digits(10)
  var step = Int(10).pow(zeros - fraction.size)
  value = try digits.checked_mul(step)
  if fraction.is_empty() and not has_significant_zeros { step *= last_significant_place(digits) }

  Displayed { value, step }
}

// How far below and above a displayed value the true count can be. A count that's exactly halfway
// between two steps may have gone to either.
fn Direction.margins(self, step: Int) -> (Int, Int) {
  match self {
    :unknown => (step - 1, step - 1)
    :nearest => (step / 2, step / 2)
    :down => (0, step - 1)
    :up => (step - 1, 0)
  }
}

// Whether rounding `count` to a multiple of `step` can give `value`.
spec fn Direction.can_round(self, count: Int, value: Int, step: Int) -> Bool {
  is_nearest = 2 * (count - value).abs() <= step
  is_floor = value <= count < value + step
  is_ceiling = value - step < count <= value
  match self {
    :unknown => is_nearest or is_floor or is_ceiling
    :nearest => is_nearest
    :down => is_floor
    :up => is_ceiling
  }
}

// A number of reads, of any size.
pub spec data Count { reads: Int }

fn Displayed.counts(self, direction: Direction) -> Counts? {
  claim (result is none) == direction.can_round(Int.max_value() + 1, @value, @step)
  claim if result is some(counts) {
    every count: Count {
      (counts.low <= count.reads <= counts.high)
        == (count.reads >= 0 and direction.can_round(count.reads, @value, @step))
    }
  }

  (below, above) = direction.margins(@step)
  Counts { low: max(@value - below, 0), high: try @value.checked_add(above) }
}

// Whether a true count could be displayed as this text.
pub spec fn Rounding.can_show(self, count: Int, text: [u8]) -> Bool {
  count >= 0 and any written: Written {
    written.spells(text.trim())
      and @direction.can_round(count, written.value(), written.step(@has_significant_zeros))
  }
}

// Whether the text is a count, and all that it may stand for fits in an Int.
pub spec fn Rounding.can_read(self, text: [u8]) -> Bool {
  not @can_show(Int.max_value() + 1, text) and any written: Written {
    written.spells(text.trim()) and written.value() <= Int.max_value()
  }
}

// Returns none if the text isn't a count, or may stand for one that's too large for an Int.
pub fn Rounding.counts_shown_as(self, text: Str) -> Counts? {
  claim never panics
  claim terminates
  claim (result is not none) == @can_read(text)
  claim if result is some(counts) {
    every count: Count {
      (counts.low <= count.reads <= counts.high) == @can_show(count.reads, text)
    }
  }

  displayed = try parse(text.trim(), @has_significant_zeros)
  displayed.counts(@direction)
}

// The defaults never rule out a true count, whichever way the partner really rounds.
pub proof fn defaults_assume_least(real: Rounding, count: Int, text: [u8]) {
  claim if real.can_show(count, text) { Rounding {}.can_show(count, text) }
}
