// How a count is written, as in 1.3K, 120K or 12,300, and what it says. Only claims use this, so it
// describes the text and shares nothing with the code that reads it.

// A count's text in three parts. For 1,250.5 K they're "1,250", "5" and " K".
pub spec data Written { whole: List<u8>, fraction: List<u8>, suffix: List<u8> }

pub spec fn are_digits(text: [u8]) -> Bool {
  every c in text { '0' <= c <= '9' }
}

// Whether it's digits, with a comma before every three from the right, and no leading zero.
pub spec fn has_thousands(whole: [u8]) -> Bool {
  whole.size % 4 != 0 and whole[0] != '0' and every at, c in whole {
    if (whole.size - at) % 4 == 0 { c == ',' } else { '0' <= c <= '9' }
  }
}

// What the suffix multiplies by, or 0 if it isn't one.
pub spec fn unit(suffix: [u8]) -> Int {
  letter = suffix.trim()
  if letter.size == 0 { return 1 }
  if letter.size > 1 { return 0 }
  match letter[0] {
    'K' | 'k' => 1_000
    'M' | 'm' => 1_000_000
    'B' | 'b' => 1_000_000_000
    else => 0
  }
}

pub spec fn Written.text(self) -> List<u8> {
  @whole + (if @fraction.is_empty() { [] } else { ['.'] + @fraction }) + @suffix
}

// Whether this text is a count with these parts. It can't be finer than a single read.
pub spec fn Written.spells(self, text: [u8]) -> Bool {
  text == @text()
    and not @whole.is_empty()
    and (are_digits(@whole) or has_thousands(@whole))
    and are_digits(@fraction)
    and Int(10).power(@fraction.size) <= unit(@suffix)
}

// Its digits as one number, which is 13 for 1.3K.
pub spec fn Written.digits(self) -> Int {
  value_of_digits(@whole.filter(c => c != ',') + @fraction, 10)
}

// What its last digit is worth, which is 100 for 1.3K.
pub spec fn Written.last_place(self) -> Int { unit(@suffix) / Int(10).power(@fraction.size) }

pub spec fn Written.value(self) -> Int { @digits() * @last_place() }

// The place of a number's last digit that isn't zero, which is 100 for 12,300, and 1 for 0.
pub spec fn last_nonzero_place(number: Int) -> Int {
  claim result >= 1

  if number > 0 and number % 10 == 0 { 10 * last_nonzero_place(number / 10) } else { 1 }
}

// What it was rounded to a multiple of. A zero after the point is always a real digit.
pub spec fn Written.step(self, has_significant_zeros: Bool) -> Int {
  if has_significant_zeros or not @fraction.is_empty() { return @last_place() }
  @last_place() * last_nonzero_place(@digits())
}
