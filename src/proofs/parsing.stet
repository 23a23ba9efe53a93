// Connects the text functions that `parse` calls with the description in src/notation.stet.
part of rounding

proof fn replace_drops_commas(text: [u8]) {
  decreases text.size
  claim text.replace(",", "") == text.filter(c => c != ',')

  if text.find_bytes(",") is some(at) {
    replace_drops_commas(text[at + 1..])
    prove text == text[..at] + [','] + text[at + 1..]
    prove every c in text[..at] { c != ',' }
  }
}

proof fn groups_of_three(rest: [u8]) {
  decreases rest.size
  claim (every group in rest.parts(',') { group.size == 3 })
    == (rest.size % 4 == 3 and every at, c in rest { (c == ',') == (at % 4 == 3) })

  end = rest.find_or_end(',')
  prove rest.parts(',')[0].size == end
  if end < rest.size {
    groups_of_three(rest[end + 1..])
    prove rest.parts(',') == [rest[..end]] + rest[end + 1..].parts(',')
  }
}

proof fn suffix_is_no_numeral(suffix: [u8]) {
  require unit(suffix) > 0
  claim suffix.is_empty() or not numeral.has(suffix[0])
}

// The text is cut just where its parts meet, so it has no other parts.
proof fn cuts_at_parts(text: [u8], written: Written) {
  require written.spells(text)
  claim text.skip(0, numeral) == text.size - written.suffix.size
  claim text[text.skip(0, numeral)..] == written.suffix
  claim text[..text.skip(0, numeral)].cut('.').0 == written.whole
  claim if text[..text.skip(0, numeral)].cut('.').1 is some(fraction) {
    fraction == written.fraction and fraction.size > 0
  } else {
    written.fraction.is_empty()
  }

  suffix_is_no_numeral(written.suffix)
  prove every at in 0..text.size - written.suffix.size { numeral.has(text[at]) }
}

// What's cut from the start of a text, and passes the tests, is a count's parts.
proof fn parts_spell(text: [u8], written: Written) {
  require text[text.skip(0, numeral)..] == written.suffix
  require text[..text.skip(0, numeral)].cut('.').0 == written.whole
  require if text[..text.skip(0, numeral)].cut('.').1 is some(fraction) {
    fraction == written.fraction and fraction.size > 0
  } else {
    written.fraction.is_empty()
  }

  claim text == written.text()
}

proof fn places_fit(places: Int, zeros: Int) {
  require places >= 0 and zeros >= 0
  claim (Int(10).power(places) <= Int(10).power(zeros)) == (places <= zeros)
  claim if places <= zeros {
    Int(10).power(zeros) / Int(10).power(places) == Int(10).power(zeros - places)
  }
}
