// Connects the text functions that `parse` calls with the description in src/notation.stet.
part of rounding

proof fn replace_drops_commas(text: [u8]) {
  decreases text.size
  claim text.replace(",", "") == text.filter(c => c != ',')

  if text.find_bytes(",") is some(at) {
    replace_drops_commas(text[at + 1..])
    prove text == text[..at] + [','] + text[at + 1..]
    prove every c in text[..at] { c != ',' }
  }
}

proof fn groups_of_three(rest: [u8]) {
  decreases rest.size
  claim (every group in rest.parts(',') { group.size == 3 })
    == (rest.size % 4 == 3 and every at, c in rest { (c == ',') == (at % 4 == 3) })

  end = rest.find_or_end(',')
  if end < rest.size { groups_of_three(rest[end + 1..]) }
}

proof fn places_fit(places: Int, zeros: Int) {
  require places >= 0 and zeros >= 0
  claim (Int(10).power(places) <= Int(10).power(zeros)) == (places <= zeros)
  claim if places <= zeros {
    Int(10).power(zeros) / Int(10).power(places) == Int(10).power(zeros - places)
  }
}
