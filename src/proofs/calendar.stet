// Connects sums over calendar dates with the running total.
part of figures

proof fn during_is_rise(reads: Reads, released: Date, first: Int, last: Int) {
  decreases last + 1 - first
  claim reads_during(reads, released, first, last)
    == if first > last {
      0
    } else {
      total_before(reads, last + 1 - released.day_number())
        - total_before(reads, first - released.day_number())
    }

  if first <= last {
    during_is_rise(reads, released, first, last - 1)
    limits.total_rises_by_reads(reads, last - released.day_number())
  }
}
