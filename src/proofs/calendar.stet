// Connects sums over calendar dates with the running total.
part of figures

proof fn during_is_rise(reads: Reads, released: Date, first: Int, last: Int) {
  decreases last + 1 - first
  claim reads_during(reads, released, first, last)
    == if first > last {
      0
    } else {
      total_before(reads, last + 1 - released.day_number())
        - total_before(reads, first - released.day_number())
    }

  if first <= last { during_is_rise(reads, released, first, last - 1) }
}

// What the statements allow is what their figures' limits allow.
pub proof fn History.allows_by_limits(
  self,
  figures: [Figure],
  reads: Reads,
  rounding: Rounding,
  set_aside: [Figure],
) {
  require @stands_as(figures) and has_no_ties(figures)
  require every figure in figures { figure.has_right_limit(@released, rounding) }
  require every figure in set_aside { figures.has(figure) }
  claim @allows(reads, rounding, set_aside)
    == (is_history(reads)
      and every figure in figures { set_aside.has(figure) or meets(reads, figure.limit) })

  prove every figure in figures {
    meets(reads, figure.limit) == figure.is_true_of(reads, @released, rounding)
  }
}
