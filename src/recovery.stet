// Recovers an episode's daily reads from its figures.
import ./contradictions
import ./figures { Figure }
import ./limits { Reads, is_history, meets }
import ./totals { Range }

// `days` runs from the release to the date of the last figure. No figure that's in a contradiction
// has any effect on their ranges.
pub data Recovery { days: List<Range>, contradictions: List<List<Figure>> }

pub fn Recovery.has_contradictions(self) -> Bool { not @contradictions.is_empty() }

// Whether these could be the true daily reads.
spec fn explains(reads: Reads, figures: [Figure]) -> Bool {
  is_history(reads) and every figure in figures { meets(reads, figure.limit) }
}

pub fn recover(figures: [Figure]) -> Recovery {
  claim every figure in figures { figure.limit.end <= result.days.size }
  claim every named in result.contradictions {
    every figure in named { figures.has(figure) }
  }

  // Figures are only called contradictory if no history could explain them.
  claim every named in result.contradictions {
    every reads: Reads { not explains(reads, named) }
  }

  // If a history explains all of the figures, none is disputed, and no range leaves it out.
  claim every reads: Reads {
    if explains(reads, figures) {
      result.contradictions.is_empty()
        and every day, range in result.days { range.holds(reads.on(day)) }
    }
  }

  sifted = contradictions.sift(figures.map(figure => figure.limit))
  day_count = figures.map(figure => figure.limit.end).max() else 0
  Recovery {
    days: totals.daily_ranges(sifted.undisputed, day_count)
      else panic("the undisputed figures agree"),
    contradictions: sifted.contradictions.map(positions => positions.map(at => figures[at])),
  }
}
