// Recovers an episode's daily reads from its figures.
part proofs/named

import ./contradictions
import ./figures { Figure }
import ./limits { Limit, Reads, can_be_met, is_history, meets }
import ./totals { Range }

// `days` runs from the release to the date of the last figure. No figure that `contradictions`
// names has any effect on their ranges.
pub data Recovery { days: List<Range>, contradictions: List<List<Figure>> }

pub fn Recovery.has_contradictions(self) -> Bool { not @contradictions.is_empty() }

// Whether these could be the true daily reads.
pub spec fn explains(reads: Reads, figures: [Figure]) -> Bool {
  is_history(reads) and every figure in figures { meets(reads, figure.limit) }
}

spec fn can_all_be_true(figures: [Figure]) -> Bool {
  any reads: Reads { explains(reads, figures) }
}

// Whether the figures leave it open that this day had `count` reads.
spec fn can_have(figures: [Figure], day: Int, count: Int) -> Bool {
  any reads: Reads { explains(reads, figures) and reads.on(day) == count }
}

pub spec fn Recovery.named(self) -> List<Figure> { @contradictions.flat_map(named => named) }

// The figures that no contradiction names.
pub spec fn Recovery.unnamed(self, figures: [Figure]) -> List<Figure> {
  figures.filter(figure => not any named in @contradictions { named.has(figure) })
}

pub fn recover(figures: [Figure]) -> Recovery {
  claim every figure in figures { figure.limit.end <= result.days.size }
  claim result.days.is_empty() or any figure in figures { figure.limit.end == result.days.size }
  claim every named in result.contradictions {
    every figure in named { figures.has(figure) }
  }

  // Figures are only called contradictory if no history could explain them.
  claim every named in result.contradictions { not can_all_be_true(named) }

  // Without any one of them, the others could be true.
  claim every named in result.contradictions {
    every figure in named { can_all_be_true(named.filter(other => other != figure)) }
  }

  // The figures that aren't named agree with each other, and with any one named figure that isn't
  // impossible by itself. They may still contradict several named ones together.
  claim result.has_contradictions() == not can_all_be_true(figures)
  claim can_all_be_true(result.unnamed(figures))
  claim every figure in figures {
    if can_all_be_true([figure]) { can_all_be_true(result.unnamed(figures) + [figure]) }
  }

  // Every figure that isn't named is used, so a range has only counts that they all allow.
  claim every day, range in result.days {
    every count: Int {
      if range.holds(count) { can_have(result.unnamed(figures), day, count) }
    }
  }

  // No named figure is used, so a range leaves out nothing that the others allow. A figure that was
  // listed twice could be both named and used, but `History.figures` has no repeats.
  claim if figures.all_distinct(figure => figure) {
    every reads: Reads {
      if explains(reads, result.unnamed(figures)) {
        every day, range in result.days { range.holds(reads.on(day)) }
      }
    }
  }

  // If a history explains all of the figures, none is disputed, and no range leaves it out.
  claim every reads: Reads {
    if explains(reads, figures) {
      result.contradictions.is_empty()
        and every day, range in result.days { range.holds(reads.on(day)) }
    }
  }

  // If just one figure is wrong, every contradiction names it, and no provisional range leaves out
  // the truth.
  claim every truth: Reads {
    every wrong in figures {
      if explains(truth, figures.filter(other => other != wrong)) {
        (every named in result.contradictions { named.has(wrong) })
          and if result.has_contradictions() and figures.all_distinct(figure => figure) {
            every day, range in result.days { range.holds(truth.on(day)) }
          }
      }
    }
  } by {
    result.names_the_wrong_one(figures, wrong, truth)
  }

  sifted = contradictions.sift(figures.map(figure => figure.limit))
  day_count = figures.map(figure => figure.limit.end).max() else 0
  recovered = Recovery {
    days: totals.daily_ranges(sifted.undisputed, day_count)
      else panic("the undisputed figures agree"),
    contradictions: sifted.contradictions.map(positions => positions.map(at => figures[at])),
  }

  spec unnamed = recovered.unnamed(figures)
  prove every at, figure in figures {
    if sifted.names(at) { not unnamed.has(figure) }
  }

  prove every figure in unnamed { sifted.undisputed.has(figure.limit) }
  prove every reads: Reads {
    if limits.explains(reads, sifted.undisputed) { explains(reads, unnamed) }
  }

  prove if figures.all_distinct(figure => figure) {
    every at, figure in figures { sifted.names(at) or unnamed.has(figure) }
  }

  prove every i, named in recovered.contradictions {
    is_least_contradiction(named) and every figure in named { figures.has(figure) }
  } by {
    named_by_position(named, figures, sifted.contradictions[i])
  }

  proof true_if_met(unnamed, sifted.undisputed)
  prove every figure in figures {
    if can_all_be_true([figure]) { can_all_be_true(unnamed + [figure]) }
  } by {
    has_no_rival(figure, unnamed, sifted.undisputed)
  }

  recovered
}
