// Recovers an episode's daily reads from its figures.
import ./contradictions
import ./figures { Figure }
import ./totals { Range }

// `days` runs from the release to the date of the last figure. No figure that's in a contradiction
// has any effect on their ranges.
pub data Recovery { days: List<Range>, contradictions: List<List<Figure>> }

pub fn Recovery.has_contradictions(self) -> Bool { not @contradictions.is_empty() }

pub fn recover(figures: [Figure]) -> Recovery {
  sifted = contradictions.sift(figures.map(figure => figure.limit))
  day_count = figures.map(figure => figure.limit.end).max() else 0
  Recovery {
    days: totals.daily_ranges(sifted.undisputed, day_count)
      else panic("the undisputed figures agree"),
    contradictions: sifted.contradictions.map(positions => positions.map(at => figures[at])),
  }
}
