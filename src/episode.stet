// Goes from what the partner published about an episode to its daily reads.
import ./figures { Figure, History }
import ./limits { Reads }
import ./recovery { Recovery }
import ./rounding { Rounding }

// Whether what's published, but for the figures set aside, leaves it open that this day had
// `count`.
spec fn can_have(
  history: History,
  rounding: Rounding,
  set_aside: [Figure],
  day: Int,
  count: Int,
) -> Bool {
  any reads: Reads {
    history.allows(reads, rounding, set_aside) and reads.on(day) == count
  }
}

pub fn recover(history: History, rounding: Rounding) -> Recovery {
  claim terminates
  claim succeeds == history.is_usable(rounding)

  // All that's claimed of those two steps holds of this result.
  claim if succeeds { result == recovery.recover(history.figures(rounding)) }

  // A contradiction is reported exactly when the statements that stand can't all be true.
  claim if succeeds {
    result.has_contradictions() == not any reads: Reads { history.allows(reads, rounding, []) }
  }

  // A day's range has every count that those which aren't named allow, and no other.
  claim if succeeds {
    every day, range in result.days {
      every count: Int {
        range.holds(count) == can_have(history, rounding, result.named(), day, count)
      }
    }
  }

  standing = history.figures(rounding)
  recovered = recovery.recover(standing)
  prove every reads: Reads {
    history.allows(reads, rounding, []) == recovery.explains(reads, standing)
  } by {
    history.allows_by_limits(standing, reads, rounding, [])
  }

  prove every figure in recovered.named() { standing.has(figure) }
  prove every reads: Reads {
    history.allows(reads, rounding, recovered.named())
      == recovery.explains(reads, recovered.unnamed(standing))
  } by {
    // The same holds with the named figures set aside.
    history.allows_by_limits(standing, reads, rounding, recovered.named())
    recovered.explains_unnamed(standing, reads)
  }

  recovered
}
