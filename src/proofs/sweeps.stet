// What each sweep has achieved as it goes, and why one pass back leaves no ceiling to lower.
part of totals

// Whether the totals are `earlier`, but for the ceiling from one mark to another.
spec fn Totals.sets(self, earlier: Totals, from: Int, to: Int, ceiling: Int?) -> Bool {
  every a in 0..@days.size {
    every b in 0..@days.size {
      @most(a, b) == if a == from and b == to { ceiling } else { earlier.most(a, b) }
    }
  }
}

// The ceiling from one mark to another, once it has been lowered by way of a third.
spec fn Totals.most_via(self, from: Int, via: Int, to: Int) -> Int? {
  if @most(from, via) is some(first) and @most(via, to) is some(second) {
    lower(@most(from, to), first + second)
  } else {
    @most(from, to)
  }
}

// Whether the way through `via` can't lower this ceiling any further.
spec fn Totals.is_tight(self, from: Int, via: Int, to: Int) -> Bool {
  if @most(from, via) is some(first) and @most(via, to) is some(second) {
    @most(from, to) is some(direct) and direct <= first + second
  }
}

spec fn Totals.never_falls(self) -> Bool {
  every mark in 1..@days.size { @most(mark, mark - 1) is some(most) and most <= 0 }
}

spec fn Totals.is_neighbor(self, mark: Int, other: Int) -> Bool {
  @are_linked(mark, other) and (other == 0 or other > mark)
}

// Whether the totals are `earlier`, with the pairs of neighbors that come before (from, to)
// lowered.
spec fn Totals.has_passed_on(self, earlier: Totals, mark: Int, from: Int, to: Int) -> Bool {
  every a in 0..@days.size {
    every b in 0..@days.size {
      @most(a, b)
        == if @is_neighbor(mark, a)
            and @is_neighbor(mark, b)
            and (a < from or a == from and b < to) {
              earlier.most_via(a, mark, b)
            } else {
              earlier.most(a, b)
            }
    }
  }
}

// Whether no mark before `end` is a shortcut between two of its neighbors.
spec fn Totals.is_passed_on(self, end: Int) -> Bool {
  every mark in 1..end {
    every a in 0..@days.size {
      every b in 0..@days.size {
        if @is_neighbor(mark, a) and @is_neighbor(mark, b) { @is_tight(a, mark, b) }
      }
    }
  }
}

// Whether the totals are `earlier`, with the mark's links to its neighbors before `end` lowered.
spec fn Totals.has_pulled(self, earlier: Totals, mark: Int, via: Int, end: Int) -> Bool {
  every a in 0..@days.size {
    every b in 0..@days.size {
      @most(a, b)
        == if a == mark and @is_neighbor(mark, b) and b < end
            or b == mark and @is_neighbor(mark, a) and a < end {
              earlier.most_via(a, via, b)
            } else {
              earlier.most(a, b)
            }
    }
  }
}

// Whether no neighbor before `end` is a shortcut between the mark and another of its neighbors.
spec fn Totals.is_pulled(self, mark: Int, end: Int) -> Bool {
  every via in 0..@days.size {
    every other in 0..@days.size {
      if via < end and @is_neighbor(mark, via) and @is_neighbor(mark, other) {
        @is_tight(mark, via, other) and @is_tight(other, via, mark)
      }
    }
  }
}

// Whether there's no shortcut among the release and the marks from `first` on.
spec fn Totals.is_final(self, first: Int) -> Bool {
  every a in 0..@days.size {
    every via in 0..@days.size {
      every b in 0..@days.size {
        if (a == 0 or a >= first)
            and (via == 0 or via >= first)
            and (b == 0 or b >= first)
            and @are_linked(a, b) {
          @is_tight(a, via, b)
        }
      }
    }
  }
}

// A neighbor that was pulled through earlier needs no second turn, since the links between the
// neighbors are final already.
proof fn Totals.pull_keeps_progress(self, earlier: Totals, mark: Int, via: Int) {
  require @days == earlier.days and mark > 0 and @is_neighbor(mark, via)
  require @has_pulled(earlier, mark, via, @days.size)
  require earlier.never_falls() and earlier.is_passed_on(@days.size)
  require earlier.is_final(mark + 1) and earlier.is_pulled(mark, via)
  claim @never_falls()
  claim @is_passed_on(@days.size)
  claim @is_final(mark + 1)
  claim @is_pulled(mark, via + 1)
}

proof fn Totals.pulled_is_final(self, mark: Int) {
  require 0 < mark < @days.size
  require @is_passed_on(@days.size) and @is_final(mark + 1) and @is_pulled(mark, @days.size)
  claim @is_final(mark)
}
