// Builds a history from swept totals, to show that one exists. None of this runs.
//
// The marks are given running totals one at a time. Each mark that has one already puts a floor and
// a ceiling on the next, and the sweeps have made sure that no such floor is above such a ceiling.
part of totals

// Whether the totals that are chosen so far, one for each mark at most, stay under every ceiling.
spec fn Totals.fits(self, chosen: [Int?]) -> Bool {
  chosen.size == @days.size and every a in 0..@days.size {
    every b in 0..@days.size {
      if chosen[a] is some(from) and chosen[b] is some(to) { is_under(to - from, @most(a, b)) }
    }
  }
}

// Whether the way through this mark is no shortcut between two marks that have totals.
spec fn Totals.has_room(self, chosen: [Int?], mark: Int) -> Bool {
  0 <= mark < chosen.size and chosen[mark] is none and every a in 0..chosen.size {
    every b in 0..chosen.size {
      if chosen[a] is not none and chosen[b] is not none { @is_tight(a, mark, b) }
    }
  }
}

// A total for this mark that suits those of the first `count` marks.
spec fn Totals.total_for(self, chosen: [Int?], mark: Int, count: Int) -> Int {
  require @fits(chosen) and @has_room(chosen, mark) and 0 <= count <= chosen.size
  decreases count
  claim every a in 0..count {
    if chosen[a] is some(total) {
      is_under(result - total, @most(a, mark)) and is_under(total - result, @most(mark, a))
    }
  }

  if count == 0 { return 0 }
  so_far = @total_for(chosen, mark, count - 1)
  total = chosen[count - 1] else return so_far
  if @most(count - 1, mark) is some(most) and so_far > total + most { return total + most }
  if @most(mark, count - 1) is some(most) and so_far < total - most { return total - most }
  so_far
}

spec fn Totals.choose(self, chosen: [Int?], mark: Int) -> List<Int?> {
  opaque

  require @fits(chosen) and @has_room(chosen, mark)
  claim @fits(result) and result[mark] is not none
  claim every a in 0..chosen.size { a == mark or result[a] == chosen[a] }

  chosen.with_item_at(mark, @total_for(chosen, mark, chosen.size))
}

// Chooses totals for this mark and the earlier ones, down to the release.
spec fn Totals.choose_down(self, chosen: [Int?], mark: Int) -> List<Int?> {
  require @fits(chosen) and @is_passed_on(@days.size) and 0 <= mark < chosen.size
  require every a in 1..mark + 1 { chosen[a] is none }
  decreases mark
  claim @fits(result)
  claim every a in 0..chosen.size {
    if 1 <= a <= mark { result[a] is not none } else { result[a] == chosen[a] }
  }

  if mark == 0 { chosen } else { @choose_down(@choose(chosen, mark), mark - 1) }
}

// The last mark that's at or before the start of this day.
spec fn last_mark(days: [Size], day: Int) -> Int {
  require days.first() == 0 and day >= 0
  decreases days.size
  claim 0 <= result < days.size and days[result] <= day
  claim every later in result + 1..days.size { day < days[later] }

  if days[days.size - 1] <= day { days.size - 1 } else { last_mark(days[..days.size - 1], day) }
}

proof fn days_in_order(days: [Size], earlier: Int, later: Int) {
  require is_increasing(days)
  claim if 0 <= earlier <= later < days.size { days[earlier] <= days[later] }
}

// The history that has these running totals as each day begins.
spec fn reads_between(running: [Int]) -> Reads {
  require running.size > 0
  decreases running.size
  claim result.daily.size == running.size - 1
  claim every day in 0..running.size - 1 { result.on(day) == running[day + 1] - running[day] }
  claim every day in 0..running.size { total_before(result, day) == running[day] - running[0] }

  last = running.size - 1
  if last == 0 { return Reads { daily: [] } }
  Reads { daily: reads_between(running[..last]).daily + [running[last] - running[last - 1]] }
}

spec fn Totals.is_complete(self, chosen: [Int?]) -> Bool {
  @fits(chosen) and every total in chosen { total is not none }
}

spec fn total_at(chosen: [Int?], mark: Int) -> Int {
  if chosen.get(mark) is some(some(total)) { total } else { 0 }
}

// Whether these running totals, one for each day, never fall, and pass through those of the marks.
spec fn Totals.joins(self, chosen: [Int?], running: [Int]) -> Bool {
  running.size > 0
    and (every day in 1..running.size { running[day - 1] <= running[day] })
    and every mark, day in @days {
      day < running.size and running[day] == total_at(chosen, mark)
    }
}

proof fn Totals.allows_joined(self, chosen: [Int?], running: [Int]) {
  require @is_complete(chosen) and @joins(chosen, running)
  claim is_history(reads_between(running)) and @allows(reads_between(running))
}

// The running totals up to day `end`, if all reads come on the last day before a mark.
spec fn Totals.steps(self, chosen: [Int?], end: Int) -> List<Int> {
  opaque

  require @is_complete(chosen) and @never_falls() and end >= @days[@days.size - 1]
  claim result.size == end + 1 and @joins(chosen, result)
  claim every day in 0..end + 1 { result[day] == total_at(chosen, last_mark(@days, day)) }

  prove every day in 1..end + 1 { 0 <= last_mark(@days, day) - last_mark(@days, day - 1) <= 1 }

  prove every mark in 1..@days.size { total_at(chosen, mark - 1) <= total_at(chosen, mark) }
  prove every mark, day in @days { day <= end and last_mark(@days, day) == mark }

  List.filled_by(end + 1, day => total_at(chosen, last_mark(@days, max(day, 0))))
}

spec fn Totals.choose_all(self) -> List<Int?> {
  opaque

  require @is_passed_on(@days.size)
  claim @is_complete(result)

  release_only = List.filled_by(@days.size, mark => if mark == 0 { some(0) } else { none })
  @choose_down(release_only, @days.size - 1)
}

// After the forward sweep alone, some history stays under every ceiling.
proof fn Totals.has_history(self) {
  require @never_falls() and @is_passed_on(@days.size)
  claim any reads: Reads { is_history(reads) and @allows(reads) }

  chosen = @choose_all()
  @allows_joined(chosen, @steps(chosen, @days[@days.size - 1]))
}

// Chooses totals for this mark and the later ones.
spec fn Totals.choose_up(self, chosen: [Int?], mark: Int) -> List<Int?> {
  require @fits(chosen) and @is_final(1) and 0 < mark <= chosen.size
  require every a in 0..chosen.size { (chosen[a] is none) == (a >= mark) }
  decreases chosen.size - mark
  claim @is_complete(result)
  claim every a in 0..mark { result[a] == chosen[a] }

  if mark == chosen.size { chosen } else { @choose_up(@choose(chosen, mark), mark + 1) }
}

// Totals for all of the marks, which go up by `rise` from this mark to the next.
spec fn Totals.choose_around(self, mark: Int, rise: Int) -> List<Int?> {
  opaque

  require @is_final(1) and 0 <= mark < @days.size - 1
  require is_under(rise, @most(mark, mark + 1)) and is_under(-rise, @most(mark + 1, mark))
  claim @is_complete(result) and total_at(result, mark + 1) == total_at(result, mark) + rise

  pair = List.filled_by(@days.size, at => if at == mark {
    some(0)
  } else if at == mark + 1 {
    some(rise)
  } else {
    none
  })

  prove @fits(pair)
  prove @is_passed_on(@days.size)
  earlier = if mark == 0 { pair } else { @choose_down(@choose(pair, 0), mark - 1) }
  @choose_up(earlier, mark + 2)
}

// Changes the running totals between two marks, so that `day` has `count` of the reads there.
proof fn Totals.can_share(self, chosen: [Int?], day: Int, count: Int) {
  require @is_complete(chosen) and @never_falls() and day >= 0 and count >= 0
  require @has_rise_for(chosen, day, count)
  claim any reads: Reads {
    is_history(reads) and @allows(reads) and reads.on(day) == count
  }

  mark = last_mark(@days, day)
  steps = @steps(chosen, max(@days[@days.size - 1], day + 1))
  is_last = mark + 1 < @days.size and @days[mark + 1] == day + 1
  at_start = if is_last { total_at(chosen, mark + 1) - count } else { total_at(chosen, mark) }
  running = List.filled_by(steps.size, other => {
    if other <= @days[mark] or mark + 1 < @days.size and other >= @days[mark + 1] {
      steps.get(other) else 0
    } else if other <= day {
      at_start
    } else {
      at_start + count
    }
  })

  prove if mark + 1 < @days.size { steps[@days[mark + 1]] == total_at(chosen, mark + 1) }
  prove running[day] == at_start and running[day + 1] == at_start + count
  prove every other in 1..running.size { running[other - 1] <= running[other] }
  prove every at, marked in @days { running[marked] == total_at(chosen, at) } by {
    days_in_order(@days, at, mark)
  }

  @allows_joined(chosen, running)
}

// Whether the total rises enough around this day for it to have `count` reads, and by no more if
// there's no other day to take the rest.
spec fn Totals.has_rise_for(self, chosen: [Int?], day: Int, count: Int) -> Bool {
  mark = last_mark(@days, max(day, 0))
  if mark + 1 == @days.size { return true }
  rise = total_at(chosen, mark + 1) - total_at(chosen, mark)
  if @days[mark + 1] - @days[mark] == 1 { count == rise } else { count <= rise }
}

// After both sweeps, a day can have any count that the ceilings on either side of it leave open.
proof fn Totals.reaches(self, mark: Int, day: Int, count: Int) {
  require @never_falls() and @is_final(1) and day >= 0 and count >= 0
  require mark == last_mark(@days, day) and is_under(count, @most(mark, mark + 1))
  require if @days.get(mark + 1) == @days[mark] + 1 { is_under(-count, @most(mark + 1, mark)) }
  claim any reads: Reads {
    is_history(reads) and @allows(reads) and reads.on(day) == count
  }

  if mark + 1 == @days.size {
    @can_share(@choose_all(), day, count)
  } else {
    least = -(@most(mark + 1, mark) else 0)
    @can_share(@choose_around(mark, max(count, least)), day, count)
  }
}
