// Tightens limits on an episode's running total against each other.
//
// It isn't enough to keep a range for each running total, since two totals can both be vague while
// the rise between them is known exactly. So this keeps a ceiling on the rise between pairs of
// totals, and lowers it by way of a third: a rise from A to C is at most A to B plus B to C. A
// floor is a ceiling on the rise in the other direction.
//
// A limit only links totals that are within a week of each other, or a total and the release. So
// those are the only pairs to keep, and one sweep in each direction makes every ceiling as low as
// it can be. This is the algorithm P3C (Planken, de Weerdt and van der Krogt, 2008).
part proofs/histories, proofs/sweeps

import ./limits {
  Limit, Reads, can_be_met, can_have, days_in_week, explains, is_history, total_before,
}

// The reads that one day can have had. `high` is none if no figure covers the day.
pub data Range { low: Int, high: Int? } where 0 <= low <= (high else low)

pub spec fn Range.holds(self, reads: Int) -> Bool {
  @low <= reads and if @high is some(high) { reads <= high } else { true }
}

// None stands for no ceiling. A sum of many figures may not fit in an Int.
type Ceiling = i128?

// The ceilings on the rises from one mark, and on the rise to it from the release.
data Links {
  from_release: Ceiling = none,
  to_release: Ceiling = none,
  to_nearby: [Ceiling; 2 * days_in_week + 1] = [none; 2 * days_in_week + 1],
}

// A mark stands for the running total as a day begins, and `days` has that day for each mark, in
// order. Mark 0 is the release. The others are just where limits start or end, so that the work
// depends on the number of figures and not on their dates.
type Totals { days: List<Size>, links: List<Links> }
  claim @links.size == @days.size and @days.first() == 0 and is_increasing(@days)

spec fn is_increasing(days: [Size]) -> Bool {
  every at in 1..days.size { days[at - 1] < days[at] }
}

spec fn Totals.rise(self, reads: Reads, from: Int, to: Int) -> Int {
  total_before(reads, @days.get(to) else 0) - total_before(reads, @days.get(from) else 0)
}

spec fn Totals.are_linked(self, a: Int, b: Int) -> Bool {
  0 <= a < @days.size
    and 0 <= b < @days.size
    and (a == 0 or b == 0 or -days_in_week <= a - b <= days_in_week)
}

// The ceiling on the rise from one mark to another. Proofs use this, and not the way it's stored.
spec fn Totals.most(self, from: Int, to: Int) -> Int? {
  opaque

  claim if not @are_linked(from, to) { result is none }
  claim if @are_linked(from, to) and from == to { result == 0 }

  if not @are_linked(from, to) { return none }
  if from == to { return 0 }
  stored = if from == 0 {
    @links[to].from_release
  } else if to == 0 {
    @links[from].to_release
  } else {
    @links[from].to_nearby[to - from + days_in_week]
  }

  if stored is some(most) { most } else { none }
}

spec fn is_under(rise: Int, ceiling: Int?) -> Bool {
  if ceiling is some(most) { rise <= most } else { true }
}

spec fn lower(a: Int?, b: Int?) -> Int? {
  if b is some(most) and is_under(most, a) { b } else { a }
}

// Whether these daily reads stay under every ceiling.
spec fn Totals.allows(self, reads: Reads) -> Bool {
  every a in 0..@days.size {
    every b in 0..@days.size { is_under(@rise(reads, a, b), @most(a, b)) }
  }
}

// The limits can't all be met.
type Impossible {}

fn Totals.ceiling(self, from: Size, to: Size) -> Ceiling {
  proved require from != to and from < @days.size and to < @days.size
  claim @are_linked(from, to)
  claim if result is some(most) { @most(from, to) == most } else { @most(from, to) is none }

  if from == 0 { return @links[to].from_release }
  if to == 0 { return @links[from].to_release }
  @links[from].to_nearby[to - from + days_in_week]
}

// Records that the total rises by at most `most` from one mark to another.
fn Totals.cap(edit self, from: Size, to: Size, most: i128) {
  proved require from < @days.size and to < @days.size
  claim @days == old @days
  claim fails == (from == to and most < 0)
  claim if succeeds {
    @sets(old self, from, to, lower((old self).most(from, to), most))
  }

  claim every reads: Reads {
    (succeeds and @allows(reads))
      == ((old self).allows(reads) and (old self).rise(reads, from, to) <= most)
  }

  if from == to and most < 0 { fail Impossible {} }
  if from == to { return }
  if @ceiling(from, to) is some(known) and known <= most { return }

  if from == 0 {
    @links[to].from_release = most
  } else if to == 0 {
    @links[from].to_release = most
  } else {
    @links[from].to_nearby[to - from + days_in_week] = most
  }
}

fn Totals.tighten(edit self, from: Size, via: Size, to: Size) {
  proved require from < @days.size and via < @days.size and to < @days.size
  proved require via != from and via != to
  claim @days == old @days
  claim every reads: Reads { (succeeds and @allows(reads)) == (old self).allows(reads) }
  claim if succeeds {
    @sets(old self, from, to, (old self).most_via(from, via, to))
  }

  first = @ceiling(from, via) else return
  second = @ceiling(via, to) else return
  @cap(from, to, first + second)
}

// Returns the last mark that's at or before the start of this day.
fn Totals.mark_at(self, day: Size) -> Size {
  claim result < @days.size and @days[result] <= day
  claim if result + 1 < @days.size { day < @days[result + 1] }
  claim if @days.has(day) { @days[result] == day }

  @days.partition_point(marked => marked <= day) - 1
}

fn marked_days(limits: [Limit]) -> List<Size> {
  claim result.first() == 0 and is_increasing(result)
  claim every limit in limits { result.has(limit.start) and result.has(limit.end) }

  var days: List<Size> = [0]
  for limit in limits { days.extend([limit.start, limit.end]) }
  days.sort_by_int(day => day)
  days.dedup()
  days
}

fn Totals.new(limits: [Limit]) -> Totals {
  claim if succeeds { result.never_falls() }
  claim every reads: Reads {
    if is_history(reads) {
      (succeeds and result.allows(reads)) == explains(reads, limits)
    }
  }

  days = marked_days(limits)
  var totals = Totals { links: List.filled(days.size, Links {}), days }

  // No day's reads are negative, so the total never falls.
  for mark in 1..totals.days.size { totals.cap(mark, mark - 1, 0) }

  for limit in limits {
    start = totals.mark_at(limit.start)
    end = totals.mark_at(limit.end)
    totals.cap(start, end, limit.high)
    totals.cap(end, start, -i128(limit.low))
  }

  totals
}

// A mark's neighbors are the release and the next seven marks, which are all linked to each other.
fn Totals.neighbor_count(self, mark: Size) -> Size { min(days_in_week + 1, @days.size - mark) }

fn neighbor(mark: Size, index: Size) -> Size {
  if index == 0 { 0 } else { mark + index }
}

// Lowers the ceilings between a mark's neighbors by way of that mark. Finding contradictions spends
// most of its time here, and is measurably faster with this inline.
inline fn Totals.pass_on(edit self, mark: Size) {
  proved require 0 < mark < @days.size
  claim @days == old @days
  claim every reads: Reads { (succeeds and @allows(reads)) == (old self).allows(reads) }
  claim if succeeds { @has_passed_on(old self, mark, @days.size, 0) }

  count = @neighbor_count(mark)
  for i in 0..count {
    for j in 0..count {
      invariant @has_passed_on(old self, mark, neighbor(mark, i), neighbor(mark, j))

      @tighten(neighbor(mark, i), mark, neighbor(mark, j))
    }
  }
}

// Passes what's known of each mark on to its neighbors. Any contradiction shows up in this sweep.
fn Totals.sweep_forward(edit self) {
  claim @days == old @days
  claim every reads: Reads { (succeeds and @allows(reads)) == (old self).allows(reads) }
  claim if succeeds and (old self).never_falls() { @never_falls() }
  claim if succeeds { @is_passed_on(@days.size) }

  for mark in 1..@days.size {
    // A mark's links to its neighbors don't change after its turn, so it stays passed on.
    invariant @is_passed_on(mark)

    @pass_on(mark)
  }
}

// Lowers the ceilings between a mark and each of its neighbors by way of one of them.
fn Totals.pull_through(edit self, mark: Size, via: Size) {
  proved require mark > 0 and @is_neighbor(mark, via)
  claim @days == old @days
  claim every reads: Reads { (succeeds and @allows(reads)) == (old self).allows(reads) }
  claim if succeeds { @has_pulled(old self, mark, via, @days.size) }

  for j in 0..@neighbor_count(mark) {
    invariant @has_pulled(old self, mark, via, neighbor(mark, j))

    other = neighbor(mark, j)
    if other == via { continue }
    @tighten(mark, via, other)
    @tighten(other, via, mark)
  }
}

// Brings what the later figures say back to each mark, from neighbors whose ceilings are final.
fn Totals.sweep_back(edit self) {
  proved require @never_falls() and @is_passed_on(@days.size)
  claim @days == old @days
  claim every reads: Reads { (succeeds and @allows(reads)) == (old self).allows(reads) }
  claim if succeeds { @never_falls() and @is_final(1) }

  for mark in reverse 1..@days.size {
    // The later marks are final, and what the forward sweep achieved still holds.
    invariant @never_falls() and @is_passed_on(@days.size) and @is_final(mark)

    for i in 0..@neighbor_count(mark) {
      // No neighbor that has had its turn is a shortcut any more.
      invariant @is_pulled(mark, neighbor(mark, i))

      spec earlier = self
      @pull_through(mark, neighbor(mark, i))
      proof @pull_keeps_progress(earlier, mark, neighbor(mark, i))
    }

    proof @pulled_is_final(mark)
  }
}

fn Totals.lowest(self, mark: Size) -> i128 {
  proved require mark < @days.size

  if mark == 0 { return 0 }
  -(@ceiling(mark, 0) else panic("the sweeps give every total a floor"))
}

// Whether the lowest totals make a history that meets the limits. After both sweeps they always do,
// which confirms that no contradiction was missed.
fn Totals.lowest_meet(self, limits: [Limit]) -> Bool {
  lowest = List.filled_by(@days.size, mark => @lowest(mark))
  lowest.is_sorted() and limits.all(limit => {
    rise = lowest[@mark_at(limit.end)] - lowest[@mark_at(limit.start)]
    limit.low <= rise <= limit.high
  })
}

fn Totals.range_on(self, day: Size) -> Range {
  proved require @never_falls() and @is_final(1)
  claim every count: Int {
    if result.holds(count) {
      any reads: Reads {
        is_history(reads) and @allows(reads) and reads.on(day) == count
      }
    }
  } by {
    @reaches(last_mark(@days, day), day, count)
  }

  claim every reads: Reads {
    if is_history(reads) and @allows(reads) { result.holds(reads.on(day)) }
  }

  prove every reads: Reads {
    total_before(reads, day + 1) == total_before(reads, day) + reads.on(day)
  }

  mark = @mark_at(day)
  if mark + 1 == @days.size { return Range { low: 0, high: none } }

  // If several days lie between two marks, any one of them may have had all of the reads, or none.
  is_alone = @days[mark + 1] - @days[mark] == 1
  fall = @ceiling(mark + 1, mark) else panic("the total is known never to fall")
  Range {
    low: if is_alone { Int(-fall) } else { 0 },
    high: @ceiling(mark, mark + 1).map(most => Int(most)),
  }
}

// Returns the range of each of the first `day_count` days, or none if the limits contradict.
pub fn daily_ranges(limits: [Limit], day_count: Size) -> List<Range>? {
  claim (result is not none) == can_be_met(limits)
  claim if result is some(ranges) { ranges.size == day_count }

  // No range leaves out a history that the limits allow, so a single number is a forced one.
  claim every reads: Reads {
    if explains(reads, limits) {
      result is some(ranges) and every day in 0..day_count { ranges[day].holds(reads.on(day)) }
    }
  }

  // Each count in a range is the day's in one of those histories, so a forced day gets its number.
  claim if result is some(ranges) {
    every day, range in ranges {
      every count: Int {
        if range.holds(count) { can_have(limits, day, count) }
      }
    }
  }

  {
    var totals = Totals(limits)
    totals.sweep_forward()
    proof totals.has_history()
    totals.sweep_back()
    if not totals.lowest_meet(limits) { panic("the sweeps missed a contradiction") }
    List.filled_by(day_count, day => totals.range_on(day))
  } catch Impossible(_) {
    none
  }
}

pub fn is_contradictory(limits: [Limit]) -> Bool {
  claim result == not can_be_met(limits)

  var totals = Totals(limits) catch Impossible(_) { return true }
  totals.sweep_forward() catch Impossible(_) { return true }
  proof totals.has_history()
  false
}
