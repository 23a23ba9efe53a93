// What a published figure says about an episode's reads. Days are numbered from the release, which
// is day 0, so there's no way to speak of reads before it.

pub const days_in_week = 7

// The days in start..end had from `low` to `high` reads between them. That limits how far the
// running total rose. The days begin at the release, or else span at most a week.
pub data Limit { start: Size, end: Size, low: Int, high: Int }
  where start <= end and (start == 0 or end - start <= days_in_week)

// A number of reads for each day from the release. Only claims use this, so its numbers and its
// length have no limit.
pub spec data Reads { daily: List<Int> }

// A day before the release has no reads, and nor does one past the end of the list.
pub spec fn Reads.on(self, day: Int) -> Int { @daily.get(day) else 0 }

pub spec fn total_before(reads: Reads, day: Int) -> Int {
  reads.daily[..min(max(day, 0), reads.daily.size)].sum()
}

pub spec fn meets(reads: Reads, limit: Limit) -> Bool {
  limit.low <= total_before(reads, limit.end) - total_before(reads, limit.start) <= limit.high
}

pub spec fn is_history(reads: Reads) -> Bool {
  every count in reads.daily { count >= 0 }
}

// Whether these could be the true daily reads.
pub spec fn explains(reads: Reads, limits: [Limit]) -> Bool {
  is_history(reads) and every limit in limits { meets(reads, limit) }
}

pub spec fn can_be_met(limits: [Limit]) -> Bool {
  any reads: Reads { explains(reads, limits) }
}

// Whether the limits leave it open that this day had `count` reads.
pub spec fn can_have(limits: [Limit], day: Int, count: Int) -> Bool {
  any reads: Reads { explains(reads, limits) and reads.on(day) == count }
}

pub proof fn total_never_falls(reads: Reads, earlier: Int, later: Int) {
  about total_before(reads, earlier), total_before(reads, later)
  claim if is_history(reads) and earlier <= later {
    total_before(reads, earlier) <= total_before(reads, later)
  }
}
