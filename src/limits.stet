// What a published figure says about an episode's reads. Days are numbered from the release, which
// is day 0, so there's no way to speak of reads before it.

pub const days_in_week = 7

// The days in start..end had from `low` to `high` reads between them. That limits how far the
// running total rose. The days begin at the release, or else span at most a week.
pub data Limit { start: Size, end: Size, low: Int, high: Int }
  where start <= end and (start == 0 or end - start <= days_in_week)

// `reads` has a number for each day from the release. Days past its end have none.
pub spec fn total_before(reads: [Int], day: Int) -> Int {
  reads[..min(max(day, 0), reads.size)].sum()
}

pub spec fn meets(reads: [Int], limit: Limit) -> Bool {
  limit.low <= total_before(reads, limit.end) - total_before(reads, limit.start) <= limit.high
}

pub spec fn is_history(reads: [Int]) -> Bool {
  every count in reads { count >= 0 }
}

// Whether these could be the true daily reads.
pub spec fn explains(reads: [Int], limits: [Limit]) -> Bool {
  is_history(reads) and every limit in limits { meets(reads, limit) }
}

pub proof fn total_never_falls(reads: [Int], earlier: Int, later: Int) {
  about total_before(reads, earlier), total_before(reads, later)
  claim if is_history(reads) and earlier <= later {
    total_before(reads, earlier) <= total_before(reads, later)
  }
}
