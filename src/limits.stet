// What a published figure says about an episode's reads. Days are numbered from the release, which
// is day 0, so there's no way to speak of reads before it.

pub const days_in_week = 7

// The days in start..end had from `low` to `high` reads between them. That limits how far the
// running total rose. The days begin at the release, or else span at most a week.
pub data Limit { start: Size, end: Size, low: Int, high: Int }
  where start <= end and (start == 0 or end - start <= days_in_week)
