// Slow and obvious ways to find each day's range, and random limits to try them on. They call none
// of the program's code.
import random
import ./limits { Limit }
import ./totals { Range }

// Every way to spread at most `most` reads over the days.
pub fn all_histories(day_count: Size, most: Int) -> List<List<Int>> {
  if day_count == 0 { return [[]] }

  var histories = List<List<Int>>()
  for reads in 0..=most {
    for earlier in all_histories(day_count - 1, most - reads) { histories.push(earlier + [reads]) }
  }

  histories
}

// The fewest and most reads that each day has, among the histories that meet the limits.
pub fn ranges_by_trial(histories: [List<Int>], limits: [Limit]) -> List<Range>? {
  allowed = histories.filter(reads => {
    limits.all(limit => limit.low <= reads[limit.start..limit.end].sum() <= limit.high)
  })

  first = try allowed.first()
  List.filled_by(first.size, day => {
    counts = allowed.map(reads => reads[day])
    Range { low: counts.min() else panic("there's a history"), high: counts.max() }
  })
}

const unbounded = 1 << 60

// Tightens every pair of running totals by way of every other, as Floyd and Warshall do.
pub fn ranges_by_all_pairs(limits: [Limit], day_count: Size) -> List<Range>? {
  var most = List.filled(day_count + 1, List.filled(day_count + 1, unbounded))
  for day in 0..day_count { most[day + 1][day] = 0 }
  for limit in limits {
    most[limit.start][limit.end] = min(most[limit.start][limit.end], limit.high)
    most[limit.end][limit.start] = min(most[limit.end][limit.start], -limit.low)
  }

  for via in 0..=day_count {
    for from in 0..=day_count {
      if most[from][via] == unbounded { continue }
      for to in 0..=day_count {
        if most[via][to] == unbounded { continue }
        most[from][to] = min(most[from][to], most[from][via] + most[via][to])
      }

      if most[from][from] < 0 { return none }
    }
  }

  List.filled_by(day_count, day => {
    high = most[day][day + 1]
    Range { low: -most[day + 1][day], high: if high == unbounded { none } else { high } }
  })
}

// Weekly and lifetime limits that are true of a random history. Some are missing, and up to
// `mistakes` are then shifted.
pub fn random_limits(edit rng: random.Rng, day_count: Size, mistakes: Int) -> List<Limit> {
  busy_percent = rng.below(101)
  weekly_percent = 20 + rng.below(100)
  lifetime_percent = rng.below(120)
  step = 1 + rng.below(30)
  reads =
    List.filled_by(day_count, _ => if rng.below(100) < busy_percent { rng.below(20) } else { 0 })

  var limits = List<Limit>()
  for end in 1..=day_count {
    start = max(end - 7, 0)
    weekly = reads[start..end].sum()
    low = reads[..end].sum() / step * step
    if rng.below(100) < weekly_percent {
      limits.push(Limit { start, end, low: weekly, high: weekly })
    }

    if rng.below(100) < lifetime_percent {
      limits.push(Limit { start: 0, end, low, high: low + step - 1 })
    }
  }

  for _ in 0..min(mistakes, limits.size) {
    shift = rng.below(61) - 30
    edit limit = limits[rng.below(limits.size)]
    limit.low += shift
    limit.high += shift
  }

  rng.shuffle(edit limits)
  limits
}
