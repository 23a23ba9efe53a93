import random
import ./model

fn exactly(start: Size, end: Size, reads: Int) -> Limit {
  Limit { start, end, low: reads, high: reads }
}

fn between(low: Int, high: Int?) -> Range { Range { low, high } }

test "totals a day apart force the day between them" {
  expect daily_ranges([exactly(0, 1, 10), exactly(0, 2, 25)], 2)
    == [between(10, 10), between(15, 15)]
}

test "days share the reads across a missing total, and an uncovered day has no ceiling" {
  expect daily_ranges([exactly(0, 1, 10), exactly(0, 3, 25)], 4)
    == [between(10, 10), between(0, 15), between(0, 15), between(0, none)]
}

test "a day can be forced although no running total is known" {
  ranges = daily_ranges([exactly(1, 8, 0), exactly(2, 9, 40)], 9) else panic("they agree")
  expect ranges[0] == between(0, none) and ranges[8] == between(40, 40)
}

test "a later figure narrows an earlier day" {
  limits = [Limit { start: 0, end: 1, low: 50, high: 150 }, exactly(1, 8, 30), exactly(0, 8, 100)]
  expect daily_ranges(limits, 1) == [between(70, 70)]
}

test "a total can't fall, be negative, or count reads on no days" {
  expect is_contradictory([exactly(0, 1, 10), exactly(0, 900, 9)])
  expect is_contradictory([exactly(3, 10, -1)])
  expect is_contradictory([exactly(0, 0, 1)])
  expect not is_contradictory([exactly(0, 0, 0)]) and not is_contradictory([])
}

test "the final check notices a limit that the totals don't meet" {
  var totals = Totals([exactly(0, 1, 10), exactly(0, 2, 25)])
  totals.sweep_forward()
  totals.sweep_back()
  expect totals.lowest_meet([exactly(1, 2, 15)])
  expect not totals.lowest_meet([exactly(1, 2, each(14, 16))])
}

test "the largest and smallest figures don't overflow" {
  most = Int.max_value()
  expect daily_ranges([exactly(0, 1, most), exactly(1, 8, most), exactly(8, 15, most)], 2)
    == [between(most, most), between(0, most)]
  expect is_contradictory([exactly(0, 1, Int.min_value())])
}

test "the ranges are those of every history that meets the limits" {
  histories = model.all_histories(11, 4)
  var rng = random.new(1), contradictory = 0
  for _ in 0..1000 {
    var limits: List<Limit> = [Limit { start: 0, end: 11, low: 0, high: 4 }]
    for _ in 0..rng.below(7) {
      end = rng.below(12)
      start = if rng.below(3) == 0 { 0 } else { max(end - 7, 0) }
      low = rng.below(4)
      limits.push(Limit { start, end, low, high: low + rng.below(2) })
    }

    expected = model.ranges_by_trial(histories, limits)
    expect daily_ranges(limits, 11) == expected
    expect is_contradictory(limits) == (expected is none)
    if expected is none { contradictory += 1 }
  }

  expect 100 < contradictory < 900
}

test "two sweeps give the same ranges as tightening every pair of totals" {
  var rng = random.new(2)
  for _ in 0..1000 {
    day_count = rng.below(50)
    mistakes = rng.below(2)
    limits = model.random_limits(edit rng, day_count, mistakes)
    expected = model.ranges_by_all_pairs(limits, day_count)
    expect daily_ranges(limits, day_count) == expected
    expect is_contradictory(limits) == (expected is none)
  }
}
