import random
import ./model

fn total(end: Size, reads: Int) -> Limit { Limit { start: 0, end, low: reads, high: reads } }

test "limits that agree are all kept" {
  limits: List<Limit> = [total(1, 10), total(2, 10)]
  expect sift(limits) == Sifted { contradictions: [], undisputed: limits }
  expect sift([]) == Sifted { contradictions: [], undisputed: [] }
}

test "a total that falls is named with the one before it" {
  expect sift([total(1, 10), total(2, 30), total(3, 20), total(4, 40)])
    == Sifted { contradictions: [[1, 2]], undisputed: [total(1, 10), total(4, 40)] }
}

test "none of three rival figures wins" {
  expect sift([total(1, 10), total(1, 20), total(1, 30)]).undisputed == []
}

test "a limit that's impossible by itself takes no other with it" {
  expect sift([total(1, 10), total(2, -5), total(3, 20)])
    == Sifted { contradictions: [[1]], undisputed: [total(1, 10), total(3, 20)] }
}

const day_count = 24

fn agree(limits: [Limit]) -> Bool { model.ranges_by_all_pairs(limits, day_count) is not none }

test "each contradiction is real and has no bystander, and what's left is disputed by nothing" {
  var rng = random.new(3), found = 0
  for _ in 0..300 {
    mistakes = rng.below(5)
    limits = model.random_limits(edit rng, day_count, mistakes)
    sifted = sift(limits)
    found += sifted.contradictions.size

    for positions in sifted.contradictions {
      group = positions.map(position => limits[position])
      expect not agree(group)
      for at in 0..group.size { expect agree(group[..at] + group[at + 1..]) }
    }

    var unnamed = List<Limit>()
    for position, limit in limits {
      if not sifted.contradictions.any(positions => positions.has(position)) {
        unnamed.push(limit)
      } else if agree([limit]) {
        expect agree(sifted.undisputed + [limit])
      }
    }

    expect sifted.undisputed == unnamed and agree(unnamed)
  }

  expect found > 300
}
