// Finds the limits that contradict one another, without deciding which of them is wrong.
part proofs/conflicts

import ./limits { Limit, Reads, can_be_met, explains, is_history, meets }
import ./totals

pub data Sifted {
  // Each has the positions, in order, of limits that can't all be met, but could without any one.
  contradictions: List<List<Size>>,
  // The limits that none of those contradictions names. They can all be met.
  undisputed: List<Limit>,
}

data Entry { position: Size, limit: Limit }

spec fn satisfies(reads: Reads, entries: [Entry]) -> Bool {
  is_history(reads) and every entry in entries { meets(reads, entry.limit) }
}

spec fn is_impossible(entries: [Entry]) -> Bool {
  every reads: Reads { not satisfies(reads, entries) }
}

// Whether some history satisfies all of the entries but this one.
spec fn is_needed(entry: Entry, entries: [Entry]) -> Bool {
  any reads: Reads {
    is_history(reads) and every other in entries { other == entry or meets(reads, other.limit) }
  }
}

// Whether these entries are taken from the other two lists, and it takes them all to conflict.
spec fn is_conflict_among(group: [Entry], assumed: [Entry], entries: [Entry]) -> Bool {
  is_impossible(group) and every entry in group {
    is_needed(entry, group) and (assumed.has(entry) or entries.has(entry))
  }
}

spec fn is_named(groups: [List<Entry>], entry: Entry) -> Bool {
  any group in groups { group.has(entry) }
}

spec fn is_in_order(entries: [Entry]) -> Bool {
  entries.strictly_sorted((a, b) => a.position < b.position)
}

fn conflict(entries: [Entry]) -> Bool {
  claim result == is_impossible(entries)

  totals.is_contradictory(entries.map(entry => entry.limit))
}

// Given that `assumed` and `suspects` conflict, returns just the suspects that it takes, preferring
// those that come first. This is Junker's QuickXplain.
fn culprits(assumed: [Entry], suspects: [Entry]) -> List<Entry> {
  decreases suspects.size
  claim every entry in result { suspects.has(entry) }
  claim if is_impossible(assumed + suspects) { is_impossible(assumed + result) }
  claim every entry in result { is_needed(entry, assumed + result) }

  if conflict(assumed) { return [] }
  if suspects.size <= 1 { return copy suspects }

  middle = suspects.size / 2
  later = culprits(assumed + suspects[..middle], suspects[middle..])
  culprits(assumed + later, suspects[..middle]) + later
}

// Removes groups of entries until the rest agree with `assumed`, and returns the rest. Each half is
// settled first, so that a figure is blamed along with others near it where that's possible, and
// not with a chain of weeks that goes back to the release.
fn settle(assumed: [Entry], entries: [Entry], edit groups: List<List<Entry>>) -> List<Entry> {
  proved require not is_impossible(assumed)
  proved require every entry in assumed {
    is_named(groups, entry) and is_needed(entry, assumed + entries)
  }

  proved require is_in_order(entries) and every entry in entries { not is_named(groups, entry) }
  claim not is_impossible(assumed + result)
  claim is_in_order(result) and every entry in result { entries.has(entry) }
  claim every entry in entries { result.has(entry) == not is_named(groups, entry) }
  claim every group in old groups { groups.has(group) }
  claim every group in groups {
    (old groups).has(group) or is_conflict_among(group, assumed, entries)
  }

  if not conflict(assumed + entries) { return copy entries }
  if entries.size <= 1 {
    groups.push(assumed + entries)
    return []
  }

  middle = entries.size / 2
  earlier = settle(assumed, entries[..middle], edit groups)
  var rest = earlier + settle(assumed, entries[middle..], edit groups)
  while conflict(assumed + copy rest) {
    decreases rest.size
    invariant is_in_order(rest) and every entry in rest { entries.has(entry) }
    invariant every entry in entries { rest.has(entry) == not is_named(groups, entry) }

    nearest_first = rest.sorted_by(entry => (entry.position - entries[middle].position).abs())
    group = culprits(assumed, nearest_first)
    proof culprits_conflict(group, assumed, entries)
    prove group.size > 0 and rest.has(group[0])
    rest.retain(entry => not group.has(entry))
    groups.push(assumed + group)
  }

  rest
}

// Whether every history breaks one of the limits at these positions.
pub spec fn is_contradiction(limits: [Limit], positions: [Size]) -> Bool {
  every reads: Reads {
    if is_history(reads) {
      any at in positions { at < limits.size and not meets(reads, limits[at]) }
    }
  }
}

fn positions_of(group: [Entry]) -> List<Size> {
  claim are_positions(result, group)

  group.map(entry => entry.position).sorted()
}

pub spec fn Sifted.names(self, position: Int) -> Bool {
  any positions in @contradictions {
    any at in positions { at == position }
  }
}

// Whether some history meets all of the limits at these positions, but for the one at `needed`.
pub spec fn can_be_met_without(limits: [Limit], positions: [Size], needed: Size) -> Bool {
  any reads: Reads {
    is_history(reads) and every at in positions {
      at == needed or limits.get(at) is some(limit) and meets(reads, limit)
    }
  }
}

// The contradictions are easiest to read if the limits are in order of their dates.
pub fn sift(limits: [Limit]) -> Sifted {
  claim can_be_met(result.undisputed)
  claim every at, limit in limits { result.names(at) or result.undisputed.has(limit) }
  claim every limit in result.undisputed {
    any at in 0..limits.size { limits[at] == limit and not result.names(at) }
  }

  claim every positions in result.contradictions { is_contradiction(limits, positions) }
  claim every positions in result.contradictions {
    every at in positions {
      at < limits.size and can_be_met_without(limits, positions, at)
    }
  }

  // No named limit has a rival left, unless it's impossible by itself.
  claim every limit in limits {
    if can_be_met([limit]) { can_be_met(result.undisputed + [limit]) }
  }

  entries = List.filled_by(limits.size, position => Entry { position, limit: limits[position] })
  var groups = List<List<Entry>>()
  var rest = settle([], entries, edit groups)

  // A limit that was removed may be the true one, so whatever else it contradicts is disputed too.
  // Otherwise the last of three rival figures would win, just because the other two were paired.
  plausible = groups.flat_map(group => group).filter(entry => not conflict([entry]))
  spec first_rest = rest
  prove every entry in entries {
    first_rest.has(entry) or plausible.has(entry) or is_impossible([entry])
  }

  for at, disputed in plausible {
    invariant every entry in plausible[..at] { not is_impossible([entry] + rest) }
    invariant is_sifted(entries, rest, groups)
    invariant every entry in plausible { is_named(groups, entry) and entries.has(entry) }

    spec before = rest
    rest = settle([disputed], rest, edit groups)
    prove every entry in plausible[..at] { not is_impossible([entry] + rest) } by {
      fewer_are_possible([entry] + rest, [entry] + before)
    }
  }

  prove every entry in first_rest { not is_impossible([entry] + rest) } by {
    fewer_are_possible([entry] + rest, first_rest)
  }

  sifted = Sifted {
    contradictions: groups.map(positions_of).sorted(),
    undisputed: rest.map(entry => entry.limit),
  }

  proof sifted.names_groups(limits, entries, groups)
  prove every positions in sifted.contradictions {
    is_contradiction(limits, positions) and every at in positions {
      at < limits.size and can_be_met_without(limits, positions, at)
    }
  } by {
    if groups.first_where(group => are_positions(positions, group)) is some(group) {
      conflict_by_position(limits, entries, group, positions)
    }
  }

  prove every at, limit in limits {
    if can_be_met([limit]) { can_be_met(sifted.undisputed + [limit]) }
  } by {
    still_possible(entries[at], rest, sifted.undisputed)
  }

  sifted
}
