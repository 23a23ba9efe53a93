// Finds the limits that contradict one another, without deciding which of them is wrong.
import ./limits { Limit, Reads, is_history, meets }
import ./totals

pub data Sifted {
  // Each has the positions, in order, of limits that can't all be met, but could without any one.
  contradictions: List<List<Size>>,
  // The limits that are in no contradiction. They can all be met.
  undisputed: List<Limit>,
}

data Entry { position: Size, limit: Limit }

spec fn satisfies(reads: Reads, entries: [Entry]) -> Bool {
  is_history(reads) and every entry in entries { meets(reads, entry.limit) }
}

spec fn is_impossible(entries: [Entry]) -> Bool {
  every reads: Reads { not satisfies(reads, entries) }
}

// Whether these entries are taken from the other two lists, and no history satisfies them.
spec fn is_conflict_among(group: [Entry], assumed: [Entry], entries: [Entry]) -> Bool {
  is_impossible(group) and every entry in group { assumed.has(entry) or entries.has(entry) }
}

fn conflict(entries: [Entry]) -> Bool {
  claim if result { is_impossible(entries) }

  totals.is_contradictory(entries.map(entry => entry.limit))
}

// Given that `assumed` and `suspects` conflict, returns just the suspects that it takes, preferring
// those that come first. This is Junker's QuickXplain.
fn culprits(assumed: [Entry], suspects: [Entry]) -> List<Entry> {
  claim every entry in result { suspects.has(entry) }
  claim if is_impossible(assumed + suspects) { is_impossible(assumed + result) }

  if conflict(assumed) { return [] }
  if suspects.size <= 1 { return copy suspects }

  middle = suspects.size / 2
  later = culprits(assumed + suspects[..middle], suspects[middle..])
  culprits(assumed + later, suspects[..middle]) + later
}

// Removes groups of entries until the rest agree with `assumed`, and returns the rest. Each half is
// settled first, so that a figure is blamed along with others near it where that's possible, and
// not with a chain of weeks that goes back to the release.
fn settle(assumed: [Entry], entries: [Entry], edit groups: List<List<Entry>>) -> List<Entry> {
  claim every entry in result { entries.has(entry) }
  claim every group in groups {
    (old groups).has(group) or is_conflict_among(group, assumed, entries)
  }

  if not conflict(assumed + entries) { return copy entries }
  if entries.size <= 1 {
    groups.push(assumed + entries)
    return []
  }

  middle = entries.size / 2
  earlier = settle(assumed, entries[..middle], edit groups)
  var rest = earlier + settle(assumed, entries[middle..], edit groups)
  while conflict(assumed + copy rest) {
    nearest_first = rest.sorted_by(entry => (entry.position - entries[middle].position).abs())
    group = culprits(assumed, nearest_first)
    rest.retain(entry => not group.has(entry))
    groups.push(assumed + group)
  }

  rest
}

// Whether every history breaks one of the limits at these positions.
pub spec fn is_contradiction(limits: [Limit], positions: [Size]) -> Bool {
  every reads: Reads {
    if is_history(reads) {
      any at in positions { at < limits.size and not meets(reads, limits[at]) }
    }
  }
}

fn positions_of(group: [Entry]) -> List<Size> {
  claim every entry in group { result.has(entry.position) }

  group.map(entry => entry.position).sorted()
}

// The contradictions are easiest to read if the limits are in order of their dates.
pub fn sift(limits: [Limit]) -> Sifted {
  claim every limit in result.undisputed { limits.has(limit) }
  claim every positions in result.contradictions { is_contradiction(limits, positions) }

  entries = List.filled_by(limits.size, position => Entry { position, limit: limits[position] })
  var groups = List<List<Entry>>()
  var rest = settle([], entries, edit groups)

  // A limit that was removed may be the true one, so whatever else it contradicts is disputed too.
  // Otherwise the last of three rival figures would win, just because the other two were paired.
  for disputed in groups.filter(group => group.size > 1).flat_map(group => group) {
    invariant every entry in rest { entries.has(entry) }
    invariant every group in groups { is_conflict_among(group, [], entries) }

    rest = settle([disputed], rest, edit groups)
  }

  prove every group in groups { is_contradiction(limits, positions_of(group)) }

  Sifted {
    contradictions: groups.map(positions_of).sorted(),
    undisputed: rest.map(entry => entry.limit),
  }
}
