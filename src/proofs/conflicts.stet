// Facts about groups of entries that conflict, for the proofs of `settle` and `sift`.
part of contradictions

proof fn fewer_are_possible(fewer: [Entry], entries: [Entry]) {
  require not is_impossible(entries) and every entry in fewer { entries.has(entry) }
  claim not is_impossible(fewer)
}

proof fn still_possible(entry: Entry, rest: [Entry], limits: [Limit]) {
  require limits == rest.map(other => other.limit)
  require is_impossible([entry]) or not is_impossible([entry] + rest)
  claim if can_be_met([entry.limit]) { can_be_met(limits + [entry.limit]) }
}

// What `culprits` picks from the rest makes a conflict, with no bystander, among all the entries.
proof fn culprits_conflict(group: [Entry], assumed: [Entry], entries: [Entry]) {
  require is_impossible(assumed + group)
  require every entry in group { entries.has(entry) and is_needed(entry, assumed + group) }
  require every entry in assumed { is_needed(entry, assumed + entries) }
  claim is_conflict_among(assumed + group, assumed, entries)
}

// Whether each entry is either among the rest or in a conflict, and the rest agree.
spec fn is_sifted(entries: [Entry], rest: [Entry], groups: [List<Entry>]) -> Bool {
  not is_impossible(rest)
    and is_in_order(rest)
    and (every entry in rest { entries.has(entry) })
    and (every entry in entries { rest.has(entry) == not is_named(groups, entry) })
    and every group in groups { is_conflict_among(group, [], entries) }
}

spec fn are_numbered(entries: [Entry], limits: [Limit]) -> Bool {
  entries.size == limits.size
    and every at, entry in entries { entry.position == at and entry.limit == limits[at] }
}

spec fn are_positions(positions: [Size], group: [Entry]) -> Bool {
  (every entry in group { positions.has(entry.position) }) and every at in positions {
    any entry in group { entry.position == at }
  }
}

proof fn conflict_by_position(
  limits: [Limit],
  entries: [Entry],
  group: [Entry],
  positions: [Size],
) {
  require are_numbered(entries, limits) and is_conflict_among(group, [], entries)
  require are_positions(positions, group)
  claim is_contradiction(limits, positions)
  claim every at in positions {
    at < limits.size and can_be_met_without(limits, positions, at)
  }

  prove every at in positions { can_be_met_without(limits, positions, at) }
}

proof fn Sifted.names_groups(self, limits: [Limit], entries: [Entry], groups: [List<Entry>]) {
  require are_numbered(entries, limits)
  require every group in groups {
    every entry in group { entries.has(entry) }
  }

  require every group in groups {
    any positions in @contradictions { are_positions(positions, group) }
  }

  require every positions in @contradictions {
    any group in groups { are_positions(positions, group) }
  }

  claim every entry in entries {
    if @names(entry.position) { is_named(groups, entry) }
  }

  claim every entry in entries {
    if is_named(groups, entry) { @names(entry.position) }
  }
}
