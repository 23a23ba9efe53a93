// Carries what `sift` says of limits and their positions over to the figures that they came from.
part of recovery

proof fn true_if_met(figures: [Figure], met: [Limit]) {
  require can_be_met(met) and every figure in figures { met.has(figure.limit) }
  claim can_all_be_true(figures)

  prove every reads: Reads {
    if limits.explains(reads, met) { explains(reads, figures) }
  }
}

proof fn fewer_can_be_true(fewer: [Figure], figures: [Figure]) {
  require every figure in fewer { figures.has(figure) }
  claim if can_all_be_true(figures) { can_all_be_true(fewer) }

  prove every reads: Reads {
    if explains(reads, figures) { explains(reads, fewer) }
  }
}

proof fn has_no_rival(figure: Figure, unnamed: [Figure], undisputed: [Limit]) {
  require every other in unnamed { undisputed.has(other.limit) }
  require if can_be_met([figure.limit]) { can_be_met(undisputed + [figure.limit]) }
  claim if can_all_be_true([figure]) { can_all_be_true(unnamed + [figure]) }

  prove every reads: Reads {
    explains(reads, [figure]) == limits.explains(reads, [figure.limit])
  }

  if can_all_be_true([figure]) { true_if_met(unnamed + [figure], undisputed + [figure.limit]) }
}

spec fn are_at(named: [Figure], figures: [Figure], positions: [Size]) -> Bool {
  named.size == positions.size and every i, at in positions { figures.get(at) == named[i] }
}

// Whether these figures can't all be true, but could without any one of them.
spec fn is_least_contradiction(named: [Figure]) -> Bool {
  not can_all_be_true(named)
    and every figure in named { can_all_be_true(named.filter(other => other != figure)) }
}

proof fn named_by_position(named: [Figure], figures: [Figure], positions: [Size]) {
  require are_at(named, figures, positions)
  require contradictions.is_contradiction(figures.map(figure => figure.limit), positions)
  require every at in positions {
    contradictions.can_be_met_without(figures.map(figure => figure.limit), positions, at)
  }

  claim is_least_contradiction(named)

  all_limits = figures.map(figure => figure.limit)
  prove every i, figure in named { can_all_be_true(named.filter(other => other != figure)) } by {
    prove contradictions.can_be_met_without(all_limits, positions, positions[i])
    prove every reads: Reads {
      if is_history(reads) and every at in positions {
        at == positions[i] or all_limits.get(at) is some(limit) and meets(reads, limit)
      } {
        explains(reads, named.filter(other => other != figure))
      }
    }
  }
}

pub proof fn Recovery.explains_unnamed(self, figures: [Figure], reads: Reads) {
  claim explains(reads, @unnamed(figures))
    == (is_history(reads)
      and every figure in figures { @named().has(figure) or meets(reads, figure.limit) })

  prove every figure in figures {
    @named().has(figure) == any named in @contradictions { named.has(figure) }
  }

  prove every figure in figures { @named().has(figure) != @unnamed(figures).has(figure) }
}
