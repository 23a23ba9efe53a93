// Carries what `sift` says of limits and their positions over to the figures that they came from.
part of recovery

proof fn true_if_met(figures: [Figure], met: [Limit]) {
  require can_be_met(met) and every figure in figures { met.has(figure.limit) }
  claim can_all_be_true(figures)
}

proof fn has_no_rival(figure: Figure, unnamed: [Figure], undisputed: [Limit]) {
  require every other in unnamed { undisputed.has(other.limit) }
  require if can_be_met([figure.limit]) { can_be_met(undisputed + [figure.limit]) }
  claim if can_all_be_true([figure]) { can_all_be_true(unnamed + [figure]) }
}

spec fn are_at(named: [Figure], figures: [Figure], positions: [Size]) -> Bool {
  named.size == positions.size and every i, at in positions { figures.get(at) == named[i] }
}

// Whether these figures can't all be true, but could without any one of them.
spec fn is_least_contradiction(named: [Figure]) -> Bool {
  not can_all_be_true(named)
    and every figure in named { can_all_be_true(named.filter(other => other != figure)) }
}

proof fn named_by_position(named: [Figure], figures: [Figure], positions: [Size]) {
  require are_at(named, figures, positions)
  require contradictions.is_contradiction(figures.map(figure => figure.limit), positions)
  require every at in positions {
    contradictions.can_be_met_without(figures.map(figure => figure.limit), positions, at)
  }

  claim is_least_contradiction(named)

  all_limits = figures.map(figure => figure.limit)
  prove every i, figure in named { can_all_be_true(named.filter(other => other != figure)) } by {
    prove contradictions.can_be_met_without(all_limits, positions, positions[i])
  }
}

pub proof fn Recovery.explains_unnamed(self, figures: [Figure], reads: Reads) {
  claim explains(reads, @unnamed(figures))
    == (is_history(reads)
      and every figure in figures { @named().has(figure) or meets(reads, figure.limit) })

  prove every figure in figures {
    @named().has(figure) == any named in @contradictions { named.has(figure) }
  }
}

proof fn Recovery.names_the_wrong_one(self, figures: [Figure], wrong: Figure, truth: Reads) {
  require explains(truth, figures.filter(other => other != wrong))
  require every named in @contradictions {
    not can_all_be_true(named) and every figure in named { figures.has(figure) }
  }

  claim every named in @contradictions { named.has(wrong) }
  claim if @has_contradictions() { explains(truth, @unnamed(figures)) }

  prove if @has_contradictions() { @contradictions[0].has(wrong) }
}
