// What the partner's statements mean, in terms of dates and daily reads. Only claims use this.
part of figures

// The reads from one date to another, both included. Dates are counted from 1970 here, and one
// before the release has no reads.
spec fn reads_during(reads: Reads, released: Date, first: Int, last: Int) -> Int {
  range_list(first, last + 1).sum(date => reads.on(date - released.day_number()))
}

// The reads on a date and the six before it.
spec fn week_total(reads: Reads, released: Date, date: Date) -> Int {
  reads_during(reads, released, date.day_number() - 6, date.day_number())
}

// The reads from the release to the end of a date.
spec fn lifetime_total(reads: Reads, released: Date, date: Date) -> Int {
  reads_during(reads, released, released.day_number(), date.day_number())
}

// Whether its date wasn't stated again later.
spec fn stands<T: Owned>(statement: Statement<T>, statements: [Statement<T>]) -> Bool {
  every other in statements {
    if other.date == statement.date { other.published <= statement.published }
  }
}

// Whether its day had ended by then somewhere, which it does first at 10:00 UTC.
spec fn is_timely<T: Owned>(statement: Statement<T>) -> Bool {
  statement.published.micros() >= (statement.date.day_number() * 24 + 10) * 3_600_000_000
}

// Whether every statement that stands can be used.
pub spec fn History.is_usable(self, rounding: Rounding) -> Bool {
  (every statement in @weekly {
    if stands(statement, @weekly) { is_timely(statement) }
  })
    and every statement in @lifetime {
      if stands(statement, @lifetime) {
        is_timely(statement) and rounding.can_read(statement.reads)
      }
    }
}

spec fn Figure.is_weekly(self, statement: Statement<Int>) -> Bool {
  @kind == :weekly
    and @date == statement.date
    and @published == statement.published
    and @shown.bytes == signed_decimal(statement.reads)
}

spec fn Figure.is_lifetime(self, statement: Statement<Text>) -> Bool {
  @kind == :lifetime
    and @date == statement.date
    and @published == statement.published
    and @shown == statement.reads
}

// Whether these could be the true daily reads, going by each statement that stands and isn't set
// aside.
pub spec fn History.allows(self, reads: Reads, rounding: Rounding, set_aside: [Figure]) -> Bool {
  is_history(reads)
    and (every statement in @weekly {
      if stands(statement, @weekly)
          and not any figure in set_aside { figure.is_weekly(statement) } {
        week_total(reads, @released, statement.date) == statement.reads
      }
    })
    and every statement in @lifetime {
      if stands(statement, @lifetime)
          and not any figure in set_aside { figure.is_lifetime(statement) } {
        rounding.can_show(lifetime_total(reads, @released, statement.date), statement.reads)
      }
    }
}

// Whether the figures are the statements that stand: all of those, and no other.
spec fn History.stands_as(self, figures: [Figure]) -> Bool {
  (every figure in figures {
    (any statement in @weekly { stands(statement, @weekly) and figure.is_weekly(statement) })
      or any statement in @lifetime {
        stands(statement, @lifetime) and figure.is_lifetime(statement)
      }
  })
    and (every statement in @weekly {
      if stands(statement, @weekly) {
        any figure in figures { figure.is_weekly(statement) }
      }
    })
    and every statement in @lifetime {
      if stands(statement, @lifetime) {
        any figure in figures { figure.is_lifetime(statement) }
      }
    }
}

// Whether what the figure shows is true of these reads. This doesn't look at its limit.
pub spec fn Figure.is_true_of(self, reads: Reads, released: Date, rounding: Rounding) -> Bool {
  match @kind {
    :weekly => parsed_int(@shown) == week_total(reads, released, @date)
    :lifetime => rounding.can_show(lifetime_total(reads, released, @date), @shown)
  }
}

// Whether its limit says just what it shows, and covers days up to its date. It covers none if
// that's before the release.
pub spec fn Figure.has_right_limit(self, released: Date, rounding: Rounding) -> Bool {
  opaque
  @limit.end == max(@date.day_number() - released.day_number() + 1, 0) and every reads: Reads {
    meets(reads, @limit) == @is_true_of(reads, released, rounding)
  }
}
