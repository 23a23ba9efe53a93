// What the partner has published about an episode, and which of it still stands.
part proofs/calendar

import json { Json }
import time { Date }
import ./limits { Limit, Reads, days_in_week, is_history, meets, total_before }
import ./rounding { Count, Rounding }

// The reads as of the end of `date`. A date may be missing from a history, or be stated many times.
pub data Statement<T> { date: Date, published: Moment, reads: T }
pub data History { released: Date, weekly: List<Statement<Int>>, lifetime: List<Statement<Text>> }

pub History is Json

pub table Kind | title: Str {
  weekly       | "seven-day total"
  lifetime     | "lifetime count"
}

// A statement that stands, as it was shown and as a limit on the running total.
pub data Figure { kind: Kind, date: Date, published: Moment, shown: Text, limit: Limit }

pub type BadFigure = not_a_count(Date, Text) | premature(Kind, Date)

pub BadFigure is Shown {
  fn text(self) -> Text {
    match self {
      :not_a_count(date, shown) => "can't read the lifetime count for {date}: {json.quote(shown)}"
      :premature(kind, date) => "the {kind.title} for {date} was published before that day ended"
    }
  }
}

// The reads from one date to another, both included. Dates are counted from 1970 here, and one
// before the release has no reads.
spec fn reads_during(reads: Reads, released: Date, first: Int, last: Int) -> Int {
  range_list(first, last + 1).sum(date => reads.on(date - released.day_number()))
}

// The reads on a date and the six before it.
spec fn week_total(reads: Reads, released: Date, date: Date) -> Int {
  reads_during(reads, released, date.day_number() - 6, date.day_number())
}

// The reads from the release to the end of a date.
spec fn lifetime_total(reads: Reads, released: Date, date: Date) -> Int {
  reads_during(reads, released, released.day_number(), date.day_number())
}

// Whether what the figure shows is true of these reads. This doesn't look at its limit.
pub spec fn Figure.is_true_of(self, reads: Reads, released: Date, rounding: Rounding) -> Bool {
  match @kind {
    :weekly => parsed_int(@shown) == week_total(reads, released, @date)
    :lifetime => rounding.can_show(lifetime_total(reads, released, @date), @shown)
  }
}

// Whether its limit says just what it shows, and covers days up to its date. It covers none if
// that's before the release.
pub spec fn Figure.has_right_limit(self, released: Date, rounding: Rounding) -> Bool {
  @limit.end == max(@date.day_number() - released.day_number() + 1, 0) and every reads: Reads {
    meets(reads, @limit) == @is_true_of(reads, released, rounding)
  }
}

// Drops each statement that was restated later. If several tie for the latest, they all stand.
fn standing<T: Copy + Equal + Owned>(statements: [Statement<T>]) -> List<Statement<T>> {
  claim every statement in result { statements.has(statement) }
  claim every statement in statements {
    result.has(statement) == every other in statements {
      if other.date == statement.date { other.published <= statement.published }
    }
  }

  var latest = Map<Date, Moment>()
  for at, statement in statements {
    invariant every seen in statements[..at] {
      latest.get(seen.date) is some(last) and seen.published <= last
    }

    invariant every date, last in latest {
      any other in statements { other.date == date and other.published == last }
    }

    if latest.get(statement.date) is some(known) and known >= statement.published { continue }
    latest[statement.date] = statement.published
  }

  statements.filter(statement => latest.get(statement.date) == statement.published)
}

const furthest_ahead_of_utc = 14h

// Whether it was published before its day had ended in any time zone, and so can't cover all of it.
fn Figure.is_premature(self) -> Bool {
  @published < @date.start_of_day() + 24h - furthest_ahead_of_utc
}

// How many days the episode has been out by the end of this date.
fn days_out(released: Date, date: Date) -> Size { max(time.days_between(released, date) + 1, 0) }

fn weekly_figure(released: Date, statement: Statement<Int>) -> Figure {
  claim every rounding: Rounding { result.has_right_limit(released, rounding) }

  Statement { date, published, reads } = statement
  end = days_out(released, date)
  limit = Limit { start: max(end - days_in_week, 0), end, low: reads, high: reads }
  prove every daily: Reads {
    meets(daily, limit) == (week_total(daily, released, date) == reads)
  } by {
    during_is_rise(daily, released, date.day_number() - 6, date.day_number())
  }

  prove parsed_int("{reads}") == reads
  Figure { kind: :weekly, date, published, shown: "{reads}", limit }
}

fn lifetime_figure(released: Date, statement: Statement<Text>, rounding: Rounding) -> Figure {
  claim succeeds == rounding.can_read(statement.reads)
  claim if succeeds { result.has_right_limit(released, rounding) }

  Statement { date, published, reads } = statement
  counts = rounding.counts_shown_as(reads) else fail BadFigure.not_a_count(date, reads)
  limit = Limit { start: 0, end: days_out(released, date), low: counts.low, high: counts.high }
  prove every daily: Reads {
    meets(daily, limit) == rounding.can_show(lifetime_total(daily, released, date), reads)
  } by {
    during_is_rise(daily, released, released.day_number(), date.day_number())
    count = Count { reads: lifetime_total(daily, released, date) }
    prove (counts.low <= count.reads <= counts.high) == rounding.can_show(count.reads, reads)
  }

  Figure { kind: :lifetime, date, published, shown: reads, limit }
}

// Sorts the figures, and drops any repeats.
fn in_date_order(take figures: List<Figure>) -> List<Figure> {
  claim every figure in result { (old figures).has(figure) }
  claim every figure in old figures { result.has(figure) }

  figures.sort_by(figure => (figure.date, Int(figure.kind), figure.shown[..]))
  figures.dedup()
  figures
}

// Returns the figures that stand, in order of their dates.
pub fn History.figures(self, rounding: Rounding) -> List<Figure> {
  claim if succeeds {
    every figure in result { figure.has_right_limit(@released, rounding) }
  }

  figures = standing(@weekly).map(statement => weekly_figure(@released, statement))
    + standing(@lifetime).map(statement => lifetime_figure(@released, statement, rounding))
  if figures.first_where(figure => figure.is_premature()) is some(early) {
    fail BadFigure.premature(early.kind, early.date)
  }

  in_date_order(figures)
}
