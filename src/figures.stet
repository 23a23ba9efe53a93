// What the partner has published about an episode, and which of it still stands.
part meaning, proofs/calendar

import json { Json }
import time { Date }
import ./limits { Limit, Reads, days_in_week, is_history, meets, total_before }
import ./rounding { Rounding }

// The reads as of the end of `date`. A date may be missing from a history, or be stated many times.
pub data Statement<T> { date: Date, published: Moment, reads: T }
pub data History { released: Date, weekly: List<Statement<Int>>, lifetime: List<Statement<Text>> }

pub History is Json

pub table Kind | title: Str {
  weekly       | "seven-day total"
  lifetime     | "lifetime count"
}

// A statement that stands, as it was shown and as a limit on the running total.
pub data Figure { kind: Kind, date: Date, published: Moment, shown: Text, limit: Limit }

pub type BadFigure = not_a_count(Date, Text) | premature(Kind, Date)

pub BadFigure is Shown {
  fn text(self) -> Text {
    match self {
      :not_a_count(date, shown) => "can't read the lifetime count for {date}: {json.quote(shown)}"
      :premature(kind, date) => "the {kind.title} for {date} was published before that day ended"
    }
  }
}

// Drops each statement that was restated later. If several tie for the latest, they all stand.
fn standing<T: Copy + Equal + Owned>(statements: [Statement<T>]) -> List<Statement<T>> {
  claim every statement in result { statements.has(statement) }
  claim every statement in statements { result.has(statement) == stands(statement, statements) }

  var latest = Map<Date, Moment>()
  for at, statement in statements {
    invariant every seen in statements[..at] {
      latest.get(seen.date) is some(last) and seen.published <= last
    }

    invariant every date, last in latest {
      any other in statements { other.date == date and other.published == last }
    }

    if latest.get(statement.date) is some(known) and known >= statement.published { continue }
    latest[statement.date] = statement.published
  }

  statements.filter(statement => latest.get(statement.date) == statement.published)
}

const furthest_ahead_of_utc = 14h

// Whether it was published before its day had ended in any time zone, and so can't cover all of it.
fn Figure.is_premature(self) -> Bool {
  @published < @date.start_of_day() + 24h - furthest_ahead_of_utc
}

// How many days the episode has been out by the end of this date.
fn days_out(released: Date, date: Date) -> Size { max(time.days_between(released, date) + 1, 0) }

fn weekly_figure(released: Date, statement: Statement<Int>) -> Figure {
  claim result.is_weekly(statement)
  claim every rounding: Rounding { result.has_right_limit(released, rounding) }

  Statement { date, published, reads } = statement
  end = days_out(released, date)
  limit = Limit { start: max(end - days_in_week, 0), end, low: reads, high: reads }
  prove every daily: Reads {
    meets(daily, limit) == (week_total(daily, released, date) == reads)
  } by {
    during_is_rise(daily, released, date.day_number() - 6, date.day_number())
  }

  Figure { kind: :weekly, date, published, shown: "{reads}", limit }
}

// Whether it's the figure for this statement, which settles every part of its limit.
spec fn Figure.comes_from(
  self,
  statement: Statement<Text>,
  released: Date,
  rounding: Rounding,
) -> Bool {
  @is_lifetime(statement)
    and @has_right_limit(released, rounding)
    and @limit.start == 0
    and rounding.counts_shown_as(@shown) is some(counts)
    and @limit.low == counts.low
    and @limit.high == counts.high
}

fn lifetime_figure(released: Date, statement: Statement<Text>, rounding: Rounding) -> Figure {
  claim succeeds == rounding.can_read(statement.reads)
  claim if succeeds { result.comes_from(statement, released, rounding) }

  Statement { date, published, reads } = statement
  counts = rounding.counts_shown_as(reads) else fail BadFigure.not_a_count(date, reads)
  limit = Limit { start: 0, end: days_out(released, date), low: counts.low, high: counts.high }
  prove every daily: Reads {
    meets(daily, limit) == rounding.can_show(lifetime_total(daily, released, date), reads)
  } by {
    during_is_rise(daily, released, released.day_number(), date.day_number())
  }

  Figure { kind: :lifetime, date, published, shown: reads, limit }
}

fn lifetime_figures(
  released: Date,
  statements: [Statement<Text>],
  rounding: Rounding,
) -> List<Figure> {
  claim succeeds == every statement in statements { rounding.can_read(statement.reads) }
  claim if succeeds {
    result.size == statements.size
      and every at, figure in result { figure.comes_from(statements[at], released, rounding) }
  }

  var figures = List<Figure>()
  for statement in statements { figures.push(lifetime_figure(released, statement, rounding)) }
  figures
}

// Whether only the repeats of a figure can tie with it in the order below.
spec fn has_no_ties(figures: [Figure]) -> Bool {
  every a in figures {
    every b in figures {
      if a.date == b.date and a.kind == b.kind and a.shown == b.shown { a == b }
    }
  }
}

// Sorts the figures, and drops any repeats.
fn in_date_order(take figures: List<Figure>) -> List<Figure> {
  claim every figure in result { (old figures).has(figure) }
  claim every figure in old figures { result.has(figure) }
  claim if has_no_ties(old figures) { result.all_distinct(figure => figure) }

  figures.sort_by(figure => (figure.date, Int(figure.kind), figure.shown[..]))
  figures.dedup()
  figures
}

// Returns the figures that stand, in order of their dates.
pub fn History.figures(self, rounding: Rounding) -> List<Figure> {
  claim succeeds == @is_usable(rounding)
  claim if succeeds { @stands_as(result) }
  claim if succeeds {
    result.all_distinct(figure => figure) and has_no_ties(result)
  }

  claim if succeeds {
    every figure in result { figure.has_right_limit(@released, rounding) }
  }

  figures = standing(@weekly).map(statement => weekly_figure(@released, statement))
    + lifetime_figures(@released, standing(@lifetime), rounding)
  prove every figure in figures { figure.has_right_limit(@released, rounding) }
  prove @stands_as(figures)
  prove has_no_ties(figures)
  if figures.first_where(figure => figure.is_premature()) is some(early) {
    fail BadFigure.premature(early.kind, early.date)
  }

  in_date_order(figures)
}
