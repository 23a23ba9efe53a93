// A partner that publishes a random episode, and what the command should print for it. This calls
// none of the program's code, and finds the ranges by the slow model.
import json { Json }
import random
import time { Date }
import ./limits { Limit }
import ./model

// What --json prints.
pub data Named { kind: Text, date: Date, published: Moment, shown: Text }
pub data Day { date: Date, min: Int, max: Int? }

pub data Printed {
  episode: Text,
  released: Date,
  provisional: Bool,
  contradictions: List<List<Named>>,
  days: List<Day>,
}

pub Printed is Json

// A figure that stands, and what the partner meant by it.
data Meant { figure: Named, limit: Limit }

pub type Episode { released: Date, standing: List<Meant>, restated: List<Named> }

fn after(date: Date, days: Int) -> Date { date.plus_days(days) else panic("it's near 2028") }

// Its days may cross a new year or a leap day. Counts are rounded down to a tenth of a thousand.
pub fn random_episode(edit rng: random.Rng) -> Episode {
  released = after(Date.of(2027, 12, 20) else panic("it's a date"), rng.below(75))
  reads = List.filled_by(rng.below(20), _ => rng.below(3) * rng.below(400))
  wrong_percent = rng.below(2) * 10
  var episode = Episode { released, standing: [], restated: [] }
  for day in -2..reads.size {
    end = max(day + 1, 0)
    date = after(released, day)
    published = date.start_of_day() + 72h
    for kind in ["weekly", "lifetime"] {
      if rng.below(4) == 0 { continue }
      start = if kind == "weekly" { max(day - 6, 0) } else { 0 }
      count = reads[start..end].sum() + if rng.below(100) < wrong_percent { 250 } else { 0 }
      (shown, low, high) = if kind == "weekly" {
        ("{count}", count, count)
      } else {
        ("{count / 1000}.{count / 100 % 10}K", count / 100 * 100, count / 100 * 100 + 99)
      }

      figure = Named { kind, date, published, shown }
      if rng.below(5) == 0 {
        episode.restated.push(Named { ..figure, published: published - 24h, shown: "77" })
      }

      episode.standing.push(Meant { figure, limit: Limit { start, end, low, high } })
    }
  }

  episode
}

fn statement_json(figure: Named) -> Text {
  json.object()
    .put("date", "{figure.date}")
    .put("published", "{figure.published}")
    .raw("reads", if figure.kind == "weekly" { "{figure.shown}" } else { json.quote(figure.shown) })
    .finish()
}

pub fn Episode.reply(self, edit rng: random.Rng) -> Text {
  var figures = @standing.map(meant => meant.figure) + @restated
  rng.shuffle(edit figures)
  json.object()
    .put("released", "{@released}")
    .raw_list("weekly", figures.filter(figure => figure.kind == "weekly").map(statement_json))
    .raw_list("lifetime", figures.filter(figure => figure.kind == "lifetime").map(statement_json))
    .finish()
}

pub fn Episode.figures(self) -> List<Named> { @standing.map(meant => meant.figure) }

// The days that these of its figures give, or none if they contradict.
pub fn Episode.days_from(self, figures: [Named]) -> List<Day>? {
  limits = @standing.filter(meant => figures.has(meant.figure)).map(meant => meant.limit)
  day_count = @standing.map(meant => meant.limit.end).max() else 0
  ranges = try model.ranges_by_all_pairs(limits, day_count)
  List.filled_by(day_count, day => {
    Day { date: after(@released, day), min: ranges[day].low, max: ranges[day].high }
  })
}

// The same as lines of text.
pub fn Printed.lines(self) -> List<Text> {
  var lines: List<Text> = ["{@episode}, released {@released}"]
  for figures in @contradictions {
    problem = if figures.size == 1 { "this figure can't" } else { "these figures can't all" }
    lines.push("  contradiction: {problem} be true")
    for Named { kind, date, published, shown } in figures {
      title = if kind == "weekly" { "seven-day total" } else { "lifetime count" }
      remark = if date.is_before(@released) { " (before the release)" } else { "" }
      lines.push("    {title} for {date}{remark}: {shown}, published {published}")
    }
  }

  if @days.is_empty() { lines.push("  no figures since the release") }
  for day in @days {
    reads = match day.max {
      none => "{day.min} or more"
      some(most) if most > day.min => "{day.min} to {most}"
      some(_) => "{day.min}"
    }

    lines.push("  {day.date}  {reads}" + if @provisional { " (provisional)" } else { "" })
  }

  lines
}
