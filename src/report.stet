// Writes out what was recovered for one episode.
import json { Json }
import printf
import time { Date }
import ./figures { Figure }
import ./recovery { Recovery }
import ./totals { Range }

fn range_text(range: Range) -> Text {
  // It reads as a single number exactly when the range holds no other.
  claim if range.high == range.low {
    parsed_int(result) == range.low
  } else {
    parsed_int(result) is none
  }

  high = range.high else return "{range.low} or more"
  if high == range.low { "{high}" } else { "{range.low} to {high}" }
}

fn date_of(released: Date, day: Size) -> Date {
  claim result.day_number() == released.day_number() + day

  released.plus_days(day) else panic("no day is later than the last figure's date")
}

fn contradiction_lines(released: Date, figures: [Figure]) -> Text {
  var lines = if figures.size == 1 {
    "  contradiction: this figure can't be true\n"
  } else {
    "  contradiction: these figures can't all be true\n"
  }

  for figure in figures {
    remark = if figure.date < released { " (before the release)" } else { "" }
    lines += "    {figure.kind.title} for {figure.date}{remark}: "
    lines += "{printf.replace_control_chars(figure.shown)}, published {figure.published}\n"
  }

  lines
}

pub fn as_text(id: Str, released: Date, recovered: Recovery) -> Text {
  var lines = "{printf.replace_control_chars(id)}, released {released}\n"
  for figures in recovered.contradictions { lines += contradiction_lines(released, figures) }

  if recovered.days.is_empty() { lines += "  no figures since the release\n" }
  remark = if recovered.has_contradictions() { " (provisional)" } else { "" }
  for day, range in recovered.days {
    lines += "  {date_of(released, day)}  {range_text(range)}{remark}\n"
  }

  lines
}

data DayJson { date: Date, min: Int, max: Int? }
data FigureJson { kind: Text, date: Date, published: Moment, shown: Text }

data EpisodeJson {
  episode: Text,
  released: Date,
  provisional: Bool,
  contradictions: List<List<FigureJson>>,
  days: List<DayJson>,
}

DayJson is Json { writes_null = true }
EpisodeJson is Json

fn figure_json(figure: Figure) -> FigureJson {
  Figure { kind, date, published, shown, .. } = figure
  FigureJson { kind: kind.name, date, published, shown }
}

pub fn as_json_line(id: Str, released: Date, recovered: Recovery) -> Text {
  days = List.filled_by(recovered.days.size, day => {
    range = recovered.days[day]
    DayJson { date: date_of(released, day), min: range.low, max: range.high }
  })

  episode = EpisodeJson {
    episode: id,
    released,
    provisional: recovered.has_contradictions(),
    contradictions: recovered.contradictions.map(figures => figures.map(figure_json)),
    days,
  }

  json.encode(episode) + "\n"
}
