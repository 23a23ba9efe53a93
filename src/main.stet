// daily-reads [OPTIONS] [EPISODE...]
//
// Fetches each episode's figures from the partner at PARTNER_URL, and prints its daily reads.
import cli
import io
import system
import tasks
import ./episode
import ./figures { History }
import ./partner { Partner }
import ./report
import ./rounding { Direction, Rounding }

// Recovers the daily reads of the named episodes, or of all that the partner at PARTNER_URL lists.
data Options {
  episodes: List<Text>,
  direction: Direction = :unknown,  // which way lifetime counts are rounded
  significant_zeros: Bool,          // the zeros that end 12,300 or 120K are real digits
  json: Bool,                       // print a line of JSON for each episode
}

Options is cli.Cli { episodes as "EPISODE", direction as "--rounding" }

// A run exits with the highest code of any episode.
table Outcome   | exit_code: u8 {
  consistent    | 0
  contradictory | 1
  bad_setting   | 2
  incomplete    | 3
}

const concurrent_fetches = 8

type Fetched = found(History) | failed(Text)

fn complain(outcome: Outcome, message: Str) -> Outcome {
  Log.line("daily-reads: {system.unquoted_line(message)}")
  outcome
}

fn fetch(source: Partner, id: Str) -> Fetched {
  Fetched.found(source.history(id)) catch e { :failed(e.operator_message()) }
}

fn print_episode(id: Str, history: History, options: Options) -> Outcome {
  assumed = Rounding {
    direction: options.direction,
    has_significant_zeros: options.significant_zeros,
  }

  recovered = episode.recover(history, assumed) catch e {
    return complain(:incomplete, "{id}: {e}")
  }

  output = if options.json {
    report.as_json_line(id, history.released, recovered)
  } else {
    report.as_text(id, history.released, recovered)
  }

  io.write_stdout(output)
  if recovered.has_contradictions() { :contradictory } else { :consistent }
}

// Each batch is fetched before any of it is worked on, so that a slow episode can't make another's
// call time out.
fn print_episodes(source: Partner, ids: [Text], options: Options) -> u8 {
  var exit_code = Outcome.consistent.exit_code
  for batch in ids.chunks(concurrent_fetches) {
    for at, fetched in tasks.map(batch, id => fetch(source, id)) {
      outcome = match fetched {
        :found(history) => print_episode(batch[at], history, options)
        :failed(reason) => complain(:incomplete, "{batch[at]}: {reason}")
      }

      exit_code = max(exit_code, outcome.exit_code)
    }
  }

  exit_code
}

fn main() -> u8 {
  options = cli.read<Options>("daily-reads") catch e { return cli.report(e) }
  source = partner.configured() catch e {
    return io.report(Outcome.bad_setting.exit_code, "daily-reads: {e}")
  }

  ids = if options.episodes.is_empty() {
    source.episode_ids() catch e {
      return complain(:incomplete, "can't list the episodes: {e.operator_message()}").exit_code
    }
  } else {
    copy options.episodes
  }

  print_episodes(source, ids, options) catch e {
    complain(:incomplete, "output was lost: {e}").exit_code
  }
}
