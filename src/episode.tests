// The claims are about calls that return, so these look for a panic.
import random
import time { Date }
import ./figures { Statement }
import ./report

const most = Int.max_value()
const totals: List<Int> = [Int.min_value(), -1, 0, 1, 1000, most / 2, most - 1, most, most, most]
const counts: List<Text> = ["0", "1K", "9000000001B", "9,223,372,036,854,775,807"]

fn stated<T: Owned>(date: Date, take reads: T) -> Statement<T> {
  Statement { date, published: date.start_of_day() + 12h, reads }
}

test "extreme figures at either end of the calendar are recovered and printed" (seed: u32) {
  var rng = random.new(seed)
  for first_text in ["0000-01-01", "9999-12-01"] {
    first = Date.parse(first_text) else panic("it's a date")
    dates = List.filled_by(31, day => first.plus_days(day) else panic("the month has 31 days"))
    history = History {
      released: dates[rng.below(31)],
      weekly: List.filled_by(rng.below(20), _ => {
        stated(dates[rng.below(31)], totals[rng.below(totals.size)])
      }),
      lifetime: List.filled_by(rng.below(4), _ => {
        stated(dates[rng.below(31)], counts[rng.below(counts.size)])
      }),
    }

    recovered = recover(history, Rounding {})
    last = (
      history.weekly.map(statement => statement.date)
        + history.lifetime.map(statement => statement.date)
    ).max()
    expect recovered.days.size
      == dates.count(date => last is some(end) and history.released <= date <= end)
    expect report.as_text("a", history.released, recovered).lines().size > recovered.days.size
    expect report.as_json_line("a", history.released, recovered).lines().size == 1
  }
}
