// Builds histories for tests. Each episode is released on 10 January 2027.
import time { Date }
import ./figures { History, Statement }

pub fn january(day: Int) -> Date { Date.of(2027, 1, day) else panic("January has no such day") }

// The figure for a day in January, which is published `delay` after that day begins.
pub fn stated<T: Owned>(day: Int, take reads: T, delay: Duration = 24h) -> Statement<T> {
  Statement { date: january(day), published: january(day).start_of_day() + delay, reads }
}

pub fn history(
  take weekly: List<Statement<Int>> = [],
  take lifetime: List<Statement<Text>> = [],
) -> History {
  History { released: january(10), weekly, lifetime }
}
