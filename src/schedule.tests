// The days that tests use. A scene begins on Monday 1 March 2027.

pub fn march(day: Int) -> Date { Date.of(2027, 3, day) else panic("no such day") }

pub fn off_in_march(first: Int, last: Int) -> TimeOff {
  TimeOff { first: march(first), last: march(last) }
}
