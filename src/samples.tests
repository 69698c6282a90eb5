// Values that several test files use.
import time { Date }

// Day 1 is Monday, 1 March 2027.
pub fn day(number: Int) -> Date {
  Date { year: 2027, month: 3, day: 1 }.plus_days(number - 1) else panic("too far from 2027")
}
