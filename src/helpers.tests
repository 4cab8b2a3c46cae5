// Helpers that the other tests share.
import ./calendar { Day, Span }

// Reads a month and a day of 2027, such as "03-01", which is a Monday.
pub fn on(date: Str) -> Day {
  calendar.parse_day("2027-{date}") else panic("that's a date")
}

pub fn during(first: Str, last: Str) -> Span { Span { first: on(first), last: on(last) } }
