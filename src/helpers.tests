// Helpers that the other tests share.
import ./calendar { Day, Span }
import ./outline
import ./project { Project }
import ./resolve
import ./schedule { Schedule }

// Reads a month and a day of 2027, such as "03-01", which is a Monday.
pub fn on(date: Str) -> Day {
  calendar.parse_day("2027-{date}") else panic("that's a date")
}

pub fn during(first: Str, last: Str) -> Span { Span { first: on(first), last: on(last) } }

// The heading goes last, so that the lines that a test gives keep their numbers.
pub fn with_heading(lines: Str) -> Text {
  "{lines}\nproject: Bridge\nstart: 2027-03-01\nteam: Ana, José\n"
}

pub fn project_of(lines: Str) -> Project { resolve.resolve(outline.parse(with_heading(lines))) }

pub fn schedule_of(lines: Str) -> Schedule { Schedule.new(project_of(lines)) }

pub fn schedule_from(text: Str) -> Schedule { Schedule.new(resolve.resolve(outline.parse(text))) }
