// Helpers that the other tests share.
import ./calendar { Day, Span }
import ./forecast { Forecast }
import ./outline
import ./project { Project }
import ./resolve
import ./schedule { Schedule }

// Reads a month and a day of 2027, such as "03-01", which is a Monday.
pub fn on(date: Str) -> Day {
  calendar.parse_day("2027-{date}") else panic("that's a date")
}

pub fn during(first: Str, last: Str) -> Span { Span { first: on(first), last: on(last) } }

// The heading goes last, so that the lines that a test gives keep their numbers.
fn with_heading(lines: Str) -> Text {
  "{lines}\nproject: Bridge\nstart: 2027-03-01\nteam: Ana, José\n"
}

pub fn project_of(lines: Str) -> Project { resolve.resolve(outline.parse(with_heading(lines))) }

// Returns the line and the message with which these lines are refused.
pub fn complaint(lines: Str) -> Text {
  _ = project_of(lines) catch mistake { return "{mistake.line else 0}: {mistake.message}" }
  "accepted"
}

pub fn schedule_of(lines: Str) -> Schedule { Schedule.new(project_of(lines)) }

pub fn schedule_from(text: Str) -> Schedule { Schedule.new(resolve.resolve(outline.parse(text))) }

pub fn forecast_of(lines: Str) -> Forecast { Forecast.new(schedule_of(lines)) }

pub fn forecast_from(text: Str) -> Forecast { Forecast.new(schedule_from(text)) }

// Returns the text of each row in a page's tables, with a bar between its cells.
pub fn table_rows(html: Str) -> List<Text> {
  var rows = List<Text>()
  for row in html.split_text("<tr").list()[1..] {
    cells = row.split_text("<td").list()[1..].map(cell => between(cell, ">", "</td>"))
    if not cells.is_empty() { rows.push(cells.join("|")) }
  }

  rows
}

pub fn between(text: Str, opening: Str, closing: Str) -> Text {
  rest = text.cut_text(opening).1 else panic("the opening is there")
  rest.cut_text(closing).0
}

// Generated projects have no other character that's escaped.
pub fn unescaped(text: Str) -> Text { text.replace("&#39;", "'") }

// Returns each piece of text in a page or a drawing.
pub fn texts_in(markup: Str) -> List<Text> {
  pieces = markup.split('>').map(piece => unescaped(piece.cut('<').0.trim()))
  pieces.filter(piece => not piece.is_empty())
}
