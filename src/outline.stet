// Reads the text of an outline. The names in it are left for the resolve module to look up.
import unicode
import ./calendar { Break, Calendar, Day, DayCount, Span, Work }
import ./progress { Progress }

// Something that the outline's author has to mend.
pub data Mistake { line: Int?, message: Text }

// One item of an `after`. `text` is all of it, such as "Order parts + 10 days".
pub data Prerequisite { text: Text, name: Text, wait: DayCount }

// A line that starts with a dash. `parent` is the index of the item that it's indented under.
// `starts` is the date that the team set for it.
pub data Item {
  line: Int,
  parent: Size?,
  title: Text,
  id: Text?,
  work: Work?,
  owners: List<Text>,
  after: List<Prerequisite>,
  starts: Day?,
  progress: Progress,
}

pub data Event { line: Int, title: Text, day: Day, after: List<Prerequisite> }
pub data Member { line: Int, name: Text }
pub data Status { line: Int, day: Day }
pub data BreakLine { line: Int, blocked: Break }

pub data Outline {
  title: Text? = none,
  start: Day? = none,
  status: Status? = none,
  workdays: [Bool; 7] = calendar.monday_to_friday,
  breaks: List<BreakLine> = [],
  team: List<Member> = [],
  items: List<Item> = [],
  presentations: List<Event> = [],
}

pub fn Outline.calendar(self) -> Calendar {
  Calendar { workdays: @workdays, breaks: @breaks.map(each => each.blocked) }
}

// What can follow a bar. A name can't contain a guarded one and its colon, since a forgotten bar
// would then change the plan unnoticed. The others are left free for titles such as "Future work:
// ideas", because they're missed where they're needed.
table Detail | is_guarded: Bool {
  work       | false  // A task without it is refused.
  owner      | true
  after      | true
  starts     | true
  id         | false  // An `after:` that uses a lost id names no task.
  done       | true
  begun      | true
  left       | false  // A `begun:` without it is refused.
  on         | false  // A line that can have it is refused without it.
}

const task_details: [Detail] = [:work, :owner, :after, :starts, :id, :done, :begun, :left]

// The kinds of line that start with a word and a colon, and the details that each may have.
table Keyword  | repeats: Bool | details: [Detail] {
  project      | false         | []
  start        | false         | []
  status       | false         | []
  workdays     | false         | []
  team         | true          | []
  exams        | true          | [:on]
  holiday      | true          | [:on]
  presentation | true          | [:on, :after]
}

// A mistake whose line number isn't known yet.
type BadLine { message: Text }

// What's between a line's bars: a head, and then details such as "work: 3 days".
type Fields { head: Text, details: Map<Detail, Text> }

// An item that later lines can still be indented under.
type Level { indent: Text, item: Size }

type Reader { outline: Outline = Outline {}, seen: List<Keyword> = [], levels: List<Level> = [] }

pub fn parse(text: Str) -> Outline {
  var reader = Reader {}
  for index, line in lines_of(text.trim_prefix("\u{feff}")) {
    reader.read_line(index + 1, line) catch bad {
      fail Mistake { line: index + 1, message: bad.message }
    }
  }

  reader.outline
}

// Text that's pasted from a word processor may have any of Unicode's line breaks.
fn lines_of(text: Str) -> List<Text> {
  unified = text.replace("\r\n", "\n")
  lines = unicode.split_where(unified, c => c is '\n'..='\r' | '\u{85}' | '\u{2028}' | '\u{2029}')
  lines.map(line => "{line}")
}

fn bad_line(message: Str) -> BadLine { BadLine { message } }

fn Reader.read_line(edit self, line: Int, text: Str) {
  (indent, content) = unicode.split_prefix_where(text, c => c.is_space())
  if content.is_empty() or content.starts_with("#") { return }
  if content.strip_prefix("-") is some(rest) {
    @add_item(line, indent, parse_fields(rest, task_details))
    return
  }

  (word, some(value)) = content.cut(':') else fail unknown_line()
  keyword = Keyword.from_name(tidy(word).lower_ascii()) else fail unknown_line()
  if not keyword.repeats and @seen.has(keyword) { fail bad_line("'{keyword}:' is given twice") }
  @seen.push_unique(keyword)
  @outline.apply(line, keyword, parse_fields(value, keyword.details))
}

fn unknown_line() -> BadLine {
  keywords = Keyword.all.map(keyword => "{keyword}:").join(" ")
  bad_line("a line starts with '-' for a task, '#' for a comment, or one of {keywords}")
}

fn Outline.apply(edit self, line: Int, keyword: Keyword, fields: Fields) {
  match keyword {
    :project => @title = fields.head
    :start => @start = parse_date(fields.head)
    :status => @status = Status { line, day: parse_date(fields.head) }
    :workdays => @workdays = parse_workdays(fields.head)
    :team => @team += parse_list(fields.head).map(name => Member { line, name })
    :exams | :holiday => {
      blocked = Break { name: fields.head, span: parse_span(fields.dates()) }
      @breaks.push(BreakLine { line, blocked })
    }
    :presentation => {
      refuse_forgotten_bar(fields.head, keyword.details)
      day = parse_date(fields.dates())
      @presentations.push(Event { line, title: fields.head, day, after: fields.prerequisites() })
    }
  }
}

fn Reader.add_item(edit self, line: Int, indent: Str, fields: Fields) {
  for text in [fields.head] + fields.details.values() { refuse_forgotten_bar(text, task_details) }

  parent = @close_levels(indent)
  @levels.push(Level { indent, item: @outline.items.size })
  @outline.items.push(Item {
    line,
    parent,
    title: fields.head,
    id: fields.details.get(:id),
    work: if fields.details.get(:work) is some(text) { parse_work(text) } else { none },
    owners: fields.list(:owner),
    after: fields.prerequisites(),
    starts: if fields.details.get(:starts) is some(text) { parse_date(text) } else { none },
    progress: fields.progress(),
  })
}

// Closes the items that a line with this indent isn't under, and returns the one that it is under.
fn Reader.close_levels(edit self, indent: Str) -> Size? {
  if @levels.find_where(level => level.indent == indent) is some(sibling) {
    @levels.truncate(sibling)
  } else if @levels.last() is some(above) and not indent.starts_with(above.indent) {
    fail bad_line("this task's indent doesn't line up with any task above it")
  }

  @levels.last()?.item
}

// Trims the text, and makes each run of whitespace one space.
fn tidy(text: Str) -> Text { unicode.words(text).join(" ") }

fn parse_fields(text: Str, allowed: [Detail]) -> Fields {
  parts = text.split('|').map(part => tidy(part))
  if parts[0].is_empty() { fail bad_line("a name or a value is missing") }

  var details = Map<Detail, Text>()
  for part in parts[1..] {
    (word, rest) = part.cut(':')
    name = word.trim().lower_ascii()
    key = allowed.first_where(detail => detail.name == name) else fail unknown_detail(part, allowed)
    if details.has(key) { fail bad_line("'{key}:' is given twice") }

    value = (rest else "").trim()
    if value.is_empty() { fail bad_line("'{key}:' needs a value") }
    details[key] = value
  }

  Fields { head: parts[0], details }
}

fn unknown_detail(part: Str, allowed: [Detail]) -> BadLine {
  if allowed.is_empty() { return bad_line("this line can't have a '|'") }
  keys = allowed.map(key => "{key}:").join(" ")
  bad_line("'{part}' isn't a detail of this line, which can have {keys}")
}

// Without its bar, a detail would pass for a part of the name before it, and have no effect.
fn refuse_forgotten_bar(text: Str, allowed: [Detail]) {
  pieces = text.split(':').map(piece => piece.trim().lower_ascii())
  for before_colon in pieces[..pieces.size - 1] {
    key = allowed.first_where(each => each.is_guarded and ends_with_word(before_colon, each.name))
      else continue
    fail bad_line("put a '|' before '{key}:', or reword '{text}'")
  }
}

// This goes by graphemes, since a letter's accent may be a character of its own.
fn ends_with_word(text: Str, word: Str) -> Bool {
  before = text.strip_suffix(word) else return false
  previous = unicode.graphemes(before).last() else return true
  not previous.chars.any(c => unicode.is_letter(c) or unicode.is_digit(c))
}

fn Fields.dates(self) -> Text {
  @details.get(:on) else fail bad_line("the date is missing, as in '{@head} | on: 2027-05-03'")
}

fn Fields.list(self, key: Detail) -> List<Text> {
  if @details.get(key) is some(text) { parse_list(text) } else { [] }
}

fn Fields.prerequisites(self) -> List<Prerequisite> {
  @list(:after).map(text => parse_prerequisite(text))
}

fn Fields.progress(self) -> Progress {
  match (@details.get(:done), @details.get(:begun), @details.get(:left)) {
    (none, none, none) => :not_begun
    (some(dates), none, none) => :done(parse_span(dates))
    (none, some(date), some(left)) => :begun(parse_date(date), parse_left(left))
    (some(_), _, _) => fail bad_line("a task that's 'done:' can't have 'begun:' or 'left:'")
    else =>
      fail bad_line("'begun:' and 'left:' go together, as in '| begun: 2027-03-19 | left: 4d'")
  }
}

fn parse_list(text: Str) -> List<Text> {
  names = text.split(',').map(name => tidy(name))
  if names.has("") { fail bad_line("'{text}' has a comma too many") }
  names
}

// A plus only starts a wait if a number follows it, so that "Learn C++" can be a prerequisite.
fn parse_prerequisite(text: Str) -> Prerequisite {
  if text.cut_last('+') is (name, some(wait)) and wait.trim().get(0) is some('0'..='9') {
    return Prerequisite { text, name: name.trim(), wait: parse_days(wait.trim()) }
  }

  Prerequisite { text, name: text, wait: 0 }
}

fn parse_days(text: Str) -> DayCount {
  (digits, unit) = unicode.split_prefix_where(text, c => c is '0'..='9')
  if digits.is_empty() or unit.trim() is not ("d" | "day" | "days") {
    fail bad_line("expected whole days, such as '3 days', but found '{text}'")
  }

  if digits.to_int() is some(number) and DayCount.of(number) is some(days) { return days }
  fail bad_line("'{text}' is longer than the whole calendar")
}

fn parse_work(text: Str) -> Work {
  Work.of(parse_days(text)) else fail bad_line("a task takes at least 1 day")
}

fn parse_left(text: Str) -> Work {
  Work.of(parse_days(text)) else fail bad_line("a task with no days left is 'done:', not 'begun:'")
}

fn parse_date(text: Str) -> Day {
  calendar.parse_day(text)
    else fail bad_line("expected a date, such as 2027-03-15, but found '{text}'")
}

fn parse_span(text: Str) -> Span {
  (from, to) = text.cut_text(" to ")
  first = parse_date(from)
  last = parse_date(to else from)
  if last < first { fail bad_line("'{text}' ends before it begins") }
  Span { first, last }
}

fn parse_workdays(text: Str) -> [Bool; 7] {
  var workdays = [false; 7]
  for name in parse_list(text) {
    weekday = calendar.weekday_names.find_where(known => known.equals_no_case_ascii(name))
      else fail bad_line("'{name}' isn't one of {calendar.weekday_names.join(", ")}")
    workdays[weekday] = true
  }

  workdays
}
