// Which days the team works, and how a number of working days is laid over them.
import time

// Days are numbered from 1970-01-01. The range is the whole weeks of the years 1 to 9999.
const first_day = -719_162
pub const last_day = 2_932_891

pub type Day = Int where first_day <= it <= last_day

// A number of days that fits in the calendar.
pub type DayCount = Int where 0 <= it <= last_day - first_day
pub type Work = DayCount where it >= 1

// Both ends are included.
pub data Span { first: Day, last: Day } where first <= last

// An exam week or a holiday.
pub data Break { name: Text, span: Span }

pub const monday_to_friday = [true, true, true, true, true, false, false]

// `workdays` starts with Monday.
pub data Calendar { workdays: [Bool; 7] = monday_to_friday, breaks: List<Break> = [] }

// Some work or some wait doesn't fit in the years 1 to 9999.
pub data OutOfRange {}

pub const weekday_names: [Str; 7] = ["Mon", "Tue", "Wed", "Thu", "Fri", "Sat", "Sun"]

pub fn parse_day(text: Str) -> Day? {
  date = try time.Date.parse(text)
  Day.of(date.day_number())
}

pub fn date_of(day: Day) -> time.Date { time.Date.from_day_number(day) }

// Counts from 0 for Monday. Day 0 was a Thursday.
pub fn weekday(day: Day) -> Int { (day + 3).floor_mod(7) }

// A week runs from Monday to Sunday.
pub fn week_of(day: Day) -> Span {
  monday = day - weekday(day)
  Span { first: monday, last: monday + 6 }
}

pub fn Span.has(self, day: Int) -> Bool { @first <= day <= @last }

pub fn Span.overlaps(self, other: Span) -> Bool { @first <= other.last and other.first <= @last }

pub spec fn works_on(calendar: Calendar, day: Int) -> Bool {
  first_day <= day <= last_day
    and calendar.workdays[(day + 3).floor_mod(7)]
    and every blocked in calendar.breaks { day < blocked.span.first or day > blocked.span.last }
}

// The number of working days from `first` through `last`.
pub spec fn work_between(calendar: Calendar, first: Int, last: Int) -> Int {
  decreases last - first + 1
  claim 0 <= result <= max(last - first + 1, 0)

  if last < first { return 0 }
  work_between(calendar, first, last - 1) + Int(works_on(calendar, last))
}

// The span starts and ends on working days, and has exactly `work` of them.
pub spec fn holds_exactly(calendar: Calendar, span: Span, work: Int) -> Bool {
  works_on(calendar, span.first)
    and works_on(calendar, span.last)
    and work_between(calendar, span.first, span.last) == work
}

// Slack is the working days that can go by before the latest start. If that's too early to meet,
// it's minus those that have gone by since.
pub spec fn slack_between(calendar: Calendar, earliest: Int, latest: Int) -> Int {
  if earliest <= latest {
    work_between(calendar, earliest, latest - 1)
  } else {
    -work_between(calendar, latest, earliest - 1)
  }
}

pub fn Calendar.is_working(self, day: Day) -> Bool {
  claim result == works_on(self, day)

  @workdays[weekday(day)] and not @breaks.any(blocked => blocked.span.has(day))
}

// Returns the names of the exams and holidays that have a day in this span.
pub fn Calendar.break_names(self, span: Span) -> List<Text> {
  @breaks.filter(blocked => blocked.span.overlaps(span)).map(blocked => blocked.name)
}

// Counts from `first` through `last`, which gives 0 if `last` comes before `first`.
pub fn Calendar.working_days(self, first: Day, last: Day) -> Int {
  claim result == work_between(self, first, last)

  var count = 0
  for day in first..last + 1 {
    if @is_working(day) { count += 1 }
  }

  count
}

// Returns how many working days later `to` is than `from`, or earlier if it's negative.
pub fn Calendar.working_distance(self, from: Day, to: Day) -> Int {
  claim if works_on(self, to) { result == slack_between(self, from, to) }

  if from <= to { @working_days(from, to) - 1 } else { -@working_days(to, from - 1) }
}

// Returns the first `work` working days on or after `ready`.
pub fn Calendar.span_from(self, ready: Day, work: Work) -> Span {
  claim if succeeds { holds_exactly(self, result, work) and result.first >= ready }
  claim if succeeds {
    every day in ready..result.first { not works_on(self, day) }
  }

  var first: Day = ready
  while not @is_working(first) { first = checked_day(first + 1) }

  var last: Day = first, done = 1
  while done < work {
    invariant first <= last and done <= work and done == work_between(self, first, last)

    last = checked_day(last + 1)
    if @is_working(last) { done += 1 }
  }

  Span { first, last }
}

// Returns the last `work` working days on or before `due`.
pub fn Calendar.span_until(self, due: Day, work: Work) -> Span {
  claim if succeeds { holds_exactly(self, result, work) and result.last <= due }
  claim if succeeds {
    every day in result.last + 1..due + 1 { not works_on(self, day) }
  }

  var last: Day = due
  while not @is_working(last) { last = checked_day(last - 1) }

  var first: Day = last, done = 1
  while done < work {
    invariant first <= last and done <= work and done == work_between(self, first, last)

    first = checked_day(first - 1)
    if @is_working(first) { done += 1 }
  }

  Span { first, last }
}

pub fn checked_day(number: Int) -> Day { Day.of(number) else fail OutOfRange {} }

pub proof fn more_days_hold_more_work(calendar: Calendar, inner: Span, first: Int, last: Int) {
  require first <= inner.first, inner.last <= last
  decreases last - first
  claim work_between(calendar, first, last)
    >= work_between(calendar, inner.first, inner.last)
      + Int(first < inner.first and works_on(calendar, first))

  if inner.last < last {
    more_days_hold_more_work(calendar, inner, first, last - 1)
  } else if first < inner.first {
    more_days_hold_more_work(calendar, inner, first + 1, last)
  }
}

pub proof fn same_work_ends_together(calendar: Calendar, first: Day, one: Day, other: Day) {
  require works_on(calendar, one), works_on(calendar, other)
  require 0 < work_between(calendar, first, one),
    work_between(calendar, first, one) == work_between(calendar, first, other)
  claim one == other

  if one != other {
    sooner = Span { first, last: min(one, other) }
    more_days_hold_more_work(calendar, sooner, first, max(one, other) - 1)
  }
}

pub proof fn same_work_starts_together(calendar: Calendar, one: Span, other: Span, work: Int) {
  require holds_exactly(calendar, one, work),
    holds_exactly(calendar, other, work),
    one.last == other.last
  claim one.first == other.first

  if one.first < other.first {
    more_days_hold_more_work(calendar, other, one.first, one.last)
  }

  if other.first < one.first {
    more_days_hold_more_work(calendar, one, other.first, one.last)
  }
}
