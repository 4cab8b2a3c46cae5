// What the charts should say about a model. Like the model, this calls none of the program's code.
import ./model { Ends, Model, Review, Timing }

const weekdays: [Str] = ["Mon", "Tue", "Wed", "Thu", "Fri", "Sat", "Sun"]

pub const months: [Str] = [
  "Jan", "Feb", "Mar", "Apr", "May", "Jun", "Jul", "Aug", "Sep", "Oct", "Nov", "Dec",
]

pub fn short_date(day: Int) -> Text { "{model.date(day).day} {months[model.date(day).month - 1]}" }

pub fn date(day: Int) -> Text {
  "{weekdays[day.floor_mod(7)]} {short_date(day)} {model.date(day).year}"
}

pub fn short_dates(ends: Ends) -> Text {
  first = short_date(ends.first)
  if ends.first == ends.last { first } else { "{first} – {short_date(ends.last)}" }
}

pub fn days(count: Int) -> Text {
  if count == 1 { "1 day" } else { "{count} days" }
}

// Returns a begun task's days left, or a set date, between these two texts. It's empty for an item
// that has neither.
pub fn remark(slow: Model, at: Int, before: Str, after: Str = "") -> Text {
  if slow.items[at].begun is some(begun) { return "{before}{days(begun.left)} left{after}" }
  day = slow.set_date(at) else return ""
  mark = if slow.misses_set_date(at) { ", MISSED" } else { "" }
  "{before}set for {short_date(day)}{mark}{after}"
}

// Returns the summary's line for a task that misses its set date.
pub fn missed_date(slow: Model, at: Int) -> Text? {
  day = try slow.set_date(at)
  if not slow.misses_set_date(at) { return none }
  starts = slow.worked_days()[at][0]
  "{label(slow, at)} misses its set date: set for {short_date(day)}, starts {short_date(starts)}"
}

pub fn slack(spare: Int?) -> Text {
  count = spare else return "done"
  if count > 0 { return "can slip {days(count)}" }
  if count < 0 { "{days(-count)} late" } else { "can't slip" }
}

pub fn label(slow: Model, at: Int) -> Text { "{slow.number(at)} {slow.items[at].title}" }

// Returns the model's index for a label such as "1.2 T7".
pub fn labeled(words: Str) -> Int { model.number_in(words.cut(' ').1 else panic("it's a label")) }

pub fn owners(slow: Model, at: Int) -> Text {
  names = slow.items[at].owners
  if names.is_empty() { "no owner" } else { names.join(", ") }
}

// The last five cells of a table's row.
pub fn timing_cells(timing: Timing) -> Text {
  spans = [timing.earliest, timing.latest].map(ends => "{date(ends.first)}|{date(ends.last)}")
  "{spans.join("|")}|{slack(timing.slack)}"
}

pub fn status(slow: Model) -> Text? {
  day = try slow.status
  unfinished = slow.unfinished()
  begun = unfinished.count(at => slow.items[at].begun is not none)
  done = slow.tasks().size - unfinished.size
  "Status on {date(day)}: {done} done, {begun} begun, {unfinished.size - begun} not begun"
}

pub fn outlook(slow: Model, review: Review) -> Text {
  heading = "{review.title}, {date(review.day)}:"
  ready = review.ready_day(slow.worked_days()) else return "{heading} no task is listed for it."
  if slow.is_past(review) {
    without = slow.not_ready_for(review).map(at => label(slow, at))
    if without.is_empty() { return "{heading} past, with its work ready." }
    return "{heading} past, without {without.join(", ")}."
  }

  if ready > review.day {
    return "{heading} UNREACHABLE before {date(ready)}, because of this chain:"
  }

  spare = slow.spare_days(review) else return "{heading} reachable, with all its work done."
  "{heading} reachable, with {days(spare).replace(" ", " working ")} to spare."
}
