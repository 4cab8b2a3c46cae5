// Refuses a date that's out of bounds, and a report of progress that can't be true.
import ./calendar { Day }
import ./outline { Item, Mistake, Outline }
import ./project { Link, Task }

pub fn check_dates(outline: Outline, start: Day) {
  if outline.status is some(status) and status.day < start {
    fail Mistake { line: status.line, message: "the status date is before the project's start" }
  }

  if outline.breaks.first_where(each => each.blocked.span.last < start) is some(early) {
    message = "'{early.blocked.name}' ends before the project's start"
    fail Mistake { line: early.line, message }
  }

  for item in outline.items {
    if item.starts is some(day) and day < start {
      fail mistake(item, "is set for a date before the project's start")
    }

    dates = item.progress.dates() else continue
    status = outline.status
      else fail mistake(item, "reports progress, so the outline needs a 'status:' date")
    if dates.first < start { fail mistake(item, "has a date before the project's start") }
    if dates.last >= status.day {
      fail mistake(item, "has a date that isn't before the status date, when work resumes")
    }
  }
}

// Fails at the first line whose task is reported as starting too soon.
pub fn check_order(tasks: [Task], items: [Item]) {
  for task in tasks.filter(each => each.progress is not :not_begun).sorted_by(each => each.item) {
    dates = task.progress.dates() else continue
    link = task.after.first_where(each => not is_over(tasks, each, dates.first)) else continue
    over = if link.wait == 0 { "was over" } else { "and its wait were over" }
    before = tasks[link.from].label()
    fail mistake(items[task.item], "is reported as starting before '{before}' {over}")
  }
}

// A prerequisite that isn't done ends after any day that can be reported.
fn is_over(tasks: [Task], link: Link, day: Day) -> Bool {
  tasks[link.from].progress is :done(days) and days.last + link.wait < day
}

fn mistake(item: Item, complaint: Str) -> Mistake {
  Mistake { line: item.line, message: "'{item.title}' {complaint}" }
}
