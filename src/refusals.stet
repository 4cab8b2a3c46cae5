// Refuses what can be read but can't be meant: a date that's out of bounds, a detail that doesn't
// suit a task or a summary, and progress that can't be true. Mistakes in names are left to resolve,
// which finds them as it looks them up.
import ./calendar { Day }
import ./outline { Item, Mistake, Outline }
import ./project { Link, Task }

pub fn check_dates(outline: Outline, start: Day) {
  if outline.status is some(status) and status.day < start {
    fail Mistake { line: status.line, message: "the status date is before the project's start" }
  }

  if outline.breaks.first_where(each => each.blocked.span.last < start) is some(early) {
    message = "'{early.blocked.name}' ends before the project's start"
    fail Mistake { line: early.line, message }
  }

  for item in outline.items {
    check_set_date(item, start)
    check_reported_dates(item, start, outline.status?.day)
  }
}

fn check_set_date(item: Item, start: Day) {
  if item.starts is some(day) and day < start {
    fail mistake(item, "is set for a date before the project's start")
  }
}

fn check_reported_dates(item: Item, start: Day, status: Day?) {
  dates = item.progress.dates() else return
  resumes =
    status else fail mistake(item, "reports progress, so the outline needs a 'status:' date")
  if dates.first < start { fail mistake(item, "has a date before the project's start") }
  if dates.last >= resumes {
    fail mistake(item, "has a date that isn't before the status date, when work resumes")
  }
}

// A summary's days come from its subtasks, so its own line can't have a say in them.
pub fn check_summary(item: Item) {
  if item.work is not none {
    fail mistake(item, "spans its subtasks, so it can't have 'work:' of its own")
  }

  if item.progress is not :not_begun {
    fail mistake(item, "spans its subtasks, so report their progress instead")
  }

  if item.starts is not none {
    fail mistake(item, "spans its subtasks, so put 'starts:' on those instead")
  }
}

pub fn check_task(item: Item) {
  if item.work is none {
    fail mistake(item, "needs subtasks or a duration, such as '| work: 3 days'")
  }
}

// Fails at the first line whose task is reported as starting too soon.
pub fn check_reported_order(tasks: [Task], items: [Item]) {
  for task in tasks.filter(each => each.progress is not :not_begun).sorted_by(each => each.item) {
    dates = task.progress.dates() else continue
    link = task.after.first_where(each => not is_over(tasks, each, dates.first)) else continue
    over = if link.wait == 0 { "was over" } else { "and its wait were over" }
    before = tasks[link.from].label()
    fail mistake(items[task.item], "is reported as starting before '{before}' {over}")
  }
}

// A prerequisite that isn't done ends after any day that can be reported.
fn is_over(tasks: [Task], link: Link, day: Day) -> Bool {
  tasks[link.from].progress is :done(days) and days.last + link.wait < day
}

fn mistake(item: Item, complaint: Str) -> Mistake {
  Mistake { line: item.line, message: "'{item.title}' {complaint}" }
}
