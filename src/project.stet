// An outline whose names have been looked up: a network of tasks, and the numbered rows above it.
import ./calendar { Calendar, Day, DayCount, Span, Work }
import ./progress { Progress }

// What a task or a presentation waits for: the task at index `from`, and then `wait` calendar days.
// `is_named` is false if the link only comes from an `after` that names a summary or is on one.
pub data Link { from: Size, wait: DayCount, is_named: Bool }

// An item that has no subtasks. `item` is its index in the outline, and so in the project's rows.
// `owners` are indexes into the project's students. `starts` is the date on its line, which
// may have no effect, so go by `set_date`.
pub data Task {
  item: Size,
  number: Text,
  title: Text,
  work: Work,
  owners: List<Size>,
  after: List<Link>,
  starts: Day?,
  progress: Progress,
}

// An item of the outline. A summary has no `own_task`. `tasks` has those that the row spans, which
// for a summary is every task below it. `after` has the number and the wait of each prerequisite
// that its line names.
pub data Row {
  number: Text,
  title: Text,
  depth: Size,
  own_task: Size?,
  tasks: List<Size>,
  after: List<(Text, DayCount)>,
} where not tasks.is_empty()

pub data Presentation { title: Text, day: Day, after: List<Link> }

// `slug` is unique in the team, and is safe in a file's name.
pub data Student { name: Text, slug: Text }

// The rows are in the outline's order. The tasks aren't: each comes after its prerequisites.
// Reported days are between the start and the status date, and follow those of the prerequisites.
pub data Project {
  title: Text,
  start: Day,
  status: Day?,
  calendar: Calendar,
  students: List<Student>,
  tasks: List<Task>,
  rows: List<Row>,
  presentations: List<Presentation>,
}
  where not tasks.is_empty(),
    start <= (status else start),
    every at, task in tasks {
      every link in task.after { link.from < at }
    },
    every task in tasks {
      if task.progress.dates() is some(days) {
        start <= days.first and days.last < (status else start) and every link in task.after {
          tasks[link.from].progress is :done(before) and before.last + link.wait < days.first
        }
      }
    },
    every event in presentations {
      every link in event.after { link.from < tasks.size }
    },
    every row in rows {
      every task in row.tasks { task < tasks.size }
    }

// Returns the day from which the work that's left is planned.
pub fn Project.resumes(self) -> Day { @status else @start }

// Returns the first of an unfinished task's earliest days that isn't behind it.
pub fn Project.work_start(self, earliest: Span) -> Day { max(earliest.first, @resumes()) }

// A presentation that's past is no longer a deadline.
pub fn Project.is_past(self, event: Presentation) -> Bool {
  claim result == (@status is not none and event.day < @resumes())

  @status is some(day) and event.day < day
}

pub fn Row.is_summary(self) -> Bool { @own_task is none }

pub fn Task.label(self) -> Text { "{@number} {@title}" }

pub fn Task.is_done(self) -> Bool { @progress is :done(_) }

// Returns the date that's set for the task, unless it has started.
pub fn Task.set_date(self) -> Day? {
  if @progress is :not_begun { @starts } else { none }
}

// Returns the working days that an unfinished task still needs.
pub fn Task.work_left(self) -> Work {
  if @progress is :begun(_, left) { left } else { @work }
}
