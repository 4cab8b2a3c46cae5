// Refuses a report of progress that can't be true.
import ./calendar { Day }
import ./outline { Mistake, Outline }

pub fn check_dates(outline: Outline, start: Day) {
  if outline.status is some(status) and status.day < start {
    fail Mistake { line: status.line, message: "the status date is before the project's start" }
  }
}
