// How far the team says that a task has come.
import ./calendar { Day, Span, Work }

pub type Progress = not_begun | begun(since: Day, left: Work) | done(Span)

// Returns the first and last of the dates that were reported.
pub fn Progress.dates(self) -> Span? {
  match self {
    :not_begun => none
    :begun(since, _) => Span { first: since, last: since }
    :done(days) => days
  }
}
