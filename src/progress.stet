// How far the team says that a task has come.
import ./calendar { Span }

pub type Progress = not_begun | done(Span)

// Returns the first and last of the dates that were reported.
pub fn Progress.dates(self) -> Span? {
  match self {
    :not_begun => none
    :done(days) => days
  }
}
