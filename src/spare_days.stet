// A presentation's days to spare, which are the working days that any one task can lose without
// missing it. They aren't the free days before it, since a lost day can move a wait past a weekend
// or an exam week.
import ./calendar { Span, checked_day, holds_exactly, slack_between, work_between, works_on }
import ./project { Link, Presentation, Project }
import ./schedule { Schedule, is_in_time, tighten }

pub fn days_to_spare(plan: Schedule, event: Presentation) -> Int {
  claim if succeeds { has_to_spare(plan, event, result) }

  latest = latest_for_one_presentation(plan.project, event)
  slacks: List<Int?> = List.filled_by(latest.size, at => {
    span = try latest[at]
    plan.project.calendar.working_distance(plan.project.work_start(plan.earliest[at]), span.first)
  })

  spare = slacks.filter_map(slack => slack).min()
    else panic("the presentation waits for an unfinished task")
  proof least_slack_is_to_spare(plan, event, latest, spare)
  spare
}

// Returns the latest days of the unfinished tasks that a presentation waits for, directly or
// through others, if it's their only deadline. No other task has any.
fn latest_for_one_presentation(project: Project, event: Presentation) -> List<Span?> {
  claim if succeeds { are_latest_from(project, event, result, 0) }

  // A task is due before the presentation just when something waits for it.
  count = project.tasks.size
  var due = List.filled(count, Int(event.day))
  tighten(edit due, event.after, event.day)
  var spans: List<Span?> = List.filled(count, none)
  for at in reverse 0..count {
    invariant every task in 0..count {
      every day: Int {
        (day <= due[task])
          == (day <= event.day and ends_in_time_for(project, event, spans, task, day))
      }
    }

    if due[at] >= event.day or project.tasks[at].is_done() { continue }
    span = project.calendar.span_until(checked_day(due[at]), project.tasks[at].work_left())
    tighten(edit due, project.tasks[at].after, span.first)
    spans[at] = span
  }

  spans
}

// The presentation can be made with every task starting `spare` working days late, and there's a
// task that can't start any later than that, whatever the others do.
pub spec fn has_to_spare(plan: Schedule, event: Presentation, spare: Int) -> Bool {
  opaque
  (any spans: List<Span?> {
    is_timetable(plan.project, event, spans) and every at, placed in spans {
      if placed is some(span) { delay(plan, at, span) >= spare }
    }
  })
    and any at in 0..plan.earliest.size {
      every spans: List<Span?> {
        if is_timetable(plan.project, event, spans) {
          spans[at] is some(span) and delay(plan, at, span) <= spare
        }
      }
    }
}

// These days are a way to make the presentation. They may leave out any task that it doesn't wait
// for, and give each of the others at least the working days that it has left.
spec fn is_timetable(project: Project, event: Presentation, spans: [Span?]) -> Bool {
  spans.size == project.tasks.size and every at, task in project.tasks {
    if spans[at] is some(span) {
      not task.is_done()
        and works_on(project.calendar, span.last)
        and work_between(project.calendar, span.first, span.last) >= task.work_left()
        and ends_in_time_for(project, event, spans, at, span.last)
    } else {
      task.is_done() or not is_awaited(project, event, spans, at)
    }
  }
}

// The presentation, or a task that has days in `spans`, waits directly for task `at`.
spec fn is_awaited(project: Project, event: Presentation, spans: [Span?], at: Int) -> Bool {
  (any link in event.after { link.from == at }) or any next, task in project.tasks {
    spans[next] is not none and any link in task.after { link.from == at }
  }
}

// Ending task `at` on this day holds up neither the presentation nor a task that has days.
spec fn ends_in_time_for(
  project: Project,
  event: Presentation,
  spans: [Span?],
  at: Int,
  day: Int,
) -> Bool {
  is_in_time(event.after, event.day, at, day) and every next, task in project.tasks {
    if spans[next] is some(span) { is_in_time(task.after, span.first, at, day) }
  }
}

// The working days by which a span begins after the earliest start of the work that a task has
// left.
spec fn delay(plan: Schedule, at: Int, span: Span) -> Int {
  slack_between(plan.project.calendar, plan.project.work_start(plan.earliest[at]), span.first)
}

// From task `first` on, just the unfinished ones that are waited for have days, as late as can be.
spec fn are_latest_from(project: Project, event: Presentation, spans: [Span?], first: Int) -> Bool {
  spans.size == project.tasks.size and every at in first..spans.size {
    if spans[at] is some(span) {
      not project.tasks[at].is_done()
        and holds_exactly(project.calendar, span, project.tasks[at].work_left())
        and span.last < event.day
        and ends_in_time_for(project, event, spans, at, span.last)
        and not ends_in_time_for(project, event, spans, at, event.day)
        and every day in span.last + 1..event.day {
          not (works_on(project.calendar, day) and ends_in_time_for(project, event, spans, at, day))
        }
    } else {
      project.tasks[at].is_done() or ends_in_time_for(project, event, spans, at, event.day)
    }
  }
}

proof fn least_slack_is_to_spare(
  plan: Schedule,
  event: Presentation,
  latest: List<Span?>,
  spare: Int,
) {
  require are_latest_from(plan.project, event, latest, 0)
  require every at, placed in latest {
    if placed is some(span) { delay(plan, at, span) >= spare }
  }

  require any at, placed in latest { placed is some(span) and delay(plan, at, span) == spare }
  claim has_to_spare(plan, event, spare)

  prove is_timetable(plan.project, event, latest)
  prove every at, placed in latest {
    every other: List<Span?> {
      if placed is some(limit) and is_timetable(plan.project, event, other) {
        other[at] is some(span) and delay(plan, at, span) <= delay(plan, at, limit)
      }
    }
  } by {
    none_starts_later(plan.project, event, latest, other, at)
  }
}

// Every timetable has the tasks that the latest one has, and starts them no later.
proof fn none_starts_later(
  project: Project,
  event: Presentation,
  latest: [Span?],
  other: [Span?],
  at: Int,
) {
  require are_latest_from(project, event, latest, 0), is_timetable(project, event, other)
  require 0 <= at <= latest.size
  decreases latest.size - at
  claim every task in at..latest.size {
    if latest[task] is some(limit) { other[task] is some(span) and span.first <= limit.first }
  }

  if at == latest.size { return }
  none_starts_later(project, event, latest, other, at + 1)
  late = latest[at] else return
  soon = other[at] else return
  if late.first < soon.first {
    calendar.more_days_hold_more_work(project.calendar, soon, late.first, late.last)
  }
}
