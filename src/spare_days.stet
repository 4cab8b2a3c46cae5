// A presentation's days to spare, which are the working days that any one task can lose without
// missing it. They aren't the free days before it, since a lost day can move a wait past a weekend
// or an exam week.
import ./calendar { Span, slack_between, work_between, works_on }
import ./project { Link, Presentation, Project }
import ./schedule { Schedule }

// The presentation can be made with every task starting `spare` working days late, and there's a
// task that can't start any later than that, whatever the others do.
pub spec fn has_to_spare(plan: Schedule, event: Presentation, spare: Int) -> Bool {
  opaque
  (any spans: List<Span?> {
    is_timetable(plan.project, event, spans) and every at, placed in spans {
      if placed is some(span) { delay(plan, at, span) >= spare }
    }
  })
    and any at in 0..plan.earliest.size {
      every spans: List<Span?> {
        if is_timetable(plan.project, event, spans) {
          spans[at] is some(span) and delay(plan, at, span) <= spare
        }
      }
    }
}

// These days are a way to make the presentation. They may leave out any task that it doesn't wait
// for, and give each of the others at least the working days that it has left.
spec fn is_timetable(project: Project, event: Presentation, spans: [Span?]) -> Bool {
  spans.size == project.tasks.size and every at, task in project.tasks {
    if spans[at] is some(span) {
      not task.is_done()
        and works_on(project.calendar, span.last)
        and work_between(project.calendar, span.first, span.last) >= task.work_left()
        and may_end(project, event, spans, at, span.last)
    } else {
      task.is_done() or not is_awaited(project, event, spans, at)
    }
  }
}

// The presentation, or a task that has days in `spans`, waits directly for task `at`.
spec fn is_awaited(project: Project, event: Presentation, spans: [Span?], at: Int) -> Bool {
  (any link in event.after { link.from == at }) or any next, task in project.tasks {
    spans[next] is not none and any link in task.after { link.from == at }
  }
}

// Ending task `at` on this day holds up neither the presentation nor a task that has days.
spec fn may_end(project: Project, event: Presentation, spans: [Span?], at: Int, day: Int) -> Bool {
  schedule.is_in_time(event.after, event.day, at, day) and every next, task in project.tasks {
    if spans[next] is some(span) { schedule.is_in_time(task.after, span.first, at, day) }
  }
}

// The working days by which a span begins after the earliest start of the work that a task has
// left.
spec fn delay(plan: Schedule, at: Int, span: Span) -> Int {
  slack_between(plan.project.calendar, plan.project.work_start(plan.earliest[at]), span.first)
}
