// The critical path method: a pass forward for each task's earliest days, and a pass backward for
// its latest.
import ./calendar { Day, Span, checked_day, holds_exactly, slack_between, work_between, works_on }
import ./project { Link, Project, Row }

// `earliest`, `latest` and `slack` have an item for each of the project's tasks. Slack is the
// working days from the earliest start of the work that a task has left to the latest, and is
// negative if it's too late already. A task that's done has none.
pub type Schedule {
  pub readonly project: Project,
  pub readonly earliest: List<Span>,
  pub readonly latest: List<Span>,
  pub readonly slack: List<Int?>,
  pub readonly finish: Day,
}
  claim @earliest.size == @project.tasks.size and @latest.size == @project.tasks.size
  claim every at in 0..@earliest.size { is_earliest(@project, @earliest, at) }
  claim every at in 0..@latest.size { is_latest(@project, @latest, @finish, at) }
  claim every span in @earliest { span.last <= @finish }
  claim any span in @earliest { span.last == @finish }
  claim @slack.size == @project.tasks.size
  claim every at in 0..@slack.size {
    if @project.tasks[at].is_done() {
      @slack[at] is none
    } else {
      @slack[at] is some(days)
        and days
          == slack_between(@project.calendar, @project.work_start(@earliest[at]), @latest[at].first)
    }
  }

// A late task is one that can't be done in time for a presentation.
pub type Standing = late | critical | flexible | done

// The days of one task, or of a summary. A summary has the least slack of its unfinished tasks.
pub data Timing { earliest: Span, latest: Span, slack: Int? }

// Work has begun or resumed by this day, and the task's prerequisites and their waits are over.
pub spec fn is_ready(project: Project, spans: [Span], at: Int, day: Int) -> Bool {
  day >= project.resumes()
    and every link in project.tasks[at].after { day > spans[link.from].last + link.wait }
}

// The task is ready by this day, and any date that's set for it has come.
pub spec fn may_start(project: Project, spans: [Span], at: Int, day: Int) -> Bool {
  is_ready(project, spans, at, day) and day >= (project.tasks[at].starts else day)
}

// The task gets exactly its working days, from the first one on which it may start. If it's done,
// it keeps the days that were reported. If it's begun, it runs from its date until it has had its
// days left, counted from the status date.
pub spec fn is_earliest(project: Project, spans: [Span], at: Int) -> Bool {
  if project.tasks[at].progress is :done(days) { return spans[at] == days }
  if project.tasks[at].progress is :begun(since, left) {
    return spans[at].first == since
      and works_on(project.calendar, spans[at].last)
      and work_between(project.calendar, project.resumes(), spans[at].last) == left
  }

  holds_exactly(project.calendar, spans[at], project.tasks[at].work)
    and may_start(project, spans, at, spans[at].first)
    and every day in project.resumes()..spans[at].first {
      not (works_on(project.calendar, day) and may_start(project, spans, at, day))
    }
}

// If task `at` ends on `day`, it doesn't hold up something that has these links and begins on
// `next`.
pub spec fn is_in_time(after: [Link], next: Int, at: Int, day: Int) -> Bool {
  every link in after { link.from != at or day + link.wait < next }
}

// Ending the task on this day delays neither the finish, nor an event to come, nor another task.
pub spec fn may_end(project: Project, spans: [Span], finish: Int, at: Int, day: Int) -> Bool {
  day <= finish
    and (every event in project.presentations {
      project.is_past(event) or is_in_time(event.after, event.day, at, day)
    })
    and every next, task in project.tasks { is_in_time(task.after, spans[next].first, at, day) }
}

// The task gets exactly the working days that it has left, up to the last one on which it may end.
// If it's done, it keeps the days that were reported.
pub spec fn is_latest(project: Project, spans: [Span], finish: Int, at: Int) -> Bool {
  if project.tasks[at].progress is :done(days) { return spans[at] == days }
  holds_exactly(project.calendar, spans[at], project.tasks[at].work_left())
    and may_end(project, spans, finish, at, spans[at].last)
    and every day in spans[at].last + 1..finish + 1 {
      not (works_on(project.calendar, day) and may_end(project, spans, finish, at, day))
    }
}

pub fn Schedule.new(take project: Project) -> Schedule {
  claim if succeeds { result.project == old project }

  earliest = earliest_spans(project)
  finish = cover(earliest).last
  latest = latest_for_all_deadlines(project, finish)
  slack: List<Int?> = List.filled_by(earliest.size, at => {
    if project.tasks[at].is_done() { return none }
    project.calendar.working_distance(project.work_start(earliest[at]), latest[at].first)
  })

  Schedule { project, earliest, latest, slack, finish }
}

pub fn Schedule.task_timing(self, at: Size) -> Timing {
  Timing { earliest: @earliest[at], latest: @latest[at], slack: @slack[at] }
}

pub fn Schedule.row_timing(self, row: Row) -> Timing {
  require every at in row.tasks { at < @earliest.size }
  claim spans_exactly(result.earliest, @earliest, row.tasks)
  claim spans_exactly(result.latest, @latest, row.tasks)
  claim every at in row.tasks {
    if @slack[at] is some(days) { result.slack is some(least) and least <= days }
  }

  claim any at in row.tasks { result.slack == @slack[at] }

  Timing {
    earliest: cover(row.tasks.map(at => @earliest[at])),
    latest: cover(row.tasks.map(at => @latest[at])),
    slack: row.tasks.filter_map(at => @slack[at]).min(),
  }
}

// None of these tasks sticks out of `whole`, and it begins and ends with one of them.
pub spec fn spans_exactly(whole: Span, spans: [Span], tasks: [Size]) -> Bool {
  (every at in tasks {
    whole.first <= spans[at].first and spans[at].last <= whole.last
  })
    and (any at in tasks { spans[at].first == whole.first })
    and any at in tasks { spans[at].last == whole.last }
}

pub fn Timing.standing(self) -> Standing { standing_of(@slack) }

fn standing_of(slack: Int?) -> Standing {
  days = slack else return :done
  if days < 0 { :late } else if days == 0 { :critical } else { :flexible }
}

pub fn Standing.cannot_slip(self) -> Bool { self is :late | :critical }

pub spec fn is_late(plan: Schedule, at: Int) -> Bool { plan.slack[at] is some(days) and days < 0 }

pub spec fn is_in_chain(plan: Schedule, at: Int) -> Bool {
  plan.slack[at] is some(days) and days <= 0
}

pub spec fn starts_at_once(plan: Schedule, task: Int, ready: Int) -> Bool {
  every day in ready..plan.earliest[task].first { not works_on(plan.project.calendar, day) }
}

// Whether a working day goes by between `ready` and the task's earliest start.
pub fn starts_later(plan: Schedule, task: Size, ready: Int) -> Bool {
  require task < plan.earliest.size
  claim result == not starts_at_once(plan, task, ready)

  for day in ready..plan.earliest[task].first {
    if plan.project.calendar.is_working(day) { return true }
  }

  false
}

// Returns the indexes of all the tasks, by their earliest start and then as the outline has them.
pub fn Schedule.in_listing_order(self) -> List<Size> {
  claim every at in result { at < @earliest.size }
  claim every at in 0..@earliest.size { result.has(at) }

  tasks = List.filled_by(@earliest.size, at => Size(at))
  tasks.sorted_by(at => (@earliest[at].first, @project.tasks[at].item))
}

// Returns the tasks that can't slip, in the order that they're listed.
pub fn Schedule.critical_chain(self) -> List<Size> {
  claim every at in 0..@slack.size { result.has(at) == is_in_chain(self, at) }

  @in_listing_order().filter(at => standing_of(@slack[at]).cannot_slip())
}

fn earliest_spans(project: Project) -> List<Span> {
  claim if succeeds { result.size == project.tasks.size }
  claim if succeeds {
    every at in 0..result.size { is_earliest(project, result, at) }
  }

  var spans = List<Span>()
  for task in project.tasks {
    spans.push(match task.progress {
      :done(days) => days
      :begun(since, left) => Span {
        first: since,
        last: project.calendar.span_from(project.resumes(), left).last,
      }
      :not_begun => {
        allowed = max(task.starts else project.start, project.resumes())
        ready = ready_day(allowed, task.after, spans)
        project.calendar.span_from(checked_day(ready), task.work)
      }
    })
  }

  spans
}

// Returns the first day from `start`, working or not, after these prerequisites and their waits.
pub fn ready_day(start: Day, after: [Link], spans: [Span]) -> Int {
  require every link in after { link.from < spans.size }
  claim result >= start and every link in after { result > spans[link.from].last + link.wait }
  claim result == start or any link in after { result == spans[link.from].last + link.wait + 1 }

  var ready: Int = start
  for link in after { ready = max(ready, spans[link.from].last + link.wait + 1) }
  ready
}

// Returns every task's latest days, going by the finish and all the presentations to come.
fn latest_for_all_deadlines(project: Project, finish: Day) -> List<Span> {
  claim if succeeds { result.size == project.tasks.size }
  claim if succeeds {
    every at in 0..result.size { is_latest(project, result, finish, at) }
  }

  count = project.tasks.size
  var due = due_days(project, finish)
  spec fixed = due
  var spans = List.filled(count, Span { first: finish, last: finish })
  for at in reverse 0..count {
    // `due` allows for every task that's been placed. Links only come from earlier tasks, so a
    // task's own due day is final by its turn.
    invariant every task in 0..count {
      every day: Day {
        (day <= due[task])
          == (day <= fixed[task] and every next in at..count {
            is_in_time(project.tasks[next].after, spans[next].first, task, day)
          })
      }
    }

    spans[at] = if project.tasks[at].progress is :done(days) {
      days
    } else {
      project.calendar.span_until(checked_day(due[at]), project.tasks[at].work_left())
    }

    tighten(edit due, project.tasks[at].after, spans[at].first)
  }

  spans
}

// Returns the day by which each task has to end, going only by the finish and the events to come.
fn due_days(project: Project, finish: Day) -> List<Int> {
  claim result.size == project.tasks.size
  claim every task in 0..result.size {
    every day: Day {
      (day <= result[task])
        == (day <= finish and every event in project.presentations {
          project.is_past(event) or is_in_time(event.after, event.day, task, day)
        })
    }
  }

  var due = List.filled(project.tasks.size, Int(finish))
  for event in project.presentations {
    if not project.is_past(event) { tighten(edit due, event.after, event.day) }
  }

  due
}

// Brings forward the due days of these prerequisites, just enough for what begins on `next`.
pub fn tighten(edit due: List<Int>, after: [Link], next: Day) {
  require every link in after { link.from < due.size }
  claim due.size == (old due).size
  claim every task in 0..due.size {
    every day: Int {
      (day <= due[task]) == (day <= (old due)[task] and is_in_time(after, next, task, day))
    }
  }

  for link in after { due[link.from] = min(due[link.from], next - link.wait - 1) }
}

// Returns the shortest span that has all of these in it.
pub fn cover(spans: [Span]) -> Span {
  require not spans.is_empty()
  claim every span in spans { result.first <= span.first and span.last <= result.last }
  claim any span in spans { span.first == result.first }
  claim any span in spans { span.last == result.last }

  var whole = spans[0]
  for span in spans {
    whole = Span { first: min(whole.first, span.first), last: max(whole.last, span.last) }
  }

  whole
}

// Nobody is given a deadline that they can't meet, unless a presentation is out of reach.
pub proof fn deadlines_can_be_met(plan: Schedule) {
  require makes_every_presentation(plan)
  claim every at in 0..plan.earliest.size { has_room(plan, at) and not is_late(plan, at) }

  has_room_from(plan, 0)
}

pub spec fn makes_every_presentation(plan: Schedule) -> Bool {
  every event in plan.project.presentations {
    plan.project.is_past(event)
      or every link in event.after { plan.earliest[link.from].last + link.wait < event.day }
  }
}

pub spec fn has_room(plan: Schedule, at: Int) -> Bool {
  plan.earliest[at].first <= plan.latest[at].first
    and plan.earliest[at].last <= plan.latest[at].last
    and (plan.project.tasks[at].is_done() or plan.project.resumes() <= plan.latest[at].first)
}

proof fn has_room_from(plan: Schedule, at: Int) {
  require makes_every_presentation(plan), 0 <= at <= plan.earliest.size
  decreases plan.earliest.size - at
  claim every task in at..plan.earliest.size { has_room(plan, task) }

  if at < plan.earliest.size {
    has_room_from(plan, at + 1)
    if plan.project.tasks[at].is_done() { return }
    early = Span { first: plan.project.work_start(plan.earliest[at]), last: plan.earliest[at].last }
    late = plan.latest[at]

    // Every later task has room, so this one may end on its earliest day.
    prove may_end(plan.project, plan.latest, plan.finish, at, early.last)

    // If the latest days began sooner too, they would hold more work than the task has.
    if late.first < early.first {
      calendar.more_days_hold_more_work(plan.project.calendar, early, late.first, late.last)
    }
  }
}

// Until all tasks are done, there's a chain that can't slip, since it has each one that ends with
// the project.
pub proof fn last_task_cannot_slip(plan: Schedule, at: Size) {
  require at < plan.earliest.size, plan.earliest[at].last == plan.finish
  require any task in plan.project.tasks { not task.is_done() }
  claim is_in_chain(plan, at)
}

// A deadline that can't be met always shows as lateness.
pub proof fn missed_deadline_is_late(plan: Schedule, at: Size) {
  require at < plan.earliest.size, plan.latest[at].last < plan.earliest[at].last
  claim plan.latest[at].first < plan.project.work_start(plan.earliest[at]) and is_late(plan, at)

  begins = plan.project.work_start(plan.earliest[at])
  late = plan.latest[at]
  if begins <= late.first {
    calendar.more_days_hold_more_work(
      plan.project.calendar,
      late,
      begins,
      plan.earliest[at].last - 1,
    )
  } else {
    starting_sooner_is_late(plan, at)
  }
}

proof fn starting_sooner_is_late(plan: Schedule, at: Size) {
  require at < plan.earliest.size, not plan.project.tasks[at].is_done()
  require plan.latest[at].first < plan.project.work_start(plan.earliest[at])
  claim is_late(plan, at)

  first = plan.latest[at].first
  begins = plan.project.work_start(plan.earliest[at])
  calendar.more_days_hold_more_work(
    plan.project.calendar,
    Span { first, last: first },
    first,
    begins - 1,
  )
}

// Only lateness lets a task's days reach back over a prerequisite, and only over one that's done.
pub proof fn link_is_kept(plan: Schedule, at: Size, link: Link) {
  require at < plan.earliest.size, plan.project.tasks[at].after.has(link)
  claim plan.earliest[at].first > plan.earliest[link.from].last + link.wait
  claim plan.latest[at].first > plan.latest[link.from].last + link.wait
    or (plan.project.tasks[link.from].is_done() and is_late(plan, at))

  if not plan.project.tasks[at].is_done()
      and plan.latest[at].first < plan.project.work_start(plan.earliest[at]) {
    starting_sooner_is_late(plan, at)
  }
}
