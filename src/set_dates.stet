// When a set date puts its task off, when the task misses it, and what a team can count on when it
// sets one.
import ./calendar { Day, works_on }
import ./outline { Outline }
import ./resolve
import ./schedule { Schedule, is_ready, starts_at_once, starts_later }

// The task starts on the first working day from its set date, and was ready on an earlier one.
pub spec fn starts_from_set_date(plan: Schedule, task: Int) -> Bool {
  plan.project.tasks[task].starts is some(date)
    and date <= plan.earliest[task].first
    and starts_at_once(plan, task, date)
    and any day in plan.project.resumes()..date {
      works_on(plan.project.calendar, day) and is_ready(plan.project, plan.earliest, task, day)
    }
}

// Whether its set date makes a task start later than it otherwise would.
pub fn is_put_off(plan: Schedule, task: Size) -> Bool {
  require task < plan.earliest.size
  claim result == starts_from_set_date(plan, task)

  after = plan.project.tasks[task].after
  starts_later(plan, task, schedule.ready_day(plan.project.resumes(), after, plan.earliest))
}

// Returns a task's set date, if it starts later than the first working day on or after that.
pub fn missed(plan: Schedule, task: Size) -> Day? {
  require task < plan.earliest.size
  claim result is none or result == plan.project.tasks[task].starts
  claim (result is not none)
    == (plan.project.tasks[task].progress is :not_begun
      and plan.project.tasks[task].starts is some(set)
      and any day in set..plan.earliest[task].first { works_on(plan.project.calendar, day) })

  date = try plan.project.tasks[task].set_date()
  if starts_later(plan, task, date) { date } else { none }
}

// From the outline to the days: a task that isn't begun never starts before its date, and lets no
// working day go by from then on once it's ready.
pub proof fn dates_are_kept(outline: Outline, plan: Schedule, task: Size, date: Int) {
  require resolve.resolve(outline) returns project and identical(project, plan.project)
  require task < plan.earliest.size
  require outline.items[plan.project.tasks[task].item].starts == date
  require outline.items[plan.project.tasks[task].item].progress is :not_begun
  claim plan.earliest[task].first >= date
  claim every day in date..plan.earliest[task].first {
    not (works_on(plan.project.calendar, day) and is_ready(plan.project, plan.earliest, task, day))
  }
}

// Setting the dates on which tasks would start anyway moves no days, and puts off no other tasks.
pub proof fn own_dates_move_nothing(plan: Schedule, dated: Schedule) {
  require has_own_dates(plan, dated)
  claim dated.finish == plan.finish
  claim every at in 0..plan.earliest.size {
    dated.earliest[at] == plan.earliest[at]
      and dated.latest[at] == plan.latest[at]
      and dated.slack[at] == plan.slack[at]
  }

  claim every at in 0..plan.earliest.size {
    starts_from_set_date(dated, at) == starts_from_set_date(plan, at)
  }

  earliest_days_stay(plan, dated, plan.earliest.size)
  prove dated.finish == plan.finish
  latest_days_stay(plan, dated, 0)
}

// The plans are alike, except that any of the tasks may now be set for its own earliest start.
pub spec fn has_own_dates(plan: Schedule, dated: Schedule) -> Bool {
  dated.project.start == plan.project.start
    and dated.project.status == plan.project.status
    and identical(dated.project.calendar, plan.project.calendar)
    and identical(dated.project.presentations, plan.project.presentations)
    and dated.project.tasks.size == plan.project.tasks.size
    and every at, task in dated.project.tasks {
      before = plan.project.tasks[at]
      task.work == before.work
        and task.progress == before.progress
        and identical(task.after, before.after)
        and (task.starts == before.starts or task.starts == plan.earliest[at].first)
    }
}

proof fn earliest_days_stay(plan: Schedule, dated: Schedule, count: Int) {
  require has_own_dates(plan, dated), 0 <= count <= plan.earliest.size
  decreases count
  claim every at in 0..count { dated.earliest[at] == plan.earliest[at] }

  if count == 0 { return }
  at = count - 1
  earliest_days_stay(plan, dated, at)
  if plan.project.tasks[at].is_done() { return }

  prove dated.earliest[at].first == plan.earliest[at].first
  calendar.same_work_ends_together(
    plan.project.calendar,
    plan.project.work_start(plan.earliest[at]),
    plan.earliest[at].last,
    dated.earliest[at].last,
  )
}

proof fn latest_days_stay(plan: Schedule, dated: Schedule, at: Int) {
  require has_own_dates(plan, dated), dated.finish == plan.finish, 0 <= at <= plan.latest.size
  decreases plan.latest.size - at
  claim every task in at..plan.latest.size { dated.latest[task] == plan.latest[task] }

  if at == plan.latest.size { return }
  latest_days_stay(plan, dated, at + 1)
  if plan.project.tasks[at].is_done() { return }

  prove schedule.may_end(plan.project, plan.latest, plan.finish, at, dated.latest[at].last)
  prove schedule.may_end(dated.project, dated.latest, plan.finish, at, plan.latest[at].last)
  calendar.same_work_starts_together(
    plan.project.calendar,
    plan.latest[at],
    dated.latest[at],
    plan.project.tasks[at].work_left(),
  )
}
