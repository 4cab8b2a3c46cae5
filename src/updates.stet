// What a team can count on when it reports progress. This is all proofs.
import ./calendar { work_between }
import ./outline { Outline }
import ./progress { Progress }
import ./resolve
import ./schedule { Schedule }

// From the outline to the days: what's reported never moves, and the work that's left is all on or
// after the status date.
pub proof fn reports_are_kept(outline: Outline, plan: Schedule, task: Size, status: Int) {
  require resolve.resolve(outline) returns project and identical(project, plan.project)
  require task < plan.earliest.size, outline.status is some(given) and given.day == status
  claim keeps_report(plan, task, outline.items[plan.project.tasks[task].item].progress, status)
}

pub spec fn keeps_report(plan: Schedule, task: Int, report: Progress, status: Int) -> Bool {
  days = plan.project.calendar
  earliest = plan.earliest[task]
  latest = plan.latest[task]
  match report {
    :done(dates) => earliest == dates and latest == dates and plan.slack[task] is none
    :begun(since, left) => earliest.first == since
      and work_between(days, status, earliest.last) == left
      and work_between(days, latest.first, latest.last) == left
      and plan.slack[task] is some(slack)
      and slack == calendar.slack_between(days, status, latest.first)
    :not_begun => earliest.first >= status
  }
}

// Reporting progress that went exactly as planned moves no task's earliest days.
pub proof fn keeping_to_plan_moves_nothing(plan: Schedule, update: Schedule) {
  require went_as_planned(plan, update)
  claim every at in 0..plan.earliest.size { update.earliest[at] == plan.earliest[at] }

  first_tasks_stay(plan, update, plan.earliest.size)
}

// The update has the same tasks as a plan from day one, and reports just its earliest days.
pub spec fn went_as_planned(plan: Schedule, update: Schedule) -> Bool {
  status = update.project.status else return false
  plan.project.status is none
    and update.project.start == plan.project.start
    and identical(update.project.calendar, plan.project.calendar)
    and update.project.tasks.size == plan.project.tasks.size
    and every at, task in update.project.tasks {
      planned = plan.earliest[at]
      task.work == plan.project.tasks[at].work
        and task.starts == plan.project.tasks[at].starts
        and identical(task.after, plan.project.tasks[at].after)
        and match task.progress {
          :done(days) => days == planned
          :begun(since, left) => since == planned.first
            and left == work_between(plan.project.calendar, status, planned.last)
          :not_begun => planned.first >= status
        }
    }
}

proof fn first_tasks_stay(plan: Schedule, update: Schedule, count: Int) {
  require went_as_planned(plan, update), 0 <= count <= plan.earliest.size
  decreases count
  claim every at in 0..count { update.earliest[at] == plan.earliest[at] }

  if count == 0 { return }
  at = count - 1
  first_tasks_stay(plan, update, at)
  if update.project.tasks[at].is_done() { return }

  prove plan.project.tasks[at].progress is :not_begun
  prove update.earliest[at].first == plan.earliest[at].first
  begins = update.project.work_start(update.earliest[at])
  calendar.same_work_ends_together(
    plan.project.calendar,
    begins,
    plan.earliest[at].last,
    update.earliest[at].last,
  )
}
