// How much of each week a student's tasks take, if every task is done on its earliest days.
import ./calendar { Span, week_of, work_between }
import ./schedule { Schedule }

// The working days that one task has in a week.
pub data Share { task: Size, days: Int }

// `span` runs from Monday, or the day when work resumes, to Sunday. `available` is its working
// days.
pub data Week { span: Span, available: Int, shares: List<Share> }

pub fn Week.booked(self) -> Int { @shares.sum(share => share.days) }

pub fn Week.is_overbooked(self) -> Bool { @booked() > @available }

// The working days that all of a student's tasks have within a span.
pub spec fn demand(plan: Schedule, student: Size, span: Span) -> Int {
  range_list(0, plan.earliest.size).sum(task => task_demand(plan, student, span, task))
}

pub spec fn task_demand(plan: Schedule, student: Size, span: Span, task: Int) -> Int {
  days = plan.earliest.get(task) else return 0
  if not plan.project.tasks[task].owners.has(student) { return 0 }
  work_between(plan.project.calendar, max(days.first, span.first), min(days.last, span.last))
}

pub fn weeks(plan: Schedule, student: Size) -> List<Week> {
  // The weeks follow each other from the day when work resumes until the finish, and end on
  // Sundays.
  claim result.size > 0 and result[0].span.first == plan.project.resumes()
  claim every at in 1..result.size { result[at].span.first == result[at - 1].span.last + 1 }
  claim result[result.size - 1].span.last >= plan.finish
  claim every week in result {
    calendar.weekday(week.span.last) == 6 and week.span.last - week.span.first < 7
  }

  claim every week in result {
    week.is_overbooked()
      == (demand(plan, student, week.span)
        > work_between(plan.project.calendar, week.span.first, week.span.last))
  }

  resumes = plan.project.resumes()
  var span = Span { first: resumes, last: week_of(resumes).last }
  var found: List<Week> = [tally(plan, student, span)]
  while span.last < plan.finish {
    invariant found.size > 0 and found[found.size - 1].span == span
    invariant calendar.weekday(span.last) == 6

    span = week_of(span.last + 1)
    found.push(tally(plan, student, span))
  }

  found
}

fn tally(plan: Schedule, student: Size, span: Span) -> Week {
  claim result.span == span
    and result.shares.sum(share => share.days) == demand(plan, student, span)
  claim result.available == work_between(plan.project.calendar, span.first, span.last)

  team_days = plan.project.calendar
  var shares = List<Share>()
  for task, planned in plan.earliest {
    invariant shares.sum(share => share.days)
      == range_list(0, task).sum(done => task_demand(plan, student, span, done))

    if not planned.overlaps(span) or not plan.project.tasks[task].owners.has(student) { continue }
    days = team_days.working_days(max(planned.first, span.first), min(planned.last, span.last))
    if days > 0 { shares.push(Share { task, days }) }
  }

  Week { span, available: team_days.working_days(span.first, span.last), shares }
}

// What a student is told about a week, both on their sheet and in the summary.
pub type Warning = overbooked | overlap

pub fn warning(plan: Schedule, week: Week) -> Warning? {
  if week.is_overbooked() { return :overbooked }
  if has_overlap(plan, week) { :overlap } else { none }
}

// Two tasks can want the same day even in a week that has room for both.
fn has_overlap(plan: Schedule, week: Week) -> Bool {
  for day in week.span.first..=week.span.last {
    tasks = week.shares.count(share => plan.earliest[share.task].has(day))
    if tasks > 1 and plan.project.calendar.is_working(day) { return true }
  }

  false
}
