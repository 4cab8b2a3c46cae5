// A student's own page: their deadlines, and how full each of their weeks is.
import markup
import ./forecast { Forecast }
import ./page
import ./schedule { Schedule }
import ./wording
import ./workload { Week }

pub fn render(forecast: Forecast, student: Size, version: Str) -> Text {
  plan = forecast.plan
  weeks = workload.weeks(plan, student).map(week => week_row(plan, week))
  page.document(forecast, plan.project.students[student].name, version, """
    <h2>Deadlines</h2>
    {deadlines(plan, student)}
    <h2>Weeks</h2>
    <p>This is your load if every task is done on its earliest days.</p>
    <table>
    <thead><tr><th>Week</th><th>Days booked</th><th>Warning</th><th>Tasks</th><th>Calendar</th></tr></thead>
    {weeks}</table>
    """)
}

// Returns a student's tasks by deadline and then by earliest start, with the done ones last. Any
// that still tie keep the project's order, and not the outline's as they do in the summary.
fn by_deadline(plan: Schedule, student: Size) -> List<Size> {
  claim every at in result { at < plan.earliest.size }
  claim every at, task in plan.project.tasks { result.has(at) == task.owners.has(student) }

  tasks = plan.project.tasks
  owned = List.filled_by(tasks.size, at => Size(at)).filter(at => tasks[at].owners.has(student))
  owned.sorted_by(at => (tasks[at].is_done(), plan.latest[at].last, plan.earliest[at].first))
}

fn deadlines(plan: Schedule, student: Size) -> Html {
  rows = by_deadline(plan, student).map(at => task_row(plan, at))
  if rows.is_empty() { return "<p>You have no tasks.</p>" }
  """
    <p>A task's deadline is its latest finish. Missing it delays the project or a presentation.</p>
    <table>
    <thead><tr><th>Task</th><th>Owner</th><th>Work</th>{page.timing_headings}</tr></thead>
    {rows}</table>
    """
}

fn task_row(plan: Schedule, at: Size) -> Html {
  task = plan.project.tasks[at]
  """
    <tr><td>{task.label()}</td><td>{wording.owners(plan.project, task)}</td>
    <td class='short'>{wording.work(plan, at)}</td>
    {page.timing_cells(plan.task_timing(at))}</tr>

    """
}

fn week_row(plan: Schedule, week: Week) -> Html {
  project = plan.project
  tasks =
    week.shares.map(share => "{project.tasks[share.task].label()} ({wording.days(share.days)})")
  events = project.presentations.filter(event => week.span.has(event.day)).map(event => event.title)
  notes = project.calendar.break_names(week.span) + events
  """
    <tr class='{if week.is_overbooked() { "overbooked" } else { "week" }}'>
    <td class='short'>{wording.short_dates(week.span)}</td><td>{week.booked()} of {week.available}</td>
    <td class='short'>{warning(plan, week)}</td><td>{tasks.join(", ")}</td><td>{notes.join(", ")}</td></tr>

    """
}

fn warning(plan: Schedule, week: Week) -> Text {
  match workload.warning(plan, week) {
    some(:overbooked) => "OVERBOOKED by {wording.days(week.booked() - week.available)}"
    some(:overlap) => "tasks overlap"
    none => ""
  }
}
