// The numbered work breakdown, which is a page with a row for each item of the outline.
import markup
import ./forecast { Forecast }
import ./page
import ./project { Row }
import ./schedule { Schedule }
import ./wording

pub fn render(forecast: Forecast, version: Str) -> Text {
  plan = forecast.plan
  rows = plan.project.rows.map(row => table_row(plan, row))
  page.document(forecast, "Work breakdown", version, """
    <table>
    <thead><tr><th>No.</th><th>Task</th><th>Owner</th><th>Work</th><th>After</th>{page.timing_headings}</tr></thead>
    {rows}</table>
    """)
}

fn table_row(plan: Schedule, row: Row) -> Html {
  tasks = plan.project.tasks
  owners = if row.own_task is some(own) { wording.owners(plan.project, tasks[own]) } else { "" }
  work = if row.own_task is some(own) {
    wording.work(plan, own)
  } else {
    wording.days(row.tasks.sum(at => Int(tasks[at].work)))
  }

  after = row.after.map(((number, wait)) => {
    if wait == 0 { number } else { "{number} + {wording.days(wait)}" }
  })

  """
    <tr class='{if row.is_summary() { "summary" } else { "task" }}'>
    <td>{row.number}</td><td>{"\u{2003}".repeat(row.depth)}{row.title}</td><td>{owners}</td>
    <td class='short'>{work}</td><td>{after.join(", ")}</td>
    {page.timing_cells(plan.row_timing(row))}</tr>

    """
}
