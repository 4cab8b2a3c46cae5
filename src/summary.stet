// What the command prints in the terminal.
import printf
import unicode
import ./forecast { Forecast }
import ./lead_up
import ./schedule { Schedule }
import ./set_dates
import ./wording
import ./workload { Warning }

pub fn render(forecast: Forecast) -> Text {
  plan = forecast.plan
  var lines: List<Text> = [plan.project.title] + wording.overview(plan) + [""]
  if plan.project.tasks.all(task => task.is_done()) {
    lines.push("All tasks are done.")
  } else {
    lines.push("The chain that can't slip:")
    lines += indented(task_table(plan, plan.critical_chain()))
  }

  leading = lead_up.tasks(plan)
  if not leading.is_empty() {
    lines += ["", "Leading up to it:"]
    lines += indented(task_table(plan, leading))
  }

  notices = wording.notices(forecast)
  if not notices.is_empty() { lines.push("") }
  for notice in notices { lines += [notice.headline] + indented(notice.chain) }

  warnings = missed_dates(plan) + staffing_warnings(plan)
  if not warnings.is_empty() { lines.push("") }
  lines += warnings
  lines.map(line => printf.replace_control_chars(line)).join("\n")
}

fn indented(lines: [Text]) -> List<Text> { lines.map(line => "  {line}") }

fn task_table(plan: Schedule, tasks: [Size]) -> List<Text> {
  var rows = List<List<Text>>()
  for at in tasks {
    timing = plan.task_timing(at)
    label = plan.project.tasks[at].label()
    rows.push([label, wording.short_dates(timing.earliest), wording.slack(timing)])
  }

  aligned = unicode.format_table(rows, [:left, :left, :left])
  aligned.lines().map(line => "{line}")
}

fn missed_dates(plan: Schedule) -> List<Text> {
  plan.project.rows.filter_map(row => {
    at = try row.own_task
    set = wording.short_date(try set_dates.missed(plan, at))
    starts = wording.short_date(plan.earliest[at].first)
    "{plan.project.tasks[at].label()} misses its set date: set for {set}, starts {starts}"
  })
}

table trouble(kind: Warning) -> Str {
  :overbooked => "is overbooked"
  :overlap    => "has tasks that overlap"
}

fn staffing_warnings(plan: Schedule) -> List<Text> {
  var warnings = List<Text>()
  for at, student in plan.project.students {
    weeks = workload.weeks(plan, at)
    for kind in Warning.all {
      marked = weeks.filter(week => workload.warning(plan, week) == kind)
      dates = marked.map(week => wording.short_dates(week.span))
      if not dates.is_empty() {
        warnings.push("{student.name} {trouble(kind)}: {dates.join(", ")}")
      }
    }
  }

  unowned = plan.project.tasks.filter(task => task.owners.is_empty() and not task.is_done())
  labels = unowned.sorted_by(task => task.item).map(task => task.label())
  if not labels.is_empty() { warnings.push("On nobody's sheet: {labels.join(", ")}") }
  warnings
}
