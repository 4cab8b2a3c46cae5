// What the command prints in the terminal.
import printf
import unicode
import ./presentations
import ./schedule { Schedule }
import ./wording

pub fn render(plan: Schedule) -> Text {
  var lines: List<Text> = [
    plan.project.title,
    wording.extent(plan),
    "",
    "The chain that can't slip:",
  ]
  lines += indented(critical_table(plan))
  if not plan.project.presentations.is_empty() { lines.push("") }
  for event in plan.project.presentations {
    verdict = presentations.verdict(plan, event)
    lines.push(wording.outlook(event, verdict))
    if verdict is :unreachable(miss) { lines += indented(wording.chain(plan, miss)) }
  }

  lines.map(line => printf.replace_control_chars(line)).join("\n")
}

fn indented(lines: [Text]) -> List<Text> { lines.map(line => "  {line}") }

fn critical_table(plan: Schedule) -> List<Text> {
  var rows = List<List<Text>>()
  for at in plan.critical_chain() {
    timing = plan.task_timing(at)
    label = plan.project.tasks[at].label()
    rows.push([label, wording.short_dates(timing.earliest), wording.slack(timing)])
  }

  aligned = unicode.format_table(rows, [:left, :left, :left])
  aligned.lines().map(line => "{line}")
}
