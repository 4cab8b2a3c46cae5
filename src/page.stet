// What the printable pages have in common.
import markup
import ./presentations
import ./schedule { Schedule, Timing }
import ./wording

const style: Html = embed "style.html"

// Every page ends with the presentations, so that a missed one can't be overlooked.
pub fn document(plan: Schedule, heading: Str, version: Str, body: Html) -> Text {
  html: Html = """
    <!doctype html>
    <html><head><meta charset="utf-8"><title>{heading}: {plan.project.title}</title>
    {style}</head><body>
    <h1>{heading}: {plan.project.title}</h1>
    <p>{overview(plan)}</p>
    {body}
    {presentation_list(plan)}
    <footer>{wording.footnote(version)}</footer>
    </body></html>
    """
  html.into_text()
}

fn overview(plan: Schedule) -> Html {
  lines = wording.overview(plan)
  others: List<Html> = lines[1..].map(line => "<br>\n{line}")
  "{lines[0]}{others}"
}

pub const timing_headings: Html = "<th>Earliest start</th><th>Earliest finish</th><th>Latest start</th><th>Latest finish</th><th>Slack</th>"

pub fn timing_cells(timing: Timing) -> Html {
  days = [timing.earliest.first, timing.earliest.last, timing.latest.first, timing.latest.last]
  cells: List<Html> = days.map(day => "<td class='short'>{wording.date(day)}</td>")
  "{cells}<td class='short {timing.standing()}'>{wording.slack(timing)}</td>"
}

fn presentation_list(plan: Schedule) -> Html {
  if plan.project.presentations.is_empty() { return "" }
  var parts = List<Html>()
  for event in plan.project.presentations {
    verdict = presentations.verdict(plan, event)
    outlook = wording.outlook(plan.project, event, verdict)
    if verdict is :unreachable(miss) {
      steps: List<Html> = wording.chain(plan, miss).map(step => "<li>{step}</li>\n")
      parts.push("<p class='late'>{outlook}</p>\n<ul>{steps}</ul>\n")
    } else {
      parts.push("<p>{outlook}</p>\n")
    }
  }

  "<h2>Presentations</h2>\n{parts}"
}
