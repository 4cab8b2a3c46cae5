// What the printable pages have in common.
import markup
import ./forecast { Forecast }
import ./schedule { Schedule, Timing }
import ./wording { Notice }

const style: Html = embed "style.html"

// Every page ends with the presentations, so that a missed one can't be overlooked.
pub fn document(forecast: Forecast, heading: Str, version: Str, body: Html) -> Text {
  plan = forecast.plan
  html: Html = """
    <!doctype html>
    <html><head><meta charset="utf-8"><title>{heading}: {plan.project.title}</title>
    {style}</head><body>
    <h1>{heading}: {plan.project.title}</h1>
    <p>{overview(plan)}</p>
    {body}
    {presentation_list(wording.notices(forecast))}
    <footer>{wording.footnote(version)}</footer>
    </body></html>
    """
  html.into_text()
}

fn overview(plan: Schedule) -> Html {
  lines = wording.overview(plan)
  others: List<Html> = lines[1..].map(line => "<br>\n{line}")
  "{lines[0]}{others}"
}

pub const timing_headings: Html = "<th>Earliest start</th><th>Earliest finish</th><th>Latest start</th><th>Latest finish</th><th>Slack</th>"

pub fn timing_cells(timing: Timing) -> Html {
  days = [timing.earliest.first, timing.earliest.last, timing.latest.first, timing.latest.last]
  cells: List<Html> = days.map(day => "<td class='short'>{wording.date(day)}</td>")
  "{cells}<td class='short {timing.standing()}'>{wording.slack(timing)}</td>"
}

fn presentation_list(notices: [Notice]) -> Html {
  if notices.is_empty() { return "" }
  "<h2>Presentations</h2>\n{notices.map(notice => paragraph(notice))}"
}

fn paragraph(notice: Notice) -> Html {
  if not notice.is_unreachable { return "<p>{notice.headline}</p>\n" }
  steps: List<Html> = notice.chain.map(step => "<li>{step}</li>\n")
  "<p class='late'>{notice.headline}</p>\n<ul>{steps}</ul>\n"
}
