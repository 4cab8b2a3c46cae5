// The set of files that a run writes.
import codec
import sha256
import ./breakdown
import ./diagram
import ./folder { Chart }
import ./forecast { Forecast }
import ./sheet
import ./timeline

// Each chart shows a short hash of the outline, so that printouts from different drafts can be told
// apart.
pub fn render(forecast: Forecast, outline_text: Str) -> List<Chart> {
  version = codec.hex(sha256.sha256(outline_text)[..4])
  var charts: List<Chart> = [
    Chart { name: "timeline.svg", contents: timeline.render(forecast, version) },
    Chart { name: "dependencies.svg", contents: diagram.render(forecast, version) },
    Chart { name: "breakdown.html", contents: breakdown.render(forecast, version) },
  ]
  for at, student in forecast.plan.project.students {
    name = "{folder.sheet_prefix}{student.slug}.html"
    charts.push(Chart { name, contents: sheet.render(forecast, at, version) })
  }

  charts
}
