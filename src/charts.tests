import ./helpers { between, forecast_from, forecast_of, texts_in }
import ./model { Model, Review, Sample }
import ./outline
import ./phrases
import ./summary

const example: Str = embed "../examples/fog-collector.txt"

// What's in each chart is compared with the model in that chart's own tests.
test "each file has the chart that it's named for" (sample: Sample) {
  set_time_limit(120s)
  forecast = forecast_from(Model(sample).outline())
  charts = render(forecast, "")
  version = between(charts[0].contents, "Outline version ", ".")
  expect charts == [
    Chart { name: "timeline.svg", contents: timeline.render(forecast, version) },
    Chart { name: "dependencies.svg", contents: diagram.render(forecast, version) },
    Chart { name: "breakdown.html", contents: breakdown.render(forecast, version) },
    Chart { name: "student-ana.html", contents: sheet.render(forecast, 0, version) },
    Chart { name: "student-jose.html", contents: sheet.render(forecast, 1, version) },
  ]
}

test "every chart lists each presentation, with the chain to blame if it's missed" (
  sample: Sample,
) {
  set_time_limit(120s)
  slow = Model(sample)
  forecast = forecast_from(slow.outline())
  printed = summary.render(forecast).split_text("\n\n").list()
  section = if slow.lead_up().is_empty() { 2 } else { 3 }
  listed: List<Text> = if slow.reviews.is_empty() {
    []
  } else {
    printed[section].lines().map(line => "{line.trim()}")
  }

  var next = 0
  for review in slow.reviews_by_day() {
    expect listed[next] == phrases.outlook(slow, review)
    chain = listed[next + 1..].split_where(line => line.starts_with("R"))[0]
    expect if slow.misses(review) { explains(slow, review, chain) } else { chain.is_empty() }

    next += 1 + chain.size
  }

  expect next == listed.size
  finish = model.finish_of(slow.worked_days())
  for chart in render(forecast, "") {
    texts = texts_in(chart.contents)
    expect texts.has("Starts {phrases.date(slow.start)}, earliest finish {phrases.date(finish)}")

    // Only the footnote comes after the presentations.
    expect texts[..texts.size - 1].last_items(listed.size) == listed
    expect chart.contents.contains("UNREACHABLE") == slow.reviews.any(review => slow.misses(review))
  }
}

// Whether these lines lead back from the review to the first task that ends a trail, always by
// a wait that ends last. There may be several such chains, and any will do.
fn explains(slow: Model, review: Review, chain: [Text]) -> Bool {
  timings = slow.timings()
  var waits = copy review.waits
  for line in reverse chain {
    at = phrases.labeled(line.cut(':').0)
    days = timings[at].earliest
    end = waits.map(need => timings[need.pick].earliest.last + need.wait).max() else return false
    wait = end - days.last

    var work = phrases.days(slow.items[at].work)
    if slow.items[at].begun is some(begun) { work = "{phrases.days(begun.left)} left" }
    if slow.is_done(at) { work = "done" }
    var expected = "{phrases.label(slow, at)}: {work}, {phrases.short_dates(days)}"
    if slow.is_put_off(at, timings) { expected += ", from its set date" }
    if wait > 0 { expected += ", then a wait of {phrases.days(wait)}" }
    if line != expected or not waits.has(model.Need { pick: at, wait }) { return false }
    waits = if slow.ends_trail(at, timings) { [] } else { slow.items[at].waits }
  }

  waits.is_empty()
}

test "the summary and every chart count an update's tasks, and only an update's" (sample: Sample) {
  set_time_limit(120s)
  slow = Model(sample)
  forecast = forecast_from(slow.outline())
  expect summary.render(forecast).lines()[2] == (phrases.status(slow) else "")
  for chart in render(forecast, "") {
    expect texts_in(chart.contents).first_where(text => text.starts_with("Status"))
      == phrases.status(slow)
  }
}

test "a set date is shown as it was written, unless its task has started" {
  (details, date) = each(
    ("starts: 2027-03-13", "13 Mar"),
    ("starts: 2027-03-10", "10 Mar"),
    ("starts: 2027-03-10 | after: Dig", "10 Mar, MISSED"),
    ("starts: 2027-03-09", "9 Mar, MISSED"),
    ("starts: 2027-03-13 | done: 2027-03-02", ""),
    ("starts: 2027-03-13 | begun: 2027-03-02 | left: 1d", ""),
  )
  forecast = forecast_of("""
    status: 2027-03-10
    - Dig | work: 1d | owner: José
    - Pour | work: 1d | owner: Ana | {details}
    """)

  for chart in render(forecast, "") {
    is_shown = not date.is_empty() and chart.name != "student-jose.html"
    expect chart.contents.count("set for") == Int(is_shown)
    expect chart.contents.contains("MISSED") == (is_shown and date.ends_with("MISSED"))
    if is_shown { expect chart.contents.contains("set for {date}") }
  }
}

test "the charts of one outline share a version, which changes with the outline" {
  expect versions(example).size == 1
  expect versions(example) != versions(example.replace("3 days", "4 days"))
}

fn versions(text: Str) -> Set<Text> {
  Set.of(
    render(forecast_from(text), text).map(chart => between(chart.contents, "Outline version ", "."))
  )
}

test "a damaged outline is either drawn or refused" (position: u16, typed: Char?) {
  set_time_limit(120s)
  var text = ""
  for at, c in example.char_list() {
    if at != Int(position) % example.size {
      text.push_char(c)
    } else if typed is some(other) {
      text.push_char(other)
    }
  }

  forecast = forecast_from(text) catch outline.Mistake(_) { return }
  expect render(forecast, text).size == 3 + forecast.plan.project.students.size
  expect not summary.render(forecast).contains("\u{1b}")
}
