import ./helpers { between, forecast_from, forecast_of, table_rows, texts_in }
import ./model { Model, Review, Sample, last_of, number_in }
import ./phrases
import ./summary
import ./wording
import ./calendar
import ./outline

const example: Str = embed "../examples/fog-collector.txt"

test "every chart gives the model's days, and its verdict" (sample: Sample) {
  set_time_limit(120s)
  slow = Model(sample)
  forecast = forecast_from(slow.outline())
  [bars, network, listing, ana, jose] =
    render(forecast, "").map(chart => chart.contents) else panic("there are two students")

  worked = slow.worked_days()
  for task in forecast.plan.project.tasks {
    number = number_in(task.title)
    first = model.date(worked[number][0]).day_number()
    last = model.date(last_of(worked[number])).day_number()
    short = wording.short_dates(calendar.Span { first, last })
    expect between(bars, ">{task.label()}<", " ·").ends_with(">{short}")
    expect between(network, ">{task.label()}<", "</g>").contains(">Earliest: {short}<")

    listed = cells_of(listing, task.number) else panic("every task is listed")
    expect listed[5] == wording.date(first) and listed[6] == wording.date(last)
    for (page, name) in [(ana, "Ana"), (jose, "José")] {
      own = cells_of(page, task.label())
      expect (own is not none) == slow.items[number].owners.has(name)
      if own is some(cells) { expect cells[3..] == listed[5..] }
    }
  }

  for chart in [bars, network, listing, ana, jose] {
    expect chart.contains("UNREACHABLE") == slow.reviews.any(review => slow.misses(review))
  }
}

fn cells_of(html: Str, first_cell: Str) -> List<Text>? {
  rows = table_rows(html)
  row = try rows.first_where(each => each.starts_with("{first_cell}|"))
  row.split('|').map(cell => "{cell}")
}

test "every chart lists each presentation, with the chain to blame if it's missed" (
  sample: Sample,
) {
  set_time_limit(120s)
  slow = Model(sample)
  forecast = forecast_from(slow.outline())
  printed = summary.render(forecast).split_text("\n\n").list()
  section = if slow.lead_up().is_empty() { 2 } else { 3 }
  listed: List<Text> = if slow.reviews.is_empty() {
    []
  } else {
    printed[section].lines().map(line => "{line.trim()}")
  }

  var next = 0
  for review in slow.reviews_by_day() {
    expect listed[next] == phrases.outlook(slow, review)
    chain = listed[next + 1..].split_where(line => line.starts_with("R"))[0]
    expect if slow.misses(review) { explains(slow, review, chain) } else { chain.is_empty() }

    next += 1 + chain.size
  }

  expect next == listed.size
  finish = model.finish_of(slow.worked_days())
  for chart in render(forecast, "") {
    texts = texts_in(chart.contents)
    expect texts.has("Starts {phrases.date(slow.start)}, earliest finish {phrases.date(finish)}")

    // Only the footnote comes after the presentations.
    expect texts[..texts.size - 1].last_items(listed.size) == listed
  }
}

// Whether these lines lead back from the review to the first task that ends a trail, always by
// a wait that ends last. There may be several such chains, and any will do.
fn explains(slow: Model, review: Review, chain: [Text]) -> Bool {
  timings = slow.timings()
  var waits = copy review.waits
  for line in reverse chain {
    at = phrases.labeled(line.cut(':').0)
    days = timings[at].earliest
    end = waits.map(need => timings[need.pick].earliest.last + need.wait).max() else return false
    wait = end - days.last

    var work = phrases.days(slow.items[at].work)
    if slow.items[at].begun is some(begun) { work = "{phrases.days(begun.left)} left" }
    if slow.is_done(at) { work = "done" }
    var expected = "{phrases.label(slow, at)}: {work}, {phrases.short_dates(days)}"
    if slow.is_put_off(at, timings) { expected += ", from its set date" }
    if wait > 0 { expected += ", then a wait of {phrases.days(wait)}" }
    if line != expected or not waits.has(model.Need { pick: at, wait }) { return false }
    waits = if slow.ends_trail(at, timings) { [] } else { slow.items[at].waits }
  }

  waits.is_empty()
}

test "the summary and every chart count an update's tasks, and only an update's" (sample: Sample) {
  set_time_limit(120s)
  slow = Model(sample)
  forecast = forecast_from(slow.outline())
  expect summary.render(forecast).lines()[2] == (phrases.status(slow) else "")
  for chart in render(forecast, "") {
    expect texts_in(chart.contents).first_where(text => text.starts_with("Status"))
      == phrases.status(slow)
  }
}

test "a set date is shown as it was written, unless its task has started" {
  (details, date) = each(
    ("starts: 2027-03-13", "13 Mar"),
    ("starts: 2027-03-10", "10 Mar"),
    ("starts: 2027-03-10 | after: Dig", "10 Mar, MISSED"),
    ("starts: 2027-03-09", "9 Mar, MISSED"),
    ("starts: 2027-03-13 | done: 2027-03-02", ""),
    ("starts: 2027-03-13 | begun: 2027-03-02 | left: 1d", ""),
  )
  forecast = forecast_of("""
    status: 2027-03-10
    - Dig | work: 1d | owner: José
    - Pour | work: 1d | owner: Ana | {details}
    """)

  for chart in render(forecast, "") {
    is_shown = not date.is_empty() and chart.name != "student-jose.html"
    expect chart.contents.count("set for") == Int(is_shown)
    expect chart.contents.contains("MISSED") == (is_shown and date.ends_with("MISSED"))
    if is_shown { expect chart.contents.contains("set for {date}") }
  }
}

test "the charts of one outline share a version, which changes with the outline" {
  expect versions(example).size == 1
  expect versions(example) != versions(example.replace("3 days", "4 days"))
}

fn versions(text: Str) -> Set<Text> {
  Set.of(
    render(forecast_from(text), text).map(chart => between(chart.contents, "Outline version ", "."))
  )
}

test "a damaged outline is either drawn or refused" (position: u16, typed: Char?) {
  set_time_limit(120s)
  var text = ""
  for at, c in example.char_list() {
    if at != Int(position) % example.size {
      text.push_char(c)
    } else if typed is some(other) {
      text.push_char(other)
    }
  }

  forecast = forecast_from(text) catch outline.Mistake(_) { return }
  expect render(forecast, text).size == 3 + forecast.plan.project.students.size
  expect not summary.render(forecast).contains("\u{1b}")
}
