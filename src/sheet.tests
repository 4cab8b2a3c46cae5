import ./helpers { between, forecast_from, forecast_of, table_rows, unescaped }
import ./model { Load, Model, Sample }
import ./phrases

test "a sheet has its student's deadlines in order, and marks their weeks" {
  forecast = forecast_of("""
    holiday: Fiesta | on: 2027-03-12
    presentation: Demo | on: 2027-03-11
    - Long | work: 6d | owner: Ana
    - Urgent | work: 2d | owner: Ana
    - Other | work: 3d | owner: José | after: Urgent
    - Last | work: 1d | owner: Ana | after: Other
    """)

  rows = table_rows(render(forecast, 0, "v"))
  expect rows[..3].map(row => "{row.cut('|').0}") == ["2 Urgent", "1 Long", "4 Last"]
  expect rows[3..] == [
    "1 Mar – 7 Mar|7 of 5|OVERBOOKED by 2 days|1 Long (5 days), 2 Urgent (2 days)|",
    "8 Mar – 14 Mar|2 of 4|tasks overlap|1 Long (1 day), 4 Last (1 day)|Fiesta, Demo",
  ]
  expect not render(forecast, 1, "v").contains("OVERBOOKED")
}

test "tasks with one deadline go by their earliest start, and then in the project's order" {
  forecast = forecast_of("""
    - Report | work: 1d | after: Check, Budget, Draw
    - Check | work: 1d | owner: Ana | starts: 2027-03-02
    - Draw | work: 2d | owner: Ana
    - Budget | work: 2d | owner: Ana
    """)

  rows = table_rows(render(forecast, 0, "v"))
  expect rows[..3].map(row => "{row.cut('|').0}") == ["4 Budget", "3 Draw", "2 Check"]
}

test "an update's sheet has the done tasks last, and weeks of just the work that's left" {
  forecast = forecast_of("""
    status: 2027-03-10
    - Survey | work: 9d | owner: Ana | done: 2027-03-01 to 2027-03-09
    - Draw | work: 9d | owner: Ana | begun: 2027-03-02 | left: 4d
    """)

  rows = table_rows(render(forecast, 0, "v"))
  expect rows[..2].map(row => "{row.cut('|').0}") == ["2 Draw", "1 Survey"]
  expect rows[2..]
    == ["10 Mar – 14 Mar|3 of 3||2 Draw (3 days)|", "15 Mar – 21 Mar|1 of 5||2 Draw (1 day)|"]
}

expect render(forecast_of("- A | work: 1d"), 0, "v").contains("You have no tasks.")

test "a sheet has the model's deadlines, and marks just the overbooked weeks" (sample: Sample) {
  slow = Model(sample)
  forecast = forecast_from(slow.outline())
  for student, name in model.team {
    (above, some(below)) =
      render(forecast, student, "v").cut_text("<h2>Weeks</h2>") else panic("a sheet has its weeks")
    check_deadlines(slow, name, table_rows(unescaped(above)))

    loads = slow.loads(name)
    marks = below.split_text("<tr class=").list()[1..].map(row => between(row, "'", "'"))
    expect marks.map(mark => mark == "overbooked") == loads.map(load => load.excess() > 0)
    for at, row in table_rows(below) { check_week(slow, loads[at], row) }
  }
}

fn check_deadlines(slow: Model, name: Str, rows: [Text]) {
  timings = slow.timings()
  listed = rows.map(row => phrases.labeled(row.cut('|').0))
  expect listed.sorted() == slow.tasks().filter(at => slow.items[at].owners.has(name))
  expect listed.map(at => (slow.is_done(at), timings[at].latest.last)).is_sorted()
  expect rows == listed.map(at => {
    work = phrases.days(slow.items[at].work) + phrases.remark(slow, at, " (", ")")
    "{phrases.label(slow, at)}|{phrases.owners(slow, at)}|{work}|{phrases.timing_cells(timings[at])}"
  })
}

fn check_week(slow: Model, load: Load, row: Str) {
  [dates, booked, mark, tasks, notes] = row.split('|').list() else panic("a week has five cells")
  expect dates == phrases.short_dates(load.week)
  expect booked == "{load.booked.size} of {load.available}"
  expect mark == expected_warning(load)

  shares = Set.of(load.booked.map(((at, _)) => {
    "{phrases.label(slow, at)} ({phrases.days(load.booked.count(((other, _)) => other == at))})"
  }))

  expect tasks.split_text(", ").list().sorted().join(", ") == shares.keys().sorted().join(", ")

  week = load.week
  recesses = slow.recesses.filter(each => each.first <= week.last and week.first <= each.last)
  reviews = slow.reviews_by_day().filter(each => week.first <= each.day <= week.last)
  expect notes == (recesses.map(each => each.name) + reviews.map(each => each.title)).join(", ")
}

fn expected_warning(load: Load) -> Text {
  if load.excess() > 0 { return "OVERBOOKED by {phrases.days(load.excess())}" }
  busy_days = Set.of(load.booked.map(((_, day)) => day))
  if busy_days.size < load.booked.size { "tasks overlap" } else { "" }
}
