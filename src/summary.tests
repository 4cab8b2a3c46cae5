import ./helpers { between, forecast_from, table_rows }
import ./model { Model, Sample }
import ./phrases
import ./sheet

// Returns the rows that these tasks should have, by earliest start and then in the outline's order.
fn expected_rows(slow: Model, tasks: [Int]) -> List<Text> {
  timings = slow.timings()
  listed = slow.outline_order().filter(at => tasks.has(at))
  listed.sorted_by(at => timings[at].earliest.first).map(at => {
    days = phrases.short_dates(timings[at].earliest)
    "{phrases.label(slow, at)} {days} {phrases.slack(timings[at].slack)}"
  })
}

// Returns the rows under a heading, without their padding.
fn rows_under(printed: Str, heading: Str) -> List<Text> {
  between(printed, "\n\n{heading}\n", "\n\n").lines().map(line => line.words().list().join(" "))
}

test "the printed chain has the model's tasks, days and lateness, in order" (sample: Sample) {
  slow = Model(sample)
  timings = slow.timings()
  printed = render(forecast_from(slow.outline()))
  if slow.unfinished().is_empty() {
    expect printed.split_text("\n\n").get(1) == "All tasks are done."
  } else {
    expect rows_under(printed, "The chain that can't slip:")
      == expected_rows(slow, slow.tasks().filter(at => timings[at].cannot_slip()))
  }
}

test "the tasks that lead up to the chain are the model's, in order" (sample: Sample) {
  slow = Model(sample)
  printed = render(forecast_from(slow.outline()))
  expected = expected_rows(slow, slow.lead_up())
  if expected.is_empty() {
    expect not printed.contains("Leading up")
  } else {
    expect rows_under(printed, "Leading up to it:") == expected
  }
}

test "what holds up a printed task can be followed back to where work resumes" (sample: Sample) {
  slow = Model(sample)
  timings = slow.timings()
  rows = render(forecast_from(slow.outline())).lines().filter(line => {
    line.starts_with("  ")
      and (line.contains(" slip") or line.ends_with(" late") or line.ends_with(" done"))
  })

  listed = rows.map(row => phrases.labeled(row.trim().cut_text("  ").0))
  for task in listed {
    expect slow.ends_trail(task, timings) or slow.holders(task, timings).any(at => listed.has(at))
  }
}

test "unfinished tasks without an owner are printed last, in the outline's order" (sample: Sample) {
  slow = Model(sample)
  tasks = slow.outline_order().filter(at => slow.unfinished().has(at))
  labels = tasks.filter(at => slow.items[at].owners.is_empty()).map(at => phrases.label(slow, at))
  (_, listed) = render(forecast_from(slow.outline())).cut_text("\nOn nobody's sheet: ")
  if labels.is_empty() { expect listed is none } else { expect listed == labels.join(", ") }
}

test "each student's overbooked weeks are printed, and no others" (sample: Sample) {
  slow = Model(sample)
  var expected = List<Text>()
  for name in model.team {
    weeks = slow.loads(name).filter(load => load.excess() > 0)
    dates = weeks.map(load => phrases.short_dates(load.week))
    if not dates.is_empty() { expected.push("{name} is overbooked: {dates.join(", ")}") }
  }

  printed = render(forecast_from(slow.outline()))
  expect printed.lines().filter(line => line.contains("overbooked")).join("\n")
    == expected.join("\n")
}

test "each student's weeks are printed just as their sheet marks them" (sample: Sample) {
  forecast = forecast_from(Model(sample).outline())
  var expected = List<Text>()
  for student, name in model.team {
    weeks = table_rows(between(sheet.render(forecast, student, "v"), "<h2>Weeks", "</table>"))
    for (mark, words) in [
      ("|OVERBOOKED by ", "is overbooked"),
      ("|tasks overlap|", "has tasks that overlap"),
    ] {
      dates = weeks.filter(row => row.contains(mark)).map(row => "{row.cut('|').0}")
      if not dates.is_empty() { expected.push("{name} {words}: {dates.join(", ")}") }
    }
  }

  printed = render(forecast).lines().filter(line => model.team.any(name => line.starts_with(name)))
  expect printed.join("\n") == expected.join("\n")
}

test "the warnings begin with just the missed set dates, in the outline's order" (sample: Sample) {
  slow = Model(Sample { ..sample, has_set_dates: true })
  expected = slow.outline_order().filter_map(at => phrases.missed_date(slow, at))
  printed = render(forecast_from(slow.outline()))
  warnings = printed.split_text("\n\n").last() else panic("something is printed")
  expect printed.count("misses") == expected.size
  expect warnings.lines().first_items(expected.size).join("\n") == expected.join("\n")
}

test "setting the date on which a task would start anyway changes no days or line" (
  sample: Sample,
) {
  slow = Model(sample)
  before = forecast_from(slow.outline())
  var printed = render(before)

  // The dates are added one by one, until every task has one.
  var dated = copy slow
  for at, days in slow.worked_days() {
    first = days.first() else continue
    dated.items[at].starts = first

    // If that replaces a date that was missed, its warning goes.
    if phrases.missed_date(slow, at) is some(line) {
      printed = printed.replace("\n{line}", "").trim_suffix("\n")
    }

    after = forecast_from(dated.outline())
    expect after.plan.earliest == before.plan.earliest and after.plan.latest == before.plan.latest
    expect render(after) == printed
  }
}
