import ./helpers { between, schedule_from, table_rows }
import ./model { Model, Sample }
import ./phrases
import ./sheet

test "the printed chain has the model's tasks, days and lateness" (sample: Sample) {
  slow = Model(sample)
  timings = slow.timings()
  printed = render(schedule_from(slow.outline()))
  chain = between(printed, "The chain that can't slip:\n", "\n\n")
  expected = slow.tasks().filter(at => timings[at].slack <= 0).map(at => {
    days = phrases.short_dates(timings[at].earliest)
    "{phrases.label(slow, at)} {days} {phrases.slack(timings[at].slack)}"
  })

  expect chain.lines().map(line => line.words().list().join(" ")).sorted() == expected.sorted()
}

test "each student's overbooked weeks are printed, and no others" (sample: Sample) {
  slow = Model(sample)
  var expected = List<Text>()
  for name in model.team {
    weeks = slow.loads(name).filter(load => load.excess() > 0)
    dates = weeks.map(load => phrases.short_dates(load.week))
    if not dates.is_empty() { expected.push("{name} is overbooked: {dates.join(", ")}") }
  }

  printed = render(schedule_from(slow.outline()))
  expect printed.lines().filter(line => line.contains("overbooked")).join("\n")
    == expected.join("\n")
}

test "each student's weeks are printed just as their sheet marks them" (sample: Sample) {
  plan = schedule_from(Model(sample).outline())
  var expected = List<Text>()
  for student, name in model.team {
    weeks = table_rows(between(sheet.render(plan, student, "v"), "<h2>Weeks", "</table>"))
    for (mark, words) in [
      ("|OVERBOOKED by ", "is overbooked"),
      ("|tasks overlap|", "has tasks that overlap"),
    ] {
      dates = weeks.filter(row => row.contains(mark)).map(row => "{row.cut('|').0}")
      if not dates.is_empty() { expected.push("{name} {words}: {dates.join(", ")}") }
    }
  }

  printed = render(plan).lines().filter(line => model.team.any(name => line.starts_with(name)))
  expect printed.join("\n") == expected.join("\n")
}
