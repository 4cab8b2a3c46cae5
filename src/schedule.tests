import ./helpers { during, on, schedule_from, schedule_of }
import ./model { Model, Sample, last_of, model_day, number_in }

test "the shorter of two branches can start later" {
  plan = schedule_of("""
    - Survey | work: 2d
    - Long | work: 5d | after: Survey
    - Short | work: 1d | after: Survey
    - Report | work: 1d | after: Long, Short
    """)

  expect plan.earliest[1] == during("03-03", "03-09") and plan.latest[1] == plan.earliest[1]
  expect plan.earliest[2] == during("03-03", "03-03") and plan.latest[2] == during("03-09", "03-09")
  expect plan.finish == on("03-10")
}

test "a wait runs through exams, and work doesn't" {
  plan = schedule_of("""
    exams: Midterms | on: 2027-03-03 to 2027-03-09
    - Pour | work: 1d
    - Load | work: 1d | after: Pour + 9 days
    - Write | work: 3d
    """)

  expect plan.earliest[1] == during("03-11", "03-11")
  expect plan.earliest[2] == during("03-01", "03-10")
}

test "a presentation moves the latest days, and never the earliest" {
  plan = schedule_of("- Build | work: 5d\npresentation: Demo | on: 2027-03-03 | after: Build")
  expect plan.earliest == [during("03-01", "03-05")]
  expect plan.latest == [during("02-24", "03-02")]
}

test "a plan that outlasts the calendar is refused" {
  expect schedule_of(
    "- A | work: 1d\n- B | work: 1d | after: A + 3000000d"
  ) fails calendar.OutOfRange {}
}

test "each chain that misses a presentation is late by its own working days" {
  plan = schedule_of("""
    exams: Midterms | on: 2027-03-08 to 2027-03-12
    - Build
      - Long | work: 7d
      - Medium | work: 5d
      - Exact | work: 4d
      - Short | work: 1d
    presentation: Demo | on: 2027-03-05 | after: Build
    """)

  expect plan.project.rows.map(row => plan.row_timing(row).slack) == [-3, -3, -1, 0, 3]
  expect plan.critical_chain().map(at => plan.project.tasks[at].title)
    == ["Long", "Medium", "Exact"]
}

fn ends(span: Span) -> model.Ends {
  model.Ends { first: model_day(span.first), last: model_day(span.last) }
}

test "every task and summary has the model's days and slack, even if it's late" (sample: Sample) {
  slow = Model(sample)
  plan = schedule_from(slow.outline())
  timings = slow.timings()
  for row in plan.project.rows {
    found = plan.row_timing(row)
    expect timings[number_in(row.title)] == model.Timing {
      earliest: ends(found.earliest),
      latest: ends(found.latest),
      slack: found.slack,
    }
  }

  chain = plan.critical_chain().map(at => number_in(plan.project.tasks[at].title))
  expect chain.sorted() == slow.tasks().filter(at => timings[at].cannot_slip())
  expect chain.map(at => timings[at].earliest.first).is_sorted()
}

test "a task can slip by its slack without harm, and not a day more" (sample: Sample) {
  // A review that's missed anyway would hide any harm, so it's called off.
  slow = Model(sample)
  on_time = Model { ..slow, reviews: slow.reviews.filter(review => not slow.misses(review)) }

  plan = schedule_from(on_time.outline())
  expect plan.critical_chain().is_empty() == slow.unfinished().is_empty()
  for at, task in plan.project.tasks {
    number = number_in(task.title)
    slack = plan.slack[at] else continue
    expect is_harmless(on_time, number, slack)
    expect not is_harmless(on_time, number, slack + 1)
    expect plan.critical_chain().has(at) == not is_harmless(on_time, number, 1)

    days = on_time.worked_days(number, slack)[number].filter(day => day >= slow.resumes())
    expect days.min() == model_day(plan.latest[at].first)
    expect days.max() == model_day(plan.latest[at].last)
  }
}

fn is_harmless(slow: Model, idler: Int, idle: Int) -> Bool {
  slipped = slow.worked_days(idler, idle)
  slow.reviews.all(review => slow.is_past(review) or review.is_made(slipped))
    and model.finish_of(slipped) == model.finish_of(slow.worked_days())
}

test "work resumes on the first working day from the status date" {
  plan = schedule_of("status: 2027-03-{each("06", "07", "08")}\n- A | work: 2d")
  expect plan.earliest == [during("03-08", "03-09")]
}

test "a begun task keeps its date, and has the latest days and slack of the days left" {
  plan = schedule_of("""
    status: 2027-03-13
    - Draw | work: 1d | begun: 2027-03-07 | left: 2d
    - Write | work: 5d
    """)

  expect plan.task_timing(0)
    == Timing { earliest: during("03-07", "03-16"), latest: during("03-18", "03-19"), slack: 3 }
}

test "reporting progress that went as planned moves no task's earliest days" (sample: Sample) {
  planned = Model(Sample { ..sample, is_update: false })
  before = schedule_from(planned.outline())
  for status in planned.start..=model_day(before.finish) + 1 {
    after = schedule_from(planned.reported_as_planned(status).outline())
    expect after.earliest == before.earliest
  }
}

test "a task starts on the first working day from its set date, and what waits for it follows" {
  plan = schedule_of("""
    - Survey | work: 1d
    - Load | work: 2d | after: Survey | starts: 2027-03-{each("06", "07", "08")}
    - Report | work: 1d | after: Load
    """)

  expect plan.earliest[1..] == [during("03-08", "03-09"), during("03-10", "03-10")]
  expect plan.slack == [4, 0, 0]
}

test "a set date never starts a task before its prerequisites and their waits are over" {
  plan = schedule_of("""
    - Pour | work: 2d
    - Load | work: 1d | after: Pour + 2 days | starts: 2027-03-0{each(1..=5)}
    """)

  expect plan.earliest[1] == during("03-05", "03-05")
}

test "a task that's set for the calendar's last days has to fit in them" {
  expect schedule_of("- A | work: 1d | starts: 9999-12-24").finish == calendar.last_day - 2
  expect schedule_of("- A | work: 2d | starts: 9999-12-24") fails calendar.OutOfRange {}
}
