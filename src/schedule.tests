import ./helpers { during, on, schedule_from, schedule_of }
import ./model { Model, Sample, last_of, model_day, number_in }

test "the shorter of two branches can start later" {
  plan = schedule_of("""
    - Survey | work: 2d
    - Long | work: 5d | after: Survey
    - Short | work: 1d | after: Survey
    - Report | work: 1d | after: Long, Short
    """)

  expect plan.earliest[1] == during("03-03", "03-09") and plan.latest[1] == plan.earliest[1]
  expect plan.earliest[2] == during("03-03", "03-03") and plan.latest[2] == during("03-09", "03-09")
  expect plan.finish == on("03-10")
}

test "a wait runs through exams, and work doesn't" {
  plan = schedule_of("""
    exams: Midterms | on: 2027-03-03 to 2027-03-09
    - Pour | work: 1d
    - Load | work: 1d | after: Pour + 9 days
    - Write | work: 3d
    """)

  expect plan.earliest[1] == during("03-11", "03-11")
  expect plan.earliest[2] == during("03-01", "03-10")
}

test "a presentation moves the latest days, and never the earliest" {
  plan = schedule_of("- Build | work: 5d\npresentation: Demo | on: 2027-03-03 | after: Build")
  expect plan.earliest == [during("03-01", "03-05")]
  expect plan.latest == [during("02-24", "03-02")]
}

test "a plan that outlasts the calendar is refused" {
  expect schedule_of(
    "- A | work: 1d\n- B | work: 1d | after: A + 3000000d"
  ) fails calendar.OutOfRange {}
}

test "every task and summary has the model's days" (sample: Sample) {
  slow = Model(sample)
  plan = schedule_from(slow.outline())
  worked = slow.worked_days()
  for row in plan.project.rows {
    days = slow.items[number_in(row.title)].tasks.flat_map(task => worked[task])
    span = plan.row_timing(row).earliest
    expect days.min() == model_day(span.first) and days.max() == model_day(span.last)
  }
}

test "a task can slip by its slack without harm, and not a day more" (sample: Sample) {
  // A review that's missed anyway would hide any harm, so it's called off.
  var on_time = Model(sample)
  worked = on_time.worked_days()
  on_time.reviews.retain(review => review.is_made(worked))

  plan = schedule_from(on_time.outline())
  expect not plan.critical_chain().is_empty()
  for at, task in plan.project.tasks {
    number = number_in(task.title)
    expect is_harmless(on_time, number, plan.slack[at])
    expect not is_harmless(on_time, number, plan.slack[at] + 1)
    expect plan.critical_chain().has(at) == not is_harmless(on_time, number, 1)

    days = on_time.worked_days(number, plan.slack[at])[number]
    expect days.min() == model_day(plan.latest[at].first)
    expect days.max() == model_day(plan.latest[at].last)
  }
}

fn is_harmless(slow: Model, idler: Int, idle: Int) -> Bool {
  slipped = slow.worked_days(idler, idle)
  slow.reviews.all(review => review.is_made(slipped))
    and model.finish_of(slipped) == model.finish_of(slow.worked_days())
}
