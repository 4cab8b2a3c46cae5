import ./helpers { during, on, schedule_of }

test "the shorter of two branches can start later" {
  plan = schedule_of("""
    - Survey | work: 2d
    - Long | work: 5d | after: Survey
    - Short | work: 1d | after: Survey
    - Report | work: 1d | after: Long, Short
    """)

  expect plan.earliest[1] == during("03-03", "03-09") and plan.latest[1] == plan.earliest[1]
  expect plan.earliest[2] == during("03-03", "03-03") and plan.latest[2] == during("03-09", "03-09")
  expect plan.finish == on("03-10")
}

test "a wait runs through exams, and work doesn't" {
  plan = schedule_of("""
    exams: Midterms | on: 2027-03-03 to 2027-03-09
    - Pour | work: 1d
    - Load | work: 1d | after: Pour + 9 days
    - Write | work: 3d
    """)

  expect plan.earliest[1] == during("03-11", "03-11")
  expect plan.earliest[2] == during("03-01", "03-10")
}

test "a presentation moves the latest days, and never the earliest" {
  plan = schedule_of("- Build | work: 5d\npresentation: Demo | on: 2027-03-03 | after: Build")
  expect plan.earliest == [during("03-01", "03-05")]
  expect plan.latest == [during("02-24", "03-02")]
}

test "a plan that outlasts the calendar is refused" {
  expect schedule_of(
    "- A | work: 1d\n- B | work: 1d | after: A + 3000000d"
  ) fails calendar.OutOfRange {}
}
