import server/scenarios
import ./helpers { forecast_of, on, schedule_from, schedule_of }
import ./main { check_printed }
import ./model { Model, Sample }

fn verdict_on(date: Str) -> Verdict {
  plan = schedule_of("""
    - Order | work: 1d
    - Draw | work: 4d
    - Build | work: 2d | after: Draw, Order + 7 days
    presentation: Demo | on: 2027-{date} | after: Draw, Build
    """)
  verdict(plan, plan.project.presentations[0])
}

test "the work has to be over the day before" {
  expect verdict_on("03-16") == :reachable(3)
  expect verdict_on("03-11") == :reachable(0)
  expect verdict_on("03-10") is :unreachable(_)
}

test "a free day after a wait is not a day to spare" {
  plan = schedule_of("""
    - Pour | work: 5d
    - Write | work: 20d
    presentation: Demo | on: 2027-03-09 | after: Pour + 2 days
    """)

  expect verdict(plan, plan.project.presentations[0]) == :reachable(0)
  expect plan.slack[0] == 0
}

test "there are no days to spare if losing one would miss the presentation" {
  // The wait runs through the exams. One more day of pouring would make it begin after them.
  work = each(5, 6)
  plan = schedule_of("""
    exams: Midterms | on: 2027-03-08 to 2027-03-12
    - Pour | work: {work}d
    - Load | work: 1d | after: Pour + 9 days
    presentation: Demo | on: 2027-03-24 | after: Load
    """)

  found = verdict(plan, plan.project.presentations[0])
  expect if work == 5 { found == :reachable(0) } else { found is :unreachable(_) }
}

test "a task that follows a presentation's work takes none of its days to spare" {
  plan = schedule_of("""
    holiday: Term is over | on: 2027-04-01 to 9999-12-26
    - Slides | work: 1d
    - Report | work: 20d | after: Slides
    presentation: Demo | on: 2027-03-29 | after: Slides
    """)

  expect verdict(plan, plan.project.presentations[0]) == :reachable(19)
}

test "a holiday until the calendar ends takes no days to spare" with scenarios {
  lines = """
    holiday: Term is over | on: 2027-05-01 to 9999-12-26
    presentation: Demo | on: 2027-04-12 | after: Slides
    - Slides | work: 1d | owner: Ana
    - Build | work: 10d | owner: José
    - Report | work: 22d | owner: José | after: Build
    """
  stdout = """
    Footbridge
    Starts Mon 15 Mar 2027, earliest finish Tue 27 Apr 2027

    The chain that can't slip:
      2 Build   15 Mar – 26 Mar  can't slip
      3 Report  29 Mar – 27 Apr  can't slip

    Demo, Mon 12 Apr 2027: reachable, with 19 working days to spare.

    The charts are in: charts

    """
  check_printed(lines, stdout)
}

test "the chain follows the wait, and not the prerequisite that ends last" {
  :unreachable(miss) = verdict_on(each("03-10", "01-01")) else panic("it's too soon")
  expect miss.ready == on("03-11")
  expect miss.chain.map(link => "{link.from}+{link.wait}") == ["0+7", "2+0"]
}

test "of two chains that miss a presentation, the one that ends last is blamed" with scenarios {
  lines = """
    presentation: Final | on: 2027-04-05 | after: Frame, Wiring
    presentation: Demo | on: 2027-03-22 | after: Wiring, Frame
    - Wiring | work: 7d | owner: José
    - Cut | work: 3d | owner: Ana
    - Frame | work: 5d | owner: Ana | after: Cut
    """
  stdout = """
    Footbridge
    Starts Mon 15 Mar 2027, earliest finish Wed 24 Mar 2027

    The chain that can't slip:
      1 Wiring  15 Mar – 23 Mar  2 days late
      2 Cut     15 Mar – 17 Mar  3 days late
      3 Frame   18 Mar – 24 Mar  3 days late

    Demo, Mon 22 Mar 2027: UNREACHABLE before Thu 25 Mar 2027, because of this chain:
      2 Cut: 3 days, 15 Mar – 17 Mar
      3 Frame: 5 days, 18 Mar – 24 Mar
    Final, Mon 5 Apr 2027: reachable, with 7 working days to spare.

    The charts are in: charts

    """
  check_printed(lines, stdout, exit_code: 1)
}

test "the chain goes back past a set date, unless that puts its task off" {
  // Without a date, Load is ready on Saturday the 6th, and starts on Monday the 8th.
  day = each(1..=9)
  plan = schedule_of("""
    - Pour | work: 5d
    - Load | work: 1d | after: Pour | starts: 2027-03-0{day}
    presentation: Demo | on: 2027-03-08 | after: Load
    """)

  :unreachable(miss) = verdict(plan, plan.project.presentations[0]) else panic("it's too soon")
  expect miss.chain.map(link => "{link.from}").join(" ") == if day == 9 { "1" } else { "0 1" }
}

test "the verdict is the model's, and every task to blame is late or done" (sample: Sample) {
  slow = Model(sample)
  plan = schedule_from(slow.outline())
  worked = slow.worked_days()

  // If a review is only missed for the wait after a done task, no task is late.
  expect plan.slack.any(slack => slack is some(days) and days < 0) == slow.reviews.any(review => {
    slow.misses(review) and slow.not_ready_for(review).any(at => not slow.is_done(at))
  })

  for at, review in slow.reviews_by_day() {
    found = verdict(plan, plan.project.presentations[at])
    expect (found is :unreachable(_)) == slow.misses(review)
    if found is :unreachable(miss) {
      expect miss.chain.all(link => plan.task_timing(link.from).standing() is :late | :done)
    }

    if review.ready_day(worked) is some(ready)
        and ready <= review.day
        and not slow.is_past(review) {
      expect found
        == if slow.spare_days(review) is some(spare) { :reachable(spare) } else { :all_done }
    }
  }
}

test "any task can lose a presentation's days to spare, and some task no more" (sample: Sample) {
  slow = Model(sample)
  plan = schedule_from(slow.outline())
  for at, review in slow.reviews_by_day() {
    :reachable(spare) = verdict(plan, plan.project.presentations[at]) else continue
    expect slow.tasks().all(task => review.is_made(slow.worked_days(task, spare)))
    expect slow.tasks().any(task => not review.is_made(slow.worked_days(task, spare + 1)))
  }
}

test "no verdict changes if there's no working day after the finish" (sample: Sample) {
  slow = Model { ..Model(sample), reviews: [] }
  over = model.date(model.finish_of(slow.worked_days()) + 1)
  demos = slow.tasks().map(at => "presentation: Demo | on: {over} | after: T{at}")
  lines = "{slow.outline()}\n{demos.join("\n")}"
  plan = schedule_from(lines)
  cut_short = schedule_from("{lines}\nholiday: Over | on: {over} to 9999-12-26")
  for event in plan.project.presentations {
    expect verdict(cut_short, event) == verdict(plan, event)
  }
}

test "a presentation is a deadline on the status date, and no longer on the day after" {
  lines = "- A | work: 2d\npresentation: Demo | on: 2027-03-03 | after: A\nstatus: 2027-03-0"
  expect forecast_of("{lines}3").is_any_unreachable()

  plan = schedule_of("{lines}4")
  expect verdict(plan, plan.project.presentations[0]) == :past([0])
  expect not forecast_of("{lines}4").is_any_unreachable() and plan.latest == plan.earliest
}

test "the wait after a done task can miss a presentation, though no task is late" {
  plan = schedule_of("""
    status: 2027-03-04
    - Dig | work: 1d | done: 2027-03-01
    - Pour | work: 1d | after: Dig | done: 2027-03-02
    presentation: Too soon | on: 2027-03-09 | after: Pour + 7 days
    presentation: In time | on: 2027-03-10 | after: Pour + 7 days
    """)

  :unreachable(miss) = verdict(plan, plan.project.presentations[0]) else panic("it's too soon")
  expect miss.ready == on("03-10") and miss.chain.map(link => link.from) == [1]
  expect verdict(plan, plan.project.presentations[1]) == :all_done
}
