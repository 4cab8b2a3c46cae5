import server/scenarios { run_command, write_file }
import ./helpers { complaint }
import ./main { check_printed, check_refused, refusal, three_tasks, with_outline }
import ./model

test "an outline that can't be used is refused" with scenarios {
  with_outline("{three_tasks}\n- Paint | work: 1d | after: Biuld", () => {
    expect run_command("plan.txt") == refusal("plan.txt:7: no task is called 'Biuld'")
    expect run_command("other.txt") == refusal("other.txt: no such file or folder")
    write_file("plan.txt", "")
    expect run_command("plan.txt")
      == refusal("plan.txt: the outline needs a title, such as 'project: Fog collector'")
    write_file("plan.txt", "project: P\n- A | work: 1d")
    expect run_command("plan.txt")
      == refusal("plan.txt: the outline needs a first day, such as 'start: 2027-03-15'")
    write_file("plan.txt", "project: P\nstart: 9999-12-01\n- A | work: 99d")
    expect run_command("plan.txt")
      == refusal("plan.txt: the plan doesn't fit in the years 1 to 9999")
  })
}

test "a circle, or a name that would be split up, is refused, and nothing is written"
    with scenarios {
  check_refused(
    """
      - Build | owner: José
        - Weld | work: 3d | after: Paint
      - Paint | work: 1d | owner: Ana | after: Build
      """,
    "5: these tasks wait for each other: 'Weld' after 'Paint' after 'Weld'",
  )

  check_refused(
    """
      - Design | work: 2d
      - Test | work: 1d
      - Design, test | work: 9d
      - Report | work: 1d | after: Design, test
      """,
    "7: 'after:' would split up 'Design, test' from line 6, so give that an 'id:' without a comma or a plus",
  )
}

test "a forgotten bar is refused, and nothing is written" with scenarios {
  check_refused(
    """
      - Design | work: 5d | owner: Ana
      - Build after: Design
        - Weld | work: 3d | owner: José
      presentation: Demo | on: 2027-03-22 | after: Weld
      """,
    "5: put a '|' before 'after:', or reword 'Build after: Design'",
  )

  check_refused(
    """
      - Design | owner: Ana
        - Drawings | work: 2d
        - Survey (Owner : José) | work: 3d
      """,
    "6: put a '|' before 'owner:', or reword 'Survey (Owner : José)'",
  )

  check_refused(
    """
      - Design | work: 9d | owner: Ana

      # The first review
      presentation: Demo after: Design | on: 2027-03-22
      """,
    "7: put a '|' before 'after:', or reword 'Demo after: Design'",
  )
}

test "a name that only resembles a forgotten bar is accepted" with scenarios {
  lines = """
    - Landowner: permit | work: 2d | owner: Ana | id: permit
    - Cleanup after testing | work: 1d | owner: José | after: permit
    - Future work: ideas | work: 1d | owner: Ana | after: Cleanup after testing
    presentation: Meet the owner: demo | on: 2027-03-22 | after: permit
    """
  stdout = """
    Footbridge
    Starts Mon 15 Mar 2027, earliest finish Thu 18 Mar 2027

    The chain that can't slip:
      1 Landowner: permit      15 Mar – 16 Mar  can't slip
      2 Cleanup after testing  17 Mar           can't slip
      3 Future work: ideas     18 Mar           can't slip

    Meet the owner: demo, Mon 22 Mar 2027: reachable, with 3 working days to spare.

    The charts are in: charts

    """
  check_printed(lines, stdout)
}

test "only a task without subtasks has a duration" {
  expect complaint("- A").starts_with("1: 'A' needs subtasks or a duration")
  expect complaint("- A | work: 1d\n  - B | work: 1d").starts_with("1: 'A' spans its subtasks")
  expect complaint("").starts_with("0: the outline needs a task")
}

test "there's one status date, which isn't before the start" {
  expect complaint("- A | work: 1d\nstatus: 2027-03-01") == "accepted"
  expect complaint("- A | work: 1d\nstatus: 2027-02-28")
    == "2: the status date is before the project's start"
  expect complaint("status: 2027-03-02\nstatus: 2027-03-02") == "2: 'status:' is given twice"
}

test "exams or a holiday are refused at their line just when they end before the start" {
  last = each(-365, -2, -1, 0, 1, 8, 9, 365)
  dates = each("", "{model.date(last - 4)} to ") + "{model.date(last)}"
  status = each("", "status: 2027-03-10")
  found = complaint("""
    holiday: Fiesta | on: 2027-03-12
    - A | work: 1d
    {each("exams", "holiday")}: Away | on: {dates}
    {status}
    """)
  expect found == if last < 0 { "3: 'Away' ends before the project's start" } else { "accepted" }
}

test "exams with last year's date are refused, and nothing is written" with scenarios {
  lines = """
    exams: Midterms | on: 2026-03-22 to 2026-03-26
    presentation: Demo | on: 2027-03-29 | after: Build
    - Build | work: 10d | owner: Ana
    """
  check_refused(lines, "4: 'Midterms' ends before the project's start", team: "Ana")
}

test "a holiday that ends on the start is accepted, as are exams after the finish" with scenarios {
  lines = """
    holiday: Summer | on: 2026-12-20 to 2027-03-15
    exams: Finals | on: 2027-07-05 to 2027-07-09
    presentation: Demo | on: 2027-03-29 | after: Build
    - Build | work: 10d | owner: Ana | starts: 2027-03-15
    """
  stdout = """
    Footbridge
    Starts Mon 15 Mar 2027, earliest finish Mon 29 Mar 2027

    The chain that can't slip:
      1 Build  16 Mar – 29 Mar  1 day late

    Demo, Mon 29 Mar 2027: UNREACHABLE before Tue 30 Mar 2027, because of this chain:
      1 Build: 10 days, 16 Mar – 29 Mar

    The charts are in: charts

    """
  check_printed(lines, stdout, exit_code: 1, team: "Ana")
}

test "a date is set on a task, and not before the start even if it would have no effect" {
  rest = each("", "\nstatus: 2027-03-10", " | done: 2027-03-02\nstatus: 2027-03-10")
  expect complaint("- A | work: 1d | starts: 2027-03-01{rest}") == "accepted"
  expect complaint("- A | work: 1d | starts: 2027-02-28{rest}")
    == "1: 'A' is set for a date before the project's start"
  expect complaint("- S | starts: 2027-03-02\n  - A | work: 1d{rest}")
    == "1: 'S' spans its subtasks, so put 'starts:' on those instead"
}

test "a 'starts:' that can't be meant is refused, and nothing is written" with scenarios {
  check_refused(
    """
      - Survey | work: 3d | owner: Ana
      - Testing | owner: José | starts: 2027-03-29
        - Load test | work: 2d
      """,
    "5: 'Testing' spans its subtasks, so put 'starts:' on those instead",
  )

  check_refused(
    "- Survey | work: 3d | owner: Ana | starts: 2027-03-12",
    "4: 'Survey' is set for a date before the project's start",
  )

  check_refused(
    """
      - Survey | work: 3d | owner: Ana
      - Load test starts: 2027-03-29 | work: 2d | owner: José
      """,
    "5: put a '|' before 'starts:', or reword 'Load test starts: 2027-03-29'",
  )
}

test "progress is reported on a task, from the start until the day before the status date" {
  status = "status: 2027-03-10"
  expect complaint("- A | work: 1d | done: 2027-03-01 to 2027-03-09\n{status}") == "accepted"
  expect complaint("- A | work: 1d | done: 2027-03-02")
    == "1: 'A' reports progress, so the outline needs a 'status:' date"
  expect complaint("- A | done: 2027-03-02\n  - B | work: 1d\n{status}")
    == "1: 'A' spans its subtasks, so report their progress instead"
  expect complaint("- A | work: 1d | done: 2027-02-28 to 2027-03-02\n{status}")
    == "1: 'A' has a date before the project's start"
  expect complaint("- A | work: 1d | done: 2027-03-02 to 2027-03-10\n{status}")
    == "1: 'A' has a date that isn't before the status date, when work resumes"
  expect complaint("- A | work: 1d | done: 2027-03-03 to 2027-03-02\n{status}")
    == "1: '2027-03-03 to 2027-03-02' ends before it begins"
}

test "a begun task's date is checked as a done task's are" {
  status = "status: 2027-03-10"
  begun = "left: 1d | begun: 2027"
  expect complaint("- A | work: 1d | {begun}-{each("03-01", "03-09")}\n{status}") == "accepted"
  expect complaint("- A | work: 1d | {begun}-03-02").starts_with("1: 'A' reports progress")
  expect complaint("- A | {begun}-03-02\n  - B | work: 1d\n{status}").starts_with("1: 'A' spans")
  expect complaint("- A | work: 1d | {begun}-{each("02-28", "03-10")}\n{status}")
    .starts_with("1: 'A' has a date")
  expect complaint("""
    - A | work: 1d | {begun}-03-01
    - B | work: 1d | after: A | {begun}-03-09
    {status}
    """)
    == "2: 'B' is reported as starting before '1 A' was over"
}

test "a task can't be reported as starting before a prerequisite and its wait were over" {
  others = "- A | work: 1d | done: 2027-03-02\n- Open | work: 1d\nstatus: 2027-03-10"
  expect complaint("- B | work: 1d | after: A + 2d | done: 2027-03-05\n{others}") == "accepted"
  expect complaint("- B | work: 1d | after: A + 2d | done: 2027-03-04\n{others}")
    == "1: 'B' is reported as starting before '2 A' and its wait were over"
  expect complaint("- B | work: 1d | after: A | done: 2027-03-02\n{others}")
    == "1: 'B' is reported as starting before '2 A' was over"
  expect complaint("- S | after: A, Open\n  - B | work: 1d | done: 2027-03-09\n{others}")
    == "2: 'B' is reported as starting before '3 Open' was over"
}

test "of the tasks that are reported too soon, the first in the outline is named" {
  expect complaint("""
    - C | work: 1d | after: B | done: 2027-03-02
    - B | work: 1d | after: A | done: 2027-03-02
    - A | work: 1d
    status: 2027-03-10
    """)
    .starts_with("1: 'C' ")
}

test "progress that can't be true is refused, and nothing is written" with scenarios {
  check_refused(
    """
      status: 2027-03-24
      - Order steel | work: 1d | owner: Ana | done: 2027-03-15
      - Build | owner: José | after: Order steel + 7 days
        - Weld | work: 3d | begun: 2027-03-22 | left: 2d
      """,
    "7: 'Weld' is reported as starting before '1 Order steel' and its wait were over",
  )

  check_refused(
    """
      - Survey | work: 3d | owner: Ana | done: 2027-03-15 to 2027-03-17
      - Drawings | work: 5d | owner: Ana | after: Survey | done: 2027-03-18 to 2027-03-24
      status: 2027-03-24
      """,
    "5: 'Drawings' has a date that isn't before the status date, when work resumes",
  )
}

// One mistake for each check, with a part of its message, in the order that they're looked for.
const ranked_mistakes: [(Str, Str)] = [
  ("- A | work: soon", "expected whole days"),
  ("- B, C | work: 1d\n- D | work: 1d | after: B, C", "would split up"),
  ("holiday: Old | on: 2026-03-01", "ends before the project's start"),
  ("- E | work: 1d | starts: 2027-02-01 | done: 2027-02-01", "is set for a date before"),
  ("team: ana", "can't be told from"),
  ("- F | work: 1d | done: 2027-03-02 | starts: 2027-03-02\n  - G | work: 1d", "of its own"),
  ("- H | work: 1d | after: Nothing", "no task is called 'Nothing'"),
  ("- I | work: 1d | after: I", "wait for each other"),
  ("- J | work: 1d | owner: Nobody", "isn't on a 'team:' line"),
  ("- K | work: 1d\n- L | work: 1d | after: K | done: 2027-03-02", "is reported as starting"),
  ("presentation: P | on: 2027-04-01 | after: Nowhere", "no task is called 'Nowhere'"),
]

test "of two mistakes, the one that's looked for first is named, wherever its line is" {
  for at, (first, words) in ranked_mistakes {
    for (second, _) in ranked_mistakes[at + 1..] {
      for lines in ["{first}\n{second}", "{second}\n{first}"] {
        expect complaint("{lines}\n- Z | work: 1d\nstatus: 2027-03-10").contains(words)
      }
    }
  }
}

test "one task's dates are all checked before the next one's" {
  expect complaint("- A | work: 1d | done: 2027-03-02\n- B | work: 1d | starts: 2027-02-01")
    .starts_with("1: 'A' reports progress")
}

test "an outline with two mistakes gets one message" with scenarios {
  check_refused(
    """
      - Survey | work: 1d | after: Permits
      - Load test | work: 1d | starts: 2027-03-01
      """,
    "5: 'Load test' is set for a date before the project's start",
  )

  check_refused(
    """
      status: 2027-03-24
      - Testing | starts: 2027-03-16 | done: 2027-03-17
        - Load test | work: 2d | owner: José
      """,
    "5: 'Testing' spans its subtasks, so report their progress instead",
  )
}
