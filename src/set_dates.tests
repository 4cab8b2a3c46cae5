import server/scenarios { CommandResult, read_file, run_command }
import ./main { check_printed, with_outline }

test "a task starts on its set date, and nothing before it leads up to the chain" with scenarios {
  lines = """
    - Survey | work: 3d | owner: Ana
    - Load test | work: 2d | owner: José | after: Survey | starts: 2027-03-29
    - Report | work: 2d | owner: Ana | after: Load test
    presentation: Demo | on: 2027-04-06 | after: Report
    """
  stdout = """
    Footbridge
    Starts Mon 15 Mar 2027, earliest finish Thu 1 Apr 2027

    The chain that can't slip:
      2 Load test  29 Mar – 30 Mar  can't slip
      3 Report     31 Mar – 1 Apr   can't slip

    Demo, Tue 6 Apr 2027: reachable, with 2 working days to spare.

    The charts are in: charts

    """
  check_printed(lines, stdout)
}

test "a set date moves a task out of an overbooked week, or into an overlap" with scenarios {
  lines = """
    - Drawings | work: 5d | owner: Ana
    - Budget | work: 3d | owner: Ana | starts: 2027-03-23
    - Build | work: 8d | owner: José | after: Drawings
    - Poster | work: 1d | owner: José | starts: 2027-03-30
    presentation: Cost review | on: 2027-03-30 | after: Budget
    """
  stdout = """
    Footbridge
    Starts Mon 15 Mar 2027, earliest finish Wed 31 Mar 2027

    The chain that can't slip:
      1 Drawings  15 Mar – 19 Mar  can't slip
      3 Build     22 Mar – 31 Mar  can't slip

    Cost review, Tue 30 Mar 2027: reachable, with 2 working days to spare.

    José has tasks that overlap: 29 Mar – 4 Apr

    The charts are in: charts

    """
  check_printed(lines, stdout)
}

test "a chain to blame begins at a task that its set date puts off, and says so" with scenarios {
  lines = """
    holiday: Semana Santa | on: 2027-03-25 to 2027-03-26
    - Survey | work: 3d | owner: Ana
    - Load test | work: 2d | owner: José | after: Survey | starts: 2027-03-25
    - Report | work: 2d | owner: Ana | after: Load test + 3 days
    presentation: Demo | on: 2027-04-06 | after: Report
    """
  stdout = """
    Footbridge
    Starts Mon 15 Mar 2027, earliest finish Tue 6 Apr 2027

    The chain that can't slip:
      2 Load test  29 Mar – 30 Mar  1 day late
      3 Report     5 Apr – 6 Apr    1 day late

    Demo, Tue 6 Apr 2027: UNREACHABLE before Wed 7 Apr 2027, because of this chain:
      2 Load test: 2 days, 29 Mar – 30 Mar, from its set date, then a wait of 3 days
      3 Report: 2 days, 5 Apr – 6 Apr

    The charts are in: charts

    """
  check_printed(lines, stdout, exit_code: 1)
}

test "the dates on which tasks would start anyway aren't blamed" with scenarios {
  lines = """
    - Survey | work: 3d | owner: Ana | starts: 2027-03-15
    - Load test | work: 2d | owner: José | after: Survey | starts: 2027-03-18
    presentation: Demo | on: 2027-03-19 | after: Load test
    """
  stdout = """
    Footbridge
    Starts Mon 15 Mar 2027, earliest finish Fri 19 Mar 2027

    The chain that can't slip:
      1 Survey     15 Mar – 17 Mar  1 day late
      2 Load test  18 Mar – 19 Mar  1 day late

    Demo, Fri 19 Mar 2027: UNREACHABLE before Sat 20 Mar 2027, because of this chain:
      1 Survey: 3 days, 15 Mar – 17 Mar
      2 Load test: 2 days, 18 Mar – 19 Mar

    The charts are in: charts

    """
  check_printed(lines, stdout, exit_code: 1)
}

test "a missed set date comes first among the warnings, and is in the charts" with scenarios {
  lines = """
    - Survey | work: 12d | owner: Ana
    - Load test | work: 2d | owner: José | after: Survey | starts: 2027-03-29
    - Permits | work: 5d | owner: Ana
    - Budget | work: 1d | owner: José | after: Permits | starts: 2027-03-20
    - Order steel | work: 1d | after: Permits + 3 days | starts: 2027-03-20
    presentation: Demo | on: 2027-04-06 | after: Load test
    """
  stdout = """
    Footbridge
    Starts Mon 15 Mar 2027, earliest finish Thu 1 Apr 2027

    The chain that can't slip:
      1 Survey     15 Mar – 30 Mar  can't slip
      2 Load test  31 Mar – 1 Apr   can't slip

    Demo, Tue 6 Apr 2027: reachable, with 2 working days to spare.

    2 Load test misses its set date: set for 29 Mar, starts 31 Mar
    5 Order steel misses its set date: set for 20 Mar, starts 23 Mar
    Ana is overbooked: 15 Mar – 21 Mar
    On nobody's sheet: 5 Order steel

    The charts are in: charts

    """
  with_outline(lines, () => {
    expect run_command("plan.txt") == CommandResult { stdout }

    for name in ["timeline.svg", "dependencies.svg", "breakdown.html", "student-jose.html"] {
      expect read_file("charts/{name}") is some(chart) and chart.contains("set for 29 Mar, MISSED")
    }
  })
}

test "an update ignores the set date of a task that has started, but not one that's gone by"
    with scenarios {
  lines = """
    status: 2027-03-24
    - Survey | work: 3d | owner: Ana | starts: 2027-03-22 | done: 2027-03-15 to 2027-03-18
    - Drawings | work: 5d | owner: Ana | starts: 2027-03-29 | begun: 2027-03-19 | left: 4d
    - Permits | work: 4d | owner: José | starts: 2027-03-17
    - Pour | work: 1d | owner: José | after: Survey | starts: 2027-03-31
    - Load test | work: 1d | owner: José | after: Pour + 2 days
    presentation: Design review | on: 2027-03-30 | after: Drawings, Permits
    """
  stdout = """
    Footbridge
    Starts Mon 15 Mar 2027, earliest finish Mon 5 Apr 2027
    Status on Wed 24 Mar 2027: 1 done, 1 begun, 3 not begun

    The chain that can't slip:
      2 Drawings   19 Mar – 29 Mar  can't slip
      3 Permits    24 Mar – 29 Mar  can't slip
      5 Load test  5 Apr            can't slip

    Leading up to it:
      4 Pour  31 Mar  can slip 2 days

    Design review, Tue 30 Mar 2027: reachable, with 0 working days to spare.

    3 Permits misses its set date: set for 17 Mar, starts 24 Mar

    The charts are in: charts

    """
  check_printed(lines, stdout)
}

test "a date before the status date is missed if a working day has gone by" with scenarios {
  lines = """
    status: 2027-03-29
    - Survey | work: 3d | owner: Ana | starts: 2027-03-15 | done: 2027-03-16 to 2027-03-18
    - Drawings | work: 5d | owner: Ana | starts: 2027-03-19 | begun: 2027-03-23 | left: 2d
    - Load test | work: 2d | owner: José | after: Drawings | starts: 2027-03-26
    - Budget | work: 1d | owner: José | starts: 2027-03-27
    presentation: Demo | on: 2027-04-01 | after: Load test
    """
  stdout = """
    Footbridge
    Starts Mon 15 Mar 2027, earliest finish Thu 1 Apr 2027
    Status on Mon 29 Mar 2027: 1 done, 1 begun, 2 not begun

    The chain that can't slip:
      2 Drawings   23 Mar – 30 Mar  1 day late
      3 Load test  31 Mar – 1 Apr   1 day late

    Demo, Thu 1 Apr 2027: UNREACHABLE before Fri 2 Apr 2027, because of this chain:
      2 Drawings: 2 days left, 23 Mar – 30 Mar
      3 Load test: 2 days, 31 Mar – 1 Apr

    3 Load test misses its set date: set for 26 Mar, starts 31 Mar

    The charts are in: charts

    """
  check_printed(lines, stdout, exit_code: 1)
}
