import server/scenarios
import ./main { check_printed }

test "a begun task is planned from the status date, as are those that aren't begun" with scenarios {
  lines = """
    status: 2027-03-24
    - Survey | work: 3d | owner: Ana | done: 2027-03-15 to 2027-03-18
    - Drawings | work: 5d | owner: Ana | after: Survey | begun: 2027-03-19 | left: 4 days
    - Permits | work: 4d | owner: José
    - Build | work: 3d | owner: José | after: Drawings, Permits
    presentation: Demo | on: 2027-04-06 | after: Build
    """
  stdout = """
    Footbridge
    Starts Mon 15 Mar 2027, earliest finish Thu 1 Apr 2027
    Status on Wed 24 Mar 2027: 1 done, 1 begun, 2 not begun

    The chain that can't slip:
      2 Drawings  19 Mar – 29 Mar  can't slip
      3 Permits   24 Mar – 29 Mar  can't slip
      4 Build     30 Mar – 1 Apr   can't slip

    Demo, Tue 6 Apr 2027: reachable, with 2 working days to spare.

    The charts are in: charts

    """
  check_printed(lines, stdout)
}

test "a chain to blame goes back no further than a task that's done or begun" with scenarios {
  lines = """
    status: 2027-03-24
    holiday: Semana Santa | on: 2027-03-25 to 2027-03-26
    - Survey | work: 3d | owner: Ana | done: 2027-03-15 to 2027-03-18
    - Drawings | work: 5d | owner: Ana | after: Survey | begun: 2027-03-19 | left: 4d
    - Budget | work: 1d | owner: Ana | after: Drawings
    - Pour | work: 1d | owner: José | after: Survey | done: 2027-03-22
    - Load test | work: 2d | owner: José | after: Pour + 7 days
    presentation: Site visit | on: 2027-03-31 | after: Load test
    presentation: Design review | on: 2027-04-01 | after: Budget
    """
  stdout = """
    Footbridge
    Starts Mon 15 Mar 2027, earliest finish Thu 1 Apr 2027
    Status on Wed 24 Mar 2027: 2 done, 1 begun, 2 not begun

    The chain that can't slip:
      2 Drawings   19 Mar – 31 Mar  1 day late
      5 Load test  30 Mar – 31 Mar  1 day late
      3 Budget     1 Apr            1 day late

    Leading up to it:
      4 Pour  22 Mar  done

    Site visit, Wed 31 Mar 2027: UNREACHABLE before Thu 1 Apr 2027, because of this chain:
      4 Pour: done, 22 Mar, then a wait of 7 days
      5 Load test: 2 days, 30 Mar – 31 Mar
    Design review, Thu 1 Apr 2027: UNREACHABLE before Fri 2 Apr 2027, because of this chain:
      2 Drawings: 4 days left, 19 Mar – 31 Mar
      3 Budget: 1 day, 1 Apr

    The charts are in: charts

    """
  check_printed(lines, stdout, exit_code: 1)
}

test "a presentation that's past is no deadline, and says what it went without" with scenarios {
  lines = """
    status: 2027-03-24
    - Survey | work: 2d | owner: Ana | done: 2027-03-15 to 2027-03-16
    - Design | after: Survey
      - Drawings | work: 2d | owner: Ana | begun: 2027-03-17 | left: 2d
      - Budget | work: 1d | owner: José | done: 2027-03-18 to 2027-03-22
      - Sketch | work: 1d | owner: José | done: 2027-03-17
    - Build | work: 5d | owner: José
    presentation: Kickoff | on: 2027-03-15
    presentation: Site report | on: 2027-03-17 | after: Survey
    presentation: Design review | on: 2027-03-22 | after: Design
    presentation: Cost review | on: 2027-03-24 | after: Budget
    """
  stdout = """
    Footbridge
    Starts Mon 15 Mar 2027, earliest finish Tue 30 Mar 2027
    Status on Wed 24 Mar 2027: 3 done, 1 begun, 1 not begun

    The chain that can't slip:
      3 Build  24 Mar – 30 Mar  can't slip

    Kickoff, Mon 15 Mar 2027: no task is listed for it.
    Site report, Wed 17 Mar 2027: past, with its work ready.
    Design review, Mon 22 Mar 2027: past, without 2.1 Drawings, 2.2 Budget.
    Cost review, Wed 24 Mar 2027: reachable, with all its work done.

    The charts are in: charts

    """
  check_printed(lines, stdout)
}

test "only the work that's left can overbook a student" with scenarios {
  lines = """
    status: 2027-03-25
    - Survey | work: 5d | owner: Ana, José | done: 2027-03-15 to 2027-03-23
    - Permits | work: 5d | owner: Ana, José | done: 2027-03-15 to 2027-03-24
    - Budget | work: 1d | owner: Ana
    - Drawings | work: 4d | owner: Ana | begun: 2027-03-16 | left: 2d
    - Soil test | work: 6d | owner: José | begun: 2027-03-22 | left: 2d
    - Report | work: 1d | owner: José | after: Drawings, Soil test, Permits
    """
  stdout = """
    Footbridge
    Starts Mon 15 Mar 2027, earliest finish Mon 29 Mar 2027
    Status on Thu 25 Mar 2027: 2 done, 2 begun, 2 not begun

    The chain that can't slip:
      4 Drawings   16 Mar – 26 Mar  can't slip
      5 Soil test  22 Mar – 26 Mar  can't slip
      6 Report     29 Mar           can't slip

    Ana is overbooked: 25 Mar – 28 Mar

    The charts are in: charts

    """
  check_printed(lines, stdout)
}

test "there's no chain once all tasks are done" with scenarios {
  lines = """
    status: 2027-03-27
    - Design | work: 5d | owner: Ana | done: 2027-03-16 to 2027-03-18
    - Build | work: 3d | after: Design + 2 days | done: 2027-03-21 to 2027-03-26
    presentation: Demo | on: 2027-03-29 | after: Build
    """
  stdout = """
    Footbridge
    Starts Mon 15 Mar 2027, earliest finish Fri 26 Mar 2027
    Status on Sat 27 Mar 2027: 2 done, 0 begun, 0 not begun

    All tasks are done.

    Demo, Mon 29 Mar 2027: reachable, with all its work done.

    The charts are in: charts

    """
  check_printed(lines, stdout)
}
