import server/scenarios
import ./main { check_printed }

test "the tasks before a wait that ends on a blocked day lead up to the chain" with scenarios {
  lines = """
    - Design | work: 10d | owner: Ana
    - Order | work: 1d | owner: Ana | after: Design
    - Clear the site | work: 2d | owner: José
    - Build | work: 3d | owner: José | after: Order + 4 days, Clear the site
    """
  stdout = """
    Footbridge
    Starts Mon 15 Mar 2027, earliest finish Wed 7 Apr 2027

    The chain that can't slip:
      4 Build  5 Apr – 7 Apr  can't slip

    Leading up to it:
      1 Design  15 Mar – 26 Mar  can slip 2 days
      2 Order   29 Mar           can slip 2 days

    The charts are in: charts

    """
  check_printed(lines, stdout)
}

test "every wait that ends in the exams leads up to the chain, and no other" with scenarios {
  lines = """
    exams: Midterms | on: 2027-03-22 to 2027-03-26
    - Footings | owner: Ana
      - Dig | work: 2d
      - Pour | work: 2d | after: Dig
    - Order steel | work: 1d | owner: José
    - Paint | work: 1d | owner: José | after: Order steel
    - Assemble | work: 2d | owner: José | after: Footings + 3 days, Order steel + 7 days, Paint + 2 days
    presentation: Demo | on: 2027-04-01 | after: Assemble
    """
  stdout = """
    Footbridge
    Starts Mon 15 Mar 2027, earliest finish Tue 30 Mar 2027

    The chain that can't slip:
      4 Assemble  29 Mar – 30 Mar  can't slip

    Leading up to it:
      1.1 Dig        15 Mar – 16 Mar  can slip 1 day
      2 Order steel  15 Mar           can slip 3 days
      1.2 Pour       17 Mar – 18 Mar  can slip 1 day

    Demo, Thu 1 Apr 2027: reachable, with 1 working day to spare.

    The charts are in: charts

    """
  check_printed(lines, stdout)
}

test "a done task leads up to the chain while its wait delays it" with scenarios {
  lines = """
    status: 2027-03-23
    - Design | work: 9d | owner: Ana | done: 2027-03-15 to 2027-03-19
    - Order steel | work: 1d | after: Design | done: 2027-03-20
    - Build | work: 3d | owner: José | after: Order steel + 10 days
    - Poster | work: 1d | after: Design
    presentation: Demo | on: 2027-04-06 | after: Build
    """
  stdout = """
    Footbridge
    Starts Mon 15 Mar 2027, earliest finish Fri 2 Apr 2027
    Status on Tue 23 Mar 2027: 2 done, 0 begun, 2 not begun

    The chain that can't slip:
      3 Build  31 Mar – 2 Apr  can't slip

    Leading up to it:
      2 Order steel  20 Mar  done

    Demo, Tue 6 Apr 2027: reachable, with 1 working day to spare.

    On nobody's sheet: 4 Poster

    The charts are in: charts

    """
  check_printed(lines, stdout)
}
