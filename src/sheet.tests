import ./helpers { schedule_of, table_rows }

test "a sheet has its student's deadlines in order, and marks their weeks" {
  plan = schedule_of("""
    holiday: Fiesta | on: 2027-03-12
    presentation: Demo | on: 2027-03-11
    - Long | work: 6d | owner: Ana
    - Urgent | work: 2d | owner: Ana
    - Other | work: 3d | owner: José | after: Urgent
    - Last | work: 1d | owner: Ana | after: Other
    """)

  rows = table_rows(render(plan, 0, "v"))
  expect rows[..3].map(row => "{row.cut('|').0}") == ["2 Urgent", "1 Long", "4 Last"]
  expect rows[3..] == [
    "1 Mar – 7 Mar|7 of 5|OVERBOOKED by 2 days|1 Long (5 days), 2 Urgent (2 days)|",
    "8 Mar – 14 Mar|2 of 4|tasks overlap|1 Long (1 day), 4 Last (1 day)|Fiesta, Demo",
  ]
  expect not render(plan, 1, "v").contains("OVERBOOKED")
}

expect render(schedule_of("- A | work: 1d"), 0, "v").contains("You have no tasks.")
