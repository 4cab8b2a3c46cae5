import ./helpers { schedule_of, table_rows }

test "each item has its number, owners, work, prerequisites and days" {
  plan = schedule_of("""
    - Design
      - Draw | work: 2d | owner: Ana, José
      - <b>Price | work: 1d
    - Build | work: 1d | owner: Ana | after: Design + 1 day
    """)

  expect table_rows(render(plan, "v")) == [
    "1|Design||3 days||Mon 1 Mar 2027|Tue 2 Mar 2027|Mon 1 Mar 2027|Tue 2 Mar 2027|can&#39;t slip",
    "1.1|\u{2003}Draw|Ana, José|2 days||Mon 1 Mar 2027|Tue 2 Mar 2027|Mon 1 Mar 2027|Tue 2 Mar 2027|can&#39;t slip",
    "1.2|\u{2003}&lt;b&gt;Price|no owner|1 day||Mon 1 Mar 2027|Mon 1 Mar 2027|Tue 2 Mar 2027|Tue 2 Mar 2027|can slip 1 day",
    "2|Build|Ana|1 day|1 + 1 day|Thu 4 Mar 2027|Thu 4 Mar 2027|Thu 4 Mar 2027|Thu 4 Mar 2027|can&#39;t slip",
  ]
}
