import ./helpers { forecast_from, forecast_of, table_rows, unescaped }
import ./model { Model, Sample }
import ./phrases

test "each item has its number, owners, work, prerequisites and days" {
  forecast = forecast_of("""
    - Design
      - Draw | work: 2d | owner: Ana, José
      - <b>Price | work: 1d
    - Build | work: 1d | owner: Ana | after: Design + 1 day
    """)

  expect table_rows(render(forecast, "v")) == [
    "1|Design||3 days||Mon 1 Mar 2027|Tue 2 Mar 2027|Mon 1 Mar 2027|Tue 2 Mar 2027|can&#39;t slip",
    "1.1|\u{2003}Draw|Ana, José|2 days||Mon 1 Mar 2027|Tue 2 Mar 2027|Mon 1 Mar 2027|Tue 2 Mar 2027|can&#39;t slip",
    "1.2|\u{2003}&lt;b&gt;Price|no owner|1 day||Mon 1 Mar 2027|Mon 1 Mar 2027|Tue 2 Mar 2027|Tue 2 Mar 2027|can slip 1 day",
    "2|Build|Ana|1 day|1 + 1 day|Thu 4 Mar 2027|Thu 4 Mar 2027|Thu 4 Mar 2027|Thu 4 Mar 2027|can&#39;t slip",
  ]
}

test "every cell is the model's" (sample: Sample) {
  slow = Model(sample)
  timings = slow.timings()
  expected =
    slow.outline_order().map(at => "{item_cells(slow, at)}|{phrases.timing_cells(timings[at])}")
  expect table_rows(unescaped(render(forecast_from(slow.outline()), "v"))) == expected
}

fn item_cells(slow: Model, at: Int) -> Text {
  item = slow.items[at]
  indent = "\u{2003}".repeat(slow.lineage(at).size - 1)
  owners = if item.is_summary { "" } else { phrases.owners(slow, at) }
  work = phrases.days(item.tasks.sum(task => slow.items[task].work))
    + phrases.remark(slow, at, " (", ")")
  after = item.needs.map(need => {
    number = slow.number(need.pick)
    if need.wait > 0 { "{number} + {phrases.days(need.wait)}" } else { number }
  })

  "{slow.number(at)}|{indent}{item.title}|{owners}|{work}|{after.join(", ")}"
}
