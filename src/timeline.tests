import ./helpers { between, schedule_from, schedule_of }
import ./model { Model, Sample, last_of, model_day, number_in }

// Reads back from the SVG the days that are under a row's bars of this height.
fn days_drawn(svg: Str, axis: Axis, row: Row, height: Int) -> List<Int> {
  var days = List<Int>()
  for shape in between(svg, ">{row.number} {row.title}<", "</g>").lines() {
    if not shape.contains(" height='{height}'") { continue }
    left = between(shape, " x='", "'").to_int() else panic("it's a number")
    width = between(shape, " width='", "'").to_int() else panic("it's a number")
    for x in left..left + width by axis.day_width {
      days.push(model_day(axis.days.first + x / axis.day_width))
    }
  }

  days
}

test "bars cover just the days worked, and a summary's spans just its subtasks" (sample: Sample) {
  slow = Model(sample)
  plan = schedule_from(slow.outline())
  svg = render(plan, "v")
  axis = Axis.new(plan)
  worked = slow.worked_days()
  for row in plan.project.rows {
    if not row.is_summary {
      expect days_drawn(svg, axis, row, 14) == worked[number_in(row.title)]
      continue
    }

    below = slow.items[number_in(row.title)].tasks.flat_map(task => worked[task])
    drawn = days_drawn(svg, axis, row, 6)
    expect drawn.min() == below.min() and last_of(drawn) == last_of(below)
  }
}

test "the axis reaches a presentation that's before the start, and the end of its wait" {
  plan = schedule_of("- A | work: 1d\npresentation: P | on: 2027-02-24 | after: A + 20 days")
  expect wording.dates(Axis.new(plan).days) == "Mon 1 Feb 2027 – Sun 28 Mar 2027"
  expect render(plan, "v").contains("unreachable before 22 Mar")
}
