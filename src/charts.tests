import ./helpers { between, schedule_from, table_rows }
import ./model { Model, Sample, last_of, number_in }
import ./summary
import ./wording
import ./calendar
import ./outline

const example: Str = embed "../examples/fog-collector.txt"

test "every chart gives the model's days, and its verdict" (sample: Sample) {
  set_time_limit(120s)
  slow = Model(sample)
  plan = schedule_from(slow.outline())
  [bars, network, listing, ana, jose] =
    render(plan, "").map(chart => chart.contents) else panic("there are two students")

  worked = slow.worked_days()
  for task in plan.project.tasks {
    number = number_in(task.title)
    first = model.date(worked[number][0]).day_number()
    last = model.date(last_of(worked[number])).day_number()
    short = wording.short_dates(calendar.Span { first, last })
    expect between(bars, ">{task.label()}<", " ·").ends_with(">{short}")
    expect between(network, ">{task.label()}<", "</g>").contains(">Earliest: {short}<")

    listed = cells_of(listing, task.number) else panic("every task is listed")
    expect listed[5] == wording.date(first) and listed[6] == wording.date(last)
    for (page, name) in [(ana, "Ana"), (jose, "José")] {
      own = cells_of(page, task.label())
      expect (own is not none) == slow.items[number].owners.has(name)
      if own is some(cells) { expect cells[3..] == listed[5..] }
    }
  }

  for chart in [bars, network, listing, ana, jose] {
    expect chart.contains("UNREACHABLE") == slow.reviews.any(review => not review.is_made(worked))
  }
}

fn cells_of(html: Str, first_cell: Str) -> List<Text>? {
  rows = table_rows(html)
  row = try rows.first_where(each => each.starts_with("{first_cell}|"))
  row.split('|').map(cell => "{cell}")
}

test "a damaged outline is either drawn or refused" (position: u16, typed: Char?) {
  set_time_limit(120s)
  var text = ""
  for at, c in example.char_list() {
    if at != Int(position) % example.size {
      text.push_char(c)
    } else if typed is some(other) {
      text.push_char(other)
    }
  }

  plan = schedule_from(text) catch outline.Mistake(_) { return }
  expect render(plan, text).size == 3 + plan.project.students.size
  expect not summary.render(plan).contains("\u{1b}")
}
