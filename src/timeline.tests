import time
import ./helpers { during, forecast_from, forecast_of }
import ./model { Ends, Model, Review, Sample, Timing, days_in, model_day }
import ./phrases
import ./picture { Shape }

// A timeline as its reader sees it, who knows the days only from the dates along its top. `lines`
// has the shapes between each pair of rules.
type Seen {
  monday: Int,
  left: Int,
  right: Int,
  day_width: Int,
  header: List<Shape>,
  backdrop: List<Shape>,
  lines: List<List<Shape>>,
}

fn Seen.new(slow: Model) -> Seen {
  shapes = picture.shapes_in(render(forecast_from(slow.outline()), "v"))
  rules = shapes.filter(shape => shape.fill == :rule and shape.height == 1)
  header = band(shapes, rules[0].y - header_height, rules[0].y)
  ticks = header.filter(shape => shape.fill == :rule)
  day_width = (rules[0].right() - ticks[0].x) / (7 * ticks.size)

  // A month's name is at its 1st, unless that's before the first Monday.
  mark = header.first_where(shape => is_month_mark(shape)) else panic("a month is named")
  [month, year] = caption(header, mark).words().map(word => "{word}") else panic("it has a year")
  named = time.Date {
    year: year.to_int() else panic("it's a year"),
    month: 1 + (phrases.months.find(month) else panic("it's a month")),
    day: if mark.x > ticks[0].x {
      1
    } else {
      caption(header, ticks[0]).to_int() else panic("it's a day")
    },
  }

  Seen {
    monday: model_day(named.day_number()) - (mark.x - ticks[0].x) / day_width,
    left: ticks[0].x,
    right: rules[0].right(),
    day_width,
    header,
    backdrop: shapes.filter(shape => shape.y == rules[0].y),
    lines: List.filled_by(rules.size - 1, at => band(shapes, rules[at].y, rules[at + 1].y)),
  }
}

fn band(shapes: [Shape], top: Int, bottom: Int) -> List<Shape> {
  shapes.filter(shape => top < shape.y < bottom)
}

fn is_month_mark(shape: Shape) -> Bool { shape.kind is :rectangle and shape.fill == :muted }

// Returns the words that are just to the right of a tick.
fn caption(header: [Shape], tick: Shape) -> Text {
  beside = band(header, tick.y, tick.bottom()).first_where(shape => 0 < shape.x - tick.x < 6)
  beside?.words() else panic("a tick has a caption")
}

// Returns the day that begins at x.
fn Seen.day_at(self, x: Int) -> Int {
  expect @left <= x <= @right and (x - @left) % @day_width == 0
  @monday + (x - @left) / @day_width
}

fn Seen.day_around(self, x: Int) -> Int { @day_at(x - @day_width / 2) }

fn Seen.days_under(self, bars: [Shape]) -> List<Int> {
  bars.flat_map(bar => days_in(Ends { first: @day_at(bar.x), last: @day_at(bar.right()) - 1 }))
}

test "the dates along the top agree with each other, and with the shaded days" (sample: Sample) {
  slow = Model(sample)
  seen = Seen(slow)
  shown = days_in(Ends { first: seen.monday, last: seen.day_at(seen.right) - 1 })
  ticks = seen.header.filter(shape => shape.fill == :rule)
  expect ticks.map(tick => (seen.day_at(tick.x), caption(seen.header, tick)))
    == shown.filter(day => day % 7 == 0).map(day => (day, "{model.date(day).day}"))
  for mark in seen.header.filter(is_month_mark) {
    day = seen.day_at(mark.x)
    expect model.date(day).day == 1 or day == seen.monday
    expect phrases.date(day).ends_with(" {caption(seen.header, mark)}")
  }

  expect seen.days_under(seen.backdrop.filter(shape => shape.fill == :day_off))
    == shown.filter(day => not slow.is_working(day))
  expect seen.days_under(seen.backdrop.filter(shape => shape.fill == :blocked))
    == shown.filter(day => slow.is_in_recess(day))
  expect seen.backdrop.filter(shape => shape.kind is :line(_)).map(line => seen.day_around(line.x))
    == slow.reviews_by_day().map(review => review.day)

  marks = seen.backdrop.filter(shape => shape.fill == :ink)
  expect marks.map(mark => seen.day_at(mark.x + mark.width / 2))
    == [slow.status].filter_map(day => day)
}

test "by those dates, every bar and diamond is on the model's days" (sample: Sample) {
  slow = Model(sample)
  seen = Seen(slow)
  timings = slow.timings()
  expect seen.lines.size == slow.items.size + slow.reviews.size
  for line, at in slow.outline_order() { seen.check_item(seen.lines[line], slow, at, timings[at]) }
  for line, review in slow.reviews_by_day() {
    seen.check_review(seen.lines[slow.items.size + line], slow, review)
  }
}

fn Seen.check_item(self, shapes: [Shape], slow: Model, at: Int, timing: Timing) {
  [label, detail] = shapes.filter_map(shape => shape.words()) else panic("a line has two texts")
  bars = shapes.filter(shape => shape.kind is :rectangle)
  dates = phrases.short_dates(timing.earliest)
  expect label == phrases.label(slow, at)
  if slow.items[at].is_summary {
    expect detail == dates
    expect @days_under(bars) == days_in(timing.earliest)
    return
  }

  remark = phrases.remark(slow, at, " · ")
  expect detail == "{dates}{remark} · {phrases.slack(timing.slack)} · {phrases.owners(slow, at)}"

  // Thick bars cover just the days worked, and a thin one joins them.
  thick = bars.filter(bar => bar.height == 14)
  thin = bars.filter(bar => bar.height == 2)
  expect @days_under(thick) == slow.worked_days()[at].filter(day => slow.is_working(day))
  expect @days_under(thin) == days_in(timing.earliest)
  for bar in thick + thin {
    for day in @days_under([bar]) {
      expect bar.fill
        == if day < slow.resumes() { :green } else { picture.slack_color(timing.slack) }
    }
  }

  latest: List<Int> = if timing.latest.last == timing.earliest.last {
    []
  } else {
    days_in(timing.latest)
  }

  expect @days_under(bars.filter(bar => bar.fill == :muted)) == latest
}

fn Seen.check_review(self, shapes: [Shape], slow: Model, review: Review) {
  var detail = phrases.date(review.day), expected: List<(Int, Color?)> = [(review.day, :ink)]
  if review.ready_day(slow.worked_days()) is some(ready) and slow.misses(review) {
    detail += " · unreachable before {phrases.short_date(ready)}"
    expected = [(ready, :paper), (review.day, :red)]
    overrun = shapes.filter(shape => shape.kind is :rectangle)
    expect overrun.map(bar => (@day_around(bar.x), @day_around(bar.right())))
      == [(review.day, ready)]
  }

  expect shapes.filter_map(shape => shape.words()) == [review.title, detail]
  diamonds = shapes.filter(shape => shape.kind is :diamond)
  expect diamonds.map(shape => (@day_around(shape.x), shape.fill)) == expected
}

test "exams and holidays are named under their own days" {
  forecast = forecast_of("""
    - A | work: 15d
    holiday: Fiesta | on: 2027-03-25
    exams: Midterms | on: 2027-03-08 to 2027-03-12
    holiday: Flag day | on: 2027-03-10
    """)

  shapes = picture.shapes_in(render(forecast, "v"))
  names = shapes.filter(shape => shape.fill == :blocked)[..2].filter_map(shade => {
    band(shapes, shade.bottom(), shade.bottom() + line_height)
      .first_where(shape => shape.x == shade.x)
      ?.words()
  })

  expect names == ["Midterms, Flag day", "Fiesta"]
}

test "the legend says what each color means" {
  forecast = forecast_of("- A | work: 1d\npresentation: P | on: 2027-03-01 | after: A")
  shapes = picture.shapes_in(render(forecast, "v"))
  (meaning, color) = each(
    ("can slip", Color.blue),
    ("can't slip", Color.amber),
    ("too late for a presentation", Color.red),
    ("latest days", Color.muted),
    ("exams or holiday", Color.blocked),
  )
  at = shapes.find_where(shape => shape.words() == meaning) else panic("it's in the legend")
  expect shapes[at - 1].fill == color
}

test "only an update's legend explains the status date, and the work before it" {
  (meaning, color) = each(("status date", Color.ink), ("work before the status date", Color.green))
  expect not render(forecast_of("- A | work: 1d"), "v").contains(meaning)

  shapes = picture.shapes_in(render(forecast_of("- A | work: 1d\nstatus: 2027-03-02"), "v"))
  at = shapes.find_where(shape => shape.words() == meaning) else panic("it's in the legend")
  expect shapes[at - 1].fill == color
}

test "the axis reaches a status date that's after all the work" {
  forecast = forecast_of("- A | work: 1d | done: 2027-03-01\nstatus: 2027-03-15")
  expect Axis.new(forecast).days == during("03-01", "03-21")
}

test "the axis reaches a presentation that's before the start, and the end of its wait" {
  forecast = forecast_of("- A | work: 1d\npresentation: P | on: 2027-02-24 | after: A + 20 days")
  expect Axis.new(forecast).days == during("02-01", "03-28")
  expect render(forecast, "v").contains("unreachable before 22 Mar")
}
