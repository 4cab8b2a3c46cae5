// The bar timeline: a line for each item of the outline, and then one for each presentation.
import markup
import ./calendar { Calendar, Day, Span, date_of, week_of }
import ./drawing { Color, Figure, Font, Key, color_of, rectangle, small, text, text_width }
import ./forecast { Forecast, Outlook }
import ./project { Row }
import ./schedule { Schedule }
import ./wording

const header_height = 34
const line_height = 32
const middle = line_height / 2
const indent = 14

// The days share this width, as long as each is neither too thin to see nor absurdly wide.
const preferred_width = 1000

// The days that are shown, which are whole weeks.
type Axis { days: Span, day_width: Int }

// `shapes` are placed along the axis, and down from the top of the line.
type Line { depth: Int, label: Text, font: Font, detail: Text, shapes: List<Html> }

pub fn render(forecast: Forecast, version: Str) -> Text {
  plan = forecast.plan
  axis = Axis.new(forecast)
  lines = plan.project.rows.map(row => row_line(plan, axis, row))
    + forecast.outlooks.map(outlook => presentation_line(axis, outlook))
  left = 16 + (lines.map(line => line.label_width()).max() else panic("a project has a task"))
  width = left + axis.width(axis.days)
  height = header_height + lines.size * line_height

  var shapes: List<Html> = [drawing.moved(left, 0, background(plan, axis, height))]
  for at, line in lines {
    shapes.push(drawing.moved(0, header_height + at * line_height, [
      rectangle(0, 0, width, 1, :rule),
      text(line.depth * indent, 14, line.label, line.font),
      text(line.depth * indent, 27, line.detail, small),
      drawing.moved(left, 0, line.shapes),
    ]))
  }

  labels = break_labels(plan.project.calendar, axis)
  shapes += [rectangle(0, height, width, 1, :rule), drawing.moved(left, height, labels.shapes)]
  figure = Figure { width: max(width, left + labels.width), height: height + labels.height, shapes }
  drawing.document(forecast, "Timeline", version, figure, keys(forecast))
}

fn Line.label_width(self) -> Int {
  @depth * indent + max(text_width(@label, @font), text_width(@detail, small))
}

fn Axis.new(forecast: Forecast) -> Axis {
  plan = forecast.plan
  var spans =
    plan.earliest + plan.latest + [week_of(plan.project.start), week_of(plan.project.resumes())]
  for outlook in forecast.outlooks {
    spans.push(week_of(outlook.event.day))
    if outlook.verdict is :unreachable(miss) { spans.push(week_of(miss.ready)) }
  }

  used = schedule.cover(spans)
  days = Span { first: week_of(used.first).first, last: week_of(used.last).last }
  Axis { days, day_width: (preferred_width / (days.last - days.first + 1)).clamp(3, 24) }
}

fn Axis.left(self, day: Day) -> Int { (day - @days.first) * @day_width }

fn Axis.center(self, day: Day) -> Int { @left(day) + @day_width / 2 }

fn Axis.width(self, span: Span) -> Int { (span.last - span.first + 1) * @day_width }

fn Axis.bar(self, span: Span, top: Int, height: Int, color: Color) -> Html {
  rectangle(@left(span.first), top, @width(span), height, color)
}

fn row_line(plan: Schedule, axis: Axis, row: Row) -> Line {
  timing = plan.row_timing(row)
  var detail = wording.short_dates(timing.earliest), shapes = List<Html>()
  if row.own_task is some(own) {
    task = plan.project.tasks[own]
    if wording.remark(plan, own) is some(remark) { detail += " · {remark}" }
    detail += " · {wording.slack(timing)} · {wording.owners(plan.project, task)}"
    shapes += work_bars(plan, axis, timing)
    if timing.standing() is :late | :flexible {
      shapes.push(axis.bar(timing.latest, middle + 9, 3, :muted))
    }
  } else {
    shapes.push(axis.bar(timing.earliest, middle - 3, 6, :ink))
  }

  font = Font { is_bold: row.is_summary() }
  Line { depth: row.depth, label: "{row.number} {row.title}", font, detail, shapes }
}

// Thick bars cover the working days, and a thin one joins them. What's before the status date has
// the color of done work, even if the task is only begun.
fn work_bars(plan: Schedule, axis: Axis, timing: schedule.Timing) -> List<Html> {
  resumes = plan.project.resumes()
  behind = runs(timing.earliest, day => day < resumes).map(part => (part, color_of(:done)))
  ahead =
    runs(timing.earliest, day => day >= resumes).map(part => (part, color_of(timing.standing())))
  var bars = List<Html>()
  for (part, color) in behind + ahead {
    bars.push(axis.bar(part, middle - 1, 2, color))
    for run in runs(part, day => plan.project.calendar.is_working(day)) {
      bars.push(axis.bar(run, middle - 7, 14, color))
    }
  }

  bars
}

fn presentation_line(axis: Axis, outlook: Outlook) -> Line {
  event = outlook.event
  x = axis.center(event.day)
  var detail = wording.date(event.day), color = Color.ink, shapes = List<Html>()
  if outlook.verdict is :unreachable(miss) {
    color = :red
    detail += " · {wording.unreachable_before(miss)}"
    shapes.push(rectangle(x, middle - 1, axis.center(miss.ready) - x, 2, color))
    shapes.push(diamond(axis.center(miss.ready), middle, :paper, color))
  }

  shapes.push(diamond(x, middle, color, color))
  Line { depth: 0, label: event.title, font: Font { color, is_bold: true }, detail, shapes }
}

fn diamond(x: Int, y: Int, fill: Color, edge: Color) -> Html {
  "<path d='M{x} {y - 6}l6 6l-6 6l-6 -6z' fill='{fill.code}' stroke='{edge.code}' stroke-width='1.5'/>\n"
}

// Returns each unbroken stretch of the span's days that pass the test.
fn runs(span: Span, passes: fn(Day) -> Bool) -> List<Span> {
  var found = List<Span>()
  for day in span.first..=span.last {
    if not passes(day) { continue }
    if edit found.last() is some(run) and run.last == day - 1 {
      run.last = day
    } else {
      found.push(Span { first: day, last: day })
    }
  }

  found
}

fn background(plan: Schedule, axis: Axis, height: Int) -> List<Html> {
  var shapes = blocked_days(plan.project.calendar, axis, height - header_height) + header(axis)
  for event in plan.project.presentations {
    x = axis.center(event.day)
    shapes.push(
      "<path d='M{x} {header_height}V{height}' stroke='{Color.muted.code}' stroke-dasharray='3 3'/>\n"
    )
  }

  if plan.project.status is some(day) {
    shapes.push(status_mark(axis.left(day), header_height, height - header_height))
  }

  shapes
}

fn status_mark(x: Int, top: Int, height: Int) -> Html { rectangle(x - 1, top, 2, height, :ink) }

fn blocked_days(days: Calendar, axis: Axis, height: Int) -> List<Html> {
  days_off = runs(axis.days, day => not days.is_working(day))
  days_off.map(run => axis.bar(run, header_height, height, :day_off))
    + breaks_shown(days, axis).map(run => axis.bar(run, header_height, height, :blocked))
}

fn breaks_shown(days: Calendar, axis: Axis) -> List<Span> {
  runs(axis.days, day => days.breaks.any(blocked => blocked.span.has(day)))
}

// Each name goes under its days, on the first line that has room for it.
fn break_labels(days: Calendar, axis: Axis) -> Figure {
  var labels = Figure { width: 0, height: 0, shapes: [] }, line_ends = List<Int>()
  for run in breaks_shown(days, axis) {
    x = axis.left(run.first)
    name = days.break_names(run).join(", ")
    line = line_ends.find_where(end => end < x) else line_ends.size
    line_ends.grow_to(line + 1, 0)
    line_ends[line] = x + text_width(name, small)
    labels.shapes.push(text(x, 13 * (line + 1), name, small))
    labels.width = max(labels.width, line_ends[line])
    labels.height = 13 * line_ends.size
  }

  labels
}

// Names each month that has room for its name, and gives each Monday's date.
fn header(axis: Axis) -> List<Html> {
  font = Font { size: 11, is_bold: true }
  var shapes = List<Html>()
  for day in axis.days.first..=axis.days.last {
    date = date_of(day)
    x = axis.left(day)
    if calendar.weekday(day) == 0 {
      shapes += [rectangle(x, 20, 1, 14, :rule), text(x + 3, 30, "{date.day}", small)]
    }

    if date.day != 1 and day != axis.days.first { continue }
    name = "{wording.month(day)} {date.year}"
    days_shown = min(date.year_month().last_day().day_number(), axis.days.last) - day + 1
    if text_width(name, font) < days_shown * axis.day_width {
      shapes += [rectangle(x, 2, 1, 14, :muted), text(x + 4, 13, name, font)]
    }
  }

  shapes
}

fn keys(forecast: Forecast) -> List<Key> {
  var found = drawing.standing_keys(forecast, done_means: "work before the status date")
  if forecast.plan.project.status is not none {
    found.push(Key { symbol: status_mark(20, 0, 12), meaning: "status date" })
  }

  found + [
    Key { symbol: rectangle(0, 5, 24, 3, :muted), meaning: "latest days" },
    Key { symbol: rectangle(0, 3, 24, 6, :ink), meaning: "summary" },
    Key { symbol: diamond(16, 6, :ink, :ink), meaning: "presentation" },
    drawing.swatch(:blocked, "exams or holiday"),
  ]
}
