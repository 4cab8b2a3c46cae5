import ./helpers { forecast_from, forecast_of, schedule_of }
import ./model { Model, Need, Sample, Timing }
import ./phrases
import ./picture { Shape }

fn arrows_into_last(lines: Str) -> List<Text> {
  plan = schedule_of("- Design\n  - A | work: 1d\n  - B | work: 1d | after: A\n{lines}")
  card = task_card(plan, plan.project.tasks.size - 1)
  card.arrows.map(link => "{plan.project.tasks[link.from].title} {arrow_color(plan, link, card)}")
}

test "a summary's implied arrows are left out, but not one that's named or waits longer" {
  expect arrows_into_last("- C | work: 1d | after: Design") == ["B amber"]
  expect arrows_into_last("- C | work: 1d | after: A, B") == ["A muted", "B amber"]
  expect arrows_into_last("- Build | after: A + 2d\n  - C | work: 1d | after: B")
    == ["B muted", "A amber"]
}

test "an arrow is colored if it's why its task can't slip, even with a free day after its wait" {
  forecast = forecast_of("""
    - Pour | work: 5d
    - Write | work: 20d
    presentation: Demo | on: 2027-03-09 | after: Pour + 2 days
    """)

  card = presentation_card(forecast.plan, forecast.outlooks[0])
  expect arrow_color(forecast.plan, card.arrows[0], card) == :amber
}

test "the arrows that are drawn account for every start" (sample: Sample) {
  forecast = forecast_from(Model(sample).outline())
  plan = forecast.plan
  tasks = plan.project.tasks.map(task => project.Task {
    ..task,
    after: worth_drawing(plan.project, task.after),
  })

  expect Schedule.new(Project { ..plan.project, tasks }).earliest == plan.earliest

  svg = render(forecast, "v")
  into_reviews =
    plan.project.presentations.sum(event => worth_drawing(plan.project, event.after).size)
  expect svg.count("fill='none'") == tasks.sum(task => task.after.size) + into_reviews
}

// A box as its reader sees it, with the words inside it and the arrows that touch its top.
type SeenBox { edge: Color?, words: Text, arrows: List<SeenArrow> }

// `from` is the model's index for the box that the arrow leaves.
type SeenArrow { from: Int, label: Text?, color: Color? }

fn boxes_of(slow: Model) -> List<SeenBox> {
  shapes = picture.shapes_in(render(forecast_from(slow.outline()), "v"))
  lines = shapes.filter(shape => shape.kind is :line(_))
  boxes = shapes.filter(is_frame).map(frame => SeenBox {
    edge: frame.edge,
    words: words_in(shapes, frame).join(" "),
    arrows: lines.filter(line => points_at(line, frame)).map(line => arrow_of(shapes, line)),
  })

  expect boxes.sum(box => box.arrows.size) == lines.size
  boxes
}

fn is_frame(shape: Shape) -> Bool { shape.kind is :rectangle and shape.edge is not none }

fn words_in(shapes: [Shape], frame: Shape) -> List<Text> {
  inside =
    shapes.filter(each => frame.x < each.x < frame.right() and frame.y < each.y < frame.bottom())
  inside.filter_map(shape => shape.words())
}

// A line stops short of its box, to leave room for its head.
fn points_at(line: Shape, frame: Shape) -> Bool {
  line.kind is :line((x, y)) and frame.x < x < frame.right() and 0 < frame.y - y < 10
}

fn arrow_of(shapes: [Shape], line: Shape) -> SeenArrow {
  :line((x, y)) = line.kind else panic("it's a line")
  source = shapes.first_where(
    each => is_frame(each) and each.bottom() == line.y and each.x < line.x < each.right()
  ) else panic("an arrow leaves a box")
  near = shapes.filter(shape => 0 <= shape.x - x < 10 and (shape.y - y).abs() < 10)
  expect near.any(shape => shape.kind is :arrowhead and shape.fill == line.edge)
  SeenArrow {
    from: phrases.labeled(words_in(shapes, source)[0]),
    label: near.filter_map(shape => shape.words()).first(),
    color: line.edge,
  }
}

fn box_titled(boxes: [SeenBox], title: Str) -> SeenBox {
  boxes.first_where(box => box.words.starts_with("{title} ")) else panic("it has a box")
}

test "every box and arrow says what the model does" (sample: Sample) {
  slow = Model(sample)
  boxes = boxes_of(slow)
  timings = slow.timings()
  expect boxes.size == slow.tasks().size + slow.reviews.size
  for at in slow.tasks() {
    timing = timings[at]
    box = box_titled(boxes, phrases.label(slow, at))
    expect box.words == task_words(slow, at, timing)
    expect box.edge == picture.slack_color(timing.slack)
    box.check_waits(slow, slow.items[at].needs, slow.items[at].waits)
    box.check_colors(slow, timings, slow.items[at].waits, timing.earliest.first)
  }

  for review in slow.reviews {
    var words = "◆ {review.title} {phrases.date(review.day)}", edge = Color.ink
    if review.ready_day(slow.worked_days()) is some(ready) and slow.misses(review) {
      words += " unreachable before {phrases.short_date(ready)}"
      edge = :red
    }

    box = box_titled(boxes, "◆ {review.title}")
    expect box.words == words and box.edge == edge
    box.check_waits(slow, review.needs, review.waits)
    if slow.is_past(review) {
      expect box.arrows.all(arrow => arrow.color == :muted)
    } else {
      box.check_colors(slow, timings, review.waits, review.day)
    }
  }
}

fn task_words(slow: Model, at: Int, timing: Timing) -> Text {
  "{phrases.label(slow, at)} {phrases.owners(slow, at)}"
    + " {phrases.days(slow.items[at].work)} · {phrases.slack(timing.slack)}"
    + phrases.remark(slow, at, " ")
    + " Earliest: {phrases.short_dates(timing.earliest)}"
    + " Latest: {phrases.short_dates(timing.latest)}"
}

// Each prerequisite has one arrow with its longest wait, unless the box's own line doesn't name it,
// and the way through another prerequisite waits as long.
fn SeenBox.check_waits(self, slow: Model, named: [Need], waits: [Need]) {
  var expected = List<(Int, Text?)>()
  for need in model.longest(waits) {
    is_implied = waits.any(near => {
      slow.items[near.pick].waits.any(
        far => far.pick == need.pick and far.wait + near.wait >= need.wait
      )
    })

    if is_implied and not named.any(each => each.pick == need.pick) { continue }
    expected.push((need.pick, if need.wait > 0 { "+{need.wait} d" } else { none }))
  }

  expect @arrows.sorted_by(arrow => arrow.from).map(arrow => (arrow.from, arrow.label)) == expected
}

// Between two boxes that can't slip, an arrow is colored if it's what holds its box up, or would be
// if its source lost a day.
fn SeenBox.check_colors(self, slow: Model, timings: [Timing], waits: [Need], begins: Int) {
  for need in model.longest(waits) {
    arrow = @arrows.first_where(each => each.from == need.pick) else continue
    source = timings[need.pick]
    var holds_up = true
    for day in source.earliest.last + need.wait + 1..begins {
      if slow.is_working(day) { holds_up = false }
    }

    would_delay = model.last_of(slow.worked_days(need.pick, 1)[need.pick]) + need.wait >= begins
    is_tight = source.cannot_slip() and @edge != :blue and (holds_up or would_delay)
    color: Color = if source.is_late() and @edge == :red { :red } else { :amber }
    expect arrow.color == if is_tight { color } else { :muted }
  }
}

// Returns the labels of waits that an arrow runs through on its way into a box.
fn crossed_labels(forecast: Forecast) -> List<Text> {
  shapes = picture.shapes_in(render(forecast, "v"))
  shapes.filter_map(label => {
    words = try label.words()
    is_crossed = words.starts_with("+") and shapes.any(shape => {
      shape.kind is :line((x, y))
        and (y - label.y).abs() < 10
        and label.x <= x <= label.x + text_width(words, small)
    })

    if is_crossed { words } else { none }
  })
}

test "the waits after a summary of many tasks can be read" {
  orders = "  - Order | work: 1d\n".repeat(12)
  forecast = forecast_of("- Orders\n{orders}- Build | work: 1d | after: Orders + 10 days")
  expect crossed_labels(forecast) == []
}

test "no arrow runs through a label, however many there are and however long their waits" {
  orders = "  - Order | work: 1d\n".repeat(each(1..=20))
  after = "Orders + {each(1, 10, 1000)} days{each("", ", Draw")}"
  waiter = each("- Build | work: 1d", "presentation: Demo | on: 2027-04-01")
  forecast = forecast_of("- Draw | work: 1d\n- Orders\n{orders}{waiter} | after: {after}")
  expect crossed_labels(forecast) == []
}

test "only an update's legend explains the color of a done box" {
  expect not render(forecast_of("- A | work: 1d"), "v").contains("done")

  forecast = forecast_of("- A | work: 1d | done: 2027-03-01\nstatus: 2027-03-02")
  shapes = picture.shapes_in(render(forecast, "v"))
  at = shapes.find_where(shape => shape.words() == "done") else panic("it's in the legend")
  expect shapes[at - 1].fill == :green
  expect shapes.filter(is_frame).map(box => (box.edge, box.fill)) == [(:green, :pale_green)]
}
