// The dependency diagram: a box for each task and presentation, and an arrow from each
// prerequisite.
import markup
import unicode/wrapping
import ./calendar { Day }
import ./drawing { Color, Figure, Font, color_of, small, text, text_width }
import ./forecast { Forecast, Outlook }
import ./layout { Layout, Node }
import ./project { Link, Project }
import ./schedule { Schedule, Standing }
import ./wording

const inner_width = 180
const padding = 10
const line_height = 15
const layer_gap = 60

// The straight end of an arrow, which has its head and the label for its wait.
const stem = 22

// The space on each side of a wait's label.
const label_gap = 6

// What a card stands for.
type Subject = task(Standing) | presentation(Stage)
type Stage = past | coming | unreachable

// A firm card has a thick border, and the arrows into it may be colored.
table is_firm(subject: Subject) -> Bool {
  :task(:late | :critical)              => true
  :task(:flexible | :done)              => false
  :presentation(:coming | :unreachable) => true
  :presentation(:past)                  => false
}

fn is_late(subject: Subject) -> Bool { subject is :task(:late) | :presentation(:unreachable) }

// `begins` is the task's earliest start, or the presentation's day.
type Card { lines: List<(Text, Font)>, subject: Subject, begins: Day, arrows: List<Link> }

// The top of a layer, and the height of its cards.
type Band { top: Int, height: Int }

type Board { cards: List<Card>, placed: Layout, bands: List<Band> }

pub fn render(forecast: Forecast, version: Str) -> Text {
  plan = forecast.plan

  // The tasks come first, so that a link's `from` is also the index of its card.
  board = Board.new(
    List.filled_by(plan.project.tasks.size, at => task_card(plan, at))
      + forecast.outlooks.map(outlook => presentation_card(plan, outlook))
  )

  // Arrows can share a lane, and the colored ones have to be on top.
  var plain = List<Html>(), colored = List<Html>(), boxes = List<Html>()
  for at, card in board.cards {
    boxes.push(board.box(at))
    for place, link in card.arrows.sorted_by(each => board.route(each, at).reversed()[0]) {
      color = arrow_color(plan, link, card)
      edit arrows = if color is :muted { plain } else { colored }
      arrows.push(board.arrow(link, at, place, color))
    }
  }

  last = board.bands[board.bands.size - 1]
  figure = Figure {
    width: board.placed.width,
    height: last.bottom(),
    shapes: plain + colored + boxes,
  }

  keys = drawing.standing_keys(forecast, done_means: "done")
  drawing.document(forecast, "Dependencies", version, figure, keys)
}

fn task_card(plan: Schedule, at: Size) -> Card {
  task = plan.project.tasks[at]
  timing = plan.task_timing(at)
  var details: List<Text> = [
    wording.owners(plan.project, task),
    "{wording.days(task.work)} · {wording.slack(timing)}",
    "Earliest: {wording.short_dates(timing.earliest)}",
    "Latest: {wording.short_dates(timing.latest)}",
  ]
  if wording.remark(plan, at) is some(remark) { details.insert(2, remark) }
  Card {
    lines: card_lines(task.label(), details),
    subject: :task(timing.standing()),
    begins: timing.earliest.first,
    arrows: worth_drawing(plan.project, task.after),
  }
}

fn presentation_card(plan: Schedule, outlook: Outlook) -> Card {
  event = outlook.event
  var details: List<Text> = [wording.date(event.day)]
  var stage: Stage = if plan.project.is_past(event) { :past } else { :coming }
  if outlook.verdict is :unreachable(miss) {
    details.push(wording.unreachable_before(miss))
    stage = :unreachable
  }

  Card {
    lines: card_lines("◆ {event.title}", details),
    subject: :presentation(stage),
    begins: event.day,
    arrows: worth_drawing(plan.project, event.after),
  }
}

fn card_lines(title: Str, details: [Text]) -> List<(Text, Font)> {
  wrapped(title, Font { is_bold: true })
    + details.flat_map(detail => wrapped(detail, Font { size: 10 }))
}

fn wrapped(words: Str, font: Font) -> List<(Text, Font)> {
  lines = wrapping.at_spaces(words, F64(inner_width), part => F64(text_width(part, font)))
  lines.map(line => (line, font))
}

// One summary after another links every task of one to every task of the other. Of such links, this
// drops those that go without saying, since a path through another prerequisite waits as long.
fn worth_drawing(project: Project, after: [Link]) -> List<Link> {
  var implied_wait = Map<Size, Int>()
  for near in after {
    for far in project.tasks[near.from].after {
      edit wait = implied_wait.get_or_insert(far.from, 0)
      wait = max(wait, far.wait + near.wait)
    }
  }

  after.filter(
    link => link.is_named or not (implied_wait.get(link.from) is some(wait) and wait >= link.wait)
  )
}

// An arrow is colored if neither of its ends can slip, and either the card begins as soon as the
// wait is over, or the wait has to begin before the source could work another day.
fn arrow_color(plan: Schedule, link: Link, card: Card) -> Color {
  source = plan.task_timing(link.from)
  if not source.standing().cannot_slip() or not is_firm(card.subject) { return :muted }

  days = plan.project.calendar
  ends = source.earliest.last
  if ends + link.wait + 1 < card.begins
      and days.working_days(ends + link.wait + 1, card.begins - 1) > 0
      and days.working_days(ends + 1, card.begins - link.wait - 1) > 0 {
    return :muted
  }

  color_of(if source.standing() is :late and is_late(card.subject) { :late } else { :critical })
}

// A card is wide enough for its words, and for the label of a wait between any two of its arrows.
fn Card.width(self) -> Int {
  widest = @lines.map(((words, font)) => text_width(words, font)).max() else panic("it has a title")
  longest_wait = @arrows.map(link => link.wait).max() else 0
  spacing = if longest_wait == 0 {
    0
  } else {
    text_width(wait_label(longest_wait), small) + 2 * label_gap
  }

  max(max(widest, inner_width) + 2 * padding, @arrows.size * spacing)
}

fn wait_label(wait: Int) -> Text { "+{wait} d" }

// Returns the colors of a card's edge and of its inside.
table colors(subject: Subject) -> (Color, Color) {
  :task(:late)                   => (:red, :pale_red)
  :task(:critical)               => (:amber, :pale_amber)
  :task(:flexible)               => (:blue, :pale_blue)
  :task(:done)                   => (:green, :pale_green)
  :presentation(:unreachable)    => (:red, :pale_red)
  :presentation(:past | :coming) => (:ink, :paper)
}

fn Band.bottom(self) -> Int { @top + @height }

fn Board.new(take cards: List<Card>) -> Board {
  nodes =
    cards.map(card => Node { width: card.width(), sources: card.arrows.map(link => link.from) })
  placed = layout.arrange(nodes)
  var bands = List.filled(placed.layer_count, Band { top: 0, height: 0 })
  for at, card in cards {
    edit band = bands[placed.positions[at].layer]
    band.height = max(band.height, card.lines.size * line_height + 2 * padding)
  }

  for layer in 1..bands.size { bands[layer].top = bands[layer - 1].bottom() + layer_gap }
  Board { cards, placed, bands }
}

fn Board.box(self, at: Size) -> Html {
  card = @cards[at]
  position = @placed.positions[at]
  band = @bands[position.layer]
  (edge, inside) = colors(card.subject)
  radius = if card.subject is :presentation(_) { 16 } else { 3 }
  thickness = if is_firm(card.subject) { 2 } else { 1 }
  var shapes: List<Html> = [
    """
      <rect width='{card.width()}' height='{band.height}' rx='{radius}' fill='{inside.code}'
        stroke='{edge.code}' stroke-width='{thickness}'/>
      """,
  ]
  for line, (words, font) in card.lines {
    shapes.push(text(padding, padding + 11 + line * line_height, words, font))
  }

  drawing.moved(position.x - card.width() / 2, band.top, shapes)
}

// Returns an arrow's x in each layer, from its source's to the one above its target's.
fn Board.route(self, link: Link, target: Size) -> List<Int> {
  source = @placed.positions[link.from]
  [source.x] + source.lane[..@placed.positions[target].layer - source.layer - 1]
}

// A card's arrows arrive side by side, and `place` is this one's position from the left.
fn Board.arrow(self, link: Link, target: Size, place: Int, color: Color) -> Html {
  route = @route(link, target)
  bands = @bands[@placed.positions[link.from].layer..]
  var path = "M{route[0]} {bands[0].bottom()}"
  for step in 1..route.size {
    if route[step] != route[step - 1] {
      path += bend(route[step - 1], bands[step - 1].bottom(), route[step], bands[step].top)
    }
  }

  card = @cards[target]
  left = @placed.positions[target].x - card.width() / 2
  x = left + card.width() * (2 * place + 1) / (2 * card.arrows.size)
  y = bands[route.size].top
  path += bend(route[route.size - 1], y - layer_gap, x, y - stem)

  thickness = if color is :muted { 1 } else { 2 }
  label: Html = if link.wait == 0 {
    ""
  } else {
    text(x + label_gap, y - 10, wait_label(link.wait), small)
  }

  """
    <path d='{path}V{y - 8}' fill='none' stroke='{color.code}' stroke-width='{thickness}'/>
    <path d='M{x} {y - 1}l-4 -8h8z' fill='{color.code}'/>
    {label}
    """
}

// Continues a path straight down to the first point, and then in an S curve to the second.
fn bend(from_x: Int, from_y: Int, to_x: Int, to_y: Int) -> Text {
  halfway = (from_y + to_y) / 2
  "V{from_y}C{from_x} {halfway} {to_x} {halfway} {to_x} {to_y}"
}
