// Reads a drawing back as shapes, each at its place on the page, whichever groups it's in.
import ./drawing { Color }
import ./helpers { between, unescaped }

// A path is at the point where it starts, and `end` is where a line's last bend and stroke lead.
pub type Kind = words(Text) | rectangle | line(end: (Int, Int)) | diamond | arrowhead

pub data Shape { kind: Kind, x: Int, y: Int, width: Int, height: Int, fill: Color?, edge: Color? }

pub fn shapes_in(svg: Str) -> List<Shape> {
  var shapes = List<Shape>(), origins: List<(Int, Int)> = [(0, 0)]
  for element in svg.split('<') {
    (left, top) = origins[origins.size - 1]
    if element.starts_with("/g>") { _ = origins.pop() }
    match element.cut(' ').0 {
      "g" => {
        shift = numbers_in(between(element, "(", ")"))
        origins.push((left + shift[0], top + shift[1]))
      }
      "text" | "rect" | "path" => shapes.push(shape_of(element, left, top))
      else => {}
    }
  }

  shapes
}

fn shape_of(element: Str, left: Int, top: Int) -> Shape {
  var shape = Shape {
    kind: :rectangle,
    x: left + length(element, "x"),
    y: top + length(element, "y"),
    width: length(element, "width"),
    height: length(element, "height"),
    fill: color(element, "fill"),
    edge: color(element, "stroke"),
  }

  if element.starts_with("text") { shape.kind = :words(unescaped(between(element, ">", "<"))) }
  path = attribute(element, "d") else return shape
  steps = numbers_in(path)
  shape.x += steps[0]
  shape.y += steps[1]
  shape.kind = if not path.ends_with("z") {
    :line((left + steps[steps.size - 3], top + steps[steps.size - 1]))
  } else if path.has('h') {
    :arrowhead
  } else {
    :diamond
  }

  shape
}

fn attribute(element: Str, name: Str) -> Text? {
  rest = try element.cut_text(" {name}='").1
  "{rest.cut('\'').0}"
}

// In SVG, a length that's left out is 0.
fn length(element: Str, name: Str) -> Int {
  value = attribute(element, name) else return 0
  value.to_int() else panic("it's a number")
}

fn color(element: Str, name: Str) -> Color? {
  code = try attribute(element, name)
  Color.all.first_where(each => each.code == code)
}

const separators = ascii_set(" MVClhz")

fn numbers_in(text: Str) -> List<Int> {
  text.split_in(separators).filter_map(part => part.to_int())
}

pub fn Shape.words(self) -> Text? {
  if @kind is :words(text) { text } else { none }
}

pub fn Shape.right(self) -> Int { @x + @width }

pub fn Shape.bottom(self) -> Int { @y + @height }

// The color that the legend gives to a task with this slack.
pub fn slack_color(slack: Int?) -> Color {
  days = slack else return :green
  if days > 0 { :blue } else if days < 0 { :red } else { :amber }
}
