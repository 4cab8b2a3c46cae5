// What the SVG drawings have in common. Sizes are in pixels. Styles are attributes and not CSS,
// which some word processors ignore.
import markup
import unicode
import ./forecast { Forecast }
import ./schedule { Standing }
import ./wording { Notice }

pub table Color | code: Literal {
  ink           | "#1f2933"
  muted         | "#5f6c7b"
  rule          | "#d9dee5"
  paper         | "#ffffff"
  day_off       | "#f1f3f6"
  blocked       | "#e6dff5"
  blue          | "#3b7bbf"
  pale_blue     | "#eaf2fb"
  amber         | "#d97706"
  pale_amber    | "#fef3dc"
  red           | "#c0212f"
  pale_red      | "#fde8ea"
  green         | "#2f855a"
  pale_green    | "#e6f4ec"
}

pub table color_of(standing: Standing) -> Color {
  :late     => :red
  :critical => :amber
  :flexible => :blue
  :done     => :green
}

pub data Font { size: Int = 12, color: Color = :ink, is_bold: Bool = false }

pub const small = Font { size: 10, color: :muted }

// Some shapes whose top left corner is at 0, 0.
pub data Figure { width: Int, height: Int, shapes: List<Html> }

// An entry in a legend. Its symbol is 24 wide and 12 high.
pub data Key { symbol: Html, meaning: Text }

const margin = 24
const line_height = 18

pub fn text(x: Int, y: Int, words: Str, font: Font = Font {}) -> Html {
  weight = if font.is_bold { 700 } else { 400 }
  "<text x='{x}' y='{y}' font-size='{font.size}' font-weight='{weight}' fill='{font.color.code}'>{words}</text>\n"
}

// The reader's font isn't known, so this errs on the wide side.
pub fn text_width(words: Str, font: Font = Font {}) -> Int {
  hundredths = words.char_list().sum(c => match c {
    ' ' | '.' | ',' | ':' | 'i' | 'í' | 'j' | 'l' | 't' | 'f' | 'r' | 'I' => 38
    'm' | 'w' | 'M' | 'W' | '%' | '@' => 98
    else => if unicode.is_upper(c) { 76 } else { 63 * unicode.char_width(c) }
  })

  (hundredths * font.size).ceil_div(if font.is_bold { 89 } else { 100 })
}

pub fn rectangle(x: Int, y: Int, width: Int, height: Int, color: Color) -> Html {
  "<rect x='{x}' y='{y}' width='{width}' height='{height}' fill='{color.code}'/>\n"
}

pub fn standing_keys(forecast: Forecast, done_means: Str) -> List<Key> {
  var keys: List<Key> = [
    swatch(color_of(:flexible), "can slip"),
    swatch(color_of(:critical), "can't slip"),
  ]
  if forecast.is_any_unreachable() {
    keys.push(swatch(color_of(:late), "too late for a presentation"))
  }

  if forecast.plan.project.status is not none { keys.push(swatch(color_of(:done), done_means)) }
  keys
}

pub fn swatch(color: Color, meaning: Str) -> Key {
  Key { symbol: rectangle(0, 0, 24, 12, color), meaning }
}

// Puts a heading above the figure, and the legend and the presentations below it.
pub fn document(
  forecast: Forecast,
  heading: Str,
  version: Str,
  figure: Figure,
  keys: [Key],
) -> Text {
  plan = forecast.plan
  var sheet = Figure { width: 0, height: 0, shapes: [] }
  sheet.add_line("{heading}: {plan.project.title}", Font { size: 18, is_bold: true })
  for line in wording.overview(plan) { sheet.add_line(line, Font { color: :muted }) }
  sheet.add_below(figure)
  sheet.add_below(legend(keys))
  sheet.add_below(presentation_list(wording.notices(forecast)))
  sheet.height += line_height / 2
  sheet.add_line(wording.footnote(version), small)

  width = sheet.width + 2 * margin
  height = sheet.height + 2 * margin
  svg: Html = """
    <svg xmlns='http://www.w3.org/2000/svg' width='{width}' height='{height}' viewBox='0 0 {width} {height}'
      font-family='Helvetica, Arial, sans-serif'>
    <title>{heading}: {plan.project.title}</title>
    {rectangle(0, 0, width, height, :paper)}{moved(margin, margin, sheet.shapes)}</svg>
    """
  svg.xml()
}

pub fn moved(x: Int, y: Int, shapes: List<Html>) -> Html {
  "<g transform='translate({x} {y})'>\n{shapes}</g>\n"
}

fn Figure.add_line(edit self, words: Str, font: Font, indent: Int = 0) {
  @shapes.push(text(indent, @height + font.size, words, font))
  @width = max(@width, indent + text_width(words, font))
  @height += font.size * 3 / 2
}

fn Figure.add_below(edit self, other: Figure) {
  @shapes.push(moved(0, @height + line_height, other.shapes))
  @width = max(@width, other.width)
  @height += line_height + other.height
}

fn legend(keys: [Key]) -> Figure {
  var row = Figure { width: 0, height: 12, shapes: [] }
  for key in keys {
    row.shapes.push(moved(row.width, 0, [key.symbol, text(30, 10, key.meaning, small)]))
    row.width += 48 + text_width(key.meaning, small)
  }

  row
}

fn presentation_list(notices: [Notice]) -> Figure {
  var list = Figure { width: 0, height: 0, shapes: [] }
  for notice in notices {
    font = if notice.is_unreachable { Font { color: :red, is_bold: true } } else { Font {} }
    list.add_line(notice.headline, font)
    for step in notice.chain { list.add_line(step, Font {}, indent: 16) }
  }

  list
}
