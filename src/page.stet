// The A4 page that each sheet is drawn on, at 96 units to the inch.
import markup
import unicode
import unicode/wrapping
import ./level { Level }

pub const width = 794
const height = 1123
pub const margin = 44

const terrain_symbols: Html = embed "terrain.svg"
const ornaments: Html = embed "ornaments.svg"

// Without this, a browser whose paper is shorter than A4 prints the foot on a second page.
const page_style: Html = "<style>@page \{ size: A4; margin: 0 \}</style>"

// A pupil's name goes between the longest puzzle number and the geese on the puzzle sheet.
const name_x = 240
const name_width = 350

// Which puzzle a sheet is for, and in a pack, whose it is. It's printed on every sheet, to pair a
// puzzle with its key. The pupils' pages are handed it too, so it mustn't hold an answer.
pub data Label { number: u32, level: Level, pupil_name: Text? = none }

pub fn svg(title: Str, label: Label, body: [Html]) -> Html {
  name: Html = if label.pupil_name is some(words) {
    fitted_name(name_x, 89, words, 14, name_width)
  } else {
    ""
  }

  titled(title, "Puzzle {label.number}, {label.level.name}", [name] + body)
}

pub fn titled(title: Str, subtitle: Str, body: [Html]) -> Html {
  """
    <svg xmlns="http://www.w3.org/2000/svg" width="210mm" height="297mm" viewBox="0 0 {width} {height}"
      font-family="Arial, 'Liberation Sans', Helvetica, sans-serif" fill="#33302a">
    <title>{title}</title>
    {page_style}
    {terrain_symbols}{ornaments}<rect width="{width}" height="{height}" fill="#fff"/>
    <text x="{margin}" y="68" font-family="Georgia, 'Liberation Serif', serif" font-size="32" font-weight="bold">{title}</text>
    <text x="{margin}" y="89" font-size="13" fill="#6b6555">{subtitle}</text>
    {body}</svg>

    """
}

// Only the browser knows how wide a name is, so one that might not fit is told how wide to be. A
// letter is taken to be at most an em for each of its bytes, and usually just over half an em.
pub fn fitted_name(x: Int, y: Int, name: Str, font_size: Int, room: Int) -> Html {
  might_not_fit = name.size * font_size > room
  usual_width = unicode.display_width(name) * font_size * 55 / 100
  length: Int? = if might_not_fit { min(usual_width, room) } else { none }
  adjust: Literal? = if might_not_fit { "spacingAndGlyphs" } else { none }
  """
    <text x="{x}" y="{y}" font-size="{font_size}" font-weight="bold" xml:space="preserve"
      textLength="{length}" lengthAdjust="{adjust}">{name}</text>

    """
}

pub fn heading(x: Int, y: Int, words: Str) -> Html {
  """
    <text x="{x}" y="{y}" font-size="15" font-weight="bold">{words}</text>

    """
}

// Lines of words, where y is the first one's baseline.
pub fn paragraph(x: Int, y: Int, lines: [Text]) -> Html {
  drawn = List.filled_by(lines.size, index => line_of_paragraph(x, y, index, lines[index]))
  "{drawn}"
}

// A paragraph with a bullet for each item. If an item has more lines, they're indented under it.
pub fn bullets(x: Int, y: Int, items: [Text]) -> Html {
  var drawn = List<Html>()
  for item in items {
    for index, line in item.lines() {
      (indent, bullet) = if index == 0 { (0, "• ") } else { (8, "") }
      drawn.push(line_of_paragraph(x + indent, y, drawn.size, "{bullet}{line}"))
    }
  }

  "{drawn}"
}

fn line_of_paragraph(x: Int, first_y: Int, index: Size, words: Str) -> Html {
  """
    <text x="{x}" y="{first_y + 17 * index}" font-size="12.5">{words}</text>

    """
}

// SVG doesn't wrap text, so this estimates each word's width.
pub fn small_print(x: Int, y: Int, words: Str, room: Int) -> List<Html> {
  var drawn = List<Html>()
  for index, line in wrapping.at_spaces(words, F64(room), word => 5.2 * F64(word.char_count())) {
    drawn.push("""
      <text class="small" x="{x}" y="{y + 12 * index}" font-size="10">{line}</text>

      """)
  }

  drawn
}

// An entry's number in a disc, centered on x and y.
pub fn badge(x: Int, y: Int, number: Int, radius: Int = 10) -> Html {
  """
    <circle cx="{x}" cy="{y}" r="{radius}" fill="#1d3f72" stroke="#fff"/>
    <text x="{x}" y="{y + radius * 4 / 9}" font-size="{radius * 5 / 4}" font-weight="bold" text-anchor="middle" fill="#fff">{number}</text>

    """
}
