// The lower half of the key: a small map for each entry, which shows the candidates dwindling.
import markup
import ./grid { MapSize, Position }
import ./map_drawing { Frame }
import ./mark { Mark, arrow }
import ./page { margin }
import ./puzzle { Puzzle }
import ./stage { Stage }
import ./tracker { Candidate }

const panels_y = 574
const panel_height = 268  // This leaves room for the longest caption at any level.
const max_panel_map_width = 180

pub fn draw(puzzle: Puzzle, stages: [Stage]) -> List<Html> {
  var drawn: List<Html> = [legend()]
  for index, stage in stages { drawn.push(panel(puzzle, index, stage)) }
  drawn
}

fn legend() -> Html {
  var drawn: List<Html> = [page.heading(margin, panels_y - 38, "How the candidates dwindle")]
  for index, mark in Mark.all {
    drawn.push("""
      <g transform="translate({350 + 118 * index} {panels_y - 38})">
      <g transform="scale(0.35)">{arrow(mark, 0, -12, 0)}</g>
      <text x="11" font-size="11">{mark.meaning}</text>
      </g>

      """)
  }

  drawn.push(page.paragraph(margin, panels_y - 18, [
    "Arrows show where the plane could be after each entry. A journey that leaves the map is ruled out, and has no arrow.",
  ]))
  "{drawn}"
}

// The panels are set out in two rows.
fn panel(puzzle: Puzzle, index: Size, stage: Stage) -> Html {
  columns = puzzle.entries.size.ceil_div(2)
  slot = (page.width - 2 * margin) / columns
  width = min(slot - 20, max_panel_map_width)
  x = margin + slot * (index % columns) + (slot - width) / 2 + 6
  y = panels_y + panel_height * (index / columns)

  size = puzzle.land.size
  marks = stage.marks(puzzle.entries[index], size)
  layers = map_drawing.tiles(puzzle.land) + [map_drawing.veil(size, 0.55)] + arrows(marks, size)
  map = Frame { x, y: y + 22, width, font_size: 8 }.around(size, layers)
  count =
    page.heading(x + 26, y + 13, stage.fitting.size.with_noun("position fits", "positions fit"))
  caption = page.small_print(x, y + width + 48, ruled_out_words(stage.ruled_out), width)
  """
    <g class="panel">
    {page.badge(x + 10, y + 8, index + 1)}{count}{map}{caption}</g>

    """
}

fn arrows(marks: [(Mark, Position)], size: MapSize) -> List<Html> {
  marks.map(((mark, position)) => {
    (x, y) = map_drawing.center(position.square, size)
    is_shared = marks.count(((_, other)) => other.square == position.square) > 1
    arrow(mark, x, y, position.heading.degrees, is_shared)
  })
}

// Names each candidate by its start, as a pupil would have listed it.
fn ruled_out_words(ruled_out: [Candidate]) -> Text {
  if ruled_out.is_empty() { return "" }
  starts = ruled_out.map(candidate => candidate.start.reference())
  "Starts ruled out: {starts.join(", ")}"
}
