// The teacher's key: the real journey, and a small map of the candidates after each entry.
import markup
import unicode/wrapping
import ./diary { Entry }
import ./grid { MapSize, Position, Square }
import ./map_drawing { Frame, cell }
import ./mark { Mark, arrow }
import ./page { Label, margin }
import ./puzzle { Puzzle }
import ./stage { Stage, stage_after }
import ./story
import ./tracker { Candidate }
import ./wording

const journey_frame = Frame { x: 62, y: 130, width: 360, font_size: 12 }
const corner_offset = 21  // How far the route's marks are from a square's center, across and up.
const panels_y = 574
const panel_height = 268  // This leaves room for the longest caption at any level.
const max_panel_map_width = 180

pub fn draw(puzzle: Puzzle, label: Label) -> Html {
  land = puzzle.land
  names = story.place_names(land, label.number)
  stages = List.filled_by(puzzle.entries.size, index => stage_after(puzzle, index))
  place = story.landing_name(puzzle, label.number)
  answer = "The flock landed in square {puzzle.landing.square.reference()}, at {place}. "
    + "It set out from {position_words(puzzle.start)}."

  layers = map_drawing.tiles(land) + route(stages, land.size) + name_plates(names, land.size)
  var body: List<Html> = [
    page.heading(margin, 114, answer),
    journey_frame.around(land.size, layers),
    worked_diary(puzzle.entries, stages),
    panels_legend(),
  ]
  for index, stage in stages { body.push(panel(puzzle, index, stage)) }
  page.svg("Where the Flock Landed: the Key", label, body)
}

fn position_words(position: Position) -> Text {
  "{position.square.reference()}, facing {position.heading.name}"
}

// The flock's track, with each entry's number where it was written, and the plane where it landed.
// It keeps to the squares' top left corners, which the landmarks' pictures leave free.
fn route(stages: [Stage], size: MapSize) -> List<Html> {
  corners = stages.map(stage => {
    (x, y) = map_drawing.center(stage.flock.square, size)
    (x - corner_offset, y - corner_offset)
  })

  points = corners.map(((x, y)) => "{x},{y}").join(" ")
  var drawn: List<Html> = [
    veil(size, 0.3),
    """
      <g fill="none" stroke-linejoin="round">
      <polyline points="{points}" stroke="#fff" stroke-width="6"/>
      <polyline class="route" points="{points}" stroke="#c8402f" stroke-width="4"/>
      </g>

      """,
    start_arrow(stages[0].flock, size),
  ]
  for index, (x, y) in corners {
    drawn.push(
      if index < stages.size - 1 {
        page.badge(x, y, index + 1, radius: 11)
      } else {
        """
          <circle cx="{x}" cy="{y}" r="12" fill="#fff" stroke="#c8402f" stroke-width="1.5"/>
          <use href="#plane" transform="translate({x} {y}) rotate({stages[index].flock.heading.degrees}) scale(0.46)"/>

          """
      }
    )
  }

  drawn
}

// Shows the start's heading, just below the first entry's number. The track may run under it, so
// it has a white disc of its own.
fn start_arrow(start: Position, size: MapSize) -> Html {
  (x, y) = map_drawing.center(start.square, size)
  """
    <g transform="translate({x - corner_offset} {y + 1}) scale(0.45)">
    <circle cx="0" cy="0" r="24" fill="#fff"/>{arrow(:flock, 0, 0, start.heading.degrees)}</g>

    """
}

// The place names, each on a pale strip, so that it can be read where the route passes under it.
fn name_plates(names: Map<Square, Text>, size: MapSize) -> List<Html> {
  var strips = List<Html>()
  for square, _ in names {
    (x, y) = map_drawing.center(square, size)
    strips.push("""
      <rect x="{x - 29}" y="{y + 19}" width="58" height="10" fill="#fff" opacity="0.7"/>

      """)
  }

  strips + map_drawing.labels(names, size)
}

// Fades the map, so that what's drawn over it stands out.
fn veil(size: MapSize, opacity: F64) -> Html {
  """
    <rect width="{size * cell}" height="{size * cell}" fill="#fff" opacity="{opacity}"/>

    """
}

// The diary again, with where the flock really was at each entry.
fn worked_diary(entries: [Entry], stages: [Stage]) -> Html {
  x = journey_frame.x + journey_frame.width + 44
  var drawn = List<Html>()
  for index, line in wording.diary_lines(entries) {
    y = journey_frame.y + 12 + index * (journey_frame.width + 8) / entries.size
    drawn.push("""
      {page.badge(x - 16, y - 4, index + 1)}<text x="{x}" y="{y}" font-size="12.5" font-weight="bold">{position_words(stages[index].flock)}</text>
      {small_print(x, y + 14, line, page.width - margin - x)}
      """)
  }

  "{drawn}"
}

// SVG doesn't wrap text, so this estimates each word's width.
fn small_print(x: Int, y: Int, words: Str, width: Int) -> List<Html> {
  var drawn = List<Html>()
  for index, line in wrapping.at_spaces(words, F64(width), word => 5.2 * F64(word.char_count())) {
    drawn.push("""
      <text class="small" x="{x}" y="{y + 12 * index}" font-size="10">{line}</text>

      """)
  }

  drawn
}

fn panels_legend() -> Html {
  var drawn: List<Html> = [page.heading(margin, panels_y - 38, "How the candidates dwindle")]
  for index, mark in Mark.all {
    drawn.push("""
      <g transform="translate({350 + 118 * index} {panels_y - 38})">
      <g transform="scale(0.35)">{arrow(mark, 0, -12, 0)}</g>
      <text x="11" font-size="11">{mark.meaning}</text>
      </g>

      """)
  }

  drawn.push(page.paragraph(margin, panels_y - 18, [
    "Arrows show where the plane could be after each entry. A journey that leaves the map is ruled out, and has no arrow.",
  ]))
  "{drawn}"
}

// The panels are set out in two rows.
fn panel(puzzle: Puzzle, index: Size, stage: Stage) -> Html {
  columns = puzzle.entries.size.ceil_div(2)
  slot = (page.width - 2 * margin) / columns
  width = min(slot - 20, max_panel_map_width)
  x = margin + slot * (index % columns) + (slot - width) / 2 + 6
  y = panels_y + panel_height * (index / columns)

  size = puzzle.land.size
  marks = stage.marks(puzzle.entries[index], size)
  layers = map_drawing.tiles(puzzle.land) + [veil(size, 0.55)] + arrows(marks, size)
  map = Frame { x, y: y + 22, width, font_size: 8 }.around(size, layers)
  count =
    page.heading(x + 26, y + 13, stage.fitting.size.with_noun("position fits", "positions fit"))
  caption = small_print(x, y + width + 48, ruled_out_words(stage.ruled_out), width)
  """
    <g class="panel">
    {page.badge(x + 10, y + 8, index + 1)}{count}{map}{caption}</g>

    """
}

fn arrows(marks: [(Mark, Position)], size: MapSize) -> List<Html> {
  marks.map(((mark, position)) => {
    (x, y) = map_drawing.center(position.square, size)
    is_shared = marks.count(((_, other)) => other.square == position.square) > 1
    arrow(mark, x, y, position.heading.degrees, is_shared)
  })
}

// Names each candidate by its start, as a pupil would have listed it.
fn ruled_out_words(ruled_out: [Candidate]) -> Text {
  if ruled_out.is_empty() { return "" }
  starts = ruled_out.map(candidate => candidate.start.reference())
  "Starts ruled out: {starts.join(", ")}"
}
