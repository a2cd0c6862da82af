// The teacher's key: the answer, the real journey, and the candidates left after each entry.
import markup
import ./diary { Entry }
import ./grid { Position }
import ./key_map
import ./key_panels
import ./map_drawing { Frame }
import ./page { Label, margin }
import ./puzzle { Puzzle }
import ./stage { stage_after }
import ./story
import ./wording

const journey_frame = Frame { x: 62, y: 130, width: 360, font_size: 12 }

pub fn draw(puzzle: Puzzle, label: Label) -> Html {
  stages = List.filled_by(puzzle.entries.size, index => stage_after(puzzle, index))
  flight = stages.map(stage => stage.flock)
  names = story.place_names(puzzle.land, label.number)
  place = story.landing_name(puzzle, label.number)
  answer = "The flock landed in square {puzzle.landing.square.reference()}, at {place}. "
    + "It set out from {position_words(puzzle.start)}."

  var body: List<Html> = [
    page.heading(margin, 114, answer),
    key_map.draw(journey_frame, puzzle.land, names, flight),
    worked_diary(puzzle.entries, flight),
  ]
  body.append(key_panels.draw(puzzle, stages))
  page.svg("Where the Flock Landed: the Key", label, body)
}

fn position_words(position: Position) -> Text {
  "{position.square.reference()}, facing {position.heading.name}"
}

// The diary again, with where the flock really was at each entry.
fn worked_diary(entries: [Entry], flight: [Position]) -> Html {
  x = journey_frame.x + journey_frame.width + 44
  var drawn = List<Html>()
  for index, line in wording.diary_lines(entries) {
    y = journey_frame.y + 12 + index * (journey_frame.width + 8) / entries.size
    drawn.push("""
      {page.badge(x - 16, y - 4, index + 1)}<text x="{x}" y="{y}" font-size="12.5" font-weight="bold">{position_words(flight[index])}</text>
      {page.small_print(x, y + 14, line, page.width - margin - x)}
      """)
  }

  "{drawn}"
}
