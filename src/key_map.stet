// The key's big map, which shows the real journey.
import markup
import ./countryside { Countryside }
import ./grid { MapSize, Position, Square }
import ./map_drawing { Frame }
import ./mark { arrow }
import ./page

const corner_offset = 21  // How far the route's marks are from a square's center, across and up.

// `flight` has the flock's position at each entry.
pub fn draw(frame: Frame, land: Countryside, names: Map<Square, Text>, flight: [Position]) -> Html {
  layers = map_drawing.tiles(land) + route(flight, land.size) + name_plates(names, land.size)
  frame.around(land.size, layers)
}

// The flock's track, with each entry's number where it was written, and the plane where it landed.
// It keeps to the squares' top left corners, which the landmarks' pictures leave free.
fn route(flight: [Position], size: MapSize) -> List<Html> {
  corners = flight.map(position => {
    (x, y) = map_drawing.center(position.square, size)
    (x - corner_offset, y - corner_offset)
  })

  points = corners.map(((x, y)) => "{x},{y}").join(" ")
  var drawn: List<Html> = [
    map_drawing.veil(size, 0.3),
    """
      <g fill="none" stroke-linejoin="round">
      <polyline points="{points}" stroke="#fff" stroke-width="6"/>
      <polyline class="route" points="{points}" stroke="#c8402f" stroke-width="4"/>
      </g>

      """,
    start_arrow(flight[0], size),
  ]
  for index, (x, y) in corners {
    drawn.push(
      if index < flight.size - 1 {
        page.badge(x, y, index + 1, radius: 11)
      } else {
        """
          <circle cx="{x}" cy="{y}" r="12" fill="#fff" stroke="#c8402f" stroke-width="1.5"/>
          <use href="#plane" transform="translate({x} {y}) rotate({flight[index].heading.degrees}) scale(0.46)"/>

          """
      }
    )
  }

  drawn
}

// Shows the start's heading, just below the first entry's number. The track may run under it, so
// it has a white disc of its own.
fn start_arrow(start: Position, size: MapSize) -> Html {
  (x, y) = map_drawing.center(start.square, size)
  """
    <g transform="translate({x - corner_offset} {y + 1}) scale(0.45)">
    <circle cx="0" cy="0" r="24" fill="#fff"/>{arrow(:flock, 0, 0, start.heading.degrees)}</g>

    """
}

// The place names, each on a pale strip, so that it can be read where the route passes under it.
fn name_plates(names: Map<Square, Text>, size: MapSize) -> List<Html> {
  var strips = List<Html>()
  for square, _ in names {
    (x, y) = map_drawing.center(square, size)
    strips.push("""
      <rect x="{x - 29}" y="{y + 19}" width="58" height="10" fill="#fff" opacity="0.7"/>

      """)
  }

  strips + map_drawing.labels(names, size)
}
