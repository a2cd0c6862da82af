// Draws the countryside as SVG, with north at the top.
import markup
import ./countryside { Countryside, Terrain }
import ./grid { MapSize, Square }

// The width of a square in a map's own units, which terrain.svg is drawn in.
pub const cell = 60

// In the map's own units, which run down the page.
pub fn center(square: Square, size: MapSize) -> (Int, Int) {
  (square.column * cell + cell / 2, (size - square.row) * cell - cell / 2)
}

fn ground_color(terrain: Terrain) -> Literal {
  match terrain.kind {
    none => "#f7f3d6"
    some(:wood) => "#d7e8b9"
    some(:lake) => "#e2f0e6"
    some(:village) => "#f5e0c3"
  }
}

// One square, with its top left corner at x and y.
pub fn tile(terrain: Terrain, x: Int, y: Int) -> Html {
  """
    <rect x="{x}" y="{y}" width="{cell}" height="{cell}" fill="{ground_color(terrain)}" stroke="#8f8a6e"/>
    <use href="#{terrain}" x="{x}" y="{y}"/>

    """
}

pub fn tiles(land: Countryside) -> List<Html> {
  grid.squares(land.size).map(square => {
    (x, y) = center(square, land.size)
    tile(land.at(square), x - cell / 2, y - cell / 2)
  })
}

pub fn labels(names: Map<Square, Text>, size: MapSize) -> List<Html> {
  var drawn = List<Html>()
  for square, name in names {
    (x, y) = center(square, size)
    drawn.push("<text x='{x}' y='{y + 26}' font-size='8.5' text-anchor='middle'>{name}</text>\n")
  }

  drawn
}

// Fades the map, so that what's drawn over it stands out.
pub fn veil(size: MapSize, opacity: F64) -> Html {
  """
    <rect width="{size * cell}" height="{size * cell}" fill="#fff" opacity="{opacity}"/>

    """
}

// Where a map goes on the page. Its letters and numbers go just outside.
pub data Frame { x: Int, y: Int, width: Int, font_size: Int }

// Scales `layers` from the map's own units to fit the frame.
pub fn Frame.around(self, size: MapSize, layers: [Html]) -> Html {
  var references = List<Html>()
  for index in 0..size {
    along = (2 * index + 1) * @width / (2 * size)
    references.push("""
      <text x="{along}" y="{@width + @font_size + 2}">{grid.column_letter(index)}</text>
      <text x="{-@font_size + 1}" y="{@width - along + @font_size / 3}">{index + 1}</text>

      """)
  }

  scale = F64(@width) / F64(size * cell)
  """
    <g class="map" transform="translate({@x} {@y})">
    <g transform="scale({scale})">
    {layers}</g>
    <rect width="{@width}" height="{@width}" fill="none" stroke="#33302a" stroke-width="1.5"/>
    <g font-size="{@font_size}" font-weight="bold" text-anchor="middle">
    {references}</g>
    </g>

    """
}
