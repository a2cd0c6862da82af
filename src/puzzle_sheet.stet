// The pupil's sheet. It's handed the map and the diary but not the Puzzle, so it can't print the
// answer by mistake.
import markup
import ./countryside { Countryside, Terrain }
import ./diary { Entry }
import ./map_drawing { Frame }
import ./page { Label, margin }
import ./story
import ./wording

const map_frame = Frame { x: 64, y: 140, width: 520, font_size: 14 }
const sidebar_x = 600
const diary_y = 712

pub fn draw(land: Countryside, entries: [Entry], label: Label) -> Html {
  place_names = map_drawing.labels(story.place_names(land, label.number), land.size)
  page.svg("Where Did the Flock Land?", label, [
    introduction(),
    map_frame.around(land.size, map_drawing.tiles(land) + place_names),
    sidebar(),
    diary_page(entries, label.number),
    instructions(label.pupil_name),
  ])
}

fn introduction() -> Html {
  words = page.paragraph(margin, 110, [
    "A pilot led seven young geese across this countryside, and kept a diary on the way.",
    "She forgot to say where they set out, but only one journey fits all that she wrote.",
  ])
  """
    <use href="#flock" transform="translate(722 66) rotate(78)"/>
    {words}
    """
}

// The compass rose, the legend and a reminder of whose left is meant.
fn sidebar() -> Html {
  var legend = List<Html>()
  for index, terrain in Terrain.all {
    y = 122 + 42 * index
    legend.push("""
      <g transform="translate(0 {y}) scale(0.62)">{map_drawing.tile(terrain, 0, 0)}</g>
      <text x="43" y="{y + 23}" font-size="10.5">{wording.terrain_words(terrain)}</text>

      """)
  }

  """
    <g transform="translate({sidebar_x} {map_frame.y})">
    <use href="#rose" x="75" y="54"/>
    {legend}<use href="#plane" transform="translate(75 456) rotate(180)"/>
    <g font-size="12" font-weight="bold"><text x="45" y="463" text-anchor="end">right</text><text x="105" y="463">left</text></g>
    <g font-size="10.5" text-anchor="middle">
    <text x="75" y="496">Flying south, the pilot has</text><text x="75" y="510">the east on her left.</text>
    </g>
    </g>

    """
}

// The lines spread out to fill the same space at every level.
fn diary_page(entries: [Entry], number: u32) -> Html {
  width = page.width - 2 * margin
  line_height = 200 / entries.size
  var lines = List<Html>()
  for index, line in wording.diary_lines(entries) {
    top = 12 + line_height * index
    middle = top + line_height / 2
    lines.push("""
      <path d="M0 {top}h{width}" stroke="#ddd6bd"/>
      {page.badge(22, middle, index + 1)}<text class="entry" x="42" y="{middle + 5}" font-size="14">{line}</text>

      """)
  }

  heading = page.heading(12, 2, "The pilot's diary")
  """
    <g transform="translate({margin} {diary_y})">
    <rect y="-20" width="{width}" height="232" rx="6" fill="#fffdf4" stroke="#8f8a6e"/>
    {heading}<text x="{width - 12}" y="1" font-size="12.5" font-style="italic" text-anchor="end">{story.aside(number)}</text>
    {lines}</g>

    """
}

fn instructions(pupil_name: Str?) -> Html {
  rules = page.bullets(margin, 948, [
    "Left and right are the pilot's. In each entry the plane turns first, then flies, and then the pilot looks around.",
    "“Below us” is the plane's own square. Anything else that she sees is in the very next square in that direction.",
    "A landmark is any wood, lake or village. The plane only faces north, east, south or west, and never leaves the map.",
    "Nothing in the diary is past the edge of the map.",
    "Tip: draw an arrow for every square and direction that fits entry 1. Follow each one until an entry rules it out.",
  ])
  name: Html = if pupil_name is some(words) {
    page.fitted_name(114, 1082, words, 15, 630)
  } else {
    ""
  }

  name_line_end = if pupil_name is none { 336 } else { 750 }
  """
    {rules}<g font-size="16" font-weight="bold">
    <text x="{margin}" y="1052">The flock landed in square</text><text x="344" y="1052">at a place called</text>
    </g>
    <text x="{margin}" y="1084" font-size="12.5">Your name</text>
    {name}<path d="M256 1054h80M476 1054H750M110 1086H{name_line_end}" stroke="#33302a"/>

    """
}
