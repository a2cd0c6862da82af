// A pupil who has only the printed sheets. It reads the SVG and the diary's English, and tries
// every start. It uses nothing of the program's, and goes by where things are on the page.
import ./paper { Item, Spot }

// A square, counted from the map's top left, and a step of one square forward.
pub data Arrow { x: Int, y: Int, dx: Int, dy: Int }

// One map on a sheet: its top left corner, and all that's printed on it or along its edges.
pub data Chart { corner: Spot, items: List<Item> }

const picture_width = 60.0

fn between(text: Str, before: Str, after: Str) -> Text {
  rest = text.cut_text(before).1 else panic("the sheet lacks something")
  rest.cut_text(after).0
}

fn is_terrain(item: Item) -> Bool { item.picture() is some(id) and id != "plane" }

// The first map among these items.
pub fn read_map(printed: [Item]) -> Chart {
  items = paper.groups(printed, "map")[0]
  Chart { corner: paper.nearest(items.filter(is_terrain), Spot {}).spot, items }
}

// Before it's rotated, a mark points up the page.
pub fn Chart.arrow_at(self, spot: Spot) -> Arrow {
  width = picture_width * @corner.scale
  angle = spot.degrees.to_radians()
  Arrow {
    x: whole(((spot.x - @corner.x) / width).floor()),
    y: whole(((spot.y - @corner.y) / width).floor()),
    dx: whole(angle.sin().round()),
    dy: -whole(angle.cos().round()),
  }
}

fn whole(number: F64) -> Int { number.to_int() else panic("that's nowhere on the page") }

// Each square's picture.
pub fn Chart.pictures(self) -> Map<(Int, Int), Text> {
  Map.of_pairs(@items.filter(is_terrain).filter_map(tile => {
    middle = tile.spot.shifted(picture_width / 2.0, picture_width / 2.0)
    (@arrow_at(middle).square(), try tile.picture())
  }))
}

pub fn Chart.words_in(self, square: (Int, Int)) -> List<Text> {
  paper.texts(@items)
    .filter(text => @arrow_at(text.spot).square() == square)
    .map(text => text.words)
}

// The letter below the arrow's column, and the number to the left of its row.
pub fn Chart.reference(self, arrow: Arrow) -> Text {
  size = @items.count(is_terrain).isqrt()
  (@words_in((arrow.x, size)) + @words_in((-1, arrow.y))).join("")
}

// The squares that the line on the key's large map joins.
pub fn Chart.route(self) -> List<(Int, Int)> {
  line = @items.first_where(item => item.get("class") == "route") else panic("there's no route")
  line.points().map(point => @arrow_at(point).square())
}

// The outlines that have been seen to point up the page.
const large_arrow = "M0-22l19 42l-19-11l-19 11z"
const small_arrow = "M0-31l10 19h-20z"

// A large arrow fills its square, and a small one takes only the side that it faces.
pub fn Chart.has_hidden_arrow(self) -> Bool {
  drawn = @items.filter(item => item.tag == "path")
  arrows = drawn.map(item => @arrow_at(item.spot))
  drawn.any(item => {
    arrow = @arrow_at(item.spot)
    is_large = item.get("d") == large_arrow
    arrows.count(other => other == arrow or (is_large and other.square() == arrow.square())) > 1
  })
}

// The arrows with the same colors as the one that the key's legend has beside `meaning`.
pub fn Chart.arrows(self, key: [Item], meaning: Str) -> List<Arrow> {
  label = key.first_where(item => item.words == meaning) else panic("the legend lacks a mark")
  sample = paper.nearest(key.filter(item => item.tag == "path"), label.spot)
  @items.filter(item => item.tag == "path" and colors(item) == colors(sample)).map(item => {
    shape = item.get("d")
    if shape != large_arrow and shape != small_arrow { panic("that isn't a known arrow") }
    @arrow_at(item.spot)
  })
}

fn colors(item: Item) -> (Text?, Text?) { (item.get("fill"), item.get("stroke")) }

// The number that's printed closest to the item.
pub fn number_beside(printed: [Item], item: Item) -> Int? {
  paper.nearest(printed.filter(other => other.words.to_int() is not none), item.spot).words.to_int()
}

// Reads down the page from a heading, as far as the next one.
pub fn small_print_below(printed: [Item], heading: Item) -> Text {
  below = paper.texts(printed)
    .filter(text => text.spot.x == heading.spot.x and text.spot.y > heading.spot.y)
    .sorted_by(text => text.spot.y)
  end = below.find_where(text => text.get("class") != "small") else below.size
  below[..end].map(text => text.words).join(" ")
}

pub fn read_diary(sheet: [Item]) -> List<Text> {
  entries = sheet.filter(item => item.get("class") == "entry").sorted_by(entry => entry.spot.y)
  for index, entry in entries {
    if number_beside(sheet, entry) != index + 1 { panic("the diary is misnumbered") }
  }

  entries.map(entry => entry.words)
}

pub fn Arrow.square(self) -> (Int, Int) { (@x, @y) }
fn Arrow.turned_right(self) -> Arrow { Arrow { ..self, dx: -@dy, dy: @dx } }
fn Arrow.turned_left(self) -> Arrow { Arrow { ..self, dx: @dy, dy: -@dx } }

fn Arrow.forward(self, squares: Int) -> Arrow {
  Arrow { ..self, x: @x + @dx * squares, y: @y + @dy * squares }
}

pub fn Arrow.facing(self) -> Text {
  if @dy < 0 { "north" } else if @dy > 0 { "south" } else if @dx > 0 { "east" } else { "west" }
}

fn looked_at(plane: Arrow, words: Str) -> Arrow {
  match words {
    "Below us" => plane
    "Just ahead" => plane.forward(1)
    "On our left" => plane.turned_left().forward(1)
    "On our right" => plane.turned_right().forward(1)
    else => {
      dx = words.count("east") - words.count("west")
      dy = words.count("south") - words.count("north")
      if dx == 0 and dy == 0 { panic("the pupil doesn't know where to look") }
      Arrow { ..plane, dx, dy }.forward(1)
    }
  }
}

fn looks_like(picture: Str, words: Str) -> Bool {
  match words {
    "a landmark in the mist" => picture != "fields"
    "a wood" | "a lake" | "a village" => picture.ends_with(words.trim_prefix("a "))
    else => picture.split('_').all(word => words.contains(word))
  }
}

// Returns none if the sentence isn't true of this plane.
pub fn follow_sentence(pictures: Map<(Int, Int), Text>, plane: Arrow, sentence: Str) -> Arrow? {
  if sentence == "We took off" { return plane }
  if sentence.starts_with("My compass") {
    return if sentence.ends_with(plane.facing()) { plane } else { none }
  }

  if sentence.starts_with("We ") {
    var moved = plane
    if sentence.contains("turned left") { moved = moved.turned_left() }
    if sentence.contains("turned right") { moved = moved.turned_right() }
    moved = moved.forward(match between(sentence, "flew ", " square") {
      "one" => 1
      "two" => 2
      "three" => 3
      else => panic("the pupil doesn't know how far that is")
    })

    return if pictures.has((moved.x, moved.y)) { moved } else { none }
  }

  singular = sentence.replace(" were ", " was ")
  (place, some(thing)) = singular.cut_text(" was ") else panic("the pupil can't read a sentence")
  seen = looked_at(plane, place)
  if looks_like(try pictures.get((seen.x, seen.y)), thing) { plane } else { none }
}

fn follow_diary(pictures: Map<(Int, Int), Text>, start: Arrow, diary: [Text]) -> Arrow? {
  var plane = start
  for line in diary {
    for sentence in line.trim_suffix(".").split('.') {
      plane = try follow_sentence(pictures, plane, sentence.trim())
    }
  }

  plane
}

// Every start that fits these lines, and where they lead from it.
pub fn solve(pictures: Map<(Int, Int), Text>, diary: [Text]) -> Map<Arrow, Arrow> {
  var journeys = Map<Arrow, Arrow>()
  for (x, y), _ in pictures {
    for (dx, dy) in [(0, -1), (1, 0), (0, 1), (-1, 0)] {
      start = Arrow { x, y, dx, dy }
      if follow_diary(pictures, start, diary) is some(end) { journeys[start] = end }
    }
  }

  journeys
}

// The table of starts as the pupil would fill it in, with a cross where each fails.
pub fn fill_table(sheet: [Item]) -> List<List<Text>> {
  (map, diary) = (read_map(sheet), read_diary(sheet))
  solve(map.pictures(), diary[..1])
    .keys()
    .sorted_by(
      start => (start.x, -start.y, "north east south west".cut_text(start.facing()).0.size)
    )
    .map(start => {
      var cells = List<Text>()
      reason = fill_row(edit cells, map, diary, start)
      cells.grow_to(diary.size, "")
      cells + [reason]
    })
}

// Returns what goes in the last column.
fn fill_row(edit cells: List<Text>, map: Chart, diary: [Text], start: Arrow) -> Text {
  pictures = map.pictures()
  var plane = start
  for line in diary {
    for sentence in line.trim_suffix(".").split_text(". ") {
      plane = follow_sentence(pictures, plane, sentence) else {
        cells.push(if sentence.starts_with("We ") { "×" } else { "{map.position(plane)} ×" })
        return why_untrue(pictures, plane, sentence)
      }
    }

    cells.push(map.position(plane))
  }

  "landed at {map.words_in(plane.square())[0]}"
}

fn Chart.position(self, plane: Arrow) -> Text {
  "{@reference(plane)}({plane.facing()[..1].upper_ascii()})"
}

const legend: List<Text> = [
  "open fields",
  "a pine wood",
  "an oak wood",
  "a lake with an island",
  "a lake with a boat",
  "a village with a church",
  "a village with a windmill",
]

fn why_untrue(pictures: Map<(Int, Int), Text>, plane: Arrow, sentence: Str) -> Text {
  if sentence.starts_with("We ") { return "flew off the map" }
  if sentence.starts_with("My compass") { return "was facing {plane.facing()}" }
  place = sentence.replace(" were ", " was ").cut_text(" was ").0
  picture = pictures.get(looked_at(plane, place).square()) else return "looked past the edge"
  "saw {legend.filter(words => looks_like(picture, words)).join(" or ")}"
}
