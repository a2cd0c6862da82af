// A pupil who has only the printed sheets. It reads the SVG and the diary's English, and tries
// every start. It uses nothing of the program's, and works in the page's own coordinates.

// The middle of a square, and a step of one square forward. y runs down the page.
pub data Arrow { x: Int, y: Int, dx: Int, dy: Int }

const square_width = 60

fn between(text: Str, before: Str, after: Str) -> Text {
  rest = text.cut_text(before).1 else panic("the sheet lacks something")
  rest.cut_text(after).0
}

fn number_between(text: Str, before: Str, after: Str) -> Int {
  between(text, before, after).to_int() else panic("that isn't a number")
}

// Each square's picture, by the square's middle.
pub fn read_map(svg: Str) -> Map<(Int, Int), Text> {
  var pictures = Map<(Int, Int), Text>()
  for line in between(svg, `<g class="map"`, "</g>").lines() {
    if not line.starts_with("<use") or line.contains("#plane") { continue }
    x = number_between(line, ` x="`, `"`) + square_width / 2
    y = number_between(line, ` y="`, `"`) + square_width / 2
    pictures[(x, y)] = between(line, "#", `"`)
  }

  pictures
}

pub fn read_diary(svg: Str) -> List<Text> {
  svg.lines().filter(line => line.contains(`class="entry"`)).map(line => between(line, ">", "<"))
}

// The arrows of one class in a panel of the key. Before it's rotated, an arrow points up the page.
pub fn read_arrows(panel: Str, class: Str) -> List<Arrow> {
  panel.lines().filter(line => line.starts_with("<path class=\"{class}\"")).map(line => {
    place = between(line, "translate", "rotate")
    var arrow = Arrow {
      x: number_between(place, "(", " "),
      y: number_between(place, " ", ")"),
      dx: 0,
      dy: -1,
    }

    for _ in 0..number_between(line, "rotate(", ")") / 90 { arrow = arrow.turned_right() }
    arrow
  })
}

fn Arrow.turned_right(self) -> Arrow { Arrow { ..self, dx: -@dy, dy: @dx } }
fn Arrow.turned_left(self) -> Arrow { Arrow { ..self, dx: @dy, dy: -@dx } }

fn Arrow.forward(self, squares: Int) -> Arrow {
  Arrow { ..self, x: @x + @dx * squares * square_width, y: @y + @dy * squares * square_width }
}

pub fn Arrow.facing(self) -> Text {
  if @dy < 0 { "north" } else if @dy > 0 { "south" } else if @dx > 0 { "east" } else { "west" }
}

pub fn Arrow.reference(self, pictures: Map<(Int, Int), Text>) -> Text {
  column = @x / square_width
  "{"ABCDEFGHIJ"[column..column + 1]}{pictures.size.isqrt() - @y / square_width}"
}

// The name that's printed at the foot of the arrow's square.
pub fn Arrow.place_name(self, svg: Str) -> Text {
  between(between(svg, "<text x='{@x}' y='{@y + 26}'", "\n"), ">", "<")
}

fn looked_at(plane: Arrow, words: Str) -> Arrow {
  match words {
    "Below us" => plane
    "Just ahead" => plane.forward(1)
    "On our left" => plane.turned_left().forward(1)
    "On our right" => plane.turned_right().forward(1)
    else => {
      dx = words.count("east") - words.count("west")
      dy = words.count("south") - words.count("north")
      if dx == 0 and dy == 0 { panic("the pupil doesn't know where to look") }
      Arrow { ..plane, dx, dy }.forward(1)
    }
  }
}

fn looks_like(picture: Str, words: Str) -> Bool {
  match words {
    "a landmark in the mist" => picture != "fields"
    "a wood" | "a lake" | "a village" => picture.ends_with(words.trim_prefix("a "))
    else => picture.split('_').all(word => words.contains(word))
  }
}

// Returns none if the sentence isn't true of this plane.
fn follow_sentence(pictures: Map<(Int, Int), Text>, plane: Arrow, sentence: Str) -> Arrow? {
  if sentence == "We took off" { return plane }
  if sentence.starts_with("My compass") {
    return if sentence.ends_with(plane.facing()) { plane } else { none }
  }

  if sentence.starts_with("We ") {
    var moved = plane
    if sentence.contains("turned left") { moved = moved.turned_left() }
    if sentence.contains("turned right") { moved = moved.turned_right() }
    moved = moved.forward(match between(sentence, "flew ", " square") {
      "one" => 1
      "two" => 2
      "three" => 3
      else => panic("the pupil doesn't know how far that is")
    })

    return if pictures.has((moved.x, moved.y)) { moved } else { none }
  }

  singular = sentence.replace(" were ", " was ")
  (place, some(thing)) = singular.cut_text(" was ") else panic("the pupil can't read a sentence")
  seen = looked_at(plane, place)
  if looks_like(try pictures.get((seen.x, seen.y)), thing) { plane } else { none }
}

fn follow_diary(pictures: Map<(Int, Int), Text>, start: Arrow, diary: [Text]) -> Arrow? {
  var plane = start
  for line in diary {
    for sentence in line.trim_suffix(".").split('.') {
      plane = try follow_sentence(pictures, plane, sentence.trim())
    }
  }

  plane
}

// Every start that fits these lines, and where they lead from it.
pub fn solve(pictures: Map<(Int, Int), Text>, diary: [Text]) -> Map<Arrow, Arrow> {
  var journeys = Map<Arrow, Arrow>()
  for (x, y), _ in pictures {
    for (dx, dy) in [(0, -1), (1, 0), (0, 1), (-1, 0)] {
      start = Arrow { x, y, dx, dy }
      if follow_diary(pictures, start, diary) is some(end) { journeys[start] = end }
    }
  }

  journeys
}
