import ./fixtures { valley, valley_diary }
import ./level { Level }
import ./maker
import ./paper { Item }

fn without_entries(svg: Str) -> Text {
  svg.lines().filter(line => not line.starts_with(`<text class="entry"`)).join("\n")
}

test "nothing but the diary's own lines depends on the flight" {
  level = each(Level.all)
  puzzle = maker.make(1, level)
  label = Label { number: 1, level }
  sheet = draw(puzzle.land, puzzle.entries, label).xml()
  another_flight = draw(puzzle.land, maker.make(2, level).entries, label).xml()
  expect sheet != another_flight
  expect without_entries(sheet) == without_entries(another_flight)
}

fn printed_sheet(pupil_name: Text? = none) -> List<Item> {
  label = Label { number: 1, level: :easy, pupil_name }
  paper.read(draw(valley(), valley_diary(), label).xml())
}

fn only_text(sheet: [Item], words: Str) -> Item {
  [text] = sheet.filter(item => item.words == words) else panic("those words aren't there once")
  text
}

test "each point of the compass rose is at its bearing, clockwise from the top of the page" {
  sheet = printed_sheet()
  rose = sheet.first_where(item => item.picture() == "rose") else panic("there's no rose")
  for eighths, point in ["N", "NE", "E", "SE", "S", "SW", "W", "NW"] {
    label = only_text(sheet, point).spot
    bearing = (label.x - rose.spot.x).atan2(rose.spot.y - label.y).to_degrees()
    expect (bearing / 45.0).round().to_int()?.floor_mod(8) == eighths
  }
}

test "the little plane flies south, with its left to the east, as its caption says" {
  sheet = printed_sheet()
  (left, right) = (only_text(sheet, "left").spot, only_text(sheet, "right").spot)
  plane = paper.nearest(sheet.filter(item => item.picture() == "plane"), left).spot
  expect plane.degrees == 180.0
  expect right.x < plane.x < left.x
  expect (left.y - plane.y).abs() < 10.0 and (right.y - plane.y).abs() < 10.0

  caption = paper.texts(sheet).filter(text => text.spot.distance(plane.shifted(0.0, -45.0)) < 20.0)
  expect caption.map(text => text.words).join(" ")
    == "Flying south, the pilot has the east on her left."
}

test "the legend has the right picture beside each description" {
  sheet = printed_sheet()
  for (words, picture) in [
    ("open fields", "fields"),
    ("a pine wood", "pine_wood"),
    ("an oak wood", "oak_wood"),
    ("a lake with an island", "island_lake"),
    ("a lake with a boat", "boat_lake"),
    ("a village with a church", "church_village"),
    ("a village with a windmill", "windmill_village"),
  ] {
    beside = only_text(sheet, words).spot.shifted(-20.0, 0.0)
    covering = sheet.filter(item => {
      width = 60.0 * item.spot.scale
      0.0 < beside.x - item.spot.x < width and 0.0 < beside.y - item.spot.y < width
    })

    expect covering.filter_map(item => item.picture()) == [picture]
  }
}

// A puzzle only has one answer under these rules, so they have to agree with meaning.stet.
test "the sheet teaches the rules that the diary was written by" {
  words = paper.texts(printed_sheet()).map(text => text.words).join(" ")
  for rule in [
    "Left and right are the pilot's.",
    "In each entry the plane turns first, then flies, and then the pilot looks around.",
    "“Below us” is the plane's own square.",
    "Anything else that she sees is in the very next square in that direction.",
    "A landmark is any wood, lake or village.",
    "The plane only faces north, east, south or west, and never leaves the map.",
    "Nothing in the diary is past the edge of the map.",
  ] {
    expect words.contains(rule)
  }
}

test "the sheet asks for the landing place" {
  words = paper.texts(printed_sheet()).map(text => text.words)
  expect words.has("The flock landed in square") and words.has("at a place called")
}

test "a pupil's own sheet has their name filled in" {
  sheet = printed_sheet("Ann Lee")
  blank = only_text(sheet, "Your name").spot.shifted(70.0, 0.0)
  expect paper.nearest(paper.texts(sheet), blank).words == "Ann Lee"
}
