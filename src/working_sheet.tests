import ./fixtures { valley, valley_diary }
import ./grid
import ./level { Level }
import ./paper

test "the working page names no square of any level's map, even as an example" {
  level = each(Level.all)
  label = Label { number: 1, level, pupil_name: "Ann" }
  sheet = paper.read(empty(level.max_starts, level.legs + 1, label).xml())
  words = paper.texts(sheet).map(text => text.words).join(" ")
  expect not grid.squares(level.map_size).any(square => words.contains(square.reference()))
}

test "the longest table leaves a margin at the foot of the page" {
  level = each(Level.all)
  expect row_top(level.max_starts) <= 1123 - 38  // That's 10 mm.
}

test "only the real journey is bold and heavily outlined, so it stands out in gray" {
  label = Label { number: 1, level: :easy, pupil_name: "Ann" }
  sheet = paper.read(filled(Puzzle(valley(), valley_diary()), label).xml())
  rows = paper.groups(sheet, "row")
  expect rows.map(row => row.any(item => item.words.starts_with("landed at "))) == [false, true]
  expect rows.map(row => row.any(item => item.get("font-weight") == "bold")) == [false, true]
  expect rows.map(row => row.any(item => {
    item.get("stroke-width") == "3" and item.gray_of("stroke") is some(gray) and gray < 0.2
  })) == [false, true]
}
