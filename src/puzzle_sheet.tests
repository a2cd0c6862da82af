import ./maker

fn without_entries(svg: Str) -> Text {
  svg.lines().filter(line => not line.starts_with(`<text class="entry"`)).join("\n")
}

test "nothing but the diary's own lines depends on the flight" {
  level = each(Level.all)
  puzzle = maker.make(1, level)
  sheet = draw(puzzle.land, puzzle.entries, 1, level)
  another_flight = draw(puzzle.land, maker.make(2, level).entries, 1, level)
  expect sheet != another_flight
  expect without_entries(sheet) == without_entries(another_flight)
}
