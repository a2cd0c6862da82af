import ./diary { Description }
import ./story
import ./tracker
import ./wording

test "every entry rules something out, and only the last leaves one" (number: u32, level: Level) {
  set_time_limit(120s)
  puzzle = make(number, level)
  expect puzzle.entries.size == level.legs + 1
  counts = List.filled_by(
    puzzle.entries.size,
    index => tracker.candidates(puzzle.land, puzzle.entries[..index + 1]).size,
  )
  expect level.min_starts <= counts[0] <= level.max_starts
  for index in 1..counts.size { expect counts[index] < counts[index - 1] }
  expect counts.last() == 1
}

test "every diary practices left, right and the compass" (number: u32, level: Level) {
  set_time_limit(120s)
  entries = make(number, level).entries
  turns = entries.filter_map(entry => entry.leg?.turn)
  sightings = entries.flat_map(entry => entry.sightings)
  expect turns.has(:left) and turns.has(:right)
  expect sightings.any(seen => seen is :ground(:side(:left | :right), _))
  expect sightings.any(seen => seen is :ground(:bearing(_), _) | :compass(_))
}

test "an easy diary keeps to the four main compass points" (number: u32) {
  for sighting in make(number, :easy).entries.flat_map(entry => entry.sightings) {
    if sighting is :ground(:bearing(point), _) { expect point is :north | :east | :south | :west }
  }
}

test "a number always makes the same puzzle, and the next makes another" {
  expect make(7, :medium) == make(7, :medium)
  expect make(7, :medium).land != make(8, :medium).land
}

test "a flight covers some ground, and never crosses its own track" (number: u32, level: Level) {
  set_time_limit(120s)
  puzzle = make(number, level)
  var position = copy puzzle.start, track: List<grid.Square> = [puzzle.start.square]
  for leg in puzzle.entries.filter_map(entry => entry.leg) {
    position.heading = position.heading.toward(leg.turn)
    for _ in 0..leg.distance {
      position.square = position.square.moved(position.heading.point, 1, puzzle.land.size)
        else panic("it left the map")
      track.push(position.square)
    }
  }

  expect Set.of(track).size == track.size
  expect F64(track.size - 1) >= 1.5 * F64(level.legs)
}

test "a diary goes from landmark to landmark, in short and varied entries" (
  number: u32,
  level: Level,
) {
  set_time_limit(120s)
  puzzle = make(number, level)
  names = story.place_names(puzzle.land, number)
  expect names.has(puzzle.start.square) and names.has(puzzle.landing.square)
  expect puzzle.entries[0].leg is none

  var described = List<Description>()
  for index, entry in puzzle.entries[1..] {
    expect entry.leg is some(leg) and 1 <= leg.distance <= 3
    expect not entry.sightings.is_empty()
    for seen in entry.sightings {
      if index % 2 == 0 {
        expect seen is :ground(:bearing(_), _) | :compass(_)
      } else {
        expect seen is :ground(:side(_), _)
      }

      if seen is :ground(_, description) { described.push(description) }
    }
  }

  expect Set.of(described).size == described.size
}

test "the levels are as README.md lists them" {
  (level, listed) = each(
    (Level.easy, [6, 4, 5, 8, 4]),
    (Level.medium, [8, 6, 9, 14, 8]),
    (Level.hard, [10, 8, 16, 24, 8]),
  )
  puzzle = make(1, level)
  expect listed == [
    puzzle.land.size,
    puzzle.entries.size,
    level.min_starts,
    level.max_starts,
    level.points().size,
  ]
}

// All that a key has to share with a sheet that was printed earlier, however they're drawn.
fn summary(number: u32, level: Level) -> Text {
  puzzle = make(number, level)
  land = puzzle.land
  names = story.place_names(land, number)
  var lines = List<Text>()
  for row in reverse 0..land.size {
    squares = grid.squares(land.size).filter(square => square.row == row)
    initials = squares.map(square => initial(land.at(square))).join("")
    lines.push(
      "{initials} {squares.filter_map(square => copy names.get(square)).join(", ")}".trim()
    )
  }

  lines += wording.diary_lines(puzzle.entries)
  lines.push(
    [puzzle.start, puzzle.landing]
      .map(position => "{position.square.reference()} {position.heading.name}")
      .join(" to ")
  )
  lines.join("\n")
}

fn initial(terrain: countryside.Terrain) -> Text {
  if terrain.is_landmark() { terrain.name.first_bytes(1) } else { "." }
}

// A teacher reprints a lost key from the number on an old sheet, so no update may change a puzzle.
// These were read off the first version's sheets: if one differs, mend the program.
test "easy puzzle 3 is the same as ever" {
  expect summary(3, :easy) == """
    ccwi.. Dunby, Ludthorpe, Selwick, Reed Pool
    w.o..i Penstow, Fox Holt, Trout Lake
    ..p..w Robin Shaw, Marford
    pc.b.. Boar Wood, Wilbury, Rush Broad
    opi.bb Fern Hurst, Owl Copse, Moon Loch, Coot Tarn, Still Mere
    ....o. Briar Grove
    We took off. Below us was a wood. On our right was a wood.
    We turned right and flew one square. To the south were open fields.
    We turned left and flew three squares. On our left was a lake.
    We turned left, flew one square and landed. To the south was a village with a windmill.
    C5 east to F5 north
    """
}

test "medium puzzle 0 is the same as ever" {
  expect summary(0, :medium) == """
    i..po.c. Eel Loch, Thorn Copse, Badger Hurst, Penthorpe
    .pcw.p.. Stoat Shaw, Nutby, Dunstow, Monk's Chase
    ow.pwc.. Owl Wood, Halton, Finch Grove, Ulwick, Elmford
    .b.c...w Newt Pool, Selthorpe, Albury
    .w..p..i Inkstow, Fox Holt, Reed Tarn
    .boc.io. Teal Broad, Stag Copse, Radby, Glass Mere, Crow Hurst
    ..i.bb.. Moon Loch, Trout Lake, Silver Water
    .ib....o Frog Tarn, Deep Pool, Hare Chase
    We took off. Below us was a wood. On our left was a village.
    We kept straight on and flew three squares. To the south were open fields.
    We turned left and flew one square. On our left was a wood.
    We turned left and flew three squares. To the north was a pine wood.
    We kept straight on and flew two squares. On our right was a village.
    We turned right, flew one square and landed. To the west was a village with a windmill.
    D8 west to F6 south
    """
}

test "hard puzzle 4294967295 is the same as ever" {
  expect summary(4294967295, :hard) == """
    wb.iw...oo Bramby, Newt Pool, Rush Water, Tadton, Thorn Copse, Wren Grove
    .....pbi.. Crow Hurst, Eel Broad, Deep Mere
    .p.wpccbop Hare Holt, Wilbury, Stoat Chase, Oxthorpe, Halstow, Still Loch, Robin Shaw, Witch Wood
    ..pbp.ico. Briar Hurst, Swan Tarn, Raven Copse, Pike Lake, Alford, Monk's Grove
    oi.w.op... Stag Chase, Lily Water, Marwick, Fox Shaw, King's Wood
    ..bwio.w.. Frog Mere, Ulby, Grebe Pool, Badger Holt, Nutton
    op.obciccw Nettle Hurst, Owl Copse, Moss Grove, Cold Loch, Elmford, Heron Broad, Penbury, Inkthorpe, Ludstow
    cp..b.wc.. Gilby, Boar Wood, Teal Lake, Kelton, Selwick
    bc.iwb.... Silver Pool, Dunthorpe, Glass Water, Radstow, Otter Tarn
    .......ii. Coot Broad, Trout Mere
    We took off. Below us was a lake. On our left was a village.
    We turned left and flew one square. To the west was a lake.
    We kept straight on and flew one square. On our left were open fields.
    We turned left and flew one square. To the south-west was a village.
    We turned left and flew two squares. On our left was a lake with a boat.
    We turned right and flew one square. My compass showed we were facing north.
    We turned right and flew three squares. On our left was a village with a church.
    We turned left, flew three squares and landed. To the south-east was an oak wood.
    E4 south to H9 north
    """
}
