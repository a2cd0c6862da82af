import ./tracker

test "every entry rules something out, and only the last leaves one" (number: u32, level: Level) {
  set_time_limit(120s)  // An unlucky number needs many maps at the hard level.
  puzzle = make(number, level)
  expect puzzle.entries.size == level.legs + 1
  counts = List.filled_by(
    puzzle.entries.size,
    index => tracker.candidates(puzzle.land, puzzle.entries[..index + 1]).size,
  )
  expect level.min_starts <= counts[0] <= level.max_starts
  for index in 1..counts.size { expect counts[index] < counts[index - 1] }
  expect counts.last() == 1
}

test "every diary practices left, right and the compass" (number: u32, level: Level) {
  set_time_limit(120s)  // An unlucky number needs many maps at the hard level.
  entries = make(number, level).entries
  turns = entries.filter_map(entry => entry.leg?.turn)
  sightings = entries.flat_map(entry => entry.sightings)
  expect turns.has(:left) and turns.has(:right)
  expect sightings.any(seen => seen is :ground(:side(:left | :right), _))
  expect sightings.any(seen => seen is :ground(:bearing(_), _) | :compass(_))
}

test "an easy diary keeps to the four main compass points" (number: u32) {
  for sighting in make(number, :easy).entries.flat_map(entry => entry.sightings) {
    if sighting is :ground(:bearing(point), _) { expect point is :north | :east | :south | :west }
  }
}

test "a number always makes the same puzzle, and the next makes another" {
  expect make(7, :medium) == make(7, :medium)
  expect make(7, :medium).land != make(8, :medium).land
}

test "a flight covers some ground, and never crosses its own track" (number: u32, level: Level) {
  set_time_limit(120s)  // An unlucky number needs many maps at the hard level.
  puzzle = make(number, level)
  var position = copy puzzle.start, track: List<grid.Square> = [puzzle.start.square]
  for leg in puzzle.entries.filter_map(entry => entry.leg) {
    position.heading = position.heading.toward(leg.turn)
    for _ in 0..leg.distance {
      position.square = position.square.moved(position.heading.point, 1, puzzle.land.size)
        else panic("it left the map")
      track.push(position.square)
    }
  }

  expect Set.of(track).size == track.size
  expect F64(track.size - 1) >= 1.5 * F64(level.legs)
}
