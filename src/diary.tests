import ./fixtures { at, square, valley }

test "left and right turn with the plane" {
  (heading, left, right) = each(
    (Heading.north, "A2", "C2"),
    (Heading.east, "B3", "B1"),
    (Heading.south, "C2", "A2"),
    (Heading.west, "B1", "B3"),
  )
  expect Place.side(:left).seen_from(at("B2", heading), 3) == square(left)
  expect Place.side(:right).seen_from(at("B2", heading), 3) == square(right)
}

test "a compass bearing doesn't turn with the plane" {
  pines = Sighting.ground(:bearing(:north_west), :exactly(:pine_wood))
  expect pines.is_true(valley(), at("B2", each(Heading.all)))
}

test "nothing is seen past the edge, not even fields" {
  description: Description = each(Description.exactly(:fields), Description.some_landmark)
  expect not Sighting.ground(:side(:left), description).is_true(valley(), at("A2", :north))
}

test "the plane turns, then flies, and then the pilot looks" {
  entry = Entry {
    leg: Leg { turn: :right, distance: 2 },
    sightings: [:ground(:side(:left), :any_of(:lake)), :compass(:east)],
  }

  expect entry.follow(valley(), at("A1", :north)) == at("C1", :east)
  expect entry.follow(valley(), at("A2", :north)) is none  // Fields are on the left.
  expect entry.follow(valley(), at("C3", :south)) is none  // The compass shows west.
  expect entry.follow(valley(), at("B1", :north)) is none  // It leaves the map.
}

fn take_off(below: Description, ahead: Description) -> Entry {
  Entry { leg: none, sightings: [:ground(:below, below), :ground(:side(:ahead), ahead)] }
}

test "an entry gets vaguer a step at a time, until nothing is left to blur" {
  drafts = [
    take_off(:exactly(:pine_wood), :exactly(:island_lake)),
    take_off(:any_of(:wood), :exactly(:island_lake)),
    take_off(:any_of(:wood), :any_of(:lake)),
    take_off(:some_landmark, :any_of(:lake)),
    take_off(:some_landmark, :some_landmark),
  ]
  for index in 0..4 { expect drafts[index].vaguer() == drafts[index + 1] }
  expect drafts[4].vaguer() is none
}

expect take_off(:exactly(:fields), :any_of(:lake)).vaguer()
  == take_off(:exactly(:fields), :some_landmark)
