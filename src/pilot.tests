import ./fixtures { at, valley }

test "a first entry that gives the position away is rewritten, but no more than it needs" {
  entry = first_entry(valley(), at("B3", :north), :left, min_starts: 1)
  expect entry == Entry {
    leg: none,
    sightings: [:ground(:below, :any_of(:village)), :ground(:side(:left), :any_of(:wood))],
  }
}

test "a first entry that already fits two squares stays exact" {
  land = Countryside { size: 2, terrain: [:oak_wood, :boat_lake, :oak_wood, :boat_lake] }
  expect first_entry(land, at("A1", :north), :right, min_starts: 1) == Entry {
    leg: none,
    sightings: [:ground(:below, :exactly(:oak_wood)), :ground(:side(:right), :exactly(:boat_lake))],
  }
}

test "a first entry gets vaguer still when the level wants more starts" {
  expect first_entry(valley(), at("B3", :north), :left, min_starts: 4) == Entry {
    leg: none,
    sightings: [:ground(:below, :some_landmark), :ground(:side(:left), :any_of(:wood))],
  }
}

test "a take-off is given up when no wording is vague enough" {
  expect first_entry(valley(), at("B3", :north), :left, min_starts: 9) is none
}
