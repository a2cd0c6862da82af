import ./fixtures { at, valley, valley_diary }

expect candidates(valley(), []).size == 36

test "a look-alike journey is tracked until an entry rules it out" {
  entries = valley_diary()
  expect candidates(valley(), entries[..2]) == [
    Candidate { start: at("B1", :east), now: at("C1", :east) },
    Candidate { start: at("B3", :west), now: at("A3", :west) },
  ]
  expect candidates(valley(), entries)
    == [Candidate { start: at("B3", :west), now: at("A2", :south) }]
}

test "nothing fits a diary that contradicts itself" {
  entry = Entry { leg: none, sightings: [:compass(:north), :compass(:south)] }
  expect candidates(valley(), [entry]).is_empty()
}
