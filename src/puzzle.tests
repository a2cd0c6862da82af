import ./diary { Leg }
import ./fixtures { at, valley, valley_diary }

test "a fair diary gives its start and landing" {
  puzzle = Puzzle(valley(), valley_diary())
  expect (puzzle.start, puzzle.landing) == (at("B3", :west), at("A2", :south))
}

expect Puzzle(valley(), valley_diary()[..2]) fails :several_fit

test "a diary that flies off the map is refused" {
  too_far = Entry { leg: Leg { turn: :right, distance: 1 }, sightings: [] }
  expect Puzzle(valley(), valley_diary() + [too_far]) fails :nothing_fits
}

test "a first entry that leaves one square is refused, though four headings fit it" {
  only_pines = Entry { leg: none, sightings: [:ground(:below, :exactly(:pine_wood))] }
  eastward = Entry { leg: Leg { turn: :ahead, distance: 1 }, sightings: [:compass(:east)] }
  expect Puzzle(valley(), [only_pines, eastward]) fails :first_entry_gives_it_away
}
