import ./diary { Leg }
import ./fixtures { at, valley, valley_diary }

test "each start is followed as far as it fits" {
  expect rows(valley(), valley_diary()) == [
    Row {
      start: at("B1", :east),
      positions: [at("B1", :east), at("C1", :east)],
      failure: :wrong_view(at("C2", :north), :past_edge),
    },
    Row {
      start: at("B3", :west),
      positions: [at("B3", :west), at("A3", :west), at("A2", :south)],
      failure: none,
    },
  ]
}

test "starts go by letter, then number, then north, east, south and west" {
  woods = Entry { leg: none, sightings: [:ground(:below, :any_of(:wood))] }
  expect starts(valley(), [woods]) == ["A3", "C1"].flat_map(square => {
    [Heading.north, :east, :south, :west].map(heading => at(square, heading))
  })
}

fn after_a_left_turn(from: Position, sighting: Sighting) -> Failure {
  why_not(Entry { leg: Leg { turn: :left, distance: 1 }, sightings: [sighting] }, valley(), from)
}

test "the reason is what really happened after the turn" {
  lake: Sighting = :ground(:side(:right), :any_of(:lake))
  expect after_a_left_turn(at("A1", :north), lake) == :off_map
  expect after_a_left_turn(at("B2", :south), lake) == :wrong_view(at("C2", :east), :saw(:oak_wood))
  expect after_a_left_turn(at("B2", :north), :compass(:north))
    == :wrong_view(at("A2", :west), :was_facing(:west))
}
