// A small map and diary that the tests share, and that can be worked through by hand.
import ./countryside { Countryside, Terrain }
import ./diary { Entry, Leg }
import ./grid { Heading, Position, Square }

pub fn valley() -> Countryside {
  north: List<Terrain> = [:pine_wood, :church_village, :fields]
  middle: List<Terrain> = [:island_lake, :fields, :boat_lake]
  south: List<Terrain> = [:fields, :windmill_village, :oak_wood]
  Countryside { size: 3, terrain: south + middle + north }
}

// Only a plane that starts in B3, heading west, fits all three entries. It lands in A2.
pub fn valley_diary() -> List<Entry> {
  [
    Entry {
      leg: none,
      sightings: [:ground(:below, :any_of(:village)), :ground(:side(:ahead), :any_of(:wood))],
    },
    Entry {
      leg: Leg { turn: :ahead, distance: 1 },
      sightings: [:ground(:side(:left), :any_of(:lake))],
    },
    Entry {
      leg: Leg { turn: :left, distance: 1 },
      sightings: [:ground(:bearing(:north_east), :exactly(:church_village))],
    },
  ]
}

// Reads a grid reference, such as "B3".
pub fn square(reference: Str) -> Square {
  Square { column: Int(reference[0] - 'A'), row: Int(reference[1] - '1') }
}

pub fn at(reference: Str, heading: Heading) -> Position {
  Position { square: square(reference), heading }
}
