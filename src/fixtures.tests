// A small map that the tests share, and that can be worked through by hand.
import ./countryside { Countryside, Terrain }
import ./grid { Heading, Position, Square }

pub fn valley() -> Countryside {
  north: List<Terrain> = [:pine_wood, :church_village, :fields]
  middle: List<Terrain> = [:island_lake, :fields, :boat_lake]
  south: List<Terrain> = [:fields, :windmill_village, :oak_wood]
  Countryside { size: 3, terrain: south + middle + north }
}

// Reads a grid reference, such as "B3".
pub fn square(reference: Str) -> Square {
  Square { column: Int(reference[0] - 'A'), row: Int(reference[1] - '1') }
}

pub fn at(reference: Str, heading: Heading) -> Position {
  Position { square: square(reference), heading }
}
