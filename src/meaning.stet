// What a diary's words mean, as the sheet tells the pupil. The code is proved to agree with this.
// It's spelled out case by case, and mustn't use the code's tables or helpers, or a slip in one of
// those would change both.
import ./countryside { Countryside, Terrain }
import ./diary { Description, Entry, Leg, Place, Sighting }
import ./grid { Point, Position, Side, Square }
import ./working { Failure, Mismatch }

pub spec fn is_on_map(square: Square, size: Int) -> Bool {
  square.column < size and square.row < size
}

// Whether `square` is `distance` squares from `from`, toward that point of the compass.
pub spec fn lies_toward(square: Square, from: Square, point: Point, distance: Int) -> Bool {
  east = square.column - from.column
  north = square.row - from.row
  match point {
    :north => north == distance and east == 0
    :south => north == -distance and east == 0
    :east => north == 0 and east == distance
    :west => north == 0 and east == -distance
    :north_east => north == distance and east == distance
    :north_west => north == distance and east == -distance
    :south_east => north == -distance and east == distance
    :south_west => north == -distance and east == -distance
  }
}

// Whether `square` is `distance` squares away, straight out on that side of the pilot.
spec fn lies_on_side(square: Square, pilot: Position, side: Side, distance: Int) -> Bool {
  east = square.column - pilot.square.column
  north = square.row - pilot.square.row
  (ahead, right) = match pilot.heading {
    :north => (north, east)
    :east => (east, -north)
    :south => (-north, -east)
    :west => (-east, north)
  }

  match side {
    :ahead => ahead == distance and right == 0
    :right => ahead == 0 and right == distance
    :left => ahead == 0 and right == -distance
  }
}

// A leg ends on the side that the pilot turned to, with the square that she left straight behind.
pub spec fn leg_reaches(leg: Leg, from: Position, to: Position, size: Int) -> Bool {
  is_on_map(to.square, size)
    and lies_on_side(to.square, from, leg.turn, leg.distance)
    and lies_on_side(from.square, to, :ahead, -leg.distance)
}

pub spec fn is_at_place(square: Square, place: Place, pilot: Position, size: Int) -> Bool {
  is_on_map(square, size) and match place {
    :below => square == pilot.square
    :side(side) => lies_on_side(square, pilot, side, 1)
    :bearing(point) => lies_toward(square, pilot.square, point, 1)
  }
}

pub spec fn describes(description: Description, terrain: Terrain) -> Bool {
  match description {
    :exactly(form) => terrain == form
    :any_of(:wood) => terrain is :pine_wood | :oak_wood
    :any_of(:lake) => terrain is :island_lake | :boat_lake
    :any_of(:village) => terrain is :church_village | :windmill_village
    :some_landmark => terrain != :fields
  }
}

pub spec fn sees(pilot: Position, sighting: Sighting, land: Countryside) -> Bool {
  match sighting {
    :ground(place, description) => any square: Square {
      is_at_place(square, place, pilot, land.size) and describes(description, land.at(square))
    }
    :compass(heading) => pilot.heading == heading
  }
}

// The plane turns first, then flies, and then the pilot looks around.
pub spec fn entry_leads(entry: Entry, land: Countryside, from: Position, to: Position) -> Bool {
  arrives = if entry.leg is some(leg) { leg_reaches(leg, from, to, land.size) } else { to == from }
  arrives and every sighting in entry.sightings { sees(to, sighting, land) }
}

// What a pilot really finds when she looks where the sighting says.
pub spec fn notices(
  pilot: Position,
  found: Mismatch,
  sighting: Sighting,
  land: Countryside,
) -> Bool {
  match found {
    :past_edge => sighting is :ground(place, _)
      and every square: Square { not is_at_place(square, place, pilot, land.size) }
    :saw(terrain) =>
      sighting is :ground(place, _) and sees(pilot, :ground(place, :exactly(terrain)), land)
    :was_facing(heading) => sighting is :compass(_) and pilot.heading == heading
  }
}

// Whether this is a true reason that the entry doesn't fit a plane that was at `from`.
pub spec fn explains(failure: Failure, entry: Entry, land: Countryside, from: Position) -> Bool {
  match failure {
    :off_map => entry.leg is some(leg)
      and every to: Position { not leg_reaches(leg, from, to, land.size) }
    :wrong_view(at, found) => {
      arrives = if entry.leg is some(leg) {
        leg_reaches(leg, from, at, land.size)
      } else {
        at == from
      }

      arrives and any sighting in entry.sightings {
        not sees(at, sighting, land) and notices(at, found, sighting, land)
      }
    }
  }
}
