// What a diary's entries say, and what it means for a position to fit one.
import ./countryside { Countryside, Kind, Terrain }
import ./grid { Distance, Heading, MapSize, Point, Position, Side, Square }
import ./meaning

// Where the pilot looks: straight down, or at the next square in some direction.
pub type Place = below | side(Side) | bearing(Point)

// Returns none if the place is past the edge of the map.
pub fn Place.seen_from(self, position: Position, size: MapSize) -> Square? {
  claim if result is some(square) { square.is_within(size) }
  claim every square: Square {
    (result == square) == meaning.is_at_place(square, self, position, size)
  }

  match self {
    :below => if position.square.is_within(size) { position.square } else { none }
    :side(side) => position.square.moved(position.heading.toward(side).point, 1, size)
    :bearing(point) => position.square.moved(point, 1, size)
  }
}

// From sharp to vague: "a pine wood", "a wood" or "some landmark".
pub type Description = exactly(Terrain) | any_of(Kind) | some_landmark

pub fn Description.matches(self, terrain: Terrain) -> Bool {
  claim result == meaning.describes(self, terrain)

  match self {
    :exactly(form) => terrain == form
    :any_of(kind) => terrain.kind == kind
    :some_landmark => terrain.is_landmark()
  }
}

// Returns none if there's no vaguer way to put it.
pub fn Description.vaguer(self) -> Description? {
  claim if result is some(blurred) {
    every terrain: Terrain {
      if @matches(terrain) { blurred.matches(terrain) }
    }
  }

  // It really is vaguer, and only fields and the vaguest landmark have nowhere to go.
  claim if result is some(blurred) {
    any terrain in Terrain.all { blurred.matches(terrain) and not @matches(terrain) }
  }

  claim (result is none) == (self is :exactly(:fields) | :some_landmark)

  match self {
    :exactly(form) => :any_of(try form.kind)
    :any_of(_) => :some_landmark
    :some_landmark => none
  }
}

pub type Sighting = ground(Place, Description) | compass(Heading)

pub fn Sighting.is_true(self, land: Countryside, position: Position) -> Bool {
  claim result == meaning.sees(position, self, land)

  match self {
    :ground(place, description) =>
      place.seen_from(position, land.size) is some(square) and description.matches(land.at(square))
    :compass(heading) => position.heading == heading
  }
}

// The plane turns first, and then flies.
pub data Leg { turn: Side, distance: Distance }

// Returns none if the plane would leave the map.
pub fn Leg.flown_from(self, position: Position, size: MapSize) -> Position? {
  claim every to: Position {
    (result == to) == meaning.leg_reaches(self, position, to, size)
  }

  heading = position.heading.toward(@turn)
  Position { square: try position.square.moved(heading.point, @distance, size), heading }
}

// The take-off has no leg. Otherwise the sightings are made where the leg ends.
pub data Entry { leg: Leg?, sightings: List<Sighting> }

// Returns where this entry leaves a plane that was at `from`, or none if it doesn't fit.
pub fn Entry.follow(self, land: Countryside, from: Position) -> Position? {
  claim every end: Position {
    (result == end) == meaning.entry_leads(self, land, from, end)
  }

  to = if @leg is some(leg) { try leg.flown_from(from, land.size) } else { from }
  if @sightings.all(sighting => sighting.is_true(land, to)) { to } else { none }
}

// Blurs one sighting by one step, exact ones first. Returns none if none can be blurred.
pub fn Entry.vaguer(self) -> Entry? {
  // Whatever fitted still fits, so a rewrite can't rule out the real flight.
  claim if result is some(blurred) {
    every land: Countryside {
      every from: Position {
        if @follow(land, from) is some(to) { blurred.follow(land, from) == to }
      }
    }
  }

  // It changes the entry whenever some sighting can be blurred.
  claim result != self
  claim (result is none) == every seen in @sightings {
    if seen is :ground(_, words) { words.vaguer() is none }
  }

  exact = @sightings.find_where(seen => seen is :ground(_, :exactly(form)) and form.is_landmark())
  index = try (exact else @sightings.find_where(seen => seen is :ground(_, :any_of(_))))
  :ground(place, description) = @sightings[index] else panic("a ground sighting was just found")
  var blurred = copy self
  blurred.sightings[index] = :ground(place, try description.vaguer())
  blurred
}
