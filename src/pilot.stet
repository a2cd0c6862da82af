// Flies the plane, and writes the diary on the way.
import random
import ./countryside { Countryside }
import ./diary { Entry, Leg, Place, Sighting }
import ./grid { Position, Side, Square }
import ./level { Level }
import ./puzzle { gives_position_away }
import ./tracker { Candidate, leads_to }

const longest_leg = 3

type Flight {
  position: Position,
  track: List<Square>,  // Every square that's been flown over.
  entries: List<Entry>,
  fitting: List<Candidate>,
}

// Returns the diary of a flight from `start`, or none if it's dull or comes to a dead end.
pub fn fly(land: Countryside, start: Position, level: Level, edit rng: random.Rng) -> List<Entry>? {
  side: Side = if rng.chance(0.5) { :left } else { :right }
  take_off = try first_entry(land, start, side, level.min_starts)
  fitting = tracker.candidates(land, [take_off])
  if fitting.size > level.max_starts { return none }

  var flight = Flight { position: start, track: [start.square], entries: [take_off], fitting }
  for legs_after in reverse 0..level.legs {
    var choices = flight.continuations(land, places_to_look(level, flight.entries.size))
    choices.retain(next => next.can_finish(land, legs_after))
    rng.shuffle(edit choices)  // This breaks ties.

    // Left to chance, one sighting rules out most candidates. Aim to lose only a third of them,
    // by the longest leg that does so.
    target = flight.fitting.size * 2 / 3
    best = try choices.find_min_by(next => ((next.fitting.size - target).abs(), -next.track.size))
    flight = choices.swap_remove(best)
  }

  if flight.is_interesting() { flight.entries } else { none }
}

// Returns none if there's no landmark at the place.
fn exact_landmark(land: Countryside, position: Position, place: Place) -> Sighting? {
  terrain = land.at(try place.seen_from(position, land.size))
  if terrain.is_landmark() { :ground(place, :exactly(terrain)) } else { none }
}

// Notes the exact landmarks below and to one side, and then rewrites that with vaguer sightings
// while it gives the position away or leaves too few starts. Returns none if either landmark is
// missing, or if no wording is vague enough.
fn first_entry(land: Countryside, start: Position, side: Side, min_starts: Size) -> Entry? {
  // However often it's rewritten, it's true of the real start, and fits some other square too.
  claim if result is some(written) { leads_to(land, [written], start) == start }
  claim if result is some(written) {
    any other: Position {
      other.square != start.square and leads_to(land, [written], other) is not none
    }
  }

  below = try exact_landmark(land, start, :below)
  beside = try exact_landmark(land, start, :side(side))
  var entry = Entry { leg: none, sightings: [below, beside] }
  loop {
    fitting = tracker.candidates(land, [copy entry])
    if fitting.size >= min_starts and not gives_position_away(fitting) { return entry }
    entry = try entry.vaguer()
  }
}

// Entries use the pilot's sides and the compass by turns, so that a pupil practices both.
fn places_to_look(level: Level, entry_index: Size) -> List<Place> {
  if entry_index % 2 == 0 {
    Side.all.map(side => Place.side(side))
  } else {
    level.points().map(point => Place.bearing(point))
  }
}

// All that the pilot could truthfully write about these places. A pilot who is taking bearings
// can also read the plane's heading from the compass.
fn true_sightings(land: Countryside, position: Position, places: [Place]) -> List<Sighting> {
  var sightings = List<Sighting>()
  if places.any(place => place is :bearing(_)) { sightings.push(:compass(position.heading)) }
  for place in places {
    square = place.seen_from(position, land.size) else continue
    terrain = land.at(square)
    sightings.push(:ground(place, :exactly(terrain)))
    if terrain.kind is some(kind) { sightings.push(:ground(place, :any_of(kind))) }
  }

  sightings
}

// Every way to add one entry, with a leg over fresh ground and a sighting that rules something out.
fn Flight.continuations(self, land: Countryside, places: [Place]) -> List<Flight> {
  var found = List<Flight>()
  for turn in Side.all {
    var track = copy @track
    for distance in 1..=longest_leg {
      leg = Leg { turn, distance }
      position = leg.flown_from(@position, land.size) else break
      if track.has(position.square) { break }
      track.push(position.square)

      still_on_map = tracker.narrow(land, @fitting, Entry { leg, sightings: [] }).size
      for sighting in true_sightings(land, position, places) {
        if @would_repeat(sighting) { continue }
        entry = Entry { leg, sightings: [sighting] }
        fitting = tracker.narrow(land, @fitting, entry)
        if fitting.size < still_on_map {
          found.push(Flight { position, track, entries: @entries + [entry], fitting })
        }
      }
    }
  }

  found
}

// Open fields rule out the fewest candidates, so without this they would fill the diary.
fn Flight.would_repeat(self, sighting: Sighting) -> Bool {
  @entries[1..].any(entry => entry.sightings.any(earlier => is_same_subject(earlier, sighting)))
}

fn is_same_subject(a: Sighting, b: Sighting) -> Bool {
  match a {
    :ground(_, description) => b is :ground(_, other) and other == description
    :compass(_) => b is :compass(_)
  }
}

// Each leg to come needs a wrong candidate to rule out, and the last has to end at a landmark.
fn Flight.can_finish(self, land: Countryside, legs_to_come: Size) -> Bool {
  if legs_to_come > 0 { return @fitting.size > legs_to_come }
  @fitting.size == 1 and land.at(@position.square).is_landmark()
}

// Short hops keep the most candidates alive, so a flight would otherwise huddle in one corner.
fn Flight.is_interesting(self) -> Bool {
  legs = @entries.size - 1
  squares_flown = @track.size - 1
  @has_turned(:left) and @has_turned(:right) and 2 * squares_flown >= 3 * legs
}

fn Flight.has_turned(self, side: Side) -> Bool { @entries.any(entry => entry.leg?.turn == side) }
