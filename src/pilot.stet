// Flies the plane, and writes the diary on the way.
import ./countryside { Countryside }
import ./diary { Entry, Place, Sighting }
import ./grid { Position, Side }
import ./puzzle { gives_position_away }
import ./tracker

// Returns none if the place is past the edge of the map.
fn exact_sighting(land: Countryside, position: Position, place: Place) -> Sighting? {
  :ground(place, :exactly(land.at(try place.seen_from(position, land.size))))
}

// Notes exactly what's below and to one side, and then rewrites that with vaguer sightings while
// it gives the position away or leaves too few starts. Returns none if no wording is vague enough.
fn first_entry(land: Countryside, start: Position, side: Side, min_starts: Size) -> Entry? {
  below = try exact_sighting(land, start, :below)
  beside = try exact_sighting(land, start, :side(side))
  var entry = Entry { leg: none, sightings: [below, beside] }
  loop {
    fitting = tracker.candidates(land, [entry])
    if fitting.size >= min_starts and not gives_position_away(fitting) { return entry }
    entry = try entry.vaguer()
  }
}
