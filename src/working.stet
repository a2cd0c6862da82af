// A pupil's working: each start that fits the first entry, followed until an entry rules it out.
import ./countryside { Countryside, Terrain }
import ./diary { Entry, Sighting }
import ./grid { Heading, Position }
import ./meaning
import ./tracker { Candidate, leads_to }

// What the pilot would have noticed, in place of what she wrote.
pub type Mismatch = past_edge | saw(Terrain) | was_facing(Heading)

pub type Failure = off_map | wrong_view(at: Position, Mismatch)

pub data Row {
  start: Position,
  positions: List<Position>,  // One for each entry that fits.
  failure: Failure?,          // Why the next entry doesn't. The real journey has none.
}

// The row follows its start for as long as the diary fits, and then gives a true reason.
spec fn is_worked_out(row: Row, land: Countryside, entries: [Entry]) -> Bool {
  done = row.positions.size
  done <= entries.size
    and (every index in 0..done {
      leads_to(land, entries[..index + 1], row.start) == row.positions[index]
    })
    and if row.failure is some(failure) {
      done < entries.size
        and leads_to(land, entries[..done + 1], row.start) is none
        and leads_to(land, entries[..done], row.start) is some(from)
        and meaning.explains(failure, entries[done], land, from)
    } else {
      done == entries.size
    }
}

pub fn rows(land: Countryside, entries: [Entry]) -> List<Row> {
  require entries.size >= 1
  claim every row in result { is_worked_out(row, land, entries) }
  claim result.all_distinct(row => row.start)
  claim every start: Position {
    result.any(row => row.start == start) == (leads_to(land, entries[..1], start) is not none)
  }

  starts(land, entries).map(start => follow(land, entries, start))
}

// Those that fit the first entry, by letter, then number, and then clockwise from north.
pub fn starts(land: Countryside, entries: [Entry]) -> List<Position> {
  require entries.size >= 1
  claim every start: Position {
    result.has(start) == (leads_to(land, entries[..1], start) is not none)
  }

  claim result.all_distinct(start => start)

  fitting = tracker.candidates(land, entries[..1])
  prove every start: Position {
    if leads_to(land, entries[..1], start) is some(now) { fitting.has(Candidate { start, now }) }
  }

  fitting
    .map(candidate => candidate.start)
    .sorted_by(start => (start.square.column, start.square.row, start.heading.degrees))
}

fn follow(land: Countryside, entries: [Entry], start: Position) -> Row {
  require start.square.is_within(land.size)
  claim result.start == start and is_worked_out(result, land, entries)

  var positions = List<Position>(), now = start
  for index, entry in entries {
    invariant positions.size == index and leads_to(land, entries[..index], start) == now

    now = entry.follow(land, now)
      else return Row { start, positions, failure: why_not(entry, land, now) }
    positions.push(now)
  }

  Row { start, positions, failure: none }
}

fn why_not(entry: Entry, land: Countryside, from: Position) -> Failure {
  claim meaning.explains(result, entry, land, from)

  at = if entry.leg is some(leg) {
    leg.flown_from(from, land.size) else return :off_map
  } else {
    from
  }

  untrue = entry.sightings.first_where(sighting => not sighting.is_true(land, at))
    else panic("only an entry that doesn't fit is explained")
  :wrong_view(at, mismatch(untrue, land, at))
}

fn mismatch(sighting: Sighting, land: Countryside, at: Position) -> Mismatch {
  claim meaning.notices(at, result, sighting, land)

  match sighting {
    :ground(place, _) => :saw(land.at(place.seen_from(at, land.size) else return :past_edge))
    :compass(_) => :was_facing(at.heading)
  }
}
