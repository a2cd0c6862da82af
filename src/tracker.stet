// Tracks every position that still fits a diary.
import ./countryside { Countryside }
import ./diary { Entry }
import ./grid { Position }

// Where the entries lead a plane from `start`, or none if any of them doesn't fit.
pub spec fn leads_to(land: Countryside, entries: [Entry], start: Position) -> Position? {
  last = entries.last() else return if start.square.is_within(land.size) { start } else { none }
  last.follow(land, try leads_to(land, entries[..entries.size - 1], start))
}

// A start that fits the entries so far, and where they've led from it.
pub data Candidate { start: Position, now: Position }

// The candidates that fit one more entry.
pub fn narrow(land: Countryside, before: [Candidate], entry: Entry) -> List<Candidate> {
  claim if before.all_distinct(candidate => candidate.start) {
    result.all_distinct(candidate => candidate.start)
  }

  before.filter_map(candidate => Candidate {
    ..candidate,
    now: try entry.follow(land, candidate.now),
  })
}

pub fn candidates(land: Countryside, entries: [Entry]) -> List<Candidate> {
  // No start that fits is missed, and none that doesn't is kept.
  claim every candidate: Candidate {
    result.has(candidate) == (leads_to(land, entries, candidate.start) == candidate.now)
  }

  // So the list's size is the number of starts that fit.
  claim result.all_distinct(candidate => candidate.start)

  var fitting = grid.positions(land.size).map(start => Candidate { start, now: start })
  for index, entry in entries {
    // The claim holds of the entries that have been read so far.
    invariant every candidate: Candidate {
      fitting.has(candidate) == (leads_to(land, entries[..index], candidate.start) == candidate.now)
    }

    prove every candidate: Candidate {
      narrow(land, fitting, entry).has(candidate)
        == (leads_to(land, entries[..index + 1], candidate.start) == candidate.now)
    } by {
      narrowing_is_exact(land, entries[..index], entry, fitting, candidate)
    }

    fitting = narrow(land, fitting, entry)
  }

  fitting
}

proof fn narrowing_is_exact(
  land: Countryside,
  earlier: [Entry],
  entry: Entry,
  before: [Candidate],
  candidate: Candidate,
) {
  require every other: Candidate {
    before.has(other) == (leads_to(land, earlier, other.start) == other.now)
  }

  claim narrow(land, before, entry).has(candidate)
    == (leads_to(land, earlier + [entry], candidate.start) == candidate.now)

  if leads_to(land, earlier, candidate.start) is some(now) {
    prove before.has(Candidate { start: candidate.start, now })
  }
}
