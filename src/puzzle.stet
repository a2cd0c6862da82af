// A map and a diary that are known to make a fair puzzle. Only these are ever printed.
import ./countryside { Countryside }
import ./diary { Entry }
import ./grid { Position }
import ./tracker { Candidate, leads_to }

pub type Puzzle {
  pub readonly land: Countryside,
  pub readonly entries: List<Entry>,
  pub readonly start: Position,
  pub readonly landing: Position,
}
  // Exactly one starting square and heading fit the whole diary, and they lead to the landing.
  claim leads_to(@land, @entries, @start) == @landing
  claim every other: Position {
    if other != @start { leads_to(@land, @entries, other) is none }
  }
  // Someone who has only read the first entry could still be thinking of the wrong square.
  claim @entries.size >= 1 and any other: Position {
    other.square != @start.square and leads_to(@land, @entries[..1], other) is not none
  }

pub type Flaw = nothing_fits | several_fit | first_entry_gives_it_away

// Knowing the square is enough to give the position away, even if the heading is still open.
pub fn gives_position_away(fitting: [Candidate]) -> Bool {
  fitting.all(candidate => candidate.start.square == fitting[0].start.square)
}

pub fn Puzzle.new(take land: Countryside, take entries: List<Entry>) -> Puzzle {
  require entries.size >= 1

  fitting = tracker.candidates(land, entries)
  if fitting.is_empty() { fail Flaw.nothing_fits }
  [only] = fitting else fail Flaw.several_fit
  after_first = tracker.candidates(land, entries[..1])
  if gives_position_away(after_first) { fail Flaw.first_entry_gives_it_away }

  prove every start: Position {
    if leads_to(land, entries, start) is some(now) { fitting.has(Candidate { start, now }) }
  }

  prove any other in after_first { other.start.square != only.start.square }
  Puzzle { land, entries, start: only.start, landing: only.now }
}
