// A map and a diary that are known to make a fair puzzle. Only these are ever printed.
import ./countryside { Countryside }
import ./diary { Entry }
import ./grid { Position }
import ./tracker { Candidate, leads_to }

pub type Puzzle {
  pub readonly land: Countryside,
  pub readonly entries: List<Entry>,
  pub readonly start: Position,
  pub readonly landing: Position,
}
  // Exactly one starting square and heading fit the whole diary, and they lead to the landing.
  claim leads_to(@land, @entries, @start) == @landing
  claim every other: Position {
    if other != @start { leads_to(@land, @entries, other) is none }
  }
  // Someone who has only read the first entry could still be thinking of the wrong square.
  claim @entries.size >= 1 and any other: Position {
    other.square != @start.square and leads_to(@land, @entries[..1], other) is not none
  }

pub type Flaw = nothing_fits | several_fit | first_entry_gives_it_away

// Knowing the square is enough to give the position away, even if the heading is still open.
pub fn gives_position_away(fitting: [Candidate]) -> Bool {
  fitting.all(candidate => candidate.start.square == fitting[0].start.square)
}

spec fn fits(land: Countryside, entries: [Entry], start: Position) -> Bool {
  leads_to(land, entries, start) is not none
}

pub fn Puzzle.new(take land: Countryside, take entries: List<Entry>) -> Puzzle {
  require entries.size >= 1
  claim if succeeds { result.land == land and result.entries == entries }

  // A fair diary is never refused.
  claim if fails {
    every start: Position {
      if fits(land, entries, start) {
        (any other: Position { other != start and fits(land, entries, other) })
          or every other: Position {
            if fits(land, entries[..1], other) { other.square == start.square }
          }
      }
    }
  }

  fitting = tracker.candidates(land, entries)
  prove every start: Position {
    if leads_to(land, entries, start) is some(now) { fitting.has(Candidate { start, now }) }
  }

  if fitting.is_empty() { fail Flaw.nothing_fits }
  [only] = fitting else fail Flaw.several_fit
  after_first = tracker.candidates(land, entries[..1])
  prove every start: Position {
    if leads_to(land, entries[..1], start) is some(now) {
      after_first.has(Candidate { start, now })
    }
  }

  proof fits_first_entry(land, entries, only.start)
  if gives_position_away(after_first) { fail Flaw.first_entry_gives_it_away }

  prove any other in after_first { other.start.square != only.start.square }
  Puzzle { land, entries, start: only.start, landing: only.now }
}

proof fn fits_first_entry(land: Countryside, entries: [Entry], start: Position) {
  require entries.size >= 1, fits(land, entries, start)
  claim fits(land, entries[..1], start)

  if entries.size > 1 { fits_first_entry(land, entries[..entries.size - 1], start) }
}
