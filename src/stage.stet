// What each entry does to the search, and so which positions the key marks.
import ./diary { Entry }
import ./grid { MapSize, Position }
import ./mark { Mark }
import ./puzzle { Puzzle }
import ./tracker { Candidate, leads_to }

pub data Stage {
  flock: Position,
  fitting: List<Candidate>,
  ruled_out: List<Candidate>,  // As they were before the entry. The first entry's aren't listed.
}

pub fn stage_after(puzzle: Puzzle, index: Size) -> Stage {
  require index < puzzle.entries.size
  claim every candidate: Candidate {
    result.fitting.has(candidate)
      == (leads_to(puzzle.land, puzzle.entries[..index + 1], candidate.start) == candidate.now)
  }

  claim leads_to(puzzle.land, puzzle.entries[..index + 1], puzzle.start) == result.flock

  // The starts that it rules out are those that fitted until this entry, and don't fit it.
  claim every candidate: Candidate {
    result.ruled_out.has(candidate)
      == (index > 0
        and leads_to(puzzle.land, puzzle.entries[..index], candidate.start) == candidate.now
        and leads_to(puzzle.land, puzzle.entries[..index + 1], candidate.start) is none)
  }

  fitting = tracker.candidates(puzzle.land, puzzle.entries[..index + 1])
  flock = fitting.first_where(candidate => candidate.start == puzzle.start)?.now
    else panic("a puzzle's start fits every entry")
  var ruled_out: List<Candidate> = if index == 0 {
    []
  } else {
    tracker.candidates(puzzle.land, puzzle.entries[..index])
  }

  prove every start: Position {
    if leads_to(puzzle.land, puzzle.entries[..index + 1], start) is some(now) {
      fitting.has(Candidate { start, now })
    }
  }

  ruled_out.retain(earlier => not fitting.any(candidate => candidate.start == earlier.start))
  Stage { flock, fitting, ruled_out }
}

pub fn Stage.marks(self, entry: Entry, size: MapSize) -> List<(Mark, Position)> {
  // Every position that still fits is marked as fitting, and no other.
  claim every position: Position {
    is_fitting = @fitting.any(candidate => candidate.now == position)
    result.has((:flock, position)) == (is_fitting and position == @flock)
      and result.has((:fits, position)) == (is_fitting and position != @flock)
  }

  var marks = List<(Mark, Position)>()
  for candidate in @ruled_out {
    if entry.leg?.flown_from(candidate.now, size) is some(reached) {
      marks.push((:ruled_out, reached))
    }
  }

  for candidate in @fitting {
    marks.push((if candidate.now == @flock { :flock } else { :fits }, candidate.now))
  }

  marks
}
