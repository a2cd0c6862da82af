// Gives each pupil in a class a puzzle of their own.
import ./class_list { Pupil, Refusal, max_pupils }
import ./maker
import ./puzzle { Puzzle }

pub data Assignment { pupil: Pupil, number: u32, puzzle: Puzzle }

pub type Pack { pub readonly assignments: List<Assignment> }
  // A copied answer is always wrong.
  claim @assignments.all_distinct(given => given.puzzle.landing.square)

pub fn Pack.new(pupils: [Pupil], first_number: u32) -> Pack {
  require pupils.size <= max_pupils  // With more, the search might never end.
  claim if succeeds { result.assignments.map(given => given.pupil) == pupils }
  claim if succeeds {
    every given in result.assignments {
      given.puzzle == maker.make(given.number, given.pupil.level)
    }
  }

  // The first pupil has the first number, unless a line gives them another, or takes its square.
  claim if succeeds and pupils.first() is some(first) and first.number is none {
    result.assignments[0].number == first_number or any other in pupils {
      other.number is some(number)
        and maker.make(number, other.level).landing.square
          == maker.make(first_number, first.level).landing.square
    }
  }

  reserved = reserve(pupils)
  var assignments = List<Assignment>()
  for index, pupil in pupils {
    from = if assignments.last() is some(previous) { previous.number +% 1 } else { first_number }
    assignments.push(reserved[index] else first_unlike(assignments, reserved, pupil, from))
  }

  Pack { assignments }
}

// For each pupil, the puzzle that their line gives, if it does. These can't move, so they go first.
fn reserve(pupils: [Pupil]) -> List<Assignment?> {
  var reserved = List<Assignment?>()
  for pupil in pupils {
    if pupil.number is some(number) {
      puzzle = maker.make(number, pupil.level)
      if who_lands_like(reserved, puzzle) is some(other) {
        fail Refusal.same_landing(pupil.line_number, pupils[other].line_number)
      }

      reserved.push(Assignment { pupil, number, puzzle })
    } else {
      reserved.push(none)
    }
  }

  reserved
}

fn who_lands_like(reserved: [Assignment?], puzzle: Puzzle) -> Size? {
  reserved.find_where(
    slot => slot is some(kept) and kept.puzzle.landing.square == puzzle.landing.square
  )
}

// The first puzzle, counting up from `from`, that lands where no earlier or reserved one does.
fn first_unlike(
  earlier: [Assignment],
  reserved: [Assignment?],
  pupil: Pupil,
  from: u32,
) -> Assignment {
  var number = from
  loop {
    puzzle = maker.make(number, pupil.level)
    if earlier.all(other => other.puzzle.landing.square != puzzle.landing.square)
        and who_lands_like(reserved, puzzle) is none {
      return Assignment { pupil, number, puzzle }
    }

    number = number +% 1
  }
}
