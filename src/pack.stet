// Gives each pupil in a class a puzzle of their own.
import ./class_list { Pupil, Refusal, max_pupils }
import ./maker
import ./puzzle { Puzzle }

pub data Assignment { pupil: Pupil, number: u32, puzzle: Puzzle }

pub type Pack { pub readonly assignments: List<Assignment> }
  // A copied answer is always wrong.
  claim @assignments.all_distinct(given => given.puzzle.landing.square)
  // A sheet that was handed out still matches.
  claim every given in @assignments {
    if given.pupil.number is some(number) { given.number == number }
  }

pub fn Pack.new(pupils: [Pupil], first_number: u32) -> Pack {
  require pupils.size <= max_pupils  // With more, the search might never end.
  claim if succeeds { result.assignments.map(given => given.pupil) == pupils }
  claim if succeeds {
    every given in result.assignments {
      given.puzzle == maker.make(given.number, given.pupil.level)
    }
  }

  // The first pupil has the first number, unless a line gives them another, or takes its square.
  claim if succeeds and pupils.first() is some(first) and first.number is none {
    if maker.make(first_number, first.level) returns wanted {
      result.assignments[0].number == first_number or any other in result.assignments {
        other.pupil.number is not none and other.puzzle.landing.square == wanted.landing.square
      }
    }
  }

  // A list is refused just when two of the puzzles that it gives land in the same square.
  claim fails == any later in 0..pupils.size {
    any earlier in 0..later {
      pupils[earlier].number is some(one)
        and pupils[later].number is some(other)
        and maker.make(one, pupils[earlier].level).landing.square
          == maker.make(other, pupils[later].level).landing.square
    }
  }

  reserved = reserve(pupils)
  var assignments = List<Assignment>()
  for index, pupil in pupils {
    invariant assignments.size == index
    invariant every at in 0..index { is_for(assignments[at], pupils[at]) }
    invariant assignments.all_distinct(given => given.puzzle.landing.square)

    // The squares of the pupils who are still to come are free.
    invariant every later in index..reserved.size {
      if reserved[later] is some(kept) {
        every given in assignments { given.puzzle.landing.square != kept.puzzle.landing.square }
      }
    }

    invariant every at in 0..index {
      if reserved[at] is some(kept) { assignments[at] == kept }
    }

    invariant if index > 0 and pupils[0].number is none {
      assignments[0].number == first_number
        or who_lands_like(reserved, maker.make(first_number, pupils[0].level)) is not none
    }

    from = if assignments.last() is some(previous) { previous.number +% 1 } else { first_number }
    assignments.push(reserved[index] else first_unlike(assignments, reserved, pupil, from))
  }

  Pack { assignments }
}

// For each pupil, the puzzle that their line gives, if it does. These can't move, so they go first.
fn reserve(pupils: [Pupil]) -> List<Assignment?> {
  claim if succeeds { is_reservation(result, pupils) }

  var reserved = List<Assignment?>()
  for index, pupil in pupils {
    invariant is_reservation(reserved, pupils[..index])

    if pupil.number is some(number) {
      puzzle = maker.make(number, pupil.level)
      if who_lands_like(reserved, puzzle) is some(other) {
        fail Refusal.same_landing(pupil.line_number, pupils[other].line_number)
      }

      reserved.push(Assignment { pupil, number, puzzle })
    } else {
      reserved.push(none)
    }
  }

  reserved
}

spec fn is_for(given: Assignment, pupil: Pupil) -> Bool {
  given.pupil == pupil
    and given.puzzle == maker.make(given.number, pupil.level)
    and (pupil.number is none or pupil.number == given.number)
}

spec fn is_reservation(reserved: [Assignment?], pupils: [Pupil]) -> Bool {
  reserved.size == pupils.size
    and (every at in 0..pupils.size {
      match reserved[at] {
        some(kept) => pupils[at].number is not none and is_for(kept, pupils[at])
        none => pupils[at].number is none
      }
    })
    and every later in 0..reserved.size {
      every earlier in 0..later {
        if reserved[earlier] is some(one) and reserved[later] is some(other) {
          one.puzzle.landing.square != other.puzzle.landing.square
        }
      }
    }
}

fn who_lands_like(reserved: [Assignment?], puzzle: Puzzle) -> Size? {
  reserved.find_where(
    slot => slot is some(kept) and kept.puzzle.landing.square == puzzle.landing.square
  )
}

// The first puzzle, counting up from `from`, that lands where no earlier or reserved one does.
fn first_unlike(
  earlier: [Assignment],
  reserved: [Assignment?],
  pupil: Pupil,
  from: u32,
) -> Assignment {
  var number = from
  loop {
    puzzle = maker.make(number, pupil.level)
    if earlier.all(other => other.puzzle.landing.square != puzzle.landing.square)
        and who_lands_like(reserved, puzzle) is none {
      return Assignment { pupil, number, puzzle }
    }

    number = number +% 1
  }
}
