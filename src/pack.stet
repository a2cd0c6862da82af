// Gives each pupil in a class a puzzle of their own.
import ./class_list { Pupil, max_pupils }
import ./maker
import ./puzzle { Puzzle }

pub data Assignment { pupil: Pupil, number: u32, puzzle: Puzzle }

pub type Pack { pub readonly assignments: List<Assignment> }
  // A copied answer is always wrong.
  claim @assignments.all_distinct(given => given.puzzle.landing.square)

pub fn Pack.new(pupils: [Pupil], first_number: u32) -> Pack {
  require pupils.size <= max_pupils  // With more, the search might never end.
  claim result.assignments.map(given => given.pupil) == pupils
  claim if result.assignments.first() is some(first) { first.number == first_number }
  claim every given in result.assignments {
    given.puzzle == maker.make(given.number, given.pupil.level)
  }

  var assignments = List<Assignment>()
  for pupil in pupils {
    from = if assignments.last() is some(previous) { previous.number +% 1 } else { first_number }
    assignments.push(first_unlike(assignments, pupil, from))
  }

  Pack { assignments }
}

// The first puzzle, counting up from `from`, that lands where none of the earlier ones does.
fn first_unlike(earlier: [Assignment], pupil: Pupil, from: u32) -> Assignment {
  var number = from
  loop {
    puzzle = maker.make(number, pupil.level)
    if earlier.all(other => other.puzzle.landing.square != puzzle.landing.square) {
      return Assignment { pupil, number, puzzle }
    }

    number = number +% 1
  }
}
