// Gives each pupil in a class a puzzle of their own. It's a "given" one if their line names it.
import ./class_list { Pupil, Refusal, max_pupils }
import ./grid { Square }
import ./maker
import ./puzzle { Puzzle }

pub data Assignment { pupil: Pupil, number: u32, puzzle: Puzzle }

pub type Pack { pub readonly assignments: List<Assignment> }
  // A copied answer is always wrong.
  claim @assignments.all_distinct(assignment => assignment.puzzle.landing.square)
  // A sheet that was handed out still matches.
  claim every assignment in @assignments {
    if assignment.pupil.number is some(number) { assignment.number == number }
  }

pub fn Pack.new(pupils: [Pupil], count_from: u32) -> Pack {
  require pupils.size <= max_pupils  // With more, the search might never end.
  claim if succeeds {
    result.assignments.map(assignment => assignment.pupil) == pupils
  }

  claim if succeeds {
    every assignment in result.assignments {
      assignment.puzzle == maker.make(assignment.number, assignment.pupil.level)
    }
  }

  // The first pupil has count_from, unless a line gives them another number, or takes its square.
  claim if succeeds and pupils.first() is some(first) and first.number is none {
    if maker.make(count_from, first.level) returns wanted {
      result.assignments[0].number == count_from or any other in result.assignments {
        other.pupil.number is not none and other.puzzle.landing.square == wanted.landing.square
      }
    }
  }

  // A list is refused just when two of the puzzles that it gives land in the same square.
  claim fails == any later in 0..pupils.size {
    any earlier in 0..later {
      pupils[earlier].number is some(one)
        and pupils[later].number is some(other)
        and maker.make(one, pupils[earlier].level).landing.square
          == maker.make(other, pupils[later].level).landing.square
    }
  }

  // The given puzzles can't move, so their squares are taken before any counting is done.
  givens = given_assignments(pupils)
  var taken = givens.filter_map(given => given?.puzzle.landing.square)
  var assignments = List<Assignment>()
  for index, pupil in pupils {
    invariant assignments.size == index
    invariant every at in 0..index { is_for(assignments[at], pupils[at]) }
    invariant assignments.all_distinct(assignment => assignment.puzzle.landing.square)
    invariant every assignment in assignments { taken.has(assignment.puzzle.landing.square) }

    // The given squares of the pupils who are still to come are taken, but not by an earlier pupil.
    invariant every later in index..givens.size {
      if givens[later] is some(given) {
        taken.has(given.puzzle.landing.square) and every earlier in assignments {
          earlier.puzzle.landing.square != given.puzzle.landing.square
        }
      }
    }

    invariant every at in 0..index {
      if givens[at] is some(given) { assignments[at] == given }
    }

    // The first pupil only skips a number for a given puzzle's square.
    invariant if index == 0 {
      every square in taken { who_lands_in(givens, square) is not none }
    }

    invariant if index > 0 and pupils[0].number is none {
      assignments[0].number == count_from
        or who_lands_in(givens, maker.make(count_from, pupils[0].level).landing.square) is not none
    }

    from = if assignments.last() is some(previous) { previous.number +% 1 } else { count_from }
    assignment = givens[index] else first_free(pupil, from, taken)
    taken.push_unique(assignment.puzzle.landing.square)
    assignments.push(assignment)
  }

  Pack { assignments }
}

// For each pupil, the puzzle that their line gives, if it does.
fn given_assignments(pupils: [Pupil]) -> List<Assignment?> {
  claim if succeeds { are_given_by(result, pupils) }

  var givens = List<Assignment?>()
  for index, pupil in pupils {
    invariant are_given_by(givens, pupils[..index])

    if pupil.number is some(number) {
      puzzle = maker.make(number, pupil.level)
      if who_lands_in(givens, puzzle.landing.square) is some(other) {
        fail Refusal.same_landing(pupil.line_number, pupils[other].line_number)
      }

      givens.push(Assignment { pupil, number, puzzle })
    } else {
      givens.push(none)
    }
  }

  givens
}

fn who_lands_in(givens: [Assignment?], square: Square) -> Size? {
  givens.find_where(given => given?.puzzle.landing.square == square)
}

// The first puzzle, counting up from `from`, that lands in a square that isn't taken.
fn first_free(pupil: Pupil, from: u32, taken: [Square]) -> Assignment {
  claim result.pupil == pupil and result.puzzle == maker.make(result.number, pupil.level)
  claim not taken.has(result.puzzle.landing.square)
  claim result.number == from or taken.has(maker.make(from, pupil.level).landing.square)

  var number = from
  loop {
    puzzle = maker.make(number, pupil.level)
    if not taken.has(puzzle.landing.square) { return Assignment { pupil, number, puzzle } }
    number = number +% 1
  }
}

spec fn is_for(assignment: Assignment, pupil: Pupil) -> Bool {
  assignment.pupil == pupil
    and assignment.puzzle == maker.make(assignment.number, pupil.level)
    and (pupil.number is none or pupil.number == assignment.number)
}

// These are just the puzzles that the pupils' lines give, and no two land in the same square.
spec fn are_given_by(givens: [Assignment?], pupils: [Pupil]) -> Bool {
  givens.size == pupils.size
    and (every at in 0..pupils.size {
      match givens[at] {
        some(given) => pupils[at].number is not none and is_for(given, pupils[at])
        none => pupils[at].number is none
      }
    })
    and every later in 0..givens.size {
      every earlier in 0..later {
        if givens[earlier] is some(one) and givens[later] is some(other) {
          one.puzzle.landing.square != other.puzzle.landing.square
        }
      }
    }
}
