import ./level { Level }

fn numbers(levels: [Level], first_number: u32) -> List<u32> {
  pupils = levels.map(level => Pupil { name: "Ann", level })
  Pack(pupils, first_number).assignments.map(given => given.number)
}

expect numbers([:easy, :easy, :easy, :easy, :easy], 4) == [4, 5, 6, 8, 10]

test "a square that's taken at one level is taken at the others" {
  expect numbers([:hard, :medium, :easy, :medium], 50) == [50, 51, 54, 55]
}

test "0 comes after the largest number" {
  expect numbers([:medium, :easy, :medium], 4294967294) == [4294967294, 4294967295, 0]
}

// Easy puzzles are quick to make, and often share a landing square.
test "a number is skipped just when its landing square is taken" (first: u32, level: Level) {
  set_time_limit(120s)  // An unlucky number needs many maps at the hard level.
  levels: List<Level> = [:easy, :easy, level, :easy, :easy, :easy, :easy]
  var number = first, taken = Set<Text>(), expected = List<u32>()
  while expected.size < levels.size {
    square = maker.make(number, levels[expected.size]).landing.square.reference()
    if not taken.has(square) { expected.push(number) }
    taken.add(square)
    number = if number == 4294967295 { 0 } else { number + 1 }
  }

  expect numbers(levels, first) == expected
}
