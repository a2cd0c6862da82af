import ./level { Level }

fn numbers(levels: [Level], count_from: u32) -> List<u32> {
  mixed_numbers(levels.map(level => (none, level)), count_from)
}

// Each line has a level, and may give a puzzle's number.
fn mixed_numbers(lines: [(u32?, Level)], count_from: u32) -> List<u32> {
  var pupils = List<Pupil>()
  for index, (number, level) in lines {
    pupils.push(Pupil { line_number: index + 1, name: "Ann", level, number })
  }

  Pack(pupils, count_from).assignments.map(assignment => assignment.number)
}

expect numbers([:easy, :easy, :easy, :easy, :easy], 4) == [4, 5, 6, 8, 10]

test "a square that's taken at one level is taken at the others" {
  expect numbers([:hard, :medium, :easy, :medium], 50) == [50, 51, 54, 55]
}

test "0 comes after the largest number" {
  expect numbers([:medium, :easy, :medium], 4294967294) == [4294967294, 4294967295, 0]
}

// Easy puzzles are quick to make, and often share a landing square.
test "a number is skipped just when its landing square is taken" (first: u32, level: Level) {
  set_time_limit(120s)
  levels: List<Level> = [:easy, :easy, level, :easy, :easy, :easy, :easy]
  var number = first, taken = Set<Text>(), expected = List<u32>()
  while expected.size < levels.size {
    square = maker.make(number, levels[expected.size]).landing.square.reference()
    if not taken.has(square) { expected.push(number) }
    taken.add(square)
    number = if number == 4294967295 { 0 } else { number + 1 }
  }

  expect numbers(levels, first) == expected
}

test "given numbers are kept in any order, and counting goes on from them" {
  expect mixed_numbers([(50, :hard), (none, :easy), (2, :medium), (none, :easy)], 9)
    == [50, 51, 2, 3]
}

test "one number at two levels is two puzzles" {
  expect mixed_numbers([(50, :hard), (50, :easy)], 9) == [50, 50]
}

// Easy 5 and 7 land in D1. Hard 50, easy 52 and easy 53 land in D5.
test "counting skips a puzzle or a square that's given further down" {
  expect mixed_numbers([(4, :easy), (none, :easy), (5, :easy)], 9) == [4, 6, 5]
  expect mixed_numbers([(51, :easy), (none, :easy), (50, :hard)], 9) == [51, 54, 50]
  expect mixed_numbers([(none, :easy), (7, :easy)], 5) == [6, 7]
}

test "two given puzzles that land in one square are refused" {
  again: (u32?, Level) = each((50, :hard), (52, :easy))
  expect mixed_numbers([(4, :easy), (50, :hard), (none, :easy), again], 9) fails :same_landing(4, 2)
}

// The numbers are close together, so that counting often runs into the given ones.
type Offset = u32 where it < 12

test "a mixed list is numbered as a plain model says" (first: u32, offsets: [Offset?; 6]) {
  set_time_limit(120s)
  lines: List<(u32?, Level)> = offsets.map(offset => (offset.map(by => first +% by), :easy))
  var taken = Map<Text, Int>()
  for index, (given, _) in lines {
    square = easy_square(given else continue)
    if taken.get(square) is some(earlier) {
      expect mixed_numbers(lines, first) fails :same_landing(line, earlier_line)
        and (line, earlier_line) == (index + 1, earlier)
      return
    }

    taken[square] = index + 1
  }

  var number = first, expected = List<u32>()
  for index, (given, _) in lines {
    number = given else number
    while given is none and taken.has(easy_square(number)) { number = number +% 1 }
    taken[easy_square(number)] = index + 1
    expected.push(number)
    number = number +% 1
  }

  expect mixed_numbers(lines, first) == expected
}

fn easy_square(number: u32) -> Text { maker.make(number, :easy).landing.square.reference() }
