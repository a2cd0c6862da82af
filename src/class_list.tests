fn names(list: Str) -> List<Text> { parse(list, :easy).map(pupil => pupil.name) }

// It's empty if the list is accepted.
fn message_for(list: Str) -> Text {
  _ = names(list) catch refusal { return "{refusal}" }
  ""
}

table Space | text: Str {
  plain     | " "
  no_break  | "\u{a0}"
  wide      | "\u{3000}"
}

fn spaces(gap: [Space]) -> Text { gap.map(space => space.text).join("") }

table Invisible      | text: Str {
  zero_width_space   | "\u{200b}"
  byte_order_mark    | "\u{feff}"
  soft_hyphen        | "\u{ad}"
  direction_mark     | "\u{200f}"
  grapheme_joiner    | "\u{34f}"
  hangul_filler      | "\u{3164}"
  variation_selector | "\u{e0100}"
}

// Lines, and blank ones.

table LineEnd | text: Str {
  cr          | "\r"
  lf          | "\n"
  cr_lf       | "\r\n"
}

type Line = blank(List<Space>) | pupil
type Lines = List<(Line, LineEnd)> where it.size < 36

test "a carriage return alone ends a line" {
  expect names("Ann\rBen\rCara\r") == ["Ann", "Ben", "Cara"]
}

test "line ends and blank lines change nothing but the lines' numbers" (lines: Lines) {
  var list = "", line_number = 1, pupils = List<Pupil>()
  for (line, end) in lines {
    match line {
      :blank(gap) => list.add(spaces(gap))
      :pupil => {
        name = "Pupil {pupils.size}"
        list.add("{name}: hard")
        pupils.push(Pupil { line_number, name, level: :hard })
      }
    }

    completes_cr_lf = end == :lf and list.ends_with("\r")
    if not completes_cr_lf { line_number += 1 }
    list.add(end.text)
  }

  expect parse("{list}Last", :easy) == pupils + [Pupil { line_number, name: "Last", level: :easy }]
  expect message_for("{list}Last: hrad").starts_with("line {line_number} ")
}

expect names("Ann\n\u{200b} : hard\n") fails :bad_line(2, :empty_name)

test "what can't be seen is a blank line, or a missing name" (parts: List<(Invisible, Space?)>) {
  unseen = parts.map(((hidden, space)) => "{hidden.text}{space?.text else ""}").join("")
  expect names("{unseen}\nAnn\n{unseen}\nBen\n{unseen}") == ["Ann", "Ben"]
  expect names("Ann\n{unseen}: hard") fails :bad_line(2, :empty_name)
  expect names(unseen) fails :no_pupils
}

test "the first bad line is named, counting blank ones" {
  expect names("Ann\n\nBen: hrad\nAnn\n") fails :bad_line(3, :unknown_level)
  expect names("\u{feff}\r\n : easy\r\nBen: hrad") fails :bad_line(2, :empty_name)
}

fn shows(letter: Char) -> Bool {
  not letter.is_space() and not unicode.is_default_ignorable(letter)
}

test "any text is refused, or gives a pupil for each line that isn't blank" (list: Text) {
  found = names("Ann\n{list}") catch _ { return }
  lines = list.split_in(ascii_set("\r\n"))
  expect found.size == 1 + lines.count(line => line.chars.any(letter => shows(letter)))
}

// A name.

test "names are kept as written, without the spaces, line ends and byte order mark around them" {
  expect names("\u{feff}  O'Neill, Zoë  \r\n\r\n \t\nSam & Jo <pair> :  EASY \r\n\tŁukasz\u{a0}")
    == ["O'Neill, Zoë", "Sam & Jo <pair>", "Łukasz"]
}

test "a name may have 40 characters, however many bytes or accents they take" {
  letter = each("W", "ë", "e\u{308}", "王")
  expect names(" {letter.repeat(40)} : hard") == [letter.repeat(40)]
  expect names(letter.repeat(41)) fails :bad_line(1, :long_name)
}

// A lost colon.

table Joint | text: Str | parts_columns: Bool {
  nothing   | ""        | false
  dash      | "–"       | false
  comma     | ","       | true
  semicolon | ";"       | true
  tab       | "\t"      | true
}

// Each bit of `capitals` is for one letter.
fn in_mixed_case(word: Str, capitals: u8) -> Text {
  var mixed = ""
  for index in 0..word.size {
    letter = word[index..index + 1]
    mixed.add(if ((capitals >> index) & 1) == 1 { letter.upper_ascii() } else { letter })
  }

  mixed
}

fn asks_for_colon(line: Str) -> Bool { message_for(line).contains("a colon") }

fn expect_read_as_name(line: Str, name: Str) {
  if name.char_count() <= 40 {
    expect names(line) == [name]
  } else {
    expect names(line) fails :bad_line(1, :long_name)
  }
}

expect names("Ann puzzle 50, hard") fails :bad_line(1, :missing_colon)

test "a puzzle is never taken for part of a name" (
  joint: Joint,
  gaps: [List<Space>; 2],
  capitals: u8,
  number: u32,
) {
  puzzle = "{spaces(gaps[0])}{in_mixed_case("puzzle", capitals)}{spaces(gaps[1])}{number}"
  for name in ["Zoë", "Lee, Ann", "Puzzle", "Puzzle 1"] {
    for rest in ["", ", hard", ": easy", ": puzzle 7, easy"] {
      expect asks_for_colon("{name}{joint.text}{puzzle}{rest}")
    }
  }

  expect_read_as_name(puzzle, unicode.trim(puzzle))
}

test "a level is part of a name just when it isn't in a column of its own" (
  joint: Joint,
  gaps: [List<Space>; 3],
  capitals: u8,
  level: Level,
) {
  ending = "{spaces(gaps[0])}{joint.text}{spaces(gaps[1])}{in_mixed_case(level.name, capitals)}"
  for name in ["Zoë", "Lee, Ann", "Ann\tLee"] {
    for rest in ["", ": easy", ": puzzle 7, easy"] {
      line = "{name}{ending}{spaces(gaps[2])}{rest}"
      if joint.parts_columns {
        expect asks_for_colon(line)
      } else {
        expect_read_as_name(line, "{name}{ending}")
      }
    }
  }
}

test "a name that only comes close to a puzzle or a level is kept" {
  name = each(
    "Tom Hard",
    "Smith, Hardy",
    "Smith, Richard",
    "Hard",
    "Hard, Tom",
    "Lee, Easy Ann",
    "Ann Puzzle",
    "Ann Puzzles 2",
    "Ann Puzzle, 2",
    "\u{feff}Puzzle 1",
    "Name,Level",
  )
  expect names("Ben\n\t{name}\t") == ["Ben", name]
}

// Repeated names.

test "a repeat is refused, but letter case and inner spaces tell names apart" {
  expect names("Ann Lee\nann lee\nAnn  Lee").size == 3
  expect names("Ann: easy\nBen\nCara\n  Ann : hard\n") fails :bad_line(4, :repeated_name)
}

test "a name that looks like an earlier one is refused" {
  expect names("Zoë\nBen\n\u{feff} Zoe\u{308}: easy\n") fails :bad_line(3, :repeated_name)
  expect names("\u{feff}Ann\n\u{feff}Ann\n") fails :bad_line(2, :repeated_name)
}

// Names that a reader can tell apart, each with two spellings that they can't.
table Person   | built_in: Str | combining: Str {
  plain        | "Zoe"         | "Zoe"
  accented     | "Zoë"         | "Zoe\u{308}"
  other_accent | "Zoé"         | "Zoe\u{301}"
  two_accents  | "Zoệ"         | "Zoe\u{302}\u{323}"
  lower_case   | "zoë"         | "zoe\u{308}"
  two_words    | "Zo ë"        | "Zo e\u{308}"
  wide         | "Ｚoë"        | "Ｚoe\u{308}"
}

data Spelling { is_combining: Bool, hidden: Invisible?, is_padded: Bool }

fn Spelling.name_of(self, person: Person) -> Text {
  hidden = @hidden?.text else ""
  letters = if @is_combining { person.combining } else { person.built_in }
  name = letters.char_list().map(letter => "{letter}").join(hidden)
  if @is_padded { "{hidden} {hidden}\u{a0}{name}\t{hidden}" } else { name }
}

test "a name is a repeat just when it's the same person's, and is kept as written" (
  one: Spelling,
  other: Spelling,
) {
  for earlier in Person.all {
    for later in Person.all {
      (first, second) = (one.name_of(earlier), other.name_of(later))
      list = "Ann\n{first}\n{second}: hard"
      if earlier == later {
        expect names(list) fails :bad_line(3, :repeated_name)
      } else {
        expect names(list) == ["Ann", unicode.trim(first), unicode.trim(second)]
      }
    }
  }
}

// The class's size.

test "a class may have 36 pupils" {
  full = List.filled_by(36, index => "Pupil {index}\n\n").join("")
  expect names(full).size == 36
  expect names("{full}One more") fails :bad_line(73, :too_many_pupils)
}

test "a list without pupils is refused" {
  expect names(each("", "\u{feff}", " \r\n\n")) fails :no_pupils
}

// What follows the colon.

test "a pupil has their own level, in any letter case, or else the usual one" {
  expect parse("Ann Lee: hard\nBen\nCara:eAsY\n", :medium) == [
    Pupil { line_number: 1, name: "Ann Lee", level: :hard },
    Pupil { line_number: 2, name: "Ben", level: :medium },
    Pupil { line_number: 3, name: "Cara", level: :easy },
  ]
}

test "all that follows the first colon has to be a level, if it isn't a puzzle" {
  expect names(each("Ann:", "Ann: easy: hard", "Ann: very hard")) fails :bad_line(1, :unknown_level)
}

test "a line may give a puzzle, in any letter case and with any spacing" {
  words =
    each(" puzzle 50, hard", "  PUZZLE  50 ,Hard ", "Puzzle\t50\u{a0},\u{a0}hard", "puzzle050,hard")
  expect parse("\nLee, Ann 2:{words}", :easy)
    == [Pupil { line_number: 2, name: "Lee, Ann 2", level: :hard, number: 50 }]
}

test "any number and level are read back" (number: u32, level: Level, usual_level: Level) {
  expect parse("Ann: puzzle {number}, {level.name}", usual_level)
    == [Pupil { line_number: 1, name: "Ann", level, number }]
}

test "a puzzle's number is just digits, and at most 4294967295" {
  digits = each(
    "",
    "-1",
    "-0",
    "+5",
    "5.0",
    "5 0",
    "1,000",
    "1_000",
    "0x10",
    "fifty",
    "５",
    "4294967296",
    "18446744073709551621",
  )
  expect names("Ann: puzzle {digits}, hard") fails :bad_line(1, :bad_puzzle)
}

test "a puzzle needs its word, its number, a comma and its level, and nothing more" {
  words = each(
    "puzzle",
    "puzzle 50",
    "puzzle 50,",
    "puzzle 50 hard",
    "puzzle hard",
    "50",
    "50, hard",
    "puzle 50, hard",
    "puzle fifty, hard",
    "puzzle 50, hrad",
    "hard, puzzle 50",
    "puzzle 50, hard.",
    "puzzle 50, hard, easy",
    "hard: puzzle 50, hard",
  )
  expect names("Ann: {words}") fails :bad_line(1, :bad_puzzle)
}

// A line with several mistakes.

test "the name is checked first, then its place in the class, and then what follows the colon" {
  full = List.filled_by(36, index => "Pupil {index}\n").join("")
  (name, expected) = each(
    ("", Mistake.empty_name),
    ("{"W".repeat(41)},hard", Mistake.missing_colon),
    ("W".repeat(41), Mistake.long_name),
    ("Pupil 0", Mistake.repeated_name),
    ("One more", Mistake.too_many_pupils),
  )
  expect names("{full}{name}: hrad") fails :bad_line(37, mistake) and mistake == expected
}
