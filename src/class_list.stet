// Reads a class list, which has a line for each pupil, such as "Ann Lee", "Ann Lee: hard" or
// "Ann Lee: puzzle 50, hard".
import unicode
import ./level { Level }
import ./visible { as_seen, looks_blank }

// An easy map has this many squares, so another pupil might have none left to land in.
pub const max_pupils = 36
const max_name_length = 40

pub data Pupil {
  line_number: Int,
  name: Text,
  level: Level,
  number: u32? = none,  // The puzzle that the line gives, if it does.
}

pub table Mistake | message: LogLine {
  unknown_level   | "the level after the colon has to be easy, medium or hard"
  bad_puzzle      | "write a puzzle as in \"Ann Lee: puzzle 50, hard\", with a number from 0 to 4294967295 and then easy, medium or hard"
  missing_colon   | "a puzzle or a level needs a colon before it, as in \"Ann Lee: puzzle 50, hard\" or \"Ann Lee: hard\""
  empty_name      | "the name is missing"
  long_name       | "the name is over {max_name_length} characters long"
  repeated_name   | "an earlier pupil has the same name"
  too_many_pupils | "a class can't have more than {max_pupils} pupils"
}

pub type Refusal =
  | bad_line(number: Int, Mistake)
  | same_landing(line: Int, earlier_line: Int)  // The class may see it, so it holds no square.
  | no_pupils

pub Refusal is Shown {
  fn text(self) -> LogLine {
    match self {
      :bad_line(number, mistake) => "line {number} of the class list: {mistake.message}"
      :same_landing(line, earlier_line) => "line {line} of the class list: its puzzle lands in the same square as the one on line {earlier_line}, so give one of them just a name, or a name and a level"
      :no_pupils => "the class list has no pupils"
    }
  }
}

pub fn parse(list: Str, usual_level: Level) -> List<Pupil> {
  claim if succeeds {
    1 <= result.size <= 36 and result.all_distinct(pupil => as_seen(pupil.name))
  }

  // No sheet is nameless.
  claim if succeeds {
    every pupil in result { not looks_blank(pupil.name) }
  }

  // A letter can carry any number of accents, so as_seen can be slow. names_seen keeps its answer
  // for each pupil, to save working that out again for every later line.
  var pupils = List<Pupil>(), names_seen = List<Text>()
  with_lf_ends = list.replace("\r\n", "\n").replace("\r", "\n")
  for index, line in with_lf_ends.lines() {  // This drops a leading byte order mark.
    invariant names_seen == pupils.map(earlier => as_seen(earlier.name))

    if looks_blank(line) { continue }
    pupil = next_pupil(line, index + 1, usual_level, names_seen) catch mistake {
      fail Refusal.bad_line(index + 1, mistake)
    }

    names_seen.push(as_seen(pupil.name))
    pupils.push(pupil)
  }

  if pupils.is_empty() { fail Refusal.no_pupils }
  pupils
}

// Only a line's first mistake is reported, so the order of these steps decides the message. A name
// has to be sound before it's compared with the others, and what follows the colon only matters
// once the pupil can join the class.
fn next_pupil(line: Str, line_number: Int, usual_level: Level, names_seen: [Text]) -> Pupil {
  (before_colon, after_colon) = line.cut(':')
  name = read_name(before_colon)
  check_can_join(name, names_seen)
  written = after_colon else return Pupil { line_number, name, level: usual_level }
  (number, level) = read_level_or_puzzle(written)
  Pupil { line_number, name, level, number }
}

// A lost colon comes before the length, since the words that it adds can make a name too long.
fn read_name(written: Str) -> Str {
  name = unicode.trim(written)
  if looks_blank(name) { fail Mistake.empty_name }
  if has_puzzle_after_start(name) or ends_with_level_column(name) { fail Mistake.missing_colon }
  if unicode.grapheme_count(name) > max_name_length { fail Mistake.long_name }
  name
}

// As in "Ann Lee puzzle 50, hard". A spare sheet can still be called "Puzzle 1".
fn has_puzzle_after_start(name: Str) -> Bool {
  words = name.lower_ascii()
  parts = words.split_text("puzzle")  // The word comes before each part but the first.
  for index in 1..parts.size {
    begins_name = index == 1 and looks_blank(parts[0])
    if not begins_name and starts_with_digit(unicode.trim(parts[index])) { return true }
  }

  false
}

fn starts_with_digit(text: Str) -> Bool { text.get(0) is some(byte) and byte.is_digit() }

// As in a spreadsheet's "Ann Lee,hard".
fn ends_with_level_column(name: Str) -> Bool {
  (earlier_columns, last) =
    unicode.split_suffix_where(name, letter => letter is not ',' | ';' | '\t')
  not earlier_columns.is_empty() and Level.from_name(unicode.trim(last).lower_ascii()) is not none
}

// A repeat comes before the class's size, since deleting it may be all that the list needs.
fn check_can_join(name: Str, names_seen: [Text]) {
  if names_seen.has(as_seen(name)) { fail Mistake.repeated_name }
  if names_seen.size >= max_pupils { fail Mistake.too_many_pupils }
}

// Reads "hard" or "puzzle 50, hard".
fn read_level_or_puzzle(written: Str) -> (u32?, Level) {
  words = unicode.trim(written).lower_ascii()
  if Level.from_name(words) is some(level) { return (none, level) }
  if not looks_like_puzzle(words) { fail Mistake.unknown_level }
  (number, level) = parse_puzzle(words) else fail Mistake.bad_puzzle
  (number, level)
}

// A near miss counts too, such as "50, hard", so that its message shows the right form.
fn looks_like_puzzle(words: Str) -> Bool {
  words.contains("puzzle") or words.bytes.any(byte => byte.is_digit() or byte == ',')
}

fn parse_puzzle(words: Str) -> (u32, Level)? {
  (digits, level_name) = (try words.strip_prefix("puzzle")).cut(',')
  number = try u32.of(try unicode.trim(digits).parse_digits(10))
  level = try Level.from_name(unicode.trim(try level_name))
  (number, level)
}
