// Reads a class list, which has a line for each pupil, such as "Ann Lee", "Ann Lee: hard" or
// "Ann Lee: puzzle 50, hard".
import unicode
import ./level { Level }

// An easy map has this many squares, so another pupil might have none left to land in.
pub const max_pupils = 36
const max_name_length = 40

pub data Pupil {
  line_number: Int,
  name: Text,
  level: Level,
  number: u32? = none,  // The puzzle that the line gives, if it does.
}

pub table Mistake | message: LogLine {
  unknown_level   | "the level after the colon has to be easy, medium or hard"
  bad_puzzle      | "write a puzzle as in \"Ann Lee: puzzle 50, hard\", with a number from 0 to 4294967295 and then easy, medium or hard"
  missing_colon   | "a puzzle or a level needs a colon before it, as in \"Ann Lee: puzzle 50, hard\" or \"Ann Lee: hard\""
  empty_name      | "the name is missing"
  long_name       | "the name is over {max_name_length} characters long"
  repeated_name   | "an earlier pupil has the same name"
  too_many_pupils | "a class can't have more than {max_pupils} pupils"
}

pub type Refusal =
  | bad_line(number: Int, Mistake)
  | same_landing(line: Int, earlier_line: Int)  // The class may see it, so it holds no square.
  | no_pupils

pub Refusal is Shown {
  fn text(self) -> LogLine {
    match self {
      :bad_line(number, mistake) => "line {number} of the class list: {mistake.message}"
      :same_landing(line, earlier_line) => "line {line} of the class list: its puzzle lands in the same square as the one on line {earlier_line}, so give one of them just a name, or a name and a level"
      :no_pupils => "the class list has no pupils"
    }
  }
}

pub fn parse(list: Str, usual_level: Level) -> List<Pupil> {
  claim if succeeds {
    1 <= result.size <= 36 and result.all_distinct(pupil => as_seen(pupil.name))
  }

  // No sheet is nameless.
  claim if succeeds {
    every pupil in result { not looks_blank(pupil.name) }
  }

  with_lf_ends = list.replace("\r\n", "\n").replace("\r", "\n")
  var pupils = List<Pupil>(), names_seen = List<Text>()
  for index, line in with_lf_ends.lines() {  // This drops a leading byte order mark.
    invariant names_seen == pupils.map(earlier => as_seen(earlier.name))

    if looks_blank(line) { continue }
    pupil = next_pupil(line, index + 1, usual_level, names_seen) catch mistake {
      fail Refusal.bad_line(index + 1, mistake)
    }

    names_seen.push(as_seen(pupil.name))
    pupils.push(pupil)
  }

  if pupils.is_empty() { fail Refusal.no_pupils }
  pupils
}

fn next_pupil(line: Str, line_number: Int, usual_level: Level, names_seen: [Text]) -> Pupil {
  (before_colon, after_colon) = line.cut(':')
  name = unicode.trim(before_colon)
  if looks_blank(name) { fail Mistake.empty_name }
  if has_puzzle_after_start(name) or ends_with_level_column(name) { fail Mistake.missing_colon }
  if unicode.grapheme_count(name) > max_name_length { fail Mistake.long_name }
  if names_seen.has(as_seen(name)) { fail Mistake.repeated_name }
  if names_seen.size >= max_pupils { fail Mistake.too_many_pupils }

  written = after_colon else return Pupil { line_number, name, level: usual_level }
  words = unicode.trim(written).lower_ascii()
  if Level.from_name(words) is some(level) { return Pupil { line_number, name, level } }
  if not looks_like_puzzle(words) { fail Mistake.unknown_level }
  (number, level) = parse_puzzle(words) else fail Mistake.bad_puzzle
  Pupil { line_number, name, level, number }
}

fn leaves_no_mark(letter: Char) -> Bool {
  letter.is_space() or unicode.is_default_ignorable(letter)
}

fn looks_blank(text: Str) -> Bool { text.chars.all(letter => leaves_no_mark(letter)) }

// What names are compared by. Invisible characters go first, since one can come between a letter
// and its accent.
fn as_seen(name: Str) -> Text {
  var visible = ""
  for letter in name.chars {
    if not unicode.is_default_ignorable(letter) { visible.push_char(letter) }
  }

  unicode.nfc(unicode.trim(visible))
}

// As in "Ann Lee puzzle 50, hard". A spare sheet can still be called "Puzzle 1".
fn has_puzzle_after_start(name: Str) -> Bool {
  words = unicode.trim_where(name, letter => leaves_no_mark(letter)).lower_ascii()
  after_each = words.trim_prefix("puzzle").split_text("puzzle")[1..]
  after_each.any(rest => unicode.trim(rest).get(0) is some(byte) and byte.is_digit())
}

// As in a spreadsheet's "Ann Lee,hard".
fn ends_with_level_column(name: Str) -> Bool {
  (earlier_columns, last) =
    unicode.split_suffix_where(name, letter => letter is not ',' | ';' | '\t')
  not earlier_columns.is_empty() and Level.from_name(unicode.trim(last).lower_ascii()) is not none
}

// A near miss counts too, such as "50, hard", so that its message shows the right form.
fn looks_like_puzzle(words: Str) -> Bool {
  words.contains("puzzle") or words.bytes.any(byte => byte.is_digit() or byte == ',')
}

// Reads "puzzle 50, hard".
fn parse_puzzle(words: Str) -> (u32, Level)? {
  (digits, level_name) = (try words.strip_prefix("puzzle")).cut(',')
  number = try u32.of(try unicode.trim(digits).parse_digits(10))
  level = try Level.from_name(unicode.trim(try level_name))
  (number, level)
}
