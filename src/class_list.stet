// Reads a class list, which has a line such as "Ann Lee" or "Ann Lee: hard" for each pupil.
import unicode
import ./level { Level }

// An easy map has this many squares, so another pupil might have none left to land in.
pub const max_pupils = 36
const max_name_length = 40

pub data Pupil {
  line_number: Int,
  name: Text,
  level: Level,
  number: u32? = none,  // The puzzle that the line gives, if it does.
}

pub table Mistake | message: LogLine {
  unknown_level   | "the level after the colon has to be easy, medium or hard"
  empty_name      | "the name is missing"
  long_name       | "the name is over {max_name_length} characters long"
  repeated_name   | "an earlier pupil has the same name"
  too_many_pupils | "a class can't have more than {max_pupils} pupils"
}

pub type Refusal =
  | bad_line(number: Int, Mistake)
  | same_landing(line: Int, earlier_line: Int)  // The class may see it, so it holds no square.
  | no_pupils

pub Refusal is Shown {
  fn text(self) -> LogLine {
    match self {
      :bad_line(number, mistake) => "line {number} of the class list: {mistake.message}"
      :same_landing(line, earlier_line) => "line {line} of the class list: its puzzle lands in the same square as the one on line {earlier_line}, so give one of them just a name, or a name and a level"
      :no_pupils => "the class list has no pupils"
    }
  }
}

pub fn parse(list: Str, usual_level: Level) -> List<Pupil> {
  claim if succeeds {
    1 <= result.size <= 36 and result.all_distinct(pupil => pupil.name)
  }

  var pupils = List<Pupil>()
  for index, line in list.lines() {  // This drops a leading byte order mark.
    if unicode.trim(line).is_empty() { continue }
    pupil = next_pupil(line, index + 1, usual_level, pupils) catch mistake {
      fail Refusal.bad_line(index + 1, mistake)
    }

    pupils.push(pupil)
  }

  if pupils.is_empty() { fail Refusal.no_pupils }
  pupils
}

fn next_pupil(line: Str, line_number: Int, usual_level: Level, earlier: [Pupil]) -> Pupil {
  (before_colon, after_colon) = line.cut(':')
  name = unicode.trim(before_colon)
  if name.is_empty() { fail Mistake.empty_name }
  if unicode.grapheme_count(name) > max_name_length { fail Mistake.long_name }
  if earlier.any(pupil => pupil.name == name) { fail Mistake.repeated_name }
  if earlier.size >= max_pupils { fail Mistake.too_many_pupils }

  word = after_colon else return Pupil { line_number, name, level: usual_level }
  level = Level.from_name(unicode.trim(word).lower_ascii()) else fail Mistake.unknown_level
  Pupil { line_number, name, level }
}
