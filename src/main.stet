// flock FOLDER [--number N] [--level easy|medium|hard] [--class LIST]
import cli
import io
import unicode
import ./class_list { Pupil, Refusal }
import ./diary { Entry }
import ./key_sheet
import ./level { Level }
import ./maker
import ./pack { Pack }
import ./pack_files
import ./page { Label }
import ./puzzle_sheet
import ./wording

// Makes a map-reading puzzle, saves it and its key in FOLDER as SVG, and prints its diary.
// With --class, saves a file of puzzles for the pupils and a file of answers for the teacher.
// To let a pupil keep a puzzle, paste their printed line into the list: "Ann Lee: puzzle 50, hard".
data Options {
  folder: cli.File,
  number: u32?,            // which puzzle to make, or one at random if it's left out
  level: Level = :medium,  // how large the map is, and how long the diary
  class: cli.File?,        // a file with a pupil on each line, as "Ben" or "Ann Lee: hard"
}

Options is cli.Cli {
  folder as "FOLDER", number as "-n --number", level as "-l --level", class as "--class LIST"
}

// A number that's picked at random is short enough to copy from a printed sheet.
const random_numbers = 100_000

// Nothing goes to standard output but the diary, who has which puzzle, or help with the options.
claim never uses Stdout except [print_diary, print_class, cli.read, cli.report]

// The diary that's printed is the puzzle's, and the files' names can't hold the answer either.
claim before print_diary(entries, sheet, key) {
  any maker.make(made, at_level) returned made_puzzle {
    entries == made_puzzle.entries
      and sheet == "flock-{made}-{at_level.name}-puzzle.svg"
      and key == "flock-{made}-{at_level.name}-key.svg"
  }
}

// For a class, it's each pupil and their number, and the files' names hold no answer either.
claim before print_class(numbers, pupils_name, teacher_name) {
  any Pack.new(_, _) returned made {
    numbers == made.assignments.map(assignment => (assignment.pupil, assignment.number))
      and numbers.first() is some((_, first))
      and any file_stem(_) returned stem {
        pupils_name == "{stem}-{first}-pupils.html"
          and teacher_name == "{stem}-{first}-teacher.html"
      }
  }
}

// A pack that's saved is for the list that was read, and has each puzzle that a line gives.
claim before pack_files.save(saved, _, _, _) {
  any class_list.parse(_, _) returned pupils {
    saved.assignments.map(assignment => assignment.pupil) == pupils
      and every assignment in saved.assignments {
        if assignment.pupil.number is some(number) {
          assignment.number == number
            and assignment.puzzle == maker.make(number, assignment.pupil.level)
        }
      }
  }
}

// Nor can the answer reach the class by standard error, which is only for a run that fails.
claim never uses Log except [cli.read, cli.report, io.report]

fn run(options: Options) {
  claim never uses Log

  number = options.number else u32(Random.below(random_numbers))
  folder = options.folder.path()
  if options.class is some(list) {
    make_pack(folder, list, number, options.level)
  } else {
    make_puzzle(folder, number, options.level)
  }
}

fn make_puzzle(folder: Path, number: u32, level: Level) {
  puzzle = maker.make(number, level)
  label = Label { number, level }

  // The names hold all that decides the puzzle, so a key never sits beside another puzzle's sheet.
  sheet_name = "flock-{number}-{level.name}-puzzle.svg"
  key_name = "flock-{number}-{level.name}-key.svg"
  io.make_folders(folder)
  io.save("{folder}/{key_name}", key_sheet.draw(puzzle, label).xml())
  sheet = puzzle_sheet.draw(puzzle.land, puzzle.entries, label)
  io.save("{folder}/{sheet_name}", sheet.xml())

  print_diary(puzzle.entries, sheet_name, key_name)
}

// This may be run in front of a class. It's handed no map, so it can't work out the answer.
fn print_diary(entries: [Entry], sheet_name: Str, key_name: Str) {
  for index, line in wording.diary_lines(entries) { Console.print("{index + 1}. {line}") }
  Console.print("Saved {sheet_name} and {key_name}.")
}

fn make_pack(folder: Path, list: cli.File, count_from: u32, usual_level: Level) {
  pack = Pack(class_list.parse(read_list(list.path()), usual_level), count_from)

  first_number = pack.assignments[0].number
  stem = file_stem(list.setting().path_text())
  pupils_name = "{stem}-{first_number}-pupils.html"
  teacher_name = "{stem}-{first_number}-teacher.html"
  pack_files.save(pack, folder, pupils_name, teacher_name)

  numbers = pack.assignments.map(assignment => (assignment.pupil, assignment.number))
  print_class(numbers, pupils_name, teacher_name)
}

// UTF-16 without a byte order mark can pass for UTF-8, but for its zero bytes.
fn read_list(path: Path) -> Text {
  list = io.read_text(path)
  if list.bytes.has(0) { fail io.error(path, :not_utf8) }
  list
}

// A file's name without its folder or extension. A dot at the start doesn't begin an extension.
fn file_stem(path: Str) -> Text {
  name = path.cut_last('/').1 else path
  stem = name.cut_last('.').0
  if stem.is_empty() { name } else { stem }
}

// It's handed no puzzles, so it can't give an answer away.
fn print_class(numbers: [(Pupil, u32)], pupils_name: Str, teacher_name: Str) {
  for (pupil, number) in numbers {
    Console.print("{safe_for_terminal(pupil.name)}: puzzle {number}, {pupil.level.name}")
  }

  Console.print("Saved {pupils_name} and {teacher_name}.")
}

fn safe_for_terminal(name: Str) -> Text {
  var shown = ""
  for letter in name.chars {
    is_command = unicode.category(letter) == :control and letter != '\t'
    shown.push_char(if is_command { '\u{fffd}' } else { letter })
  }

  shown
}

fn main() -> u8 {
  claim if result == 0 { io.report never called }

  options = cli.read<Options>("flock") catch e { return cli.report(e) }
  run(options) catch e {
    return match e {
      Refusal(refusal) => io.report(2, "flock: {refusal}")
      io.Error(error) => io.report(1, "flock: {error}")
      pack_files.PupilsFileGone(error) => io.report(1, "flock: {error}")
    }
  }

  0
}
