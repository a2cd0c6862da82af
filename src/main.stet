// flock FOLDER [--number N] [--level easy|medium|hard]
import cli
import io
import ./diary { Entry }
import ./key_sheet
import ./level { Level }
import ./maker
import ./puzzle_sheet
import ./wording

// Makes a map-reading puzzle, saves it and its key in FOLDER as SVG, and prints its diary.
data Options {
  folder: cli.File,
  number: u32?,            // which puzzle to make, or one at random if it's left out
  level: Level = :medium,  // how large the map is, and how long the diary
}

Options is cli.Cli {
  folder as "FOLDER", number as "-n --number", level as "-l --level"
}

// A number that's picked at random is short enough to copy from a printed sheet.
const random_numbers = 100_000

// Nothing goes to standard output but the diary, or help with the options.
claim never uses Stdout except [print_diary, cli.read, cli.report]

// The diary that's printed is the puzzle's, and the files' names can't hold the answer either.
claim before print_diary(entries, sheet, key) {
  any maker.make(made, at_level) returned made_puzzle {
    entries == made_puzzle.entries
      and sheet == "flock-{made}-{at_level.name}-puzzle.svg"
      and key == "flock-{made}-{at_level.name}-key.svg"
  }
}

// Nor can the answer reach the class by standard error, which is only for a run that fails.
claim never uses Log except [cli.read, cli.report, io.report]

fn run(options: Options) {
  claim never uses Log

  number = options.number else u32(Random.below(random_numbers))
  level = options.level
  puzzle = maker.make(number, level)

  // The names hold all that decides the puzzle, so a key never sits beside another puzzle's sheet.
  folder = options.folder.path()
  sheet_name = "flock-{number}-{level.name}-puzzle.svg"
  key_name = "flock-{number}-{level.name}-key.svg"
  io.make_folders(folder)
  io.save("{folder}/{key_name}", key_sheet.draw(puzzle, number, level).xml())
  sheet = puzzle_sheet.draw(puzzle.land, puzzle.entries, number, level)
  io.save("{folder}/{sheet_name}", sheet.xml())

  print_diary(puzzle.entries, sheet_name, key_name)
}

// This may be run in front of a class. It's given no map, so it can't work out the answer.
fn print_diary(entries: [Entry], sheet_name: Str, key_name: Str) {
  for index, line in wording.diary_lines(entries) { Console.print("{index + 1}. {line}") }
  Console.print("Saved {sheet_name} and {key_name}.")
}

fn main() -> u8 {
  claim if result == 0 { io.report never called }

  options = cli.read<Options>("flock") catch e { return cli.report(e) }
  run(options) catch e { return io.report(1, "flock: {e}") }
  0
}
