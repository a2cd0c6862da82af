// flock FOLDER [--number N] [--level easy|medium|hard]
import cli
import io
import ./key_sheet
import ./level { Level }
import ./maker
import ./puzzle_sheet
import ./wording

// Makes a map-reading puzzle, saves it and its key in FOLDER as SVG, and prints its diary.
data Options {
  folder: cli.File,
  number: u32?,            // which puzzle to make, or one at random if it's left out
  level: Level = :medium,  // how large the map is, and how long the diary
}

Options is cli.Cli {
  folder as "FOLDER", number as "-n --number", level as "-l --level"
}

// A number that's picked at random is short enough to copy from a printed sheet.
const random_numbers = 100_000

fn run(options: Options) {
  number = options.number else u32(Random.below(random_numbers))
  level = options.level
  puzzle = maker.make(number, level)

  // The names hold all that decides the puzzle, so a key never sits beside another puzzle's sheet.
  folder = options.folder.path()
  sheet_name = "flock-{number}-{level.name}-puzzle.svg"
  key_name = "flock-{number}-{level.name}-key.svg"
  io.make_folders(folder)
  io.save("{folder}/{key_name}", key_sheet.draw(puzzle, number, level))
  io.save("{folder}/{sheet_name}", puzzle_sheet.draw(puzzle.land, puzzle.entries, number, level))

  for index, line in wording.diary_lines(puzzle.entries) { Console.print("{index + 1}. {line}") }
  Console.print("Saved {sheet_name} and {key_name}.")
}

fn main() -> u8 {
  options = cli.read<Options>("flock") catch e { return cli.report(e) }
  run(options) catch e { return io.report(1, "flock: {e}") }
  0
}
