// flock FOLDER [--number N] [--level easy|medium|hard]
import cli
import io
import ./level { Level }
import ./maker
import ./puzzle_sheet
import ./wording

// Makes a map-reading puzzle, saves it in FOLDER as SVG, and prints its diary.
data Options {
  folder: cli.File,
  number: u32?,            // which puzzle to make, or one at random if it's left out
  level: Level = :medium,  // how large the map is, and how long the diary
}

Options is cli.Cli {
  folder as "FOLDER", number as "-n --number", level as "-l --level"
}

// A number that's picked at random is short enough to copy from a printed sheet.
const random_numbers = 100_000

fn run(options: Options) {
  number = options.number else u32(Random.below(random_numbers))
  level = options.level
  puzzle = maker.make(number, level)

  folder = options.folder.path()
  sheet_name = "flock-{number}-{level.name}-puzzle.svg"
  io.make_folders(folder)
  io.save("{folder}/{sheet_name}", puzzle_sheet.draw(puzzle.land, puzzle.entries, number, level))

  for index, line in wording.diary_lines(puzzle.entries) { Console.print("{index + 1}. {line}") }
  Console.print("Saved {sheet_name}.")
}

fn main() -> u8 {
  options = cli.read<Options>("flock") catch e { return cli.report(e) }
  run(options) catch e { return io.report(1, "flock: {e}") }
  0
}
