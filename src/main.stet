// flock [--number N] [--level easy|medium|hard]
import cli
import ./level { Level }
import ./maker
import ./wording

// Makes a map-reading puzzle.
data Options {
  number: u32?,            // which puzzle to make, or one at random if it's left out
  level: Level = :medium,  // how large the map is, and how long the diary
}

Options is cli.Cli { number as "-n --number", level as "-l --level" }

// A number that's picked at random is short enough to copy from a printed sheet.
const random_numbers = 100_000

fn main() -> u8 {
  options = cli.read<Options>("flock") catch e { return cli.report(e) }
  number = options.number else u32(Random.below(random_numbers))
  puzzle = maker.make(number, options.level)
  for index, line in wording.diary_lines(puzzle.entries) { Console.print("{index + 1}. {line}") }
  0
}
