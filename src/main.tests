// The command's options, the single puzzle that it makes, and main's helpers. class_pack.tests has
// what it does with --class.
import server/scenarios { CommandResult, read_file, run_command, write_file }
import ./machine { saved_file, with_tool }
import ./marking
import ./paper
import ./pupil

test "the diary is as long as the level says" with scenarios {
  with_tool(() => {
    expect run_command("sheets -n 1 --level easy").stdout.count(". We ") == 4
    expect run_command("sheets").stdout.count(". We ") == 6
  })
}

test "the sheet and the key are saved under their number and level" with scenarios {
  with_tool(() => {
    expect run_command("sheets -n 7").stdout
      .ends_with("Saved flock-7-medium-puzzle.svg and flock-7-medium-key.svg.\n")
    expect read_file("sheets/flock-7-medium-key.svg") is some(key)
      and key.contains("It set out from")
    expect read_file("sheets/flock-7-medium-puzzle.svg") is some(svg)
      and svg.contains("Puzzle 7, medium")
      and not svg.contains("It set out from")
  })
}

test "both sheets show the number and level that make them again" with scenarios {
  (number, level) = each((0, "hard"), (70001, "medium"), (4294967295, "easy"))
  with_tool(() => {
    expect run_command("sheets -n {number} -l {level}").exit_code == 0
    for name in ["puzzle", "key"] {
      svg = saved_file("sheets/flock-{number}-{level}-{name}.svg")
      expect paper.read(svg).any(item => item.words == "Puzzle {number}, {level}")
    }
  })
}

test "the command prints the sheet's diary and the files' names, and nothing else" with scenarios {
  level = each("easy", "medium", "hard")
  with_tool(() => {
    outcome = run_command("sheets -n 1 -l {level}")
    sheet = saved_file("sheets/flock-1-{level}-puzzle.svg")
    var stdout = ""
    for index, line in pupil.read_diary(paper.read(sheet)) { stdout.add("{index + 1}. {line}\n") }
    stdout.add("Saved flock-1-{level}-puzzle.svg and flock-1-{level}-key.svg.\n")
    expect outcome == CommandResult { exit_code: 0, stdout, stderr: "" }
  })
}

test "the first and the last number print their diaries" with scenarios {
  (arguments, stdout) = each(
    (
      "term/one -n 0",
      """
        1. We took off. Below us was a wood. On our left was a village.
        2. We kept straight on and flew three squares. To the south were open fields.
        3. We turned left and flew one square. On our left was a wood.
        4. We turned left and flew three squares. To the north was a pine wood.
        5. We kept straight on and flew two squares. On our right was a village.
        6. We turned right, flew one square and landed. To the west was a village with a windmill.
        Saved flock-0-medium-puzzle.svg and flock-0-medium-key.svg.

        """,
    ),
    (
      "out -n 4294967295 -l hard",
      """
        1. We took off. Below us was a lake. On our left was a village.
        2. We turned left and flew one square. To the west was a lake.
        3. We kept straight on and flew one square. On our left were open fields.
        4. We turned left and flew one square. To the south-west was a village.
        5. We turned left and flew two squares. On our left was a lake with a boat.
        6. We turned right and flew one square. My compass showed we were facing north.
        7. We turned right and flew three squares. On our left was a village with a church.
        8. We turned left, flew three squares and landed. To the south-east was an oak wood.
        Saved flock-4294967295-hard-puzzle.svg and flock-4294967295-hard-key.svg.

        """,
    ),
  )
  with_tool(() => { expect run_command(arguments) == CommandResult { stdout } })
}

test "making a puzzle again replaces its files with just what was drawn" with scenarios {
  puzzle = maker.make(3, :easy)
  label = Label { number: 3, level: :easy }
  with_tool(() => {
    expect run_command("sheets -n 3 -l easy").exit_code == 0
    write_file("sheets/flock-3-easy-puzzle.svg", "spoiled")
    write_file("sheets/flock-3-easy-key.svg", "spoiled")
    expect run_command("sheets -n 3 -l easy").exit_code == 0
    expect read_file("sheets/flock-3-easy-puzzle.svg")
      == puzzle_sheet.draw(puzzle.land, puzzle.entries, label).xml()
    expect read_file("sheets/flock-3-easy-key.svg") == key_sheet.draw(puzzle, label).xml()
  })
}

test "a kill, a power cut or a failing disk never spoils a puzzle that's made again"
    with scenarios {
  set_time_limit(120s)
  with_tool(() => {
    expect run_command("sheets -n 3 -l easy").exit_code == 0
    scenarios.check_all_or_nothing("sheets -n 3 -l easy")
  })
}

test "two runs can save in one new folder at the same time" with scenarios {
  other = each(3, 4)
  with_tool(() => scenarios.check_concurrent("sheets -n 3 -l easy", "sheets -n {other} -l easy"))
}

test "a file that can't be saved is reported, and nothing is called saved" with scenarios {
  name = each("flock-3-easy-puzzle.svg", "flock-3-easy-key.svg")
  with_tool(() => {
    expect run_command("sheets/{name} -n 1 -l easy").exit_code == 0  // A folder takes its name.
    outcome = run_command("sheets -n 3 -l easy")
    expect (outcome.exit_code, outcome.stdout) == (1, "")
    expect outcome.stderr.starts_with("flock: \"sheets/{name}\": ")
  })
}

test "a bad option is refused" with scenarios {
  arguments = each("-n -1", "-n 4294967296", "-n seven", "--level fiendish")
  with_tool(() => { expect run_command("sheets {arguments}").exit_code == 2 })
}

test "a folder that can't be made is reported, and nothing is called saved" with scenarios {
  with_tool([("notes", "")], () => {
    outcome = run_command("notes -n 7")
    expect (outcome.exit_code, outcome.stdout) == (1, "")
    expect outcome.stderr.starts_with("flock: \"notes\": ")
  })
}

test "a pupil can solve the files that the command saves" with scenarios {
  level = each("easy", "medium", "hard")
  with_tool(() => {
    expect run_command("sheets -n 4294967295 -l {level}").exit_code == 0
    sheet = saved_file("sheets/flock-4294967295-{level}-puzzle.svg")
    key = saved_file("sheets/flock-4294967295-{level}-key.svg")
    marking.expect_pupil_agrees_with_key(sheet, key)
  })
}

test "the help shows how to give a puzzle" with scenarios {
  with_tool(() => {
    expect run_command("--help").stdout.contains("Ann Lee: puzzle 50, hard")
  })
}

expect ["a.b/7b", "./7b.maps.txt", "/.7b", "7b."].map(path => file_stem(path))
  == ["7b", "7b.maps", ".7b", "7b"]

expect safe_for_terminal("Zoë\tLee\u{1b}[2J") == "Zoë\tLee\u{fffd}[2J"
