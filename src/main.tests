// These tests run the real main on a simulated machine.
import server/scenarios { read_file, run_command }

fn with_tool(scene: fn()) {
  scenarios.run(main, autostart: false, files: [("notes", "")], scene)
}

test "the diary is as long as the level says" with scenarios {
  with_tool(() => {
    expect run_command("sheets -n 1 --level easy").stdout.count(". We ") == 4
    expect run_command("sheets").stdout.count(". We ") == 6
  })
}

test "the sheet and the key are saved under their number and level" with scenarios {
  with_tool(() => {
    expect run_command("sheets -n 7").stdout
      .ends_with("Saved flock-7-medium-puzzle.svg and flock-7-medium-key.svg.\n")
    expect read_file("sheets/flock-7-medium-key.svg") is some(key)
      and key.contains("It set out from")
    expect read_file("sheets/flock-7-medium-puzzle.svg") is some(svg)
      and svg.contains("Puzzle 7, medium")
      and not svg.contains("It set out from")
  })
}

test "a bad option is refused" with scenarios {
  arguments = each("-n -1", "-n 4294967296", "-n seven", "--level fiendish")
  with_tool(() => { expect run_command("sheets {arguments}").exit_code == 2 })
}

test "a folder that can't be made is reported, and nothing is called saved" with scenarios {
  with_tool(() => {
    outcome = run_command("notes -n 7")
    expect (outcome.exit_code, outcome.stdout) == (1, "")
    expect outcome.stderr.starts_with("flock: \"notes\": ")
  })
}
