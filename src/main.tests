// These tests run the real main on a simulated machine.
import server/scenarios { run_command }

fn with_tool(scene: fn()) { scenarios.run(main, autostart: false, scene) }

test "the diary is as long as the level says" with scenarios {
  with_tool(() => {
    expect run_command("-n 1 --level easy").stdout.lines().size == 4
    expect run_command("").stdout.lines().size == 6
  })
}

test "a bad option is refused" with scenarios {
  arguments = each("-n -1", "-n 4294967296", "-n seven", "--level fiendish")
  with_tool(() => { expect run_command(arguments).exit_code == 2 })
}
