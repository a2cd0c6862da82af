// What a pack's save leaves behind when it fails, is killed or meets another run. These tests run
// the real main.
import sim
import server/scenarios { CommandResult, read_file, run_command, write_file }
import ./machine { files_in_folder, saved_file, with_tool }

// Two lists whose packs have the same file names, but give Ann and Ben each other's puzzles.
const two_lists: List<(Str, [u8])> = [("a/7b.txt", "Ann\nBen\n"), ("b/7b.txt", "Ben\nAnn\n")]
const ann_first = "out --class a/7b.txt -n 3 -l easy"
const ben_first = "out --class b/7b.txt -n 3 -l easy"
const pack_paths: List<Text> = ["out/7b-3-pupils.html", "out/7b-3-teacher.html"]

type SavedPack = (Text?, Text?)  // The pupils' file and the teacher's.

fn saved_pack() -> SavedPack {
  (read_file("out/7b-3-pupils.html"), read_file("out/7b-3-teacher.html"))
}

// Leaves ann_first's pack in the folder. Returns it, and the one that ben_first would replace it
// with.
fn prepare_to_replace_pack() -> (SavedPack, SavedPack) {
  expect run_command(ben_first).exit_code == 0
  after = saved_pack()
  expect run_command(ann_first).exit_code == 0
  before = saved_pack()
  expect before.0 != after.0 and before.1 != after.1
  (before, after)
}

test "no fault leaves a pupils' file beside another pack's answers" with scenarios {
  set_time_limit(120s)
  with_tool(two_lists, () => {
    (before, after) = prepare_to_replace_pack()
    var exit_code = 0
    simulate(() => { exit_code = run_command(ben_first).exit_code })
    now = saved_pack()
    expect now == after or (exit_code != 0 and (now == before or now.0 is none))
    expect now.1 == before.1 or now.1 == after.1
  })
}

test "no fault spoils a pack that's made again from the same list" with scenarios {
  set_time_limit(120s)
  with_tool(two_lists, () => {
    expect run_command(ann_first).exit_code == 0
    scenarios.check_all_or_nothing(ann_first)
  })
}

test "two runs at the same time don't mix their packs" with scenarios {
  set_time_limit(120s)
  with_tool(two_lists, () => scenarios.check_concurrent(ann_first, ben_first))
}

test "a pack that can't be saved is reported, and nothing is called saved" with scenarios {
  name = each("7b-3-pupils.html", "7b-3-teacher.html")
  with_tool(two_lists, () => {
    write_file("out/{name}/notes", "")  // A folder takes its name.
    outcome = run_command(ann_first)
    expect (outcome.exit_code, outcome.stdout) == (1, "")
    expect outcome.stderr.starts_with("flock: \"out/{name}\": ")
  })
}

// Runs a save that fails before either old file is touched, and returns its message.
fn expect_old_pack_kept(failing_save: fn() -> CommandResult) -> Text {
  before = saved_pack()
  outcome = failing_save()
  expect (outcome.exit_code, outcome.stdout) == (1, "")
  expect files_in_folder("out") == pack_paths
  expect saved_pack() == before
  outcome.stderr
}

test "the old pack is kept if a new pupil makes the teacher's file too large" with scenarios {
  with_tool(two_lists, () => {
    expect run_command(ann_first).exit_code == 0
    old_size = saved_file("out/7b-3-teacher.html").size
    scenarios.main_host().edit_disk(disk => { disk.max_file_size = old_size })
    write_file("a/7b.txt", "Ann\nBen\nCara\n")
    message = expect_old_pack_kept(() => run_command(ann_first))
    expect message.starts_with("flock: \"out/7b-3-teacher.html\": ")
  })
}

test "the old pack is kept wherever in the new files the disk fills up" with scenarios {
  set_time_limit(120s)
  with_tool(two_lists, () => {
    (_, after) = prepare_to_replace_pack()
    (some(pupils), some(teacher)) = after else panic("a file is missing")
    for room in [0, 1, pupils.size, teacher.size, pupils.size + teacher.size - 1] {
      scenarios.main_host().edit_disk(disk => { disk.free_bytes = room })
      _ = expect_old_pack_kept(() => run_command(ben_first))
    }
  })
}

test "the old pack is kept if the disk only says that it's full when a new file is synced"
    with scenarios {
  sync = each(1, 2)
  with_tool(two_lists, () => {
    _ = prepare_to_replace_pack()
    fault = "error(Disk.sync, {sync}, failed(full))"
    _ = expect_old_pack_kept(() => simulate(replay: fault, () => run_command(ben_first)))
  })
}

test "whichever step fails, the message says so just when the old pupils' file has gone"
    with scenarios {
  set_time_limit(120s)
  with_tool(two_lists, () => {
    (before, _) = prepare_to_replace_pack()

    // A run that's killed can't say anything.
    outcome = simulate(only: [:error], () => run_command(ben_first))
    expect outcome.stderr.contains("the old pupils' file has gone")
      == (outcome.exit_code != 0 and saved_pack().0 != before.0)
  })
}

test "whatever stops a save, the next run leaves just the new pack" with scenarios {
  set_time_limit(120s)
  with_tool(two_lists, () => {
    (_, after) = prepare_to_replace_pack()
    _ = simulate(() => run_command(ben_first))
    expect run_command(ben_first).exit_code == 0
    expect files_in_folder("out") == pack_paths
    expect saved_pack() == after
  })
}
