// A simulated machine that has the real program on it, for the tests that run commands.
import server/scenarios
import ./main

// The disk starts with just these files, each a path and its contents.
pub fn with_tool(files: [(Str, [u8])] = [], scene: fn()) {
  scenarios.run(main.main, autostart: false, files: files, scene)
}

pub fn saved_file(path: Str) -> Text { scenarios.read_file(path) else panic("a file is missing") }

// The paths of all the files in it, even hidden ones.
pub fn files_in_folder(folder: Str) -> List<Text> {
  paths = scenarios.main_host().edit_disk(disk => disk.files.keys())
  paths.filter(path => path.starts_with("{folder}/")).sorted()
}
