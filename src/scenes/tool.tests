// Runs the real main on a simulated machine, for main.tests and the other tests in this folder.
import server/scenarios { CommandResult, main_host }
import ../main

pub fn with_tool(scene: fn()) {
  scenarios.run(main.main, autostart: false, files: [("old.svg", "old")], scene)
}

pub fn failure(exit_code: u8, message: Str) -> CommandResult {
  CommandResult { exit_code, stderr: "cubecut: {message}\n" }
}

// Returns the names in a folder, or none if it's missing.
pub fn names_in(folder: Str) -> Text? {
  main_host().edit_disk(disk => {
    if not disk.is_folder(folder) { return none }
    names = disk.files.keys().filter_map(path => path.strip_prefix("{folder}/").map(n => Text(n)))
    names.sorted().join(" ")
  })
}
