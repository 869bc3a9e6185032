// Runs commands on the simulated machine, and reads and writes its files.
import json
import server/scenarios { CommandResult, main_host, read_file, run_command, write_file }
import ../main

// `with_tool` starts each test with these in rules.json.
pub const default_rules = `{"boilerplate": [{"from": "[", "to": "]"}], "finished_marker": {"file": "done"}, "failed_pages": [{"contains": "Error 503"}]}`

pub const preview = "preview nights kept --rules rules.json"
pub const archive = "archive nights kept --rules rules.json"
pub const retire_all = "retire nights kept"

pub fn with_tool(scene: fn()) {
  scenarios.run(main.main, autostart: false, files: [("rules.json", default_rules)], scene)
}

pub fn printed(lines: [Str]) -> CommandResult { CommandResult { stdout: lines.join("\n") + "\n" } }

pub fn refused(message: Str) -> CommandResult {
  CommandResult { exit_code: 1, stderr: "editions: {message}\n" }
}

pub fn succeed(command: Str) -> Text {
  result = run_command(command)
  expect result.exit_code == 0 and result.stderr == ""
  result.stdout
}

pub fn write_rules(text: Str) { write_file("rules.json", text) }

// Sets one key of rules.json, and keeps the others. The value is JSON.
pub fn set_rule(key: Str, value: Str) {
  var rules = json.decode<json.Tree>(read_file("rules.json") else panic("every test has rules"))
  expect rules.put(key, json.decode<json.Tree>(value))
  write_rules(rules.json())
}

pub fn date_at(index: Int) -> Text { "2021-03-0{index + 1}" }

pub fn write_night(date: Str, files: [(Str, Str)]) {
  for (path, text) in files { write_file("nights/{date}/{path}", text) }
}

// Writing a file makes its folders, so this is for one that may stay empty. The commands refuse a
// folder of snapshots that isn't there.
pub fn make_folder(path: Str) { main_host().edit_disk(disk => disk.folders[path] = true) }

pub fn all_files() -> Map<Text, List<u8>> { main_host().edit_disk(disk => copy disk.files) }

// The files below a folder, by their paths from there.
pub fn files_in(folder: Str) -> Map<Text, List<u8>> {
  var files = Map<Text, List<u8>>()
  for path, bytes in all_files() {
    if path.strip_prefix("{folder}/") is some(below) { files[below] = bytes }
  }

  files
}

pub fn saved_catalog() -> Text { read_file("kept/catalog.json") else panic("it was saved") }

// Does the work, and then restores the catalog from before it. Returns the newer one.
pub fn forget_in_catalog(work: fn()) -> Text {
  older = saved_catalog()
  work()
  newer = saved_catalog()
  write_file("kept/catalog.json", older)
  newer
}

// `verify` has to count each of these days, and name just those that `rebuild` can't make.
pub fn expect_verify_like_rebuild(dates: [Text]) {
  lost = dates.filter(date => run_command("rebuild kept {date} out").exit_code != 0)
  result = run_command("verify kept")
  total = dates.size.with_noun("snapshot", "snapshots")
  expect result.stdout == "{dates.size - lost.size} of {total} can be rebuilt byte for byte.\n"
  expect result.exit_code == if lost.is_empty() { 0 } else { 1 }
  expect dates.filter(date => result.stderr.contains(date)) == lost
}

pub fn warning_of_unknown(date: Str) -> Text {
  "editions: more may have changed: a page that's unknown on {date} can't be compared\n"
}
