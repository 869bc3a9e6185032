// Makes, lists and follows symbolic links on the simulated machine.
import file_details
import io
import server/scenarios { CommandResult, run_command }
import ../main

// Each of these rules gives some paths a meaning that others don't have.
const rules_by_path = """
  \{
    "boilerplate": [\{"from": "[", "to": "]", "files": "*.html"}],
    "failed_pages": [\{"contains": "DIED", "files": "help/*"}],
    "not_pages": ["*.log"],
    "finished_marker": \{"file": "done", "contains": "OK"},
    "complete": [\{"from": "2021-01-01", "to": "2021-12-31"}]
  }
  """

// A test can only make or follow a link by running a program on its machine.
fn link_program(program: Str) -> u8 {
  {
    here = io.Folder.open_to_edit(".")
    if Env.args() is [path, target] {
      here.make_folders(path.cut_last('/').0)
      file_details.make_symlink_below(here, path, target)
    } else if program == "list" {
      print_nights(here.subfolder("nights"))
    } else {
      copy_through_links(here.subfolder("nights"), io.Folder.open_or_create("copies"))
    }
  } catch e {
    return io.report(1, "{e}")
  }

  0
}

fn print_nights(nights: io.Folder) {
  for entry in nights.walk(enter: _ => true) {
    content: List<u8> = match entry.stat.kind {
      :file => nights.read(entry.name)
      :link => file_details.link_target_in(nights, entry.name)
      else => []
    }

    Console.print("{entry.name} {entry.stat.kind} {content.utf8_lossy()}")
  }
}

// Puts a copy in place of each link that the disk itself follows to a file, and drops the others.
fn copy_through_links(nights: io.Folder, copies: io.Folder) {
  top: Path = "nights"
  for entry in nights.walk(enter: _ => true) {
    if entry.stat.kind is :folder {
      copies.make_folders(entry.name)
      continue
    }

    path = top.inside(entry.name) else panic("it was listed")
    bytes = io.read(path.any_links()) catch _ { continue }
    copies.save(entry.name, bytes)
  }
}

pub fn with_links(scene: fn()) {
  files: List<(Str, [u8])> = [("rules.json", rules_by_path)]
  scenarios.run(main.main, autostart: false, files: files, other_programs: link_program, scene)
}

pub fn write_link(date: Str, path: Str, target: Str) {
  expect run_command("nights/{date}/{path} {target}", program: "link") == CommandResult {}
}
