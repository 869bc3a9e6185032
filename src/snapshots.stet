// Reads the folder of nightly copies. Nothing here changes it.
import cores
import file_details
import io
import system
import time
import ./findings { Found, FoundFile }
import ./links
import ./problem { Problem, warn }
import ./records { Content }
import ./site_rules { Rules }
import ./timeline { Day, date_of }

// Returns none unless the name is exactly a date, such as 2021-03-01.
pub fn day_named(name: Str) -> Day? {
  date = try time.Date.parse(name)
  if "{date}" == name { date.day_number() } else { none }
}

// Returns the days that have a snapshot, in order, and mentions whatever else is there.
pub fn days_in(nights: io.Folder) -> List<Day> {
  var days = List<Day>()
  for entry in nights.list() {
    if entry.stat.kind is :folder and day_named(entry.name) is some(day) {
      days.push(day)
    } else if not entry.name.starts_with(".") {
      warn("ignoring {nights.name_of(entry.name)}, which isn't a folder named YYYY-MM-DD")
    }
  }

  days
}

// Returns everything below the folder, sorted by path. It fails if any part can't be listed.
pub fn list(snapshot: io.Folder) -> List<io.Entry> { snapshot.walk(enter: _ => true) }

// Reads every file. It fails unless it could read all of the snapshot, since a file that was passed
// over would look like a page that was withdrawn.
pub fn scan(nights: io.Folder, day: Day, rules: Rules) -> List<Found> {
  claim if succeeds { read_entry never failed }
  claim if succeeds {
    any list(_) returned entries {
      result.map(found => found.path) == entries.map(entry => entry.name)
    }
  }

  snapshot = nights.subfolder("{date_of(day)}")
  entries = list(snapshot)
  followed = follow_links(snapshot, entries)
  found = cores.map(entries, entry => {
    Found { path: entry.name, content: read_entry(snapshot, entry, followed, rules) }
  })

  if list(snapshot) != entries {
    fail Problem { message: "it changed while it was being read" }
  }

  found
}

// `file` is the one that it leads to, directly or through other links.
data Link { target: Text, file: io.Entry? }

// Returns each of the snapshot's links, by its path.
fn follow_links(snapshot: io.Folder, entries: [io.Entry]) -> Map<Text, Link> {
  paths = entries.filter(entry => entry.stat.kind is :link).map(entry => entry.name)
  if paths.is_empty() { return Map() }
  targets = Map.of_pairs(cores.map(paths, path => (copy path, plain_target(snapshot, path))))
  destinations = links.destinations(targets)
  files = Map.of(entries.filter(entry => entry.stat.kind is :file), entry => (entry.name, entry))
  Map.of(paths, path => {
    file = if destinations[path] is some(destination) { files.get(destination) } else { none }
    (path, Link { target: targets[path], file })
  })
}

fn plain_target(snapshot: io.Folder, path: Str) -> Text {
  target = link_target(snapshot, path)
  if not is_plain_link(path, target) {
    fail Problem { message: "{path} is a link, but not a plain path inside the snapshot" }
  }

  target
}

fn read_entry(
  snapshot: io.Folder,
  entry: io.Entry,
  followed: Map<Text, Link>,
  rules: Rules,
) -> Content<FoundFile> {
  path = entry.name
  match entry.stat.kind {
    :folder => :folder
    :file => :file(findings.examine(rules, path, snapshot.read(path), entry.stat.modified))
    :link => {
      link = followed[path]
      real = link.file else return :link(link.target)
      file = findings.examine(rules, path, snapshot.read(real.name), real.stat.modified)
      :linked_file(link.target, FoundFile { ..file, real_path: real.name })
    }
    else => fail Problem { message: "{path} isn't a file, a folder or a link" }
  }
}

pub fn link_target(snapshot: io.Folder, path: Str) -> Text {
  system.decode_file_name(file_details.link_target_in(snapshot, path))
}

// A link can be rebuilt if it climbs no higher than the snapshot's top, and then only goes down.
fn is_plain_link(path: Str, target: Str) -> Bool {
  steps = target.split('/').list()
  climbs = steps.find_where(step => step != "..") else steps.size
  climbs <= path.count("/") and steps[climbs..].all(step => step is not "" | "." | "..")
}

test "only exact dates name snapshots" {
  expect day_named("1970-01-02") == 1
  expect day_named(each("1970-1-2", "1970-02-30", "1970-01-02.partial", "")) is none
}

test "a link has to stay inside its snapshot" {
  expect is_plain_link("a/b", each("c", "c/d", "../c", ".."))
  expect not is_plain_link("a/b", each("", "/c", "../../c", "c/../d", "./c", "c/"))
}
