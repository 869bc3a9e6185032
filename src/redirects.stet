// Recognizes redirects, works out where they lead, and remembers that. This uses no files.
import glob
import json { Json }
import system
import ./boilerplate { Mark }
import ./timeline { Day }

pub data Rule { from: Mark, to: Mark, files: Text = "*" }

// A target is read as a file's name is, so that it can name one that isn't UTF-8.
pub fn Rule.target_in(self, path: Str, bytes: [u8]) -> Text? {
  if not glob.matches_wildcard(@files, path) { return none }
  (_, some(rest)) = bytes.cut_bytes(@from) else return none
  (target, some(_)) = rest.cut_bytes(@to) else return none
  system.decode_file_name(target)
}

// There may be nothing at a `destination`. A redirect that has none keeps its target as written.
pub type Place = destination(Text) | nowhere(target: Text)

pub fn Place.text(self) -> Str {
  match self {
    :destination(text) | :nowhere(text) => text
  }
}

const path_endings = ascii_set("?#")
const scheme_bytes = ascii_set_where(c => c.is_letter() or c.is_digit() or c is '+' | '-' | '.')

// Takes each redirect's target by its path, and all the folders below the snapshot's top. Each
// redirect is followed just once, so no chain is too long.
pub fn places(targets: Map<Text, Text>, folders: Set<Text>) -> Map<Text, Place> {
  var ends = Map<Text, Text?>(), found = Map<Text, Place>()
  for path, first_target in targets {
    var chain = List<Text>(), end: Text? = path
    while end is some(address) and targets.get(address) is some(target) {
      if ends.get(address) is some(known) {
        end = known
        break
      }

      ends[address] = none  // If it's met again before the chain ends, it's in a circle.
      chain.push(address)
      end = next_address(address, target, folders)
    }

    for address in chain { ends[address] = end }
    found[path] = if end is some(address) { :destination(address) } else { :nowhere(first_target) }
  }

  found
}

// Returns the address that the redirect at `path` names, or none if it names none on this site.
fn next_address(path: Str, target: Str, folders: Set<Text>) -> Text? {
  wanted = target[..target.bytes.find_in(path_endings) else target.size]
  if wanted.is_empty() or wanted.starts_with("//") or has_scheme(wanted) { return none }

  var steps = List<Str>()
  if not wanted.starts_with("/") and path.cut_last('/') is (folder, some(_)) {
    steps = folder.split('/').list()
  }

  for step in wanted.split('/') {
    match step {
      "" | "." => {}
      ".." => _ = try steps.pop()
      else => steps.push(step)
    }
  }

  if wanted.ends_with("/") or steps.is_empty() or folders.has(steps.join("/")) {
    steps.push("index.html")
  }

  steps.join("/")
}

fn has_scheme(target: Str) -> Bool {
  target.get(0)?.is_letter() == true and target.get(target.bytes.skip(0, scheme_bytes)) == ':'
}

// An address redirected to this place on every day from `first` to `last`.
pub data Run { place: Place, first: Day, last: Day } where first <= last

// The redirects of all the snapshots. An address's runs are in the order they were archived.
pub type Redirects { pub readonly runs: Map<Text, List<Run>> = Map() }

pub Redirects is Json

pub fn Redirects.new() -> Redirects { Redirects {} }

pub fn Redirects.place_on(self, path: Str, day: Day) -> Place? {
  (try @runs.get(path)).last_where(run => run.first <= day <= run.last)?.place
}

pub fn Redirects.record(edit self, path: Str, day: Day, place: Place) {
  // The redirect is added, and no other address's or day's changes.
  claim every other: Text {
    every asked: Day {
      @place_on(other, asked)
        == if other == path and asked == day {
          some(place)
        } else {
          (old self).place_on(other, asked)
        }
    }
  }

  edit runs = @runs.get_or_insert(path, [])
  if runs.last() is some(open) and open.place == place and open.last + 1 == day {
    runs[runs.size - 1] = Run { ..open, last: day }
  } else {
    runs.push(Run { place, first: day, last: day })
  }
}
