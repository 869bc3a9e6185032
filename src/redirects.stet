// Works out where a snapshot's redirects lead. This uses no files.

// There may be nothing at a `destination`. A redirect that has none keeps its target as written.
pub type Place = destination(Text) | nowhere(target: Text)

const path_endings = ascii_set("?#")
const scheme_bytes = ascii_set_where(c => c.is_letter() or c.is_digit() or c is '+' | '-' | '.')

// Takes each redirect's target by its path, and all the folders below the snapshot's top. Each
// redirect is followed just once, so no chain is too long.
pub fn places(targets: Map<Text, Text>, folders: Set<Text>) -> Map<Text, Place> {
  var ends = Map<Text, Text?>(), found = Map<Text, Place>()
  for path, first_target in targets {
    var chain = List<Text>(), end: Text? = path
    while end is some(address) and targets.get(address) is some(target) {
      if ends.get(address) is some(known) {
        end = known
        break
      }

      ends[address] = none  // If it's met again before the chain ends, it's in a circle.
      chain.push(address)
      end = next_address(address, target, folders)
    }

    for address in chain { ends[address] = end }
    found[path] = if end is some(address) { :destination(address) } else { :nowhere(first_target) }
  }

  found
}

// Returns the address that the redirect at `path` names, or none if it names none on this site.
fn next_address(path: Str, target: Str, folders: Set<Text>) -> Text? {
  wanted = target[..target.bytes.find_in(path_endings) else target.size]
  if wanted.is_empty() or wanted.starts_with("//") or has_scheme(wanted) { return none }

  var steps = List<Str>()
  if not wanted.starts_with("/") and path.cut_last('/') is (folder, some(_)) {
    steps = folder.split('/').list()
  }

  for step in wanted.split('/') {
    match step {
      "" | "." => {}
      ".." => _ = try steps.pop()
      else => steps.push(step)
    }
  }

  if wanted.ends_with("/") or steps.is_empty() or folders.has(steps.join("/")) {
    steps.push("index.html")
  }

  steps.join("/")
}

fn has_scheme(target: Str) -> Bool {
  target.get(0)?.is_letter() == true and target.get(target.bytes.skip(0, scheme_bytes)) == ':'
}
