// What the rules make of a snapshot's files, before it's added to the catalog. This uses no files.
import system { FileTime }
import ./boilerplate { Slot }
import ./records { Content, Entry, File, Source, hash }
import ./redirects { Place }
import ./site_rules { Role, Rules, Snapshot }
import ./timeline { Day }
import ./titles

// An entry of a snapshot that has been read, and is yet to be added.
pub data Found { path: Text, content: Content<FoundFile> }

// `real_path` is where the bytes are, with no link on the way.
pub data FoundFile {
  real_path: Text,
  sha256: Text,
  size: Size,
  modified: FileTime,
  role: Role,
  page: FoundPage?,
} where (@page is not none) == (@role is :page)

pub data FoundPage { key: Text, slots: List<Slot>, title: Text, boilerplate: List<List<u8>> }

pub fn examine(rules: Rules, path: Str, bytes: [u8], modified: FileTime) -> FoundFile {
  claim result.sha256 == hash(bytes) and result.modified == modified
  claim result.role == rules.role_of(path, bytes)
  claim if result.role is :page { result.page == examine_page(rules, path, bytes) }

  role = rules.role_of(path, bytes)
  page: FoundPage? = if role is :page { examine_page(rules, path, bytes) } else { none }
  FoundFile { real_path: path, sha256: hash(bytes), size: bytes.size, modified, role, page }
}

pub fn examine_page(rules: Rules, path: Str, bytes: [u8]) -> FoundPage {
  // The key is that of what's around the slots, and the boilerplate is what's in them.
  claim result.slots == boilerplate.find_slots(rules.boilerplate, path, bytes)
  claim boilerplate.cut(bytes, result.slots) is some(parts)
    and result.key == parts.content_key()
    and result.boilerplate == parts.boilerplate

  slots = boilerplate.find_slots(rules.boilerplate, path, bytes)
  parts = boilerplate.cut(bytes, slots) else panic("`found_slots_fit` proves that they fit")
  FoundPage {
    key: parts.content_key(),
    slots,
    title: titles.title_of(bytes, slots),
    boilerplate: parts.boilerplate.map(piece => copy piece),
  }
}

spec fn Found.role(self) -> Role? {
  if @content is :file(file) | :linked_file(_, file) { file.role } else { none }
}

pub spec fn Found.is_page_at(self, path: Str) -> Bool { @path == path and @role() is some(:page) }

pub fn summarize(day: Day, entries: [Found]) -> Snapshot {
  // No sign of failure is lost on the way to `Rules.status`, and no marker is made up.
  claim result.day == day
  claim result.page_count == entries.count(entry => entry.role() is some(:page))
  claim result.failed_page_count == entries.count(entry => entry.role() is some(:failed_page))
  claim result.failed_paths
    == entries.filter(entry => entry.role() is some(:failed_page)).map(entry => entry.path)
  claim (result.marker is :absent and not entries.any(entry => entry.role() is some(:marker(_))))
    or entries.any(entry => entry.role() is some(:marker(state)) and state == result.marker)

  var snapshot = Snapshot { day, marker: :absent, page_count: 0, failed_page_count: 0 }
  for entry in entries {
    file = entry.content.as_file() else continue
    match file.role {
      :page => snapshot.page_count += 1
      :failed_page => {
        snapshot.failed_page_count += 1
        snapshot.failed_paths.push(entry.path)
      }
      :marker(state) => snapshot.marker = state
      :gone_page | :redirect(_) | :not_a_page => {}
    }
  }

  snapshot
}

// Returns where each of a snapshot's redirects leads, by its path.
pub fn redirects_in(entries: [Found]) -> Map<Text, Place> {
  var targets = Map<Text, Text>(), folders = Set<Text>()
  for entry in entries {
    if entry.content is :folder { folders.add(entry.path) }
    if entry.content.as_file() is some(file) and file.role is :redirect(target) {
      targets[entry.path] = target
    }
  }

  redirects.places(targets, folders)
}

pub fn FoundFile.kept_in(self, take source: Source) -> File {
  File { sha256: @sha256, modified: @modified, source }
}

// Returns a path at which what was found isn't what was recorded.
pub fn first_difference(recorded: [Entry], found: [Found]) -> Text? {
  had = Set.of(recorded.map(entry => (entry.path, entry.content.fingerprint(file => file.sha256))))
  has = Set.of(found.map(entry => (entry.path, entry.content.fingerprint(file => file.sha256))))
  had.difference(has).union(has.difference(had)).map(((path, _)) => path).min()
}
