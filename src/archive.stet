// Where the archive keeps its files, and how its catalog and records are read.
import cores
import file_trees
import io
import ./catalog { Addition, Catalog, Edition }
import ./pack_files
import ./packs
import ./problem { Problem }
import ./records { Record, hash }
import ./recovery
import ./sealed { damaged, seal, unseal }
import ./snapshots
import ./timeline { Day, date_of }

pub const catalog_path = "catalog.json"

pub fn record_path(day: Day) -> Text { "days/{date_of(day)}.json" }

fn note_path(edition: Edition) -> Text { "{edition.folder}/dates.txt" }

// The archive's folders are made as they're needed.
pub fn names_in(folder: io.Folder, path: Str) -> List<Text> {
  folder.list_names(path) catch io.Error { reason: :missing, .. } { [] }
}

pub fn load(folder: io.Folder) -> Catalog {
  if not folder.exists(catalog_path) {
    fail Problem { message: "{folder.name} isn't an archive: it has no {catalog_path}" }
  }

  unseal<Catalog>(folder, catalog_path)
}

// Returns none if the folder is missing or empty, so that an archive can be started there.
pub fn load_if_started(path: Path) -> Catalog? {
  folder = io.Folder.open_to_read(path) catch io.Error { reason: :missing, .. } { return none }
  if folder.list_names().all(name => file_trees.is_unfinished(name)) { none } else { load(folder) }
}

pub fn load_record(folder: io.Folder, day: Day) -> Record {
  record = unseal<Record>(folder, record_path(day))
  if record.day != day { fail damaged(folder, record_path(day)) }
  record
}

// Returns the days that have a record, but aren't in the catalog.
pub fn uncommitted_days(folder: io.Folder, known: Catalog) -> List<Day> {
  days_listed(folder, "days").filter(day => known.snapshot_on(day) is none)
}

pub fn days_listed(folder: io.Folder, path: Str) -> List<Day> {
  names_in(folder, path).filter_map(name => snapshots.day_named(try name.strip_suffix(".json")))
}

// Returns the path and bytes of each file that holds the day's record or its new boilerplate.
fn files_of(addition: Addition, edit index: packs.Index) -> List<(Text, List<u8>)> {
  day = addition.day
  (kept, pack) = index.keep(day, addition.boilerplate)
  record = Record { day, entries: addition.entries, kept }
  pack_files.files_of(day, pack) + [(record_path(day), seal(record).into_bytes())]
}

// Copies a snapshot's new files, and writes its record. None of it counts until `commit`.
pub fn store(folder: io.Folder, addition: Addition, snapshot: io.Folder, edit index: packs.Index) {
  for file in addition.new_files {
    bytes = snapshot.read(file.path)
    if hash(bytes) != file.sha256 { fail snapshot.error(file.path, :changed) }
    write(folder, file.stored_at, bytes)
  }

  for (path, bytes) in files_of(addition, edit index) { write(folder, path, bytes) }
}

// Writes a note for people. The program never relies on one.
pub fn refresh_note(folder: io.Folder, edition: Edition, text: Str) {
  path = note_path(edition)
  if not folder.exists(path) or folder.read(path) != text.bytes { write(folder, path, text) }
}

fn write(folder: io.Folder, path: Str, bytes: [u8]) {
  (parent, _) = path.cut_last('/')
  folder.make_folders(parent, durable: false)
  folder.save(path, bytes, durable: false)
}

pub fn commit(folder: io.Folder, known: Catalog) {
  // The catalog never leads to a file that a power cut could take away.
  claim before io.Folder.save(_, _, _, _, _) { io.Folder.sync_tree returned _ }

  folder.sync_tree()
  folder.save(catalog_path, seal(known))
}

// The size of each file that a run would write, by its path.
pub type Plan { packed: packs.Index, sizes: Map<Text, Size> = Map() }

// `folder` is none if the archive hasn't been started.
pub fn Plan.new(folder: read io.Folder?, known: Catalog) -> Plan {
  existing = folder else return Plan { packed: packs.Index.new() }
  var plan = Plan { packed: pack_files.load_index(existing, known) }
  for path in recovery.leftovers(existing, known) {
    // A preview takes no lock, so a running `archive` may remove these as they're listed.
    names = existing.list_names(path) catch io.Error { reason: :missing | :not_folder, .. } { [] }
    plan.sizes[path] = 0
    for name in names { plan.sizes["{path}/{name}"] = 0 }
  }

  plan
}

pub fn Plan.store(edit self, addition: Addition) {
  for file in addition.new_files { @sizes[file.stored_at] = file.size }
  for (path, bytes) in files_of(addition, edit @packed) { @sizes[path] = bytes.size }
}

pub fn Plan.refresh_note(edit self, edition: Edition, text: Str) {
  @sizes[note_path(edition)] = text.size
}

pub fn Plan.commit(edit self, known: Catalog) { @sizes[catalog_path] = seal(known).size }

pub fn Plan.growth(self, folder: read io.Folder?) -> Int {
  written = @sizes.values().sum()
  existing = folder else return written
  replaced = cores.map(@sizes.keys(), path => {
    if existing.stat(path) is some(stat) and stat.kind is :file { stat.size } else { 0 }
  })

  written - replaced.sum()
}

pub fn require_apart(archive_path: Path, other: Path) {
  if io.is_within(archive_path, other) or io.is_within(other, archive_path) {
    fail Problem {
      message: "the archive and the snapshots have to be apart, with neither in the other",
    }
  }
}
