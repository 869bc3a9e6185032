// The archive's folder. Saving catalog.json is what commits a change. A file that the saved catalog
// doesn't lead to is left from a run that was stopped, unless `require_up_to_date` says otherwise.
import codec
import cores
import file_trees
import io
import json { Json }
import ./catalog { Addition, Catalog, Edition }
import ./findings
import ./packs { Kept, Label, Span }
import ./problem { Problem, warn }
import ./records { Record, hash }
import ./snapshots
import ./timeline { Day, date_of }

const catalog_path = "catalog.json"

// A saved value with its hash, since a damaged date or name could still be valid JSON.
data Sealed { sha256: Text, value: json.RawJson }

Sealed is Json {
  is_saved = true
  value as "record"
}

data PackLabels { labels: List<Label> }

PackLabels is Json { is_saved = true }

fn seal<T: Json>(value: T) -> Text {
  raw = json.encode_raw(value)
  json.encode(Sealed { sha256: hash(raw.text()), value: raw })
}

fn unseal<T: Json + Owned>(folder: io.Folder, path: Str) -> T {
  saved = folder.read(path)
  sealed = json.decode_saved<Sealed>(saved) catch _ { fail damaged(folder, path) }
  if hash(sealed.value.text()) != sealed.sha256 { fail damaged(folder, path) }
  json.decode_saved<T>(sealed.value.text()) catch e {
    fail Problem { message: "{folder.name_of(path)} isn't in a form that this version reads: {e}" }
  }
}

pub fn damaged(folder: io.Folder, path: Str) -> Problem {
  Problem { message: "{folder.name_of(path)} is damaged" }
}

fn record_path(day: Day) -> Text { "days/{date_of(day)}.json" }

fn note_path(edition: Edition) -> Text { "{edition.folder}/dates.txt" }

pub fn pack_path(day: Day) -> Text { "boilerplate/{date_of(day)}.bin" }

fn labels_path(day: Day) -> Text { "boilerplate/{date_of(day)}.json" }

// Takes the path of a pack or of its labels.
fn pack_day(path: Str) -> Day? {
  (date, some("bin" | "json")) = (try path.strip_prefix("boilerplate/")).cut('.') else return none
  snapshots.day_named(date)
}

// The archive's folders are made as they're needed.
fn names_in(folder: io.Folder, path: Str) -> List<Text> {
  folder.list_names(path) catch io.Error { reason: :missing, .. } { [] }
}

pub fn load(folder: io.Folder) -> Catalog {
  if not folder.exists(catalog_path) {
    fail Problem { message: "{folder.name} isn't an archive: it has no {catalog_path}" }
  }

  unseal<Catalog>(folder, catalog_path)
}

// Returns none if the folder is missing or empty, so that an archive can be started there.
pub fn load_if_started(path: Path) -> Catalog? {
  folder = io.Folder.open_to_read(path) catch io.Error { reason: :missing, .. } { return none }
  if folder.list_names().all(name => file_trees.is_unfinished(name)) { none } else { load(folder) }
}

pub fn load_record(folder: io.Folder, day: Day) -> Record {
  record = unseal<Record>(folder, record_path(day))
  if record.day != day { fail damaged(folder, record_path(day)) }
  record
}

// A piece of a day's boilerplate. It has no bytes if its pack is missing or cut short.
pub data Piece { bytes: List<u8>?, pack: Day? = none }

pub fn load_boilerplate(folder: io.Folder, record: Record) -> List<Piece> {
  by_span = read_spans(folder, record.kept)
  var pieces = record.boilerplate.map(bytes => Piece { bytes })
  for kept in record.kept {
    match kept {
      :inline(bytes) => pieces.push(Piece { bytes })
      :packed(span) => {
        packed = by_span.get(span)
        var at = 0
        for size in span.sizes {
          pieces.push(Piece { bytes: packed.map(all => copy all[at..at + size]), pack: span.day })
          at += size
        }
      }
    }
  }

  pieces
}

// Opens each pack once, and leaves out any span that isn't there.
fn read_spans(folder: io.Folder, kept: [Kept]) -> Map<Span, List<u8>> {
  wanted = kept.filter_map(each => if each is :packed(span) { copy span } else { none })
  var by_span = Map<Span, List<u8>>()
  for day, spans in wanted.group_by(span => span.day) {
    pack = folder.open(pack_path(day)) catch io.Error { reason: :missing, .. } { continue }
    for span in spans {
      if pack.read_exact(span.start, span.sizes.sum()) is some(bytes) { by_span[span] = bytes }
    }
  }

  by_span
}

// Returns what's in the packs of the catalog's days. Any other may be torn.
pub fn load_index(folder: io.Folder, known: Catalog) -> packs.Index {
  var index = packs.Index.new()
  for day in days_listed(folder, "boilerplate") {
    if known.snapshot_on(day) is none { continue }
    labels = load_labels(folder, day) catch Problem(e) {
      warn("{e}, so new snapshots won't use that boilerplate")
      continue
    }

    index.add_pack(day, labels)
  }

  index
}

fn load_labels(folder: io.Folder, day: Day) -> List<Label> {
  labels = unseal<PackLabels>(folder, labels_path(day)).labels
  if folder.stat(pack_path(day))?.size != labels.sum(label => label.size) {
    fail damaged(folder, pack_path(day))
  }

  labels
}

// Removes the editions and packs that a stopped run didn't commit, since their numbers and days
// will be used again.
pub fn clear_leftovers(folder: io.Folder, known: Catalog, nights: io.Folder) {
  // It removes no edition or pack that the catalog has, or that a retired snapshot may need.
  claim before io.Folder.remove_tree(_, removed, _) {
    require_up_to_date returned _
      and ((removed.strip_prefix("editions/") is some(name)
          and edition_number(name) is some(id)
          and id > known.editions.size)
        or (pack_day(removed) is some(day) and known.snapshot_on(day) is none))
  }

  require_up_to_date(folder, known, nights)
  for path in leftovers(folder, known) { folder.remove_tree(path, durable: false) }
}

fn leftovers(folder: io.Folder, known: Catalog) -> List<Text> {
  paths =
    ["editions", "boilerplate"].flat_map(top => names_in(folder, top).map(name => "{top}/{name}"))
  paths.filter(path => {
    if pack_day(path) is some(day) { return known.snapshot_on(day) is none }
    path.strip_prefix("editions/") is some(name)
      and edition_number(name) is some(id)
      and id > known.editions.size
  })
}

fn edition_number(folder_name: Str) -> Int? {
  (digits, some(_)) = folder_name.cut('-') else return none
  id = try digits.parse_digits(10)
  if id.zero_pad(6) == digits { id } else { none }
}

// Fails unless all that the catalog doesn't lead to can be made again. What looks like a stopped
// run's work is the only copy of some retired snapshots, if the catalog came from an older backup.
fn require_up_to_date(folder: io.Folder, known: Catalog, nights: io.Folder) {
  for day in uncommitted_days(folder, known) {
    require_true_copy(folder, known, nights, day) catch e {
      fail Problem {
        message: "{folder.name_of(record_path(day))} is of a snapshot that isn't in "
          + "{catalog_path}, and can't be archived again: {e}. If it was retired, restore a newer "
          + "{catalog_path}. If it wasn't, a stopped run left that file, and you can delete it",
      }
    }
  }
}

// Fails unless the day's folder can be read, and has just what its record lists.
fn require_true_copy(folder: io.Folder, known: Catalog, nights: io.Folder, day: Day) {
  found = snapshots.scan(nights, day, known.rules)
  saved = folder.read(record_path(day)) catch io.Error { reason: :is_folder, .. } { return }
  name = nights.name_of("{date_of(day)}")
  if is_torn(saved) {
    hashes = Set.of(found.filter_map(entry => entry.content.as_file()?.sha256))
    if not hashes.has_all(hashes_left_in(saved)) {
      fail Problem { message: "{name} lacks a file that was recorded" }
    }
  } else if findings.first_difference(load_record(folder, day).entries, found) is some(path) {
    fail Problem { message: "{name}/{path} isn't as it was recorded" }
  }
}

// A power cut can leave a file empty, short or with holes, but only before it's committed.
fn is_torn(saved: [u8]) -> Bool {
  _ = json.parse(saved) catch _ { return true }
  false
}

// Returns the files' hashes that can still be read in a torn record.
fn hashes_left_in(torn: [u8]) -> Set<Text> {
  text = torn.utf8_lossy()
  starts = text.split_text(`{"file":{"sha256":"`).map(rest => copy rest.first_bytes(64))
  Set.of(starts[1..].filter(digits => codec.from_hex(digits)?.size == 32))
}

// Returns the days that have a record, but aren't in the catalog.
pub fn uncommitted_days(folder: io.Folder, known: Catalog) -> List<Day> {
  days_listed(folder, "days").filter(day => known.snapshot_on(day) is none)
}

fn days_listed(folder: io.Folder, path: Str) -> List<Day> {
  names_in(folder, path).filter_map(name => snapshots.day_named(try name.strip_suffix(".json")))
}

// Returns the path and bytes of each file that holds the day's record or its new boilerplate.
fn files_of(addition: Addition, edit index: packs.Index) -> List<(Text, List<u8>)> {
  day = addition.day
  (kept, pack) = index.keep(day, addition.boilerplate)
  var files = List<(Text, List<u8>)>()
  if not pack.labels.is_empty() {
    files.push((pack_path(day), pack.bytes))
    files.push((labels_path(day), seal(PackLabels { labels: pack.labels }).into_bytes()))
  }

  record = Record { day, entries: addition.entries, kept }
  files + [(record_path(day), seal(record).into_bytes())]
}

// Copies a snapshot's new files, and writes its record. None of it counts until `commit`.
pub fn store(folder: io.Folder, addition: Addition, snapshot: io.Folder, edit index: packs.Index) {
  for file in addition.new_files {
    bytes = snapshot.read(file.path)
    if hash(bytes) != file.sha256 { fail snapshot.error(file.path, :changed) }
    write(folder, file.stored_at, bytes)
  }

  for (path, bytes) in files_of(addition, edit index) { write(folder, path, bytes) }
}

// Writes a note for people. The program never relies on one.
pub fn refresh_note(folder: io.Folder, edition: Edition, text: Str) {
  path = note_path(edition)
  if not folder.exists(path) or folder.read(path) != text.bytes { write(folder, path, text) }
}

fn write(folder: io.Folder, path: Str, bytes: [u8]) {
  (parent, _) = path.cut_last('/')
  folder.make_folders(parent, durable: false)
  folder.save(path, bytes, durable: false)
}

pub fn commit(folder: io.Folder, known: Catalog) {
  // The catalog never leads to a file that a power cut could take away.
  claim before io.Folder.save(_, _, _, _, _) { io.Folder.sync_tree returned _ }

  folder.sync_tree()
  folder.save(catalog_path, seal(known))
}

// The size of each file that a run would write, by its path.
pub type Plan { packed: packs.Index, sizes: Map<Text, Size> = Map() }

// `folder` is none if the archive hasn't been started.
pub fn Plan.new(folder: read io.Folder?, known: Catalog) -> Plan {
  existing = folder else return Plan { packed: packs.Index.new() }
  var plan = Plan { packed: load_index(existing, known) }
  for path in leftovers(existing, known) {
    // A preview takes no lock, so a running `archive` may remove these as they're listed.
    names = existing.list_names(path) catch io.Error { reason: :missing | :not_folder, .. } { [] }
    plan.sizes[path] = 0
    for name in names { plan.sizes["{path}/{name}"] = 0 }
  }

  plan
}

pub fn Plan.store(edit self, addition: Addition) {
  for file in addition.new_files { @sizes[file.stored_at] = file.size }
  for (path, bytes) in files_of(addition, edit @packed) { @sizes[path] = bytes.size }
}

pub fn Plan.refresh_note(edit self, edition: Edition, text: Str) {
  @sizes[note_path(edition)] = text.size
}

pub fn Plan.commit(edit self, known: Catalog) { @sizes[catalog_path] = seal(known).size }

pub fn Plan.growth(self, folder: read io.Folder?) -> Int {
  written = @sizes.values().sum()
  existing = folder else return written
  replaced = cores.map(@sizes.keys(), path => {
    if existing.stat(path) is some(stat) and stat.kind is :file { stat.size } else { 0 }
  })

  written - replaced.sum()
}

pub fn require_apart(archive_path: Path, other: Path) {
  if io.is_within(archive_path, other) or io.is_within(other, archive_path) {
    fail Problem {
      message: "the archive and the snapshots have to be apart, with neither in the other",
    }
  }
}

test "only a name that this program gives is taken for an edition's" {
  expect edition_number("000012-a-b") == 12 and edition_number("1000000-a") == 1_000_000
  expect edition_number(each("2021-notes", "000012", "-a", "notes")) is none
}
