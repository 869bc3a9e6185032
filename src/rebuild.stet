// The commands that get a snapshot's bytes back: `rebuild`, `cat` and `verify`.
import cores
import file_details
import io
import ./archive
import ./boilerplate { Parts }
import ./catalog { Catalog }
import ./pack_files { Piece }
import ./problem { Problem, warn }
import ./records { File, Record, hash }
import ./sealed
import ./timeline { Day, EditionId, date_of }

// One archived snapshot.
pub type Archived {
  folder: read io.Folder,
  known: read Catalog,
  pub readonly record: Record,
  pieces: List<Piece>,
}

pub fn open_day(folder: io.Folder, known: Catalog, day: Day) -> Archived {
  claim if succeeds {
    result.record.day == day and known.snapshot_on(day) is not none
  }

  if known.snapshot_on(day) is none {
    fail Problem { message: "the archive has no snapshot of {date_of(day)}" }
  }

  record = archive.load_record(folder, day)
  pieces = pack_files.load_boilerplate(folder, record)
  Archived { folder, known, record, pieces }
}

// Every command gets its bytes here, so the check before retiring covers what `rebuild` writes.
pub fn Archived.bytes_of(self, file: File) -> List<u8> {
  claim if succeeds { hash(result) == file.sha256 }

  path = match file.source {
    :edition(id, _) => @edition(id).copy_path()
    :other_file => catalog.other_file_path(file.sha256)
  }

  var bytes = @folder.read(path)
  if file.source is :edition(id, indexes) {
    stored = boilerplate.cut(bytes, @edition(id).slots) else fail sealed.damaged(@folder, path)
    pieces = indexes.map(index => { (@pieces[index].bytes else fail @damaged(path, file))[..] })
    bytes = Parts { content: stored.content, boilerplate: pieces }.join()
      else fail sealed.damaged(@folder, path)
  }

  if hash(bytes) != file.sha256 { fail @damaged(path, file) }
  bytes
}

// Names the file's stored copy, and any packs that have its boilerplate.
fn Archived.damaged(self, path: Str, file: File) -> Problem {
  var suspects: List<Text> = [path]
  if file.source is :edition(_, indexes) {
    for day in indexes.filter_map(index => @pieces[index].pack) {
      suspects.push_unique(pack_files.pack_path(day))
    }
  }

  Problem { message: "{suspects.map(each => @folder.name_of(each)).join(" or ")} is damaged" }
}

// The id may be unknown if the catalog and the record were restored from different backups.
fn Archived.edition(self, id: Int) -> read catalog.Edition {
  @known.editions.get(id - 1) else fail Problem { message: "the catalog has no edition {id}" }
}

// Makes the folder DATE in `into`. It appears whole or not at all, and replaces nothing.
pub fn rebuild(archive_path: Path, day: Day, into: Path) {
  // It deletes nothing but its own draft.
  claim before io.Folder.remove_tree(_, removed, _) { removed.starts_with(".rebuilding-") }

  if io.is_within(into, archive_path) {
    fail Problem { message: "a snapshot can't be rebuilt inside the archive" }
  }

  folder = io.Folder.open_to_read(archive_path)
  known = archive.load(folder)
  archived = open_day(folder, known, day)
  parent = io.Folder.open_or_create(into)
  _lock = parent.lock()
  name = "{date_of(day)}"
  if parent.exists(name) { fail parent.error(name, :exists) }

  draft = ".rebuilding-{name}"
  parent.remove_tree(draft)
  parent.make_folders(draft)
  write_entries(archived, parent.subfolder(draft)) catch e {
    parent.remove_tree(draft) catch cleanup { warn("{cleanup}") }
    fail e
  }

  parent.rename_new(draft, name)
  Console.print("Rebuilt {parent.name_of(name)}.")
}

fn write_entries(archived: Archived, top: io.Folder) {
  for entry in archived.record.entries {
    match entry.content {
      :folder => top.make_folders(entry.path, durable: false)
      :link(target) | :linked_file(target, _) =>
        file_details.make_symlink_below(top, entry.path, target)
      :file(file) => {
        written = top.create_new(entry.path, replacing: none)
        written.add(archived.bytes_of(file))
        file_details.set_metadata(written, modified: file.modified)
        written.close()
      }
    }
  }

  top.sync_tree()
}

pub fn print_file(archive_path: Path, day: Day, path: Str) {
  folder = io.Folder.open_to_read(archive_path)
  known = archive.load(folder)
  archived = open_day(folder, known, day)
  file = archived.record.entries.first_where(entry => entry.path == path)?.content.as_file()
    else fail Problem { message: "the snapshot of {date_of(day)} has no file {path}" }
  io.with_stdout(add => add(archived.bytes_of(file)))
}

// Rebuilds every file of every snapshot in memory. Returns false if any can't be.
pub fn verify(archive_path: Path) -> Bool {
  folder = io.Folder.open_to_read(archive_path)
  known = archive.load(folder)
  uncommitted = archive.uncommitted_days(folder, known)
  var sound_count = 0, sound_editions = Set<EditionId>()
  for snapshot in known.snapshots {
    verify_day(open_day(folder, known, snapshot.day), edit sound_editions) catch e {
      warn("{date_of(snapshot.day)} can't be rebuilt: {e}")
      continue
    }

    sound_count += 1
  }

  report_uncommitted(uncommitted)
  count = known.snapshots.size + uncommitted.size
  total = count.with_noun("snapshot", "snapshots")
  Console.print("{sound_count.with_commas()} of {total} can be rebuilt byte for byte.")
  sound_count == count
}

fn report_uncommitted(days: [Day]) {
  if days.is_empty() { return }
  for day in days {
    warn("{date_of(day)} can't be rebuilt: it's in days/, but not in catalog.json")
  }

  warn("if catalog.json came from an older backup, restore a newer one, and keep your backups")
  warn("if an `archive` was stopped, run it again. If one is still running, wait and verify again")
}

fn verify_day(archived: Archived, edit sound_editions: Set<EditionId>) {
  _ = cores.map(archived.record.entries, entry => {
    if entry.content.as_file() is some(file) { _ = archived.bytes_of(file) }
  })

  if not archived.known.agrees_with(archived.record.day, archived.record.entries) {
    fail Problem { message: "days/ and catalog.json disagree about its pages" }
  }

  unchecked = archived.record.entries
    .filter_map(entry => entry.edition())
    .filter(id => not sound_editions.has(id))
  _ = cores.map(unchecked, id => archived.verify_edition(id))
  sound_editions.extend(unchecked)
}

// A run over an older catalog may have given this edition's number to another text.
fn Archived.verify_edition(self, id: EditionId) {
  edition = @edition(id)
  bytes = @folder.read(edition.copy_path())
  if boilerplate.cut(bytes, edition.slots)?.content_key() != edition.key {
    fail Problem { message: "days/ and catalog.json disagree about edition {id}" }
  }
}
