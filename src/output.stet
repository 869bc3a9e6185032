// What a run writes to the archive. Saving catalog.json is what commits a change.
import io
import ./archive
import ./catalog { Addition, Catalog, NewFile }
import ./pack_files
import ./packs
import ./records { Record, hash }
import ./sealed { seal }
import ./timeline { Day, date_of }

// Takes a run's files. `archive` saves them with a Writer, and `preview` only adds up their sizes.
pub trait Output {
  copy_files(edit self, day: Day, files: [NewFile]) fails io.Error
  write(edit self, path: Str, bytes: [u8]) fails io.Error
  write_if_changed(edit self, path: Str, bytes: [u8]) fails io.Error

  // Commits the work so far, in case the run is stopped. A `commit` always follows.
  checkpoint(edit self, known: Catalog) fails io.Error
  commit(edit self, known: Catalog) fails io.Error
}

// Writes a snapshot's new files, its new boilerplate and its record. None of it counts until it's
// committed.
pub fn Output.store(edit self, addition: Addition, edit packed: packs.Index) {
  day = addition.day
  @copy_files(day, addition.new_files)
  (kept, pack) = packed.keep(day, addition.boilerplate)
  for (path, bytes) in pack_files.files_of(day, pack) { @write(path, bytes) }
  @write(archive.record_path(day), seal(Record { day, entries: addition.entries, kept }))
}

pub data Writer { folder: read io.Folder, nights: read io.Folder }

pub Writer is Output {
  fn copy_files(edit self, day: Day, files: [NewFile]) {
    snapshot = @nights.subfolder("{date_of(day)}")
    for file in files {
      bytes = snapshot.read(file.path)
      if hash(bytes) != file.sha256 { fail snapshot.error(file.path, :changed) }
      @write(file.stored_at, bytes)
    }
  }

  fn write(edit self, path: Str, bytes: [u8]) {
    (parent, _) = path.cut_last('/')
    @folder.make_folders(parent, durable: false)
    @folder.save(path, bytes, durable: false)
  }

  fn write_if_changed(edit self, path: Str, bytes: [u8]) {
    if not @folder.exists(path) or @folder.read(path) != bytes { @write(path, bytes) }
  }

  fn checkpoint(edit self, known: Catalog) { save_catalog(@folder, known) }

  fn commit(edit self, known: Catalog) { save_catalog(@folder, known) }
}

fn save_catalog(folder: io.Folder, known: Catalog) {
  // The catalog never leads to a file that a power cut could take away.
  claim before io.Folder.save(_, _, _, _, _) { io.Folder.sync_tree returned _ }

  folder.sync_tree()
  folder.save(archive.catalog_path, seal(known))
}
