// Works out for `preview` how much a run would add to the archive.
import cores
import io
import ./archive
import ./catalog { Catalog, NewFile }
import ./output { Output }
import ./recovery
import ./sealed { seal }
import ./timeline { Day }

// The size that each file would have if the run wrote or removed it, by its path. `folder` is none
// if the archive hasn't been started.
pub type Estimate { folder: read io.Folder?, sizes: Map<Text, Size> = Map() }

pub fn Estimate.new(folder: read io.Folder?, known: Catalog) -> Estimate {
  from folder

  var estimate = Estimate { folder }
  existing = folder else return estimate
  for path in recovery.leftovers(existing, known) {
    // A preview doesn't lock the archive, so a running `archive` may remove these at any time.
    names = existing.list_names(path) catch io.Error { reason: :missing | :not_folder, .. } { [] }
    estimate.sizes[path] = 0
    for name in names { estimate.sizes["{path}/{name}"] = 0 }
  }

  estimate
}

pub Estimate is Output {
  fn copy_files(edit self, _day: Day, files: [NewFile]) {
    for file in files { @sizes[file.stored_at] = file.size }
  }

  fn write(edit self, path: Str, bytes: [u8]) { @sizes[path] = bytes.size }

  fn write_if_changed(edit self, path: Str, bytes: [u8]) { @write(path, bytes) }

  // Only the last catalog is left on the disk.
  fn checkpoint(edit self, _known: Catalog) {}

  fn commit(edit self, known: Catalog) { @write(archive.catalog_path, seal(known)) }
}

pub fn Estimate.added_bytes(self) -> Int {
  written = @sizes.values().sum()
  existing = @folder else return written
  replaced = cores.map(@sizes.keys(), path => {
    if existing.stat(path) is some(stat) and stat.kind is :file { stat.size } else { 0 }
  })

  written - replaced.sum()
}
