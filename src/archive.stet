// Where the archive keeps its files, and how its catalog and records are read.
import file_trees
import io
import ./catalog { Catalog, Edition }
import ./problem { Problem }
import ./records { Record }
import ./sealed { damaged, unseal }
import ./snapshots
import ./timeline { Day, date_of }

pub const catalog_path = "catalog.json"

pub fn record_path(day: Day) -> Text { "days/{date_of(day)}.json" }

pub fn note_path(edition: Edition) -> Text { "{edition.folder}/dates.txt" }

// The archive's folders are made as they're needed.
pub fn names_in(folder: io.Folder, path: Str) -> List<Text> {
  folder.list_names(path) catch io.Error { reason: :missing, .. } { [] }
}

pub fn load(folder: io.Folder) -> Catalog {
  if not folder.exists(catalog_path) {
    fail Problem { message: "{folder.name} isn't an archive: it has no {catalog_path}" }
  }

  unseal<Catalog>(folder, catalog_path)
}

// Returns none if the folder is missing or empty, so that an archive can be started there.
pub fn load_if_started(path: Path) -> Catalog? {
  folder = io.Folder.open_to_read(path) catch io.Error { reason: :missing, .. } { return none }
  if folder.list_names().all(name => file_trees.is_unfinished(name)) { none } else { load(folder) }
}

pub fn load_record(folder: io.Folder, day: Day) -> Record {
  record = unseal<Record>(folder, record_path(day))
  if record.day != day { fail damaged(folder, record_path(day)) }
  record
}

// Returns the days that have a record, but aren't in the catalog.
pub fn uncommitted_days(folder: io.Folder, known: Catalog) -> List<Day> {
  days_listed(folder, "days").filter(day => known.snapshot_on(day) is none)
}

pub fn days_listed(folder: io.Folder, path: Str) -> List<Day> {
  names_in(folder, path).filter_map(name => snapshots.day_named(try name.strip_suffix(".json")))
}

pub fn require_apart(archive_path: Path, other: Path) {
  if io.is_within(archive_path, other) or io.is_within(other, archive_path) {
    fail Problem {
      message: "the archive and the snapshots have to be apart, with neither in the other",
    }
  }
}
