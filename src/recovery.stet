// Clears up after an `archive` that was stopped. A file that the saved catalog doesn't lead to is
// left from such a run, unless `require_up_to_date` says otherwise.
import io
import ./archive { catalog_path, record_path }
import ./catalog { Catalog }
import ./findings
import ./pack_files { pack_day }
import ./problem { Problem }
import ./records
import ./sealed
import ./snapshots
import ./timeline { Day, date_of }

// Removes the editions and packs that a stopped run didn't commit, since their numbers and days
// will be used again.
pub fn clear_leftovers(folder: io.Folder, known: Catalog, nights: io.Folder) {
  // It removes no edition or pack that the catalog has, or that a retired snapshot may need.
  claim before io.Folder.remove_tree(_, removed, _) {
    require_up_to_date returned _
      and ((removed.strip_prefix("editions/") is some(name)
          and edition_number(name) is some(id)
          and id > known.editions.size)
        or (pack_day(removed) is some(day) and known.snapshot_on(day) is none))
  }

  require_up_to_date(folder, known, nights)
  for path in leftovers(folder, known) { folder.remove_tree(path, durable: false) }
}

pub fn leftovers(folder: io.Folder, known: Catalog) -> List<Text> {
  paths = ["editions", "boilerplate"].flat_map(
    top => archive.names_in(folder, top).map(name => "{top}/{name}")
  )
  paths.filter(path => {
    if pack_day(path) is some(day) { return known.snapshot_on(day) is none }
    path.strip_prefix("editions/") is some(name)
      and edition_number(name) is some(id)
      and id > known.editions.size
  })
}

fn edition_number(folder_name: Str) -> Int? {
  (digits, some(_)) = folder_name.cut('-') else return none
  id = try digits.parse_digits(10)
  if id.zero_pad(6) == digits { id } else { none }
}

// Fails unless all that the catalog doesn't lead to can be made again. What looks like a stopped
// run's work is the only copy of some retired snapshots, if the catalog came from an older backup.
fn require_up_to_date(folder: io.Folder, known: Catalog, nights: io.Folder) {
  for day in archive.uncommitted_days(folder, known) {
    require_true_copy(folder, known, nights, day) catch e {
      fail Problem {
        message: "{folder.name_of(record_path(day))} is of a snapshot that isn't in "
          + "{catalog_path}, and can't be archived again: {e}. If it was retired, restore a newer "
          + "{catalog_path}. If it wasn't, a stopped run left that file, and you can delete it",
      }
    }
  }
}

// Fails unless the day's folder can be read, and has just what its record lists.
fn require_true_copy(folder: io.Folder, known: Catalog, nights: io.Folder, day: Day) {
  found = snapshots.scan(nights, day, known.rules)

  // A folder in the record's place lists no files, so no night could be rebuilt from it, and none
  // is lost. The run will stop when it comes to write that record.
  saved = folder.read(record_path(day)) catch io.Error { reason: :is_folder, .. } { return }
  name = nights.name_of("{date_of(day)}")
  if sealed.is_torn(saved) {
    hashes = Set.of(found.filter_map(entry => entry.content.as_file()?.sha256))
    if not hashes.has_all(records.hashes_left_in(saved)) {
      fail Problem { message: "{name} lacks a file that was recorded" }
    }
  } else if findings.first_difference(archive.load_record(folder, day).entries, found)
      is some(path) {
    fail Problem { message: "{name}/{path} isn't as it was recorded" }
  }
}

test "only a name that this program gives is taken for an edition's" {
  expect edition_number("000012-a-b") == 12 and edition_number("1000000-a") == 1_000_000
  expect edition_number(each("2021-notes", "000012", "-a", "notes")) is none
}
