// The commands that take in new snapshots: `preview` and `archive`.
import io
import json
import printf
import time
import ./archive
import ./catalog { Catalog }
import ./findings
import ./growth { Estimate }
import ./output { Output, Writer }
import ./pack_files
import ./packs
import ./pages { Page }
import ./problem { Problem, warn }
import ./recovery
import ./report
import ./site_rules { Rules, Snapshot }
import ./snapshots
import ./timeline { Day, date_of }

// A first run may take hours. If it's stopped, the next one repeats at most this many snapshots.
const snapshots_per_checkpoint = 50

const max_unmentioned_growth = 1_000_000  // bytes

// Prints what the archive would hold after `add_to_archive`. Returns false if any snapshot couldn't
// be read.
pub fn preview(nights_path: Path, archive_path: Path, rules_path: Path?) -> Bool {
  claim never uses files except [files.read, io.Folder.lock]

  archive.require_apart(archive_path, nights_path)
  nights = io.Folder.open_to_read(nights_path)
  _nights_lock = nights.lock(shared: true)
  saved = archive.load_if_started(archive_path)
  folder: io.Folder? = if saved is none { none } else { io.Folder.open_to_read(archive_path) }
  var known = with_rules(saved, read_rules(rules_path))
  packed = if folder is some(existing) {
    pack_files.load_index(existing, known)
  } else {
    packs.Index.new()
  }

  var estimate = Estimate.new(folder, known)
  (followed, has_read_all) = condense(nights, edit known, packed, edit estimate)
  for page in followed { Console.print(report.page_history(known, page)) }
  added = estimate.added_bytes()
  if added > max_unmentioned_growth {
    Console.print("The archive would grow by about {size(added)}.")
  }

  Console.print("The archive would hold {report.totals(known, followed)}. Nothing was changed.")
  has_read_all
}

// Returns false if any snapshot couldn't be read. The others are archived even then.
pub fn add_to_archive(nights_path: Path, archive_path: Path, rules_path: Path?) -> Bool {
  archive.require_apart(archive_path, nights_path)
  rules = read_rules(rules_path)
  nights = io.Folder.open_to_read(nights_path)
  _nights_lock = nights.lock(shared: true)
  folder = io.Folder.open_or_create(archive_path)
  _archive_lock = folder.lock()
  saved = archive.load_if_started(archive_path)
  var known = with_rules(saved, rules)
  recovery.clear_leftovers(folder, known, nights)
  var writer = Writer { folder, nights }

  // The catalog comes first, so that a later run can tell this folder from one of the user's own.
  if saved is none { writer.commit(known) }
  packed = pack_files.load_index(folder, known)
  (followed, has_read_all) = condense(nights, edit known, packed, edit writer)
  Console.print("The archive holds {report.totals(known, followed)}.")
  has_read_all
}

// An archive keeps its rules, so they only have to be given at first and when they change.
fn with_rules(saved: Catalog?, given: Rules?) -> Catalog {
  rules = given else saved?.rules else fail Problem { message: "a new archive needs --rules" }
  var known = saved else Catalog.new(rules)
  are_fixed = not known.snapshots.is_empty()
  if are_fixed and not rules.reads_files_like(known.rules) {
    fail Problem {
      message: "this archive was made with other rules, and only `complete`, `incomplete` and "
        + "`max_failed_pages` can change",
    }
  }

  if rules.misspelled_path() is some(path) {
    message = "in the rules, \"{path}\" can't match any file: paths are written as help/rent.html"
    if are_fixed { warn(message) } else { fail Problem { message } }
  }

  known.rules = rules
  known
}

fn read_rules(path: Path?) -> Rules? {
  text = io.read(try path)
  json.decode_strict<Rules>(text) catch e { fail Problem { message: "in the rules file, {e}" } }
}

// The run that both commands make, so that a preview counts every file that would be written.
// Returns the site's pages, and whether every snapshot could be read.
fn condense(
  nights: io.Folder,
  edit known: Catalog,
  take packed: packs.Index,
  edit output: any Output,
) -> (List<Page>, Bool) {
  has_read_all = take_in(nights, edit known, packed, edit output)
  followed = known.pages()

  // These notes are for people. The program never relies on one.
  for index, note in report.edition_notes(known, followed) {
    output.write_if_changed(archive.note_path(known.editions[index]), note)
  }

  output.commit(known)
  (followed, has_read_all)
}

// Adds and stores each snapshot that the catalog lacks. Returns false if any couldn't be read.
fn take_in(
  nights: io.Folder,
  edit known: Catalog,
  take packed: packs.Index,
  edit output: any Output,
) -> Bool {
  today = time.date(Clock.now()).day_number()
  var has_read_all = true, read_bytes = 0, kept_bytes = 0
  for day in snapshots.days_in(nights) {
    if known.snapshot_on(day) is not none { continue }
    entries = snapshots.scan(nights, day, known.rules) catch e {
      warn("{date_of(day)} was left out: {e}")
      has_read_all = false
      continue
    }

    snapshot = findings.summarize(day, entries)
    if may_be_running(snapshot, today) {
      Console.print("{date_of(day)}  left for later, since its crawl may still be running")
      continue
    }

    addition = known.add(day, entries)
    output.store(addition, edit packed)
    if known.snapshots.size % snapshots_per_checkpoint == 0 { output.checkpoint(known) }
    Console.print(report.snapshot_line(known, snapshot))
    read_bytes += entries.sum(entry => entry.content.as_file()?.size else 0)
    kept_bytes += addition.new_files.sum(file => file.size)
  }

  if read_bytes > 0 {
    Console.print("Of {size(read_bytes)} read, {size(kept_bytes)} is new.")
  }

  has_read_all
}

fn size(bytes: Int) -> Text { printf.format_size(bytes, :decimal) }

// An archived snapshot is final, so it mustn't be taken in half made. Yesterday counts too, since a
// crawl may run past midnight, and `today` is in UTC.
fn may_be_running(snapshot: Snapshot, today: Day) -> Bool {
  snapshot.marker is not :says_finished and snapshot.day >= today - 1
}
