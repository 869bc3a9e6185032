// Takes new snapshots into a catalog.
import io
import json
import printf
import time
import ./catalog { Addition, Catalog }
import ./problem { Problem, warn }
import ./report
import ./site_rules { Rules, Snapshot }
import ./snapshots
import ./timeline { Day, date_of }

// Prints the archive that the snapshots would make. Returns false if any couldn't be read.
pub fn preview(nights_path: Path, rules_path: Path) -> Bool {
  var known = Catalog { rules: read_rules(rules_path) }
  nights = io.Folder.open_to_read(nights_path)
  has_read_all = take_in(nights, edit known, (_, _) => {})
  followed = known.pages()
  for page in followed { Console.print(report.page_history(known, page)) }
  Console.print("The archive would hold {report.totals(known, followed)}. Nothing was changed.")
  has_read_all
}

fn read_rules(path: Path) -> Rules {
  text = io.read(path)
  json.decode_strict<Rules>(text) catch e { fail Problem { message: "in the rules file, {e}" } }
}

// Adds each snapshot that the catalog lacks, and passes what has to be written to `keep`. Returns
// false if any couldn't be read.
fn take_in<E>(nights: io.Folder, edit known: Catalog, keep: fn(Catalog, Addition) fails E) -> Bool {
  today = time.date(Clock.now()).day_number()
  var has_read_all = true, read_bytes = 0, kept_bytes = 0
  for day in snapshots.days_in(nights) {
    if known.snapshot_on(day) is not none { continue }
    entries = snapshots.scan(nights, day, known.rules) catch e {
      warn("{date_of(day)} was left out: {e}")
      has_read_all = false
      continue
    }

    snapshot = catalog.summarize(day, entries)
    if may_be_running(snapshot, today) {
      Console.print("{date_of(day)}  left for later, since its crawl may still be running")
      continue
    }

    addition = known.add(day, entries)
    keep(known, addition)
    Console.print(report.snapshot_line(known, snapshot))
    read_bytes += entries.sum(entry => if entry.content is :file(file) { file.size } else { 0 })
    kept_bytes += addition.new_files.sum(file => file.size)
  }

  if read_bytes > 0 {
    Console.print("Of {size(read_bytes)} read, {size(kept_bytes)} is new.")
  }

  has_read_all
}

fn size(bytes: Int) -> Text { printf.format_size(bytes, :decimal) }

// An archived snapshot is final, so it mustn't be taken in half made. Yesterday counts too, since a
// crawl may run past midnight, and `today` is in UTC.
fn may_be_running(snapshot: Snapshot, today: Day) -> Bool {
  snapshot.marker is not :says_finished and snapshot.day >= today - 1
}
