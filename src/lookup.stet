// The commands that answer questions from the catalog: `history`, `on` and `changes`. They need no
// lock, since the catalog is replaced in one step.
import io
import ./archive
import ./catalog { Catalog }
import ./changes
import ./pages { Page }
import ./problem { Problem, warn }
import ./redirects { Place }
import ./report
import ./timeline { Day, date_of }

pub fn history(archive_path: Path, asked: Str?) {
  known = archive.load(io.Folder.open_to_read(archive_path))
  followed = if asked is some(path) { pages_at(known, path) } else { known.pages() }
  for page in followed { Console.print(report.page_history(known, page)) }
}

pub fn published_on(archive_path: Path, day: Day, asked: Str?) {
  known = archive.load(io.Folder.open_to_read(archive_path))
  coverage = known.coverage()
  paths = if asked is some(path) {
    addresses_on(known, path, day, known.redirect_on(path, day, coverage))
  } else {
    redirected = known.redirects.runs.keys().filter(path => {
      not known.addresses.has(path) and known.redirect_on(path, day, coverage) is not none
    })

    (known.addresses.keys() + redirected).sorted()
  }

  Console.print(report.day_heading(known, day))
  for path in paths {
    line = report.address_line(known, path, day, coverage)
    if line.is_relevant or asked is not none { Console.print(line.text) }
  }
}

pub fn changes_between(archive_path: Path, from: Day, to: Day) {
  claim never uses files except [files.read]

  known = archive.load(io.Folder.open_to_read(archive_path))
  for day in [from, to] { Console.print(report.day_heading(known, day)) }
  found = changes.between(known, known.pages(), from, to)
  for change in found { Console.print(report.change_line(change)) }
  Console.print("{found.size.with_noun("page", "pages")} changed.")
  if from == to { return }
  for day in [from, to] {
    if leaves_any_unknown(known, day) {
      warn("more may have changed: a page that's unknown on {date_of(day)} can't be compared")
    }
  }
}

fn leaves_any_unknown(known: Catalog, day: Day) -> Bool {
  snapshot = known.snapshot_on(day) else return true
  known.rules.status(snapshot) is not :complete or snapshot.failed_page_count > 0
}

fn pages_at(known: Catalog, path: Str) -> List<Page> {
  if not known.addresses.has(path) { fail Problem { message: "no page was ever seen at {path}" } }
  known.pages().filter(page => page.stays.any(stay => stay.path == path))
}

// Returns the address itself, then where it redirects to, and then any other where one of its pages
// was, or may have been.
fn addresses_on(known: Catalog, path: Str, day: Day, redirect: Place?) -> List<Text> {
  var paths: List<Text> = [path]
  if redirect is some(:destination(next)) and known.addresses.has(next) { paths.push(next) }
  if redirect is not none and not known.addresses.has(path) { return paths }
  for page in pages_at(known, path) {
    for index, stay in page.stays {
      follows_gap = page.stays.get(index - 1) is some(previous) and previous.period.last < day
      has_begun = stay.period.first <= day or follows_gap
      ends = page.stays.get(index + 1)?.period.first else stay.period.gone_by
      if has_begun and (ends is not some(end) or day < end) { paths.push_unique(stay.path) }
    }
  }

  paths
}
