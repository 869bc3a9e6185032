// What the site's owner declares in the rules file: how to read a snapshot's files, and how to tell
// that a snapshot is complete.
import glob
import json { Json }
import time
import ./boilerplate { Mark }
import ./redirects
import ./timeline { Day, date_of }

pub data Rules {
  boilerplate: List<boilerplate.Rule> = [],
  failed_pages: List<PageSign> = [],
  gone_pages: List<PageSign> = [],
  redirects: List<redirects.Rule> = [],
  not_pages: List<Text> = [],
  finished_marker: Marker? = none,
  complete: List<Dates> = [],
  incomplete: List<time.Date> = [],
  max_failed_pages: Size = 0,
}

pub Rules is Json

// Recognizes an error page, a download that was cut short, or the site's "not found" page.
pub data PageSign { files: Text = "*", contains: Mark? = none, lacks: Mark? = none }
  where contains is not none or lacks is not none, "needs `contains` or `lacks`"

// A file that the crawler leaves in a snapshot when it has finished.
pub data Marker { file: Mark, contains: Text = "" }

pub data Dates { from: time.Date, to: time.Date } where from <= to, "ends before it begins"

pub type MarkerState = absent | says_finished | says_otherwise

// What's known about one night's copy, apart from its files.
pub data Snapshot {
  day: Day,
  marker: MarkerState,
  page_count: Size,
  failed_page_count: Size,
  failed_paths: List<Text> = [],  // Earlier versions kept only the count.
}

pub table Status      | text: Str {
  complete            | "complete"
  declared_incomplete | "incomplete: the rules say so"
  crawl_failed        | "incomplete: its marker doesn't say that the crawl finished"
  has_failed_pages    | "incomplete: it has pages that failed to download"
  empty               | "incomplete: it has no pages"
  unconfirmed         | "unconfirmed: nothing says that the crawl finished"
}

pub fn Rules.status(self, snapshot: Snapshot) -> Status {
  // It takes a positive sign to be complete, and any sign of failure outweighs that.
  claim (result == :complete) == (@is_vouched_for(snapshot) and not @shows_failure(snapshot))

  date = date_of(snapshot.day)
  if @incomplete.has(date) { return :declared_incomplete }
  if snapshot.marker is :says_otherwise { return :crawl_failed }
  if snapshot.failed_page_count > @max_failed_pages { return :has_failed_pages }

  // Earlier versions kept only the count. Without the paths, any address may be in doubt.
  if snapshot.failed_page_count != snapshot.failed_paths.size { return :has_failed_pages }
  if snapshot.page_count == 0 { return :empty }
  if snapshot.marker is :says_finished { return :complete }
  if @complete.any(dates => dates.from <= date <= dates.to) { :complete } else { :unconfirmed }
}

spec fn Rules.is_vouched_for(self, snapshot: Snapshot) -> Bool {
  snapshot.marker == :says_finished
    or any dates in @complete { dates.from <= date_of(snapshot.day) <= dates.to }
}

spec fn Rules.shows_failure(self, snapshot: Snapshot) -> Bool {
  @incomplete.has(date_of(snapshot.day))
    or snapshot.marker == :says_otherwise
    or snapshot.failed_page_count > @max_failed_pages
    or snapshot.failed_page_count != snapshot.failed_paths.size
    or snapshot.page_count == 0
}

pub fn Rules.complete_days(self, snapshots: [Snapshot]) -> List<Day> {
  claim every day in result {
    any snapshot in snapshots {
      snapshot.day == day and @is_vouched_for(snapshot) and not @shows_failure(snapshot)
    }
  }

  claim every snapshot in snapshots {
    if @is_vouched_for(snapshot) and not @shows_failure(snapshot) { result.has(snapshot.day) }
  }

  claim if every i in 1..snapshots.size { snapshots[i - 1].day < snapshots[i].day } {
    result.is_sorted()
  }

  snapshots.filter(snapshot => @status(snapshot) is :complete).map(snapshot => snapshot.day)
}

pub type Role =
  | page
  | failed_page
  | gone_page
  | redirect(target: Text)
  | marker(MarkerState)
  | not_a_page

pub fn Rules.role_of(self, path: Str, bytes: [u8]) -> Role {
  if @finished_marker is some(marker) and marker.file == path {
    return :marker(if bytes.contains(marker.contains) { :says_finished } else { :says_otherwise })
  }

  if @not_pages.any(pattern => glob.matches_wildcard(pattern, path)) { return :not_a_page }
  if @failed_pages.any(rule => rule.matches(path, bytes)) { return :failed_page }
  if @gone_pages.any(rule => rule.matches(path, bytes)) { return :gone_page }
  for rule in @redirects {
    if rule.target_in(path, bytes) is some(target) { return :redirect(target) }
  }

  :page
}

fn PageSign.matches(self, path: Str, bytes: [u8]) -> Bool {
  if not glob.matches_wildcard(@files, path) { return false }
  (@contains is some(sign) and bytes.contains(sign))
    or (@lacks is some(ending) and not bytes.contains(ending))
}

// Returns a path or a pattern that no file's path can match, such as /help/* or ./done.
pub fn Rules.misspelled_path(self) -> Text? {
  var paths = @boilerplate.map(rule => rule.files)
    + @failed_pages.map(rule => rule.files)
    + @gone_pages.map(rule => rule.files)
    + @redirects.map(rule => rule.files)
    + @not_pages
  if @finished_marker is some(marker) { paths.push(marker.file) }
  paths.first_where(path => path.split('/').any(step => step is "" | "." | ".."))
}

// Only the rules on which nights are complete can change without changing what the archived files
// mean.
pub fn Rules.reads_files_like(self, other: Rules) -> Bool {
  Rules {
    ..self,
    complete: other.complete,
    incomplete: other.incomplete,
    max_failed_pages: other.max_failed_pages,
  } == other
}
