// Reads back what `history` prints, for the models to compare with.
import ./helpers { succeed }

// `dates` is as in "2021-03-01 to 2021-03-02, 2021-03-04". `ending` is the line about a move or a
// withdrawal that follows the period, if any.
pub data PrintedPeriod { path: Text, edition: Text, dates: Text, ending: Text = "" }

// Returns each page's periods.
pub fn read_history() -> List<List<PrintedPeriod>> {
  var pages = List<List<PrintedPeriod>>(), path = ""
  for line in succeed("history kept").lines() {
    if not line.starts_with("  ") {
      pages.push([])
      path = line
      continue
    }

    edit periods = pages[pages.size - 1]
    if line.strip_prefix("  edition ")?.cut_text(", seen ") is some((edition, some(dates))) {
      periods.push(PrintedPeriod { path, edition, dates })
    } else {
      periods[periods.size - 1].ending = line.trim()
      if line.strip_prefix("  moved to ") is some(next) { path = next }
    }
  }

  pages
}

pub fn PrintedPeriod.includes(self, date: Str) -> Bool {
  @dates.split_text(", ").any(span => span.first_bytes(10) <= date <= span.last_bytes(10))
}
