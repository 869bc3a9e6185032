// Puts what the catalog knows into words.
import printf
import ./catalog { Catalog }
import ./pages { Page, Stay }
import ./site_rules { Snapshot }
import ./timeline { date_of }

// Names come from the site, so they mustn't be able to forge a line or control the terminal.
fn shown(path: Str) -> Text { printf.replace_control_chars(path) }

pub fn snapshot_line(known: Catalog, snapshot: Snapshot) -> Text {
  page_count = snapshot.page_count.with_noun("page", "pages")
  "{date_of(snapshot.day)}  {page_count}, {known.rules.status(snapshot).text}"
}

pub fn totals(known: Catalog, followed: [Page]) -> Text {
  snapshot_count = known.snapshots.size.with_noun("snapshot", "snapshots")
  edition_count = known.editions.size.with_noun("edition", "editions")
  "{snapshot_count}, {followed.size.with_noun("page", "pages")}, {edition_count}"
}

fn dates_seen(known: Catalog, stay: Stay) -> Text {
  sightings = known.addresses.get(stay.path) else panic("each stay comes from an address")
  sightings.dates_seen(stay.period)
}

// The page's first address, and then a line for each period, move and withdrawal.
pub fn page_history(known: Catalog, page: Page) -> Text {
  var lines: List<Text> = [shown(page.stays[0].path)]
  for index, stay in page.stays {
    lines.push("  edition {stay.period.edition}, seen {dates_seen(known, stay)}")
    if page.stays.get(index + 1) is some(next) and next.path != stay.path {
      lines.push("  moved to {shown(next.path)}")
    } else if stay.period.gone_by is some(day) {
      lines.push("  withdrawn by {date_of(day)}")
    }
  }

  lines.join("\n")
}

// Returns the text of each edition's dates.txt, which has a line for each period of publication.
pub fn edition_notes(known: Catalog, followed: [Page]) -> List<Text> {
  var notes = known.editions.map(_ => Text())
  for page in followed {
    for stay in page.stays {
      notes[stay.period.edition - 1].add("{shown(stay.path)}, seen {dates_seen(known, stay)}\n")
    }
  }

  notes
}
