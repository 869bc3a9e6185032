// Puts what the catalog knows into words.
import printf
import ./catalog { Catalog }
import ./changes { Change }
import ./coverage { Coverage }
import ./pages { Page }
import ./site_rules { Snapshot }
import ./stays { Stay }
import ./timeline { Day, Timeline, date_of }

// Names come from the site, so they mustn't be able to forge a line or control the terminal.
fn shown(path: Str) -> Text { printf.replace_control_chars(path) }

pub fn snapshot_line(known: Catalog, snapshot: Snapshot) -> Text {
  page_count = snapshot.page_count.with_noun("page", "pages")
  status = known.rules.status(snapshot)
  line = "{date_of(snapshot.day)}  {page_count}, {status.text}"
  if status is not :complete or snapshot.failed_page_count == 0 { return line }
  "{line} but for {snapshot.failed_page_count.with_noun("failed page", "failed pages")}"
}

pub fn totals(known: Catalog, followed: [Page]) -> Text {
  snapshot_count = known.snapshots.size.with_noun("snapshot", "snapshots")
  edition_count = known.editions.size.with_noun("edition", "editions")
  "{snapshot_count}, {followed.size.with_noun("page", "pages")}, {edition_count}"
}

fn sightings_at(known: Catalog, path: Str) -> read Timeline {
  known.addresses.get(path) else panic("only known addresses are reported")
}

fn dates_seen(known: Catalog, stay: Stay) -> Text {
  sightings_at(known, stay.path).dates_seen(stay.period)
}

// The page's first address, and then a line for each period, move and withdrawal.
pub fn page_history(known: Catalog, page: Page) -> Text {
  var lines: List<Text> = [shown(page.stays[0].path)]
  for index, stay in page.stays {
    lines.push("  edition {stay.period.edition}, seen {dates_seen(known, stay)}")
    if page.stays.get(index + 1) is some(next) and next.path != stay.path {
      lines.push("  moved to {shown(next.path)}")
    } else if stay.period.gone_by is some(day) {
      ending = stay.redirect.map(place => ", redirected to {shown(place.text())}") else ""
      lines.push("  withdrawn by {date_of(day)}{ending}")
    }
  }

  lines.join("\n")
}

// Returns the text of each edition's dates.txt, which has a line for each period of publication.
pub fn edition_notes(known: Catalog, followed: [Page]) -> List<Text> {
  var notes = known.editions.map(_ => Text())
  for page in followed {
    for stay in page.stays {
      notes[stay.period.edition - 1].add("{shown(stay.path)}, seen {dates_seen(known, stay)}\n")
    }
  }

  notes
}

pub fn day_heading(known: Catalog, day: Day) -> Text {
  snapshot = known.snapshot_on(day) else return "{date_of(day)}  no snapshot"
  snapshot_line(known, snapshot)
}

// What an address had on a day. It's `is_relevant` if a page or a redirect was there then, or a
// page just before or after a gap in the evidence.
pub data AddressLine { text: Text, is_relevant: Bool }

pub fn address_line(known: Catalog, path: Str, day: Day, coverage: Coverage) -> AddressLine {
  proved require identical(coverage, known.coverage())

  if known.redirect_on(path, day, coverage) is some(place) {
    text = "{shown(path)}: redirects to {shown(place.text())}"
    return AddressLine { text, is_relevant: true }
  }

  sightings = sightings_at(known, path)
  complete_days = coverage.complete_days_for(path)
  match sightings.answer(day, complete_days) {
    :seen(id) => AddressLine {
      text: "{shown(path)}: edition {id}, in {known.edition(id).folder}",
      is_relevant: true,
    }
    :not_published => AddressLine { text: "{shown(path)}: not published", is_relevant: false }
    :unknown => {
      (before, after) = sightings.around(day, complete_days)
      var text = "{shown(path)}: unknown"
      if before is some(run) {
        text.add("; edition {run.edition} before, on {date_of(run.last)}")
      }

      if after is some(run) {
        text.add("; edition {run.edition} after, on {date_of(run.first)}")
      }

      AddressLine { text, is_relevant: before is not none or after is not none }
    }
  }
}

pub fn change_line(change: Change) -> Text {
  var events = List<Text>()
  match change {
    :added(seen) => events.push("added, edition {seen.edition}")
    :withdrawn(seen) => events.push("withdrawn, edition {seen.edition}")
    :moved_or_edited(before, after) => {
      if before.path != after.path { events.push("moved to {shown(after.path)}") }
      if before.edition != after.edition {
        events.push("edited, edition {before.edition} to {after.edition}")
      }
    }
  }

  "{shown(change.path())}: {events.join(" and ")}"
}
