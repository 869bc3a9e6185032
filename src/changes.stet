// Compares what was published on two days, a page at a time.
import ./catalog { Catalog }
import ./coverage { Coverage }
import ./pages { Page }
import ./timeline { Day, EditionId }

// Where a page was seen on a day, and as which edition.
pub data Sighting { path: Text, edition: EditionId }

pub type Change =
  | added(Sighting)
  | withdrawn(Sighting)
  | moved_or_edited(before: Sighting, after: Sighting)

// The page's address on the first day, or on the second if it was added.
pub fn Change.path(self) -> Str {
  match self {
    :added(seen) | :withdrawn(seen) | :moved_or_edited(seen, _) => seen.path
  }
}

// The changes are in order of address, and there an added page comes last.
pub fn between(known: Catalog, from: Day, to: Day) -> List<Change> {
  coverage = known.coverage()
  var changes = known.pages().filter_map(page => {
    compare(presence(known, page, from, coverage), presence(known, page, to, coverage))
  })

  changes.sort_by(change => (change.path(), change is :added(_)))
  changes
}

type Presence = seen(Sighting) | not_published | unknown

// A page that's unknown on either day isn't known to have changed.
fn compare(first: Presence, second: Presence) -> Change? {
  match (first, second) {
    (:seen(before), :seen(after)) if before != after => :moved_or_edited(before, after)
    (:seen(before), :not_published) => :withdrawn(before)
    (:not_published, :seen(after)) => :added(after)
    else => none
  }
}

fn presence(known: Catalog, page: Page, day: Day, coverage: Coverage) -> Presence {
  previous = page.stays.last_where(stay => stay.period.first <= day)
  if previous is some(stay) and day <= stay.period.last {
    // A period also reaches over days without evidence.
    edition = known.edition_at(stay.path, day) else return :unknown
    return :seen(Sighting { path: stay.path, edition })
  }

  // In the middle of a move, the page may have been at either address.
  next = page.stays.first_where(stay => day < stay.period.first)
  for neighbor in [previous, next] {
    if neighbor is some(stay) and not coverage.complete_days_for(stay.path).has(day) {
      return :unknown
    }
  }

  :not_published
}
