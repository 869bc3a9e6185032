// Compares what was published on two days, a page at a time.
import ./catalog { Catalog }
import ./coverage { Coverage }
import ./pages { Page }
import ./timeline { Day, EditionId }

// Where a page was seen on a day, and as which edition.
pub data Sighting { path: Text, edition: EditionId }

pub type Change =
  | added(Sighting)
  | withdrawn(Sighting)
  | moved_or_edited(before: Sighting, after: Sighting)

// The page's address on the first day, or on the second if it was added.
pub fn Change.path(self) -> Str {
  match self {
    :added(seen) | :withdrawn(seen) | :moved_or_edited(seen, _) => seen.path
  }
}

spec fn was_seen(known: Catalog, page: Page, day: Day, seen: Sighting) -> Bool {
  known.edition_at(seen.path, day) == seen.edition and any stay in page.stays {
    stay.path == seen.path and stay.period.first <= day <= stay.period.last
  }
}

// The day is in none of the page's periods, and is complete for the addresses of those around it.
spec fn was_absent(known: Catalog, page: Page, day: Day) -> Bool {
  every stay in page.stays { day < stay.period.first or stay.period.last < day }
    and every i, stay in page.stays {
      known.is_complete_for(stay.path, day)
        or (page.stays.get(i - 1) is some(earlier) and day < earlier.period.first)
        or (page.stays.get(i + 1) is some(later) and later.period.last < day)
    }
}

spec fn Change.is_true_of(self, known: Catalog, page: Page, from: Day, to: Day) -> Bool {
  match self {
    :added(after) => was_absent(known, page, from) and was_seen(known, page, to, after)
    :withdrawn(before) => was_seen(known, page, from, before) and was_absent(known, page, to)
    :moved_or_edited(before, after) => was_seen(known, page, from, before)
      and was_seen(known, page, to, after)
      and (before.path != after.path or before.edition != after.edition)
  }
}

spec fn is_complete(known: Catalog, day: Day) -> Bool {
  known.snapshot_on(day) is some(snapshot) and known.rules.status(snapshot) is :complete
}

pub fn between(known: Catalog, followed: [Page], from: Day, to: Day) -> List<Change> {
  proved require every page in followed { page.is_in_order() }

  // A change is listed if and only if it's true of some page.
  claim every change in result {
    any page in followed { change.is_true_of(known, page, from, to) }
  }

  claim every page in followed {
    every change: Change {
      if change.is_true_of(known, page, from, to) { result.has(change) }
    }
  }

  // A night that failed or is missing never makes a page look withdrawn, or new.
  claim if result.any(change => change is :withdrawn(_)) { is_complete(known, to) }
  claim if result.any(change => change is :added(_)) { is_complete(known, from) }

  coverage = known.coverage()
  var changes = followed.filter_map(page => {
    compare(presence(known, page, from, coverage), presence(known, page, to, coverage))
  })

  // At one address, the page that was there first comes before one that was added.
  changes.sort_by(change => (change.path(), change is :added(_)))
  changes
}

type Presence = seen(Sighting) | not_published | unknown

// A page that's unknown on either day isn't known to have changed.
fn compare(first: Presence, second: Presence) -> Change? {
  match (first, second) {
    (:seen(before), :seen(after)) if before != after => :moved_or_edited(before, after)
    (:seen(before), :not_published) => :withdrawn(before)
    (:not_published, :seen(after)) => :added(after)
    else => none
  }
}

fn presence(known: Catalog, page: Page, day: Day, coverage: Coverage) -> Presence {
  proved require page.is_in_order()
  proved require every path: Text {
    coverage.is_complete_for(path, day) == known.is_complete_for(path, day)
  }

  claim every seen: Sighting { (result == :seen(seen)) == was_seen(known, page, day, seen) }
  claim (result is :not_published) == was_absent(known, page, day)
  claim if result is :not_published { is_complete(known, day) }

  begun = page.stays.partition_point(stay => stay.period.first <= day)
  (previous, next) = (page.stays.get(begun - 1), page.stays.get(begun))
  if previous is some(stay) and day <= stay.period.last {
    // A period also reaches over days without evidence.
    edition = known.edition_at(stay.path, day) else return :unknown
    return :seen(Sighting { path: stay.path, edition })
  }

  // In the middle of a move, the page may have been at either address.
  is_absent = [previous, next].all(neighbor => {
    neighbor is not some(stay) or coverage.complete_days_for(stay.path).has(day)
  })

  if is_absent { :not_published } else { :unknown }
}
