// Lists the periods of publication at every address, with the evidence that moves are judged by.
import ./coverage { Coverage }
import ./redirects { Place, Redirects }
import ./timeline { Day, EditionId, Period, Timeline }

// One period of publication at one address.
pub data Stay {
  path: Text,
  period: Period,
  absent_on: Day?,   // the last day before it that's complete for its address
  redirect: Place?,  // what its address redirected to on the day that it was gone by

  // The editions at its address on the first day from its start that's complete for it, and on the
  // last up to its end. Each is its own if there's no such day, or the address was empty then.
  first_complete: EditionId,
  last_complete: EditionId,
}

pub spec fn is_in_order_by_address(stays: [Stay]) -> Bool {
  every i in 1..stays.size {
    if stays[i - 1].path == stays[i].path { stays[i - 1].period.last < stays[i].period.first }
  }
}

pub spec fn Stay.is_from(
  self,
  addresses: Map<Text, Timeline>,
  redirects: Redirects,
  coverage: Coverage,
) -> Bool {
  complete_days = coverage.complete_days_for(@path)
  addresses.get(@path) is some(sightings)
    and sightings.periods(complete_days).has(@period)
    and @absent_on == last_before(@period.first, complete_days)
    and @first_complete == first_complete_edition(@period, sightings, complete_days)
    and @last_complete == last_complete_edition(@period, sightings, complete_days)
    and @redirect
      == if @period.gone_by is some(day) { redirects.place_on(@path, day) } else { none }
}

// The stays of one address are together, and in order.
pub fn find_stays(
  addresses: Map<Text, Timeline>,
  redirects: Redirects,
  coverage: Coverage,
) -> List<Stay> {
  claim every stay in result { stay.is_from(addresses, redirects, coverage) }
  claim is_in_order_by_address(result)

  var stays = List<Stay>()
  for path, sightings in addresses {
    invariant every stay in stays { stay.is_from(addresses, redirects, coverage) }
    invariant is_in_order_by_address(stays)
    invariant if stays.last() is some(stay) { not _rest.has(stay.path) }

    complete_days = coverage.complete_days_for(path)
    periods = sightings.periods(complete_days)
    for at, period in periods {
      invariant if stays.last() is some(stay) and stay.path == path {
        at > 0 and stay.period == periods[at - 1]
      }

      redirect = if period.gone_by is some(day) { redirects.place_on(path, day) } else { none }
      absent_on = last_before(period.first, complete_days)
      first_complete = first_complete_edition(period, sightings, complete_days)
      last_complete = last_complete_edition(period, sightings, complete_days)
      stays.push(Stay { path, period, absent_on, redirect, first_complete, last_complete })
    }
  }

  stays
}

fn last_before(day: Day, days: [Day]) -> Day? {
  proved require days.is_sorted()
  claim if result is some(last) { days.has(last) and last < day }
  claim every other in days {
    if other < day { result is some(last) and other <= last }
  }

  days.get(days.partition_point(each => each < day) - 1)
}

fn first_complete_edition(period: Period, sightings: Timeline, complete_days: [Day]) -> EditionId {
  proved require complete_days.is_sorted()
  claim if every other in complete_days { other < period.first } { result == period.edition }
  claim every first in complete_days {
    if period.first <= first
        and every other in complete_days { other < period.first or first <= other } {
      result == (sightings.edition_on(first) else period.edition)
    }
  }

  day = complete_days.get(complete_days.partition_point(each => each < period.first))
  sightings.edition_on(day else return period.edition) else period.edition
}

fn last_complete_edition(period: Period, sightings: Timeline, complete_days: [Day]) -> EditionId {
  proved require complete_days.is_sorted()
  claim if every other in complete_days { period.last < other } { result == period.edition }
  claim every last in complete_days {
    if last <= period.last
        and every other in complete_days { other <= last or period.last < other } {
      result == (sightings.edition_on(last) else period.edition)
    }
  }

  day = complete_days.get(complete_days.partition_point(each => each <= period.last) - 1)
  sightings.edition_on(day else return period.edition) else period.edition
}

// The rest says what a move may be. The code in moves.stet is proved to find no others.

// The other address was filled after the page was last seen at this one, and wasn't shown to be
// still empty once this one was.
pub spec fn Stay.makes_way_for(self, next: Stay) -> Bool {
  @period.gone_by is some(day)
    and @period.last < next.period.first
    and (next.absent_on is not some(absent) or absent < day)
}

pub spec fn title_in(titles: [Text], edition: EditionId) -> Text { titles.get(edition - 1) else "" }

spec fn are_alike(a: EditionId, b: EditionId, titles: [Text]) -> Bool {
  a == b or (title_in(titles, a) == title_in(titles, b) and title_in(titles, a) != "")
}

spec fn Stay.is_like(self, next: Stay, titles: [Text]) -> Bool {
  are_alike(@period.edition, next.period.edition, titles)
    or are_alike(@last_complete, next.first_complete, titles)
}

// The other stay began before the night of this one's redirect, when both addresses led to the same
// destination.
spec fn Stay.may_stop_at(self, next: Stay, redirects: Redirects) -> Bool {
  @redirect is some(:destination(_))
    and @period.gone_by is some(day)
    and next.period.first < day
    and redirects.place_on(next.path, day) == @redirect
}

pub spec fn Stay.may_move_to(self, next: Stay, titles: [Text], redirects: Redirects) -> Bool {
  @makes_way_for(next)
    and ((@redirect is some(:destination(path)) and path == next.path)
      or (@is_like(next, titles) and (@redirect is none or @may_stop_at(next, redirects))))
}

pub spec fn Stay.may_precede(self, next: Stay, titles: [Text], redirects: Redirects) -> Bool {
  (@path == next.path and @period.last < next.period.first) or @may_move_to(next, titles, redirects)
}
