// Follows each page from one address to the next.
import ./coverage { Coverage }
import ./moves
import ./redirects { Redirects }
import ./stays { Stay, find_stays }
import ./timeline { Timeline }

// The stays are in order. Where the next one has another path, the page moved.
pub data Page { stays: List<Stay> }

pub spec fn Page.is_in_order(self) -> Bool {
  @stays.size > 0
    and every stay in @stays { stay.period.first <= stay.period.last }
    and every i in 1..@stays.size { @stays[i - 1].period.last < @stays[i].period.first }
}

// `titles` has each edition's title, in order. The pages are sorted by their first address.
pub fn follow(
  addresses: Map<Text, Timeline>,
  redirects: Redirects,
  titles: [Text],
  coverage: Coverage,
) -> List<Page> {
  // Each stay is one of its address's periods of publication.
  claim every page in result {
    every stay in page.stays { stay.is_from(addresses, redirects, coverage) }
  }

  // Unrelated pages are never joined, and it takes a complete snapshot to show a move.
  claim every page in result {
    every i in 1..page.stays.size {
      page.stays[i - 1].may_precede(page.stays[i], titles, redirects)
    }
  }

  // A page has one address and one edition at a time.
  claim every page in result { page.is_in_order() }

  stays = find_stays(addresses, redirects, coverage)
  join_stays(stays, moves.successors(stays, titles, redirects))
}

// Starts a page at each stay that's no other's successor.
fn join_stays(stays: [Stay], successors: [Size?]) -> List<Page> {
  proved require successors.size == stays.size
  claim every page in result {
    page.stays.size > 0 and is_chain(page.stays, stays, successors)
  }

  var is_successor = List.filled(stays.size, false)
  for successor in successors {
    if successor is some(index) { is_successor[index] = true }
  }

  var pages = List<Page>()
  for start, stay in stays {
    if is_successor[start] { continue }
    var chain: List<Stay> = [stay], index = start
    while successors[index] is some(next) {
      invariant is_chain(chain, stays, successors)
        and index < stays.size
        and chain.last() == stays[index]

      chain.push(stays[next])
      index = next
    }

    pages.push(Page { stays: chain })
  }

  pages.sort_by(page => (page.stays[0].path[..], page.stays[0].period.first))
  pages
}

spec fn is_chain(chain: [Stay], stays: [Stay], successors: [Size?]) -> Bool {
  every stay in chain { stays.has(stay) } and every i in 1..chain.size {
    any from, stay in stays {
      stay == chain[i - 1] and successors.get(from) is some(some(to)) and stays.get(to) == chain[i]
    }
  }
}
