// Pairs the departures of like pages with their arrivals, going by the timing alone.

pub type Side = departure | arrival

// A stay ended or began, later than the day `after` and no later than the day `by_day`.
pub data Event { stay: Size, side: Side, after: Int, by_day: Int }

// A departure and an arrival can be one move if they may have happened at the same time.
pub fn Event.overlaps(self, other: Event) -> Bool {
  @after < other.by_day and other.after < @by_day
}

pub spec fn is_pair_among(from: Event, to: Event, rivals: [Event]) -> Bool {
  rivals.has(from)
    and from.side is :departure
    and rivals.has(to)
    and to.side is :arrival
    and from.overlaps(to)
}

// Takes lists of like events, and returns the pairs that no other could take the place of.
pub fn unambiguous_pairs<K: Key>(alike: Map<K, List<Event>>) -> List<(Event, Event)> {
  claim every (from, to) in result {
    any _, events in alike { is_pair_among(from, to, events) }
  }

  var groups = List<List<Event>>()
  for _, events in alike { groups.append(groups_of_rivals(events)) }

  // An event can be in several lists. If it has rivals in more than one, it can't be told which
  // group it belongs to, so none of them is paired.
  counts = count_events(groups)
  var pairs = List<(Event, Event)>()
  for group in groups {
    is_contested = group.any(event => counts[event.stay][Int(event.side)] > 1)
    if not is_contested { pairs.append(only_pairing(group)) }
  }

  pairs
}

// Returns how many of the groups each event is in, by its stay and then its side.
fn count_events(groups: [List<Event>]) -> List<[Int; 2]> {
  var counts = List<[Int; 2]>()
  for group in groups {
    for event in group {
      counts.grow_to(event.stay + 1, [0, 0])
      counts[event.stay][Int(event.side)] += 1
    }
  }

  counts
}

spec fn is_among(part: [Event], whole: [Event]) -> Bool {
  every event in part { whole.has(event) }
}

// Puts each departure in one group with the arrivals that it overlaps, and leaves out an event that
// overlaps none of the other side. It doesn't try every pair, since a whole site may share a title.
fn groups_of_rivals(events: [Event]) -> List<List<Event>> {
  claim every group in result { is_among(group, events) }

  // For each side, the events that have overlapped nothing yet, and the last group's latest day.
  var groups = List<List<Event>>()
  var waiting = [List<Event>(), List<Event>()], reach = [Int.min_value(); 2]
  for event in events.sorted_by(each => each.after) {
    invariant every group in groups { is_among(group, events) }
    invariant is_among(waiting[0], events) and is_among(waiting[1], events)

    (own, other) = (Int(event.side), 1 - Int(event.side))
    partners = replace(edit waiting[other], []).filter(each => each.overlaps(event))
    if partners.is_empty() and reach[other] <= event.after {
      waiting[own].push(event)
      continue
    }

    if reach[other] <= event.after { groups.push([]) }
    for joined in partners + [event] {
      groups[groups.size - 1].push(joined)
      reach[Int(joined.side)] = max(reach[Int(joined.side)], joined.by_day)
    }
  }

  groups
}

// Returns nothing unless there's just one way to pair all the departures with all the arrivals. The
// nearest in time won't do, since the snapshots between them are incomplete: a page that one of
// them lacks may still have been there.
fn only_pairing(rivals: [Event]) -> List<(Event, Event)> {
  claim every (from, to) in result { is_pair_among(from, to, rivals) }

  var departures = rivals.filter(each => each.side is :departure).sorted_by(each => each.after)
  var arrivals = rivals.filter(each => each.side is :arrival).sorted_by(each => each.by_day)
  if departures.size != arrivals.size { return [] }

  // If every departure that's left has a choice, there are several ways or none.
  var pairs = List<(Event, Event)>()
  while not departures.is_empty() {
    invariant every from in departures { rivals.has(from) and from.side is :departure }
    invariant every to in arrivals { rivals.has(to) and to.side is :arrival }

    at = departures.find_last_where(each => each.first_choices(arrivals).size < 2) else return []
    from = departures.remove(at)
    [only] = from.first_choices(arrivals) else return []
    pairs.push((from, arrivals.remove(only)))
  }

  pairs
}

// Returns the positions of the first two arrivals that it overlaps. They're sorted by `by_day`.
fn Event.first_choices(self, arrivals: [Event]) -> List<Size> {
  claim every at in result { at < arrivals.size and @overlaps(arrivals[at]) }

  var positions = List<Size>()
  for at in arrivals.partition_point(each => each.by_day <= @after)..arrivals.size {
    if @overlaps(arrivals[at]) { positions.push(at) }
    if positions.size == 2 { break }
  }

  positions
}
