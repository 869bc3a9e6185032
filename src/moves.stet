// Finds which stays are of one page, by the rules on moves in NOTES.md.
import ./redirects { Place, Redirects }
import ./rivals { Event, Side }
import ./stays { Stay, is_in_order_by_address, title_in }
import ./timeline { Day, EditionId }

// What a page that left one address may have in common with one that arrived at another, with the
// strongest evidence first.
type Clue = edition_and_name | edition | title

// Which editions a move is judged by: those seen nearest to it, or on the nearest complete nights,
// since an incomplete one may have a cut-off copy.
type Basis = nearest | complete_nights

// Stays are known by their indexes. Those of one address are together and in order.
type Tracker {
  stays: [Stay],
  titles: [Text],
  redirects: read Redirects,
  stays_by_title: Map<Text, List<Size>> = Map(),
  moved_to: Map<Size, Size> = Map(),
  moved_from: Map<Size, Size> = Map(),
}
  claim every from, to in @moved_to {
    from < @stays.size
      and to < @stays.size
      and @stays[from].may_move_to(@stays[to], @titles, @redirects)
  }

// Returns, for each stay, the index of the same page's next one.
pub fn successors(stays: [Stay], titles: [Text], redirects: Redirects) -> List<Size?> {
  proved require is_in_order_by_address(stays)
  claim result.size == stays.size
  claim every from, next in result {
    if next is some(to) {
      to < stays.size and stays[from].may_precede(stays[to], titles, redirects)
    }
  }

  var tracker = Tracker { stays, titles, redirects }
  for index, stay in stays {
    tracker.stays_by_title.get_or_insert(titles[stay.period.edition - 1], []).push(index)
  }

  tracker.find_all_moves()
  List.filled_by(stays.size, index => tracker.next_stay(index))
}

// Each round pairs only what those before it have left, so the firmest evidence goes first.
fn Tracker.find_all_moves(edit self) {
  claim @has_same_site(old self)

  // What was seen just before and just after a move says the most about it.
  redirected = @redirected()
  @find_direct_moves(redirected, :nearest)

  // A stop on the way has to be found before the last round, which could join the page's first
  // address straight to its last, and leave the stop as a page that was withdrawn.
  stopovers = @stopovers()
  for basis in Basis.all {
    for clue in Clue.all { @find_moves(stopovers, clue, basis) }
    @follow_redirects(redirected, basis)
  }

  // Last, a page that's still unmatched may have been cut off by a crawl that died.
  @find_direct_moves(redirected, :complete_nights)
}

fn Tracker.find_direct_moves(edit self, redirected: Map<Size, List<Size>>, basis: Basis) {
  proved require @lists_redirected(redirected)
  claim @has_same_site(old self)

  // Redirects go first, and are tried again because a move can show that a title wasn't shared.
  pools = [@unredirected()]
  for clue in Clue.all {
    @follow_redirects(redirected, basis)
    @find_moves(pools, clue, basis)
  }
}

spec fn Tracker.has_same_site(self, other: Tracker) -> Bool {
  @stays == other.stays and @titles == other.titles and identical(@redirects, other.redirects)
}

fn Tracker.title(self, edition: EditionId) -> Str { @titles[edition - 1] }

// What two stays have to share for this clue.
data Likeness { edition: EditionId? = none, text: Text = "" }

fn compared_edition(stay: Stay, side: Side, basis: Basis) -> EditionId {
  match (basis, side) {
    (:nearest, _) => stay.period.edition
    (:complete_nights, :departure) => stay.last_complete
    (:complete_nights, :arrival) => stay.first_complete
  }
}

fn Tracker.describe(self, stay: Stay, side: Side, clue: Clue, basis: Basis) -> Likeness {
  claim result.fits(compared_edition(stay, side, basis), clue, @titles)

  edition = compared_edition(stay, side, basis)
  (folder, name) = stay.path.cut_last('/')
  match clue {
    :edition_and_name => Likeness { edition, text: name else folder }
    :edition => Likeness { edition }
    :title => Likeness { text: @title(edition) }
  }
}

spec fn Likeness.fits(self, edition: EditionId, clue: Clue, titles: [Text]) -> Bool {
  if clue is :title { @text == title_in(titles, edition) } else { @edition == edition }
}

fn Tracker.is_arrival(self, index: Size) -> Bool {
  if index == 0 { return true }
  previous = @stays[index - 1]
  previous.path != @stays[index].path or previous.period.gone_by is not none
}

fn Tracker.departure(self, index: Size) -> Event? {
  period = @stays[index].period
  Event { stay: index, side: :departure, after: period.last, by_day: try period.gone_by }
}

fn Tracker.arrival(self, index: Size) -> Event {
  after: Int = @stays[index].absent_on else Int.min_value()
  Event { stay: index, side: :arrival, after, by_day: @stays[index].period.first }
}

fn Tracker.timing_fits(self, from: Size, to: Size) -> Bool {
  require from < @stays.size and to < @stays.size
  claim result == @stays[from].makes_way_for(@stays[to])

  @departure(from) is some(departure) and departure.overlaps(@arrival(to))
}

spec fn Tracker.allows_move(self, from: Size, to: Size) -> Bool {
  from < @stays.size
    and to < @stays.size
    and @stays[from].may_move_to(@stays[to], @titles, @redirects)
}

spec fn Tracker.lists_redirected(self, by_arrival: Map<Size, List<Size>>) -> Bool {
  every to, departures in by_arrival {
    every from in departures { @allows_move(from, to) }
  }
}

spec fn Tracker.lists_by_destination(self, waiting: Map<Text, List<Size>>) -> Bool {
  every path, departures in waiting {
    every from in departures {
      from < @stays.size and @stays[from].redirect is some(:destination(to)) and to == path
    }
  }
}

// Lists each stay that left a redirect under the first arrival at its destination that it makes way
// for.
fn Tracker.redirected(self) -> Map<Size, List<Size>> {
  claim @lists_redirected(result)

  var waiting = Map<Text, List<Size>>(), by_arrival = Map<Size, List<Size>>()
  for from, stay in @stays {
    invariant @lists_by_destination(waiting)

    if stay.redirect is some(:destination(path)) { waiting.get_or_insert(path, []).push(from) }
  }

  for to, stay in @stays {
    invariant @lists_by_destination(waiting) and @lists_redirected(by_arrival)

    if not @is_arrival(to) { continue }
    edit departures = waiting.get(stay.path) else continue
    by_arrival[to] = departures.filter(from => @timing_fits(from, to))
    departures.retain(from => not @timing_fits(from, to))
  }

  by_arrival
}

fn Tracker.follow_redirects(edit self, redirected: Map<Size, List<Size>>, basis: Basis) {
  proved require @lists_redirected(redirected)
  claim @has_same_site(old self)

  var moves = List<(Size, Size)>()
  for to, departures in redirected {
    if @moved_from.has(to) { continue }
    unpaired = departures.filter(from => not @moved_to.has(from))
    if @choose(unpaired, to, basis) is some(from) { moves.push((from, to)) }
  }

  @add_moves(moves)
}

// Returns the one that moved, of the departures that redirect to this arrival.
fn Tracker.choose(self, departures: [Size], to: Size, basis: Basis) -> Size? {
  claim if result is some(from) { departures.has(from) }

  if departures is [only] { return only }
  for clue in Clue.all {
    wanted = @describe(@stays[to], :arrival, clue, basis)
    [from] = departures.filter(index => @describe(@stays[index], :departure, clue, basis) == wanted)
      else continue
    if clue is not :title or @has_own_title(from, to, basis) { return from }
  }

  none
}

spec fn Tracker.allows(self, moves: [(Size, Size)]) -> Bool {
  every (from, to) in moves { @allows_move(from, to) }
}

// A step adds its moves together, so that they don't depend on the order of the addresses.
fn Tracker.add_moves(edit self, moves: [(Size, Size)]) {
  proved require @allows(moves)
  claim @has_same_site(old self)

  for (from, to) in moves {
    @moved_to[from] = to
    @moved_from[to] = from
  }
}

spec fn Tracker.has_event(self, event: Event) -> Bool {
  stay = @stays.get(event.stay) else return false
  match event.side {
    :departure =>
      stay.period.last == event.after and stay.period.gone_by is some(day) and day == event.by_day
    :arrival =>
      (stay.absent_on is not some(day) or day == event.after) and stay.period.first == event.by_day
  }
}

// One night's redirects to one destination.
data Route { day: Day, destination: Text }

// Events that can be paired if they're alike. With a route, they're the departures that left one
// of its redirects, and the earlier arrivals at its addresses. Without, no departure left a
// redirect.
data Pool { route: Route?, events: List<Event> }

spec fn Tracker.belongs(self, event: Event, route: Route?) -> Bool {
  stay = @stays.get(event.stay) else return false
  if not @has_event(event) { return false }
  way = route else return event.side is :arrival or stay.redirect is none
  place = Place.destination(way.destination)
  match event.side {
    :departure => event.by_day == way.day and stay.redirect == place
    :arrival => event.by_day < way.day and @redirects.place_on(stay.path, way.day) == place
  }
}

spec fn Tracker.has_pool(self, pool: Pool) -> Bool {
  every event in pool.events { @belongs(event, pool.route) }
}

fn Tracker.unredirected(self) -> Pool {
  claim @has_pool(result)

  var events = List<Event>()
  for index, stay in @stays {
    if stay.redirect is none and @departure(index) is some(departure) { events.push(departure) }
    if @is_arrival(index) { events.push(@arrival(index)) }
  }

  Pool { route: none, events }
}

spec fn Tracker.lists_by_route(self, by_route: Map<Route, List<Event>>) -> Bool {
  every route, events in by_route {
    every event in events { @belongs(event, route) }
  }
}

// A page that left a redirect may first have moved to another address on the same route. One
// arrival can be in the pools of several nights.
fn Tracker.stopovers(self) -> List<Pool> {
  claim every pool in result { @has_pool(pool) }

  // Each span is the last day on which such a page was seen, and the day of its redirect.
  var by_route = Map<Route, List<Event>>(), spans = Set<(Day, Day)>()
  for index, stay in @stays {
    (some(day), some(:destination(destination))) =
      (stay.period.gone_by, stay.redirect) else continue
    departure = @departure(index) else panic("it has a `gone_by`")
    by_route.get_or_insert(Route { day, destination }, []).push(departure)
    spans.add((stay.period.last, day))
  }

  for index, stay in @stays {
    invariant @lists_by_route(by_route)

    if not @is_arrival(index) or not @redirects.runs.has(stay.path) { continue }
    around = spans.filter(((last, gone_by)) => last < stay.period.first < gone_by)
    for day in Set.of(around.map(span => span.1)) {
      some(:destination(destination)) = @redirects.place_on(stay.path, day) else continue
      edit events = by_route.get(Route { day, destination }) else continue
      events.push(@arrival(index))
    }
  }

  by_route.map((route, events) => Pool { route, events })
}

fn Tracker.is_paired(self, event: Event) -> Bool {
  match event.side {
    :departure => @moved_to.has(event.stay)
    :arrival => @moved_from.has(event.stay)
  }
}

spec fn Tracker.is_candidate(
  self,
  event: Event,
  route: Route?,
  likeness: Likeness,
  clue: Clue,
  basis: Basis,
) -> Bool {
  stay = @stays.get(event.stay) else return false
  @belongs(event, route) and likeness.fits(compared_edition(stay, event.side, basis), clue, @titles)
}

// Returns the events that are yet to be paired, by their routes and what they have for this clue.
fn Tracker.candidates(
  self,
  pools: [Pool],
  clue: Clue,
  basis: Basis,
) -> Map<(Route?, Likeness), List<Event>> {
  proved require every pool in pools { @has_pool(pool) }
  claim every key, events in result {
    every event in events { @is_candidate(event, key.0, key.1, clue, basis) }
  }

  var alike = Map<(Route?, Likeness), List<Event>>()
  for pool in pools {
    for event in pool.events {
      if @is_paired(event) { continue }
      likeness = @describe(@stays[event.stay], event.side, clue, basis)
      alike.get_or_insert((pool.route, likeness), []).push(event)
    }
  }

  alike
}

fn Tracker.find_moves(edit self, pools: [Pool], clue: Clue, basis: Basis) {
  proved require every pool in pools { @has_pool(pool) }
  claim @has_same_site(old self)

  var moves = List<(Size, Size)>()
  for (from, to) in rivals.unambiguous_pairs(@candidates(pools, clue, basis)) {
    if clue is :title and not @has_own_title(from.stay, to.stay, basis) { continue }
    moves.push((from.stay, to.stay))
  }

  @add_moves(moves)
}

// A title that other pages had at the time, such as the site's name, doesn't identify a page. That
// time runs between the two editions that are compared, across any cut-off copies.
fn Tracker.has_own_title(self, from: Size, to: Size, basis: Basis) -> Bool {
  claim if result {
    title_in(@titles, compared_edition(@stays[from], :departure, basis)) != ""
  }

  left_as = compared_edition(@stays[from], :departure, basis)
  came_as = compared_edition(@stays[to], :arrival, basis)
  var start = from, end = to
  while @stays[start].period.edition != left_as { start -= 1 }
  while @stays[end].period.edition != came_as { end += 1 }

  title = @title(left_as)
  sharers = @stays_by_title.get(title) else panic("every stay is listed under its title")
  not title.is_empty() and sharers.all(index => {
    start <= index <= from
      or to <= index <= end
      or @is_over_by(index, @stays[start].period.last)
      or @begins_after(index, @stays[end].period.first)
  })
}

// A stay may have lasted beyond its sightings, so this and `begins_after` ask for evidence.
fn Tracker.is_over_by(self, index: Size, day: Day) -> Bool {
  (@stays[index].period.gone_by is some(gone) and gone <= day)
    or (@next_stay(index) is some(next) and @stays[next].period.first <= day)
}

fn Tracker.begins_after(self, index: Size, day: Day) -> Bool {
  previous = if @is_arrival(index) { @moved_from.get(index) } else { index - 1 }
  (@stays[index].absent_on is some(absent) and day <= absent)
    or (previous is some(earlier) and day <= @stays[earlier].period.last)
}

// An address that's filled again is the same page, unless that page moved or another moved in.
fn Tracker.next_stay(self, index: Size) -> Size? {
  if @moved_to.get(index) is some(to) { return to }
  next = try @stays.get(index + 1)
  if next.path == @stays[index].path and not @moved_from.has(index + 1) { index + 1 } else { none }
}
