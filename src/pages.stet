// Follows each page from one address to the next.
import html
import system
import ./redirects { Place, Redirects }
import ./timeline { Day, EditionId, Period, Timeline }

// One period of publication at one address. `redirect` is what was there on the day it was gone by.
pub data Stay { path: Text, period: Period, redirect: Place? }

// The stays are in order. Where the next one has another path, the page moved.
pub data Page { stays: List<Stay> }

// What a page that left one address may have in common with one that arrived at another, with the
// strongest evidence first.
type Clue = edition_and_name | edition | title

// Stays that ended or began with the same clue, with no complete snapshot between them.
data Candidates { departures: List<Size> = [], arrivals: List<Size> = [] }

// Stays are known by their indexes. Those of one address are together and in order.
type Tracker {
  stays: List<Stay>,
  titles: [Text],
  complete_days: [Day],
  stays_by_title: Map<Text, List<Size>> = Map(),
  moved_to: Map<Size, Size> = Map(),
  moved_from: Map<Size, Size> = Map(),
}
  claim every from, to in @moved_to {
    from < @stays.size and to < @stays.size and @stays[from].may_move_to(@stays[to], @titles)
  }

// The other address was filled after the page was last seen at this one, and no later than the
// complete snapshot that showed this one empty.
fn Stay.makes_way_for(self, next: Stay) -> Bool {
  @period.gone_by is some(day) and @period.last < next.period.first <= day
}

spec fn Stay.title_in(self, titles: [Text]) -> Text { titles.get(@period.edition - 1) else "" }

spec fn Stay.may_move_to(self, next: Stay, titles: [Text]) -> Bool {
  @makes_way_for(next)
    and if @redirect is some(place) {
      place is :destination(path) and path == next.path
    } else {
      @period.edition == next.period.edition
        or (@title_in(titles) == next.title_in(titles) and @title_in(titles) != "")
    }
}

spec fn Stay.may_precede(self, next: Stay, titles: [Text]) -> Bool {
  @path == next.path or @may_move_to(next, titles)
}

spec fn Stay.is_from(
  self,
  addresses: Map<Text, Timeline>,
  redirects: Redirects,
  complete_days: [Day],
) -> Bool {
  addresses.get(@path) is some(sightings)
    and complete_days.is_sorted()
    and sightings.periods(complete_days).has(@period)
    and @redirect
      == if @period.gone_by is some(day) { redirects.place_on(@path, day) } else { none }
}

// `titles` has each edition's title, in order. The pages are sorted by their first address.
pub fn follow(
  addresses: Map<Text, Timeline>,
  redirects: Redirects,
  titles: [Text],
  complete_days: [Day],
) -> List<Page> {
  proved require complete_days.is_sorted()

  // Each stay is one of its address's periods of publication.
  claim every page in result {
    every stay in page.stays { stay.is_from(addresses, redirects, complete_days) }
  }

  // Unrelated pages are never joined, and it takes a complete snapshot to show a move.
  claim every page in result {
    every i in 1..page.stays.size { page.stays[i - 1].may_precede(page.stays[i], titles) }
  }

  var stays = List<Stay>()
  for path, sightings in addresses {
    invariant every stay in stays { stay.is_from(addresses, redirects, complete_days) }

    for period in sightings.periods(complete_days) {
      redirect = if period.gone_by is some(day) { redirects.place_on(path, day) } else { none }
      stays.push(Stay { path, period, redirect })
    }
  }

  var tracker = Tracker { stays, titles, complete_days }
  for index in 0..tracker.stays.size {
    title = copy titles[tracker.stays[index].period.edition - 1]
    tracker.stays_by_title.get_or_insert(title, []).push(index)
  }

  // Redirects go first, and are tried again because a move can show that a title wasn't shared.
  redirected = tracker.redirected()
  for clue in Clue.all {
    tracker.follow_redirects(redirected)
    tracker.find_moves(clue)
  }

  tracker.pages()
}

// Returns the page's <title> as it's written, or "" if it has none.
pub fn title_of(page: [u8]) -> Text {
  if not page.lower_ascii().contains("</title") { return "" }  // So pictures aren't parsed.

  // The page may be in any encoding. This keeps different bytes apart, as `utf8_lossy` doesn't.
  source = system.decode_file_name(page)
  var tokens = html.tokenizer(source), start: Int? = none
  loop {
    at = tokens.position
    match tokens.next() else return "" {
      :start(tag) if tag.name == "title" and not tag.foreign => start = tokens.position
      :end(_) if start is some(from) => return source[from..at].trim()
      else => {}
    }
  }
}

fn Tracker.title(self, edition: EditionId) -> Str { @titles[edition - 1] }

// What two stays have to share for this clue.
data Likeness { edition: EditionId? = none, text: Text = "" }

fn Tracker.describe(self, stay: Stay, clue: Clue) -> Likeness {
  claim stay.has_likeness(result, clue, @titles)

  (folder, name) = stay.path.cut_last('/')
  match clue {
    :edition_and_name => Likeness { edition: stay.period.edition, text: name else folder }
    :edition => Likeness { edition: stay.period.edition }
    :title => Likeness { text: @title(stay.period.edition) }
  }
}

spec fn Stay.has_likeness(self, likeness: Likeness, clue: Clue, titles: [Text]) -> Bool {
  if clue is :title {
    likeness.text == @title_in(titles)
  } else {
    likeness.edition == @period.edition
  }
}

fn Tracker.is_arrival(self, index: Size) -> Bool {
  if index == 0 { return true }
  previous = @stays[index - 1]
  previous.path != @stays[index].path or previous.period.gone_by is not none
}

// Lists each stay that left a redirect under the first arrival at its destination that it makes way
// for.
fn Tracker.redirected(self) -> Map<Size, List<Size>> {
  var waiting = Map<Text, List<Size>>(), by_arrival = Map<Size, List<Size>>()
  for from, stay in @stays {
    if stay.redirect is some(:destination(path)) { waiting.get_or_insert(path, []).push(from) }
  }

  for to, stay in @stays {
    if not @is_arrival(to) { continue }
    edit departures = waiting.get(stay.path) else continue
    by_arrival[to] = departures.filter(from => @stays[from].makes_way_for(stay))
    departures.retain(from => not @stays[from].makes_way_for(stay))
  }

  by_arrival
}

fn Tracker.follow_redirects(edit self, redirected: Map<Size, List<Size>>) {
  var moves = List<(Size, Size)>()
  for to, departures in redirected {
    if not @moved_from.has(to) and @choose(departures, to) is some(from) { moves.push((from, to)) }
  }

  @add_moves(moves)
}

// Returns the one that moved, of the departures that redirect to this arrival.
fn Tracker.choose(self, departures: [Size], to: Size) -> Size? {
  if departures is [only] { return only }
  for clue in Clue.all {
    wanted = @describe(@stays[to], clue)
    [from] = departures.filter(index => @describe(@stays[index], clue) == wanted) else continue
    if clue is not :title or @has_own_title(from, to) { return from }
  }

  none
}

// A step adds its moves together, so that they don't depend on the order of the addresses.
fn Tracker.add_moves(edit self, moves: [(Size, Size)]) {
  for (from, to) in moves {
    @moved_to[from] = to
    @moved_from[to] = from
  }
}

spec fn Tracker.is_group(
  self,
  day: Day,
  likeness: Likeness,
  clue: Clue,
  group: Candidates,
) -> Bool {
  every from in group.departures {
    @stays.get(from) is some(stay)
      and stay.period.gone_by == day
      and stay.redirect is none
      and stay.has_likeness(likeness, clue, @titles)
  }
    and every to in group.arrivals {
      @stays.get(to) is some(stay)
        and stay.period.first <= day
        and stay.has_likeness(likeness, clue, @titles)
    }
}

// The day in each key is that of the complete snapshot that showed the change.
fn Tracker.candidates(self, clue: Clue) -> Map<(Day, Likeness), Candidates> {
  claim every key, group in result { @is_group(key.0, key.1, clue, group) }

  var groups = Map<(Day, Likeness), Candidates>()
  for index, stay in @stays {
    invariant every key, group in groups { @is_group(key.0, key.1, clue, group) }

    if stay.period.gone_by is some(day) and stay.redirect is none and not @moved_to.has(index) {
      groups.get_or_insert((day, @describe(stay, clue)), Candidates {}).departures.push(index)
    }

    if not @is_arrival(index) or @moved_from.has(index) { continue }
    day = @first_complete_from(stay.period.first) else continue
    groups.get_or_insert((day, @describe(stay, clue)), Candidates {}).arrivals.push(index)
  }

  groups
}

fn Tracker.find_moves(edit self, clue: Clue) {
  claim @stays == old @stays and @titles == old @titles

  var moves = List<(Size, Size)>()
  for _, candidates in @candidates(clue) {
    for (from, to) in @sure_pairs(candidates) {
      if clue is not :title or @has_own_title(from, to) { moves.push((from, to)) }
    }
  }

  @add_moves(moves)
}

// Returns nothing unless the departures and arrivals take turns, so that there's just one way to
// pair them. The nearest in time won't do, since the snapshots between them are incomplete: a page
// that one of them lacks may still have been there.
fn Tracker.sure_pairs(self, candidates: Candidates) -> List<(Size, Size)> {
  claim every pair in result {
    candidates.departures.has(pair.0)
      and candidates.arrivals.has(pair.1)
      and @stays[pair.0].period.last < @stays[pair.1].period.first
  }

  first_left = candidates.departures.map(from => @stays[from].period.last).min() else return []
  last_came = candidates.arrivals.map(to => @stays[to].period.first).max() else return []
  departures = candidates.departures
    .filter(from => @stays[from].period.last < last_came)
    .sorted_by(from => @stays[from].period.last)
  arrivals = candidates.arrivals
    .filter(to => @stays[to].period.first > first_left)
    .sorted_by(to => @stays[to].period.first)
  if departures.size != arrivals.size { return [] }

  var pairs = List<(Size, Size)>()
  for position, from in departures {
    to = arrivals[position]
    came_on = @stays[to].period.first
    if came_on <= @stays[from].period.last { return [] }
    if departures.get(position + 1) is some(next) and @stays[next].period.last < came_on {
      return []
    }

    pairs.push((from, to))
  }

  pairs
}

// A title that other pages had at the time, such as the site's name, doesn't identify a page.
fn Tracker.has_own_title(self, from: Size, to: Size) -> Bool {
  claim if result { @stays[from].title_in(@titles) != "" }

  title = @title(@stays[from].period.edition)
  sharers = @stays_by_title.get(title) else panic("every stay is listed under its title")
  not title.is_empty() and sharers.all(index => {
    index == from
      or index == to
      or @is_over_by(index, @stays[from].period.last)
      or @begins_after(index, @stays[to].period.first)
  })
}

// A stay may have lasted beyond its sightings, so this and `begins_after` ask for evidence.
fn Tracker.is_over_by(self, index: Size, day: Day) -> Bool {
  (@stays[index].period.gone_by is some(gone) and gone <= day)
    or (@next_stay(index) is some(next) and @stays[next].period.first <= day)
}

fn Tracker.begins_after(self, index: Size, day: Day) -> Bool {
  previous = if @is_arrival(index) { @moved_from.get(index) } else { index - 1 }
  (@first_complete_from(day) is some(complete) and complete < @stays[index].period.first)
    or (previous is some(earlier) and day <= @stays[earlier].period.last)
}

fn Tracker.first_complete_from(self, day: Day) -> Day? {
  @complete_days.get(@complete_days.partition_point(each => each < day))
}

// An address that's filled again is the same page, unless that page moved or another moved in.
fn Tracker.next_stay(self, index: Size) -> Size? {
  if @moved_to.get(index) is some(to) { return to }
  next = try @stays.get(index + 1)
  if next.path == @stays[index].path and not @moved_from.has(index + 1) { index + 1 } else { none }
}

fn Tracker.pages(self) -> List<Page> {
  claim every page in result { @is_traced(page.stays) }

  var continuations = Set<Size>()
  for index in 0..@stays.size {
    if @next_stay(index) is some(next) { continuations.add(next) }
  }

  var pages = List<Page>()
  for start, stay in @stays {
    if continuations.has(start) { continue }
    var stays: List<Stay> = [stay], index = start
    while @next_stay(index) is some(next) {
      invariant @is_traced(stays) and index < @stays.size and stays.last() == @stays[index]

      stays.push(@stays[next])
      index = next
    }

    pages.push(Page { stays })
  }

  pages.sort_by(page => (page.stays[0].path[..], page.stays[0].period.first))
  pages
}

spec fn Tracker.is_traced(self, stays: [Stay]) -> Bool {
  every stay in stays { @stays.has(stay) }
    and every i in 1..stays.size { stays[i - 1].may_precede(stays[i], @titles) }
}
