// Follows each page from one address to the next.
import ./timeline { Day, EditionId, Period, Timeline }

// One period of publication at one address.
pub data Stay { path: Text, period: Period }

// The stays are in order. Where the next one has another path, the page moved.
pub data Page { stays: List<Stay> }

// What a page that left one address may have in common with one that arrived at another, with the
// strongest evidence first.
type Clue = edition_and_name | edition | title

// Stays that ended or began with the same clue, with no complete snapshot between them.
data Candidates { departures: List<Size> = [], arrivals: List<Size> = [] }

// Stays are known by their indexes. Those of one address are together and in order.
type Tracker {
  stays: List<Stay>,
  titles: [Text],
  complete_days: [Day],
  stays_by_title: Map<Text, List<Size>> = Map(),
  moved_to: Map<Size, Size> = Map(),
  moved_in: Set<Size> = Set(),
}

// `titles` has each edition's title, in order. The pages are sorted by their first address.
pub fn follow(addresses: Map<Text, Timeline>, titles: [Text], complete_days: [Day]) -> List<Page> {
  proved require complete_days.is_sorted()

  var stays = List<Stay>()
  for path, sightings in addresses {
    for period in sightings.periods(complete_days) { stays.push(Stay { path, period }) }
  }

  var tracker = Tracker { stays, titles, complete_days }
  for index in 0..tracker.stays.size {
    title = copy titles[tracker.stays[index].period.edition - 1]
    tracker.stays_by_title.get_or_insert(title, []).push(index)
  }

  for clue in Clue.all { tracker.find_moves(clue) }
  tracker.pages()
}

// Returns the text of the page's <title>, or "" if it has none.
pub fn title_of(page: [u8]) -> Text {
  (_, some(rest)) = page.cut_bytes("<title>") else return ""
  (title, some(_)) = rest.cut_bytes("</title>") else return ""
  title.trim().utf8_lossy()
}

fn Tracker.title(self, edition: EditionId) -> Str { @titles[edition - 1] }

fn Tracker.describe(self, stay: Stay, clue: Clue) -> Text {
  (folder, name) = stay.path.cut_last('/')
  match clue {
    :edition_and_name => "{stay.period.edition}/{name else folder}"
    :edition => "{stay.period.edition}"
    :title => @title(stay.period.edition)
  }
}

fn Tracker.is_arrival(self, index: Size) -> Bool {
  if index == 0 { return true }
  previous = @stays[index - 1]
  previous.path != @stays[index].path or previous.period.gone_by is not none
}

fn Tracker.find_moves(edit self, clue: Clue) {
  // The day in each key is that of the complete snapshot that showed the change.
  var groups = Map<(Day, Text), Candidates>()
  for index, stay in @stays {
    if stay.period.gone_by is some(day) and not @moved_to.has(index) {
      groups.get_or_insert((day, @describe(stay, clue)), Candidates {}).departures.push(index)
    }

    if not @is_arrival(index) or @moved_in.has(index) { continue }
    day = @complete_days.get(@complete_days.partition_point(each => each < stay.period.first))
      else continue
    groups.get_or_insert((day, @describe(stay, clue)), Candidates {}).arrivals.push(index)
  }

  for _, candidates in groups {
    for (from, to) in @sure_pairs(candidates) {
      if clue is :title and not @has_own_title(from, to) { continue }
      @moved_to[from] = to
      @moved_in.add(to)
    }
  }
}

// Returns nothing unless the departures and arrivals take turns, so that there's just one way to
// pair them. The nearest in time won't do, since the snapshots between them are incomplete: a page
// that one of them lacks may still have been there.
fn Tracker.sure_pairs(self, candidates: Candidates) -> List<(Size, Size)> {
  first_left = candidates.departures.map(from => @stays[from].period.last).min() else return []
  last_came = candidates.arrivals.map(to => @stays[to].period.first).max() else return []
  departures = candidates.departures
    .filter(from => @stays[from].period.last < last_came)
    .sorted_by(from => @stays[from].period.last)
  arrivals = candidates.arrivals
    .filter(to => @stays[to].period.first > first_left)
    .sorted_by(to => @stays[to].period.first)
  if departures.size != arrivals.size { return [] }

  var pairs = List<(Size, Size)>()
  for position, from in departures {
    to = arrivals[position]
    came_on = @stays[to].period.first
    if came_on <= @stays[from].period.last { return [] }
    if departures.get(position + 1) is some(next) and @stays[next].period.last < came_on {
      return []
    }

    pairs.push((from, to))
  }

  pairs
}

// A title that other pages had at the time, such as the site's name, doesn't identify a page.
fn Tracker.has_own_title(self, from: Size, to: Size) -> Bool {
  title = @title(@stays[from].period.edition)
  sharers = @stays_by_title.get(title) else panic("every stay is listed under its title")
  not title.is_empty() and sharers.all(index => {
    period = @stays[index].period
    index == from
      or index == to
      or period.last < @stays[from].period.last
      or period.first > @stays[to].period.first
  })
}

// An address that's filled again is the same page, unless that page moved or another moved in.
fn Tracker.next_stay(self, index: Size) -> Size? {
  if @moved_to.get(index) is some(to) { return to }
  next = try @stays.get(index + 1)
  if next.path == @stays[index].path and not @moved_in.has(index + 1) { index + 1 } else { none }
}

fn Tracker.pages(self) -> List<Page> {
  var continuations = Set<Size>()
  for index in 0..@stays.size {
    if @next_stay(index) is some(next) { continuations.add(next) }
  }

  var pages = List<Page>()
  for start, stay in @stays {
    if continuations.has(start) { continue }
    var stays: List<Stay> = [stay], index = start
    while @next_stay(index) is some(next) {
      stays.push(@stays[next])
      index = next
    }

    pages.push(Page { stays })
  }

  pages.sort_by(page => (page.stays[0].path[..], page.stays[0].period.first))
  pages
}
