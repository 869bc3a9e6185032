import random
import ./timeline { Day, Timeline }

// Editions 1 and 2 share a title, as do 3, 4 and 5. Editions 6 and 7 have none.
const titles: List<Text> = ["Rent", "Rent", "Gov", "Gov", "Gov", "", ""]

// Each night lists its pages as path=edition, its redirects as path>destination and the addresses
// that it leaves in doubt as path!, and has a "?" if it's incomplete. Each page of the result lists
// its stays in the same way.
fn followed(nights: [Str]) -> List<Text> {
  site_of(nights)
    .pages()
    .map(page => page.stays.map(stay => "{stay.path}={stay.period.edition}").join(" "))
}

data Site {
  addresses: Map<Text, Timeline> = Map(),
  redirects: Redirects = Redirects.new(),
  complete_days: List<Day> = [],
  failures: Map<Text, Set<Day>> = Map(),
}

fn Site.pages(self) -> List<Page> {
  follow(@addresses, @redirects, titles, Coverage.new(@complete_days, @failures))
}

fn site_of(nights: [Str]) -> Site {
  var site = Site {}
  for day, night in nights {
    if not night.has('?') { site.complete_days.push(day) }
    for word in night.words() {
      if word.strip_suffix("!") is some(failed) {
        site.failures.get_or_insert(failed, Set()).add(day)
      }

      if word.cut('>') is (from, some(to)) {
        site.redirects.record(from, day, if to == "" { :nowhere(to) } else { :destination(to) })
      }

      (path, some(digits)) = word.cut('=') else continue
      edition = digits.to_int() else panic("that's a number")
      site.addresses.get_or_insert(path, Timeline.new()).record(day, edition)
    }
  }

  site
}

test "a page is followed through edits and moves" {
  expect followed(["a=6", "a=7", "b=7", "b=6", "a=6"]) == ["a=6 a=7 b=7 b=6 a=6"]
}

test "a copy isn't a move" {
  expect followed(["a=1", "a=1 b=1", "b=1"]) == ["a=1", "b=1"]
  expect followed(["a=1", "? a=1 b=1", "b=1"]) == ["a=1", "b=1"]
}

test "it takes a complete snapshot to show that the old address is empty" {
  expect followed(["a=1", "? b=1"]) == ["a=1", "b=1"]
  expect followed(["a=1", "? b=1", "a=1 b=1"]) == ["a=1", "b=1"]
  expect followed(["a=1", "? b=1", "b=1"]) == ["a=1 b=1"]
  expect followed(["? a=6", "? b=6", "? c=6", "c=6"]) == ["a=6 b=6 c=6"]
}

test "a page that was withdrawn first didn't move" {
  expect followed(["a=1", "", "b=1"]) == ["a=1", "b=1"]
  expect followed(["a=1", "", "a=3"]) == ["a=1 a=3"]
}

test "an address that a page has left can start another page" {
  expect followed(["a=1", "b=1", "a=3 b=1"]) == ["a=1 b=1", "a=3"]
  expect followed(["a=1 b=3", "b=3", "a=3"]) == ["a=1", "b=3 a=3"]
}

test "identical pages are told apart by their names, or not at all" {
  expect followed(["x/a=6 x/b=6", "y/b=6 y/a=6"]) == ["x/a=6 y/a=6", "x/b=6 y/b=6"]
  expect followed(["a=6 b=6", "c=6"]) == ["a=6", "b=6", "c=6"]
  expect followed(["a=6", "b=6 c=6"]) == ["a=6", "b=6", "c=6"]
}

test "an incomplete snapshot doesn't decide which of several pages moved" {
  id = each(1, 6)
  expect followed(["a={id} b={id}", "? b={id}", "c={id}"]) == ["a={id}", "b={id}", "c={id}"]
  expect followed(["a={id}", "? b={id}", "b={id} c={id}"]) == ["a={id}", "b={id}", "c={id}"]
}

test "a page that's edited as it moves is known by a title of its own" {
  expect followed(["a=1", "b=2"]) == ["a=1 b=2"]
  expect followed(["a=3 c=5", "b=4 c=5"]) == ["a=3", "b=4", "c=5"]
  expect followed(["a=6", "b=7"]) == ["a=6", "b=7"]
}

test "a title isn't a page's own just because incomplete snapshots lack the others" {
  expect followed(["a=3 c=5", "? a=3", "? b=4", "b=4 c=3"]) == ["a=3", "b=4", "c=5 c=3"]
  expect followed(["a=3 c=5", "? a=3", "b=4 c=6"]) == ["a=3", "b=4", "c=5 c=6"]
  expect followed(["a=3 c=6", "? b=4", "b=4 c=5"]) == ["a=3", "b=4", "c=6 c=5"]
}

test "a page doesn't share its title with itself" {
  expect followed(["a=1", "? b=1", "c=2"]) == ["a=1 b=1 c=2"]
  expect followed(["a=1", "? b=2", "c=2"]) == ["a=1 b=2 c=2"]
  expect followed(["a=2", "? a=1", "? b=2", "b=1"]) == ["a=2 a=1 b=2 b=1"]
}

test "a page that leaves a redirect has moved there, ahead of any like page" {
  expect followed(["a=1", "a>b b=6"]) == ["a=1 b=6"]
  expect followed(["a=1 c=6", "a>b b=6 d=1"]) == ["a=1 b=6", "c=6", "d=1"]
  expect followed(["a=6 b=6", "a>d c=6 d=6"]) == ["a=6 d=6", "b=6 c=6"]
}

test "a redirect is no move unless its timing fits, and allows no other" {
  expect followed(["a=1 b=6", "a>{each("b", "lost", "")} b=6 c=1"]) == ["a=1", "b=6", "c=1"]
  expect followed(["a=1", each("", "a>b"), "a>b b=1"]) == ["a=1", "b=1"]
}

test "a redirect counts only on the night that first shows its address empty" {
  expect followed(["a=1", "? a>b b=6", "b=6 c=1", "a>b b=6 c=1"]) == ["a=1 c=1", "b=6"]
}

test "of several pages that redirect to a new one, the usual clues choose" {
  expect followed(["x/a=6 b=6", "x/a>y/a b>y/a y/a=6"]) == ["b=6", "x/a=6 y/a=6"]
  expect followed(["a=1 b=2", "a>c b>c c=2"]) == ["a=1", "b=2 c=2"]
  expect followed(["a=1 b=6", "a>c b>c c=2"]) == ["a=1 c=2", "b=6"]
  expect followed(["z=1 b=6", "? a=1", "a>c b>c c=2"]) == ["b=6", "z=1 a=1 c=2"]
  expect followed(["a=3 b=6 d=5", "a>c b>c c=4 d=5"]) == ["a=3", "b=6", "c=4", "d=5"]
  expect followed(["x/a=1 b=6", "x/a>y/a b>y/a y/a=7"]) == ["b=6", "x/a=1", "y/a=7"]
  expect followed(["a=1 b=3 d=6", "a>c b>c c=6"]) == ["a=1", "b=3", "d=6 c=6"]
}

test "a page may arrive late at an address that was in doubt" {
  left = each("b!", "a>b b!")
  expect followed(["a=1", left, "b!", "?", each("b=1", "? b=1")]) == ["a=1 b=1"]
  expect followed(["a=1", left, "", "b=1"]) == ["a=1", "b=1"]
  expect followed(["a=1", "", "b!", "b=1"]) == ["a=1", "b=1"]
}

test "an old address that's in doubt shows no move until it's found empty" {
  expect followed(["a=1", "a! b=1"]) == ["a=1", "b=1"]
  expect followed(["a=1", "a! b=1", "a=1 b=1"]) == ["a=1", "b=1"]
  expect followed(["a=1", "a! b=1", "b=1"]) == ["a=1 b=1"]
  expect followed(["a=1", "a! b=6", "a!", "a>b b=7"]) == ["a=1 b=6 b=7"]
}

test "being in doubt rules out neither a rival nor a page with the same title" {
  expect followed(["a=6 b=6", "b! c=6", "c=6"]) == ["a=6", "b=6", "c=6"]
  expect followed(["a=6", "b! c=6", "b=6 c=6"]) == ["a=6", "b=6", "c=6"]
  expect followed(["a=3 c=6", "b=4 c!", "b=4 c=5"]) == ["a=3", "b=4", "c=6 c=5"]
}

test "rivals are paired if doubt leaves just one way" {
  expect followed(["a=6 b=6", "b! c=6", "c=6 d=6"]) == ["a=6 c=6", "b=6 d=6"]
}

test "pages that are left over are matched by their editions on complete nights" {
  expect followed(["a=6", "? a=7", "? b=3", "b=6"]) == ["a=6 a=7 b=3 b=6"]
  expect followed(["? a=6", "? b=7", "b=6"]) == ["a=6 b=7 b=6"]
  expect followed(["a=6", "? a=7", "b=6 c=7"]) == ["a=6 a=7 c=7", "b=6"]
  expect followed(["a=6 b=6", "? a=7 b=3", "c=6"]) == ["a=6 a=7", "b=6 b=3", "c=6"]
  expect followed(["x/a=6", "x/a=7 x/index.html!", "b=6"]) == ["x/a=6 x/a=7 b=6"]
}

test "an edition beyond another complete night doesn't count" {
  expect followed(["a=6", each("", "a=7"), "? a=7", "b=6"]) == ["a=6 a=7", "b=6"]
  expect followed(["a=6", "? b=7", each("", "b=7"), "b=6"]) == ["a=6", "b=7 b=6"]
}

test "cut-off copies don't make a shared title a page's own" {
  expect followed(["a=3 c=5", "? a=6 c=7", "? b=1 c=7", "b=4 c=5"])
    == ["a=3 a=6", "b=1 b=4", "c=5 c=7 c=5"]
}

test "a page can stop only where the same night redirects to the same destination" {
  expect followed(["a=1", "? b={each(1, 2)}", "a>c b>c c=6"]).size == 1
  expect followed(["a=6", "? a=7", "? b=6", "a>c b>c c=6"]) == ["a=6 a=7 b=6 c=6"]
  expect followed(["a=1", "? b=6", "a>c b>c c=7"]) == ["a=1", "b=6", "c=7"]
  last = each("a>c", "a>c b>d", "a> b>")
  expect followed(["a=1", "? b=1", last, "a>c b>c"]) == ["a=1", "b=1"]
}

test "no page stops where a like one could have, even if their redirects came on other nights" {
  first = each("a>d b>d c>d", "a>d b! c>d")
  expect followed(["a=6 b=6", "? c=6", first, "a>d b>d c>d"]) == ["a=6", "b=6", "c=6"]
}

// Each way in which three crawls that died can miss a page, or see it as one of these editions, as
// it goes along these addresses.
fn dead_crawls(route: [Str], editions: [Int]) -> List<Text> {
  var nights = List<Text>(), at = 0
  for _ in 0..3 {
    at = each(at..route.size)
    nights.push(if each(false, true) { "? {route[at]}={each(editions)}" } else { "?" })
  }

  nights
}

fn followed_across(first: Str, between: [Text], last: Str) -> List<Text> {
  followed([first] + between.map(night => night[..]) + [last])
}

test "no cut-off copies at either end of a move make two pages of one" {
  last = "c={each(1, 2)} {each("", "a>c", "a>c z>c")}"
  expect followed_across("a=1 z=6", dead_crawls(["a", "c"], [1, 2, 3, 7]), last)[1..] == ["z=6"]
}

test "no stops on the way to a redirect's destination make two pages of one" {
  last = "a>c b>c d>c {each("c=7", "c=1 z>c")}"
  expect followed_across("a=1 z=6", dead_crawls(["a", "b", "d", "c"], [1]), last)[1..] == ["z=6"]
}

type Address = a | b | c
type Edition = Int where 1 <= it <= 3

test "each page has one address at a time" (nights: List<(Bool, Map<Address, Edition>)>) {
  var addresses = Map<Text, Timeline>(), complete_days = List<Day>()
  for day, (is_complete, site) in nights {
    if is_complete { complete_days.push(day) }
    for address, edition in site {
      addresses.get_or_insert(address.name, Timeline.new()).record(day, edition)
    }
  }

  var stays = List<Stay>()
  for page in follow(addresses, Redirects.new(), titles, Coverage.new(complete_days, Map())) {
    stays.extend(page.stays)
    for i in 1..page.stays.size {
      expect page.stays[i - 1].period.last < page.stays[i].period.first
    }
  }

  for path, sightings in addresses {
    periods = stays.filter(stay => stay.path == path).map(stay => stay.period)
    expect periods.sorted_by(period => period.first) == sightings.periods(complete_days)
  }
}

// The rest is a slow model of the rules on moves in NOTES.md. It tries every pair of stays.
data Move { from: Stay, to: Stay }

fn Stay.title(self) -> Str { titles[@period.edition - 1] }

fn Stay.likeness(self, clue: Clue) -> Text {
  match clue {
    :edition_and_name => "{@period.edition} {@path.split('/').last() else ""}"
    :edition => "{@period.edition}"
    :title => @title()
  }
}

fn Site.days_for(self, path: Str) -> List<Day> {
  @complete_days.filter(day => @failures.get(path)?.has(day) != true)
}

fn Site.stays(self) -> List<Stay> {
  var stays = List<Stay>()
  for path, sightings in @addresses {
    for period in sightings.periods(@days_for(path)) {
      absent_on = @days_for(path).filter(day => day < period.first).max()
      redirect = if period.gone_by is some(day) { @redirects.place_on(path, day) } else { none }
      (first_complete, last_complete) = (period.edition, period.edition)
      stays.push(Stay { path, period, absent_on, redirect, first_complete, last_complete })
    }
  }

  stays.map(stay => Stay {
    ..stay,
    first_complete: stay.witness(:arrival, stays, self).period.edition,
    last_complete: stay.witness(:departure, stays, self).period.edition,
  })
}

// Goes away from a move, a stay at a time, to one that was seen on a complete night.
fn Stay.witness(self, side: Side, stays: [Stay], site: Site) -> Stay {
  days = site.days_for(@path)
  here = stays.filter(stay => stay.path == @path)
  at = here.find(self) else panic("it's one of them")
  onward: List<Stay> = if side is :arrival { here[at..] } else { here[..at + 1].reversed() }
  for stay in onward {
    if side is :departure and stay != self and stay.period.gone_by is not none { break }
    if days.any(day => stay.period.first <= day <= stay.period.last) { return stay }
    if side is :arrival and stay.period.gone_by is not none { break }
  }

  self
}

// Returns the two stays whose editions are compared.
fn Move.judged_by(self, basis: Basis, stays: [Stay], site: Site) -> Move {
  if basis is :nearest { return self }
  Move { from: @from.witness(:departure, stays, site), to: @to.witness(:arrival, stays, site) }
}

fn Move.is_alike(self, clue: Clue) -> Bool { @from.likeness(clue) == @to.likeness(clue) }

fn could_be_move(stays: [Stay], site: Site, from: Stay, to: Stay) -> Bool {
  gone_by = from.period.gone_by else return false
  deadline = site.days_for(to.path).filter(day => day >= gone_by).min()
  earlier = stays.last_where(stay => stay.path == to.path and stay.period.last < to.period.first)
  (earlier is not some(stay) or stay.period.gone_by is not none)
    and from.period.last < to.period.first
    and (deadline is not some(day) or to.period.first <= day)
}

// Returns the possible moves that share a stay with this one, directly or through others.
fn rivals_of(move: Move, possible: [Move]) -> List<Move> {
  var rivals: List<Move> = [move]
  loop {
    wider =
      possible.filter(other => rivals.any(each => each.from == other.from or each.to == other.to))
    if wider.size == rivals.size { return wider }
    rivals = wider
  }
}

// Returns each way in which all of `leaving` could have moved to all of `coming`.
fn pairings(possible: [Move], leaving: [Stay], coming: [Stay]) -> List<List<Move>> {
  from = leaving.first() else return if coming.is_empty() { [[]] } else { [] }
  possible.filter(move => move.from == from and coming.has(move.to)).flat_map(move => {
    pairings(possible, leaving[1..], coming.filter(to => to != move.to)).map(rest => rest + [move])
  })
}

// Between this day and the stay's sightings, something shows that it wasn't there: a complete
// snapshot, another edition at its address, or the same page at the other end of a move.
fn Stay.is_ruled_out(self, day: Day, stays: [Stay], site: Site, moves: Set<Move>) -> Bool {
  rivals = stays.filter(other => {
    other.path == @path
      or moves.has(Move { from: self, to: other })
      or moves.has(Move { from: other, to: self })
  })

  evidence =
    site.days_for(@path) + rivals.flat_map(other => [other.period.first, other.period.last])
  evidence.any(seen => day <= seen < @period.first or @period.last < seen <= day)
}

fn Stay.is_between(self, first: Stay, last: Stay) -> Bool {
  @path == first.path and first.period.first <= @period.first <= last.period.first
}

fn is_title_shared(stays: [Stay], site: Site, moves: Set<Move>, move: Move, basis: Basis) -> Bool {
  judged = move.judged_by(basis, stays, site)
  if judged.to.title() == "" { return true }
  for day in judged.from.period.last..=judged.to.period.first {
    for stay in stays.filter(other => other.title() == judged.from.title()) {
      if stay.is_between(judged.from, move.from) or stay.is_between(move.to, judged.to) { continue }
      if not stay.is_ruled_out(day, stays, site, moves) { return true }
    }
  }

  false
}

fn model_redirected_moves(stays: [Stay], site: Site, known: Set<Move>, basis: Basis) -> List<Move> {
  possible = stays.filter_map(from => {
    to = try stays.first_where(stay => {
      from.redirect == Place.destination(stay.path) and could_be_move(stays, site, from, stay)
    })

    if known.any(move => move.from == from or move.to == to) { none } else { Move { from, to } }
  })

  possible.filter(move => {
    rivals = possible.filter(other => other.to == move.to and other != move)
    rivals.is_empty() or Clue.all.any(clue => {
      move.judged_by(basis, stays, site).is_alike(clue)
        and not rivals.any(other => other.judged_by(basis, stays, site).is_alike(clue))
        and not (clue is :title and is_title_shared(stays, site, known, move, basis))
    })
  })
}

fn Move.is_stopover(self, site: Site) -> Bool {
  @from.redirect is some(:destination(_))
    and @from.period.gone_by is some(night)
    and @to.period.first < night
    and site.redirects.place_on(@to.path, night) == site.redirects.place_on(@from.path, night)
}

fn model_like_moves(
  allowed: [Move],
  stays: [Stay],
  site: Site,
  known: Set<Move>,
  clue: Clue,
  basis: Basis,
) -> List<Move> {
  possible = allowed.filter(move => {
    move.judged_by(basis, stays, site).is_alike(clue)
      and known.all(other => other.from != move.from and other.to != move.to)
  })

  possible.filter(move => {
    rivals = rivals_of(move, possible)
    leaving = Set.of(rivals.map(rival => rival.from)).keys()
    pairings(rivals, leaving, Set.of(rivals.map(rival => rival.to)).keys()) is [only]
      and only.has(move)
      and leaving.all(
        from => from.redirect is none or from.period.gone_by == move.from.period.gone_by
      )
      and not (clue is :title and is_title_shared(stays, site, known, move, basis))
  })
}

fn model_moves(stays: [Stay], site: Site) -> Set<Move> {
  timely = stays
    .flat_map(from => stays.map(to => Move { from, to }))
    .filter(move => could_be_move(stays, site, move.from, move.to))
  direct = timely.filter(move => move.from.redirect is none)
  stopovers = timely.filter(move => move.is_stopover(site))
  clues = [Clue.edition_and_name, :edition, :title]
  var moves = Set<Move>()
  for clue in clues {
    moves.extend(model_redirected_moves(stays, site, moves, :nearest))
    moves.extend(model_like_moves(direct, stays, site, moves, clue, :nearest))
  }

  for basis in [Basis.nearest, :complete_nights] {
    for clue in clues {
      moves.extend(model_like_moves(stopovers, stays, site, moves, clue, basis))
    }

    moves.extend(model_redirected_moves(stays, site, moves, basis))
  }

  for clue in clues {
    moves.extend(model_redirected_moves(stays, site, moves, :complete_nights))
    moves.extend(model_like_moves(direct, stays, site, moves, clue, :complete_nights))
  }

  moves
}

// The sites are sparse, so that addresses are often left empty.
fn random_nights(edit rng: random.Rng, has_redirects: Bool, has_doubts: Bool) -> List<Text> {
  paths = ["x/a", "y/a", "x/b", "c"]
  editions = List.filled_by(1 + rng.below(3), _ => 1 + rng.below(titles.size))
  List.filled_by(2 + rng.below(5), _ => {
    var night: Text = if rng.below(2) == 0 { "?" } else { "" }
    for path in paths {
      if rng.below(3) == 0 {
        night.add(" {path}={editions[rng.below(editions.size)]}")
      } else if has_doubts and rng.below(2) == 0 {
        night.add(" {path}!")
      } else if has_redirects and rng.below(2) == 0 {
        night.add(" {path}>{paths[rng.below(2)]}")
      }
    }

    night
  })
}

test "the moves are the model's, and otherwise a page keeps its address" {
  (has_redirects, has_doubts) = (each(false, true), each(false, true))
  var rng = random.new(1), move_count = 0, cut_off_count = 0, stopover_count = 0
  for _ in 0..5000 {
    nights = random_nights(edit rng, has_redirects, has_doubts)
    site = site_of(nights.map(night => night[..]))
    stays = site.stays()
    var links = Set<Move>()
    for page in site.pages() {
      for i in 1..page.stays.size {
        links.add(Move { from: page.stays[i - 1], to: page.stays[i] })
      }
    }

    moves = model_moves(stays, site)
    var expected = copy moves
    for i in 1..stays.size {
      (from, to) = (stays[i - 1], stays[i])
      if from.path == to.path and moves.all(move => move.from != from and move.to != to) {
        expected.add(Move { from, to })
      }
    }

    expect (nights, links) == (nights, expected)
    move_count += moves.size
    cut_off_count += moves.count(move => move.from.redirect is none and not move.is_alike(:title))
    stopover_count += moves.count(
      move => move.is_stopover(site) and move.from.redirect != Place.destination(move.to.path)
    )
  }

  expect move_count > 1000 and cut_off_count > 20
  expect stopover_count > 20 or not has_redirects
}
