// A slow model of the rules on moves in NOTES.md. It tries every pair of stays. The examples of
// those rules are in pages.tests.
import random
import ./pages { Site, sample_titles, site_of }

data Move { from: Stay, to: Stay }

fn Stay.title(self) -> Str { sample_titles[@period.edition - 1] }

fn Stay.likeness(self, clue: Clue) -> Text {
  match clue {
    :edition_and_name => "{@period.edition} {@path.split('/').last() else ""}"
    :edition => "{@period.edition}"
    :title => @title()
  }
}

fn Site.days_for(self, path: Str) -> List<Day> {
  @complete_days.filter(day => @failures.get(path)?.has(day) != true)
}

fn Site.stays(self) -> List<Stay> {
  var stays = List<Stay>()
  for path, sightings in @addresses {
    for period in sightings.periods(@days_for(path)) {
      absent_on = @days_for(path).filter(day => day < period.first).max()
      redirect = if period.gone_by is some(day) { @redirects.place_on(path, day) } else { none }
      (first_complete, last_complete) = (period.edition, period.edition)
      stays.push(Stay { path, period, absent_on, redirect, first_complete, last_complete })
    }
  }

  stays.map(stay => Stay {
    ..stay,
    first_complete: stay.witness(:arrival, stays, self).period.edition,
    last_complete: stay.witness(:departure, stays, self).period.edition,
  })
}

// Goes away from a move, a stay at a time, to one that was seen on a complete night.
fn Stay.witness(self, side: Side, stays: [Stay], site: Site) -> Stay {
  days = site.days_for(@path)
  here = stays.filter(stay => stay.path == @path)
  at = here.find(self) else panic("it's one of them")
  onward: List<Stay> = if side is :arrival { here[at..] } else { here[..at + 1].reversed() }
  for stay in onward {
    if side is :departure and stay != self and stay.period.gone_by is not none { break }
    if days.any(day => stay.period.first <= day <= stay.period.last) { return stay }
    if side is :arrival and stay.period.gone_by is not none { break }
  }

  self
}

// Returns the two stays whose editions are compared.
fn Move.judged_by(self, basis: Basis, stays: [Stay], site: Site) -> Move {
  if basis is :nearest { return self }
  Move { from: @from.witness(:departure, stays, site), to: @to.witness(:arrival, stays, site) }
}

fn Move.is_alike(self, clue: Clue) -> Bool { @from.likeness(clue) == @to.likeness(clue) }

fn could_be_move(stays: [Stay], site: Site, from: Stay, to: Stay) -> Bool {
  gone_by = from.period.gone_by else return false
  deadline = site.days_for(to.path).filter(day => day >= gone_by).min()
  earlier = stays.last_where(stay => stay.path == to.path and stay.period.last < to.period.first)
  (earlier is not some(stay) or stay.period.gone_by is not none)
    and from.period.last < to.period.first
    and (deadline is not some(day) or to.period.first <= day)
}

// Returns the possible moves that share a stay with this one, directly or through others.
fn rivals_of(move: Move, possible: [Move]) -> List<Move> {
  var rivals: List<Move> = [move]
  loop {
    wider =
      possible.filter(other => rivals.any(each => each.from == other.from or each.to == other.to))
    if wider.size == rivals.size { return wider }
    rivals = wider
  }
}

// Returns each way in which all of `leaving` could have moved to all of `coming`.
fn pairings(possible: [Move], leaving: [Stay], coming: [Stay]) -> List<List<Move>> {
  from = leaving.first() else return if coming.is_empty() { [[]] } else { [] }
  possible.filter(move => move.from == from and coming.has(move.to)).flat_map(move => {
    pairings(possible, leaving[1..], coming.filter(to => to != move.to)).map(rest => rest + [move])
  })
}

// Between this day and the stay's sightings, something shows that it wasn't there: a complete
// snapshot, another edition at its address, or the same page at the other end of a move.
fn Stay.is_ruled_out(self, day: Day, stays: [Stay], site: Site, moves: Set<Move>) -> Bool {
  rivals = stays.filter(other => {
    other.path == @path
      or moves.has(Move { from: self, to: other })
      or moves.has(Move { from: other, to: self })
  })

  evidence =
    site.days_for(@path) + rivals.flat_map(other => [other.period.first, other.period.last])
  evidence.any(seen => day <= seen < @period.first or @period.last < seen <= day)
}

fn Stay.is_between(self, first: Stay, last: Stay) -> Bool {
  @path == first.path and first.period.first <= @period.first <= last.period.first
}

fn is_title_shared(stays: [Stay], site: Site, moves: Set<Move>, move: Move, basis: Basis) -> Bool {
  judged = move.judged_by(basis, stays, site)
  if judged.to.title() == "" { return true }
  for day in judged.from.period.last..=judged.to.period.first {
    for stay in stays.filter(other => other.title() == judged.from.title()) {
      if stay.is_between(judged.from, move.from) or stay.is_between(move.to, judged.to) { continue }
      if not stay.is_ruled_out(day, stays, site, moves) { return true }
    }
  }

  false
}

fn model_redirected_moves(stays: [Stay], site: Site, known: Set<Move>, basis: Basis) -> List<Move> {
  possible = stays.filter_map(from => {
    to = try stays.first_where(stay => {
      from.redirect == Place.destination(stay.path) and could_be_move(stays, site, from, stay)
    })

    if known.any(move => move.from == from or move.to == to) { none } else { Move { from, to } }
  })

  possible.filter(move => {
    rivals = possible.filter(other => other.to == move.to and other != move)
    rivals.is_empty() or Clue.all.any(clue => {
      move.judged_by(basis, stays, site).is_alike(clue)
        and not rivals.any(other => other.judged_by(basis, stays, site).is_alike(clue))
        and not (clue is :title and is_title_shared(stays, site, known, move, basis))
    })
  })
}

fn Move.is_stopover(self, site: Site) -> Bool {
  @from.redirect is some(:destination(_))
    and @from.period.gone_by is some(night)
    and @to.period.first < night
    and site.redirects.place_on(@to.path, night) == site.redirects.place_on(@from.path, night)
}

fn model_like_moves(
  allowed: [Move],
  stays: [Stay],
  site: Site,
  known: Set<Move>,
  clue: Clue,
  basis: Basis,
) -> List<Move> {
  possible = allowed.filter(move => {
    move.judged_by(basis, stays, site).is_alike(clue)
      and known.all(other => other.from != move.from and other.to != move.to)
  })

  possible.filter(move => {
    rivals = rivals_of(move, possible)
    leaving = Set.of(rivals.map(rival => rival.from)).keys()
    pairings(rivals, leaving, Set.of(rivals.map(rival => rival.to)).keys()) is [only]
      and only.has(move)
      and leaving.all(
        from => from.redirect is none or from.period.gone_by == move.from.period.gone_by
      )
      and not (clue is :title and is_title_shared(stays, site, known, move, basis))
  })
}

fn model_moves(stays: [Stay], site: Site) -> Set<Move> {
  timely = stays
    .flat_map(from => stays.map(to => Move { from, to }))
    .filter(move => could_be_move(stays, site, move.from, move.to))
  direct = timely.filter(move => move.from.redirect is none)
  stopovers = timely.filter(move => move.is_stopover(site))
  clues = [Clue.edition_and_name, :edition, :title]
  var moves = Set<Move>()
  for clue in clues {
    moves.extend(model_redirected_moves(stays, site, moves, :nearest))
    moves.extend(model_like_moves(direct, stays, site, moves, clue, :nearest))
  }

  for basis in [Basis.nearest, :complete_nights] {
    for clue in clues {
      moves.extend(model_like_moves(stopovers, stays, site, moves, clue, basis))
    }

    moves.extend(model_redirected_moves(stays, site, moves, basis))
  }

  for clue in clues {
    moves.extend(model_redirected_moves(stays, site, moves, :complete_nights))
    moves.extend(model_like_moves(direct, stays, site, moves, clue, :complete_nights))
  }

  moves
}

// The sites are sparse, so that addresses are often left empty.
fn random_nights(edit rng: random.Rng, has_redirects: Bool, has_doubts: Bool) -> List<Text> {
  paths = ["x/a", "y/a", "x/b", "c"]
  editions = List.filled_by(1 + rng.below(3), _ => 1 + rng.below(sample_titles.size))
  List.filled_by(2 + rng.below(5), _ => {
    var night: Text = if rng.below(2) == 0 { "?" } else { "" }
    for path in paths {
      if rng.below(3) == 0 {
        night.add(" {path}={editions[rng.below(editions.size)]}")
      } else if has_doubts and rng.below(2) == 0 {
        night.add(" {path}!")
      } else if has_redirects and rng.below(2) == 0 {
        night.add(" {path}>{paths[rng.below(2)]}")
      }
    }

    night
  })
}

test "the moves are the model's, and otherwise a page keeps its address" {
  (has_redirects, has_doubts) = (each(false, true), each(false, true))
  var rng = random.new(1), move_count = 0, cut_off_count = 0, stopover_count = 0
  for _ in 0..5000 {
    nights = random_nights(edit rng, has_redirects, has_doubts)
    site = site_of(nights.map(night => night[..]))
    stays = site.stays()
    var links = Set<Move>()
    for page in site.pages() {
      for i in 1..page.stays.size {
        links.add(Move { from: page.stays[i - 1], to: page.stays[i] })
      }
    }

    moves = model_moves(stays, site)
    var expected = copy moves
    for i in 1..stays.size {
      (from, to) = (stays[i - 1], stays[i])
      if from.path == to.path and moves.all(move => move.from != from and move.to != to) {
        expected.add(Move { from, to })
      }
    }

    expect (nights, links) == (nights, expected)
    move_count += moves.size
    cut_off_count += moves.count(move => move.from.redirect is none and not move.is_alike(:title))
    stopover_count += moves.count(
      move => move.is_stopover(site) and move.from.redirect != Place.destination(move.to.path)
    )
  }

  expect move_count > 1000 and cut_off_count > 20
  expect stopover_count > 20 or not has_redirects
}
