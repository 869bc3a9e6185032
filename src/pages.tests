import random
import ./timeline { Day, Timeline }

// Editions 1 and 2 share a title, as do 3, 4 and 5. Editions 6 and 7 have none.
const titles: List<Text> = ["Rent", "Rent", "Gov", "Gov", "Gov", "", ""]

// Each night lists its pages as path=edition, and has a "?" if it's incomplete. Each page of the
// result lists its stays in the same way.
fn followed(nights: [Str]) -> List<Text> {
  (addresses, complete_days) = site_of(nights)
  follow(addresses, titles, complete_days)
    .map(page => page.stays.map(stay => "{stay.path}={stay.period.edition}").join(" "))
}

fn site_of(nights: [Str]) -> (Map<Text, Timeline>, List<Day>) {
  var addresses = Map<Text, Timeline>(), complete_days = List<Day>()
  for day, night in nights {
    if not night.has('?') { complete_days.push(day) }
    for word in night.words() {
      (path, some(digits)) = word.cut('=') else continue
      edition = digits.to_int() else panic("that's a number")
      addresses.get_or_insert(path, Timeline.new()).record(day, edition)
    }
  }

  (addresses, complete_days)
}

test "a page is followed through edits and moves" {
  expect followed(["a=6", "a=7", "b=7", "b=6", "a=6"]) == ["a=6 a=7 b=7 b=6 a=6"]
}

test "a copy isn't a move" {
  expect followed(["a=1", "a=1 b=1", "b=1"]) == ["a=1", "b=1"]
  expect followed(["a=1", "? a=1 b=1", "b=1"]) == ["a=1", "b=1"]
}

test "it takes a complete snapshot to show that the old address is empty" {
  expect followed(["a=1", "? b=1"]) == ["a=1", "b=1"]
  expect followed(["a=1", "? b=1", "a=1 b=1"]) == ["a=1", "b=1"]
  expect followed(["a=1", "? b=1", "b=1"]) == ["a=1 b=1"]
  expect followed(["? a=6", "? b=6", "? c=6", "c=6"]) == ["a=6 b=6 c=6"]
}

test "a page that was withdrawn first didn't move" {
  expect followed(["a=1", "", "b=1"]) == ["a=1", "b=1"]
  expect followed(["a=1", "", "a=3"]) == ["a=1 a=3"]
}

test "an address that a page has left can start another page" {
  expect followed(["a=1", "b=1", "a=3 b=1"]) == ["a=1 b=1", "a=3"]
  expect followed(["a=1 b=3", "b=3", "a=3"]) == ["a=1", "b=3 a=3"]
}

test "identical pages are told apart by their names, or not at all" {
  expect followed(["x/a=6 x/b=6", "y/b=6 y/a=6"]) == ["x/a=6 y/a=6", "x/b=6 y/b=6"]
  expect followed(["a=6 b=6", "c=6"]) == ["a=6", "b=6", "c=6"]
  expect followed(["a=6", "b=6 c=6"]) == ["a=6", "b=6", "c=6"]
}

test "an incomplete snapshot doesn't decide which of several pages moved" {
  id = each(1, 6)
  expect followed(["a={id} b={id}", "? b={id}", "c={id}"]) == ["a={id}", "b={id}", "c={id}"]
  expect followed(["a={id}", "? b={id}", "b={id} c={id}"]) == ["a={id}", "b={id}", "c={id}"]
}

test "a page that's edited as it moves is known by a title of its own" {
  expect followed(["a=1", "b=2"]) == ["a=1 b=2"]
  expect followed(["a=3 c=5", "b=4 c=5"]) == ["a=3", "b=4", "c=5"]
  expect followed(["a=6", "b=7"]) == ["a=6", "b=7"]
}

test "a title isn't a page's own just because incomplete snapshots lack the others" {
  expect followed(["a=3 c=5", "? a=3", "? b=4", "b=4 c=3"]) == ["a=3", "b=4", "c=5 c=3"]
  expect followed(["a=3 c=5", "? a=3", "b=4 c=6"]) == ["a=3", "b=4", "c=5 c=6"]
  expect followed(["a=3 c=6", "? b=4", "b=4 c=5"]) == ["a=3", "b=4", "c=6 c=5"]
}

test "a page doesn't share its title with itself" {
  expect followed(["a=1", "? b=1", "c=2"]) == ["a=1 b=1 c=2"]
  expect followed(["a=1", "? b=2", "c=2"]) == ["a=1 b=2 c=2"]
  expect followed(["a=2", "? a=1", "? b=2", "b=1"]) == ["a=2 a=1 b=2 b=1"]
}

test "titles are found" {
  expect title_of("<head><title> Rent </title>") == "Rent"
  expect title_of(each("", "<title>Rent")) == ""
}

test "a page's title is the one that a browser shows, however it's marked up" {
  decoy = each(
    "",
    "\u{feff}<!DOCTYPE html>",
    "<!-- <title>Old</title> -->",
    "<script>write('<title>Print</title>')</script>",
    "<svg><title>Logo</title></svg>",
  )
  (opening, closing) =
    each(("<title>", "</title>"), ("<TITLE>", "</TITLE>"), (`<title lang="en">`, "</title >"))
  expect title_of("{decoy}{opening} Rent &amp; café {closing}<svg><title>Warning</title></svg>")
    == "Rent &amp; café"
  expect title_of(decoy) == ""
}

test "titles that aren't UTF-8 are told apart" {
  titles_read = List.filled_by(128, i => title_of(concat(["<title>", [u8(128 + i)], "</title>"])))
  expect Set.of(titles_read).size == 128
}

type Address = a | b | c
type Edition = Int where 1 <= it <= 3

test "each page has one address at a time" (nights: List<(Bool, Map<Address, Edition>)>) {
  var addresses = Map<Text, Timeline>(), complete_days = List<Day>()
  for day, (is_complete, site) in nights {
    if is_complete { complete_days.push(day) }
    for address, edition in site {
      addresses.get_or_insert(address.name, Timeline.new()).record(day, edition)
    }
  }

  var stays = List<Stay>()
  for page in follow(addresses, titles, complete_days) {
    stays.extend(page.stays)
    for i in 1..page.stays.size {
      expect page.stays[i - 1].period.last < page.stays[i].period.first
    }
  }

  for path, sightings in addresses {
    periods = stays.filter(stay => stay.path == path).map(stay => stay.period)
    expect periods.sorted_by(period => period.first) == sightings.periods(complete_days)
  }
}

// The rest is a slow model of the rules on moves in NOTES.md. It tries every pair of stays.
data Move { from: Stay, to: Stay }

fn Stay.title(self) -> Str { titles[@period.edition - 1] }

fn Stay.likeness(self, clue: Clue) -> Text {
  match clue {
    :edition_and_name => "{@period.edition} {@path.split('/').last() else ""}"
    :edition => "{@period.edition}"
    :title => @title()
  }
}

fn could_be_move(stays: [Stay], from: Stay, to: Stay, clue: Clue) -> Bool {
  earlier = stays.last_where(stay => stay.path == to.path and stay.period.last < to.period.first)
  (earlier is not some(stay) or stay.period.gone_by is not none)
    and from.period.gone_by is some(day)
    and from.period.last < to.period.first <= day
    and from.likeness(clue) == to.likeness(clue)
}

// Returns each way in which all of `leaving` could have moved to all of `coming`.
fn pairings(possible: [Move], leaving: [Stay], coming: [Stay]) -> List<List<Move>> {
  from = leaving.first() else return if coming.is_empty() { [[]] } else { [] }
  possible.filter(move => move.from == from and coming.has(move.to)).flat_map(move => {
    pairings(possible, leaving[1..], coming.filter(to => to != move.to)).map(rest => rest + [move])
  })
}

// Between this day and the stay's sightings, something shows that it wasn't there: a complete
// snapshot, another edition at its address, or the same page at the other end of a move.
fn Stay.is_ruled_out(
  self,
  day: Day,
  stays: [Stay],
  complete_days: [Day],
  moves: Set<Move>,
) -> Bool {
  rivals = stays.filter(other => {
    other.path == @path
      or moves.has(Move { from: self, to: other })
      or moves.has(Move { from: other, to: self })
  })

  evidence = complete_days + rivals.flat_map(other => [other.period.first, other.period.last])
  evidence.any(seen => day <= seen < @period.first or @period.last < seen <= day)
}

fn is_title_shared(stays: [Stay], complete_days: [Day], moves: Set<Move>, move: Move) -> Bool {
  for day in move.from.period.last..=move.to.period.first {
    for stay in stays {
      if stay == move.from or stay == move.to or stay.title() != move.from.title() { continue }
      if not stay.is_ruled_out(day, stays, complete_days, moves) { return true }
    }
  }

  false
}

fn model_moves(stays: [Stay], complete_days: [Day]) -> Set<Move> {
  var moves = Set<Move>()
  for clue in [Clue.edition_and_name, :edition, :title] {
    surer_moves = copy moves
    possible = stays.flat_map(from => stays.map(to => Move { from, to })).filter(move => {
      could_be_move(stays, move.from, move.to, clue)
        and moves.all(known => known.from != move.from and known.to != move.to)
    })

    for _, rivals in possible.group_by(move => (move.from.period.gone_by, move.to.likeness(clue))) {
      leaving = Set.of(rivals.map(move => move.from)).keys()
      [only] = pairings(rivals, leaving, Set.of(rivals.map(move => move.to)).keys()) else continue
      for move in only {
        if clue is :title
            and (move.to.title() == ""
              or is_title_shared(stays, complete_days, surer_moves, move)) {
          continue
        }

        moves.add(move)
      }
    }
  }

  moves
}

// The sites are sparse, so that addresses are often left empty.
fn random_nights(edit rng: random.Rng) -> List<Text> {
  editions = List.filled_by(1 + rng.below(3), _ => 1 + rng.below(titles.size))
  List.filled_by(2 + rng.below(5), _ => {
    var night: Text = if rng.below(2) == 0 { "?" } else { "" }
    for path in ["x/a", "y/a", "x/b", "c"] {
      if rng.below(3) == 0 { night.add(" {path}={editions[rng.below(editions.size)]}") }
    }

    night
  })
}

test "the moves are the model's, and otherwise a page keeps its address" {
  var rng = random.new(1), move_count = 0
  for _ in 0..5000 {
    nights = random_nights(edit rng)
    (addresses, complete_days) = site_of(nights.map(night => night[..]))
    var stays = List<Stay>(), links = Set<Move>()
    for path, sightings in addresses {
      for period in sightings.periods(complete_days) { stays.push(Stay { path, period }) }
    }

    for page in follow(addresses, titles, complete_days) {
      for i in 1..page.stays.size {
        links.add(Move { from: page.stays[i - 1], to: page.stays[i] })
      }
    }

    moves = model_moves(stays, complete_days)
    var expected = copy moves
    for i in 1..stays.size {
      (from, to) = (stays[i - 1], stays[i])
      if from.path == to.path and moves.all(move => move.from != from and move.to != to) {
        expected.add(Move { from, to })
      }
    }

    expect (nights, links) == (nights, expected)
    move_count += moves.size
  }

  expect move_count > 1000
}
