import ./timeline { Day, Timeline }

// Editions 1 and 2 share a title, as do 3, 4 and 5. Editions 6 and 7 have none.
pub const sample_titles: List<Text> = ["Rent", "Rent", "Gov", "Gov", "Gov", "", ""]

// Each night lists its pages as path=edition, its redirects as path>destination and the addresses
// that it leaves in doubt as path!, and has a "?" if it's incomplete. Each page of the result lists
// its stays in the same way.
fn followed(nights: [Str]) -> List<Text> {
  site_of(nights)
    .pages()
    .map(page => page.stays.map(stay => "{stay.path}={stay.period.edition}").join(" "))
}

pub data Site {
  addresses: Map<Text, Timeline> = Map(),
  redirects: Redirects = Redirects.new(),
  complete_days: List<Day> = [],
  failures: Map<Text, Set<Day>> = Map(),
}

pub fn Site.pages(self) -> List<Page> {
  follow(@addresses, @redirects, sample_titles, Coverage.new(@complete_days, @failures))
}

pub fn site_of(nights: [Str]) -> Site {
  var site = Site {}
  for day, night in nights {
    if not night.has('?') { site.complete_days.push(day) }
    for word in night.words() {
      if word.strip_suffix("!") is some(failed) {
        site.failures.get_or_insert(failed, Set()).add(day)
      }

      if word.cut('>') is (from, some(to)) {
        site.redirects.record(from, day, if to == "" { :nowhere(to) } else { :destination(to) })
      }

      (path, some(digits)) = word.cut('=') else continue
      edition = digits.to_int() else panic("that's a number")
      site.addresses.get_or_insert(path, Timeline.new()).record(day, edition)
    }
  }

  site
}

test "a page is followed through edits and moves" {
  expect followed(["a=6", "a=7", "b=7", "b=6", "a=6"]) == ["a=6 a=7 b=7 b=6 a=6"]
}

test "a copy isn't a move" {
  expect followed(["a=1", "a=1 b=1", "b=1"]) == ["a=1", "b=1"]
  expect followed(["a=1", "? a=1 b=1", "b=1"]) == ["a=1", "b=1"]
}

test "it takes a complete snapshot to show that the old address is empty" {
  expect followed(["a=1", "? b=1"]) == ["a=1", "b=1"]
  expect followed(["a=1", "? b=1", "a=1 b=1"]) == ["a=1", "b=1"]
  expect followed(["a=1", "? b=1", "b=1"]) == ["a=1 b=1"]
  expect followed(["? a=6", "? b=6", "? c=6", "c=6"]) == ["a=6 b=6 c=6"]
}

test "a page that was withdrawn first didn't move" {
  expect followed(["a=1", "", "b=1"]) == ["a=1", "b=1"]
  expect followed(["a=1", "", "a=3"]) == ["a=1 a=3"]
}

test "an address that a page has left can start another page" {
  expect followed(["a=1", "b=1", "a=3 b=1"]) == ["a=1 b=1", "a=3"]
  expect followed(["a=1 b=3", "b=3", "a=3"]) == ["a=1", "b=3 a=3"]
}

test "identical pages are told apart by their names, or not at all" {
  expect followed(["x/a=6 x/b=6", "y/b=6 y/a=6"]) == ["x/a=6 y/a=6", "x/b=6 y/b=6"]
  expect followed(["a=6 b=6", "c=6"]) == ["a=6", "b=6", "c=6"]
  expect followed(["a=6", "b=6 c=6"]) == ["a=6", "b=6", "c=6"]
}

test "an incomplete snapshot doesn't decide which of several pages moved" {
  id = each(1, 6)
  expect followed(["a={id} b={id}", "? b={id}", "c={id}"]) == ["a={id}", "b={id}", "c={id}"]
  expect followed(["a={id}", "? b={id}", "b={id} c={id}"]) == ["a={id}", "b={id}", "c={id}"]
}

test "a page that's edited as it moves is known by a title of its own" {
  expect followed(["a=1", "b=2"]) == ["a=1 b=2"]
  expect followed(["a=3 c=5", "b=4 c=5"]) == ["a=3", "b=4", "c=5"]
  expect followed(["a=6", "b=7"]) == ["a=6", "b=7"]
}

test "a title isn't a page's own just because incomplete snapshots lack the others" {
  expect followed(["a=3 c=5", "? a=3", "? b=4", "b=4 c=3"]) == ["a=3", "b=4", "c=5 c=3"]
  expect followed(["a=3 c=5", "? a=3", "b=4 c=6"]) == ["a=3", "b=4", "c=5 c=6"]
  expect followed(["a=3 c=6", "? b=4", "b=4 c=5"]) == ["a=3", "b=4", "c=6 c=5"]
}

test "a page doesn't share its title with itself" {
  expect followed(["a=1", "? b=1", "c=2"]) == ["a=1 b=1 c=2"]
  expect followed(["a=1", "? b=2", "c=2"]) == ["a=1 b=2 c=2"]
  expect followed(["a=2", "? a=1", "? b=2", "b=1"]) == ["a=2 a=1 b=2 b=1"]
}

test "a page that leaves a redirect has moved there, ahead of any like page" {
  expect followed(["a=1", "a>b b=6"]) == ["a=1 b=6"]
  expect followed(["a=1 c=6", "a>b b=6 d=1"]) == ["a=1 b=6", "c=6", "d=1"]
  expect followed(["a=6 b=6", "a>d c=6 d=6"]) == ["a=6 d=6", "b=6 c=6"]
}

test "a redirect is no move unless its timing fits, and allows no other" {
  expect followed(["a=1 b=6", "a>{each("b", "lost", "")} b=6 c=1"]) == ["a=1", "b=6", "c=1"]
  expect followed(["a=1", each("", "a>b"), "a>b b=1"]) == ["a=1", "b=1"]
}

test "a redirect counts only on the night that first shows its address empty" {
  expect followed(["a=1", "? a>b b=6", "b=6 c=1", "a>b b=6 c=1"]) == ["a=1 c=1", "b=6"]
}

test "of several pages that redirect to a new one, the usual clues choose" {
  expect followed(["x/a=6 b=6", "x/a>y/a b>y/a y/a=6"]) == ["b=6", "x/a=6 y/a=6"]
  expect followed(["a=1 b=2", "a>c b>c c=2"]) == ["a=1", "b=2 c=2"]
  expect followed(["a=1 b=6", "a>c b>c c=2"]) == ["a=1 c=2", "b=6"]
  expect followed(["z=1 b=6", "? a=1", "a>c b>c c=2"]) == ["b=6", "z=1 a=1 c=2"]
  expect followed(["a=3 b=6 d=5", "a>c b>c c=4 d=5"]) == ["a=3", "b=6", "c=4", "d=5"]
  expect followed(["x/a=1 b=6", "x/a>y/a b>y/a y/a=7"]) == ["b=6", "x/a=1", "y/a=7"]
  expect followed(["a=1 b=3 d=6", "a>c b>c c=6"]) == ["a=1", "b=3", "d=6 c=6"]
}

test "a page may arrive late at an address that was in doubt" {
  left = each("b!", "a>b b!")
  expect followed(["a=1", left, "b!", "?", each("b=1", "? b=1")]) == ["a=1 b=1"]
  expect followed(["a=1", left, "", "b=1"]) == ["a=1", "b=1"]
  expect followed(["a=1", "", "b!", "b=1"]) == ["a=1", "b=1"]
}

test "an old address that's in doubt shows no move until it's found empty" {
  expect followed(["a=1", "a! b=1"]) == ["a=1", "b=1"]
  expect followed(["a=1", "a! b=1", "a=1 b=1"]) == ["a=1", "b=1"]
  expect followed(["a=1", "a! b=1", "b=1"]) == ["a=1 b=1"]
  expect followed(["a=1", "a! b=6", "a!", "a>b b=7"]) == ["a=1 b=6 b=7"]
}

test "being in doubt rules out neither a rival nor a page with the same title" {
  expect followed(["a=6 b=6", "b! c=6", "c=6"]) == ["a=6", "b=6", "c=6"]
  expect followed(["a=6", "b! c=6", "b=6 c=6"]) == ["a=6", "b=6", "c=6"]
  expect followed(["a=3 c=6", "b=4 c!", "b=4 c=5"]) == ["a=3", "b=4", "c=6 c=5"]
}

test "rivals are paired if doubt leaves just one way" {
  expect followed(["a=6 b=6", "b! c=6", "c=6 d=6"]) == ["a=6 c=6", "b=6 d=6"]
}

test "pages that are left over are matched by their editions on complete nights" {
  expect followed(["a=6", "? a=7", "? b=3", "b=6"]) == ["a=6 a=7 b=3 b=6"]
  expect followed(["? a=6", "? b=7", "b=6"]) == ["a=6 b=7 b=6"]
  expect followed(["a=6", "? a=7", "b=6 c=7"]) == ["a=6 a=7 c=7", "b=6"]
  expect followed(["a=6 b=6", "? a=7 b=3", "c=6"]) == ["a=6 a=7", "b=6 b=3", "c=6"]
  expect followed(["x/a=6", "x/a=7 x/index.html!", "b=6"]) == ["x/a=6 x/a=7 b=6"]
}

test "an edition beyond another complete night doesn't count" {
  expect followed(["a=6", each("", "a=7"), "? a=7", "b=6"]) == ["a=6 a=7", "b=6"]
  expect followed(["a=6", "? b=7", each("", "b=7"), "b=6"]) == ["a=6", "b=7 b=6"]
}

test "cut-off copies don't make a shared title a page's own" {
  expect followed(["a=3 c=5", "? a=6 c=7", "? b=1 c=7", "b=4 c=5"])
    == ["a=3 a=6", "b=1 b=4", "c=5 c=7 c=5"]
}

test "a page can stop only where the same night redirects to the same destination" {
  expect followed(["a=1", "? b={each(1, 2)}", "a>c b>c c=6"]).size == 1
  expect followed(["a=6", "? a=7", "? b=6", "a>c b>c c=6"]) == ["a=6 a=7 b=6 c=6"]
  expect followed(["a=1", "? b=6", "a>c b>c c=7"]) == ["a=1", "b=6", "c=7"]
  last = each("a>c", "a>c b>d", "a> b>")
  expect followed(["a=1", "? b=1", last, "a>c b>c"]) == ["a=1", "b=1"]
}

test "no page stops where a like one could have, even if their redirects came on other nights" {
  first = each("a>d b>d c>d", "a>d b! c>d")
  expect followed(["a=6 b=6", "? c=6", first, "a>d b>d c>d"]) == ["a=6", "b=6", "c=6"]
}

// Each way in which three crawls that died can miss a page, or see it as one of these editions, as
// it goes along these addresses.
fn dead_crawls(route: [Str], editions: [Int]) -> List<Text> {
  var nights = List<Text>(), at = 0
  for _ in 0..3 {
    at = each(at..route.size)
    nights.push(if each(false, true) { "? {route[at]}={each(editions)}" } else { "?" })
  }

  nights
}

fn followed_across(first: Str, between: [Text], last: Str) -> List<Text> {
  followed([first] + between.map(night => night[..]) + [last])
}

test "no cut-off copies at either end of a move make two pages of one" {
  last = "c={each(1, 2)} {each("", "a>c", "a>c z>c")}"
  expect followed_across("a=1 z=6", dead_crawls(["a", "c"], [1, 2, 3, 7]), last)[1..] == ["z=6"]
}

test "no stops on the way to a redirect's destination make two pages of one" {
  last = "a>c b>c d>c {each("c=7", "c=1 z>c")}"
  expect followed_across("a=1 z=6", dead_crawls(["a", "b", "d", "c"], [1]), last)[1..] == ["z=6"]
}

type Address = a | b | c
type Edition = Int where 1 <= it <= 3

test "each page has one address at a time" (nights: List<(Bool, Map<Address, Edition>)>) {
  var addresses = Map<Text, Timeline>(), complete_days = List<Day>()
  for day, (is_complete, site) in nights {
    if is_complete { complete_days.push(day) }
    for address, edition in site {
      addresses.get_or_insert(address.name, Timeline.new()).record(day, edition)
    }
  }

  var stays = List<Stay>()
  for page in follow(
    addresses,
    Redirects.new(),
    sample_titles,
    Coverage.new(complete_days, Map()),
  ) {
    stays.extend(page.stays)
    for i in 1..page.stays.size {
      expect page.stays[i - 1].period.last < page.stays[i].period.first
    }
  }

  for path, sightings in addresses {
    periods = stays.filter(stay => stay.path == path).map(stay => stay.period)
    expect periods.sorted_by(period => period.first) == sightings.periods(complete_days)
  }
}
