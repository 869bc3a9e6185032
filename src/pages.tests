import ./timeline { Day, Timeline }

// Editions 1 and 2 share a title, as do 3, 4 and 5. Editions 6 and 7 have none.
const titles: List<Text> = ["Rent", "Rent", "Gov", "Gov", "Gov", "", ""]

// Each night lists its pages as path=edition, and has a "?" if it's incomplete. Each page of the
// result lists its stays in the same way.
fn followed(nights: [Str]) -> List<Text> {
  var addresses = Map<Text, Timeline>(), complete_days = List<Day>()
  for day, night in nights {
    if not night.has('?') { complete_days.push(day) }
    for word in night.words() {
      (path, some(digits)) = word.cut('=') else continue
      edition = digits.to_int() else panic("that's a number")
      addresses.get_or_insert(path, Timeline.new()).record(day, edition)
    }
  }

  follow(addresses, titles, complete_days)
    .map(page => page.stays.map(stay => "{stay.path}={stay.period.edition}").join(" "))
}

test "a page is followed through edits and moves" {
  expect followed(["a=6", "a=7", "b=7", "b=6", "a=6"]) == ["a=6 a=7 b=7 b=6 a=6"]
}

test "a copy isn't a move" {
  expect followed(["a=1", "a=1 b=1", "b=1"]) == ["a=1", "b=1"]
  expect followed(["a=1", "? a=1 b=1", "b=1"]) == ["a=1", "b=1"]
}

test "it takes a complete snapshot to show that the old address is empty" {
  expect followed(["a=1", "? b=1"]) == ["a=1", "b=1"]
  expect followed(["a=1", "? b=1", "a=1 b=1"]) == ["a=1", "b=1"]
  expect followed(["a=1", "? b=1", "b=1"]) == ["a=1 b=1"]
  expect followed(["? a=6", "? b=6", "? c=6", "c=6"]) == ["a=6 b=6 c=6"]
}

test "a page that was withdrawn first didn't move" {
  expect followed(["a=1", "", "b=1"]) == ["a=1", "b=1"]
  expect followed(["a=1", "", "a=3"]) == ["a=1 a=3"]
}

test "an address that a page has left can start another page" {
  expect followed(["a=1", "b=1", "a=3 b=1"]) == ["a=1 b=1", "a=3"]
  expect followed(["a=1 b=3", "b=3", "a=3"]) == ["a=1", "b=3 a=3"]
}

test "identical pages are told apart by their names, or not at all" {
  expect followed(["x/a=6 x/b=6", "y/b=6 y/a=6"]) == ["x/a=6 y/a=6", "x/b=6 y/b=6"]
  expect followed(["a=6 b=6", "c=6"]) == ["a=6", "b=6", "c=6"]
  expect followed(["a=6", "b=6 c=6"]) == ["a=6", "b=6", "c=6"]
}

test "a page that's edited as it moves is known by a title of its own" {
  expect followed(["a=1", "b=2"]) == ["a=1 b=2"]
  expect followed(["a=3 c=5", "b=4 c=5"]) == ["a=3", "b=4", "c=5"]
  expect followed(["a=6", "b=7"]) == ["a=6", "b=7"]
}

test "titles are found" {
  expect title_of("<head><title> Rent </title>") == "Rent"
  expect title_of(each("", "<title>Rent")) == ""
}

type Address = a | b | c
type Edition = Int where 1 <= it <= 3

test "each page has one address at a time" (nights: List<(Bool, Map<Address, Edition>)>) {
  var addresses = Map<Text, Timeline>(), complete_days = List<Day>()
  for day, (is_complete, site) in nights {
    if is_complete { complete_days.push(day) }
    for address, edition in site {
      addresses.get_or_insert(address.name, Timeline.new()).record(day, edition)
    }
  }

  var stays = List<Stay>()
  for page in follow(addresses, titles, complete_days) {
    stays.extend(page.stays)
    for i in 1..page.stays.size {
      expect page.stays[i - 1].period.last < page.stays[i].period.first
    }
  }

  for path, sightings in addresses {
    periods = stays.filter(stay => stay.path == path).map(stay => stay.period)
    expect periods.sorted_by(period => period.first) == sightings.periods(complete_days)
  }
}
