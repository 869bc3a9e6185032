// Where the first of these redirects leads, on a site with the folders help and help/tax.
fn first_leads_to(targets: [(Text, Text)]) -> Place {
  folders: List<Text> = ["help", "help/tax"]
  places(Map.of_pairs(targets), Set.of(folders))[targets[0].0]
}

fn from_help(target: Str) -> Place { first_leads_to([("help/old", target)]) }

test "a target is read from the redirect's folder, or from the top" {
  expect from_help(each("a", "./a", "/help/a", "../help/a", "x/../a", "/help//a"))
    == :destination("help/a")
  expect from_help(each("/a", "../a", "tax/../../a")) == :destination("a")
  expect first_leads_to([("old", "a")]) == :destination("a")
}

test "a query or a fragment is dropped, and nothing is decoded" {
  expect from_help(each("a?to=https://x/", "a#top", "a#b?c", "a?/../..")) == :destination("help/a")
  name = each("a%20b", "%2e%2e", "a&amp;b", " a", "é", "...", "1a:b", "a/b:c", ":a", "a_b:c")
  expect from_help(name) == :destination("help/{name}")
}

test "a folder means its index.html" {
  expect from_help(each("tax", "tax/", "tax/.", "/help/tax?x"))
    == :destination("help/tax/index.html")
  expect from_help(each(".", "./", "tax/..")) == :destination("help/index.html")
  expect from_help(each("/", "..", "../", "/.")) == :destination("index.html")
  expect from_help("/absent/") == :destination("absent/index.html")
}

test "a target that's empty or off the site leads nowhere, even at the end of a chain" {
  target =
    each("", "#top", "?a", "../..", "/../a", "../../help/a", "//x/a", "https://x", "Web+3.a-b:c")
  expect from_help(target) == :nowhere(target)
  expect first_leads_to([("a", "help/old#x"), ("help/old", target)]) == :nowhere("help/old#x")
}

test "each redirect of a chain is read from its own folder" {
  expect first_leads_to([("a", "help"), ("help/index.html", "tax/b"), ("help/tax/b", "../c")])
    == :destination("help/c")
}

test "any chains and circles end where a walk of one step at a time does" {
  names: List<Text> = ["a", "b", "c", "d"]
  targets = Map.of(names, name => (name, copy each("a", "b", "c", "d", "page")))
  for path, place in places(targets, Set()) {
    var end = copy path
    for _ in names { end = copy (targets.get(end) else end) }
    expect place == if end == "page" { Place.destination(end) } else { :nowhere(targets[path]) }
  }
}

test "a long chain is followed" {
  expect first_leads_to(List.filled_by(10_000, i => ("{i}", "{i + 1}"))) == :destination("10000")
}

type Night = Int where 0 <= it < 5

test "each day keeps its own place, in whatever order they come" (seen: Map<(Bool, Night), Bool>) {
  expected = Map.of_pairs(seen.map((key, name) => (key, Place.destination("{name}"))))
  var redirects = Redirects.new()
  for (path, day), place in expected { redirects.record("{path}", day, place) }
  for path in [false, true] {
    for day in 0..5 {
      expect redirects.place_on("{path}", day) == expected.get((path, day))
    }
  }
}

test "a redirect that lasts is kept once" {
  var redirects = Redirects.new()
  for day in 0..100 { redirects.record("a", day, :destination("b")) }
  expect redirects.runs["a"].size == 1
}
