import system { FileTime }
import ./boilerplate
import ./findings { examine }
import ./records { hash }
import ./site_rules { Rules }

fn new_catalog() -> Catalog {
  rules = Rules { boilerplate: [boilerplate.Rule { from: "[", to: "]" }], not_pages: ["*.log"] }
  Catalog { rules }
}

fn Catalog.add_files(edit self, day: Int, files: [(Str, Str)]) -> Addition {
  entries = files.map(((path, text)) => {
    Found { path, content: :file(examine(@rules, path, text, FileTime.from_seconds(0))) }
  })

  @add(day, entries)
}

fn Addition.stored(self) -> List<Text> { @new_files.map(file => file.stored_at) }

test "only a real edit is stored as a new edition" {
  var catalog = new_catalog()
  expect catalog.add_files(0, [("help/a.html", "5 [Mon]")]).stored()
    == ["editions/000001-help-a.html/page.html"]
  expect catalog.add_files(1, [("help/a.html", "5 [Tue]")]).stored().is_empty()
  expect catalog.add_files(2, [("help/a.html", "6 [Tue]")]).stored()
    == ["editions/000002-help-a.html/page.html"]
  expect catalog.add_files(3, [("help/a.html", "5 [Thu]")]).stored().is_empty()
  expect catalog.pages()[0].stays.map(stay => stay.period.edition) == [1, 2, 1]
}

test "a day's boilerplate is stored once, apart from the editions" {
  var catalog = new_catalog()
  addition = catalog.add_files(0, [("a", "1[Mon][x]"), ("b", "2[Mon]")])
  expect addition.boilerplate == [copy "Mon".bytes, copy "x".bytes]
  expect addition.entries[1].content is :file(file) and file.source == :edition(2, [0])
}

test "a file that isn't a page is stored once, and isn't followed" {
  var catalog = new_catalog()
  expect catalog.add_files(0, [("a.log", "x"), ("b.log", "x")]).stored() == ["other/{hash("x")}"]
  expect catalog.add_files(1, [("a.log", "x")]).stored().is_empty()
  expect catalog.pages().is_empty()
}

test "a snapshot that comes late takes its place" {
  var catalog = new_catalog()
  for day in [5, 1, 3] { _ = catalog.add_files(day, [("a", "x")]) }
  expect catalog.snapshots.map(snapshot => snapshot.day) == [1, 3, 5]
}

test "any path gives a plain name" {
  var catalog = new_catalog()
  expect catalog.add_files(0, [("v1.2/é?q=\n", "1"), ("x".repeat(255), "2")]).stored()
    == ["editions/000001-v1.2---q--/page", "editions/000002-{"x".repeat(80)}/page"]
}
