const brackets = Rule { from: "[", to: "]" }

fn parts_of(rules: [Rule], page: [u8]) -> Parts {
  cut(page, find_slots(rules, "a.html", page)) else panic("the slots fit")
}

fn found(rules: [Rule], page: Str) -> List<Text> {
  parts_of(rules, page).boilerplate.map(piece => "{piece.utf8_lossy()}")
}

fn key(page: Str) -> Text { parts_of([brackets], page).content_key() }

test "boilerplate is what stands between the marks" {
  expect found([brackets], "a[1]b[]c[22]") == ["1", "", "22"]
  expect found([brackets], "").is_empty()
}

test "a mark that's never closed hides no content" {
  expect found([brackets], "a[1").is_empty()
  expect found([brackets], "a[1 real text [2]") == ["2"]
}

test "a closing mark doesn't open the next slot" {
  expect found([Rule { from: "|", to: "|" }], "|1|real text|2|") == ["1", "2"]
}

test "a rule can be limited to some files, and to short text" {
  expect found([Rule { ..brackets, files: "*.html" }], "[1]") == ["1"]
  expect found([Rule { ..brackets, files: "*.css" }], "[1]").is_empty()
  expect found([Rule { ..brackets, max_bytes: 2 }], "[12][123]") == ["12"]
}

test "the slots of two rules may nest or overlap" {
  rules = [Rule { from: "(", to: ")" }, brackets]
  expect found(rules, "[a(b)c] [d(e]f)") == ["a(b)c", "d(e]f"]
}

test "only a change outside the boilerplate changes the key" {
  expect key("Pay 5 [Monday]") == key("Pay 5 [Tuesday]")
  expect key("Pay 5 [Monday]") != key("Pay 6 [Monday]")
  expect key("Pay 5 [Monday]") != key("Pay 5  [Monday]")
}

test "slots or boilerplate that don't fit are refused" {
  expect cut("ab", [Slot { start: 1, end: 3 }]) is none
  expect cut("ab", [Slot { start: 1, end: 2 }, Slot { start: 0, end: 1 }]) is none
  expect Parts { ..parts_of([brackets], "a[1]"), boilerplate: [] }.join() is none
}

table Piece | text: Str {
  open      | "["
  close     | "]"
  bar       | "|"
  word      | "é"
}

test "any page is put back together exactly" (pieces: List<Piece>) {
  page = pieces.map(piece => piece.text).join("")
  rules = [brackets, Rule { from: "|", to: "|" }, Rule { from: "][", to: "é|" }]
  expect parts_of(rules, page).join() == copy page.bytes
}
