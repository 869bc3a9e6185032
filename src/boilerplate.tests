const brackets = Rule { from: "[", to: "]" }

fn parts_of(rules: [Rule], page: [u8]) -> Parts {
  cut(page, find_slots(rules, "a.html", page)) else panic("the slots fit")
}

fn found(rules: [Rule], page: Str) -> List<Text> {
  parts_of(rules, page).boilerplate.map(piece => "{piece.utf8_lossy()}")
}

fn key(page: Str) -> Text { parts_of([brackets], page).content_key() }

test "boilerplate is what stands between the marks" {
  expect found([brackets], "a[1]b[]c[22]") == ["1", "", "22"]
  expect found([brackets], "").is_empty()
}

test "a mark that's never closed hides no content" {
  expect found([brackets], "a[1").is_empty()
  expect found([brackets], "a[1 real text [2]") == ["2"]
}

test "a closing mark doesn't open the next slot" {
  expect found([Rule { from: "|", to: "|" }], "|1|real text|2|") == ["1", "2"]
}

test "a rule can be limited to some files, and to short text" {
  expect found([Rule { ..brackets, files: "*.html" }], "[1]") == ["1"]
  expect found([Rule { ..brackets, files: "*.css" }], "[1]").is_empty()
  expect found([Rule { ..brackets, max_bytes: 2 }], "[12][123]") == ["12"]
}

test "the slots of two rules may nest or overlap" {
  rules = [Rule { from: "(", to: ")" }, brackets]
  expect found(rules, "[a(b)c] [d(e]f)") == ["a(b)c", "d(e]f"]
}

test "only a change outside the boilerplate changes the key" {
  expect key("Pay 5 [Monday]") == key("Pay 5 [Tuesday]")
  expect key("Pay 5 [Monday]") != key("Pay 6 [Monday]")
  expect key("Pay 5 [Monday]") != key("Pay 5  [Monday]")
}

test "slots or boilerplate that don't fit are refused" {
  expect cut("ab", [Slot { start: 1, end: 3 }]) is none
  expect cut("ab", [Slot { start: 1, end: 2 }, Slot { start: 0, end: 1 }]) is none
  expect Parts { ..parts_of([brackets], "a[1]"), boilerplate: [] }.join() is none
}

table Piece | text: Str {
  open      | "["
  close     | "]"
  bar       | "|"
  word      | "é"
}

test "any page is put back together exactly" (pieces: List<Piece>) {
  page = pieces.map(piece => piece.text).join("")
  rules = [brackets, Rule { from: "|", to: "|" }, Rule { from: "][", to: "é|" }]
  expect parts_of(rules, page).join() == copy page.bytes
}

// The marks of these rules overlap each other and themselves, and one closes what it opens.
table Sample | from: Str | to: Str | max_bytes: Size? {
  plain      | "["       | "]"     | none
  short      | "["       | "]"     | 2
  same       | "|"       | "|"     | none
  doubled    | "[["      | "]]"    | none
  closes_in  | "[|"      | "|"     | none
  opens_in   | "|"       | "|]"    | none
  crossed    | "]["      | "[]"    | none
}

fn Sample.rule(self) -> Rule { Rule { from: @from, to: @to, max_bytes: @max_bytes } }

// Reads a page from left to right, a byte at a time. `mark_end` is where the latest mark ended.
fn model_slots(rule: Rule, page: [u8]) -> List<Slot> {
  var slots = List<Slot>(), is_open = false, mark_end = 0
  for at in 0..=page.size {
    if at < mark_end { continue }
    if page[mark_end..at].ends_with(rule.from) { (is_open, mark_end) = (true, at) }
    if is_open and page[at..].starts_with(rule.to) {
      if at - mark_end <= (rule.max_bytes else page.size) {
        slots.push(Slot { start: mark_end, end: at })
      }

      (is_open, mark_end) = (false, at + rule.to.size)
    }
  }

  slots
}

// Every page of up to `size` pieces.
fn small_pages(size: Int) -> List<Text> {
  var pages: List<Text> = [""]
  for _ in 0..size {
    pages = [Text()] + pages.flat_map(page => Piece.all.map(piece => page + piece.text))
  }

  pages
}

test "a rule's slots are the model's, however the marks are jumbled" {
  rule = each(Sample.all).rule()
  for page in small_pages(7) {
    expect (page, find_slots([rule], "a", page)) == (page, model_slots(rule, page))
  }
}

fn key_by(rules: [Rule], page: [u8]) -> Text { parts_of(rules, page).content_key() }

test "rewording a page keeps its key if and only if the word is boilerplate" (
  samples: List<Sample>,
  pieces: List<Piece>,
) {
  rules = samples.map(sample => Rule { ..sample.rule(), max_bytes: none })
  page = pieces.map(piece => piece.text).join("")
  declared = rules.flat_map(rule => model_slots(rule, page))
  for at in 0..page.size {
    rest = page.bytes[at..].strip_prefix(Piece.word.text) else continue
    reworded = concat([page.bytes[..at], "other words", rest])
    is_boilerplate = declared.any(slot => slot.start <= at < slot.end)
    expect (key_by(rules, reworded) == key_by(rules, page)) == is_boilerplate
  }
}
