const brackets = Rule { from: "[", to: "]" }

fn parts_of(rules: [Rule], page: [u8]) -> Parts {
  cut(page, find_slots(rules, "a.html", page)) else panic("the slots fit")
}

fn found(rules: [Rule], page: Str) -> List<Text> {
  parts_of(rules, page).boilerplate.map(piece => "{piece.utf8_lossy()}")
}

fn key(page: Str) -> Text { parts_of([brackets], page).content_key() }

test "boilerplate is what stands between the marks" {
  expect found([brackets], "a[1]b[]c[22]") == ["1", "", "22"]
  expect found([brackets], "").is_empty()
}

test "a mark that's never closed hides no content" {
  expect found([brackets], "a[1").is_empty()
  expect found([brackets], "a[1 real text [2]") == ["2"]
}

test "a closing mark doesn't open the next slot" {
  expect found([Rule { from: "|", to: "|" }], "|1|real text|2|") == ["1", "2"]
}

test "a rule can be limited to some files, and to short text" {
  expect found([Rule { ..brackets, files: "*.html" }], "[1]") == ["1"]
  expect found([Rule { ..brackets, files: "*.css" }], "[1]").is_empty()
  expect found([Rule { ..brackets, max_bytes: 2 }], "[12][123]") == ["12"]
}

const parentheses = Rule { from: "(", to: ")" }
const footer = Rule { from: "<footer>", to: "</footer>" }
const saved_on = Rule { from: "Saved on ", to: "</p>" }

test "a mark inside boilerplate opens nothing, and a later one still can" {
  expect found([parentheses, brackets], "[a(b)c] [d(e]f)") == ["a(b)c", "d(e"]
  expect found([Rule { from: "|", to: "|" }, brackets], "[|]a|b|") == ["|", "b"]
  page = "<footer>Saved on 1 May</footer><p>Pay 5</p><p>Saved on Monday</p>"
  expect found([saved_on, footer], page) == ["Saved on 1 May", "Monday"]
  expect key_by([saved_on, footer], page)
    == key_by([saved_on, footer], "<footer>2 May</footer><p>Pay 5</p><p>Saved on Tuesday</p>")
}

test "a mark that's partly inside boilerplate opens nothing" {
  expect found([Rule { from: each("[a", "b]", "[ab]"), to: ")" }, brackets], "[ab]c)") == ["ab"]
}

test "marks aren't boilerplate, so two rules can share one" {
  rules = [Rule { ..saved_on, to: " at " }, Rule { from: " at ", to: "</p>" }]
  expect found(rules, "<p>Saved on 1 May at 02:00</p><p>Pay 5</p>") == ["1 May", "02:00"]
  expect found([brackets, Rule { from: "[", to: ")" }], "[a]b) [c)d] [e)") == ["a]b", "c)d", "e"]
}

test "the marks count in a stretch that's too long or never closed" {
  page = "<footer><p>Saved on 1 May</p>Call 100"
  expect found([Rule { ..footer, max_bytes: 10 }, saved_on], page + "</footer>") == ["1 May"]
  expect found([footer, saved_on], page) == ["1 May"]
}

test "where either of two rules' marks could be inside the other's boilerplate, no edit is hidden" {
  expect found([parentheses, brackets], "(Pay 5 [a(b] Pay 6)") == ["a(b"]
}

test "only a change outside the boilerplate changes the key" {
  expect key("Pay 5 [Monday]") == key("Pay 5 [Tuesday]")
  expect key("Pay 5 [Monday]") != key("Pay 6 [Monday]")
  expect key("Pay 5 [Monday]") != key("Pay 5  [Monday]")
}

test "slots or boilerplate that don't fit are refused" {
  expect cut("ab", [Slot { start: 1, end: 3 }]) is none
  expect cut("ab", [Slot { start: 1, end: 2 }, Slot { start: 0, end: 1 }]) is none
  expect Parts { ..parts_of([brackets], "a[1]"), boilerplate: [] }.join() is none
}

table Piece | text: Str {
  open      | "["
  close     | "]"
  bar       | "|"
  word      | "é"
}

test "any page is put back together exactly" (pieces: List<Piece>) {
  page = pieces.map(piece => piece.text).join("")
  rules = [brackets, Rule { from: "|", to: "|" }, Rule { from: "][", to: "é|" }]
  expect parts_of(rules, page).join() == copy page.bytes
}

// The marks of these rules overlap each other and themselves, and one closes what it opens.
table Sample | from: Str | to: Str | max_bytes: Size? {
  plain      | "["       | "]"     | none
  short      | "["       | "]"     | 2
  same       | "|"       | "|"     | none
  doubled    | "[["      | "]]"    | none
  closes_in  | "[|"      | "|"     | none
  opens_in   | "|"       | "|]"    | none
  crossed    | "]["      | "[]"    | none
}

fn Sample.rule(self) -> Rule { Rule { from: @from, to: @to, max_bytes: @max_bytes } }

// Reads a page from left to right, a byte at a time. `mark_ends` has where each rule's latest mark
// ended.
fn model_slots(rules: [Rule], page: [u8]) -> List<Slot> {
  var slots = List<Slot>(), mark_ends = rules.map(_ => 0)
  var is_boilerplate = page.map(_ => false)
  for start in 0..=page.size {
    var ends = List<Int>()
    for index, rule in rules {
      if start < mark_ends[index] or not page[mark_ends[index]..start].ends_with(rule.from) {
        continue
      }

      if is_boilerplate[start - rule.from.size..start].has(true) { continue }
      mark_ends[index] = start
      end = model_closing(rule, page, start) else continue
      mark_ends[index] = end + rule.to.size
      if end - start <= (rule.max_bytes else page.size) { ends.push(end) }
    }

    end = ends.max() else continue
    slots.push(Slot { start, end })
    for at in start..end { is_boilerplate[at] = true }
  }

  slots
}

// Returns none if the page ends, or the opening mark comes again, before a closing one.
fn model_closing(rule: Rule, page: [u8], start: Int) -> Int? {
  for at in start..=page.size {
    if page[start..at].ends_with(rule.from) { return none }
    if page[at..].starts_with(rule.to) { return at }
  }

  none
}

// Every page of up to `size` pieces.
fn small_pages(size: Int) -> List<Text> {
  var pages: List<Text> = [""]
  for _ in 0..size {
    pages = [Text()] + pages.flat_map(page => Piece.all.map(piece => page + piece.text))
  }

  pages
}

test "a rule's slots are the model's, however the marks are jumbled" {
  rule = each(Sample.all).rule()
  for page in small_pages(7) {
    expect (page, find_slots([rule], "a", page)) == (page, model_slots([rule], page))
  }
}

test "two rules' slots are the model's, however the marks are jumbled" {
  rules = [each(Sample.all).rule(), each(Sample.all).rule()]
  for page in small_pages(6) {
    expect (page, find_slots(rules, "a", page)) == (page, model_slots(rules, page))
  }
}

test "any rules' slots are the model's" (samples: List<Sample>, pieces: List<Piece>) {
  rules = samples.map(sample => sample.rule())
  page = pieces.map(piece => piece.text).join("")
  expect find_slots(rules, "a", page) == model_slots(rules, page)
}

fn key_by(rules: [Rule], page: [u8]) -> Text { parts_of(rules, page).content_key() }

test "rewording a page keeps its key if and only if the word is boilerplate" (
  samples: List<Sample>,
  pieces: List<Piece>,
) {
  rules = samples.map(sample => Rule { ..sample.rule(), max_bytes: none })
  page = pieces.map(piece => piece.text).join("")
  declared = model_slots(rules, page)
  for at in 0..page.size {
    rest = page.bytes[at..].strip_prefix(Piece.word.text) else continue
    reworded = concat([page.bytes[..at], "other words", rest])
    is_boilerplate = declared.any(slot => slot.start <= at < slot.end)
    expect (key_by(rules, reworded) == key_by(rules, page)) == is_boilerplate
  }
}

test "whatever marks are written in boilerplate, the page keeps its key" (
  samples: List<Sample>,
  inside: List<Piece>,
  after: List<Piece>,
) {
  rules = samples.map(sample => sample.rule()) + [parentheses]
  wording = inside.map(piece => piece.text).join("")
  rest = after.map(piece => piece.text).join("")
  expect key_by(rules, "({wording}){rest}") == key_by(rules, "(){rest}")
}
