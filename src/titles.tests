import ./findings
import ./site_rules { Rules }

test "titles are found" {
  expect title_of("<head><title> Rent </title>", []) == "Rent"
  expect title_of(each("", "<title>Rent"), []) == ""
}

test "a page's title is the one that a browser shows, however it's marked up" {
  decoy = each(
    "",
    "\u{feff}<!DOCTYPE html>",
    "<!-- <title>Old</title> -->",
    "<script>write('<title>Print</title>')</script>",
    "<svg><title>Logo</title></svg>",
  )
  (opening, closing) =
    each(("<title>", "</title>"), ("<TITLE>", "</TITLE>"), (`<title lang="en">`, "</title >"))
  expect title_of("{decoy}{opening} Rent &amp; café {closing}<svg><title>Warning</title></svg>", [])
    == "Rent &amp; café"
  expect title_of(decoy, []) == ""
}

test "titles that aren't UTF-8 are told apart" {
  titles_read =
    List.filled_by(128, i => title_of(concat(["<title>", [u8(128 + i)], "</title>"]), []))
  expect Set.of(titles_read).size == 128
}

// The title that a snapshot's page is given, with this rule for its boilerplate.
fn title_as_read(rule: boilerplate.Rule, page: [u8]) -> Text {
  findings.examine_page(Rules { boilerplate: [rule] }, "a", page).title
}

// The boilerplate is any run of the pieces. The title is pieces 7 and 8, with any marks beside
// them.
test "wherever the boilerplate lies, the title is what's left of the page's own" {
  accent = each(copy "é".bytes, List.filled(1, u8(0xe9)))
  pieces: List<[u8]> = [
    "<!--",
    accent,
    "<title>Old</title>",
    "-->",
    `<meta content="`,
    `">`,
    "<title>",
    "Caf",
    accent,
    "</title>",
    "<svg>",
    "<!-- -->",
    "<title>Icon</title>",
    "</svg>",
    "<title>Second</title>",
  ]
  from = each(0..pieces.size)
  to = each(from + 1..=pieces.size)
  var page = List<u8>(), title = List<u8>()
  for at in 0..=pieces.size {
    mark = if at == from { "[" } else if at == to { "]" } else { "" }
    page.extend(mark)
    if at is 7..=9 { title.extend(mark) }
    piece = pieces.get(at) else break
    page.extend(piece)
    if at is 7..=8 and not (from <= at < to) { title.extend(piece) }
  }

  expect title_as_read(boilerplate.Rule { from: "[", to: "]" }, page)
    == system.decode_file_name(title)
}

test "a title that's all boilerplate is none, and no later one takes its place" {
  (from, to) = each(("<head>", "</head>"), ("<title> ", " </title>"))
  page = "<head><title> Rent </title></head><title>Second</title>"
  expect title_as_read(boilerplate.Rule { from, to }, page) == ""
}
