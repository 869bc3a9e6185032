// The sample sites that tests of several subjects use.
import ./helpers { archive, date_at, set_rule, succeed, with_tool, write_night, write_rules }

// Rent changes and changes back, and then moves. The crawl of the 2nd dies, the 4th has no
// snapshot, and the page on grants is withdrawn.
pub fn write_week() {
  write_night("2021-03-01", [("done", ""), ("grants", "Apply [1st]"), ("rent", "Pay 5 [1st]")])
  write_night("2021-03-02", [("rent", "Pay 5 [2nd]")])
  write_night("2021-03-03", [("done", ""), ("grants", "Apply [3rd]"), ("rent", "Pay 6 [3rd]")])
  write_night("2021-03-05", [("done", ""), ("grants", "Error 503"), ("rent", "Pay 5 [5th]")])
  write_night("2021-03-06", [("done", ""), ("help/rent", "Pay 5 [6th]")])
}

pub const week = ["2021-03-01", "2021-03-02", "2021-03-03", "2021-03-05", "2021-03-06"]

pub const week_snapshots = """
  2021-03-01  2 pages, complete
  2021-03-02  1 page, unconfirmed: nothing says that the crawl finished
  2021-03-03  2 pages, complete
  2021-03-05  1 page, incomplete: it has pages that failed to download
  2021-03-06  1 page, complete
  Of 86 B read, 42 B is new.
  """

pub const week_history = """
  grants
    edition 1, seen 2021-03-01, 2021-03-03
    withdrawn by 2021-03-06
  rent
    edition 2, seen 2021-03-01 to 2021-03-02
    edition 3, seen 2021-03-03
    edition 2, seen 2021-03-05
    moved to help/rent
    edition 2, seen 2021-03-06
  """

pub fn with_archived_week(scene: fn()) {
  with_tool(() => {
    write_week()
    _ = succeed(archive)
    scene()
  })
}

// This and the second night are a small site, for tests that run a command once for each fault.
pub fn write_first_night() {
  write_night("2021-03-01", [("done", ""), ("rent", "Pay 5 [1st]")])
}

pub fn write_second_night() {
  write_night("2021-03-02", [("rent", "Pay 5 [2nd]"), ("help/tax", "Owe 1 [2nd]")])
}

pub const menu = "Home, Benefits, Housing, Tax and Contact us"

pub fn write_menu_night(date: Str) {
  write_night(date, [("form", "Sign"), ("rent", "[{menu}] Pay 5")])
}

pub const crawl_rules = `{"finished_marker": {"file": "done"}, "failed_pages": [{"contains": "503"}], "gone_pages": [{"contains": "Not found"}], "redirects": [{"from": "url=", "to": "\""}]}`

// Writes a night for each list of files, from 2021-03-01 on.
pub fn with_crawls(nights: [List<(Str, Str)>], scene: fn()) {
  with_tool(() => {
    write_rules(crawl_rules)
    for index, files in nights { write_night(date_at(index), files) }
    scene()
  })
}

pub fn allow_failed_pages(count: Int) { set_rule("max_failed_pages", "{count}") }

// Two pages fail on the 2nd, and a.html redirects to one of them. Three fail on the 4th.
pub const patchy_nights: List<List<(Str, Str)>> = [
  [
    ("a.html", "A"),
    ("b.html", "B"),
    ("help/index.html", "Help"),
    ("help/tax.html", "Tax"),
    ("home.html", "Home"),
    ("done", ""),
  ],
  [
    ("a.html", `<meta content="0; url=new.html">`),
    ("help/index.html", "503"),
    ("home.html", "Home"),
    ("new.html", "503"),
    ("short.html", `<meta content="0; url=/home.html">`),
    ("done", ""),
  ],
  [
    ("a.html", `<meta content="0; url=new.html">`),
    ("help/index.html", "Help"),
    ("help/tax.html", "Tax"),
    ("home.html", "Home"),
    ("new.html", "New"),
    ("done", ""),
  ],
  [
    ("help/index.html", "503"),
    ("help/tax.html", "503"),
    ("new.html", "503"),
    ("x.html", "X"),
    ("done", ""),
  ],
]
