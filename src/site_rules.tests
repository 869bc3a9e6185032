import json
import time

fn rules_of(text: Str) -> Rules { json.decode_strict<Rules>(text) }

fn good_night(date: Str) -> Snapshot {
  day = (time.Date.parse(date) else panic("that's a date")).day_number()
  Snapshot { day, marker: :says_finished, page_count: 3, failed_page_count: 0 }
}

test "a snapshot is complete only if something says so" {
  rules = rules_of(`{"complete": [{"from": "2021-03-02", "to": "2021-03-03"}]}`)
  expect rules.status(good_night("2021-03-01")) == :complete
  expect rules.status(Snapshot { ..good_night(each("2021-03-02", "2021-03-03")), marker: :absent })
    == :complete
  expect rules.status(Snapshot { ..good_night(each("2021-03-01", "2021-03-04")), marker: :absent })
    == :unconfirmed
}

test "any sign of failure outweighs the marker and the declared dates" {
  rules = rules_of(
    `{"complete": [{"from": "2021-01-01", "to": "2021-12-31"}], "incomplete": ["2021-03-02"]}`
  )
  night = good_night("2021-03-01")
  expect rules.status(good_night("2021-03-02")) == :declared_incomplete
  expect rules.status(Snapshot { ..night, marker: :says_otherwise }) == :crawl_failed
  expect rules.status(Snapshot { ..night, failed_page_count: 1 }) == :has_failed_pages
  expect rules.status(Snapshot { ..night, page_count: 0 }) == :empty
}

test "a few failed pages are allowed if their paths are known, and vouch for nothing" {
  rules = rules_of(`{"max_failed_pages": 2}`)
  night = Snapshot { ..good_night("2021-03-01"), failed_page_count: 2, failed_paths: ["a", "b"] }
  expect rules.status(night) == :complete
  expect Rules { max_failed_pages: each(0, 1) }.status(night) == :has_failed_pages
  expect rules.status(Snapshot { ..night, failed_paths: [] }) == :has_failed_pages
  expect rules.status(Snapshot { ..night, marker: :absent }) == :unconfirmed
  expect rules.status(Snapshot { ..night, page_count: 0 }) == :empty
}

test "each file has one role" {
  rules = rules_of("""
    \{"finished_marker": \{"file": "status", "contains": "OK"},
     "not_pages": ["*.log"],
     "gone_pages": [\{"contains": "Not found"}],
     "failed_pages": [\{"contains": "Error 503"}, \{"files": "*.html", "lacks": "</html>"}]}
    """)
  expect rules.role_of("status", "OK") == :marker(:says_finished)
  expect rules.role_of("status", "") == :marker(:says_otherwise)
  expect rules.role_of("logs/crawl.log", "Error 503") == :not_a_page
  expect rules.role_of("a.html", each("Error 503</html>", "<html>", "")) == :failed_page
  expect rules.role_of(each("a.html", "help/status"), "<html></html>") == :page
  expect rules.role_of("a.css", "") == :page
  expect rules.role_of("status", "Not found") == :marker(:says_otherwise)
  expect rules.role_of("crawl.log", "Not found") == :not_a_page
  expect rules.role_of("a.html", "Not found") == :failed_page
  expect rules.role_of("a.html", "Not found</html>") == :gone_page
}

test "a redirect's target follows the first opening mark of the first rule that fits" {
  rules = rules_of("""
    \{"gone_pages": [\{"contains": "404"}],
     "redirects": [\{"from": "url=", "to": ";", "files": "*.html"}, \{"from": "'", "to": "'"}]}
    """)
  expect rules.role_of("a.html", "'b'; url=c; url=d;") == :redirect("c")
  expect rules.role_of("a.html", "url=c url=d;") == :redirect("c url=d")
  expect rules.role_of("a.html", "url=;") == :redirect("")
  expect rules.role_of("a.html", "'b'; url=c") == :redirect("b")
  expect rules.role_of("a.js", "url=c; 'b'") == :redirect("b")
  expect rules.role_of("a.html", each("; url=c", "'", "")) == :page
  expect rules.role_of("a.html", "url=404;") == :gone_page
}

test "a marker with no text only has to be there" {
  expect rules_of(`{"finished_marker": {"file": "done"}}`).role_of("done", "")
    == :marker(:says_finished)
}

test "a rule that's misspelled or means nothing is refused" {
  text = each(
    `{"boilerplates": []}`,
    `{"boilerplate": [{"from": "", "to": "x"}]}`,
    `{"failed_pages": [{"files": "*"}]}`,
    `{"gone_pages": [{"files": "*"}]}`,
    `{"max_failed_pages": -1}`,
    `{"max_failed_pages": 1.5}`,
    `{"redirects": [{"from": "url="}]}`,
    `{"redirects": [{"from": "url=", "to": ""}]}`,
    `{"complete": [{"from": "2021-03-02", "to": "2021-03-01"}]}`,
    `{"incomplete": ["2021-02-30"]}`,
  )
  expect rules_of(text) fails json.Error { .. }
}

test "only what makes a night complete can change without changing how files are read" {
  expect Rules {}.reads_files_like(rules_of(`{"max_failed_pages": 3}`))
  expect Rules {}.reads_files_like(rules_of(`{"incomplete": ["2021-03-02"]}`))
  expect not Rules {}.reads_files_like(rules_of(`{"not_pages": ["*.log"]}`))
  expect not Rules {}.reads_files_like(rules_of(`{"gone_pages": [{"contains": "404"}]}`))
  expect not Rules {}.reads_files_like(rules_of(`{"redirects": [{"from": "=", "to": ";"}]}`))
}
