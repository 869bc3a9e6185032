// Gone pages and redirects.
import server/scenarios { run_command }
import ./helpers { archive, date_at, files_in, preview, refused, retire_all, succeed, write_night }
import ./sites { with_crawls }

test "a gone page counts as missing, and is kept once" with scenarios {
  nights: List<List<(Str, Str)>> = [
    [("done", ""), ("a", "A"), ("b", "B"), ("dead", "Not found")],
    [("done", ""), ("a", "A"), ("b", "Not found"), ("dead", "Not found")],
  ]
  with_crawls(nights, () => {
    expect succeed(archive).lines() == [
      "2021-03-01  2 pages, complete",
      "2021-03-02  1 page, complete",
      "Of 30 B read, 11 B is new.",
      "The archive holds 2 snapshots, 2 pages, 2 editions.",
    ]
    expect succeed("history kept b").lines()
      == ["b", "  edition 2, seen 2021-03-01", "  withdrawn by 2021-03-02"]
    expect succeed("cat kept 2021-03-02 b") == "Not found"
  })
}

test "gone pages and redirects are neither pages nor signs of failure" with scenarios {
  dead = ("dead.html", "Not found")
  nights: List<List<(Str, Str)>> = [
    [("a.html", "Pay 5"), ("b.html", "Apply"), dead, ("done", "")],
    [("a.html", "Pay 5"), ("b.html", "Not found"), dead],
    [("a.html", "Pay 5"), ("b.html", "503 Not found"), dead, ("done", "")],
    [("a.html", "Not found"), ("b.html", `<meta content="0; url=a.html">`), dead, ("done", "")],
    [("a.html", "Not found"), ("b.html", "Not found"), ("c.html", "Pay 5"), dead, ("done", "")],
  ]
  with_crawls(nights, () => {
    expect succeed(preview) == """
      2021-03-01  2 pages, complete
      2021-03-02  1 page, unconfirmed: nothing says that the crawl finished
      2021-03-03  1 page, incomplete: it has pages that failed to download
      2021-03-04  0 pages, incomplete: it has no pages
      2021-03-05  1 page, complete
      Of 149 B read, 62 B is new.
      a.html
        edition 1, seen 2021-03-01 to 2021-03-03
        moved to c.html
        edition 1, seen 2021-03-05
      b.html
        edition 2, seen 2021-03-01
        withdrawn by 2021-03-05
      The archive would hold 5 snapshots, 2 pages, 2 editions. Nothing was changed.

      """
    originals = files_in("nights")
    _ = succeed(archive)
    _ = succeed(retire_all)
    for index in 0..nights.size { _ = succeed("rebuild kept {date_at(index)} nights") }
    expect files_in("nights") == originals
  })
}

test "a complete night's answer gives its redirects, and their destinations" with scenarios {
  night: List<(Str, Str)> = [
    ("away", "url=https://x/\n\""),
    ("broken", `url=lost"`),
    ("new", "A"),
    ("old", `url=short"`),
    ("short", `url=/new"`),
  ]
  with_crawls([[("old", "A"), ("done", "")], night + [("done", "")], night], () => {
    _ = succeed(archive)
    _ = succeed(retire_all)
    page = "new: edition 1, in editions/000001-old"
    expect succeed("on kept 2021-03-02").lines()[1..] == [
      "away: redirects to https://x/\u{fffd}",
      "broken: redirects to lost",
      page,
      "old: redirects to new",
      "short: redirects to new",
    ]
    for path in ["old", "short"] {
      expect succeed("on kept 2021-03-02 /{path}").lines()[1..]
        == ["{path}: redirects to new", page]
    }

    expect succeed("on kept 2021-03-02 broken").lines()[1..] == ["broken: redirects to lost"]
    expect succeed("on kept 2021-03-03").lines()[1..] == [page]
    expect succeed("on kept 2021-03-03 old").lines()[1..] == ["old: unknown", page]
    for date in ["2021-03-01", "2021-03-03"] {
      expect run_command("on kept {date} short") == refused("no page was ever seen at short")
    }
  })
}

test "a page is followed through the redirects that it leaves" with scenarios {
  second: List<(Str, Str)> = [
    ("copy.html", "Pay 5"),
    ("costs/index.html", "Costs"),
    ("help/rent/index.html", "Pay 9"),
    ("old/fees.html", `<meta content="0; url=../step.html?x=1">`),
    ("rent.html", `<meta content="0; url=/help/rent#top">`),
    ("step.html", `<meta content="0; url=costs/">`),
    ("done", ""),
  ]
  with_crawls([[("old/fees.html", "Fees"), ("rent.html", "Pay 5"), ("done", "")], second], () => {
    expect succeed(preview) == """
      2021-03-01  2 pages, complete
      2021-03-02  3 pages, complete
      Of 132 B read, 127 B is new.
      copy.html
        edition 2, seen 2021-03-02
      old/fees.html
        edition 1, seen 2021-03-01
        moved to costs/index.html
        edition 3, seen 2021-03-02
      rent.html
        edition 2, seen 2021-03-01
        moved to help/rent/index.html
        edition 4, seen 2021-03-02
      The archive would hold 2 snapshots, 3 pages, 4 editions. Nothing was changed.

      """
  })
}

test "a redirected page that didn't move is withdrawn, with its place" with scenarios {
  both: List<(Str, Str)> = [("home.html", "Home"), ("done", "")]
  with_crawls([both, both + [("new.html", "New"), ("z.html", "G")]], () => {
    for (name, target) in [
      ("a", "/home.html"),
      ("b", "https://elsewhere.example/b?x=1"),
      ("c", "/c.html#top"),
      ("d", "new.html"),
      ("e", "new.html"),
      ("f", "z.html"),
      ("g", "z.html"),
    ] {
      write_night("2021-03-01", [("{name}.html", name.upper_ascii())])
      write_night("2021-03-02", [("{name}.html", "<meta content=\"0; url={target}\">")])
    }

    expect succeed(preview) == """
      2021-03-01  8 pages, complete
      2021-03-02  3 pages, complete
      Of 267 B read, 200 B is new.
      a.html
        edition 1, seen 2021-03-01
        withdrawn by 2021-03-02, redirected to home.html
      b.html
        edition 2, seen 2021-03-01
        withdrawn by 2021-03-02, redirected to https://elsewhere.example/b?x=1
      c.html
        edition 3, seen 2021-03-01
        withdrawn by 2021-03-02, redirected to /c.html#top
      d.html
        edition 4, seen 2021-03-01
        withdrawn by 2021-03-02, redirected to new.html
      e.html
        edition 5, seen 2021-03-01
        withdrawn by 2021-03-02, redirected to new.html
      f.html
        edition 6, seen 2021-03-01
        withdrawn by 2021-03-02, redirected to z.html
      g.html
        edition 7, seen 2021-03-01
        moved to z.html
        edition 7, seen 2021-03-02
      home.html
        edition 8, seen 2021-03-01 to 2021-03-02
      new.html
        edition 9, seen 2021-03-02
      The archive would hold 2 snapshots, 9 pages, 9 editions. Nothing was changed.

      """
  })
}
