// Moves that a crawl that died, or a boilerplate rule, could hide.
import server/scenarios
import ./helpers { date_at, preview, succeed, with_tool, write_night, write_rules }
import ./sites { with_crawls }

test "a cut-off copy in a crawl that died doesn't hide a move" with scenarios {
  nights: List<List<(Str, Str)>> = [
    [("form.pdf", "whole form"), ("guide.pdf", "full guide"), ("old.pdf", "old notes")],
    [("form.pdf", "who"), ("help/guide.pdf", "ful"), ("old.pdf", "old")],
    [("help/form.pdf", "whole form"), ("help/guide.pdf", "full guide"), ("new.pdf", "new notes")],
  ]
  with_crawls(nights, () => {
    for index in [0, 2] { write_night(date_at(index), [("done", "")]) }
    expect succeed(preview) == """
      2021-03-01  3 pages, complete
      2021-03-02  3 pages, unconfirmed: nothing says that the crawl finished
      2021-03-03  3 pages, complete
      Of 67 B read, 47 B is new.
      form.pdf
        edition 1, seen 2021-03-01
        edition 4, seen 2021-03-02
        moved to help/form.pdf
        edition 1, seen 2021-03-03
      guide.pdf
        edition 2, seen 2021-03-01
        moved to help/guide.pdf
        edition 5, seen 2021-03-02
        edition 2, seen 2021-03-03
      new.pdf
        edition 7, seen 2021-03-03
      old.pdf
        edition 3, seen 2021-03-01
        edition 6, seen 2021-03-02
        withdrawn by 2021-03-03
      The archive would hold 3 snapshots, 4 pages, 7 editions. Nothing was changed.

      """
  })
}

test "a page that a dead crawl saw on its way is followed to its destination" with scenarios {
  nights: List<List<(Str, Str)>> = [
    [("a.html", "Pay 5"), ("done", "")],
    [("b.html", "Pay 5")],
    [("a.html", `url=c.html"`), ("b.html", `url=c.html"`), ("c.html", "Pay 5"), ("done", "")],
  ]
  with_crawls(nights, () => {
    expect succeed(preview) == """
      2021-03-01  1 page, complete
      2021-03-02  1 page, unconfirmed: nothing says that the crawl finished
      2021-03-03  1 page, complete
      Of 37 B read, 16 B is new.
      a.html
        edition 1, seen 2021-03-01
        moved to b.html
        edition 1, seen 2021-03-02
        moved to c.html
        edition 1, seen 2021-03-03
      The archive would hold 3 snapshots, 1 page, 1 edition. Nothing was changed.

      """
  })
}

test "a rule that swallows the end of a comment doesn't hide the title" with scenarios {
  with_tool(() => {
    write_rules(
      `{"finished_marker": {"file": "done"}, "boilerplate": [{"from": "Saved on ", "to": "\n"}]}`
    )
    icon = "<svg><!-- icon --><title>Warning</title></svg>"
    write_night("2021-03-01", [
      ("grants.html", "<!-- Saved on 1 March -->\n<title>Grants</title>{icon}About Grants"),
      ("rent.html", "<!-- Saved on 1 March -->\n<title>Rent</title>Pay 5"),
      ("tax.html", "<title>Tax. Saved on 1 March\n</title>Rate 1"),
      ("done", ""),
    ])
    write_night("2021-03-02", [
      ("housing.html", "<!-- Saved on 2 March -->\n<title>Rent</title>Pay 9"),
      ("jobs.html", "<!-- Saved on 2 March -->\n<title>Jobs</title>{icon}About Jobs"),
      ("rates.html", "<title>Tax. Saved on 2 March\n</title>Rate 2"),
      ("done", ""),
    ])
    expect succeed(preview) == """
      2021-03-01  3 pages, complete
      2021-03-02  3 pages, complete
      Of 392 B read, 392 B is new.
      grants.html
        edition 1, seen 2021-03-01
        withdrawn by 2021-03-02
      jobs.html
        edition 5, seen 2021-03-02
      rent.html
        edition 2, seen 2021-03-01
        moved to housing.html
        edition 4, seen 2021-03-02
      tax.html
        edition 3, seen 2021-03-01
        moved to rates.html
        edition 6, seen 2021-03-02
      The archive would hold 2 snapshots, 4 pages, 6 editions. Nothing was changed.

      """
  })
}
