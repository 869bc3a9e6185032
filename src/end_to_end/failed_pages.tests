// Nights that are complete but for a few failed pages.
import server/scenarios { run_command }
import ./helpers { archive, preview, printed, retire_all, succeed }
import ./sites { allow_failed_pages, patchy_nights, with_crawls }

const patchy_history = """
  a.html
    edition 1, seen 2021-03-01
    moved to new.html
    edition 6, seen 2021-03-03
  b.html
    edition 2, seen 2021-03-01
    withdrawn by 2021-03-02
  help/index.html
    edition 3, seen 2021-03-01, 2021-03-03
  help/tax.html
    edition 4, seen 2021-03-01, 2021-03-03
  home.html
    edition 5, seen 2021-03-01 to 2021-03-03
  x.html
    edition 7, seen 2021-03-04
  """

test "a night with a few failed pages is complete, but for the addresses in doubt" with scenarios {
  with_crawls(patchy_nights, () => {
    allow_failed_pages(2)
    heading = "2021-03-02  1 page, complete but for 2 failed pages"
    expect succeed(archive).lines() == [
      "2021-03-01  5 pages, complete",
      heading,
      "2021-03-03  4 pages, complete",
      "2021-03-04  1 page, incomplete: it has pages that failed to download",
      "Of 145 B read, 86 B is new.",
      "The archive holds 4 snapshots, 6 pages, 7 editions.",
    ]
    expect run_command("history kept") == printed([patchy_history])
    home = "home.html: edition 5, in editions/000005-home.html"
    expect succeed("on kept 2021-03-02").lines() == [
      heading,
      "a.html: redirects to new.html",
      "help/index.html: unknown; edition 3 before, on 2021-03-01; edition 3 after, on 2021-03-03",
      "help/tax.html: unknown; edition 4 before, on 2021-03-01; edition 4 after, on 2021-03-03",
      home,
      "new.html: unknown; edition 6 after, on 2021-03-03",
      "short.html: redirects to home.html",
    ]
    expect succeed("on kept 2021-03-02 short.html").lines()
      == [heading, "short.html: redirects to home.html", home]
  })
}

test "the number of failed pages that's allowed can change for retired nights" with scenarios {
  with_crawls(patchy_nights, () => {
    allow_failed_pages(each(0, 2, 9))
    _ = succeed(archive)
    _ = succeed(retire_all)
    allow_failed_pages(3)
    expect run_command(preview) == printed([
      patchy_history.replace("\nx.html", "\n  withdrawn by 2021-03-04\nx.html"),
      "The archive would hold 4 snapshots, 6 pages, 7 editions. Nothing was changed.",
    ])
    allow_failed_pages(2)
    _ = succeed(archive)
    expect run_command("history kept") == printed([patchy_history])
  })
}

test "a failed page that's saved under a folder's name withdraws nothing in it" with scenarios {
  rest: List<(Str, Str)> = [("home.html", "Home"), ("done", "")]
  index = ("help/index.html", "Help")
  first = rest + [index, ("help/tax/rates.html", "Rates"), ("helpers/list.html", "List")]
  with_crawls([first, rest + [("help", "503")], rest + [index]], () => {
    allow_failed_pages(3)
    expect succeed(preview) == """
      2021-03-01  4 pages, complete
      2021-03-02  1 page, complete but for 1 failed page
      2021-03-03  2 pages, complete
      Of 32 B read, 20 B is new.
      help/index.html
        edition 1, seen 2021-03-01, 2021-03-03
      help/tax/rates.html
        edition 2, seen 2021-03-01
        withdrawn by 2021-03-03
      helpers/list.html
        edition 3, seen 2021-03-01
        withdrawn by 2021-03-02
      home.html
        edition 4, seen 2021-03-01 to 2021-03-03
      The archive would hold 3 snapshots, 4 pages, 4 editions. Nothing was changed.

      """
  })
}
