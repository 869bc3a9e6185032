// What `changes` lists between two days.
import server/scenarios { CommandResult, run_command }
import ./helpers {
  all_files, archive, date_at, retire_all, succeed, warning_of_unknown, write_rules,
}
import ./sites { allow_failed_pages, patchy_nights, with_archived_week, with_crawls }

const changing_nights: List<List<(Str, Str)>> = [
  [
    ("about.html", "About us.<footer>1 March</footer>"),
    ("contact.html", "Call us."),
    ("fees.html", "<title>Fees</title>Pay 9."),
    ("grants.html", "Apply now."),
    ("rent.html", "Pay 5."),
    ("tax.html", "Rate 1."),
    ("done", ""),
  ],
  [
    ("about.html", "About us.<footer>2 March</footer>"),
    ("help/contact.html", "Call us."),
    ("fees.html", "<title>Fees</title>Pay 9."),
    ("flood.html", "Stay in."),
    ("grants.html", "Apply now."),
    ("rent.html", "Pay 6."),
    ("tax.html", "Rate 2."),
    ("done", ""),
  ],
  [
    ("about.html", "About us.<footer>3 March</footer>"),
    ("contact.html", "Write to us."),
    ("info/contact.html", "Call us."),
    ("help/fees.html", "<title>Fees</title>Pay 10."),
    ("grants.html", "Not found"),
    ("jobs.html", "Work here."),
    ("rent.html", "Pay 7."),
    ("tax.html", "Rate 1."),
    ("done", ""),
  ],
  [
    ("about.html", "About us.<footer>4 March</footer>"),
    ("contact.html", "Write to us."),
    ("info/contact.html", "Call us."),
    ("help/fees.html", "<title>Fees</title>Pay 10."),
    ("grants.html", "Not found"),
    ("jobs.html", `url=/work.html"`),
    ("rent.html", "Pay 7."),
    ("tax.html", "Rate 1."),
    ("work.html", "Careers."),
    ("done", ""),
  ],
]

fn with_changing_site(scene: fn()) {
  with_crawls(changing_nights, () => {
    write_rules(
      `{"boilerplate": [{"from": "<footer>", "to": "</footer>"}], "finished_marker": {"file": "done"}, "gone_pages": [{"contains": "Not found"}], "redirects": [{"from": "url=", "to": "\""}]}`
    )
    expect succeed(archive).lines() == [
      "2021-03-01  6 pages, complete",
      "2021-03-02  7 pages, complete",
      "2021-03-03  7 pages, complete",
      "2021-03-04  7 pages, complete",
      "Of 421 B read, 196 B is new.",
      "The archive holds 4 snapshots, 9 pages, 14 editions.",
    ]
    scene()
  })
}

test "the changes between two days are listed, and nothing is altered" with scenarios {
  with_changing_site(() => {
    before = all_files()
    expect succeed("changes kept 2021-03-01 2021-03-02").lines() == [
      "2021-03-01  6 pages, complete",
      "2021-03-02  7 pages, complete",
      "contact.html: moved to help/contact.html",
      "flood.html: added, edition 7",
      "rent.html: edited, edition 5 to 8",
      "tax.html: edited, edition 6 to 9",
      "4 pages changed.",
    ]
    expect succeed("changes kept 2021-03-03 2021-03-04").lines() == [
      "2021-03-03  7 pages, complete",
      "2021-03-04  7 pages, complete",
      "jobs.html: moved to work.html and edited, edition 12 to 14",
      "1 page changed.",
    ]
    expect all_files() == before
  })
}

test "just the two days are compared, even after they're retired" with scenarios {
  with_changing_site(() => {
    expect succeed(retire_all)
      == List.filled_by(4, i => "{date_at(i)}  checked and retired\n").join("")
    expect succeed("changes kept 2021-03-01 2021-03-03").lines() == [
      "2021-03-01  6 pages, complete",
      "2021-03-03  7 pages, complete",
      "contact.html: moved to info/contact.html",
      "contact.html: added, edition 10",
      "fees.html: moved to help/fees.html and edited, edition 3 to 11",
      "grants.html: withdrawn, edition 4",
      "jobs.html: added, edition 12",
      "rent.html: edited, edition 5 to 13",
      "6 pages changed.",
    ]
    expect succeed("changes kept 2021-03-02 2021-03-04").lines() == [
      "2021-03-02  7 pages, complete",
      "2021-03-04  7 pages, complete",
      "contact.html: added, edition 10",
      "fees.html: moved to help/fees.html and edited, edition 3 to 11",
      "flood.html: withdrawn, edition 7",
      "grants.html: withdrawn, edition 4",
      "help/contact.html: moved to info/contact.html",
      "rent.html: edited, edition 8 to 13",
      "tax.html: edited, edition 9 to 6",
      "work.html: added, edition 14",
      "8 pages changed.",
    ]
  })
}

test "FROM may equal TO, but not be later" with scenarios {
  with_changing_site(() => {
    expect succeed("changes kept 2021-03-02 2021-03-02").lines()
      == ["2021-03-02  7 pages, complete", "2021-03-02  7 pages, complete", "0 pages changed."]
    expect run_command("changes {each("kept", "missing")} 2021-03-03 2021-03-01")
      == CommandResult { exit_code: 2, stderr: "editions: FROM is later than TO (see --help)\n" }
  })
}

// Returns the lines between the headings and the count. The days are indexes, as for `date_at`.
fn changes_listed(from: Int, to: Int) -> List<Text> {
  result = run_command("changes kept {date_at(from)} {date_at(to)}")
  lines = result.stdout.lines()
  expect result.exit_code == 0
  expect lines[lines.size - 1] == "{(lines.size - 3).with_noun("page", "pages")} changed."
  lines[2..lines.size - 1].map(line => copy line)
}

test "a moved page's names can't forge a line" with scenarios {
  with_crawls([[("a\nb", "1")], [("c\nd", "1"), ("done", "")]], () => {
    _ = succeed(archive)
    expect changes_listed(0, 1) == ["a\u{fffd}b: moved to c\u{fffd}d"]
  })
}

test "an incomplete or missing night is compared only by what was seen in it" with scenarios {
  with_archived_week(() => {
    expect changes_listed(0, each(1, 3, 4, 6)).is_empty()
    expect changes_listed(1, 2) == ["rent: edited, edition 2 to 3"]
    expect changes_listed(each(1, 4), 5) == ["rent: moved to help/rent"]
    expect changes_listed(3, 5).is_empty()
    expect changes_listed(0, 5) == ["grants: withdrawn, edition 1", "rent: moved to help/rent"]
  })
}

test "a page that's at or moving to an address in doubt isn't added or withdrawn" with scenarios {
  with_crawls(patchy_nights, () => {
    allow_failed_pages(2)
    _ = succeed(archive)
    expect changes_listed(0, 1) == ["b.html: withdrawn, edition 2"]
    expect changes_listed(1, 2).is_empty()
    expect changes_listed(2, 3) == ["x.html: added, edition 7"]
  })
}

test "a page that moved from an address in doubt isn't added or withdrawn" with scenarios {
  rest: List<(Str, Str)> = [("home", "Home"), ("done", "")]
  with_crawls([rest + [("a", "A")], rest + [("a", "503")], rest + [("b", "A")]], () => {
    allow_failed_pages(1)
    _ = succeed(archive)
    expect changes_listed(0, 1).is_empty() and changes_listed(1, 2).is_empty()
    expect changes_listed(0, 2) == ["a: moved to b"]
  })
}

test "a list of changes that may be short comes with a warning" with scenarios {
  with_crawls(patchy_nights, () => {
    allow_failed_pages(2)
    _ = succeed(archive)
    date = date_at(each(1, 3, 4))
    expect run_command("changes kept 2021-03-01 {date}").stderr == warning_of_unknown(date)
    expect succeed("changes kept {date} {date}").ends_with("\n0 pages changed.\n")
    expect run_command("changes kept 0001-01-01 9999-12-31") == CommandResult {
      stdout: "0001-01-01  no snapshot\n9999-12-31  no snapshot\n0 pages changed.\n",
      stderr: warning_of_unknown("0001-01-01") + warning_of_unknown("9999-12-31"),
    }
  })
}
