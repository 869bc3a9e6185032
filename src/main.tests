// These tests, and those in end_to_end/, run the real main on a simulated machine.
import server/scenarios { CommandResult, main_host, remove_file, run_command, write_file }
import ./end_to_end/helpers {
  all_files, archive, date_at, files_in, preview, refused, retire_all, succeed, warning_of_unknown,
  with_tool,
}
import ./end_to_end/history_model { Wording, periods_printed }
import ./end_to_end/sites {
  allow_failed_pages, patchy_nights, with_archived_week, with_crawls, write_week,
}

test "mistakes in the arguments and the rules are reported" with scenarios {
  with_tool(() => {
    expect run_command("preview").exit_code == 2
    expect run_command(preview) == refused(`"nights": no such file or folder`)
    write_week()
    write_file("rules.json", `{"boilerplate": [{"from": "", "to": "]"}]}`)
    expect run_command(preview)
      == refused(`in the rules file, "boilerplate[0].from": can't be empty`)
  })
}

table Spot   | path: Str {
  top_page   | "a"
  top_index  | "index.html"
  help_page  | "help/a"
  help_index | "help/index.html"
}

type Download = page(Wording) | failed | gone | redirect(Spot) | missing

data Crawl { downloads: [Download; 4], has_died: Bool, is_late: Bool }

fn Crawl.at(self, spot: Spot) -> Download { @downloads[Int(spot)] }

fn Crawl.is_complete_for(self, spot: Spot, max_failed: Int) -> Bool {
  is_in_doubt = @at(spot) is :failed
    or @at(:top_index) is :failed
    or (spot is :help_page and @at(:help_index) is :failed)
  not @has_died
    and @downloads.any(download => download is :page(_))
    and @downloads.count(download => download is :failed) <= max_failed
    and not is_in_doubt
}

// Returns the place of a redirect to this target.
fn Crawl.place_of(self, target: Spot) -> Text {
  var end = target
  for _ in Spot.all {
    :redirect(next) = @at(end) else return end.path
    end = next
  }

  "/{target.path}"
}

// Writes it in nights/, and without its gone pages and redirects in bare/.
fn Crawl.write(self, date: Str) {
  for top in ["nights", "bare"] {
    write_file("{top}/{date}/done", "")
    if @has_died { remove_file("{top}/{date}/done") }
    main_host().edit_disk(disk => disk.folders["{top}/{date}"] = true)
    for spot in Spot.all {
      path = "{top}/{date}/{spot.path}"
      match @at(spot) {
        :page(wording) => write_file(path, "Pay {wording}")
        :failed => write_file(path, "503")
        :gone if top == "nights" => write_file(path, "Not found")
        :redirect(target) if top == "nights" => write_file(path, "url=/{target.path}\"")
        else => {}
      }
    }
  }
}

// Each line of each edition's copy and dates.txt. Their order can depend on moves.
fn edition_lines(kept: Str) -> List<Text> {
  files_in("{kept}/editions")
    .entry_list()
    .flat_map(file => file.value.utf8_lossy().lines().map(line => "{file.key}: {line}"))
    .sorted()
}

fn expect_answers_of_crawls(crawls: [Crawl], spot: Spot, max_failed: Int) {
  was_seen = crawls.any(crawl => crawl.at(spot) is :page(_))
  var withdrawals = List<Text>(), is_published = false
  for index, crawl in crawls {
    answer = run_command("on kept {date_at(index)} {spot.path}")
    line = answer.stdout.lines().get(1)?.trim_prefix("{spot.path}: ") else ""
    is_complete = crawl.is_complete_for(spot, max_failed)
    var withdrawal = "withdrawn by {date_at(index)}"
    match crawl.at(spot) {
      :page(_) => expect line.starts_with("edition ")
      :redirect(target) if is_complete => {
        expect line == "redirects to {crawl.place_of(target)}"
        withdrawal.add(", redirected to {crawl.place_of(target)}")
      }
      _ if not was_seen => expect answer == refused("no page was ever seen at {spot.path}")
      _ if is_complete => expect line == "not published"
      else => expect line.starts_with("unknown")
    }

    if crawl.at(spot) is :page(_) {
      is_published = true
    } else if is_complete and is_published {
      withdrawals.push(withdrawal)
      is_published = false
    }
  }

  // Which of these were really moves is left to pages.tests.
  endings = periods_printed(succeed("history kept"))
    .filter(((period, ending)) => period.starts_with("{spot.path}: ") and ending != "")
  expect endings.size == withdrawals.size
  for (_, ending) in endings {
    expect withdrawals.has(ending) or ending.starts_with("moved to ")
  }
}

test "any downloads give the model's answers, and the periods that missing files would" (
  crawls: [Crawl; 5],
) with scenarios {
  with_tool(() => {
    max_failed = each(0, 1, 3)
    allow_failed_pages(max_failed)
    for top in ["nights", "bare"] { write_file("{top}/.keep", "") }
    for is_late in [false, true] {
      for index, crawl in crawls {
        if crawl.is_late == is_late { crawl.write(date_at(index)) }
      }

      _ = succeed(archive)
      _ = succeed("archive bare kept-bare --rules rules.json")
    }

    expect edition_lines("kept") == edition_lines("kept-bare")
    for spot in Spot.all { expect_answers_of_crawls(crawls, spot, max_failed) }
  })
}

const changing_nights: List<List<(Str, Str)>> = [
  [
    ("about.html", "About us.<footer>1 March</footer>"),
    ("contact.html", "Call us."),
    ("fees.html", "<title>Fees</title>Pay 9."),
    ("grants.html", "Apply now."),
    ("rent.html", "Pay 5."),
    ("tax.html", "Rate 1."),
    ("done", ""),
  ],
  [
    ("about.html", "About us.<footer>2 March</footer>"),
    ("help/contact.html", "Call us."),
    ("fees.html", "<title>Fees</title>Pay 9."),
    ("flood.html", "Stay in."),
    ("grants.html", "Apply now."),
    ("rent.html", "Pay 6."),
    ("tax.html", "Rate 2."),
    ("done", ""),
  ],
  [
    ("about.html", "About us.<footer>3 March</footer>"),
    ("contact.html", "Write to us."),
    ("info/contact.html", "Call us."),
    ("help/fees.html", "<title>Fees</title>Pay 10."),
    ("grants.html", "Not found"),
    ("jobs.html", "Work here."),
    ("rent.html", "Pay 7."),
    ("tax.html", "Rate 1."),
    ("done", ""),
  ],
  [
    ("about.html", "About us.<footer>4 March</footer>"),
    ("contact.html", "Write to us."),
    ("info/contact.html", "Call us."),
    ("help/fees.html", "<title>Fees</title>Pay 10."),
    ("grants.html", "Not found"),
    ("jobs.html", `url=/work.html"`),
    ("rent.html", "Pay 7."),
    ("tax.html", "Rate 1."),
    ("work.html", "Careers."),
    ("done", ""),
  ],
]

fn with_changing_site(scene: fn()) {
  with_crawls(changing_nights, () => {
    write_file(
      "rules.json",
      `{"boilerplate": [{"from": "<footer>", "to": "</footer>"}], "finished_marker": {"file": "done"}, "gone_pages": [{"contains": "Not found"}], "redirects": [{"from": "url=", "to": "\""}]}`,
    )
    expect succeed(archive).lines() == [
      "2021-03-01  6 pages, complete",
      "2021-03-02  7 pages, complete",
      "2021-03-03  7 pages, complete",
      "2021-03-04  7 pages, complete",
      "Of 421 B read, 196 B is new.",
      "The archive holds 4 snapshots, 9 pages, 14 editions.",
    ]
    scene()
  })
}

test "the changes between two days are listed, and nothing is altered" with scenarios {
  with_changing_site(() => {
    before = all_files()
    expect succeed("changes kept 2021-03-01 2021-03-02").lines() == [
      "2021-03-01  6 pages, complete",
      "2021-03-02  7 pages, complete",
      "contact.html: moved to help/contact.html",
      "flood.html: added, edition 7",
      "rent.html: edited, edition 5 to 8",
      "tax.html: edited, edition 6 to 9",
      "4 pages changed.",
    ]
    expect succeed("changes kept 2021-03-03 2021-03-04").lines() == [
      "2021-03-03  7 pages, complete",
      "2021-03-04  7 pages, complete",
      "jobs.html: moved to work.html and edited, edition 12 to 14",
      "1 page changed.",
    ]
    expect all_files() == before
  })
}

test "just the two days are compared, even after they're retired" with scenarios {
  with_changing_site(() => {
    expect succeed(retire_all)
      == List.filled_by(4, i => "{date_at(i)}  checked and retired\n").join("")
    expect succeed("changes kept 2021-03-01 2021-03-03").lines() == [
      "2021-03-01  6 pages, complete",
      "2021-03-03  7 pages, complete",
      "contact.html: moved to info/contact.html",
      "contact.html: added, edition 10",
      "fees.html: moved to help/fees.html and edited, edition 3 to 11",
      "grants.html: withdrawn, edition 4",
      "jobs.html: added, edition 12",
      "rent.html: edited, edition 5 to 13",
      "6 pages changed.",
    ]
    expect succeed("changes kept 2021-03-02 2021-03-04").lines() == [
      "2021-03-02  7 pages, complete",
      "2021-03-04  7 pages, complete",
      "contact.html: added, edition 10",
      "fees.html: moved to help/fees.html and edited, edition 3 to 11",
      "flood.html: withdrawn, edition 7",
      "grants.html: withdrawn, edition 4",
      "help/contact.html: moved to info/contact.html",
      "rent.html: edited, edition 8 to 13",
      "tax.html: edited, edition 9 to 6",
      "work.html: added, edition 14",
      "8 pages changed.",
    ]
  })
}

test "FROM may equal TO, but not be later" with scenarios {
  with_changing_site(() => {
    expect succeed("changes kept 2021-03-02 2021-03-02").lines()
      == ["2021-03-02  7 pages, complete", "2021-03-02  7 pages, complete", "0 pages changed."]
    expect run_command("changes {each("kept", "missing")} 2021-03-03 2021-03-01")
      == CommandResult { exit_code: 2, stderr: "editions: FROM is later than TO (see --help)\n" }
  })
}

test "the help shows how to ask for changes" with scenarios {
  with_tool(() => { expect succeed("--help").contains("changes ARCHIVE FROM TO") })
}

test "a moved page's names can't forge a line" with scenarios {
  with_crawls([[("a\nb", "1")], [("c\nd", "1"), ("done", "")]], () => {
    _ = succeed(archive)
    expect changes_listed(0, 1) == ["a\u{fffd}b: moved to c\u{fffd}d"]
  })
}

// Returns the lines between the headings and the count. The days are indexes, as for `date_at`.
fn changes_listed(from: Int, to: Int) -> List<Text> {
  result = run_command("changes kept {date_at(from)} {date_at(to)}")
  lines = result.stdout.lines()
  expect result.exit_code == 0
  expect lines[lines.size - 1] == "{(lines.size - 3).with_noun("page", "pages")} changed."
  lines[2..lines.size - 1].map(line => copy line)
}

test "an incomplete or missing night is compared only by what was seen in it" with scenarios {
  with_archived_week(() => {
    expect changes_listed(0, each(1, 3, 4, 6)).is_empty()
    expect changes_listed(1, 2) == ["rent: edited, edition 2 to 3"]
    expect changes_listed(each(1, 4), 5) == ["rent: moved to help/rent"]
    expect changes_listed(3, 5).is_empty()
    expect changes_listed(0, 5) == ["grants: withdrawn, edition 1", "rent: moved to help/rent"]
  })
}

test "a page that's at or moving to an address in doubt isn't added or withdrawn" with scenarios {
  with_crawls(patchy_nights, () => {
    allow_failed_pages(2)
    _ = succeed(archive)
    expect changes_listed(0, 1) == ["b.html: withdrawn, edition 2"]
    expect changes_listed(1, 2).is_empty()
    expect changes_listed(2, 3) == ["x.html: added, edition 7"]
  })
}

test "a page that moved from an address in doubt isn't added or withdrawn" with scenarios {
  rest: List<(Str, Str)> = [("home", "Home"), ("done", "")]
  with_crawls([rest + [("a", "A")], rest + [("a", "503")], rest + [("b", "A")]], () => {
    allow_failed_pages(1)
    _ = succeed(archive)
    expect changes_listed(0, 1).is_empty() and changes_listed(1, 2).is_empty()
    expect changes_listed(0, 2) == ["a: moved to b"]
  })
}

test "a list of changes that may be short comes with a warning" with scenarios {
  with_crawls(patchy_nights, () => {
    allow_failed_pages(2)
    _ = succeed(archive)
    date = date_at(each(1, 3, 4))
    expect run_command("changes kept 2021-03-01 {date}").stderr == warning_of_unknown(date)
    expect succeed("changes kept {date} {date}").ends_with("\n0 pages changed.\n")
    expect run_command("changes kept 0001-01-01 9999-12-31") == CommandResult {
      stdout: "0001-01-01  no snapshot\n9999-12-31  no snapshot\n0 pages changed.\n",
      stderr: warning_of_unknown("0001-01-01") + warning_of_unknown("9999-12-31"),
    }
  })
}

data Seen { day: Int, spot: Spot, edition: Text }

fn sightings_by_page(history: Str, day_count: Int) -> List<List<Seen>> {
  var pages = List<List<Seen>>(), path = ""
  for line in history.lines() {
    if not line.starts_with("  ") {
      pages.push([])
      path = line
    }

    if line.strip_prefix("  moved to ") is some(next) { path = next }
    (edition, some(dates)) = line.trim_prefix("  edition ").cut_text(", seen ") else continue
    spot = Spot.all.first_where(each_spot => each_spot.path == path) else panic("it was crawled")
    for day in 0..day_count {
      date = date_at(day)
      if dates.split_text(", ").any(span => span.first_bytes(10) <= date <= span.last_bytes(10)) {
        pages[pages.size - 1].push(Seen { day, spot, edition })
      }
    }
  }

  pages
}

fn is_shown_absent(page: [Seen], day: Int, crawls: [Crawl], max_failed: Int) -> Bool {
  crawl = crawls.get(day) else return false
  nearest = page.filter(seen => seen.day <= day).last_items(1)
    + page.filter(seen => seen.day > day).first_items(1)
  nearest.all(seen => seen.day != day and crawl.is_complete_for(seen.spot, max_failed))
}

fn model_changes(
  pages: [List<Seen>],
  from: Int,
  to: Int,
  is_absent: fn([Seen], Int) -> Bool,
) -> List<Text> {
  var lines = List<Text>()
  for spot in Spot.all.sorted_by(each_spot => each_spot.path) {
    for page in pages {
      before = page.first_where(seen => seen.day == from and seen.spot == spot) else continue
      if is_absent(page, to) {
        lines.push("{spot.path}: withdrawn, edition {before.edition}")
      }

      after = page.first_where(seen => seen.day == to) else continue
      edited = "edited, edition {before.edition} to {after.edition}"
      match (after.spot != spot, after.edition != before.edition) {
        (true, true) => lines.push("{spot.path}: moved to {after.spot.path} and {edited}")
        (true, false) => lines.push("{spot.path}: moved to {after.spot.path}")
        (false, true) => lines.push("{spot.path}: {edited}")
        (false, false) => {}
      }
    }

    for page in pages {
      after = page.first_where(seen => seen.day == to and seen.spot == spot) else continue
      if is_absent(page, from) { lines.push("{spot.path}: added, edition {after.edition}") }
    }
  }

  lines
}

// Tries every pair of days. The last day has no snapshot.
fn expect_changes_of_model(pages: [List<Seen>], crawls: [Crawl], max_failed: Int) {
  headings =
    List.filled_by(crawls.size + 1, day => { copy succeed("on kept {date_at(day)}").lines()[0] })

  for to in 0..headings.size {
    for from in 0..=to {
      lines = model_changes(pages, from, to, (page, day) => {
        is_shown_absent(page, day, crawls, max_failed)
      })

      total: Text = if lines.size == 1 { "1 page changed." } else { "{lines.size} pages changed." }
      doubtful = [from, to].filter(day => {
        from != to
          and Spot.all.any(spot => crawls.get(day)?.is_complete_for(spot, max_failed) != true)
      })

      expect run_command("changes kept {date_at(from)} {date_at(to)}") == CommandResult {
        stdout: ([headings[from], headings[to]] + lines + [total]).join("\n") + "\n",
        stderr: doubtful.map(day => warning_of_unknown(date_at(day))).join(""),
      }
    }
  }
}

test "any downloads give the model's changes, before and after they're retired" (crawls: [Crawl; 5])
    with scenarios {
  with_tool(() => {
    max_failed = each(0, 3)
    allow_failed_pages(max_failed)
    for index, crawl in crawls { crawl.write(date_at(index)) }
    _ = succeed(archive)
    pages = sightings_by_page(succeed("history kept"), crawls.size)
    expect_changes_of_model(pages, crawls, max_failed)
    _ = succeed(retire_all)
    expect_changes_of_model(pages, crawls, max_failed)
  })
}
