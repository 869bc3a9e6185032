// One site, from archiving to rebuilding. With no marker, its rules say which nights are complete.
import server/scenarios { CommandResult, run_command }
import ./helpers {
  archive, date_at, files_in, printed, refused, retire_all, set_rule, succeed, warning_of_unknown,
  with_tool, write_night, write_rules,
}

const dated_rules = `{"boilerplate": [{"from": "<footer>", "to": "</footer>"}], "not_pages": ["*.log"], "complete": [{"from": "2021-03-01", "to": "2021-03-03"}], "incomplete": ["2021-03-02"]}`

const footer = "<footer>Home, Benefits, Housing, Tax and Contact us</footer>"

fn with_archived_site(scene: fn()) {
  with_tool(() => {
    write_rules(dated_rules)
    write_night("2021-03-01", [
      ("crawl.log", "ok"),
      ("grants.html", "Apply"),
      ("rent.html", "Pay 5{footer}"),
    ])
    write_night("2021-03-02", [("crawl.log", "died"), ("rent.html", "Pay 6{footer}")])
    write_night("2021-03-03", [("crawl.log", "ok"), ("help/rent.html", "Pay 6{footer}")])
    expect run_command(archive) == printed([
      "2021-03-01  2 pages, complete",
      "2021-03-02  1 page, incomplete: the rules say so",
      "2021-03-03  1 page, complete",
      "Of 208 B read, 141 B is new.",
      "The archive holds 3 snapshots, 2 pages, 3 editions.",
    ])
    scene()
  })
}

test "a night that's declared incomplete shows an edit, but withdraws nothing" with scenarios {
  with_archived_site(() => {
    listed = printed([
      "2021-03-01  2 pages, complete",
      "2021-03-02  1 page, incomplete: the rules say so",
      "rent.html: edited, edition 2 to 3",
      "1 page changed.",
    ])
    expect run_command("changes kept 2021-03-01 2021-03-02")
      == CommandResult { ..listed, stderr: warning_of_unknown("2021-03-02") }
    expect run_command("history kept /help/rent.html") == printed([
      "rent.html",
      "  edition 2, seen 2021-03-01",
      "  edition 3, seen 2021-03-02",
      "  moved to help/rent.html",
      "  edition 3, seen 2021-03-03",
    ])
  })
}

test "which files are pages can't change once a night is archived" with scenarios {
  with_archived_site(() => {
    set_rule("not_pages", "[]")
    result = run_command(archive)
    expect result.exit_code == 1 and result.stdout == "" and result.stderr.contains("other rules")
  })
}

test "a night that changed after a dry run is kept, and the others are retired" with scenarios {
  with_archived_site(() => {
    third = files_in("nights/2021-03-03")
    expect succeed("{retire_all} --dry-run")
      == List.filled_by(3, index => "{date_at(index)}  checked, and would be retired\n").join("")

    write_night("2021-03-02", [("rent.html", "Pay 6{footer.replace("Tax", "VAT")}")])
    expect run_command(retire_all) == CommandResult {
      ..refused("2021-03-02 wasn't retired: rent.html has changed since it was archived"),
      stdout: "2021-03-01  checked and retired\n2021-03-03  checked and retired\n",
    }

    expect succeed("rebuild kept 2021-03-03 out") == "Rebuilt out/2021-03-03.\n"
    expect files_in("out/2021-03-03") == third and third.size == 2
    expect succeed("verify kept") == "3 of 3 snapshots can be rebuilt byte for byte.\n"
  })
}
