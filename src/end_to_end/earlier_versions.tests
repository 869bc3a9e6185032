// Archives that earlier versions wrote still open, grow, retire and rebuild.
import server/scenarios { run_command, write_file }
import ./old_archives
import ./helpers { archive, files_in, retire_all, succeed, with_tool, write_night, write_rules }
import ./link_helpers { with_links, write_link }

test "nights that were archived with an edit hidden stay as they were recorded" with scenarios {
  with_tool(() => {
    for (path, text) in old_archives.with_hidden_edit { write_file(path, text) }
    second = "<footer>Saved on 2 May</footer><p>Pay 9</p>"
    write_night("2021-03-02", [("r.html", second)])
    write_night("2021-03-04", [("r.html", "<footer>Saved on 4 May</footer><p>Pay 9</p>")])
    originals = files_in("nights")
    expect succeed("archive nights kept").lines() == [
      "2021-03-04  1 page, unconfirmed: nothing says that the crawl finished",
      "Of 43 B read, 0 B is new.",
      "The archive holds 4 snapshots, 1 page, 2 editions.",
    ]
    expect succeed("history kept").contains("edition 1, seen 2021-03-01 to 2021-03-02")
    expect succeed("cat kept 2021-03-02 r.html") == second
    expect succeed("verify kept") == "4 of 4 snapshots can be rebuilt byte for byte.\n"
    _ = succeed(retire_all)
    for date in ["2021-03-02", "2021-03-04"] { _ = succeed("rebuild kept {date} nights") }
    expect files_in("nights") == originals
  })
}

test "a link that was archived unread stays so, and is still retired and rebuilt" with scenarios {
  with_links(() => {
    for (path, text) in old_archives.with_unread_link { write_file(path, text) }
    dates = ["2021-03-01", "2021-03-02"]
    for date in dates {
      write_night(date, [("b", "Pay 5")])
      write_link(date, "a", "b")
    }

    originals = run_command("", program: "list")
    _ = succeed("archive nights kept")
    expect succeed("history kept a").lines() == ["a", "  edition 1, seen 2021-03-02"]
    expect succeed("verify kept") == "2 of 2 snapshots can be rebuilt byte for byte.\n"
    _ = succeed(retire_all)
    for date in dates { _ = succeed("rebuild kept {date} nights") }
    expect run_command("", program: "list") == originals
  })
}

test "a night that was archived without its failed pages' paths stays incomplete" with scenarios {
  with_tool(() => {
    for (path, text) in old_archives.with_failed_page { write_file(path, text) }
    write_rules(
      `{"failed_pages": [{"contains": "503"}], "complete": [{"from": "2021-01-01", "to": "2021-12-31"}], "max_failed_pages": 5}`
    )
    write_night("2021-03-02", [("a", "A"), ("b", "503")])
    expect succeed(archive).lines()[0] == "2021-03-02  1 page, complete but for 1 failed page"
    expect succeed("on kept 2021-03-01").lines()[0]
      == "2021-03-01  1 page, incomplete: it has pages that failed to download"
    expect succeed("verify kept") == "2 of 2 snapshots can be rebuilt byte for byte.\n"
  })
}
