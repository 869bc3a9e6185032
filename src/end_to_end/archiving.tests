// What `preview` and `archive` take in, and what they make of it.
import time
import server/scenarios { main_host, read_file, run_command, write_file }
import ./helpers {
  all_files, archive, files_in, preview, printed, refused, retire_all, saved_catalog, succeed,
  with_tool, write_night,
}
import ./sites { week_history, week_snapshots, write_week }

test "a preview lists each page's editions, and changes nothing" with scenarios {
  with_tool(() => {
    write_week()
    before = all_files()
    ending = "The archive would hold 5 snapshots, 2 pages, 3 editions. Nothing was changed."
    expect run_command(preview) == printed([week_snapshots, week_history, ending])
    expect all_files() == before
  })
}

test "each edition has a folder, with a copy and the dates it was seen" with scenarios {
  with_tool(() => {
    write_week()
    expect run_command(archive)
      == printed([week_snapshots, "The archive holds 5 snapshots, 2 pages, 3 editions."])
    expect all_files().keys().count(path => path.starts_with("kept/editions/")) == 6
    expect read_file("kept/editions/000002-rent/page") == "Pay 5 [1st]"
    expect read_file("kept/editions/000002-rent/dates.txt") == """
      rent, seen 2021-03-01 to 2021-03-02
      rent, seen 2021-03-05
      help/rent, seen 2021-03-06

      """
  })
}

test "a later run adds only what's new, by the archive's own rules" with scenarios {
  with_tool(() => {
    write_week()
    _ = succeed(archive)
    before = all_files()
    expect succeed(archive) == "The archive holds 5 snapshots, 2 pages, 3 editions.\n"
    expect all_files() == before
    write_night("2021-03-04", [("done", ""), ("grants", "Apply [4th]"), ("rent", "Pay 6 [4th]")])
    expect succeed("archive nights kept").ends_with("6 snapshots, 2 pages, 3 editions.\n")
    expect read_file("kept/editions/000003-rent/dates.txt")
      == "rent, seen 2021-03-03 to 2021-03-04\n"
  })
}

test "a snapshot that can't be read whole is left out, and withdraws nothing" with scenarios {
  with_tool(() => {
    write_night("2021-03-01", [("done", ""), ("a", "1"), ("help/b", "2")])
    write_night("2021-03-02", [("done", ""), ("a", "1"), ("help/b", "2")])
    path = each("nights/2021-03-02/help", "nights/2021-03-02/help/b")
    main_host().edit_disk(disk => disk.denied = [path])
    result = run_command(preview)
    expect result.exit_code == 1 and result.stderr.starts_with("editions: 2021-03-02 was left out")
    expect result.stdout.contains("hold 1 snapshot,") and not result.stdout.contains("withdrawn")
  })
}

test "a crawl that may still be running is left for later" with scenarios {
  with_tool(() => {
    date = "{time.date(Clock.now() - each(24h, 0s, -2400h))}"
    write_night(date, [("a", "1")])
    expect run_command(preview).stdout.starts_with("{date}  left for later")
    write_night(date, [("done", "")])
    expect run_command(preview).stdout.starts_with("{date}  1 page")
  })
}

test "what isn't a snapshot is mentioned and left alone" with scenarios {
  with_tool(() => {
    write_night("2021-03-01.partial", [("a", "1")])
    expect run_command(preview).stderr
      == "editions: ignoring nights/2021-03-01.partial, which isn't a folder named YYYY-MM-DD\n"
  })
}

test "a hidden file among the snapshots is left alone, and isn't mentioned" with scenarios {
  with_tool(() => {
    write_week()
    write_file("nights/.notes", "")
    for command in [preview, archive, retire_all] { _ = succeed(command) }
    expect files_in("nights").keys() == [".notes"]
  })
}

test "an archive isn't made among the snapshots, or over other files" with scenarios {
  with_tool(() => {
    write_week()
    write_file("mine/notes", "x")
    before = all_files()
    place = each("nights", "nights/kept", "nights/2021-03-01/kept", ".", "mine")
    expect run_command("archive nights {place} --rules rules.json").exit_code == 1
    expect all_files() == before
  })
}

test "a damaged catalog is refused, and not replaced" with scenarios {
  with_tool(() => {
    write_week()
    _ = succeed(archive)
    saved = saved_catalog()
    write_file("kept/catalog.json", each("", saved.replace("grants", "grunts")))
    before = all_files()
    expect run_command(archive) == refused("kept/catalog.json is damaged")
    expect all_files() == before
  })
}
