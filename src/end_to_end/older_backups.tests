// An archive whose catalog, or another part, was restored from an older backup.
import server/scenarios {
  CommandResult, main_host, read_file, remove_file, run_command, write_file,
}
import ./helpers {
  all_files, archive, date_at, expect_verify_like_rebuild, files_in, forget_in_catalog, make_folder,
  printed, retire_all, saved_catalog, succeed, with_tool, write_night,
}
import ./history_model { HistoryAddress, Nights, write_model }
import ./link_helpers { with_links, write_link }
import ./sites { with_archived_week, write_second_night }

// Archives and retires the snapshots, and then restores the catalog from before that. Returns the
// newer one.
fn retire_and_forget() -> Text {
  forget_in_catalog(() => {
    _ = succeed(archive)
    _ = succeed(retire_all)
  })
}

// Retires two nights, and restores the catalog that had just the first. Returns the newer one.
fn forget_second_night(write_it: fn()) -> Text {
  write_night("2021-03-01", [("done", ""), ("rent.html", "Pay 5")])
  _ = succeed(archive)
  write_it()
  retire_and_forget()
}

fn write_raised_rent() {
  write_night("2021-03-02", [("done", ""), ("rent.html", "Pay 9")])
}

test "an older catalog doesn't let a new edition replace a retired one" with scenarios {
  with_archived_week(() => {
    write_night("2021-03-07", [("rent", "Pay 7 [7th]")])
    _ = retire_and_forget()
    write_night("2021-03-08", [("rent", "Pay 8 [8th]")])
    result = run_command(archive)
    expect read_file("kept/editions/000004-rent/page") == "Pay 7 [7th]"
    expect result.exit_code == 1 and result.stderr.contains("kept/days/2021-03-07.json")
  })
}

test "archiving changes nothing if the catalog has forgotten a retired snapshot" (
  nights: Nights,
  is_retired: Bool,
) with scenarios {
  with_tool(() => {
    make_folder("nights")
    write_model(nights, is_late: false)
    _ = succeed(archive)
    write_model(nights, is_late: true)
    newer = forget_in_catalog(() => {
      _ = succeed(archive)
      if is_retired { _ = succeed(retire_all) }
    })

    has_forgotten = saved_catalog() != newer
    write_night("2021-03-09", [("rent", "Pay 9")])
    before = all_files()
    if is_retired and has_forgotten {
      expect run_command(archive).exit_code == 1 and all_files() == before
    } else {
      _ = succeed(archive)
      _ = succeed(retire_all)
      expect files_in("nights").is_empty()
    }
  })
}

test "a nearly empty folder doesn't replace a night that the catalog has forgotten" with scenarios {
  with_tool(() => {
    newer = forget_second_night(write_raised_rent)
    write_night("2021-03-02", [("done", "")])
    result = run_command("archive nights kept")
    expect result.exit_code == 1 and result.stdout == "" and result.stderr.contains("2021-03-02")
    write_file("kept/catalog.json", newer)
    expect succeed("cat kept 2021-03-02 rent.html") == "Pay 9"
  })
}

test "a night that the catalog has forgotten is archived again from a true copy" with scenarios {
  with_tool(() => {
    _ = forget_second_night(write_raised_rent)
    write_raised_rent()
    expect succeed("archive nights kept").lines() == [
      "2021-03-02  1 page, complete",
      "Of 5 B read, 5 B is new.",
      "The archive holds 2 snapshots, 1 page, 2 editions.",
    ]
  })
}

// What can stand at a path. The first two are one edition, and of one size.
type Shape = monday | tuesday | link_to_copy | link_to_twin | link_to_nothing | folder | nothing

fn write_shaped_night(date: Str, name: Str, shape: Shape) {
  write_night(date, [("copy", "Pay 9 [Mon]"), ("twin", "Pay 9 [Mon]")])
  match shape {
    :monday => write_night(date, [(name, "Pay 9 [Mon]")])
    :tuesday => write_night(date, [(name, "Pay 9 [Tue]")])
    :link_to_copy => write_link(date, name, "copy")
    :link_to_twin => write_link(date, name, "twin")
    :link_to_nothing => write_link(date, name, "lost")
    :folder => make_folder("nights/{date}/{name}")
    :nothing => {}
  }
}

test "a forgotten night is replaced only by a folder that retire would take for it" with scenarios {
  with_links(() => {
    (name, retired, found) = (each("a.html", "z.log"), each(Shape.all), each(Shape.all))
    newer = forget_second_night(() => write_shaped_night("2021-03-02", name, retired))
    write_shaped_night("2021-03-02", name, found)
    before = all_files()
    result = run_command(archive)
    expect result.exit_code == if found == retired { 0 } else { 1 }
    if found != retired {
      expect result.stderr.contains("2021-03-02") and all_files() == before
    }

    write_file("kept/catalog.json", newer)
    expect run_command(retire_all).exit_code == result.exit_code
    expect succeed("verify kept") == "2 of 2 snapshots can be rebuilt byte for byte.\n"
  })
}

type StandIn = file | link_to_copy | unreadable_copy

test "what can't be archived doesn't stand in for a forgotten night" with scenarios {
  with_links(() => {
    _ = forget_second_night(write_raised_rent)
    match each(StandIn.all) {
      :file => write_file("nights/2021-03-02", "")
      :link_to_copy => {
        write_night(".copy", [("done", ""), ("rent.html", "Pay 9")])
        expect run_command("nights/2021-03-02 .copy", program: "link") == CommandResult {}
      }
      :unreadable_copy => {
        write_raised_rent()
        main_host().edit_disk(disk => disk.denied = ["nights/2021-03-02/rent.html"])
      }
    }

    before = all_files()
    result = run_command(archive)
    expect result.exit_code == 1 and result.stderr.contains("2021-03-02") and all_files() == before
  })
}

test "a record that a power cut tore is written again, but no other damaged one is" with scenarios {
  with_tool(() => {
    _ = forget_second_night(write_raised_rent)
    write_raised_rent()
    path = "kept/days/2021-03-02.json"
    whole = read_file(path) else panic("it was stored")
    write_file(path, whole.replace("rent", "rant"))
    before = all_files()
    expect run_command(archive).exit_code == 1 and all_files() == before
    write_file(path, each(Text(), copy whole[..200], "\u{0}".repeat(200) + whole[200..]))
    write_file("kept/editions/000002-rent.html/page.html", "")
    _ = succeed(archive)
    expect succeed("cat kept 2021-03-02 rent.html") == "Pay 9"
  })
}

test "a folder has to have the files that a torn record still shows" with scenarios {
  with_tool(() => {
    _ = forget_second_night(write_raised_rent)
    write_night("2021-03-02", [("done", "")])
    path = "kept/days/2021-03-02.json"
    whole = read_file(path) else panic("it was stored")
    write_file(path, whole[..whole.size - 50])
    before = all_files()
    expect run_command(archive).exit_code == 1 and all_files() == before
    write_file(path, whole[..each(0..20) * 20])
    write_raised_rent()
    _ = succeed(archive)
  })
}

test "verify fails if the catalog has forgotten a retired night" with scenarios {
  with_tool(() => {
    _ = forget_second_night(write_second_night)
    result = run_command("verify kept")
    expect result.stdout == "1 of 2 snapshots can be rebuilt byte for byte.\n"
    expect result.exit_code == 1 and result.stderr.contains("2021-03-02 can't be rebuilt")
    for advice in ["older backup, restore a newer", "stopped, run it again", "running, wait"] {
      expect result.stderr.contains(advice)
    }
  })
}

test "verify fails if a night's record has lost a page that the catalog has" with scenarios {
  with_tool(() => {
    write_file("kept/catalog.json", forget_second_night(write_raised_rent))
    write_night("2021-03-02", [("done", "")])
    _ = succeed("archive nights other --rules rules.json")
    write_file("kept/days/2021-03-02.json", files_in("other/days")["2021-03-02.json"])
    result = run_command("verify kept")
    expect result.stdout == "1 of 2 snapshots can be rebuilt byte for byte.\n"
    expect result.exit_code == 1 and result.stderr.contains("2021-03-02 can't be rebuilt")
  })
}

test "whichever part is from an older backup, verify says what can be rebuilt" with scenarios {
  with_tool(() => {
    make_folder("nights")
    dates = List.filled_by(3, index => date_at(index))
    for date in dates {
      if each(false, true) { write_night(date, [("rent", "Pay by {date}")]) }
    }

    _ = succeed(archive)
    backup = all_files()
    for date in dates { write_night(date, [("rent", "Pay by {date}")]) }
    _ = succeed(archive)
    _ = succeed(retire_all)
    restored = each("kept/catalog.json", "kept/days/", "kept/editions/")
    for path in all_files().keys().filter(path => path.starts_with(restored)) {
      if backup.get(path) is some(bytes) { write_file(path, bytes) } else { remove_file(path) }
    }

    expect_verify_like_rebuild(dates)
  })
}

// Even if the wording differs, the editions' numbers and folders may be the same.
test "verify passes another archive's catalog only if it has the same pages" with scenarios {
  with_tool(() => {
    for top in ["nights", "others"] {
      write_file("{top}/2021-03-01/done", "")
      for address in HistoryAddress.all {
        text = each("", "Pay 5", "Pay 9")
        if text != "" { write_file("{top}/2021-03-01/{address.path}", text) }
      }
    }

    _ = succeed(archive)
    _ = succeed("archive others other --rules rules.json")
    write_file("kept/catalog.json", all_files()["other/catalog.json"])
    result = run_command("verify kept")
    if files_in("nights") == files_in("others") {
      expect result == printed(["1 of 1 snapshot can be rebuilt byte for byte."])
    } else {
      expect result.stdout == "0 of 1 snapshot can be rebuilt byte for byte.\n"
      expect result.exit_code == 1 and result.stderr.contains("2021-03-01 can't be rebuilt")
    }
  })
}
