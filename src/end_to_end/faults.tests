// Commands that are killed, lose power or meet a failing disk.
import io
import time
import server/scenarios {
  check_all_or_nothing, main_host, power_loss, read_file, remove_file, run_command, write_file,
}
import ../main
import ./helpers {
  all_files, archive, date_at, default_rules, expect_verify_like_rebuild, files_in, make_folder,
  retire_all, succeed, with_tool, write_night,
}
import ./sites { write_first_night, write_menu_night, write_second_night, write_week }

test "whatever fails, a snapshot is archived whole or not at all" with scenarios {
  with_tool(() => {
    write_first_night()
    _ = succeed(archive)
    write_second_night()
    files = ["2021-03-01 done", "2021-03-01 rent", "2021-03-02 rent", "2021-03-02 help/tax"]
    check_all_or_nothing(archive, reads: files.map(file => "cat kept {file}") + ["history kept"])
  })
}

test "whatever fails, a rebuilt snapshot appears whole or not at all" with scenarios {
  with_tool(() => {
    write_second_night()
    _ = succeed(archive)
    result = simulate(() => run_command("rebuild kept 2021-03-02 out"))
    power_loss()
    if files_in("out/2021-03-02").is_empty() {
      expect result.exit_code != 0
      _ = succeed("rebuild kept 2021-03-02 out")
    }

    expect files_in("out") == files_in("nights")
  })
}

test "whatever fails in archiving and retiring, no snapshot is lost or left in part"
    with scenarios {
  set_time_limit(120s)
  with_tool(() => {
    write_first_night()
    write_second_night()
    dates = ["2021-03-01", "2021-03-02"]
    originals = dates.map(date => files_in("nights/{date}"))
    simulate(() => {
      _ = run_command(archive)
      _ = run_command(retire_all)
    })

    power_loss()
    for index, date in dates {
      left = files_in("nights/{date}")
      expect left.is_empty() or left == originals[index]
    }

    _ = succeed(archive)
    _ = succeed(retire_all)
    power_loss()
    expect files_in("nights").is_empty()
    for index, date in dates {
      _ = succeed("rebuild kept {date} out")
      expect files_in("out/{date}") == originals[index]
    }
  })
}

// Like `cp -r kept copied`, it syncs nothing.
fn copy_archive(_program: Str) -> u8 {
  {
    io.make_folders("copied", durable: false)
    (from, to) = (io.Folder.open_to_read("kept"), io.Folder.open_to_edit("copied"))
    for entry in from.walk(enter: _ => true) {
      if entry.stat.kind is :folder {
        to.make_folders(entry.name, durable: false)
      } else {
        to.save(entry.name, from.read(entry.name), durable: false)
      }
    }
  } catch e {
    return io.report(1, "{e}")
  }

  0
}

test "a power cut loses nothing that was retired into a fresh copy of the archive" with scenarios {
  files: List<(Str, [u8])> = [("rules.json", default_rules)]
  scenarios.run(main.main, autostart: false, files: files, other_programs: copy_archive, () => {
    write_first_night()
    originals = files_in("nights")
    _ = succeed(archive)
    expect run_command("", program: "cp").exit_code == 0
    _ = succeed("retire nights copied")
    power_loss()
    _ = succeed("rebuild copied 2021-03-01 nights")
    expect files_in("nights") == originals
  })
}

test "a long run that fails keeps what it had committed" with scenarios {
  with_tool(() => {
    make_folder("nights")
    _ = succeed(archive)
    dates = List.filled_by(52, day => "{time.Date.from_day_number(day)}")
    for date in dates { write_night(date, [("rent", "Pay 5 [{date}]")]) }
    write_file("kept/days/{dates[51]}.json/in-the-way", "")
    expect run_command(archive).exit_code == 1
    power_loss()
    for date in dates[..50] { expect succeed("cat kept {date} rent") == "Pay 5 [{date}]" }

    // The power cut may have taken the record of a day that wasn't committed.
    listed = files_in("kept/days").size
    expect run_command("verify kept").stdout
      == "50 of {listed} snapshots can be rebuilt byte for byte.\n"
  })
}

fn edition_folders() -> List<Text> {
  Set.of(files_in("kept/editions").keys().map(path => copy path.cut('/').0)).keys().sorted()
}

test "a first run that was stopped for its wrong rules leaves no false editions" with scenarios {
  with_tool(() => {
    make_folder("nights")
    write_file("wrong.json", `{}`)
    _ = succeed("archive nights kept --rules wrong.json")
    write_week()
    write_file("kept/days/2021-03-06.json/in-the-way", "")
    expect run_command("archive nights kept").exit_code == 1
    remove_file("kept/days/2021-03-06.json/in-the-way")
    main_host().edit_disk(disk => { _ = disk.folders.swap_remove("kept/days/2021-03-06.json") })
    _ = succeed(archive)
    expect edition_folders() == ["000001-grants", "000002-rent", "000003-rent"]
  })
}

test "wherever a run stops, the next one leaves just a folder for each edition" with scenarios {
  with_tool(() => {
    write_second_night()
    _ = simulate(() => run_command(archive))
    write_first_night()  // It comes first, so the editions that weren't committed get new numbers.
    _ = succeed(archive)
    answers = succeed("on kept 2021-03-02")
    named = answers.lines().filter_map(line => copy try line.cut_text(" in editions/").1)
    expect named.size == 2 and edition_folders() == named.sorted()
    power_loss()
    expect succeed("verify kept") == "2 of 2 snapshots can be rebuilt byte for byte.\n"
  })
}

test "wherever a run stops, no later night relies on a pack that it left" with scenarios {
  with_tool(() => {
    write_menu_night("2021-03-02")
    _ = simulate(() => run_command(archive))
    power_loss()
    for date in ["2021-03-01", "2021-03-03"] {
      write_menu_night(date)
      _ = succeed(archive)
    }

    power_loss()
    expect files_in("kept/boilerplate").keys().count(name => name.ends_with(".bin")) == 1
    expect succeed("verify kept") == "3 of 3 snapshots can be rebuilt byte for byte.\n"
  })
}

test "wherever a run stops, verify says what can be rebuilt, and a new run mends it"
    with scenarios {
  with_tool(() => {
    write_first_night()
    _ = succeed(archive)
    write_second_night()
    older = read_file("kept/catalog.json")
    _ = simulate(() => run_command(archive))
    second = "kept/days/2021-03-02.json"
    is_half_done = all_files().has(second) and read_file("kept/catalog.json") == older
    expect run_command("verify kept").exit_code == if is_half_done { 1 } else { 0 }

    // Otherwise a simulated cut could change the archive between `rebuild` and `verify`.
    power_loss()
    has_second = all_files().has(second)
    expect_verify_like_rebuild(List.filled_by(if has_second { 2 } else { 1 }, i => date_at(i)))
    _ = succeed(archive)
    expect succeed("verify kept") == "2 of 2 snapshots can be rebuilt byte for byte.\n"
  })
}
