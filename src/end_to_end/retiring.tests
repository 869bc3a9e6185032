// What `retire` deletes, and what it keeps.
import server/scenarios { remove_file, run_command }
import ./helpers { all_files, files_in, make_folder, printed, retire_all, succeed, write_night }
import ./sites { week, week_history, with_archived_week }

test "retired snapshots are gone, and can be rebuilt" with scenarios {
  with_archived_week(() => {
    originals = files_in("nights")
    expect succeed(retire_all) == week.map(date => "{date}  checked and retired\n").join("")
    expect files_in("nights").is_empty()
    expect run_command("history kept") == printed([week_history])
    for date in week { _ = succeed("rebuild kept {date} nights") }
    expect files_in("nights") == originals
  })
}

test "a dry run deletes nothing" with scenarios {
  with_archived_week(() => {
    before = all_files()
    expect succeed("{retire_all} --dry-run")
      == week.map(date => "{date}  checked, and would be retired\n").join("")
    expect all_files() == before
  })
}

test "a dry run leaves what a stopped run left" with scenarios {
  with_archived_week(() => {
    write_night(".retiring-2021-03-01", [("rent", "Pay 5 [1st]")])
    before = all_files()
    expect succeed("{retire_all} --dry-run").count("2021-03-01  checked, and would be") == 2
    expect all_files() == before
  })
}

test "a snapshot that isn't archived is kept" with scenarios {
  with_archived_week(() => {
    write_night("2021-03-04", [("rent", "Pay 6 [4th]")])
    expect succeed(retire_all).contains("2021-03-04  kept, since it isn't archived")
    expect files_in("nights").keys() == ["2021-03-04/rent"]
  })
}

table Tampering | message: Str {
  boilerplate   | "rent has changed"
  new_file      | "tax has been added"
  new_folder    | "empty has been added"
  removed       | "rent has been removed"
}

test "a snapshot that has changed in any way is kept" with scenarios {
  with_archived_week(() => {
    tampering = each(Tampering.all)
    match tampering {
      :boilerplate => write_night("2021-03-03", [("rent", "Pay 6 [3rD]")])
      :new_file => write_night("2021-03-03", [("tax", "")])
      :new_folder => make_folder("nights/2021-03-03/empty")
      :removed => remove_file("nights/2021-03-03/rent")
    }

    before = files_in("nights/2021-03-03")
    result = run_command(retire_all)
    expect result.exit_code == 1 and result.stdout.lines().size == 4
    expect result.stderr
      == "editions: 2021-03-03 wasn't retired: {tampering.message} since it was archived\n"
    expect files_in("nights/2021-03-03") == before
  })
}

test "what a stopped run left is checked before it's deleted" with scenarios {
  with_archived_week(() => {
    write_night(".retiring-2021-03-01", [("rent", "Pay 5 [1st]")])
    write_night(".retiring-2021-03-04", [("rent", "Pay 6 [4th]")])
    write_night(".retiring-2021-03-06", [("help/rent", "Pay 9 [6th]")])
    expect run_command(retire_all).exit_code == 1

    // The snapshot of the 6th stays too, since its leftover is in the way.
    expect files_in("nights").keys().sorted() == [
      ".retiring-2021-03-04/rent",
      ".retiring-2021-03-06/help/rent",
      "2021-03-06/done",
      "2021-03-06/help/rent",
    ]
  })
}
