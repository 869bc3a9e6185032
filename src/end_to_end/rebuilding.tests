// What `rebuild`, `cat` and `verify` give back from a sound archive.
import server/scenarios { run_command }
import ./helpers { all_files, files_in, refused, succeed }
import ./sites { week, with_archived_week }

test "every snapshot is rebuilt exactly, even one that failed" with scenarios {
  with_archived_week(() => {
    for date in week {
      expect succeed("rebuild kept {date} out") == "Rebuilt out/{date}.\n"
    }

    expect files_in("out") == files_in("nights")
    expect succeed("cat kept 2021-03-05 rent") == "Pay 5 [5th]"
    expect succeed("verify kept") == "5 of 5 snapshots can be rebuilt byte for byte.\n"
  })
}

test "a rebuild replaces nothing, and invents nothing" with scenarios {
  with_archived_week(() => {
    before = all_files()
    expect run_command("rebuild kept 2021-03-01 nights")
      == refused(`"nights/2021-03-01": it already exists`)
    expect run_command("rebuild kept 2021-03-01 kept/days")
      == refused("a snapshot can't be rebuilt inside the archive")
    expect run_command("rebuild kept 2021-03-04 out")
      == refused("the archive has no snapshot of 2021-03-04")
    expect run_command("cat kept 2021-03-02 grants")
      == refused("the snapshot of 2021-03-02 has no file grants")
    expect all_files() == before
  })
}
