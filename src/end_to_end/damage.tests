// An archive whose files were removed, emptied or edited.
import server/scenarios { read_file, remove_file, run_command, write_file }
import ../records
import ./helpers { archive, date_at, files_in, refused, retire_all, succeed, with_tool }
import ./sites { menu, with_archived_week, write_menu_night }

// Each of these is needed for 2021-03-05.
table Stored | path: Text {
  edition    | "kept/editions/000002-rent/page"
  record     | "kept/days/2021-03-05.json"
  error_page | "kept/other/{records.hash("Error 503")}"
}

type Damage = removed | emptied | edited

fn damage(stored: Stored, kind: Damage) {
  text = read_file(stored.path) else panic("it was stored")
  match kind {
    :removed => remove_file(stored.path)
    :emptied => write_file(stored.path, "")
    :edited => write_file(stored.path, text.replace("5", "7"))
  }
}

test "damage to the archive is reported, and gives no wrong bytes" with scenarios {
  with_archived_week(() => {
    damage(each(Stored.all), each(Damage.all))
    verified = run_command("verify kept")
    expect verified.exit_code == 1 and verified.stderr.contains("2021-03-05 can't be rebuilt")
    expect run_command("rebuild kept 2021-03-05 out").exit_code == 1
    expect files_in("out").is_empty()
  })
}

test "a snapshot is kept if the archive is damaged" with scenarios {
  with_archived_week(() => {
    damage(each(Stored.all), each(Damage.all))
    before = files_in("nights/2021-03-05")
    expect run_command(retire_all).exit_code == 1
    expect files_in("nights/2021-03-05") == before
  })
}

test "one day's record isn't taken for another's" with scenarios {
  with_archived_week(() => {
    other = read_file("kept/days/2021-03-01.json") else panic("it was stored")
    write_file("kept/days/2021-03-03.json", other)
    expect run_command("cat kept 2021-03-03 rent")
      == refused("kept/days/2021-03-03.json is damaged")
  })
}

test "a damaged pack is reported, and spoils only the pages that need it" with scenarios {
  with_tool(() => {
    for index in 0..2 { write_menu_night(date_at(index)) }
    _ = succeed(archive)
    pack = "kept/boilerplate/2021-03-01.bin"
    kind = each(Damage.all)
    match kind {
      :removed => remove_file(pack)
      :emptied => write_file(pack, "")
      :edited => write_file(pack, menu.upper_ascii())
    }

    before = files_in("nights")
    for command in ["verify kept", retire_all, "cat kept 2021-03-02 rent"] {
      result = run_command(command)
      expect result.exit_code == 1 and result.stderr.contains("{pack} is damaged")
    }

    expect files_in("nights") == before and succeed("cat kept 2021-03-02 form") == "Sign"
    if kind is :edited { return }  // Like an edition's copy, it isn't read by `archive`.
    write_menu_night("2021-03-03")
    expect run_command(archive).stderr.contains("{pack} is damaged")
    expect succeed("cat kept 2021-03-03 rent") == "[{menu}] Pay 5"
  })
}
