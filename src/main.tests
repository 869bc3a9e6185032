// The command line. The tests of what the commands do are in end_to_end/, by subject.
import server/scenarios { run_command }
import ./end_to_end/helpers { preview, refused, succeed, with_tool, write_rules }
import ./end_to_end/sites { write_week }

test "mistakes in the arguments and the rules are reported" with scenarios {
  with_tool(() => {
    expect run_command("preview").exit_code == 2
    expect run_command(preview) == refused(`"nights": no such file or folder`)
    write_week()
    write_rules(`{"boilerplate": [{"from": "", "to": "]"}]}`)
    expect run_command(preview)
      == refused(`in the rules file, "boilerplate[0].from": can't be empty`)
  })
}

test "the help shows how to ask for changes" with scenarios {
  with_tool(() => { expect succeed("--help").contains("changes ARCHIVE FROM TO") })
}
