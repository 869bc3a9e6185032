// Commands that run beside each other, or while another program writes to the snapshots.
import sim
import server/scenarios { check_concurrent, main_host, run_command, write_file }
import ./helpers { archive, files_in, retire_all, succeed, with_tool, write_night }
import ./sites { write_first_night, write_second_night }

table Concurrent | arguments: Str {
  add            | "archive nights kept"
  add_other      | "archive elsewhere kept"
  delete         | "retire nights kept"
  look           | "preview nights kept"
  restore        | "rebuild kept 2021-03-01 nights"
}

test "two commands at once act as if one ran after the other" (
  first: Concurrent,
  second: Concurrent,
) with scenarios {
  set_time_limit(120s)
  with_tool(() => {
    write_first_night()
    _ = succeed(archive)
    write_second_night()
    write_file("elsewhere/2021-03-03/rent", "Pay 7 [3rd]")
    check_concurrent(first.arguments, second.arguments)
  })
}

test "what a crawler writes during a retirement isn't deleted" with scenarios {
  with_tool(() => {
    write_first_night()
    _ = succeed(archive)
    operation = each(1..=150)
    (_, write) = sim.pause_at_file_operation(
      operation,
      1m,
      () => run_command(retire_all),
      _ => write_night("2021-03-01", [("rent", "Pay 9 [1st]")]),
    )

    if operation == 150 { expect write is none }  // So no operation was left out.
    if write is not none {
      expect files_in("nights").values().has(copy "Pay 9 [1st]".bytes)
    }
  })
}

// A program that works inside the snapshot follows it when it's renamed. It adds a file, or
// rewrites one whose turn to be deleted hasn't come.
test "what's written from inside a snapshot as it's retired isn't deleted" with scenarios {
  with_tool(() => {
    write_first_night()
    _ = succeed(archive)
    hidden = "nights/.retiring-2021-03-01"
    name = each("late", "done")
    operation = each(1..=150)
    (result, has_written) = sim.pause_at_file_operation(
      operation,
      1m,
      () => run_command(retire_all),
      _ => {
        is_there = main_host().edit_disk(disk => {
          if name == "late" { disk.is_folder(hidden) } else { disk.files.has("{hidden}/rent") }
        })

        if is_there { write_file("{hidden}/{name}", "new") }
        is_there
      },
    )

    if operation == 150 { expect has_written is none }  // So no operation was left out.
    if has_written == true {
      expect files_in("nights").values().has(copy "new".bytes) and result.exit_code == 1
    }
  })
}

test "a snapshot that's rewritten as it's archived is kept as one version" with scenarios {
  with_tool(() => {
    write_night("2021-03-01", [("done", ""), ("a", "old a"), ("b", "old b")])
    operation = each(1..=300)
    (_, write) = sim.pause_at_file_operation(
      operation,
      1m,
      () => run_command(archive),
      _ => write_night("2021-03-01", [("a", "newer a"), ("b", "newer b"), ("c", "newer c")]),
    )

    if operation == 300 { expect write is none }  // So no operation was left out.
    _ = succeed(archive)
    _ = succeed("rebuild kept 2021-03-01 out")
    texts = files_in("out").values().map(bytes => "{bytes.utf8_lossy()}").sorted()
    expect texts == ["", "old a", "old b"] or texts == ["", "newer a", "newer b", "newer c"]
  })
}
