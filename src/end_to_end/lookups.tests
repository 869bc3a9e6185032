// What `history` and `on` answer.
import server/scenarios { run_command }
import ./helpers { archive, printed, refused, succeed, with_tool, write_night }
import ./sites { week_history, with_archived_week }

test "a page's history is found by any address that it had" with scenarios {
  with_archived_week(() => {
    expect run_command("history kept") == printed([week_history])
    expect run_command("history kept {each("rent", "help/rent", "/help/rent")}")
      == printed(week_history.lines()[3..])
    expect run_command("history kept tax") == refused("no page was ever seen at tax")
    expect run_command("history nights")
      == refused("nights isn't an archive: it has no catalog.json")
  })
}

test "a day's answer is what was seen, or says that it's unknown" with scenarios {
  with_archived_week(() => {
    expect succeed("on kept 2021-03-02").lines() == [
      "2021-03-02  1 page, unconfirmed: nothing says that the crawl finished",
      "grants: unknown; edition 1 before, on 2021-03-01; edition 1 after, on 2021-03-03",
      "rent: edition 2, in editions/000002-rent",
    ]
    expect succeed("on kept 2021-03-04").lines() == [
      "2021-03-04  no snapshot",
      "grants: unknown; edition 1 before, on 2021-03-03",
      "help/rent: unknown; edition 2 after, on 2021-03-06",
      "rent: unknown; edition 3 before, on 2021-03-03; edition 2 after, on 2021-03-05",
    ]
    expect succeed("on kept 9999-12-31").lines()
      == ["9999-12-31  no snapshot", "help/rent: unknown; edition 2 before, on 2021-03-06"]
    expect succeed("on kept 2021-03-06 grants").lines()[1..] == ["grants: not published"]
  })
}

test "asking about an address also finds where its page was that day" with scenarios {
  with_archived_week(() => {
    expect succeed("on kept 2021-03-03 help/rent").lines()[1..]
      == ["help/rent: not published", "rent: edition 3, in editions/000003-rent"]
  })
}

test "a page's name can't forge a line" with scenarios {
  with_tool(() => {
    write_night("2021-03-01", [("a\nb", "1")])
    _ = succeed(archive)
    expect succeed(each("history kept", "on kept 2021-03-01")).lines().size == 2
  })
}
