// Snapshots that have symbolic links.
import server/scenarios { CommandResult, read_file, run_command, write_file }
import ./helpers { archive, date_at, make_folder, retire_all, succeed, write_night }
import ./link_helpers { with_links, write_link }

test "a page that's replaced by a link to a copy is still published" with scenarios {
  with_links(() => {
    write_night("2021-03-01", [("rates.html", "Pay 5")])
    write_night("2021-03-02", [("rates-2021.html", "Pay 5")])
    write_link("2021-03-02", "rates.html", "rates-2021.html")
    expect succeed(archive).lines()[1] == "2021-03-02  2 pages, complete"
    expect succeed("history kept rates.html").lines()
      == ["rates.html", "  edition 1, seen 2021-03-01 to 2021-03-02"]
    expect succeed("on kept 2021-03-02 rates.html").lines()[1..]
      == ["rates.html: edition 1, in editions/000001-rates.html"]
    expect succeed("cat kept 2021-03-02 rates.html") == "Pay 5"
  })
}

test "a marker that's a link to a failed crawl's log withdraws nothing" with scenarios {
  with_links(() => {
    write_night("2021-03-01", [("done", "OK"), ("a", "1"), ("b", "2")])
    write_night("2021-03-02", [("crawl.log", "DIED"), ("a", "1")])
    write_link("2021-03-02", "done", "crawl.log")
    expect succeed(archive).lines()[1]
      == "2021-03-02  1 page, incomplete: its marker doesn't say that the crawl finished"
    expect not succeed("history kept").contains("withdrawn")
  })
}

// Where a file or a link can be. `rules_by_path` reads each of these in a different way.
table LinkAddress | path: Str {
  page            | "a.html"
  plain           | "b"
  marker          | "done"
  log             | "crawl.log"
  help_page       | "help/a.html"
  help_more       | "help/b"
}

table Body | text: Str {
  monday   | "Pay 5 [Mon]"
  tuesday  | "Pay 5 [Tue]"
  finished | "OK"
  died     | "DIED"
}

// `link_through` goes on to a.html, so it leads to a file if that address is a link to a folder.
type Item = file(Body) | link_to(LinkAddress) | link_through(LinkAddress) | link_to_folder

fn write_item(date: Str, address: LinkAddress, item: Item) {
  is_below = address.path.has('/')
  up = if is_below { "../" } else { "" }
  match item {
    :file(body) => write_night(date, [(address.path, body.text)])
    :link_to(other) => write_link(date, address.path, up + other.path)
    :link_through(other) => write_link(date, address.path, "{up}{other.path}/a.html")
    :link_to_folder => write_link(date, address.path, if is_below { ".." } else { "help" })
  }
}

// All that the commands say about these snapshots.
fn answers_about(snapshots: Str, kept: Str, night_count: Int) -> List<CommandResult> {
  var commands = ["preview", "archive"].map(name => "{name} {snapshots} {kept} --rules rules.json")
  commands += ["history {kept}", "verify {kept}"]
  for index in 0..night_count {
    commands.push("on {kept} {date_at(index)}")
    for address in LinkAddress.all { commands.push("cat {kept} {date_at(index)} {address.path}") }
  }

  commands.map(command => run_command(command))
}

fn expect_links_like_copies(nights: [Map<LinkAddress, Item>]) {
  with_links(() => {
    make_folder("nights")
    for index, night in nights {
      write_night(date_at(index), [("start.log", "")])
      for address, item in night { write_item(date_at(index), address, item) }
    }

    expect run_command("", program: "copy") == CommandResult {}
    expect answers_about("nights", "kept", nights.size)
      == answers_about("copies", "kept-copies", nights.size)

    originals = run_command("", program: "list")
    _ = succeed(retire_all)
    expect run_command("", program: "list") == CommandResult {}
    for index in 0..nights.size { _ = succeed("rebuild kept {date_at(index)} nights") }
    expect run_command("", program: "list") == originals
  })
}

// An item is drawn for each address, since a drawn Map seldom has both a link and its target.
test "any links give the answers that copies would, and are rebuilt as links" (
  nights: [[Item?; 6]; 3],
) with scenarios {
  expect_links_like_copies(nights.map(items => {
    Map.of_pairs(LinkAddress.all.filter_map(address => (address, try items[Int(address)])))
  }))
}

test "a link is read by the rules for its own path, and not its target's" with scenarios {
  (link, target) = (each(LinkAddress.all), each(LinkAddress.all))
  expect_links_like_copies(Body.all.map(body => {
    Map.of_pairs([(target, Item.file(body)), (link, Item.link_to(target))])
  }))
}

test "a link is followed through links to files and to folders" with scenarios {
  night: List<(LinkAddress, Item)> = [
    (:help_page, :file(:finished)),
    (:plain, :link_to_folder),
    (:page, :link_through(:plain)),
    (:help_more, :link_to_folder),
    (:log, :link_through(:help_more)),
    (:marker, :link_to(:log)),
  ]
  expect_links_like_copies([Map.of_pairs(night)])
}

test "damage to an edition that only a link has is reported, and keeps the snapshot"
    with scenarios {
  with_links(() => {
    write_night("2021-03-01", [("crawl.log", "Pay 5")])
    write_link("2021-03-01", "a", "crawl.log")
    _ = succeed(archive)
    write_file("kept/editions/000001-a/page", "Pay 7")
    result = run_command(each("verify kept", retire_all, "cat kept 2021-03-01 a"))
    expect result.exit_code == 1 and result.stderr.contains("000001-a/page is damaged")
    expect read_file("nights/2021-03-01/crawl.log") == "Pay 5"
  })
}
