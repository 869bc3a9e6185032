// Generated crawls with failed pages, gone pages and redirects, and a slow model of what `on` and
// `history` say of them.
import server/scenarios { run_command, write_file }
import ./helpers {
  archive, date_at, files_in, make_folder, refused, succeed, with_tool, write_rules,
}
import ./history_model { Wording }
import ./printed_history { read_history }
import ./sites { allow_failed_pages, crawl_rules }

// A page and an index at each level, since a failed index leaves more addresses in doubt.
pub table CrawlAddress | path: Str {
  top_page             | "a"
  top_index            | "index.html"
  help_page            | "help/a"
  help_index           | "help/index.html"
}

type Download = page(Wording) | failed | gone | redirect(CrawlAddress) | missing

pub data Crawl { downloads: [Download; 4], has_died: Bool, is_late: Bool }

fn Crawl.at(self, address: CrawlAddress) -> Download { @downloads[Int(address)] }

pub fn Crawl.is_complete_for(self, address: CrawlAddress, max_failed: Int) -> Bool {
  is_in_doubt = @at(address) is :failed
    or @at(:top_index) is :failed
    or (address is :help_page and @at(:help_index) is :failed)
  not @has_died
    and @downloads.any(download => download is :page(_))
    and @downloads.count(download => download is :failed) <= max_failed
    and not is_in_doubt
}

// Returns the place of a redirect to this target.
fn Crawl.place_of(self, target: CrawlAddress) -> Text {
  var end = target
  for _ in CrawlAddress.all {
    :redirect(next) = @at(end) else return end.path
    end = next
  }

  "/{target.path}"
}

// Writes it in nights/, and without its gone pages and redirects in bare/.
pub fn Crawl.write(self, date: Str) {
  for top in ["nights", "bare"] {
    make_folder("{top}/{date}")
    if not @has_died { write_file("{top}/{date}/done", "") }
    for address in CrawlAddress.all {
      path = "{top}/{date}/{address.path}"
      match @at(address) {
        :page(wording) => write_file(path, "Pay {wording}")
        :failed => write_file(path, "503")
        :gone if top == "nights" => write_file(path, "Not found")
        :redirect(target) if top == "nights" => write_file(path, "url=/{target.path}\"")
        else => {}
      }
    }
  }
}

// Each line of each edition's copy and dates.txt. Their order can depend on moves.
fn edition_lines(kept: Str) -> List<Text> {
  files_in("{kept}/editions")
    .entry_list()
    .flat_map(file => file.value.utf8_lossy().lines().map(line => "{file.key}: {line}"))
    .sorted()
}

fn expect_answers_of_crawls(crawls: [Crawl], address: CrawlAddress, max_failed: Int) {
  was_seen = crawls.any(crawl => crawl.at(address) is :page(_))
  var withdrawals = List<Text>(), is_published = false
  for index, crawl in crawls {
    answer = run_command("on kept {date_at(index)} {address.path}")
    line = answer.stdout.lines().get(1)?.trim_prefix("{address.path}: ") else ""
    is_complete = crawl.is_complete_for(address, max_failed)
    var withdrawal = "withdrawn by {date_at(index)}"
    match crawl.at(address) {
      :page(_) => expect line.starts_with("edition ")
      :redirect(target) if is_complete => {
        expect line == "redirects to {crawl.place_of(target)}"
        withdrawal.add(", redirected to {crawl.place_of(target)}")
      }
      _ if not was_seen => expect answer == refused("no page was ever seen at {address.path}")
      _ if is_complete => expect line == "not published"
      else => expect line.starts_with("unknown")
    }

    if crawl.at(address) is :page(_) {
      is_published = true
    } else if is_complete and is_published {
      withdrawals.push(withdrawal)
      is_published = false
    }
  }

  // Which of these were really moves is left to moves.tests.
  ended =
    read_history().join([]).filter(period => period.path == address.path and period.ending != "")
  expect ended.size == withdrawals.size
  for period in ended {
    expect withdrawals.has(period.ending) or period.ending.starts_with("moved to ")
  }
}

test "any downloads give the model's answers, and the periods that missing files would" (
  crawls: [Crawl; 5],
) with scenarios {
  with_tool(() => {
    max_failed = each(0, 1, 3)
    write_rules(crawl_rules)
    allow_failed_pages(max_failed)
    for top in ["nights", "bare"] { make_folder("{top}") }
    for is_late in [false, true] {
      for index, crawl in crawls {
        if crawl.is_late == is_late { crawl.write(date_at(index)) }
      }

      _ = succeed(archive)
      _ = succeed("archive bare kept-bare --rules rules.json")
    }

    expect edition_lines("kept") == edition_lines("kept-bare")
    for address in CrawlAddress.all { expect_answers_of_crawls(crawls, address, max_failed) }
  })
}
