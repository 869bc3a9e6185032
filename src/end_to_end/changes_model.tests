// A slow model of `changes`. It takes from `history` which sightings are of one page.
import server/scenarios { CommandResult, run_command }
import ./crawl_model { Crawl, CrawlAddress }
import ./helpers {
  archive, date_at, retire_all, succeed, warning_of_unknown, with_tool, write_rules,
}
import ./printed_history { PrintedPeriod, read_history }
import ./sites { allow_failed_pages, crawl_rules }

data Seen { day: Int, address: CrawlAddress, edition: Text }

fn sightings_of(page: [PrintedPeriod], day_count: Int) -> List<Seen> {
  var sightings = List<Seen>()
  for period in page {
    address =
      CrawlAddress.all.first_where(known => known.path == period.path) else panic("it was crawled")
    for day in 0..day_count {
      if period.includes(date_at(day)) {
        sightings.push(Seen { day, address, edition: period.edition })
      }
    }
  }

  sightings
}

fn is_shown_absent(page: [Seen], day: Int, crawls: [Crawl], max_failed: Int) -> Bool {
  crawl = crawls.get(day) else return false
  nearest = page.filter(seen => seen.day <= day).last_items(1)
    + page.filter(seen => seen.day > day).first_items(1)
  nearest.all(seen => seen.day != day and crawl.is_complete_for(seen.address, max_failed))
}

fn model_changes(
  pages: [List<Seen>],
  from: Int,
  to: Int,
  is_absent: fn([Seen], Int) -> Bool,
) -> List<Text> {
  var lines = List<Text>()
  for address in CrawlAddress.all.sorted_by(known => known.path) {
    for page in pages {
      before = page.first_where(seen => seen.day == from and seen.address == address) else continue
      if is_absent(page, to) {
        lines.push("{address.path}: withdrawn, edition {before.edition}")
      }

      after = page.first_where(seen => seen.day == to) else continue
      edited = "edited, edition {before.edition} to {after.edition}"
      match (after.address != address, after.edition != before.edition) {
        (true, true) => lines.push("{address.path}: moved to {after.address.path} and {edited}")
        (true, false) => lines.push("{address.path}: moved to {after.address.path}")
        (false, true) => lines.push("{address.path}: {edited}")
        (false, false) => {}
      }
    }

    for page in pages {
      after = page.first_where(seen => seen.day == to and seen.address == address) else continue
      if is_absent(page, from) { lines.push("{address.path}: added, edition {after.edition}") }
    }
  }

  lines
}

// Tries every pair of days. The last day has no snapshot.
fn expect_changes_of_model(pages: [List<Seen>], crawls: [Crawl], max_failed: Int) {
  headings =
    List.filled_by(crawls.size + 1, day => { copy succeed("on kept {date_at(day)}").lines()[0] })

  for to in 0..headings.size {
    for from in 0..=to {
      lines = model_changes(pages, from, to, (page, day) => {
        is_shown_absent(page, day, crawls, max_failed)
      })

      total: Text = if lines.size == 1 { "1 page changed." } else { "{lines.size} pages changed." }
      doubtful = [from, to].filter(day => {
        from != to
          and CrawlAddress.all.any(
            address => crawls.get(day)?.is_complete_for(address, max_failed) != true
          )
      })

      expect run_command("changes kept {date_at(from)} {date_at(to)}") == CommandResult {
        stdout: ([headings[from], headings[to]] + lines + [total]).join("\n") + "\n",
        stderr: doubtful.map(day => warning_of_unknown(date_at(day))).join(""),
      }
    }
  }
}

test "any downloads give the model's changes, before and after they're retired" (crawls: [Crawl; 5])
    with scenarios {
  with_tool(() => {
    max_failed = each(0, 3)
    write_rules(crawl_rules)
    allow_failed_pages(max_failed)
    for index, crawl in crawls { crawl.write(date_at(index)) }
    _ = succeed(archive)
    pages = read_history().map(page => sightings_of(page, crawls.size))
    expect_changes_of_model(pages, crawls, max_failed)
    _ = succeed(retire_all)
    expect_changes_of_model(pages, crawls, max_failed)
  })
}
