// How much room the archive takes, and what `preview` says of that.
import server/scenarios
import ./helpers {
  archive, files_in, forget_in_catalog, make_folder, preview, retire_all, succeed, with_tool,
  write_night, write_rules,
}
import ./history_model { Night, write_model_as }

fn size_of(folder: Str) -> Int { files_in(folder).values().sum(bytes => bytes.size) }

// Like `write_model`, but each page has two of four long menus, which differ only at their ends.
fn write_menus(nights: [Night], is_late: Bool, menu_size: Size) {
  links = "~".repeat(menu_size)
  write_model_as(nights, is_late, (index, wording, footer) => {
    "[{links}{footer % 4}] Pay {wording} [{links}{footer / 4}] [{index}]"
  })
}

test "wherever and whenever boilerplate repeats, it takes no more room" (nights: [Night; 7])
    with scenarios {
  with_tool(() => {
    make_folder("nights")
    for is_late in [false, true] {
      write_menus(nights, is_late, menu_size: 20_000)
      _ = succeed(archive)
      _ = succeed(retire_all)
    }

    footers = nights.flat_map(night => night.pages.values().map(page => page.1))
    menus = Set.of(footers.map(footer => footer % 4) + footers.map(footer => footer / 4))

    // All the records and the catalog together are smaller than one menu.
    expect (size_of("kept") - size_of("kept/editions")) / 20_000 <= menus.size
    _ = succeed("verify kept")
  })
}

type Bulk = text | boilerplate | log
type Past = nothing | finished_run | stopped_run

test "a preview gives the archive's growth, just if that's over 1 MB" with scenarios {
  with_tool(() => {
    write_rules(`{"boilerplate": [{"from": "[", "to": "]"}], "not_pages": ["*.log"]}`)
    bulk = "~".repeat(each(400_000, 1_100_000))
    (path, text) = match each(Bulk.all) {
      :text => ("b", bulk)
      :boilerplate => ("b", "[{bulk}]")
      :log => ("b.log", bulk)
    }

    past = each(Past.all)
    write_night("2021-03-02", [(path, text)])
    if past is not :nothing {
      make_folder("none")
      _ = succeed("archive none kept --rules rules.json")
    }

    match past {
      :nothing => {}
      :finished_run => _ = succeed(archive)
      :stopped_run => _ = forget_in_catalog(() => { _ = succeed(archive) })
    }

    write_night("2021-03-01", [("a", "=".repeat(each(1, 1_200_000))), (path, text)])
    lines = succeed(preview).lines().map(line => copy line)
    before = size_of("kept")
    _ = succeed(archive)
    growth = size_of("kept") - before
    if growth > 1_000_000 {
      megabytes = (F64(growth) / 1e6).to_fixed(1)
      expect lines[lines.size - 2] == "The archive would grow by about {megabytes} MB."
    } else {
      expect not lines.any(line => line.contains("grow"))
    }
  })
}
