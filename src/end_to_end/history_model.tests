// Generated sites, and a slow model of their periods of publication.
import server/scenarios { read_file }
import ./helpers {
  archive, date_at, files_in, make_folder, retire_all, succeed, with_tool, write_night,
}
import ./printed_history { read_history }

// Two addresses are enough for a page to move, or to be copied.
pub table HistoryAddress | path: Str {
  rent                   | "rent"
  tax                    | "help/tax"
}

pub type Wording = Int where 0 <= it <= 2
pub type Footer = Int where 0 <= it <= 11

// A night with no pages and no marker has no snapshot. A late one is archived after the others.
pub data Night { pages: Map<HistoryAddress, (Wording, Footer)>, has_finished: Bool, is_late: Bool }

pub type Nights = List<Night> where it.size <= 7

fn Night.is_complete(self) -> Bool { @has_finished and not @pages.is_empty() }

// Writes the nights that are late, or the others. `text_of` takes the night's index first.
pub fn write_model_as(nights: [Night], is_late: Bool, text_of: fn(Int, Wording, Footer) -> Text) {
  for index, night in nights {
    if night.is_late != is_late { continue }
    if night.has_finished { write_night(date_at(index), [("done", "")]) }
    for address, (wording, footer) in night.pages {
      write_night(date_at(index), [(address.path, text_of(index, wording, footer))])
    }
  }
}

pub fn write_model(nights: [Night], is_late: Bool) {
  write_model_as(nights, is_late, (_, wording, footer) => {
    "[{footer}] Pay {wording} [{footer * 7}]"
  })
}

// One period of publication. Its days are indexes into the nights.
data ModelPeriod {
  address: HistoryAddress,
  wording: Wording,
  days: List<Int>,
  gone_by: Int? = none,
}

// Works out the periods of publication a day at a time, in the spec's words.
fn model_periods(nights: [Night], address: HistoryAddress) -> List<ModelPeriod> {
  var periods = List<ModelPeriod>(), current: Int? = none
  for index, night in nights {
    if night.pages.get(address) is some((wording, _)) {
      if current != wording { periods.push(ModelPeriod { address, wording, days: [] }) }
      periods[periods.size - 1].days.push(index)
      current = wording
    } else if night.is_complete() and current is not none {
      periods[periods.size - 1].gone_by = index
      current = none
    }
  }

  periods
}

fn ModelPeriod.dates(self) -> Text {
  starts = @days.filter(day => not @days.has(day - 1))
  ends = @days.filter(day => not @days.has(day + 1))
  List
    .filled_by(starts.size, i => {
      if starts[i] == ends[i] {
        date_at(ends[i])
      } else {
        "{date_at(starts[i])} to {date_at(ends[i])}"
      }
    })
    .join(", ")
}

// `editions` has what `on` said of each wording, such as "edition 2, in editions/000002-rent".
fn expect_dates_of_model(nights: [Night], editions: Map<Int, Text>) {
  periods = HistoryAddress.all.flat_map(address => model_periods(nights, address))
  history = read_history().join([])
  expect history.size == periods.size
  for period in periods {
    (edition, _) = editions[period.wording].cut(',')
    expected = (period.address.path, edition, period.dates())
    ending = history.first_where(
      shown => (shown.path, "edition {shown.edition}", shown.dates) == expected
    )?.ending
    if period.gone_by is some(index) {
      // Which of these it really moved to, if any, is left to moves.tests.
      moves = periods.filter(next => {
        next.wording == period.wording and period.days[period.days.size - 1] < next.days[0] <= index
      })

      expect ending == "withdrawn by {date_at(index)}"
        or moves.any(next => ending == "moved to {next.address.path}")
    } else {
      expect ending == ""
    }
  }

  for wording, edition in editions {
    notes = read_file("kept/{edition.cut_last(' ').1 else ""}/dates.txt") else panic("it's there")
    lines = periods
      .filter(period => period.wording == wording)
      .map(period => "{period.address.path}, seen {period.dates()}")
    expect notes.lines().map(line => copy line).sorted() == lines.sorted()
  }
}

test "any history gives the model's answers, and is rebuilt" (nights: Nights) with scenarios {
  with_tool(() => {
    make_folder("nights")
    var originals = Map<Text, List<u8>>()
    for is_late in [false, true] {
      write_model(nights, is_late)
      for path, bytes in files_in("nights") { originals[path] = bytes }
      _ = succeed(archive)
      _ = succeed(retire_all)
      expect files_in("nights").is_empty()
    }

    var answers = Set<(Int, Text)>()
    for index, night in nights {
      if night.has_finished or not night.pages.is_empty() {
        _ = succeed("rebuild kept {date_at(index)} nights")
      }

      whole_site = succeed("on kept {date_at(index)}")
      expect whole_site.count(": edition ") == night.pages.size
      for address in HistoryAddress.all {
        if not nights.any(each_night => each_night.pages.has(address)) { continue }
        output = succeed("on kept {date_at(index)} {address.path}")
        answer = output.lines()[1].trim_prefix("{address.path}: ")
        if night.pages.get(address) is some((wording, _)) {
          expect answer.starts_with("edition ")
          expect whole_site.lines().has(output.lines()[1])
          answers.add((wording, copy answer))
        } else if night.is_complete() {
          expect answer == "not published"
        } else {
          expect answer.starts_with("unknown")
        }
      }
    }

    expect files_in("nights") == originals

    // Each wording is one edition, and each edition is one wording.
    expect Set.of(answers.map(answer => answer.0)).size == answers.size
    expect Set.of(answers.map(answer => answer.1)).size == answers.size

    expect_dates_of_model(nights, Map.of_pairs(answers.keys()))
    history = succeed("history kept")
    for index, night in nights {
      if not night.is_complete() { expect not history.contains("withdrawn by {date_at(index)}") }
    }
  })
}
