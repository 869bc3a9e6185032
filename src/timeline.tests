// Each character is a day from 1970-01-01 on. A digit is the edition that was seen in a complete
// snapshot, "-" is a complete snapshot without the page, and "?" is a day without evidence.
fn timeline_of(days: Str) -> (Timeline, List<Day>) {
  var timeline = Timeline.new(), complete_days = List<Day>()
  for day, mark in days.bytes {
    if mark != '?' { complete_days.push(day) }
    if mark.to_digit(10) is some(edition) { timeline.record(day, edition) }
  }

  (timeline, complete_days)
}

fn periods_of(days: Str) -> List<(Int, Int, Int, Int?)> {
  (timeline, complete_days) = timeline_of(days)
  timeline.periods(complete_days).map(each => (each.edition, each.first, each.last, each.gone_by))
}

test "a page that changes and changes back has separate periods" {
  expect periods_of("11211") == [(1, 0, 1, none), (2, 2, 2, none), (1, 3, 4, none)]
}

test "a day without evidence neither withdraws a page nor splits its period" {
  expect periods_of("1??1?") == [(1, 0, 3, none)]
}

test "the first complete snapshot without the page withdraws it" {
  expect periods_of("-1?--1") == [(1, 1, 1, 3), (1, 5, 5, none)]
  expect periods_of("--").is_empty()
}

test "each day has its own answer" {
  (timeline, complete_days) = timeline_of("1?1-")
  expect timeline.answer(0, complete_days) == :seen(1)
  expect timeline.answer(each(-1, 1, 4, 2_932_896), complete_days) == :unknown
  expect timeline.answer(3, complete_days) == :not_published
}

type Night = Int where 0 <= it < 8
type Few = Int where 1 <= it <= 2

test "the order in which snapshots arrive makes no difference" (sightings: List<(Night, Few)>) {
  var shuffled = Timeline.new(), days = List.filled(8, u8('?'))
  for (day, edition) in sightings {
    if days[day] != '?' { continue }
    shuffled.record(day, edition)
    days[day] = '0' + u8(edition)
  }

  (ordered, complete_days) = timeline_of(days.utf8_lossy())
  periods = ordered.periods(complete_days)
  expect shuffled.periods(complete_days) == periods
  for period in periods {
    expect shuffled.dates_seen(period) == ordered.dates_seen(period)
  }
}

test "the dates seen leave out the days without evidence" {
  (timeline, complete_days) = timeline_of("2111?1?2")
  expect timeline.dates_seen(timeline.periods(complete_days)[1])
    == "1970-01-02 to 1970-01-04, 1970-01-06"
}
