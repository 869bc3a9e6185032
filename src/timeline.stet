// What was seen at one address of the site. Only sightings are stored. Withdrawals and periods of
// publication are worked out from them and from the days that have a complete snapshot, so
// snapshots can arrive in any order, and one can be found incomplete later.
import json { Json }
import time

pub type Day = time.DayNumber
pub type EditionId = Int where it >= 1

// The edition was seen on every day from `first` to `last`.
pub data Run { edition: EditionId, first: Day, last: Day } where first <= last

pub type Timeline { pub readonly runs: List<Run> = [] }
  claim every i in 1..@runs.size { @runs[i - 1].last < @runs[i].first }

pub Timeline is Json

pub type Answer = seen(EditionId) | not_published | unknown

// A stretch in which one edition was published, as far as the snapshots show. `gone_by` is the day
// of the complete snapshot that found the address empty afterward, if it wasn't simply replaced.
pub data Period { edition: EditionId, first: Day, last: Day, gone_by: Day? }

pub fn date_of(day: Day) -> time.Date { time.Date.from_day_number(day) }

pub fn Timeline.new() -> Timeline { Timeline {} }

spec fn Timeline.saw(self, day: Int, edition: Int) -> Bool {
  any run in @runs { run.edition == edition and run.first <= day <= run.last }
}

spec fn Timeline.saw_nothing(self, from: Int, to: Int) -> Bool {
  every run in @runs { run.last < from or to < run.first }
}

// Nothing was seen on any of these days, and none of them has a complete snapshot.
spec fn Timeline.has_no_evidence(self, from: Int, to: Int, complete_days: [Day]) -> Bool {
  @saw_nothing(from, to) and every day in complete_days { day < from or to < day }
}

// Returns how many runs ended before the day.
fn Timeline.count_before(self, day: Day) -> Size {
  claim result <= @runs.size
  claim every i in 0..@runs.size { (i < result) == (@runs[i].last < day) }

  @runs.partition_point(run => run.last < day)
}

pub fn Timeline.edition_on(self, day: Day) -> EditionId? {
  claim if result is some(edition) { @saw(day, edition) } else { @saw_nothing(day, day) }

  run = try @runs.get(@count_before(day))
  if run.first <= day { run.edition } else { none }
}

pub fn Timeline.record(edit self, day: Day, edition: EditionId) {
  require @edition_on(day) is none

  // The sighting is added, and no other day's changes.
  claim every asked: Day {
    @edition_on(asked) == if asked == day { some(edition) } else { (old self).edition_on(asked) }
  }

  at = @count_before(day)
  if at > 0 and @runs[at - 1].edition == edition and @runs[at - 1].last + 1 == day {
    @runs[at - 1] = Run { edition, first: @runs[at - 1].first, last: day }
  } else {
    @runs.insert(at, Run { edition, first: day, last: day })
  }
}

pub fn Timeline.answer(self, day: Day, complete_days: [Day]) -> Answer {
  claim match result {
    :seen(edition) => @saw(day, edition)
    :not_published => @saw_nothing(day, day) and complete_days.has(day)
    :unknown => @saw_nothing(day, day) and not complete_days.has(day)
  }

  if @edition_on(day) is some(edition) { return :seen(edition) }
  if complete_days.has(day) { :not_published } else { :unknown }
}

// For a day without evidence, returns the runs before and after it. It leaves out one that's beyond
// a complete snapshot, since the address was empty in between.
pub fn Timeline.around(self, day: Day, complete_days: [Day]) -> (Run?, Run?) {
  proved require complete_days.is_sorted() and not complete_days.has(day)
  proved require @saw_nothing(day, day)
  claim if result.0 is some(run) { @runs.has(run) }
  claim if result.1 is some(run) { @runs.has(run) }
  claim every run in @runs {
    (result.0 == run) == (run.last < day and @has_no_evidence(run.last + 1, day, complete_days))
      and (result.1 == run)
        == (day < run.first and @has_no_evidence(day, run.first - 1, complete_days))
  }

  at = @count_before(day)
  next_complete = complete_days.partition_point(each => each < day)
  var before: Run? = none, after: Run? = none
  if @runs.get(at - 1) is some(run) {
    if complete_days.get(next_complete - 1) is not some(empty) or empty <= run.last { before = run }
  }

  if @runs.get(at) is some(run) {
    if complete_days.get(next_complete) is not some(empty) or empty >= run.first { after = run }
  }

  (before, after)
}

// Returns the first complete day between this run and the next.
fn Timeline.gap_after(self, index: Size, complete_days: [Day]) -> Day? {
  require index < @runs.size
  proved require complete_days.is_sorted()

  claim if result is some(day) {
    complete_days.has(day) and @runs[index].last < day and @saw_nothing(@runs[index].last + 1, day)
  }

  claim every day in complete_days {
    if @runs[index].last < day and (@runs.get(index + 1) is not some(next) or day < next.first) {
      result is some(first) and first <= day
    }
  }

  last = @runs[index].last
  day = try complete_days.get(complete_days.partition_point(each => each <= last))
  if @runs.get(index + 1) is some(next) and next.first <= day { none } else { day }
}

// Days without evidence don't interrupt a period.
pub fn Timeline.periods(self, complete_days: [Day]) -> List<Period> {
  proved require complete_days.is_sorted()

  // Only a complete snapshot that lacks the page can withdraw it, and the first one always does.
  claim every period in result { @is_withdrawal_backed(period, complete_days) }
  claim every period in result { @is_withdrawal_noticed(period, complete_days) }

  // A period begins and ends with a sighting, and the page is in each complete snapshot between.
  claim every period in result { @has_whole_runs(period) }
  claim every period in result { @is_unbroken(period, complete_days) }

  // The periods are in order, and it takes another edition or a withdrawal to part two of them.
  claim every i in 1..result.size { result[i - 1].is_parted_from(result[i]) }

  // No period reaches over a day on which another edition was seen.
  claim every period in result { @has_one_edition(period) }

  // Every sighting is in a period of its edition.
  claim every run in @runs {
    any period in result { period.covers(run) }
  }

  var periods = List<Period>()
  for index, run in @runs {
    // The claims hold of the periods so far, and only the last of those can still grow.
    invariant every period in periods { @has_one_edition(period) }
    invariant every period in periods { @has_whole_runs(period) }
    invariant every period in periods { @is_withdrawal_noticed(period, complete_days) }
    invariant every i in 1..periods.size { periods[i - 1].is_parted_from(periods[i]) }
    invariant every i in 0..index {
      any period in periods { period.covers(@runs[i]) }
    }

    invariant if periods.last() is some(open) {
      index > 0 and open.first <= open.last and open.last == @runs[index - 1].last
    }

    var first = run.first
    if periods.last() is some(open) and open.edition == run.edition and open.gone_by is none {
      // Nothing was seen between the two runs, and no snapshot there is complete.
      prove @has_no_evidence(open.last + 1, run.first - 1, complete_days)
      first = open.first
      _ = periods.pop()
    }

    gone_by = @gap_after(index, complete_days)
    period = Period { edition: run.edition, first, last: run.last, gone_by }

    // This step keeps the proof quick.
    prove @has_one_edition(period) and @has_whole_runs(period)
    periods.push(period)
  }

  periods
}

spec fn Timeline.is_withdrawal_backed(self, period: Period, complete_days: [Day]) -> Bool {
  if period.gone_by is some(day) {
    complete_days.has(day) and period.last < day and @saw_nothing(period.last + 1, day)
  } else {
    true
  }
}

spec fn Timeline.is_withdrawal_noticed(self, period: Period, complete_days: [Day]) -> Bool {
  every day in complete_days {
    if period.last < day and @saw_nothing(period.last + 1, day) {
      period.gone_by is some(first) and first <= day
    }
  }
}

spec fn Timeline.is_unbroken(self, period: Period, complete_days: [Day]) -> Bool {
  every day in complete_days {
    if period.first <= day <= period.last { @saw(day, period.edition) }
  }
}

spec fn Period.is_parted_from(self, next: Period) -> Bool {
  @last < next.first and (@edition != next.edition or @gone_by is not none)
}

spec fn Timeline.has_one_edition(self, period: Period) -> Bool {
  every run in @runs {
    run.edition == period.edition or run.last < period.first or period.last < run.first
  }
}

spec fn Period.covers(self, run: Run) -> Bool {
  @edition == run.edition and @first <= run.first and run.last <= @last
}

// Returns the days of the period on which the page was seen, in as few runs as there can be.
fn Timeline.runs_in(self, period: Period) -> List<Run> {
  claim every day: Day {
    if @has_whole_runs(period) and @has_one_edition(period) {
      result.any(run => run.first <= day <= run.last)
        == (period.first <= day <= period.last and @saw(day, period.edition))
    }
  }

  claim every i in 1..result.size { result[i - 1].last + 1 < result[i].first }

  from = @count_before(period.first)
  var joined = List<Run>()
  for index in from..@count_before(period.last) + 1 {
    invariant if joined.last() is some(open) { index > from and open.last == @runs[index - 1].last }
    invariant every day: Day {
      joined.any(run => run.first <= day <= run.last)
        == any i in from..index { @runs[i].first <= day <= @runs[i].last }
    }

    run = @runs[index]
    if joined.last() is some(open) and open.last + 1 == run.first {
      joined[joined.size - 1] = Run { ..run, first: open.first }
    } else {
      joined.push(run)
    }
  }

  joined
}

spec fn Timeline.has_whole_runs(self, period: Period) -> Bool {
  period.first <= period.last
    and any run in @runs { run.first == period.first }
    and any run in @runs { run.last == period.last }
}

// Returns the exact days on which the page was seen, as ranges such as "2021-03-01 to 2021-03-04".
pub fn Timeline.dates_seen(self, period: Period) -> Text {
  @runs_in(period).map(run => run.dates()).join(", ")
}

fn Run.dates(self) -> Text {
  if @first == @last { "{date_of(@first)}" } else { "{date_of(@first)} to {date_of(@last)}" }
}
