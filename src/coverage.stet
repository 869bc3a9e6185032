// Which days have a snapshot that's complete for an address. One that's complete but for a few
// failed pages leaves some addresses in doubt, and for those it counts as incomplete.
import ./timeline { Day }

const index_name = "index.html"

// `failures` has the days on which each failed page failed, by its path.
pub type Coverage { complete_days: List<Day>, failures: Map<Text, Set<Day>> }
  claim @complete_days.is_sorted()

// A failed page leaves in doubt its own address and all below it, and an index.html also all in its
// folder and below.
pub spec fn leaves_in_doubt(failed: Str, address: Str) -> Bool {
  failed == address or failed == "index.html" or any at in 0..address.size {
    address[at] == '/'
      and (failed.bytes == address.bytes[..at]
        or failed.bytes == address.bytes[..at + 1] + "index.html".bytes)
  }
}

// No snapshot can have both a file at this path and another at the address.
spec fn crowds_out(path: Str, address: Str) -> Bool {
  path == address or (address.starts_with(path) and address.get(path.size) == '/')
}

pub spec fn lists(failures: Map<Text, Set<Day>>, path: Str, day: Day) -> Bool {
  failures.get(path) is some(days) and days.has(day)
}

pub spec fn Coverage.is_complete_for(self, address: Str, day: Day) -> Bool {
  @complete_days.has(day)
    and every failed, days in @failures { not (days.has(day) and leaves_in_doubt(failed, address)) }
}

pub fn Coverage.new(take complete_days: List<Day>, take failures: Map<Text, Set<Day>>) -> Coverage {
  proved require complete_days.is_sorted()

  Coverage { complete_days, failures }
}

pub fn Coverage.complete_days_for(self, address: Str) -> List<Day> {
  claim result.is_sorted()
  claim every day: Day { result.has(day) == @is_complete_for(address, day) }

  // A page is never missed on a night when a failed one left no room for it.
  claim every failed, failed_on in @failures {
    if crowds_out(failed, address) {
      every day in result { not failed_on.has(day) }
    }
  }

  var days = copy @complete_days
  relied_on = pages_relied_on(address)
  for at, path in relied_on {
    invariant every day: Day {
      days.has(day)
        == (@complete_days.has(day)
          and every i in 0..at { not lists(@failures, relied_on[i], day) })
    }

    if @failures.get(path) is some(failed_on) { days.retain(day => not failed_on.has(day)) }
  }

  days
}

// Returns the paths at which a failed page would leave this address in doubt.
fn pages_relied_on(address: Str) -> List<Text> {
  claim every failed: Text { result.has(failed) == leaves_in_doubt(failed, address) }

  var paths: List<Text> = [address, index_name]
  for at, byte in address.bytes {
    if byte != '/' { continue }
    paths.push(address[..at])
    paths.push(address[..at + 1] + index_name)
  }

  paths
}
