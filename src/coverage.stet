// Which days have a snapshot that's complete for an address. One that's complete but for a few
// failed pages leaves some addresses in doubt, and for those it counts as incomplete.
import ./timeline { Day }

const index_name = "index.html"

// `failures` has the days on which each failed page failed, by its path.
pub type Coverage { complete_days: List<Day>, failures: Map<Text, Set<Day>> }
  claim @complete_days.is_sorted()

pub fn Coverage.new(take complete_days: List<Day>, take failures: Map<Text, Set<Day>>) -> Coverage {
  proved require complete_days.is_sorted()

  Coverage { complete_days, failures }
}

pub fn Coverage.complete_days_for(self, address: Str) -> List<Day> {
  claim result.is_sorted()

  var days = copy @complete_days
  for path in pages_relied_on(address) {
    if @failures.get(path) is some(failed_on) { days.retain(day => not failed_on.has(day)) }
  }

  days
}

// Returns the paths at which a failed page would leave this address in doubt.
fn pages_relied_on(address: Str) -> List<Text> {
  var paths: List<Text> = [address, index_name]
  for at, byte in address.bytes {
    if byte == '/' { paths.push(address[..at + 1] + index_name) }
  }

  paths
}
