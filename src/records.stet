// A day's record, which is saved as days/DATE.json. This uses no files.
import codec
import json { Json }
import sha256
import system { FileTime }
import ./packs { Kept }
import ./timeline { Day, EditionId }

// All that's needed to rebuild one snapshot from the editions. Its list of boilerplate is the
// pieces in `boilerplate`, where earlier versions put them all, and then those in `kept`.
pub data Record {
  day: Day,
  entries: List<Entry> = [],
  boilerplate: List<List<u8>> = [],
  kept: List<Kept> = [],
}

pub Record is Json { is_saved = true }

pub data Entry { path: Text, content: Content<File> }

// What's at a path of a snapshot. `F` is what's known of a file, as it was found or recorded.
//
// A `link` leads to no file, or was archived before links were followed. A `linked_file` is rebuilt
// as a link, and in all else is a file at the link's own path.
pub type Content<F> = folder | link(target: Text) | file(F) | linked_file(target: Text, file: F)

pub data File { sha256: Text, modified: FileTime, source: Source }

// `boilerplate` has an index into that day's list for each of the edition's slots.
pub type Source = edition(id: EditionId, boilerplate: List<Size>) | other_file

pub fn hash(bytes: [u8]) -> Text { codec.hex(sha256.sha256(bytes)) }

pub fn Content.as_file(self) -> read F? {
  match self {
    :file(file) | :linked_file(_, file) => file
    :folder | :link(_) => none
  }
}

// What has to be the same in two copies of a snapshot's entry.
pub type Fingerprint = folder | link(target: Text) | file(sha256: Text)

pub fn Content.fingerprint(self, hash_of: fn(F) -> Text) -> Fingerprint {
  match self {
    :folder => :folder
    :link(target) | :linked_file(target, _) => :link(target)
    :file(file) => :file(hash_of(file))
  }
}

// Returns none unless it's a page.
pub fn Entry.edition(self) -> EditionId? {
  if (try @content.as_file()).source is :edition(id, _) { id } else { none }
}

// How JSON spells the case `file`, up to its first field's value. The test below holds it to that.
const before_file_hash = `{"file":{"sha256":"`

// Returns the files' hashes that can still be read in a record that's too torn to parse. A linked
// file's is passed over, since the file that it leads to has an entry too.
pub fn hashes_left_in(torn: [u8]) -> Set<Text> {
  text = torn.utf8_lossy()
  starts = text.split_text(before_file_hash).map(rest => copy rest.first_bytes(64))
  Set.of(starts[1..].filter(digits => codec.from_hex(digits)?.size == 32))
}

test "a record that's cut off anywhere still shows each hash that's whole" {
  hashes = [hash("a"), hash("b")]
  entries = hashes.map(digits => {
    file = File { sha256: digits, modified: FileTime.from_seconds(0), source: :other_file }
    Entry { path: "a", content: :file(file) }
  })

  saved = json.encode(Record { day: 0, entries })
  for size in 0..=saved.size {
    torn = saved[..size]
    expect hashes_left_in(torn) == Set.of(hashes.filter(digits => torn.contains(digits)))
  }
}
