// What an archive knows about the site, and how a snapshot is added to it. This uses no files.
import json { Json }
import ./boilerplate { Slot }
import ./coverage { Coverage }
import ./findings { Found, FoundFile, FoundPage, redirects_in, summarize }
import ./pages { Page }
import ./records { Content, Entry, File, Source }
import ./redirects { Place, Redirects }
import ./site_rules { Rules, Snapshot }
import ./timeline { Day, EditionId, Timeline }

// One text of a page, boilerplate aside. The archive keeps a whole copy as it was first archived,
// and `slots` says where that copy has its boilerplate.
pub data Edition { key: Text, folder: Text, file_name: Text, slots: List<Slot>, title: Text }

pub type Catalog {
  pub rules: Rules,
  pub readonly snapshots: List<Snapshot> = [],
  pub readonly editions: List<Edition> = [],  // edition 1 is the first
  pub readonly addresses: Map<Text, Timeline> = Map(),
  pub readonly redirects: Redirects = Redirects.new(),
  other_files: Set<Text> = Set(),  // the hashes of the stored files that aren't pages
}
  claim every i in 1..@snapshots.size { @snapshots[i - 1].day < @snapshots[i].day }

pub Catalog is Json { is_saved = true }

// A snapshot's file that the archive doesn't have yet, and where it's to be kept.
pub data NewFile { path: Text, sha256: Text, size: Size, stored_at: Text }

// What has to be written for a snapshot that was added. The entries are sorted by path, and
// `boilerplate` has each piece of theirs once.
pub data Addition {
  day: Day,
  entries: List<Entry> = [],
  boilerplate: List<List<u8>> = [],
  new_files: List<NewFile> = [],
}

pub fn other_file_path(hash_of_file: Str) -> Text { "other/{hash_of_file}" }

pub fn Edition.copy_path(self) -> Text { "{@folder}/{@file_name}" }

pub fn Catalog.new(rules: Rules) -> Catalog { Catalog { rules } }

pub fn Catalog.snapshot_on(self, day: Day) -> read Snapshot? {
  @snapshots.first_where(snapshot => snapshot.day == day)
}

pub fn Catalog.edition(self, id: EditionId) -> read Edition { @editions[id - 1] }

fn Catalog.complete_days(self) -> List<Day> {
  claim result.is_sorted()

  // A day is listed if and only if it has a snapshot, and that one is complete.
  claim every day: Day {
    result.has(day)
      == (@snapshot_on(day) is some(snapshot) and @rules.status(snapshot) is :complete)
  }

  @rules.complete_days(@snapshots)
}

pub spec fn Catalog.is_complete_for(self, address: Str, day: Day) -> Bool {
  @snapshot_on(day) is some(snapshot)
    and @rules.status(snapshot) is :complete
    and every failed in snapshot.failed_paths { not coverage.leaves_in_doubt(failed, address) }
}

pub fn Catalog.coverage(self) -> Coverage {
  // A day counts for an address if and only if its snapshot is complete, and no page that failed in
  // it leaves the address in doubt.
  claim every address: Text {
    every day: Day {
      result.is_complete_for(address, day) == @is_complete_for(address, day)
    }
  }

  var failures = Map<Text, Set<Day>>()
  for index, snapshot in @snapshots {
    invariant every path: Text {
      every day: Day {
        coverage.lists(failures, path, day) == any i in 0..index {
          @snapshots[i].day == day and @snapshots[i].failed_paths.has(path)
        }
      }
    }

    add_failures(edit failures, snapshot)
  }

  Coverage.new(@complete_days(), failures)
}

fn add_failures(edit failures: Map<Text, Set<Day>>, snapshot: Snapshot) {
  claim every path: Text {
    every day: Day {
      coverage.lists(failures, path, day)
        == (coverage.lists(old failures, path, day)
          or (day == snapshot.day and snapshot.failed_paths.has(path)))
    }
  }

  for at, failed in snapshot.failed_paths {
    invariant every path: Text {
      every day: Day {
        coverage.lists(failures, path, day)
          == (coverage.lists(old failures, path, day)
            or (day == snapshot.day and snapshot.failed_paths[..at].has(path)))
      }
    }

    failures.get_or_insert(failed, Set()).add(snapshot.day)
  }
}

// A redirect says that no page is published at its address, so it counts only on a day that's
// complete for that address.
pub fn Catalog.redirect_on(self, path: Str, day: Day, covered: Coverage) -> Place? {
  place = try @redirects.place_on(path, day)
  if covered.complete_days_for(path).has(day) { place } else { none }
}

pub fn Catalog.pages(self) -> List<Page> {
  // No night withdraws a page from an address that it leaves in doubt.
  claim every page in result {
    every stay in page.stays {
      if stay.period.gone_by is some(day) { @is_complete_for(stay.path, day) }
    }
  }

  claim every page in result { page.is_in_order() }

  pages.follow(@addresses, @redirects, @editions.map(edition => edition.title), @coverage())
}

pub fn Catalog.edition_at(self, path: Str, day: Day) -> EditionId? {
  (try @addresses.get(path)).edition_on(day)
}

// Whether the entries have just the pages that were seen that day, as the same editions.
pub fn Catalog.agrees_with(self, day: Day, entries: [Entry]) -> Bool {
  var page_count = 0
  for entry in entries {
    id = entry.edition() else continue
    if @edition_at(entry.path, day) != id { return false }
    page_count += 1
  }

  @snapshot_on(day)?.page_count == page_count
}

// The entry says all that was found. A page is seen on that day as an edition that has its key.
spec fn Catalog.has_recorded(self, found: Found, entry: Entry, addition: Addition) -> Bool {
  entry.path == found.path and match found.content {
    :folder => entry.content is :folder
    :link(target) => entry.content is :link(kept) and kept == target
    :file(file) => entry.content is :file(kept) and @is_record_of(kept, found.path, file, addition)
    :linked_file(target, file) => entry.content is :linked_file(kept_target, kept)
      and kept_target == target
      and @is_record_of(kept, found.path, file, addition)
  }
}

spec fn Catalog.is_record_of(
  self,
  kept: File,
  path: Str,
  file: FoundFile,
  addition: Addition,
) -> Bool {
  kept.sha256 == file.sha256
    and kept.modified == file.modified
    and @is_source(kept.source, path, file, addition)
}

spec fn Catalog.is_source(
  self,
  source: Source,
  path: Str,
  file: FoundFile,
  addition: Addition,
) -> Bool {
  page = file.page else return source is :other_file and @other_files.has(file.sha256)
  source is :edition(id, indexes)
    and @editions.get(id - 1)?.key == page.key
    and @edition_at(path, addition.day) == id
    and addition.lists(indexes, page.boilerplate)
}

spec fn Addition.lists(self, indexes: [Size], pieces: [List<u8>]) -> Bool {
  indexes.size == pieces.size and every i, index in indexes { @boilerplate.get(index) == pieces[i] }
}

// No edition from this index on has the key of an earlier one.
spec fn Catalog.has_new_keys_from(self, from: Int) -> Bool {
  every later in max(from, 0)..@editions.size {
    every earlier in 0..later { @editions[earlier].key != @editions[later].key }
  }
}

pub fn Catalog.add(edit self, day: Day, entries: [Found]) -> Addition {
  require @snapshot_on(day) is none

  // The snapshot is added, and each of its entries is recorded.
  claim @rules == old @rules
  claim is_permutation(@snapshots, old @snapshots + [summarize(day, entries)])
  claim result.day == day and result.entries.size == entries.size
  claim every i, found in entries { @has_recorded(found, result.entries[i], result) }

  // No other sighting is added, changed or lost.
  claim every path: Text {
    every asked: Day {
      @edition_at(path, asked) == (old self).edition_at(path, asked)
        or (asked == day and any found in entries { found.is_page_at(path) })
    }
  }

  // The editions that earlier snapshots are rebuilt from stay as they are, and none is repeated.
  claim (old @editions).is_prefix_of(@editions) and @has_new_keys_from(old @editions.size)

  @snapshots.insert(@snapshots.partition_point(each => each.day < day), summarize(day, entries))
  for path, place in redirects_in(entries) { @redirects.record(path, day, place) }
  var draft = Draft { addition: Addition { day } }
  for index, edition in @editions {
    invariant draft.indexes(@editions[..index])

    draft.ids_by_key[edition.key] = index + 1
  }

  for index, entry in entries {
    spec addition = draft.addition

    invariant draft.indexes(@editions)
    invariant addition.day == day and addition.entries.size == index
    invariant every i in 0..index { @has_recorded(entries[i], addition.entries[i], addition) }
    invariant every path: Text {
      every asked: Day {
        @edition_at(path, asked) == (old self).edition_at(path, asked)
          or (asked == day and any found in entries { found.is_page_at(path) })
      }
    }

    invariant (old @editions).is_prefix_of(@editions) and @has_new_keys_from(old @editions.size)

    content: Content<File> = match entry.content {
      :folder => :folder
      :link(target) => :link(target)
      :file(file) => :file(file.kept_in(@add_file(entry.path, file, edit draft)))
      :linked_file(target, file) => {
        :linked_file(target, file.kept_in(@add_file(entry.path, file, edit draft)))
      }
    }

    draft.addition.entries.push(Entry { path: entry.path, content })
  }

  take draft.addition
}

// An Addition that's being made, and the indexes that keep anything from being stored twice.
type Draft {
  addition: Addition,
  ids_by_key: Map<Text, EditionId> = Map(),
  boilerplate_indexes: Map<List<u8>, Size> = Map(),
}
  claim every piece, index in @boilerplate_indexes { @addition.boilerplate.get(index) == piece }

spec fn Draft.indexes(self, editions: [Edition]) -> Bool {
  every key, id in @ids_by_key { editions.get(id - 1)?.key == key }
    and every edition in editions { @ids_by_key.has(edition.key) }
}

spec fn Addition.only_gains_boilerplate(self, later: Addition) -> Bool {
  later.day == @day and later.entries == @entries and @boilerplate.is_prefix_of(later.boilerplate)
}

fn Catalog.add_file(edit self, path: Str, file: FoundFile, edit draft: Draft) -> Source {
  proved require draft.indexes(@editions)
  claim draft.indexes(@editions)
  claim @rules == old @rules and @snapshots == old @snapshots
  claim (old draft.addition).only_gains_boilerplate(draft.addition)
  claim @is_source(result, path, file, draft.addition)
  claim every kept in old @other_files { @other_files.has(kept) }
  claim (old @editions).is_prefix_of(@editions) and @has_new_keys_from(old @editions.size)
  claim every other: Text {
    every asked: Day {
      @edition_at(other, asked) == (old self).edition_at(other, asked)
        or (other == path
          and asked == draft.addition.day
          and file.role is :page
          and (old self).edition_at(other, asked) is none)
    }
  }

  page = file.page else {
    if not @other_files.has(file.sha256) {
      @other_files.add(file.sha256)
      draft.store(file, other_file_path(file.sha256))
    }

    return :other_file
  }

  id = draft.ids_by_key.get_or_insert(page.key, @editions.size + 1)
  if id > @editions.size {
    edition = new_edition(id, path, page)
    draft.store(file, edition.copy_path())
    @editions.push(edition)
  }

  // allow(slow-guard): the loop is a binary search.
  @addresses.get_or_insert(path, Timeline.new()).record(draft.addition.day, id)
  :edition(id, draft.indexes_of(page.boilerplate))
}

fn Draft.store(edit self, file: FoundFile, stored_at: Str) {
  @addition.new_files.push(NewFile {
    path: file.real_path,
    sha256: file.sha256,
    size: file.size,
    stored_at,
  })
}

fn Draft.indexes_of(edit self, pieces: [List<u8>]) -> List<Size> {
  claim @addition.lists(result, pieces)
  claim (old @addition).only_gains_boilerplate(@addition)
  claim identical(@ids_by_key, old @ids_by_key) and @addition.new_files == old @addition.new_files

  var indexes = List<Size>()
  for piece in pieces {
    edit stored = @addition.boilerplate
    index = @boilerplate_indexes.get_or_insert(piece, stored.size)
    if index == stored.size { stored.push(piece) }
    indexes.push(index)
  }

  indexes
}

// The number makes the folder's name unique. The rest is for people, and is short and plain enough
// for any disk.
fn new_edition(id: EditionId, path: Str, page: FoundPage) -> Edition {
  claim result.key == page.key and result.slots == page.slots and result.title == page.title

  var label = ""
  for c in path.last_bytes(80).chars {
    label.push_char(if c is 'a'..='z' | 'A'..='Z' | '0'..='9' | '.' | '_' { c } else { '-' })
  }

  file_name = match label.cut_last('.') {
    (_, some(extension)) if not extension.is_empty() and not extension.has('-') =>
      "page.{extension}"
    else => "page"
  }

  folder = "editions/{id.zero_pad(6)}-{label}"
  Edition { key: page.key, folder, file_name, slots: page.slots, title: page.title }
}
