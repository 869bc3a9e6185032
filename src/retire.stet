// The command that deletes snapshots: `retire`.
import cores
import io
import ./archive
import ./catalog { Catalog }
import ./problem { Problem, warn }
import ./rebuild { Archived }
import ./records { Content, File, Record }
import ./snapshots
import ./timeline { Day, date_of }

// A snapshot gets this name while it's deleted, so that half of one is never taken for a snapshot.
const retiring_prefix = ".retiring-"

fn retiring_name(day: Day) -> Text { "{retiring_prefix}{date_of(day)}" }

// Returns false if an archived snapshot had to be kept.
pub fn retire(nights_path: Path, archive_path: Path, is_dry_run: Bool) -> Bool {
  // Nothing is deleted in a dry run, or in any way but these.
  claim if is_dry_run {
    io.Folder.remove never called and io.Folder.rename_new never called
  }

  claim never uses files except [
    files.read,
    io.Folder.open_to_edit,
    io.Folder.lock,
    io.Folder.sync,
    io.sync_tree,
    io.sync_parent,
    io.Folder.rename_new,
    io.Folder.remove,
  ]

  // Nothing is deleted until all of the archive, and its own name, would survive a power cut.
  claim before io.Folder.remove(_, _, _) {
    io.sync_tree(archive_path) returned _ and io.sync_parent(archive_path) returned _
  }

  // An entry is deleted only if the latest check compared it with the snapshot of the day in its
  // folder's name, and passed. A folder has to be empty by then.
  claim before io.Folder.remove(parent, removed, _) {
    last check(checked_in, checked, archived, _) returned entries
      and checked_in.name == parent.name
      and checked == retiring_name(archived.record.day)
      and (removed == checked or any entry in entries { removed == "{checked}/{entry.name}" })
  }

  archive.require_apart(archive_path, nights_path)
  nights = io.Folder.open_to_edit(nights_path)
  _nights_lock = nights.lock()
  folder = io.Folder.open_to_read(archive_path)
  _archive_lock = folder.lock(shared: true)
  known = archive.load(folder)

  // A run that was killed, or a copy that was just made, may have left the archive only in memory.
  io.sync_tree(archive_path)
  io.sync_parent(archive_path)

  var is_done = true
  for name in nights.list_names() {
    day = snapshots.day_named(name.strip_prefix(retiring_prefix) else continue) else continue
    finish_retiring(nights, folder, known, day, is_dry_run) catch e {
      warn("{nights.name_of(name)} wasn't deleted: {e}")
      is_done = false
      continue
    }

    print_retired(day, is_dry_run)
  }

  for day in snapshots.days_in(nights) {
    if known.snapshot_on(day) is none {
      Console.print("{date_of(day)}  kept, since it isn't archived")
      continue
    }

    retire_day(nights, folder, known, day, is_dry_run) catch e {
      warn("{date_of(day)} wasn't retired: {e}")
      is_done = false
      continue
    }

    print_retired(day, is_dry_run)
  }

  // An earlier run may have been killed before its last deletion was durable.
  nights.sync()
  is_done
}

fn print_retired(day: Day, is_dry_run: Bool) {
  outcome = if is_dry_run { "checked, and would be retired" } else { "checked and retired" }
  Console.print("{date_of(day)}  {outcome}")
}

fn retire_day(nights: io.Folder, folder: io.Folder, known: Catalog, day: Day, is_dry_run: Bool) {
  claim before io.Folder.remove(_, _, _) { last check(extent: Extent.whole) returned _ }

  archived = rebuild.open_day(folder, known, day)
  name = "{date_of(day)}"
  _ = check(nights, name, archived, :whole)
  if is_dry_run { return }

  // Another program may have written to it during the check. It won't find it by the new name.
  hidden = retiring_name(day)
  nights.rename_new(name, hidden)
  entries = check(nights, hidden, archived, :whole) catch e {
    nights.rename_new(hidden, name)
    fail e
  }

  delete(nights, hidden, entries)
}

// Deletes what a run that was stopped has left of a snapshot.
fn finish_retiring(
  nights: io.Folder,
  folder: io.Folder,
  known: Catalog,
  day: Day,
  is_dry_run: Bool,
) {
  name = retiring_name(day)
  entries = check(nights, name, rebuild.open_day(folder, known, day), :remains)
  if not is_dry_run { delete(nights, name, entries) }
}

// A program that works inside the folder can still write to it. So this stops at a file that has
// changed since it was listed, or at a folder that has gained one.
fn delete(nights: io.Folder, name: Str, entries: [io.Entry]) {
  for entry in reverse entries {
    path = "{name}/{entry.name}"
    if entry.stat.kind is not :folder and nights.stat(path) != entry.stat {
      fail changed(entry.name, "has changed")
    }

    nights.remove(path, durable: false)
  }

  nights.remove(name)
}

type Extent = whole | remains

// Fails unless the archive rebuilds everything in the folder. It compares the bytes themselves, as
// read from the archive's files, and doesn't rely on a hash. Returns the entries that it compared.
fn check(nights: io.Folder, name: Str, archived: Archived, extent: Extent) -> List<io.Entry> {
  claim never uses files except [files.read]
  claim if succeeds {
    any io.Folder.subfolder(parent, opened) returned snapshot {
      parent.name == nights.name
        and opened == name
        and has_compared_all(snapshot.name, result, archived.record, extent)
    }
  }

  snapshot = nights.subfolder(name)
  entries = snapshots.list(snapshot)
  if extent is :whole {
    present = Set.of(entries.map(entry => entry.name))
    for entry in archived.record.entries {
      if not present.has(entry.path) { fail changed(entry.path, "has been removed") }
    }
  }

  contents = Map.of(archived.record.entries, entry => (entry.path, entry.content))
  _ = cores.map(entries, entry => check_entry(snapshot, entry, archived, contents))
  prove every entry in entries { check_entry(entry: entry) returned _ }
  prove every check_entry(within, _, used, _) returned _ {
    within.name == snapshot.name and used.record == archived.record
  }

  prove every entry in entries {
    any check_entry(within, checked, used, _) returned _ {
      within.name == snapshot.name and checked == entry and used.record == archived.record
    }
  }

  prove extent is :remains or every kept in archived.record.entries {
    any entry in entries { entry.name == kept.path }
  }

  prove any snapshots.list(listed) returned all { listed.name == snapshot.name and all == entries }
  prove has_compared_all(snapshot.name, entries, archived.record, extent)
  entries
}

// The folder was listed, and each entry was found to be the same as the record's of that name.
spec fn has_compared_all(folder: Str, entries: [io.Entry], record: Record, extent: Extent) -> Bool {
  any snapshots.list(listed) returned all {
    listed.name == folder
      and all == entries
      and every entry in entries {
        any check_entry(within, checked, archived, _) returned _ {
          within.name == folder and checked == entry and archived.record == record
        }
      }
      and (extent is :remains or every kept in record.entries {
        any entry in entries { entry.name == kept.path }
      })
  }
}

fn check_entry(
  snapshot: io.Folder,
  entry: io.Entry,
  archived: Archived,
  contents: Map<Text, Content<File>>,
) {
  proved require every path, content in contents {
    archived.record.entries.has(records.Entry { path, content })
  }

  claim if succeeds {
    any kept in archived.record.entries {
      kept.path == entry.name and was_found_same(snapshot.name, entry, kept.content)
    }
  }

  content = contents.get(entry.name) else fail changed(entry.name, "has been added")
  if not is_same(snapshot, entry, archived, content) { fail changed(entry.name, "has changed") }
}

spec fn was_found_same(folder: Str, entry: io.Entry, content: Content<File>) -> Bool {
  match content {
    :folder => entry.stat.kind is :folder
    :link(target) | :linked_file(target, _) => entry.stat.kind is :link
      and any snapshots.link_target(within, path) returned found {
        within.name == folder and path == entry.name and found == target
      }
    :file(file) => entry.stat.kind is :file and any io.Folder.read(within, path, _) returned found {
      within.name == folder
        and path == entry.name
        and any Archived.bytes_of(_, asked) returned rebuilt { asked == file and rebuilt == found }
    }
  }
}

fn is_same(
  snapshot: io.Folder,
  entry: io.Entry,
  archived: Archived,
  content: Content<File>,
) -> Bool {
  kind = entry.stat.kind
  match content {
    :folder => kind is :folder
    :link(target) => kind is :link and snapshots.link_target(snapshot, entry.name) == target
    :linked_file(target, file) => {
      _ = archived.bytes_of(file)  // `cat` needs this copy, which may not be the target's own.
      kind is :link and snapshots.link_target(snapshot, entry.name) == target
    }
    :file(file) => kind is :file and snapshot.read(entry.name) == archived.bytes_of(file)
  }
}

fn changed(path: Str, how: Str) -> Problem {
  Problem { message: "{path} {how} since it was archived" }
}
