// The command line. It exits with 1 if anything couldn't be done, and with 2 for a wrong argument.
import cli
import time
import ./condense
import ./lookup
import ./problem { warn }
import ./rebuild
import ./retire

// Condenses nightly copies of a site into one folder for each real edition of a page.
type Command =
  // show what the archive would hold, and change nothing
  | preview(snapshots: cli.File, archive: cli.File, RulesOption)
  // add the new snapshots to the archive
  | archive(snapshots: cli.File, archive: cli.File, RulesOption)
  // delete each snapshot that the archive rebuilds byte for byte
  | retire(snapshots: cli.File, archive: cli.File, RetireOptions)
  // list the editions, moves and withdrawals of every page, or of one
  | history(archive: cli.File, page: Text?)
  // say what was published on a day, on the whole site or on one page
  | on(archive: cli.File, date: time.Date, page: Text?)
  // list the pages that were added, edited, moved or withdrawn between two days
  | changes(archive: cli.File, from: time.Date, to: time.Date)
  // print a file exactly as it was in a day's snapshot
  | cat(archive: cli.File, date: time.Date, page: Text)
  // make a day's snapshot again, as INTO/DATE
  | rebuild(archive: cli.File, date: time.Date, into: cli.File)
  // check that every archived snapshot can be rebuilt
  | verify(archive: cli.File)

data RulesOption {
  rules: cli.File?,  // the site's boilerplate, and how to tell that a snapshot is complete
}

data RetireOptions {
  dry_run: Bool,  // check the snapshots, and delete nothing
}

Command is cli.Cli
RulesOption is cli.Cli { rules as "--rules FILE" }

// An address may be written as in a URL, with a slash first.
fn path_of(address: Str) -> Str { address.trim_prefix("/") }

// Returns false if part of the work was left undone, which has then been reported.
fn run(command: Command) -> Bool {
  match command {
    :preview(nights, archive, option) => {
      return condense.preview(nights.path(), archive.path(), option.rules?.path())
    }
    :archive(nights, archive, option) => {
      return condense.add_to_archive(nights.path(), archive.path(), option.rules?.path())
    }
    :retire(nights, archive, options) => {
      return retire.retire(nights.path(), archive.path(), options.dry_run)
    }
    :history(archive, page) => lookup.history(archive.path(), page.map(address => path_of(address)))
    :on(archive, date, page) => {
      lookup.published_on(archive.path(), date.day_number(), page.map(address => path_of(address)))
    }
    :changes(archive, from, to) => {
      lookup.changes_between(archive.path(), from.day_number(), to.day_number())
    }
    :cat(archive, date, page) => {
      rebuild.print_file(archive.path(), date.day_number(), path_of(page))
    }
    :rebuild(archive, date, into) => rebuild.rebuild(archive.path(), date.day_number(), into.path())
    :verify(archive) => return rebuild.verify(archive.path())
  }

  true
}

fn main() -> u8 {
  command = cli.read<Command>("editions") catch e { return cli.report(e) }
  if command is :changes(_, from, to) and from > to {
    return cli.report(cli.invalid("editions", "FROM is later than TO"))
  }

  is_done = run(command) catch e {
    warn("{e}")
    return 1
  }

  if is_done { 0 } else { 1 }
}
