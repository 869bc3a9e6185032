# editions

`editions` is a command for people who have saved a whole website every night, and now have years of nearly identical copies. It condenses those *snapshots* into an archive with one folder for each real *edition* of a page. Text that changes by itself, such as the date in a footer, is *boilerplate*. You declare it, and it then makes no new edition.

The archive tells you what was published on any day, what changed between two days, and where each page has moved. It can rebuild any snapshot byte for byte, so the program can then delete the copies for you. A crawl that failed or didn't finish is never taken as evidence that a page was withdrawn.

## A first run

Build the program with `stet release -o out/editions`, and put out/ on your PATH.

The snapshots have to be folders named YYYY-MM-DD, side by side. To try the program, run these lines in an empty folder. They make three small snapshots, of which the second died early. They also make a rules file, which says that the footer is boilerplate, and that a finished crawl leaves a file named `done`.

```sh
mkdir -p nights/2021-03-01 nights/2021-03-02 nights/2021-03-03/help
echo 'Pay 5. <footer>1 March</footer>' > nights/2021-03-01/rent.html
echo 'Apply now.' > nights/2021-03-01/grants.html
echo 'Pay 5. <footer>2 March</footer>' > nights/2021-03-02/rent.html
echo 'Pay 5. <footer>3 March</footer>' > nights/2021-03-03/help/rent.html
touch nights/2021-03-01/done nights/2021-03-03/done
echo '{"boilerplate": [{"from": "<footer>", "to": "</footer>"}],
       "finished_marker": {"file": "done"}}' > rules.json
```

The main job takes three commands. Here the archive is the folder `kept`.

```sh
editions preview nights kept --rules rules.json  # shows what the archive would hold
editions archive nights kept --rules rules.json  # makes the archive
editions retire nights kept                      # checks each snapshot, and then deletes it
```

Now ask for the history of each page.

```sh
editions history kept
```

```text
grants.html
  edition 1, seen 2021-03-01
  withdrawn by 2021-03-03
rent.html
  edition 2, seen 2021-03-01 to 2021-03-02
  moved to help/rent.html
  edition 2, seen 2021-03-03
```

The page on rent has just one edition, since only its footer changed. The page on grants was missing on 2 March too, but that crawl didn't finish, so it doesn't count as withdrawn until 3 March.

You can also compare two days.

```sh
editions changes kept 2021-03-01 2021-03-03
```

```text
2021-03-01  2 pages, complete
2021-03-03  1 page, complete
grants.html: withdrawn, edition 1
rent.html: moved to help/rent.html
2 pages changed.
```

This brings back a snapshot that was deleted.

```sh
editions rebuild kept 2021-03-02 restored
```

```text
Rebuilt restored/2021-03-02.
```

As more nights arrive, run `archive` and `retire` again. The archive remembers its rules, so you can leave out `--rules`. **After `retire`, the archive is your only copy.** Back it up as a whole, and don't edit it.

## The commands

| Command | What it does |
|-|-|
| `preview SNAPSHOTS ARCHIVE` | It shows what `archive` would do, and changes nothing. If the archive would grow by over 1 MB, it says by how much. |
| `archive SNAPSHOTS ARCHIVE` | It adds the snapshots that the archive doesn't have yet. |
| `retire SNAPSHOTS ARCHIVE` | It deletes each snapshot that the archive rebuilds byte for byte. With `--dry-run`, it only checks them. |
| `history ARCHIVE [PAGE]` | It lists the editions, moves and withdrawals of every page, or of one. |
| `on ARCHIVE DATE [PAGE]` | It says what was published that day, or that this isn't known. |
| `changes ARCHIVE FROM TO` | It lists the pages that were added, edited, moved or withdrawn between two days. |
| `cat ARCHIVE DATE PAGE` | It prints a file exactly as it was that day. |
| `rebuild ARCHIVE DATE INTO` | It makes that day's snapshot again, as INTO/DATE. |
| `verify ARCHIVE` | It checks that every snapshot can be rebuilt. |

PAGE is a page's *address*, which is its path inside a snapshot. The exit code is 1 if anything couldn't be done, and 2 for a wrong argument.

`changes` compares just the two days, so a page that moved twice gets one line, and one that came and went, or was edited and put back, gets none. Besides the lines shown above, a page can be `added, edition 12`, `edited, edition 5 to 13` or `moved to help/fees.html and edited, edition 3 to 11`.

Each line starts with the page's address on FROM, or on TO if it was added. The lines are in order of that address, with an added page last if two share one. FROM may equal TO, but not be later, and the exit code is 0 whether or not anything changed.

**For a full list of changes, choose two complete nights with no failed pages.** A page that's unknown on either day gets no line and isn't counted, and a warning on standard error names that day.

## The rules file

Every file in a snapshot is a page, even a picture or a PDF, unless the rules say otherwise. You can start from this sample, and put in the text that your own site and crawler use. Every key is optional.

```json
{
  "boilerplate": [
    {"from": "<p class=\"saved-on\">", "to": "</p>", "files": "*.html", "max_bytes": 40}
  ],
  "finished_marker": {"file": "status.txt", "contains": "status=FINISHED\n"},
  "failed_pages": [{"contains": "<title>503 Service Unavailable</title>"}],
  "gone_pages": [{"contains": "<title>Page not found</title>", "files": "*.html"}],
  "redirects": [
    {"from": "<head><meta http-equiv=\"refresh\" content=\"0; url=", "to": "\"", "files": "*.html"}
  ],
  "not_pages": ["*.log"]
}
```

| Key | What it declares |
|-|-|
| `boilerplate` | What stands between the two *marks*, `from` and `to`, isn't part of the edition, unless it's longer than `max_bytes`. |
| `finished_marker` | The crawler leaves this file when it has finished. If you give `contains`, the file has to have that text too. |
| `failed_pages` | These are error pages and cut-off downloads. They have the text in `contains`, or don't have that in `lacks`. If all your pages end alike, `{"files": "*.html", "lacks": "</html>"}` finds those that were cut off. |
| `gone_pages` | This is the site's "not found" page, which is described as a failed page is. |
| `redirects` | A file is a redirect if its first `from` is followed by a `to`, and the text between them is its target. The first rule that fits counts. |
| `not_pages` | These other files, such as logs, aren't followed as pages. |
| `complete` | You vouch for these nights, such as those from before there was a marker. Write them as `[{"from": "2015-01-01", "to": "2018-12-31"}]`. |
| `incomplete` | You know that these nights went wrong. Write them as `["2016-07-04"]`. |
| `max_failed_pages` | A complete night may have this many failed pages. The default is 0. |

Whatever the rules call a file, it's kept for `cat` and `rebuild`. A gone page or a redirect isn't a sign of failure, and its address counts as missing from that snapshot.

**Choose text that no ordinary page or other status has.** It's matched exactly, anywhere in the file, and even inside a word. So `url=` alone would make a redirect of any page with a share link, and `FINISHED` alone would match UNFINISHED. `files` is a pattern for the address, such as `help/*.html`, with no slash first. Its `*` also matches slashes, and by default a rule applies to every file.

**Try your rules with `preview` first,** since most are fixed once a snapshot is archived. To change them later, `rebuild` the snapshots, a few at a time if you like, and `archive` them into a new folder. Only `complete`, `incomplete` and `max_failed_pages` can change at any time. Pass `--rules` to `archive` again, and they apply even to nights that are already retired.

### Complete nights

Only a complete snapshot can show that a page was withdrawn or has moved. A snapshot is complete if its marker or `complete` says so, and there's no sign of failure. The signs are being listed in `incomplete`, a marker without its text, more failed pages than `max_failed_pages`, and having no pages at all.

The program doesn't guess from a snapshot's size. So look at each night's count of pages in the preview, and list in `incomplete` any bad night that's called complete.

## The archive

| Path | What it holds |
|-|-|
| editions/000002-rent.html/ | This has the page as it was first archived, and dates.txt, with a line for each period of publication. |
| days/2021-03-02.json | This is that snapshot's *record*. It lists the files, holds the short boilerplate, and says where the rest is. |
| boilerplate/2021-03-02.bin | This has each piece of boilerplate over 32 bytes that this night was the first to bring, for other nights to share. The .json beside it lists the pieces. |
| other/ | This has one copy of each marker, log, failed page, gone page and redirect. |
| catalog.json | This has the rules, and what was seen where and when. Its days are counted from 1970-01-01. |

When `preview` and `archive` say how much of what they read "is new", they count only the new copies in editions/ and other/.

On four cores, 1,100 nights of 2,000 pages (21 GB) became 820 MB in a minute and a half, with 51 MB of memory. Retiring them took four and a half minutes.

## Limits

### What's kept
- "Byte for byte" covers every name, every file's bytes, empty folders and the targets of links. Files also get back the modification times that they had when they were archived. Owners, permissions and folders' times aren't kept, and hard links are rebuilt as separate files.
- A snapshot is left out, and never deleted, if part of it can't be read, or it has a pipe, a device, or a link that isn't a plain relative path inside it. Even ./a and a/ aren't plain.
- `retire` can break such a night if it links into another night, or is itself a link to one. The link then leads nowhere until you rebuild that other night in place.
- An archived snapshot is final. If its folder changes afterward, `archive` says nothing, and `retire` keeps the folder and says what differs. So if a night was archived half copied, but with its marker, the pages that came later count as withdrawn until you list it in `incomplete`.

### Time, memory and space
- It's slow if every page is a new edition every night, as when a footer's date has no rule. Twice the nights then take four or five times as long. A preview of 3,650 nights of 200 small pages took over two minutes without the rule, and seven seconds with it.
- Each core holds one whole file in memory, up to three times over. A video of 4.6 GB took 13 GB.
- Boilerplate is shared only if a whole piece repeats, so a date inside a menu stores that menu again every night.

### Damage
- Nights share editions and boilerplate, so damage to one file can affect many nights. `verify` and `retire` report it, and `retire` keeps those nights.
- A damaged edition isn't repaired from a good snapshot. `archive` goes on recording new nights against it, and no command puts the copy back, so restore it from a backup.
- If a file in boilerplate/ is missing or cut short, `archive` warns, and new nights store its pieces again. It doesn't notice other damage to the pieces.
- If catalog.json has forgotten a retired night, only that night's record stops `archive` from replacing it with another folder of the same date. A record that has been emptied protects nothing.

### What the rules can misread
- An opening mark counts even where you didn't mean it, as in ordinary text or in a footer that's too long to be boilerplate. It then hides any edit up to its closing mark. `max_bytes` limits that.
- An opening mark opens nothing if it comes again before its closing mark, even inside another rule's boilerplate. With rules for `[` to `]` and `(` to `)`, only "b(c" is boilerplate in `(a[b(c]d)`. That hides no edit, but rewording "b(c" as "bc" makes an edition.
- The rules for failed pages, gone pages and redirects look at the whole file, even its boilerplate.
- The rules' text is matched as UTF-8, so a mark with an accent never matches a page in Latin-1.
- A page that moves into or out of a boilerplate rule's `files` can count as edited, though not a byte has changed.
- If you allow failed pages, a page that only a failed page links to can be missed by the crawler, and count as withdrawn that night. List such a night in `incomplete`, or keep `max_failed_pages` at 0.

### Moves that aren't followed
A page is followed by its redirect, its edition or a title of its own, even if an incomplete night has a cut-off copy at either address. **A move that isn't found reads as one page withdrawn and another added,** with no warning. That happens in these cases:
- The page was seen at both addresses on one night, even if that night was incomplete or the old address redirects later. Or it was at neither on a complete night in between.
- Another page was at the new address, and no complete night showed it empty, as when pages are renumbered. That reads as an edit there.
- It left no redirect, was edited as it moved, and has no title of its own that it kept. A title that's all boilerplate doesn't count.
- Several like pages fit the move, and their file names don't tell them apart.
- Its redirect leads elsewhere or has no destination. That includes the site's own full URL, `b%20c` for "b c", and a target that's read differently because a later redirect or its folder failed that night.
- Its redirect leads to a page that failed to download. It counts as withdrawn until a later night shows it there.
- Between two complete nights it was seen at a third address. The page can be split there if that copy was cut off, or it was edited at both moves. If its first address was matched straight to its last, the stop reads as a page of its own.
- A cut-off copy is the same as another page, as two empty files are. The nearest editions are compared first, so those two are joined instead.

Two other histories can mislead in `changes`. If an unrelated page takes a withdrawn page's address, that reads as an edit. If a move is undone, with a night on which the page is at both addresses, it can be listed as both withdrawn and added.

## What's proved, and what's only tested

A proof holds for every input, but each one here is about a single step, such as finding a page's boilerplate. Except where it's said below, reading from the disk, passing one step's answer to the next, and saving or printing it are only tested. For one address, a night is "complete" only if no failed page leaves that address in doubt.

### Your snapshots

**It isn't proved that every snapshot can be rebuilt.** That's checked on every run: `retire` checks each snapshot before it deletes it, and each file that's rebuilt is checked against the SHA-256 of its original.

These are proved:
- `preview` only reads files and takes a lock, and `changes` only reads files. A dry run of `retire` renames and deletes nothing.
- `retire` deletes nothing until the whole archive is synced to disk.
- `retire` deletes only what it has just compared with that day's archived snapshot. Every name, kind, link's target and file's bytes that it found has to match, and nothing may be missing, unless a stopped `retire` left the folder.
- When a snapshot is added, every file, folder and link that was found is recorded. Each link has its target, and each page, even one that's read through a link, has its edition and its own boilerplate.
- Adding a snapshot changes no edition, makes none twice, and leaves what was seen on other days and at other addresses as it was.
- In clearing up after a stopped run, `archive` first checks whether the catalog is out of date. It removes only editions that are numbered beyond the catalog's, and the boilerplate of days that the catalog lacks.

These are only tested:
- `retire` finds everything in the folder, passes a sound snapshot, and keeps a file that changed after the check. `rebuild` writes what `retire` compared.
- The editions' copies are stored, repeated boilerplate is stored once and found again, and `preview` gives the right growth.
- Clearing up removes all that a stopped run left, and its check passes just the folders that match their records.
- `verify` counts every day, and names each that can't be rebuilt or whose record disagrees with the catalog.
- Nothing is lost when a command is killed, the power is cut, the disk fails, a snapshot changes while it's read, or two commands run at once.

### Editions

These are proved:
- Text counts as boilerplate only if it's between a rule's two marks, has neither mark inside, fits `max_bytes`, and its opening mark is outside all boilerplate. All such text does count, unless its opening mark overlaps another of that rule's marks.
- Taking the boilerplate out and putting it back gives the same bytes.
- Editions are told apart by a SHA-256 of all the text around the boilerplate, and of nothing else. Only a collision in SHA-256 could hide a change in that text.

These are only tested:
- Marks that overlap, or are the same at both ends, are read rightly, and rewording the boilerplate doesn't change what else counts as boilerplate.
- Pages are told from failed pages, gone pages, redirects and markers.
- A link is followed to the right file, and is read as a copy of it would be.

### What was published when

These are proved:
- A day is complete if and only if it has a snapshot, the marker or `complete` vouches for it, and there's no sign of failure. Every failed page that was recognized counts, and the day is complete for just the addresses that none of them leaves in doubt.
- `on` answers with the edition that was seen that day. If none was, it answers "not published" on a complete day, and otherwise "unknown". With "unknown" come the editions seen just before and after, unless a complete night is in between.
- Each day on which a page was seen is in a period of that edition, and a period lists just those days. Only another edition, or a complete night that lacks the page, splits a period, and either always does.
- The first complete night that lacks a page withdraws it from its address, and nothing else does.
- Recording a redirect doesn't change those of other addresses or days.

These are only tested:
- `on` lists the right addresses and shows their redirects, and the days of a period are written as the right dates.
- Each redirect is found, followed to its destination and recorded. Gone pages and redirects give the periods that missing files would.

### Moves and changes

These are proved:
- A page's history has only real periods, in order and never overlapping.
- A page moves only if a complete night showed its old address empty. It's first seen at the new address after it was last seen at the old one, and by the first night, from that one on, that's complete for the new address.
- Without a redirect that night, a page moves only to the same edition or title, going by the nearest editions or by those on the nearest complete nights. With one, it moves only to the destination, or to such a like page at an address that redirected there too.
- Going by those histories, `changes` lists a page if and only if it was seen on both days with a different address or edition, or was seen on one and absent on the other. A page is absent on a day that's outside its periods, and complete for any address that it had just before or just after. So none is withdrawn unless TO is complete, or added unless FROM is.

These are only tested:
- Titles and moves are found, the right one of several pages is chosen, its new address was empty before, and no other page had its title.
- Each period is in just one page's history.
- `changes` words, orders and counts its lines rightly, repeats none, warns when it should, and gives the same answer after `retire`.

## Less common cases

NOTES.md has the finer rules, such as the order in which moves are matched.

### Nights with a few failed pages

A night that's within `max_failed_pages` reads `473 pages, complete but for 2 failed pages`. Each failed page leaves *in doubt* its own address and every address below it, so a failed `help` covers help/tax.html. One named index.html also covers every address in its folder and below. For an address in doubt, that night counts as incomplete.

### Several boilerplate rules on one page

A page is read from left to right. An opening mark that's wholly or partly inside boilerplate is just text, and a later one can still open. Marks aren't boilerplate, so one rule's closing mark can open another's, and if two rules share an opening mark, the longer stretch counts. A stretch that's too long or never closed isn't boilerplate, so the marks in it count.

### Redirects

A target is cut at its first `?` or `#`, and nothing is decoded. It starts from the snapshot's top if it begins with `/`, and otherwise from the redirect's folder, honoring `.` and `..`. If it ends in `/`, or names a folder of that snapshot, it means its index.html.

Further redirects in that snapshot are followed, and the *destination* is the address where that ends, whatever is there. There's none if the chain circles, or a target is empty, climbs above the top, or begins with `//` or a scheme such as `https:`. Below, PLACE is the destination, or else the first target as written.

If the night that first shows a page's address empty has a redirect there, the page can have moved only to the destination, and it needn't keep its text or title. On the way, it may have stopped, with the same edition or title, at another address that redirects there that night. If it didn't move, `history` and `preview` say `withdrawn by DATE, redirected to PLACE`.

Where `on` would say "not published", it says `old.html: redirects to PLACE`, even in the list of the whole site, and for an address that never had a page. Asked about one redirect, it gives the destination's line next, if a page was ever seen there.

### Symbolic links

A link that leads to a file in its snapshot, directly or through other links, is read as if that file stood at the link's path. The rules go by the link's own path. `rebuild` makes it a link again, with the same target.

A link that leads to a folder, to nothing or round in a circle is kept and rebuilt, but isn't a page or a marker, and nor is any address below it. So if a folder is replaced by a link to another, its pages count as moved or withdrawn.

### A catalog from an older backup

`verify` counts a day that's in days/ but not in catalog.json as a snapshot that can't be rebuilt, names it, and exits with 1. If catalog.json came from an older backup, restore a newer one. An `archive` that was stopped or is still running looks the same, so run it again, or wait for it. `verify` also counts and names a day whose record disagrees with catalog.json about its pages or their editions.

If days/ has a night that catalog.json lacks, `archive` needs that date's folder to match the record, with the same names, kinds, links' targets and files' bytes. Otherwise it names the day, changes nothing and exits with 1. A record that isn't even JSON is taken for one that a power cut tore before it was committed, and the folder then needs only the files that can still be read in it.

### Archives from earlier versions

Snapshots that an earlier version archived stay as they were recorded, and still verify, retire and rebuild. In those, a mark inside boilerplate may have hidden an edit, an edition keeps its title even if boilerplate made that wrong, a link may count as a missing file, and a night with failed pages may stay incomplete whatever `max_failed_pages` is. Later snapshots are read by today's rules, even if that gives an unchanged page one more edition. To have the old ones read anew, `rebuild` them and `archive` them into a new folder.

Don't go back to an earlier version. One from before there was a boilerplate/ folder can't rebuild, verify or retire a night that this one archived. If it's also from before `gone_pages`, `redirects` or `max_failed_pages`, its `archive` drops those rules from the catalog, with the redirects and the failed pages' addresses.

## Working on the program

A change has to pass `stet prove --thorough` and then `stet test --thorough --scripts`. Each file in src/ begins by saying what it's for.

| To change | Start in src/ with |
|-|-|
| A command | main, and then condense, retire, rebuild, or lookup and report |
| How a snapshot is read | snapshots and findings, and then site_rules, boilerplate, titles, links or redirects |
| What was published when | catalog, and then timeline, coverage or changes |
| How pages are followed | pages, and then stays, moves or rivals |
| What's saved | archive, records and output, and then sealed, packs, pack_files, growth or recovery |

A module's own tests are beside it. Those in src/end_to_end/ run the whole program on a simulated machine, with a file for each subject, and the scripts in test/ run it on a real disk. Many tests compare the program with a slow, simple model. Keep those models, and the claims' spec functions, apart from the code that they check.
