# editions

Condenses nightly copies of a site into one folder for each real edition of a page. It follows pages through moves, keeps declared boilerplate apart from real edits, answers what was published on any day and what changed between two, and deletes the copies that it can rebuild byte for byte.

Build it with `stet release -o out/editions`, and put out/ on your PATH.

## A first run

The snapshots are folders named YYYY-MM-DD, side by side. This makes three, of which the second died early:

```sh
mkdir -p nights/2021-03-01 nights/2021-03-02 nights/2021-03-03/help
echo 'Pay 5. <footer>1 March</footer>' > nights/2021-03-01/rent.html
echo 'Apply now.' > nights/2021-03-01/grants.html
echo 'Pay 5. <footer>2 March</footer>' > nights/2021-03-02/rent.html
echo 'Pay 5. <footer>3 March</footer>' > nights/2021-03-03/help/rent.html
touch nights/2021-03-01/done nights/2021-03-03/done
echo '{"boilerplate": [{"from": "<footer>", "to": "</footer>"}],
       "finished_marker": {"file": "done"}}' > rules.json

editions preview nights kept --rules rules.json  # changes nothing
editions archive nights kept --rules rules.json  # run it again for later nights, with no --rules
editions retire nights kept --dry-run
editions retire nights kept                      # checks each snapshot, and then deletes it

editions on kept 2021-03-02                      # what was published that day; a page may follow
editions changes kept 2021-03-01 2021-03-03      # what differs between those two days
editions cat kept 2021-03-02 rent.html           # that day's exact bytes
editions rebuild kept 2021-03-02 restored        # makes restored/2021-03-02
editions verify kept
editions history kept                            # a page may follow
```

The last command prints:

```text
grants.html
  edition 1, seen 2021-03-01
  withdrawn by 2021-03-03
rent.html
  edition 2, seen 2021-03-01 to 2021-03-02
  moved to help/rent.html
  edition 2, seen 2021-03-03
```

The exit code is 1 if anything couldn't be done, and 2 for a wrong argument.

## What changed between two days

`editions changes ARCHIVE FROM TO` follows pages through their moves, as `history` does. Above, it prints:

```text
2021-03-01  2 pages, complete
2021-03-03  1 page, complete
grants.html: withdrawn, edition 1
rent.html: moved to help/rent.html
2 pages changed.
```

A page can also be `added, edition 12`, `edited, edition 5 to 13` or `moved to help/fees.html and edited, edition 3 to 11`. Each line starts with the page's address on FROM, or on TO if it was added. They're in order of that address, with an added page last if two share one.

Just the two days are compared, so a page that moved twice gets one line, and one that came and went, or was edited and put back, gets none. FROM may equal TO, but not be later. The exit code is 0 whether or not anything changed.

**For a full list, choose two complete nights with no failed pages.** A page that's unknown on either day, because the night is missing or incomplete or leaves its address in doubt, gets no line and isn't counted. A warning on standard error names such a day.

## The rules file

Every key is optional. Marks are exact text, and are found even inside a word, as FINISHED is in UNFINISHED. `files` is a pattern for the path inside a snapshot, such as `help/*.html`, with no slash first. `*` also matches slashes, and is the default.

```json
{
  "boilerplate": [{"from": "Page saved on ", "to": "</p>", "files": "*.html", "max_bytes": 40}],
  "failed_pages": [{"contains": "<h1>503"}, {"files": "*.html", "lacks": "</html>"}],
  "gone_pages": [{"contains": "<h1>Page not found"}],
  "redirects": [{"from": "url=", "to": "\"", "files": "*.html"}],
  "max_failed_pages": 5,
  "not_pages": ["*.log"],
  "finished_marker": {"file": "status.txt", "contains": "FINISHED"},
  "complete": [{"from": "2015-01-01", "to": "2018-12-31"}],
  "incomplete": ["2016-07-04"]
}
```

| Key | What it declares |
|-|-|
| `boilerplate` | What stands between the two marks isn't part of the edition, unless it's longer than `max_bytes` |
| `failed_pages` | Error pages and cut-off downloads, which have the text in `contains`, or don't have that in `lacks`. They're kept for rebuilding, but are never editions |
| `gone_pages` | The site's "not found" page, in the form of `failed_pages` |
| `redirects` | A file is a redirect if its first `from` is followed by a `to`, and the text between them is its target. The first rule that fits counts. Choose a `from` that no real page has |
| `max_failed_pages` | How many failed pages a complete night may have. The default is 0 |
| `not_pages` | Other files that are kept but not followed |
| `finished_marker` | A file that the crawler leaves when it has finished, and optionally text that it then has |
| `complete` | Nights that you vouch for, such as those from before there was a marker |
| `incomplete` | Nights that you know went wrong |

A file that fits several rules is, in this order, a marker, not a page, failed, gone or a redirect. Gone pages and redirects are kept for `cat` and `rebuild`. They aren't pages or signs of failure, and their address counts as missing from that snapshot.

A page is read from left to right. An opening mark that's wholly or partly inside boilerplate is just text, and a later one can still open. Marks aren't boilerplate, so one rule's closing mark can open another's, and if two rules share an opening mark, the longer stretch counts. A stretch that's too long or never closed isn't boilerplate, so the marks in it count.

Marks can still be ambiguous:
- An opening mark opens nothing if it comes again before its closing mark, even if that second one is inside another rule's boilerplate. With rules for `[` to `]` and `(` to `)`, only "b(c" is boilerplate in `(a[b(c]d)`. That hides no edit, but rewording "b(c" as "bc" makes an edition.
- An opening mark that's outside all boilerplate counts even where you didn't mean it, as in a footer that's too long, and hides any edit up to its closing mark. `max_bytes` limits that.

Only a complete snapshot can withdraw a page. A snapshot is complete if its marker or `complete` says so, and there's no sign of failure: being listed in `incomplete`, a marker without its text, more failed pages than `max_failed_pages`, or no pages at all.

A night within that limit reads `473 pages, complete but for 2 failed pages`. Each failed page leaves in doubt its own address and every address below it, so a failed `help` covers help/tax.html. One named index.html also covers every address in its folder and below. For an address in doubt, that night counts as incomplete. **The crawler may have missed other pages too,** such as one that only a failed page links to. Those aren't in doubt, so they count as withdrawn that night. List such a night in `incomplete`, or keep the limit at 0.

`complete`, `incomplete` and `max_failed_pages` can change at any time, and apply to nights that are already archived or retired: pass `--rules` to `archive` again. The other rules are fixed once a snapshot is archived, so try them with `preview`. To change them later, `rebuild` the snapshots, a few at a time if you like, and `archive` them into a new folder.

## Redirects

A target is cut at its first `?` or `#`, and nothing is decoded. It starts from the snapshot's top if it begins with `/`, and otherwise from the redirect's folder, honoring `.` and `..`. If it ends in `/`, or names a folder of that snapshot, it means its index.html. Further redirects in that snapshot are followed, and the destination is the address where that ends, whatever is there. There's none if the chain circles, or a target is empty, climbs above the top, or begins with `//` or a scheme such as `https:`. Below, PLACE is the destination, or else the first target as written.

If the night that first shows a page's address empty has a redirect there, the page can have moved only to the destination, and it needn't keep its text or title. On the way, it may have stopped, with the same edition or title, at another address that redirects there that night. NOTES.md has the timing, and the choice among several pages. If it didn't move, `history` and `preview` say `withdrawn by DATE, redirected to PLACE`.

Where `on` would say "not published", it says `old.html: redirects to PLACE`, even in the list of the whole site, and for an address that never had a page. Asked about one redirect, it gives the destination's line next, if a page was ever seen there.

## Moves that aren't followed

A page is followed by its redirect, its edition or a title of its own, even if an incomplete night has a cut-off copy at either address. **A move that isn't found reads as one page withdrawn and another added,** in `history` and in `changes`, with no warning. That happens if:
- The page was seen at both addresses on one night, even an incomplete one, or at neither on a complete night in between.
- Another page was at the new address, and no complete night showed it empty, as when pages are renumbered. That reads as an edit there.
- It left no redirect, was edited as it moved, and has no title of its own that it kept. A title that's all boilerplate doesn't count. Moving into or out of a boilerplate rule's `files` can count as an edit.
- Several like pages fit the move, and their file names don't tell them apart.
- Its redirect leads elsewhere or has no destination. That includes the site's own full URL, `b%20c` for "b c", and a target that's read differently because a later redirect or its folder failed that night.
- Between two complete nights it was seen at a third address. The page can be split there if that copy was cut off, or it was edited at both moves. If its first address was matched straight to its last, the stop reads as a page of its own.
- A cut-off copy is the same as another page, as two empty files are. The nearest editions are compared first, so those two are joined instead.

## Links

A symbolic link that leads to a file in its snapshot, directly or through other links, is read as if that file stood at the link's path. The rules go by the link's own path, so it can be a page, a failed or gone page, a redirect, a marker or not a page. `rebuild` makes it a link again, with the same target.

A link that leads to a folder, to nothing or round in a circle is kept and rebuilt, but isn't a page or a marker, and nor is any address below it. So if a folder is replaced by a link to another, its pages count as moved or withdrawn. A link that isn't a plain relative path inside its snapshot keeps that snapshot out of the archive.

## The archive

| Path | What it holds |
|-|-|
| editions/000002-rent.html/ | The page as it was first archived, and dates.txt, with a line for each period of publication |
| days/2021-03-02.json | That snapshot's record: its list of files, its short boilerplate, and where the rest is |
| boilerplate/2021-03-02.bin | Each piece of boilerplate over 32 bytes that this night was the first to bring. Other nights share it. The .json beside it lists the pieces |
| other/ | Markers, logs, failed and gone pages and redirects, once each |
| catalog.json | The rules, and what was seen where and when. Days are counted from 1970-01-01 |

If the archive's files would grow by over 1 MB in all, `preview` says so just before its last line, as in `The archive would grow by about 7.1 MB.` The "is new" line counts only the new copies in editions/ and other/.

After `retire` it's the only copy, so back it up as a whole, and don't edit it.

`verify` counts a day that's in days/ but not in catalog.json as a snapshot that can't be rebuilt, names it, and exits with 1. If catalog.json came from an older backup, restore a newer one. An `archive` that was stopped or is still running looks the same: run it again, or wait for it. `verify` also counts and names a day whose record in days/ disagrees with catalog.json about its pages or their editions.

If days/ has a night that catalog.json lacks, `archive` needs that date's folder to match the record: the same names, kinds, links' targets and files' bytes. Otherwise it names the day, changes nothing and exits with 1. A record that isn't even JSON is taken for one that a power cut tore before it was committed, and the folder then needs only the files that can still be read in it. So an emptied record protects nothing.

Snapshots that an earlier version archived stay as they were recorded, and still verify, retire and rebuild. In those, a mark inside boilerplate may have hidden an edit, an edition keeps its title even if boilerplate made that wrong, a link may count as a missing file, and a night with failed pages stays incomplete whatever `max_failed_pages` is. Later ones are read by today's rules, even if that gives an unchanged page one more edition. To have the old ones read anew, `rebuild` them and `archive` them into a new folder.

Don't run an earlier version's `archive` on an archive that uses `gone_pages`, `redirects` or `max_failed_pages`. It would drop those rules from the catalog, with the redirects and the failed pages' addresses. No earlier version can rebuild, verify or retire a night that this one archived.

On four cores, 1,100 nights of 2,000 pages (21 GB) became 820 MB in a minute and a half, with 51 MB of memory. Retiring them took four and a half minutes. Each core holds one whole file in memory, a few times over.

## What's proved, and what's tested

Each proof is about one step, such as finding a page's boilerplate. Unless a row says otherwise, reading from the disk, passing one step's answer to the next, and saving or printing it are only tested. Where a row is about one address, "complete" means complete for that address.

| About | Proved | Only tested |
|-|-|-|
| Boilerplate | Text counts as boilerplate only if it's between a rule's two marks, has neither mark inside, fits `max_bytes`, and its opening mark is outside all boilerplate. All such text does count, unless its opening mark overlaps another of that rule's marks. Taking the boilerplate out and putting it back gives the same bytes | Marks that overlap, or are the same at both ends |
| Editions | Editions are told apart by a SHA-256 of all the text around the boilerplate, and of nothing else. Only a collision in SHA-256 could hide a change in that text | That rewording the boilerplate doesn't change what else counts as boilerplate |
| Adding a snapshot | Every file, folder and link that was found is recorded, and each link with its target. Each page, even one that's read through a link, is recorded on that day with its edition and its own boilerplate, before that's packed. What was seen on other days and at other addresses stays as it was, and no edition is changed or made twice | Where a link leads, that it's read as a copy would be, telling pages from failed and gone pages, redirects and markers, storing the editions' copies, and that repeated boilerplate is stored once and found again |
| Complete days | A day is complete if and only if it has a snapshot, the marker or `complete` vouches for it, and there's no sign of failure. Every failed page that was recognized counts. Such a day is complete for every address but those that its failed pages leave in doubt. Only a day that's complete for an address can withdraw a page from it | |
| Redirects | Recording a redirect doesn't change those of other addresses or days | Finding the target, where it leads, that each is recorded, and that gone pages and redirects give the periods that missing files would |
| `on` | The answer is the edition that was seen that day. If none was, it's "not published" on a complete day, and otherwise "unknown". With "unknown" come the editions seen just before and after, unless a complete snapshot is in between | Which addresses it lists, and saying "redirects to" in place of "not published" |
| Periods | Each day on which a page was seen is in a period of that edition, and a period lists just those days. Only another edition, or a complete snapshot that lacks the page, splits a period, and either always does. The first complete snapshot that lacks the page withdraws it from its address, and nothing else does | Writing those days as dates |
| Moves | A page's history has only real periods, in order and never overlapping. A page moves only if a complete snapshot showed its old address empty. If that night had no redirect there, it moves only to the same edition or title, going by the nearest editions or by those on the nearest complete nights. If it had one, it moves only to the destination, or to such a like page at an address that redirected there too. It's first seen there after it was last seen at the old address, and by the first night, from that snapshot on, that's complete for the new one | Finding a title, that a move is found, which of several pages moved, that the new address was empty before, that no other page had the title, and that each period is in just one history |
| `changes` | It only reads files. Going by the pages' histories, a page is listed if and only if it was seen on both days with a different address or edition, or was seen on one and absent on the other. Absent means that the day is outside its periods, and complete for any address that it had just before or just after. So no page is withdrawn unless TO is complete, or added unless FROM is | The lines' wording, order and count, that none is repeated, the warning, and that `retire` doesn't change the answer |
| Clearing up after a stopped `archive` | It removes only edition folders that are numbered beyond the catalog's, and boilerplate/ files of days that it lacks, and first checks whether the catalog is out of date | That all such folders are removed, and that the check passes just the folders that match their records |
| `retire` | It deletes nothing until the whole archive is synced to disk. It deletes only what it has just compared with that day's archived snapshot, and only if everything that it found matched: names, kinds, links' targets and files' bytes. Nothing may be missing from the folder, unless a stopped `retire` left it. A dry run renames and deletes nothing | That it finds everything in the folder, that a file isn't deleted if it changed after the check, that a sound snapshot passes, and that `rebuild` writes what was compared |
| `preview` | It only reads files and takes a lock | The growth that it gives |
| `verify` | | That it counts every day in the catalog or in days/, and names each that can't be rebuilt or that the two disagree about |

It isn't proved that every snapshot can be rebuilt. That's checked on every run: `retire` checks each snapshot before it deletes it, and each file that's rebuilt is checked against the SHA-256 of its original.

The tests compare boilerplate, moves, redirects, addresses in doubt, lists of changes and whole histories with simple models, down to the dates in `history` and dates.txt, and sites that have links with the same sites made of copies. They also kill commands, cut the power, fail the disk, change snapshots while they're read, and run two commands at once. Nothing is proved about those failures.
