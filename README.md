# editions

Condenses nightly copies of a site into one folder for each real edition of a page. It follows pages through moves, keeps declared boilerplate apart from real edits, answers what was published on any day, and deletes the copies that it can rebuild byte for byte.

Build it with `stet release -o out/editions`, and put out/ on your PATH.

## A first run

The snapshots are folders named YYYY-MM-DD, side by side. This makes three, of which the second died early:

```sh
mkdir -p nights/2021-03-01 nights/2021-03-02 nights/2021-03-03/help
echo 'Pay 5. <footer>1 March</footer>' > nights/2021-03-01/rent.html
echo 'Apply now.' > nights/2021-03-01/grants.html
echo 'Pay 5. <footer>2 March</footer>' > nights/2021-03-02/rent.html
echo 'Pay 5. <footer>3 March</footer>' > nights/2021-03-03/help/rent.html
touch nights/2021-03-01/done nights/2021-03-03/done
echo '{"boilerplate": [{"from": "<footer>", "to": "</footer>"}],
       "finished_marker": {"file": "done"}}' > rules.json

editions preview nights kept --rules rules.json  # changes nothing
editions archive nights kept --rules rules.json  # run it again for later nights, with no --rules
editions retire nights kept --dry-run
editions retire nights kept                      # checks each snapshot, and then deletes it

editions on kept 2021-03-02                      # what was published that day; a page may follow
editions cat kept 2021-03-02 rent.html           # that day's exact bytes
editions rebuild kept 2021-03-02 restored        # makes restored/2021-03-02
editions verify kept
editions history kept                            # a page may follow
```

The last command prints:

```text
grants.html
  edition 1, seen 2021-03-01
  withdrawn by 2021-03-03
rent.html
  edition 2, seen 2021-03-01 to 2021-03-02
  moved to help/rent.html
  edition 2, seen 2021-03-03
```

The exit code is 1 if anything couldn't be done, and 2 for a wrong argument.

## The rules file

Every key is optional. Marks are exact text. `files` is a pattern for the path inside a snapshot, in which `*` also matches slashes, and is `*` if it's left out.

```json
{
  "boilerplate": [{"from": "Page saved on ", "to": "</p>", "files": "*.html", "max_bytes": 40}],
  "failed_pages": [{"contains": "<h1>503"}, {"files": "*.html", "lacks": "</html>"}],
  "not_pages": ["*.log"],
  "finished_marker": {"file": "status.txt", "contains": "FINISHED"},
  "complete": [{"from": "2015-01-01", "to": "2018-12-31"}],
  "incomplete": ["2016-07-04"]
}
```

| Key | What it declares |
|-|-|
| `boilerplate` | What stands between the two marks isn't part of the edition, unless it's longer than `max_bytes` |
| `failed_pages` | Error pages and cut-off downloads. They're kept for rebuilding, but are never editions |
| `not_pages` | Other files that are kept but not followed |
| `finished_marker` | A file that the crawler leaves when it has finished, and optionally text that it then has |
| `complete` | Nights that you vouch for, such as those from before there was a marker |
| `incomplete` | Nights that you know went wrong |

Only a complete snapshot can withdraw a page. A snapshot is complete if its marker or `complete` says so, and there's no sign of failure: being listed in `incomplete`, a marker without its text, a failed page, or no pages at all.

`complete` and `incomplete` can change at any time: pass `--rules` to `archive` again. The other rules are fixed once a snapshot is archived, so try them with `preview`. To change them later, `rebuild` the snapshots, a few at a time if you like, and `archive` them into a new folder.

## The archive

| Path | What it holds |
|-|-|
| editions/000002-rent.html/ | The page as it was first archived, and dates.txt, with a line for each period of publication |
| days/2021-03-02.json | That snapshot's list of files, and its boilerplate |
| other/ | Markers, logs and failed pages, once each |
| catalog.json | The rules, and what was seen where and when. Days are counted from 1970-01-01 |

After `retire` it's the only copy, so back it up as a whole, and don't edit it.

On four cores, 1,100 nights of 2,000 pages (21 GB) became 820 MB in a minute and a half, with 51 MB of memory. Retiring them took four and a half minutes. Each core holds one whole file in memory, a few times over.

## What's proved, and what's tested

Proved:
- Cutting a page into content and boilerplate, and joining it again, gives the same bytes.
- Recording a sighting changes no other day's. An address's answer for a day is the edition that was recorded, or "not published" if none was and the day is complete, or else "unknown".
- A day counts as complete only if something vouches for it and nothing shows a failure. A period ends in a withdrawal only on a complete day by which the page hadn't been seen again.
- Every sighting is in a period of its edition, and no period reaches over a day on which another edition was seen.
- `retire` deletes a folder only if its latest check was of that folder and passed, and renames and deletes nothing in a dry run. What the check compares is only tested.
- `preview` only reads files and takes a lock.

Checked on every run: before a snapshot is deleted, its names, links and bytes are compared with what the archive rebuilds. Each file that's rebuilt is checked against the SHA-256 of its original.

Only tested: finding boilerplate and failed pages, telling editions apart, following moves, reading and writing the folders, and all that's printed. The tests compare generated histories with a simple model, kill commands, cut the power, fail the disk, and run two commands at once.
