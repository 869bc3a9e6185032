# Reviews

## 2027-01-07, of 72a268d

Tried with the built program, and found sound:
- Retiring and rebuilding odd names (255 bytes, not UTF-8, control characters), deep paths, tangled links, odd file times and hostile HTML.
- An archive or snapshots reached through a link or put inside each other, an archive file cut short or replaced by a link, a full output disk, and two `archive`s with two `retire`s at once.
- `changes` with odd dates, and against `on` for 2,865 pairs of complete nights, on 400 random sites with redirects and with gone and failed pages.

Power cuts and unreadable files weren't tried. Below, rules.json has `"finished_marker": {"file": "done"}`, and a complete night is one with that file and at least one page.

### Bugs, worst first

**1. `archive` destroys a retired night if the catalog is older and a folder has that night's name. `verify` then passes.**

```sh
echo '{"finished_marker": {"file": "done"}}' > rules.json
mkdir -p nights/2021-03-01; echo 'Pay 5' > nights/2021-03-01/rent.html; touch nights/2021-03-01/done
editions archive nights kept --rules rules.json; cp kept/catalog.json old.json
mkdir nights/2021-03-02; echo 'Pay 9' > nights/2021-03-02/rent.html; touch nights/2021-03-02/done
editions archive nights kept; editions retire nights kept; cp kept/catalog.json new.json

cp old.json kept/catalog.json  # from an older backup
mkdir nights/2021-03-02        # as a restore that died, or a crawler's late log, would leave it
editions archive nights kept

cp new.json kept/catalog.json  # what the README advises
editions verify kept; editions rebuild kept 2021-03-02 out
```

- Right: the last `archive` refuses and changes nothing, as it does without the `mkdir`. Any retired snapshot can be rebuilt (SPEC.md), and nothing is deleted unchecked (NOTES.md, rule 2).
- Seen: it exits with 0 and no warning, deletes editions/000002-rent.html and overwrites days/2021-03-02.json. "Pay 9" is then in no file. With the newer catalog back, `verify` says "2 of 2 snapshots can be rebuilt byte for byte", `rebuild` makes an empty folder, and `on` still lists edition 2 in the deleted folder. The same happens if the folder holds just `done`.

**2. A failed crawl turns a move into a withdrawal.** 1 March is complete, and has form.pdf with "whole form". 2 March died, with no marker, and has only form.pdf, cut short to "who". 3 March is complete, and has help/form.pdf with "whole form".

- Right: `changes kept 2021-03-01 2021-03-03` says `form.pdf: moved to help/form.pdf`, as it does if 2 March is left out. "A failed or incomplete snapshot never makes a page count as withdrawn" (NOTES.md, rule 3). NOTES.md does let a cut-off file be an edition, but that shouldn't outweigh rule 3.
- Seen: `form.pdf: withdrawn, edition 1` and `help/form.pdf: added, edition 1`, with no warning. `history` says "withdrawn by 2021-03-03".
- The same happens if the cut-off file is at the new address. It also happens with nothing cut off, given a redirect rule: `a` on 1 March, the same page at `b` on an incomplete 2 March, and at `c` on 3 March, with redirects to `c` at `a` and `b`. That gives `a: withdrawn` and `c: added`, and `a: moved to c` if 2 March is complete.

**3. Taking in many nights of a site with many editions takes minutes.** There are 3,650 complete nights of 200 tiny pages, each `<title>Page N</title>Text N<footer>DATE</footer>`. Run `preview` with no rule for the footer, as someone who's still trying rules would.

- Right: seconds. With the footer's rule, the same 730,000 files take 6.5 s.
- Seen: 300 s. The first 1,825 nights take 56 s, and the first 913 take 11 s, so twice the nights take five times as long. One run each, and only of `preview`.

**4. A page that moves without a byte changing is called edited.** The rules have `"boilerplate": [{"from": "<footer>", "to": "</footer>", "files": "help/*"}]`. `<title>Rent</title>Pay 5<footer>x</footer>` is rent.html on one complete night, and help/rent.html on the next.

- Right: `rent.html: moved to help/rent.html`. "Identical pages at different addresses share an edition" (NOTES.md), and there's one folder for each real edition (SPEC.md).
- Seen: `rent.html: moved to help/rent.html and edited`, with a second edition of the same bytes.

### For the owner to decide

These follow the tickets or the notes, but could hurt. Each was seen.

- **Common ways to move a page are listed as "withdrawn" and "added", with no warning.** Should any of them be a move?
  - The new address goes up a night before the old one comes down, even if the old one then redirects to it.
  - The redirect gives the site's own full URL (`https://…/b`), or `b%20c` for "b c", even if the page is unchanged.
  - The page is edited as it moves, and its `<title>` is inside boilerplate, such as `<head>` to `</head>`.
- **A move that's undone can list one unchanged page twice.** Four complete nights have the same text at `a`, at `b`, at both, and at `a`. From the first to the last, `changes` says `a: withdrawn, edition 1` and `a: added, edition 1`.
- **`changes` can call a page withdrawn while it redirects to a failed page.** With `max_failed_pages` at 5, `a` redirects on TO to `b`, which failed. It says `a: withdrawn`, and warns only that more may have changed. Once a later night shows `b`, the same two days give `0 pages changed`. NOTES.md says that a page in the middle of a move is never withdrawn.
- **A night that's archived while half copied stays wrong.** If its marker arrived first, the pages that came later count as withdrawn, and a later `archive` says nothing. Only `retire` notices. Listing the night in `incomplete` is the way out.
- **`retire` can break a night that it keeps.** If 2 March has a link to ../2021-03-01/a, or is itself a link to 2021-03-01, it isn't archived. `retire` deletes 1 March all the same, and the link then leads nowhere until 1 March is rebuilt in place.
- **A damaged edition isn't mended from a good snapshot.** If an edition's copy is lost, `archive` still records new nights against it, and exits with 0. `verify` and `retire` do notice, and the nights are kept, but no command puts the copy back.

## 2027-01-07, a second review, of cf94efa

The code is the same as above, so the four bugs above are still open. This review looked elsewhere. Tried with the built program, and found sound:
- 5,403 runs of `archive`, `retire` and `rebuild` on three small nights, each with one system call made to fail (a disk error, or permission denied), or killed at that call. The next run always finished the job, and every night was rebuilt.
- 150 random archives that were begun by one of three earlier versions (b045701, 9770bd4, 3f469d2), and then added to, verified, retired and rebuilt by this one.
- 300 random sites, archived and retired a night at a time in shuffled order. `history` was the same as when they're archived at once, but for the editions' numbers, and `preview` agreed.
- 50,000 pages replaced in one night, whether they're identical, share a title or all redirect to one page (17 s at most). Hard links, and pages named like options.

Real power cuts weren't tried. Rules files and complete nights are as in the review above.

### Bugs, worst first

**5. A boilerplate rule can hide a title that's outside the boilerplate. A move is then missed, or one is made up.** The rule here is for the rest of a line.

```sh
cat > rules.json <<'JSON'
{"boilerplate": [{"from": "Saved on ", "to": "\n"}], "finished_marker": {"file": "done"}}
JSON
mkdir -p nights/2021-03-01 nights/2021-03-02; touch nights/2021-03-01/done nights/2021-03-02/done
printf '<!-- Saved on 1 March -->\n<title>Rent</title>Pay 5' > nights/2021-03-01/rent.html
printf '<!-- Saved on 2 March -->\n<title>Rent</title>Pay 9' > nights/2021-03-02/housing.html
editions archive nights kept --rules rules.json; editions changes kept 2021-03-01 2021-03-02
```

- Right: `rent.html: moved to housing.html and edited, edition 1 to 2`. Both have the title "Rent", which no other page has, and "a title is the one that a browser would find" (NOTES.md). The move is found with no rule, or with `"to": "-->"`.
- Seen: `housing.html: added, edition 2` and `rent.html: withdrawn, edition 1`, with no warning. `history` says "withdrawn by 2021-03-02".
- The same happens with a rule from `<meta name="saved" content="` to `>`, when that tag comes before the title.
- It can also join unrelated pages. Keep the rule and the first lines above. Let rent.html go on with `<title>Rent</title><svg><!-- icon --><title>Warning</title></svg>About Rent`, and the second night have only jobs.html, with "Jobs" for "Rent". That gives `rent.html: moved to jobs.html and edited`, so a real withdrawal goes unreported. With no rule, they're rightly withdrawn and added.

**6. The archive can be larger than the snapshots, while `preview` says that 3% is new.** The site has 200 pages, each with a menu that marks the current page. It's saved on 30 nights, and not a byte changes. The rules have `"boilerplate": [{"from": "<nav>", "to": "</nav>"}]`.

```python
import os
for day in range(1, 31):
    night = f"nights/2021-03-{day:02}"; os.makedirs(night); open(f"{night}/done", "w")
    for i in range(200):
        menu = "".join(f'<li class="{"here" if i == j else ""}"><a href="/{j}.html">Guidance on subject {j}</a>' for j in range(200))
        open(f"{night}/{i}.html", "w").write(f"<nav>{menu}</nav>" + f"<p>Text of page {i}.</p>" * 100)
```

- Right: an archive of a few MB, as it is without the rule (4.8 MB). SPEC.md has the command condense the copies and store "boilerplate differences", and here no night differs from the last. The size that `preview` gives should also be near the real one, since it's all that a user has for planning disk space.
- Seen: `preview` and `archive` both say "Of 84.8 MB read, 2.8 MB is new." By `du -sb`, the snapshots are 85 MB and the archive is 99 MB, so archiving and retiring them leaves more on the disk than before. Nothing is lost.

### For the owner to decide

These follow the tickets, README.md or NOTES.md, but could hurt. Each was seen.

- **README.md's sample rules can misread ordinary content.** Should the samples be stricter? Such rules are fixed once a night is archived.
  - With its `url=` rule, a live page that gains the link `<a href="/share?url=rent.html">` is withdrawn, and `on` says `rent.html: redirects to rent.html`. That's so even if the link is inside declared boilerplate.
  - With its marker, a status.txt that says UNFINISHED makes the night complete, and withdraws what the crawl missed.
- **An opening mark in ordinary text hides an edit.** With a rule from `Saved on ` to `</p>`, editing `<p>Saved on your account: pay 5</p>` to "pay 9" gives `0 pages changed`.
- **One failed download in a chain of redirects turns a move into a withdrawal for good.** With `max_failed_pages` at 3, the page at `a` moves unchanged to `c`, and `a` redirects to `b`, which redirects to `c`. If `b` fails on the first night, `changes` says `a: withdrawn` and `c: added`, even up to a later night that has the whole chain and no failures. If `b` doesn't fail, it says `a: moved to c`.
- **Renumbered pages read as a withdrawal, an edit and an addition.** In one night `1` moves to `2`, and `2` to `3`, both unchanged. `changes` says `1: withdrawn`, `2: edited` and `3: added`. A page that redirects to the address it took over is withdrawn too.
- **An unrelated page at an old address hides a withdrawal.** If `a` is withdrawn, and a page with another title and text later takes its address, `changes` across both says that it was edited.
- **A mark with an accent never matches a page in Latin-1.** With `"from": "Mis à jour"`, each new date in such a footer is a new edition.
- **A failed page that's saved under its folder's name leaves nothing in that folder in doubt.** With `max_failed_pages` at 3, a night has an error page in the file `help`, where there had been a folder. help/index.html and the rest are withdrawn that night. README.md warns of pages that only a failed page links to, and this is one way to get them.
- **A large file takes three times its size in memory.** One video of 4.6 GB took 13 GB, in `archive` and in `retire`. It was rebuilt at its full size.
