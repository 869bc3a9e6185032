# Reviews

## 2027-01-07, of 72a268d

Tried with the built program, and found sound:
- Retiring and rebuilding odd names (255 bytes, not UTF-8, control characters), deep paths, tangled links, odd file times and hostile HTML.
- An archive or snapshots reached through a link or put inside each other, an archive file cut short or replaced by a link, a full output disk, and two `archive`s with two `retire`s at once.
- `changes` with odd dates, and against `on` for 2,865 pairs of complete nights, on 400 random sites with redirects and with gone and failed pages.

Power cuts and unreadable files weren't tried. Below, rules.json has `"finished_marker": {"file": "done"}`, and a complete night is one with that file and at least one page.

### Bugs, worst first

**1. `archive` destroys a retired night if the catalog is older and a folder has that night's name. `verify` then passes.**

```sh
echo '{"finished_marker": {"file": "done"}}' > rules.json
mkdir -p nights/2021-03-01; echo 'Pay 5' > nights/2021-03-01/rent.html; touch nights/2021-03-01/done
editions archive nights kept --rules rules.json; cp kept/catalog.json old.json
mkdir nights/2021-03-02; echo 'Pay 9' > nights/2021-03-02/rent.html; touch nights/2021-03-02/done
editions archive nights kept; editions retire nights kept; cp kept/catalog.json new.json

cp old.json kept/catalog.json  # from an older backup
mkdir nights/2021-03-02        # as a restore that died, or a crawler's late log, would leave it
editions archive nights kept

cp new.json kept/catalog.json  # what the README advises
editions verify kept; editions rebuild kept 2021-03-02 out
```

- Right: the last `archive` refuses and changes nothing, as it does without the `mkdir`. Any retired snapshot can be rebuilt (SPEC.md), and nothing is deleted unchecked (NOTES.md, rule 2).
- Seen: it exits with 0 and no warning, deletes editions/000002-rent.html and overwrites days/2021-03-02.json. "Pay 9" is then in no file. With the newer catalog back, `verify` says "2 of 2 snapshots can be rebuilt byte for byte", `rebuild` makes an empty folder, and `on` still lists edition 2 in the deleted folder. The same happens if the folder holds just `done`.

**2. A failed crawl turns a move into a withdrawal.** 1 March is complete, and has form.pdf with "whole form". 2 March died, with no marker, and has only form.pdf, cut short to "who". 3 March is complete, and has help/form.pdf with "whole form".

- Right: `changes kept 2021-03-01 2021-03-03` says `form.pdf: moved to help/form.pdf`, as it does if 2 March is left out. "A failed or incomplete snapshot never makes a page count as withdrawn" (NOTES.md, rule 3). NOTES.md does let a cut-off file be an edition, but that shouldn't outweigh rule 3.
- Seen: `form.pdf: withdrawn, edition 1` and `help/form.pdf: added, edition 1`, with no warning. `history` says "withdrawn by 2021-03-03".
- The same happens if the cut-off file is at the new address. It also happens with nothing cut off, given a redirect rule: `a` on 1 March, the same page at `b` on an incomplete 2 March, and at `c` on 3 March, with redirects to `c` at `a` and `b`. That gives `a: withdrawn` and `c: added`, and `a: moved to c` if 2 March is complete.

**3. Taking in many nights of a site with many editions takes minutes.** There are 3,650 complete nights of 200 tiny pages, each `<title>Page N</title>Text N<footer>DATE</footer>`. Run `preview` with no rule for the footer, as someone who's still trying rules would.

- Right: seconds. With the footer's rule, the same 730,000 files take 6.5 s.
- Seen: 300 s. The first 1,825 nights take 56 s, and the first 913 take 11 s, so twice the nights take five times as long. One run each, and only of `preview`.

**4. A page that moves without a byte changing is called edited.** The rules have `"boilerplate": [{"from": "<footer>", "to": "</footer>", "files": "help/*"}]`. `<title>Rent</title>Pay 5<footer>x</footer>` is rent.html on one complete night, and help/rent.html on the next.

- Right: `rent.html: moved to help/rent.html`. "Identical pages at different addresses share an edition" (NOTES.md), and there's one folder for each real edition (SPEC.md).
- Seen: `rent.html: moved to help/rent.html and edited`, with a second edition of the same bytes.

### For the owner to decide

These follow the tickets or the notes, but could hurt. Each was seen.

- **Common ways to move a page are listed as "withdrawn" and "added", with no warning.** Should any of them be a move?
  - The new address goes up a night before the old one comes down, even if the old one then redirects to it.
  - The redirect gives the site's own full URL (`https://…/b`), or `b%20c` for "b c", even if the page is unchanged.
  - The page is edited as it moves, and its `<title>` is inside boilerplate, such as `<head>` to `</head>`.
- **A move that's undone can list one unchanged page twice.** Four complete nights have the same text at `a`, at `b`, at both, and at `a`. From the first to the last, `changes` says `a: withdrawn, edition 1` and `a: added, edition 1`.
- **`changes` can call a page withdrawn while it redirects to a failed page.** With `max_failed_pages` at 5, `a` redirects on TO to `b`, which failed. It says `a: withdrawn`, and warns only that more may have changed. Once a later night shows `b`, the same two days give `0 pages changed`. NOTES.md says that a page in the middle of a move is never withdrawn.
- **A night that's archived while half copied stays wrong.** If its marker arrived first, the pages that came later count as withdrawn, and a later `archive` says nothing. Only `retire` notices. Listing the night in `incomplete` is the way out.
- **`retire` can break a night that it keeps.** If 2 March has a link to ../2021-03-01/a, or is itself a link to 2021-03-01, it isn't archived. `retire` deletes 1 March all the same, and the link then leads nowhere until 1 March is rebuilt in place.
- **A damaged edition isn't mended from a good snapshot.** If an edition's copy is lost, `archive` still records new nights against it, and exits with 0. `verify` and `retire` do notice, and the nights are kept, but no command puts the copy back.
