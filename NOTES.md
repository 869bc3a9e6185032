# Notes

## Open questions about the spec
None.

## Rules that must always hold
1. Any snapshot that was retired, by this version or an earlier one, can be rebuilt byte for byte, with its links as links, and `archive` never destroys one.
2. Nothing is deleted until it has been checked against what the archive rebuilds, and a crash or a failing disk loses nothing.
3. A snapshot that failed, is incomplete or leaves an address in doubt never makes a page there count as withdrawn or not published.
4. For any day, I'm told what was really seen that day, or else that it isn't known.
5. A change in declared boilerplate never makes a new edition, and any other change always does. So a mark inside boilerplate never opens more boilerplate.
6. A page that changes and later changes back has separate periods of publication.
7. `preview` and `changes` alter nothing, and `changes` gives the same answer before and after `retire`.
8. A link to a file gives the same answers about what was published as a copy of that file would.
9. A gone page or a redirect gives the same editions and periods as a missing file would.

## Other rules that a user would notice

### Snapshots
- A snapshot dated yesterday (UTC) or later is left for a later run, unless its marker says that it has finished.
- A file that fits several rules is, in this order, a marker, not a page, failed, gone or a redirect.
- A path in the rules that no file can match is refused. If the archive's rules are already fixed, it's a warning.

### Editions and periods
- Identical pages at different addresses share an edition, and editions are numbered across the site in the order they were archived.
- A page that was seen in an incomplete snapshot does count as published that day. One that was cut short there is an edition, unless a `failed_pages` rule matches it.
- A page that's withdrawn and returns to its address is the same page, with a new period. Days without evidence don't split a period, but aren't listed as seen.
- If an opening mark comes twice before a closing one, only the second can start boilerplate. A rule's closing mark never opens that rule's next stretch, even after one that was too long.

### Moves
A page can have moved only if it first appears at the new address after it was last seen at the old one, and no later than the complete snapshot that shows the old one empty. If that night leaves the new address in doubt, it has until the next complete night that doesn't, and has moved even if there's no such night yet. Such moves are matched in three rounds, and each takes only the pages that are still unmatched.

1. **Direct moves.** A page that left a redirect moves to its destination, ahead of any like page that left none. If the destination was filled more than once in that time, only the first counts. Any other page moves to a like one: the same edition with the same file name, or else the same edition, or else the same title, which no other page had at the time.
2. **Stops on the way.** A page that left a redirect moves to a like one at an address that was filled before the night of that redirect, and redirects to the same destination that night. It can move on from there. This is tried by the editions nearest to the move, and then by those of round 3.
3. **Direct moves past cut-off copies.** Round 1 is repeated, going by the edition last seen at the old address on a night complete for it, and the first so seen at the new one. That never looks past a night that showed the address empty, and with no such sighting it goes by the nearest edition. A title then has to be the page's own for the whole time between the two editions.

Like pages are *rivals* if their timing fits the same move, directly or through other rivals, and being missing from an incomplete snapshot doesn't rule one out. Their moves are followed only if there's just one way to pair all their old addresses with the new ones. For a stop on the way, pages that left no redirect aren't rivals, and rivals that left theirs on different nights aren't paired. If several pages redirect to one destination, edition, file name and title choose among them as in round 1, or else none of them moved, though a like page that left no redirect still can.

A *title* is the `<title>` that a browser would find in the whole page, less any boilerplate in it, and is compared as it's written. It's read once, when its edition is first archived. Another page counts as having it until a snapshot that's complete for its address, an edit, or a move that an earlier step of matching found shows otherwise.

### Redirects
- In a target, a scheme is a letter, then any letters, digits, `+`, `-` or `.`, and then a colon. Slashes that are doubled after its start count as one, spaces aren't trimmed, and a link to a folder isn't a folder.
- `on` shows a redirect only on a night that's complete for its address. On other days it answers as for a missing file, so it refuses an address that never had a page, as `history` always does.

### `changes`
- A page that wasn't seen on a day is unknown, unless that night is complete for the address that the page had last and the one that it has next, if any. So a page that's in the middle of a known move is never added or withdrawn. An unknown page gets no line even if a complete night between FROM and TO showed the change.
- It warns of a missing or incomplete night, or one with failed pages, even if every known page was seen in it, but not if FROM equals TO. The exit code is still 0.

### The archive
- Commands that change the same folder wait for each other.
- `archive` removes the edition folders and boilerplate that a stopped run didn't commit. `preview` goes by the catalog alone, and doesn't check that it's up to date.
- Only `verify` compares a day's record with the catalog. `cat`, `rebuild` and `retire` go by the record, so that a wrong catalog keeps no bytes from you.
- `verify` and `retire` also check the archive's copy of what a link led to. `cat` needs that copy, though `rebuild` doesn't.
- `retire` doesn't compare modification times with the archive's, so that snapshots can be copied in between.
- While it's deleted, a snapshot is named .retiring-DATE. The next `retire` checks and deletes what a stopped run left. What another program writes there after the check stops the deletion and stays, unless it rewrites a file just as that's removed, or keeps its size and time.
