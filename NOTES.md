# Notes

## Open questions about the spec
None.

## Rules that must always hold
1. Any snapshot that was retired, by this version or an earlier one, can be rebuilt byte for byte, with its links as links, and `archive` never destroys one.
2. Nothing is deleted until it has been checked against what the archive rebuilds, and a crash or a failing disk loses nothing.
3. A failed or incomplete snapshot never makes a page count as withdrawn.
4. For any day, I'm told what was really seen that day, or else that it isn't known.
5. A change in declared boilerplate never makes a new edition, and any other change always does.
6. A page that changes and later changes back has separate periods of publication.
7. A preview changes nothing.
8. A mark inside boilerplate never opens more boilerplate.
9. A link to a file gives the same answers about what was published as a copy of that file would.
10. A night never makes an address that it leaves in doubt count as withdrawn or not published.
11. A gone page or a redirect gives the same editions and periods as a missing file would.
12. Rules without `gone_pages`, `redirects` and `max_failed_pages` give the answers that they gave before there were such keys.
13. `changes` alters nothing, and gives the same answer before and after `retire`.

## Other rules that a user would notice
- A snapshot counts as complete only if the rules file says how to tell. Without that, no page is ever called withdrawn or moved. The program doesn't guess from a snapshot's size, so a bad night that the marker or `complete` wrongly vouches for has to be listed in `incomplete`. The preview shows each night's page count for that.
- An edition is of one page, and not of the whole site.
- "Byte for byte" covers every name, every file's bytes, empty folders and the targets of links. Files get back the modification times that they had when they were archived. `retire` doesn't compare those, so that snapshots can be copied in between. Owners, permissions and folders' times aren't kept.
- Every file is a page, including pictures and PDFs, unless the rules say otherwise. Identical pages at different addresses share an edition, and editions are numbered across the site in the order they were archived.
- A page has moved if it first appears at a new address after it was last seen at the old one, and no later than the complete snapshot that shows the old one empty. If that night leaves the new address in doubt, it has until the next complete night that doesn't, and has moved even if there's no such night yet. Unless it left a redirect, it has to be the same edition, or have the same `<title>`, which no other page had at the time.
- If the night that first shows the old address empty has a redirect there, the page can have moved only to its destination, but for the next rule. It has if the timing fits, ahead of any like page that left no redirect. If that fits several pages, edition, file name and title choose among them as usual, or else none of them moved, though a like page that left no redirect still can. If the destination was filled more than once in that time, only the first counts.
- If several pages could be the one that moved, the file name decides, and otherwise none is said to have moved. Being missing from an incomplete snapshot doesn't rule a page out. Like pages are rivals if their timing fits the same move, directly or through other rivals. Their moves are followed only if there's just one way to pair all their old addresses with the new ones.
- If those rules leave a redirected page unmatched, it may first have moved, by edition or title, to an address that was filled before the night of its redirect, and redirects to the same destination that night. It can move on from there. This is tried by the nearest editions and then by those of the next rule, ahead of that rule's other moves. Like pages that left no redirect aren't its rivals, and rivals that left theirs on different nights aren't paired.
- Pages that are still unmatched are matched again by the same rules, going by the edition last seen at the old address on a night complete for it, and the first so seen at the new one. That never looks past a night that showed the address empty, and with no such sighting it goes by the nearest edition. A title then has to be the page's own for the whole time between the two editions.
- A title is the one that a browser would find in the whole page, less any boilerplate in it, and is compared as it's written. If nothing's left, there's none. Another page counts as having it until a snapshot that's complete for its address, an edit, or a move that an earlier step of matching found shows otherwise. An edition's title is read once, when it's first archived.
- A page that's withdrawn and returns to its address is the same page, with a new period. Days without evidence don't split a period, but aren't listed as seen.
- A page that was seen in an incomplete snapshot does count as published that day. One that was cut short there is an edition, unless a `failed_pages` rule matches it.
- In a redirect's target, a scheme is a letter, then any letters, digits, `+`, `-` or `.`, and then a colon. Slashes that are doubled after its start count as one, spaces aren't trimmed, and a link to a folder isn't a folder.
- `on` shows a redirect only on a night that's complete for its address. On other days it answers as for a missing file, so it refuses an address that never had a page, as `history` always does.
- For `changes`, a page that wasn't seen on a day is unknown, unless that night is complete for the address that the page had last and the one that it has next, if any. So a page that's in the middle of a move is never added or withdrawn. One that's unknown on FROM or on TO gets no line and isn't counted, even if a complete night in between showed the change.
- `changes` warns of a missing or incomplete night, or one with failed pages, even if every known page was seen in it, but not if FROM equals TO. The exit code is still 0.
- If an opening mark comes twice before a closing one, only the second can start boilerplate. A rule's closing mark never opens that rule's next stretch, even after one that was too long.
- A snapshot dated yesterday (UTC) or later is left for a later run, unless its marker says that it has finished.
- An archived snapshot is final. If its folder changes afterward, `archive` ignores that, and `retire` keeps the folder and says what differs.
- A snapshot is left out, and never deleted, if part of it can't be read, or it has a pipe, a device, or a link that isn't a plain relative path inside it, such as ./a or a/. Hard links are rebuilt as separate files.
- `verify` and `retire` also check the archive's copy of what a link led to. `cat` needs that copy, though `rebuild` doesn't.
- While it's deleted, a snapshot is named .retiring-DATE. The next `retire` checks and deletes what a stopped run left. What another program writes there after the check stops the deletion and stays, unless it rewrites a file just as that's removed, or keeps its size and time.
- `archive` removes the edition folders and boilerplate that a stopped run didn't commit. `preview` goes by the catalog alone, and doesn't check that it's up to date.
- Boilerplate is shared only if a whole piece repeats, so a date inside a menu stores that menu every night. If a file in boilerplate/ is missing or cut short, `archive` warns, and new nights store its pieces again. Other damage there is found by `verify` and `retire`.
- Only `verify` compares a day's record with the catalog. `cat`, `rebuild` and `retire` go by the record, so that a wrong catalog keeps no bytes from you.
- A path in the rules that no file can match is refused. If the archive's rules are already fixed, it's a warning.
- Commands that change the same folder wait for each other.
