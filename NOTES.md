# Notes

## Open questions about the spec
- **How is a night's copy known to be complete?** SPEC.md doesn't say, and a crawl that died looks just like a smaller site. So a snapshot counts as complete only if the rules file says how to tell. Without that, no page is ever called withdrawn or moved.
- **Is an edition of one page, or of the whole site?** Of one page, since SPEC.md follows pages and gives each its own periods of publication.
- **What does "byte for byte" cover?** Every name, every file's bytes, empty folders and the targets of links. Files also get their modification times back. Owners, permissions and folders' times aren't kept.

## Rules that must always hold
1. Any snapshot that was retired can be rebuilt byte for byte.
2. Nothing is deleted until it has been checked against what the archive rebuilds, and a crash or a failing disk loses nothing.
3. A failed or incomplete snapshot never makes a page count as withdrawn.
4. For any day, I'm told what was really seen that day, or else that it isn't known.
5. A change in declared boilerplate never makes a new edition, and any other change always does.
6. A page that changes and later changes back has separate periods of publication.
7. A preview changes nothing.
