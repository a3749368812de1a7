# Notes

## Rules that must always hold
1. No edition contains a required reference to an unpublished item, whichever call made it.
2. A release publishes exactly the revisions that were frozen, however the drafts changed afterward. Holding an
   item back leaves only revisions that the release already had, and never that item.
3. An item's draft is never pulled in when its published version already satisfies the reference.
4. No call changes a past edition, and a restore makes every chosen item read exactly as it does there. A past
   edition always means what it did when it was published, so its content is upgraded once for each later
   version, however often the catalog is written and read, by itself or inside a saved record.
5. A withdrawal or a restore first lists everything that it affects, and then makes just the listed changes.
   Neither changes a draft, and a restore never changes a live item that wasn't chosen.
6. A plan is carried out once at most, and only if the items that it changes are untouched since it was made.
7. Only a restore takes a live item back to an older revision, and a release that was frozen before a restore
   never publishes an item that the restore changed.
8. A call that's refused changes nothing and uses up no id, and what the refusal names is really in the way.
9. A catalog reads back as it was written, with any content that itself reads back in that format, and any
   catalog that's read keeps these rules. JSON that's read as README.md says is refused if it has a name that
   the package doesn't write, outside the content. Only `"stet_version":1` gets by, and it changes nothing.
10. An edition stores only what it changed, so releasing a revision that's already live adds nothing for its item.

## Other rules
- A reference names an item and not a revision, so any published version satisfies it. To send a newer
  draft of the target out too, choose it for the release.
- A release that has gone stale is refused, and never adjusts itself. The editor can hold back the item
  that's in the way.
- A release that's made by holding an item back counts as frozen when the old one was. So a withdrawal
  or a restore since then still stands in the way of the items that stay, as rule 7 needs.
- An unpublished item may be held back even if the rest requires it. The release then waits for it.
- An item's published dependents are withdrawn with it, in one edition.
- A plan doesn't list optional references from drafts or pending releases.
- A plan goes by edition numbers, so it's only for the catalog that made it, or a later state of that one.
  It can't tell if a restored backup has since made other editions with the same numbers.
- A restore of "everything" means what's live or in that edition when it's carried out. So its plan is
  out of date while an item that was first published after the planning is live.
- A file is refused if a restore lists no item, or one that it doesn't change, since no restore writes that.
- A densely linked catalog may take longer to read than its file's size suggests. A small file can
  describe editions that have far more references in all, and rule 9 needs every one of them checked.
- A catalog whose counter is past 2^53 needn't read back. Its calls go on working.
- Publishing leaves the drafts as they are, so an item's draft is its last save until it's discarded.
- A withdrawn item keeps its draft, so a release that's frozen later can pull it back in. Discard the
  draft to prevent that.
- A restore leaves the mistake in the item's draft, so a release that's frozen later can publish it again.
