# Notes

## Rules that must always hold
1. No edition contains a required reference to an unpublished item, whichever call made it.
2. A release publishes exactly the revisions that were frozen, however the drafts changed afterward. Holding an
   item back leaves only revisions that the release already had, and never that item.
3. An item's draft is never pulled in when its published version already satisfies the reference.
4. No call changes a past edition, and a restore makes every chosen item read exactly as it does there. A past
   edition always means what it did when it was published, so its content is upgraded once for each later
   version, however often the catalog is written and read, by itself or inside a saved record.
5. A withdrawal or a restore first lists everything that it affects, and then makes just the listed changes.
   Neither changes a draft, and a restore never changes a live item that wasn't chosen.
6. A plan is carried out once at most, and only if the items that it changes are untouched since it was made.
7. Only a restore takes a live item back to an older revision, and a release that was frozen before a restore
   never publishes an item that the restore changed.
8. A call that's refused changes nothing and uses up no id, and what the refusal names is really in the way.
9. A catalog reads back as it was written, with any content that itself reads back in that format, and any
   catalog that's read keeps these rules. JSON that's read as README.md says is refused if it has a name that
   the package doesn't write, outside the content. Only `"stet_version":1` gets by, and it changes nothing.
10. An edition stores only what it changed, so releasing a revision that's already live adds nothing for its item.

## Other rules
- Publishing leaves the drafts as they are, so an item's draft is its last save until it's discarded.
- A release whose revisions are all live already still makes an edition, which changes nothing.
- After an item is held back, the rest come in the order that a freeze of them would give.
- A plan goes by edition numbers, so it's only for the catalog that made it, or a later state of that one.
- A restore of "everything" means what's live or in that edition when it's carried out. So its plan is
  out of date while an item that was first published after the planning is live.
- A revision that no draft, pending release or edition has is dropped if it's read from a file.
- A catalog's JSON may be indented or sorted. A `json.RawJson` then reads back with the new whitespace.
- A catalog whose counter is past 2^53 needn't read back, but its calls go on working.
- Besides a name that the package doesn't write, a file is refused if it has:
  - a number for which it holds no revision, or one item's revision used for another item
  - two revisions with one number, even if they're alike
  - a draft that's older than another revision of its item
  - an edition that has a broken reference, or withdraws an item that isn't live
  - an edition that takes a live item back to an older revision, and isn't a restore
  - a restore that isn't one of the editions, names an edition that isn't earlier, changes an item to
    anything but what that edition had, lists an item that it doesn't change, or lists none
  - a pending release that has nothing chosen, lacks an item that wasn't held back, has one that was or that
    it didn't need, or has an older revision than was live when it was frozen
  - a number or a release id that's under 1 or past its counter, or a counter that's negative or over 2^53.
- A file isn't refused if an item comes back from a withdrawal in an older revision, or if it has lost the
  record of a restore that took no live item back. That restore then stops no release.
