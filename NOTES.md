# Notes

## Open questions
- **May a densely linked catalog take longer to read than its file's size suggests?** Reading should take
  time in proportion to the file, and does, except as README.md says under "Cost". With each revision
  written once, a small file can describe editions that have far more references in all. Finding a broken
  one among them is as hard as finding a triangle in a graph, for which no linear way is known. Rule 8
  comes first, so they're all checked. The alternative is to repeat a revision's references in the file
  wherever it's used, which would be larger and no faster.

## Rules that must always hold
1. No edition contains a required reference to an unpublished item.
2. A release publishes exactly the revisions that were frozen, however the drafts changed afterward.
3. An item's draft is never pulled in when its published version already satisfies the reference.
4. A past edition always reads as it did on the day it was published.
5. A withdrawal first lists everything that relies on the item, and takes down nothing that it
   didn't list.
6. A plan is carried out once at most, and takes down only revisions that have been live ever since it
   was made.
7. A call that's refused changes nothing, and what the refusal names is really in the way.
8. A catalog reads back as it was written, with any content that itself reads back in that format, and
   any catalog that's read keeps the rules above.

## Other rules
- A reference names an item and not a revision, so any published version satisfies it. To send a newer
  draft of the target out too, choose it for the release.
- A release that has gone stale is refused, and never adjusted.
- An item's published dependents are withdrawn with it, in one edition.
- A plan doesn't list optional references from drafts or pending releases.
- A plan goes by edition numbers, so it's only for the catalog that made it, or a later state of that one.
  It can't tell if a restored backup has since made other editions with the same numbers.
- A file in the earlier form, which repeated its revisions, is refused.
- A catalog whose counter is past 2^53 needn't read back. Its calls go on working.
- Publishing leaves the drafts as they are, so an item's draft is its last save until it's discarded.
- Every release that's published makes an edition, even if all its revisions were live already.
- A withdrawn item keeps its draft, so a release that's frozen later can pull it back in. Discard the
  draft to prevent that.
