# Notes

## Open questions
- **When does a published version satisfy a reference?** SPEC.md doesn't say. Here a reference names
  an item and not a revision, so any published version satisfies it. To send a newer draft of the
  target out too, choose it for the release.
- **What if the editions move on while a release is in review?** It can't be adjusted, since it has
  to publish exactly what was frozen. So it's refused if publishing it would now do harm, and the
  user freezes a new one.
- **What happens to the items that rely on a withdrawn one?** Published items that require it can't
  stay, so they're listed, and are then withdrawn with it in one edition.
- **Should content that has no `==` be savable?** A file repeats a revision for each draft, release and
  edition that has it, and only `==` can show that a damaged copy differs. So such content, like another
  package's record with private fields and no `is Equal`, works in memory but can't be written or read.
  A format that stored each revision once would lift that, but wouldn't match the files already written.

## Rules that must always hold
1. No edition contains a required reference to an unpublished item.
2. A release publishes exactly the revisions that were frozen, however the drafts changed afterward.
3. An item's draft is never pulled in when its published version already satisfies the reference.
4. A past edition always reads as it did on the day it was published.
5. A withdrawal first lists everything that relies on the item, and takes down nothing that it
   didn't list.
6. A call that's refused changes nothing, and what the refusal names is really in the way.
7. A catalog reads back as it was written, and any that's read keeps the rules above.

## Other rules
- Publishing leaves the drafts as they are, so an item's draft is its last save until it's discarded.
- Every release that's published makes an edition, even if all its revisions were live already.
- A withdrawn item keeps its draft, so a release that's frozen later can pull it back in. Discard the
  draft to prevent that.
- A file with a counter at exactly 2^53, or just under, is read, but once calls take the counter past
  that, what's written is refused. Only an edited file can come that close.
