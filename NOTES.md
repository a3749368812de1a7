# Notes

## Open questions
- **When does a published version satisfy a reference?** SPEC.md doesn't say. Here a reference names
  an item and not a revision, so any published version satisfies it. To send a newer draft of the
  target out too, choose it for the release.
- **What if the editions move on while a release is in review?** It can't be adjusted, since it has
  to publish exactly what was frozen. So it's refused if publishing it would now do harm, and the
  user freezes a new one.
- **What happens to the items that rely on a withdrawn one?** Published items that require it can't
  stay, so they're listed, and are then withdrawn with it in one edition.
- **Should a file store each revision once?** It now repeats a revision for each draft, release and
  edition that has it, and compares the copies with `==`. Storing it once would end these three problems,
  but it's a new format, and the files already written would have to be converted.
  - An indented file can be refused if its content holds a `json.RawJson` or a `json.Unknown`.
  - If content holds a NaN, a damaged copy isn't noticed, and may replace the good ones.
  - Content with no `==`, like another package's record with private fields and no `is Equal`, works in
    memory but can't be written or read.
- **Should a plan expire when its items are republished?** It names items and not revisions, so it holds
  whenever its lists are right. It can take down a revision that came out after it was made, even if it
  has been used before. The alternative is to record the revisions in the plan, and refuse it then.
- **Does an optional reference from a draft or a pending release rely on an item?** Here it doesn't, so a
  plan lists only the optional links of published items. The others would need a list of their own.
- **What should happen when a counter passes 2^53?** Calls go on working, but what's then written is
  refused when it's read, which is an exception to rule 7. Only an edited file can come that close. The
  alternative is for `save_draft` and `freeze` to fail there, which every caller would have to handle.

## Rules that must always hold
1. No edition contains a required reference to an unpublished item.
2. A release publishes exactly the revisions that were frozen, however the drafts changed afterward.
3. An item's draft is never pulled in when its published version already satisfies the reference.
4. A past edition always reads as it did on the day it was published.
5. A withdrawal first lists everything that relies on the item, and takes down nothing that it
   didn't list.
6. A call that's refused changes nothing, and what the refusal names is really in the way.
7. A catalog reads back as it was written, and any that's read keeps the rules above.

## Other rules
- Publishing leaves the drafts as they are, so an item's draft is its last save until it's discarded.
- Every release that's published makes an edition, even if all its revisions were live already.
- A withdrawn item keeps its draft, so a release that's frozen later can pull it back in. Discard the
  draft to prevent that.
