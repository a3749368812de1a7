# Reviews

## 2027-01-07, after "Hold an item back from a release"
I found one small bug, in a message. I found no wrong edition, plan or release, and no panic.

### What I tried
All of it was from programs that added the package with `stet add`.
- README.md's example, and `stet release` of a program whose content has floats, Maps and Sets.
- About 40,000 calls of `hold_back` on random links, each after a trip through JSON or bytes and with the
  drafts changed. Each gave just what a freeze of the remaining items had, in the same order.
- Files with odd ids (empty, NUL, quotes, `null`) and odd content: none, null, -0.0, infinity, an empty
  record, raw JSON, a catalog inside a catalog, and nesting up to each format's limit.
- A file cut at every byte, and written twice over, in both formats. All were refused. I also tried every
  one-byte change to a bytes file. Those that were accepted could be published from, and read back again.
- Times for 10,000 to 200,000 items, with one item that all require, repeated ids, and a pending release
  for each item. They grow as README.md says.
- The gaps that README.md and NOTES.md name. Those that could hurt are listed below.

### Bugs
1. **A refusal says that an item was published when it never was.** In a new catalog, save "map", and
   "walks" requiring "map". Freeze "walks", hold back "map", and publish the new release. The message should
   say that "map" isn't published, since it never has been. It says "walks requires map, which is no longer
   published", which sends the editor looking for a withdrawal. The refusal itself is right.

### For the owner to decide
These follow from what README.md or NOTES.md says, so I don't count them as bugs. The worst are first.

1. **Holding back one of two new items that require each other can strand the other's reviewed revision.**
   This bears on the open question in NOTES.md, which says that the rest goes out as reviewed once the item
   is published. Save "prices" requiring "terms" [1], "terms" requiring "prices" [2], and "about" [3], and
   freeze all three. Save an unfinished "prices" [4], and hold back "terms". Then save a mended "terms" [5],
   still requiring "prices", and freeze it. That pulls in "prices" 4.
   - If it's published, the unfinished page goes live, and the reviewed release is refused as superseded.
   - If "prices" is held back from it, each release is refused until the other is published.

   Should `hold_back` refuse an unpublished item that the rest requires, or take what requires it out too?
2. **One revision that doesn't read back makes the whole file unreadable.** With `json.Tree` content, publish
   a list that's built 101 levels deep, beside an ordinary page. Withdraw it, and discard its draft.
   `json.encode` succeeds, and `json.decode` refuses the catalog: `"revisions[0].revision.content": isn't
   valid`. Rule 8 leaves such content out, but nothing warns of it, and no call takes it out of a past edition.
3. **After going back to a backup, an old plan or release id acts on other work.** Publish "pic", and write
   a backup. Publish an unlicensed "pic" (edition 2), plan its withdrawal, and freeze an approved page
   (release 3). Read the backup, and publish a licensed "pic" (edition 2 again). The old plan takes the
   licensed picture down. The next freeze is release 3 again, so publishing the approved id sends out that
   unreviewed release. NOTES.md names this for plans, but not for release ids.
4. **What was taken down or turned down can go out again with no warning.**
   - Withdraw an unlicensed "pic", and the page that requires it. Freeze and publish that page again, and
     "pic" is live in the very revision that was withdrawn. It shows only as an ordinary pulled-in item.
   - Restore a page to undo a mistake. Freezing and publishing the page puts the mistake back.
   - Two releases pull in "pic", and it's held back from one. The other still publishes that revision.
5. **A damaged JSON file can forget a restore.** Publish "page", withdraw it, save and freeze a mistake, and
   restore edition 1. The release is refused as `:restored`. Change one letter of the file's key "restores",
   and `json.decode` reads it, and the release publishes. `json.decode_strict` refuses that file, but
   README.md recommends `json.decode`.
6. **Doing many items one at a time is slow in a large catalog.** With 200,000 items, planning and
   withdrawing one page that nothing requires takes 0.4 s, and holding one back from a release of them all
   takes 0.12 s. Neither call takes a list, so 1,000 pages would take about 7 minutes, or 2 minutes.
7. **A withdrawal's plan is silent about an optional link in a pending release.** Freeze a page with an
   optional reference to a live "pic", and withdraw "pic". The plan lists nothing, and the reviewed page then
   goes out with a dead link. An earlier ticket settled this as a rule.
