# Reviews

## 2027-01-07, after "Hold an item back from a release"
I found one small bug, in a message. I found no wrong edition, plan or release, and no panic.

### What I tried
All of it was from programs that added the package with `stet add`.
- README.md's example, and `stet release` of a program whose content has floats, Maps and Sets.
- About 40,000 calls of `hold_back` on random links, each after a trip through JSON or bytes and with the
  drafts changed. Each gave just what a freeze of the remaining items had, in the same order.
- Files with odd ids (empty, NUL, quotes, `null`) and odd content: none, null, -0.0, infinity, an empty
  record, raw JSON, a catalog inside a catalog, and nesting up to each format's limit.
- A file cut at every byte, and written twice over, in both formats. All were refused. I also tried every
  one-byte change to a bytes file. Those that were accepted could be published from, and read back again.
- Times for 10,000 to 200,000 items, with one item that all require, repeated ids, and a pending release
  for each item. They grow as README.md says.
- The gaps that README.md and NOTES.md name. Those that could hurt are listed below.

### Bugs
1. **A refusal says that an item was published when it never was.** In a new catalog, save "map", and
   "walks" requiring "map". Freeze "walks", hold back "map", and publish the new release. The message should
   say that "map" isn't published, since it never has been. It says "walks requires map, which is no longer
   published", which sends the editor looking for a withdrawal. The refusal itself is right.

### For the owner to decide
These follow from what README.md or NOTES.md says, so I don't count them as bugs. The worst are first.

1. **Holding back one of two new items that require each other can strand the other's reviewed revision.**
   This bears on the open question in NOTES.md, which says that the rest goes out as reviewed once the item
   is published. Save "prices" requiring "terms" [1], "terms" requiring "prices" [2], and "about" [3], and
   freeze all three. Save an unfinished "prices" [4], and hold back "terms". Then save a mended "terms" [5],
   still requiring "prices", and freeze it. That pulls in "prices" 4.
   - If it's published, the unfinished page goes live, and the reviewed release is refused as superseded.
   - If "prices" is held back from it, each release is refused until the other is published.

   Should `hold_back` refuse an unpublished item that the rest requires, or take what requires it out too?
2. **One revision that doesn't read back makes the whole file unreadable.** With `json.Tree` content, publish
   a list that's built 101 levels deep, beside an ordinary page. Withdraw it, and discard its draft.
   `json.encode` succeeds, and `json.decode` refuses the catalog: `"revisions[0].revision.content": isn't
   valid`. Rule 8 leaves such content out, but nothing warns of it, and no call takes it out of a past edition.
3. **After going back to a backup, an old plan or release id acts on other work.** Publish "pic", and write
   a backup. Publish an unlicensed "pic" (edition 2), plan its withdrawal, and freeze an approved page
   (release 3). Read the backup, and publish a licensed "pic" (edition 2 again). The old plan takes the
   licensed picture down. The next freeze is release 3 again, so publishing the approved id sends out that
   unreviewed release. NOTES.md names this for plans, but not for release ids.
4. **What was taken down or turned down can go out again with no warning.**
   - Withdraw an unlicensed "pic", and the page that requires it. Freeze and publish that page again, and
     "pic" is live in the very revision that was withdrawn. It shows only as an ordinary pulled-in item.
   - Restore a page to undo a mistake. Freezing and publishing the page puts the mistake back.
   - Two releases pull in "pic", and it's held back from one. The other still publishes that revision.
5. **A damaged JSON file can forget a restore.** Publish "page", withdraw it, save and freeze a mistake, and
   restore edition 1. The release is refused as `:restored`. Change one letter of the file's key "restores",
   and `json.decode` reads it, and the release publishes. `json.decode_strict` refuses that file, but
   README.md recommends `json.decode`.
6. **Doing many items one at a time is slow in a large catalog.** With 200,000 items, planning and
   withdrawing one page that nothing requires takes 0.4 s, and holding one back from a release of them all
   takes 0.12 s. Neither call takes a list, so 1,000 pages would take about 7 minutes, or 2 minutes.
7. **A withdrawal's plan is silent about an optional link in a pending release.** Freeze a page with an
   optional reference to a live "pic", and withdraw "pic". The plan lists nothing, and the reviewed page then
   goes out with a dead link. An earlier ticket settled this as a rule.

## 2027-01-07, a second look at the same code
I found two bugs, both in what's stored. I found no panic, and no wrong plan or release. I didn't try the
review above again, and the code hasn't changed since, so its bug and its seven cases still stand.

### What I tried
- Changing a program that already keeps a catalog: a new field in its content, a new version of that
  content, and a newer package.
- 500 random catalogs from each of three commits (before restores, before `hold_back`, and today's), read by
  all three, in both formats. Newer packages read older files with the same editions and obstacles. Older
  ones refused or forgot, as README.md says.
- 500 random catalogs with holding back, and a cycle of 100,000 items, in a caller that was built natively,
  for JavaScript and for Wasm. The three gave the same output.
- Large content: 1.1 GB files of pictures, `json.Tree` and `json.RawJson`, and a 4.4 GB one of text. Also
  recursive content, and records with Decimals, Sets and defaults. All read back.
- Plans and release ids kept in the caller's own JSON, a copied catalog, and four tasks planning at once.
- Times for an editor's habits: publishing everything after each edit, copying old revisions into drafts, and
  2,000,000 freezes that were discarded. For the slow reading that README.md names, I withdrew and restored
  20,000 pages 20 times, each requiring the same 30. That 17 MB file reads in 2 s.

### Bugs
1. **A catalog's JSON ignores its content's version, so old content silently reads with the wrong meaning.**
   Declare `pub data Item { name: Text, price: u32 }`, in dollars, with `Item is Json { is_saved = true }`.
   Publish "tea" at 3, write it with `json.encode(site)` as README.md says, and run `stet accept`. Then change
   the price to cents just as `stet doc HOW.migrate` does, with `version = 2` and an `upgrade` that multiplies
   by 100. Read the file with `json.decode<Catalog<Item>>`.
   - Right: tea costs 300 in edition 1, or else the file or the build is refused. An Item that was written by
     itself reads as 300 in the same program. Rule 4 says that a past edition always reads as it did, and
     README.md that saving "works if your content has that format".
   - Seen: tea costs 3 cents. `stet check`, `stet accept` and `stet release` all pass.
   - Saving again mixes the two for good. Add "jam" at 500 cents, and the file marks neither with a version.
     It reads as 3 and 500, or as 300 and 50,000 from inside a record of the caller's that says `is_saved`.

   A catalog that's only ever written inside such a record upgrades rightly, but README.md doesn't mention
   that. A program that also uses `bytes` is stopped by `stet check`.
2. **An edition stores every item of its release, even those that it didn't change.** Publish 10,000 short
   pages, with ids such as "articles/2026/page-17". Then 1,000 times, edit one page and publish
   `freeze(site.draft_ids())`. That's the obvious "publish all" button, since publishing leaves the drafts.
   - Right: about 2 MB of JSON, since README.md says "An edition stores only what it changed", and each one
     changed one page. Freezing just the edited page makes editions with the same content in 1.9 MB, which
     are written and read back in 0.02 s, with a peak of 14 MB of memory.
   - Seen: 311 MB, written in 3.4 s and read in 7.7 s, with a peak of 2.7 GB. Each edition lists all 10,000
     pages, and no call shrinks the history. With 1,000 pages it's 30 MB against 0.3 MB.

### For the owner to decide
1. **A safe change stops the build of a program that keeps a catalog as bytes.** Run `stet accept`, and then
   add `tags: List<Text> = []` to the content, or go from the package before `hold_back` to today's. After 25
   to 100 s, `stet run` fails with `old-bytes`, saying that some saved catalogs may not be readable. It offers
   `Catalog:same` and `Catalog:lost`. With `:same` the old file opened in both cases. Should README.md say
   which to choose, and when? A user who learns to answer `:same` will also vouch for a change that isn't safe.
