# editions
This Stet package keeps working and published versions of items that link to each other, such as the pages and
pictures of a site. It works out what must go live together, freezes that for review, and publishes it as one
numbered edition. Past editions stay readable. It can also withdraw an item or restore an edition, and first
lists what that would break. It works in memory, and uses no files, clock or network.

## From drafts to an edition
Add the package to your project with `stet add PATH/TO/THIS/FOLDER local/editions`. Then put this program in
src/main.stet, and run it with `stet run`.

```stet
import json
import local/editions { Catalog }

fn main() {
  // Save some drafts. The content is Text here, but can be of any type.
  var site = Catalog<Text>.new()
  site.save_draft("heron", "heron.jpg")
  site.save_draft("birds", "Birds of the marsh", required: ["heron"], optional: ["blog"])

  // Freeze the page as a release. That pulls in its picture, which is only a draft so far.
  release = site.freeze(["birds"])
  site.save_draft("heron", "blurry.jpg")  // This is too late for the release.

  // Review what was frozen, and publish it.
  review = site.release(release) else panic("it was just frozen")
  for id, revision in review.revisions { Console.print("Review {id}: {revision.content}") }
  Console.print("Published edition {site.publish(release)}")

  // Write the catalog as text that you can store anywhere, and read it back.
  file = json.encode(site)
  reopened = json.decode_saved<Catalog<Text>>(file)
  Console.print("Live: {reopened.published("heron")?.content else "nothing"}")
  Console.print("Draft: {reopened.draft("heron")?.content else "nothing"}")
}
```

It prints:

```text
Review birds: Birds of the marsh
Review heron: heron.jpg
Published edition 1
Live: heron.jpg
Draft: blurry.jpg
```

demo/main.stet is a longer example, which also holds an item back, withdraws one and restores one.

## Calls
An item has an id, which is any text. Each save of it is a `Revision`, with a `number`, its `content`, and the
ids that it refers to. A `required` reference has to lead to a published item. Any revision will do, so to send
out a newer draft of that item too, choose it for the release. An `optional` reference never pulls anything in or
holds anything up, so look its target up before you show it.

| Call | What it does |
|-|-|
| `save_draft(id, content, required, optional)` | Replaces the item's working version. Both lists may be left out. |
| `draft(id)`, `draft_ids()`, `discard_draft(id)` | Read, list and forget working versions. |
| `needed_for(ids)` | Lists those items, and the unpublished ones that must accompany them. |
| `freeze(ids)` | Freezes those drafts as a pending release, and returns its id. It fails if any has no draft. |
| `release(id)`, `pending_releases()`, `discard_release(id)` | Review, list and drop pending releases. |
| `hold_back(release, id)` | Replaces a pending release with one that lacks the item, and returns the new one's id. |
| `publish(release)` | Publishes a release as the next edition, and returns its number. |
| `obstacle_to(release)` | Says why `publish` would refuse it, if it would. |
| `published(id)`, `latest_edition()` | Read what's live. |
| `edition(number)` | Returns any edition, which has `get(id)`, `ids()` and `restored_from()`. Edition 0 is empty. |
| `plan_withdrawal(id)`, `withdraw(plan)` | List what relies on an item, and then withdraw it as the next edition. |
| `plan_restore(edition, choice)`, `restore(plan)` | List what it takes to put `:only(ids)` or `:everything` back as an edition had it, and then do that as the next edition. |

### When a release is refused
Several releases can be in review at once, so other editions may come out first. `publish` then refuses a
release in these cases. Hold back the item that's in the way, or discard the release and freeze a new one.

| Problem | What happened since the freeze |
|-|-|
| `:broken_reference(link)` | Something that it requires was withdrawn or held back, and is still unpublished. |
| `:withdrawn(id)` | One of its own items was withdrawn, and is still unpublished. |
| `:superseded(id)` | A newer revision of one of its items was published. |
| `:already_satisfied(id)` | An item that it only pulled in was published, in an older revision. |
| `:restored(id)` | A restore changed one of its items. The release is refused for good, even if that's undone. |

`hold_back` keeps the other chosen items, and the pulled-in ones that they still need, in their frozen revisions.
The new release counts as frozen when the old one was, and its `held_back` names each item that has been held
back. If it still requires one of those, it waits until that item is published. The call fails with the first of
`:not_pending`, `:not_in_release(id)` and `:no_chosen_item_left(id)` that's true.

### Withdrawing and restoring
A withdrawal takes down the item and its `dependents`, which are the published items that require it, directly
or through each other. It fails with `:not_published(id)` if the item isn't live.

A restore gives each chosen item the revision that the edition had, under its old number, or withdraws it if the
edition had none. Unpublished items that those revisions require come back too. The plan's `changes` list each
item that would change, with its numbers `before` and `after`. Planning fails with `:no_such_edition(number)`,
with `:nothing_to_change` if every chosen item is already so, or with `:still_required(links)` if live items that
weren't chosen require one that would be withdrawn.

Both kinds of plan also have these lists:

| List | What's in it |
|-|-|
| `optional_links` | The optional references to a withdrawn item, from the revisions that would be live afterward. |
| `drafts` | The other items whose drafts require a withdrawn one, directly or through the drafts of items that would be unpublished. |
| `releases` | The pending releases that hold an item that would change, or require one that would be withdrawn. |

A plan is refused as `:plan_is_out_of_date` if the same request would no longer give the same lists, or if an
edition since the planning has changed one of the items that it changes, even if that was undone. It outlasts
any other change, and writing and reading the catalog.

## Keeping a catalog
Write a catalog with `json.encode` and read it with `json.decode_saved`, or use `bytes.encode` and
`bytes.try_decode`. That works if your content has the same format. The file has the drafts, pending releases
and past editions, and holds each of their revisions once.

- **Don't read a catalog with `json.decode` or `json.try_decode`,** even inside a record of your own. They skip
  a name that they don't know, so one damaged letter could forget a restore.
- If you keep the catalog inside a record of your own, **the outermost record's line needs `is_saved = true`**,
  as in `Shop is Json { is_saved = true }`. Without that, your content can't be upgraded later.
- A file is refused if its parts don't agree, as when an edition has a broken reference. That isn't a checksum,
  so damage that leaves the file consistent, such as a change to some content, isn't noticed.

Once you have files, read [OLDER-FILES.md](OLDER-FILES.md) before you change your content's type or take a newer
package.

## Limits
- **Withdrawn, restored or held-back work can go out again in another release, with no warning.** The drafts
  stay as they are, so freezing a page pulls its withdrawn picture back in, and freezing a restored page sends
  the mistake out again. Discard or mend the draft to prevent that. Holding an item back only takes it out of
  that one release, so another release that has it still publishes it.
- **A plan doesn't list the optional links of a pending release,** or of a draft. So a page that has been
  reviewed can go out with a link to an item that was withdrawn in the meantime.
- **Withdrawing or holding back many items, one at a time, is slow in a large catalog.** With 200,000 items,
  each withdrawal takes about 0.4 s, and holding one back from a release of them all takes about 0.1 s.
- **After you go back to a backup, numbers and ids are given out again.** A plan or a release id from before
  may then act on other work.
- **If one revision's content doesn't read back, the whole file is refused,** even if only a past edition has
  it. Writing gives no warning of that.
- **A release can wait on an item that requires it in turn.** Say that "terms" and "prices" are new and require
  each other, and you hold "terms" back. A release of the mended "terms" pulls in the current draft of "prices",
  which may not be what was reviewed. To send out the reviewed content:
  1. Keep a copy of that draft, and save the waiting release's revision of "prices" again, with its references.
  2. Freeze "terms", save your copy back as the draft of "prices", and publish the new release.
  3. Hold "prices" back from the waiting release and publish the rest, or discard it if nothing else was chosen.

A release takes time in proportion to its own items and references, and an edition stores only what it changed.
An edition's `ids()` looks at every item that was ever published. So does a withdrawal or a restore, and at every
draft and pending release too. Writing and reading take time in proportion to the file, but reading takes longer
if densely linked items were withdrawn and brought back over and over.
With 200,000 items and 100,000 editions, releasing, withdrawing, restoring, writing or reading all of it takes
about a second or less.

## What's proved
These rules are proved for calls that return. The proofs use Int or the demo's type as the content, which the
package never looks at. A catalog that's read from a file keeps them too, but it only knows the past that the
file tells.

**Editions**
- No edition contains a required reference to an unpublished item.
- No call changes a past edition, or which one it was restored from.
- An edition stores an item only if it changed it, in memory and in a file. Every restore changes something.
- Only a restore takes a live item back to an older revision, and it only changes items to what an earlier
  edition had.

**Releases**
- A release freezes the current drafts of the chosen items, and of just those unpublished items that they
  require, directly or through each other. `freeze` is refused just when nothing is chosen or a draft is missing.
- A pending release never changes. Publishing it makes the next edition, with exactly its revisions and every
  other item as it was. A release that was published, discarded or replaced is never pending again.
- Publishing never changes a live item that wasn't chosen, or brings back one that was withdrawn during the review.
- `publish` is refused just when the release isn't pending or has a problem in the table above, and the problem
  is true of the items that it names. A release that was just frozen is never refused.
- `hold_back` keeps just what's described above, and changes no draft, edition or other release. It's refused
  just when one of its problems is true. Whatever stood in the way of an item that stays still does, and the
  only new problem can be a broken reference to the item that was held back.
- Each save gets a higher revision number than any before it, and each release a higher id.

**Withdrawals and restores**
- A plan's lists have just what's described above, with no repeats, and a restore's are sorted.
- Planning, and carrying out a plan, are refused in just the cases above. That `restore` notices a difference in
  `optional_links` or `drafts` is only tested.
- Carrying out a plan makes just the listed changes. It changes no draft, and gives no new problem to a release
  that wasn't listed.
- A catalog carries out a plan once at most, and changes only items that are untouched since it made that plan.
- After a restore, every chosen item reads exactly as in that edition, and no other item that was live has changed.
- A release that was frozen before a restore, and holds an item that it changed, is never published.

**Refusals, files and lists**
- A refused call changes nothing, and uses up no id.
- A catalog with Int content reads back from JSON or bytes with the same drafts, pending releases, editions,
  restores and counters, while its counters are at most 2^53. A file holds each revision once, and only those
  that are in use. These proofs are about `SavedCatalog`, the form in which a catalog is written. That encoding
  and decoding a `Catalog` just convert to and from that form is only tested.
- Converting to or from that form never panics, and nor do `needed_for`, `obstacle_to` and the two calls that
  make a plan. The calls that follow references always end, whatever cycles there are.
- `draft_ids`, `pending_releases` and an edition's `ids` are complete and sorted, with nothing extra and no repeats.

## What's only tested
The tests compare the package with a slow model, over long random runs that also write, damage and read its
files. Besides the gaps above, only tests check these things:
- The other lists are in the right order, such as nearest first, and each refusal has the right words.
- Content other than Int reads back, such as raw JSON, a NaN or a type with no `==`.
- Older files open, and content is upgraded once for each later version.
- A file is refused, and not read some other way, if it misreports a restore, has an unknown name, or holds a
  revision twice, lacks one or gives one to another item.
- Reading takes time in proportion to the file, and a restore takes about as long as a withdrawal.

Nothing proves that the other calls don't panic, since a few indexes and counters are checked at run time.

To work on the package, read [NOTES.md](NOTES.md) for its rules and [tests/README.md](tests/README.md) for its
tests. `stet prove --thorough` checks the proofs, and `stet test --thorough --scripts` runs the tests.
