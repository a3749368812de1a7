# editions
Keeps working and published versions of linked items. It works out what must go live together, what
a withdrawal would break, and what it takes to restore a past edition. It's a Stet package that works in
memory, and uses no files, clock or network.

Add it to your project with `stet add PATH/TO/THIS/FOLDER local/editions`.

```stet
import local/editions { Catalog }

fn main() {
  var site = Catalog<Text>.new()  // The content can be of any type.
  site.save_draft("heron", "heron.jpg")
  site.save_draft("birds", "Birds of the marsh", required: ["heron"], optional: ["blog"])

  release = site.freeze(["birds"])        // This takes the picture too, since it's only a draft.
  site.save_draft("heron", "blurry.jpg")  // This is too late for the release.
  Console.print("edition {site.publish(release)}")  // edition 1

  plan = site.plan_withdrawal("heron")
  Console.print("also takes down {plan.dependents.join(", ")}")  // also takes down birds
  Console.print("edition {site.withdraw(plan)}")                 // edition 2

  Console.print(site.edition(1)?.get("heron")?.content else "nothing")  // heron.jpg

  undo = site.plan_restore(1, :only(["birds"]))  // This brings back heron.jpg too, and not the draft.
  Console.print("edition {site.restore(undo)}")  // edition 3
}
```

demo/main.stet is a longer example, which also reviews a release and holds an item back from it.

## Calls
An item has an id, which is any text. Each save of it is a `Revision`, with a `number`, its
`content`, and the ids that it refers to. A `required` reference has to lead to a published item. An
`optional` one never pulls anything in or holds anything up, so look its target up before you show it.

| Call | What it does |
|-|-|
| `save_draft(id, content, required, optional)` | Replaces the item's working version. Both lists may be left out. |
| `draft(id)`, `draft_ids()`, `discard_draft(id)` | Read, list and forget working versions. |
| `needed_for(ids)` | Lists those items, and the unpublished ones that must accompany them. |
| `freeze(ids)` | Freezes those drafts as a pending release, and returns its id. It fails if any has no draft. |
| `release(id)`, `pending_releases()`, `discard_release(id)` | Review, list and drop pending releases. |
| `hold_back(release, id)` | Replaces a pending release with one that lacks the item, and returns the new one's id. |
| `publish(release)` | Publishes a release as the next edition, and returns its number. |
| `obstacle_to(release)` | Says why `publish` would refuse it, if it would. |
| `published(id)`, `latest_edition()` | Read what's live. |
| `edition(number)` | Returns any edition, which has `get(id)`, `ids()` and `restored_from()`. Edition 0 is empty. |
| `plan_withdrawal(id)` | Lists the published items, optional links, drafts and pending releases that rely on an item. |
| `withdraw(plan)` | Withdraws the item and its `dependents` as the next edition. It fails if the plan is out of date. |
| `plan_restore(edition, choice)` | Lists what it takes to put `:only(ids)`, or `:everything`, back as that edition had it. |
| `restore(plan)` | Makes the plan's `changes` as the next edition, and returns its number. It fails if the plan is out of date. |

Several releases can be in review at once. If other editions come out first, `publish` refuses a
release in these cases. Hold back the item that's in the way, or discard the release and freeze a new one.

| Problem | What happened since the freeze |
|-|-|
| `:broken_reference(link)` | Something that it requires was withdrawn or held back, and is still unpublished. |
| `:withdrawn(id)` | One of its own items was withdrawn, and is still unpublished. |
| `:superseded(id)` | A newer revision of one of its items was published. |
| `:already_satisfied(id)` | An item that it only pulled in was published, in an older revision. |
| `:restored(id)` | A restore changed one of its items. The release is refused for good, even if that's undone. |

`hold_back` keeps the other chosen items, and the pulled-in ones that they require, directly or through
others that stay. They keep their frozen revisions, and come in the order that a freeze would give. The new
release counts as frozen when the old one was, and its `held_back` names each item that has been held back
since. If what stays requires one of those, the release can't go out while that item is unpublished. The
call fails with the first of `:not_pending`, `:not_in_release(id)` and `:no_chosen_item_left(id)` that's true.

That waiting has a limit. Say that you hold back "terms" from a release with "prices", both are new, and each
requires the other. A release of the mended "terms" pulls in the current draft of "prices". If that has changed,
the waiting release can't send out the revision that was reviewed. The way out is to send the same content
under a new number:
1. Keep a copy of the draft of "prices", and save the waiting release's revision of it as the draft again,
   with its references.
2. Freeze "terms", which pulls that in, and then save your copy back as the draft.
3. Publish that release. Hold "prices" back from the waiting one, and publish the rest. If no other chosen
   item is left in it, discard it.

`withdraw` refuses a plan as `:plan_is_out_of_date` if its lists are no longer right, or if the item or
a dependent has been withdrawn, or published in another revision, since the edition that the plan is
`based_on`. That holds even if the same revision is live again. A plan outlasts any other change, and
saving and reading the catalog. If the item isn't published, the problem is `:not_published(id)`.

A restore gives each chosen item the revision that the edition had, under its old number, or withdraws it
if the edition had none. One that's already so is left alone. Unpublished items that the restored revisions
require come back as that edition had them. Other live items, and all drafts, stay as they are. The plan
has four sorted lists:

| List | What's in it |
|-|-|
| `changes` | Each item that would change, with its revision numbers `before` and `after`, and whether it `is_chosen`. |
| `optional_links` | The optional references from revisions that would be live afterward to items that it withdraws. |
| `drafts` | The other items whose drafts require one that it withdraws, directly or through the drafts of items that would be unpublished. |
| `releases` | The pending releases that hold an item that it changes, or require one that it withdraws. |

`plan_restore` fails with `:no_such_edition(number)`, with `:nothing_to_change`, or with
`:still_required(links)` if live items that weren't chosen require one that would be withdrawn. `restore`
refuses a plan as `:plan_is_out_of_date` if the same request would now fail or give other lists, or if an
edition since the one that it's `based_on` has changed an item among its `changes`, even if it was changed
back. A plan outlasts any other change, and saving and reading the catalog.

## Keeping a catalog
To keep a catalog, write it with `json.encode(site)` and read it with
`json.decode_saved<Catalog<Text>>(text)`, or use `bytes`. That includes past editions, restores and pending
releases, and works if your content has that format. A file holds each revision once, and its drafts,
releases and editions name theirs by number. A revision that none of them has isn't written, and is
dropped if it's read. An edition lists only the items that it changed, so a release whose revisions were all
live already makes one that lists none. You may indent the JSON. A `json.RawJson` then reads back with the
new whitespace.

**Don't read a catalog with `json.decode` or `json.try_decode`,** even inside a record of your own. They skip
a name that they don't know, so one damaged letter could forget a restore. `decode_saved` refuses such a name
in your content too, so if you drop a field, list it in its line's `removed`.

A catalog only reads back while its counters of revisions and of releases are at most 2^53.

A file is refused as it's read if it has:
- a name that the package doesn't write, apart from `"stet_version":1`, which Stet accepts on any record
- a number for which it holds no revision, or one item's revision used for another item
- an edition that has a broken reference, or withdraws an item that isn't live
- an edition that takes a live item back to an older revision, and isn't a restore
- a restore that isn't one of the editions, names an edition that isn't earlier, changes an item to
  anything but what that edition had, lists an item that it doesn't change, or lists none
- a pending release that has nothing chosen, lacks an item that wasn't held back, has one that was or that
  it didn't need, or has an older revision than was live when it was frozen
- two revisions with one number, even if they're alike
- a draft that's older than another revision of its item
- a number or a release id that's under 1 or past its counter, or a counter that's negative or over 2^53.

That isn't a checksum. Damage that leaves the file consistent, such as a change to a revision's content,
isn't noticed. Nor is an item that comes back from a withdrawal in an older revision, or the lost record
of a restore that took no live item back, since a file with no record of restores looks like an older one.

If you keep the catalog inside a record of your own, **the outermost record's line needs `is_saved = true`**,
as in `Shop is Json { is_saved = true }`. Without that, its file has no versions, and nothing is upgraded.

Once you have files, read [OLDER-FILES.md](OLDER-FILES.md) before you change your content's type or take a newer
package.

## Cost
A release takes time in proportion to its own items and references, as does holding one of them back. An
edition stores only what it changed, in memory and in a file, even if you release all the drafts each time.
An edition's `ids()` looks at every item that was ever published. So does a withdrawal or a restore, and at
every draft and pending release too.

Writing and reading a catalog take time in proportion to its file, with one exception. When a revision
is used again, the reader looks again at each of its required items that has been unpublished since the
last use. That only adds up if many revisions each require many of the same items, and are withdrawn,
restored or frozen along with them over and over. With 200 items that all require each other, published and
withdrawn 200 times, a 1 MB file takes 0.7 s to read.

In test/large.stet, with a chain of 200,000 items and 100,000 editions, a small release takes under a
microsecond. Releasing, withdrawing, restoring, writing or reading the whole catalog each takes about a
second or less, and holding an item back from a release of all of it takes about a tenth of that.

## What's proved
These rules are proved for calls that return. The proofs use Int or the demo's type as the content, which
the package never looks at.

A catalog that's read from a file keeps the rules too, but it only knows the past that the file tells. After
you go back to a backup, numbers and ids are given out again, so a plan or a release id from before may act
on other work. And if a damaged file has lost the record of a restore, that restore stops no release.

**Editions**
- No edition contains a required reference to an unpublished item.
- An edition stores an item only if it changed it, in memory and in a file. Every restore changes something.
- No call changes a past edition, or which one it was restored from.
- Only a restore takes a live item back to an older revision, and it only changes items to what an earlier
  edition had.

**Releases**
- A release freezes the current drafts of the chosen items, and of just those unpublished items that
  they require, directly or through each other. A published item is only in it if it was chosen.
- `freeze` is refused just when nothing is chosen or a draft is missing, and lists the missing ones.
- A pending release never changes. Publishing it makes the next edition, with exactly its revisions
  and every other item as it was.
- Only `freeze` and `hold_back` make a release, and one that was published, discarded or replaced is never
  pending again.
- Publishing never takes a live item back to an older revision, changes anything about a live item that
  wasn't chosen, or brings back one that was withdrawn during the review.
- `publish` is refused just when the release isn't pending or has a problem in the table above, and the
  problem is true of the items that it names. A release that was just frozen is never refused.
- Each save gets a higher revision number than any before it, and each release a higher id.

**Holding back**
- The new release has only revisions that the old one had, and never the item that was held back. It has
  the other chosen items, still chosen, and just the pulled-in ones that they require, directly or through
  others that stay.
- The new release gets the next id, and the old one is no longer pending. No draft, edition or other release
  changes.
- `hold_back` is refused just when one of its three problems is true, and with the first of them.
- Whatever stood in the way of publishing an item that stays still does. The only new problem can be a
  broken reference to the item that was held back.

**Withdrawals**
- A plan lists all of these, each once, and nothing else:
  - `dependents`: the other published items that require the item, directly or through each other
  - `optional_links`: the optional references from an item that stays published to one that goes
  - `drafts`: the other items whose drafts require one that goes, directly or through the drafts of
    unpublished items
  - `releases`: the pending releases that hold or require one that goes.
- `withdraw` is refused just when the item isn't published, a new plan would list other things, or the item
  or a dependent has been withdrawn or published in another revision since the planning.
- Otherwise it withdraws the item and its `dependents` and nothing else, and gives no new problem to a
  release that wasn't listed.
- A catalog carries out a plan once at most, and takes down only revisions that have been live ever since
  it made that plan.

**Restores**
- `plan_restore` is refused just when there's no such edition, every chosen item is already as that edition
  had it, or a live item that wasn't chosen requires one that would go. The last problem lists just those
  references, sorted.
- A plan's `changes` are just the chosen items that differ, and the unpublished ones that their restored
  revisions require, directly or through each other. Its other three lists have just what the table above
  says. All four are sorted, with no repeats.
- `restore` is refused just when the same request would now be refused or give other lists, or an edition
  since the planning has changed an item among its `changes`. That it notices a difference in
  `optional_links` or `drafts` is only tested.
- Otherwise it makes the next edition, which says where it was restored from. Every chosen item then reads
  exactly as in that edition, and just the listed changes were made. It changes no draft, and no live item
  that wasn't chosen, and gives no new problem to a release that wasn't listed.
- A catalog carries out a plan once at most, and changes only items that have stayed the same ever since it
  made that plan.
- A release that was frozen before a restore, and holds an item that it changed, is never published.

**Refusals and files**
- A refused `freeze`, `hold_back`, `publish`, `withdraw` or `restore` changes nothing, and uses up no id.
- A catalog with Int content reads back from JSON or bytes with the same drafts, pending releases, editions,
  restores and counters, while its counters are at most 2^53. Other content is only tested, and has to read
  back by itself. If one revision's doesn't, even in a past edition, the whole file is refused.
- A file holds each revision once, and only those that a draft, a pending release or an edition has.
- The checks on a file that has been decoded never panic. Nor do `needed_for`, `obstacle_to`,
  `plan_withdrawal`, `plan_restore` or the conversion to a `SavedCatalog`.

A `SavedCatalog` is the form in which a catalog is written, and these proofs about files are of that form.
That `encode` and `decode` of a `Catalog` just convert to and from it is only tested.

**Searches and lists**
- The calls that follow references always end, whatever cycles there are: `needed_for`, `freeze`, `hold_back`,
  `obstacle_to`, `publish`, `plan_withdrawal`, `withdraw`, `plan_restore`, `restore`, and converting to or
  from a `SavedCatalog`. That says nothing of how long they take.
- `draft_ids`, `pending_releases` and an edition's `ids` are complete and sorted, with nothing extra and
  no repeats.

## What's only tested
tests/model.tests compares the package with a slow model, over generated steps and long random runs that
reload the catalog through both formats. It also damages files, and expects any that's accepted to go on
agreeing with the model. Besides the gaps above, only tests check:
- the order of the other lists, such as nearest first, and of a release's items after one is held back
- the problems' messages
- the time to read a catalog, which test/reading_time.stet checks on random histories that are long, wide,
  or use large revisions many times
- that restoring 200,000 items takes about as long as withdrawing them, which test/restoring_time.stet checks
- that files from before restores, or from before `hold_back`, open
- that content is upgraded once for each later version, which tests/versions.tests checks on generated
  steps, the conversion of a file that has no versions, and that old files open after a safe change
- that a file is refused, and not read some other way, if it misreports a restore or has an unknown name
- that other content than Int reads back, such as raw JSON, a NaN or a type with no `==`
- that a file is refused if it holds a revision twice, lacks one, or gives one to another item. It's only
  proved that each number in a catalog that's read stands for one revision of one item.

Nothing proves that the other calls don't panic. A few indexes and counters are checked at run time. A
counter would overflow after more than 2^55 calls, even in a catalog that was read from a file.
