# editions
Keeps working and published versions of linked items. It works out what must go live together, and
what a withdrawal would break. It's a Stet package that works in memory, and uses no files, clock or
network.

Add it to your project with `stet add PATH/TO/THIS/FOLDER local/editions`.

```stet
import local/editions { Catalog }

fn main() {
  var site = Catalog<Text>.new()  // The content can be of any type.
  site.save_draft("heron", "heron.jpg")
  site.save_draft("birds", "Birds of the marsh", required: ["heron"], optional: ["blog"])

  release = site.freeze(["birds"])        // This takes the picture too, since it's only a draft.
  site.save_draft("heron", "blurry.jpg")  // This is too late for the release.
  Console.print("edition {site.publish(release)}")  // edition 1

  plan = site.plan_withdrawal("heron")
  Console.print("also takes down {plan.dependents.join(", ")}")  // also takes down birds
  Console.print("edition {site.withdraw(plan)}")                 // edition 2

  Console.print(site.edition(1)?.get("heron")?.content else "nothing")  // heron.jpg
}
```

demo/main.stet is a longer example, which also reviews a release.

## Calls
An item has an id, which is any text. Each save of it is a `Revision`, with a `number`, its
`content`, and the ids that it refers to. A `required` reference has to lead to a published item. An
`optional` one never pulls anything in or holds anything up, so look its target up before you show it.

| Call | What it does |
|-|-|
| `save_draft(id, content, required, optional)` | Replaces the item's working version. Both lists may be left out. |
| `draft(id)`, `draft_ids()`, `discard_draft(id)` | Read, list and forget working versions. |
| `needed_for(ids)` | Lists those items, and the unpublished ones that must accompany them. |
| `freeze(ids)` | Freezes those drafts as a pending release, and returns its id. It fails if any has no draft. |
| `release(id)`, `pending_releases()`, `discard_release(id)` | Review, list and drop pending releases. |
| `publish(release)` | Publishes a release as the next edition, and returns its number. |
| `obstacle_to(release)` | Says why `publish` would refuse it, if it would. |
| `published(id)`, `latest_edition()` | Read what's live. |
| `edition(number)` | Returns any edition, which has `get(id)` and `ids()`. Edition 0 is empty. |
| `plan_withdrawal(id)` | Lists the published items, optional links, drafts and pending releases that rely on an item. |
| `withdraw(plan)` | Withdraws the item and its `dependents` as the next edition. It fails if the lists are out of date. |

Several releases can be in review at once. If other editions come out first, `publish` refuses a
release in these cases. Discard it, and freeze a new one.

| Problem | What happened since the freeze |
|-|-|
| `:broken_reference(link)` | Something that it requires was withdrawn. |
| `:withdrawn(id)` | One of its own items was withdrawn. |
| `:superseded(id)` | A newer revision of one of its items was published. |
| `:already_satisfied(id)` | An item that it only pulled in was published, in an older revision. |

To keep a catalog, write it with `json.encode(site)` and read it with
`json.decode<Catalog<Text>>(text)`, or use `bytes`. That includes past editions and pending releases,
and works if your content has that format.

## Cost
A release takes time in proportion to its own items and references, and an edition stores only what
it changed. A withdrawal looks at every item. In test/large.stet, with a chain of 200,000 items and
100,000 editions, a small release takes under a microsecond. Releasing, withdrawing, writing or
reading the whole catalog each takes about a second or less.

## What's proved
These are proved for calls that return, with the demo's type of content or with Int. The package never
looks inside the content.
- No edition contains a required reference to an unpublished item, even in a catalog that was read
  from a damaged file.
- A release freezes the current drafts of the chosen items, and of just those unpublished items that
  they require, directly or through each other. A published item is only in it if it was chosen.
- A pending release never changes. Publishing it makes the next edition, with exactly its revisions
  and every other item as it was.
- Publishing never takes a live item back to an older revision, moves a live item that wasn't chosen to
  another revision, or brings back one that was withdrawn during the review.
- No call changes a past edition.
- A withdrawal's `dependents` are just the published items that require the item, directly or through
  each other. The item and those are withdrawn, and nothing else is.
- A refused `freeze`, `publish` or `withdraw` changes nothing.

## What's only tested
tests/model.tests compares the package with a slow model, over generated steps and long random runs.
That's what checks:
- that `publish` refuses a release only in the cases above, and never one that was just frozen
- a withdrawal's `optional_links`, `drafts` and `releases`
- that each save gets a higher revision number
- that a catalog reads back as it was written.

Nothing proves that a call ends, or that it doesn't panic. A few indexes and counters are checked at
run time.
