// Times a large catalog, and checks its answers. Each item requires the one before it, so a release
// and a withdrawal both have to follow the whole chain.

import editions { Catalog }
import json
import /tests/shortcuts { publish_now }

const item_count = 200_000
const small_releases = 100_000

fn timed<R, E>(what: Literal, work: fn() -> R fails E) -> R fails E {
  start = Clock.monotonic()
  answer = work()
  Log.line("{what}: {(Clock.monotonic() - start).ms()} ms")
  answer
}

fn main() {
  var site = Catalog<Int>.new()
  timed("save the drafts", () => {
    site.save_draft("item 0", 0)
    for n in 1..item_count {
      site.save_draft("item {n}", n, required: ["item {n - 1}", "item 0"], optional: [
        "item {n / 2}",
      ])
    }
  })

  everything = timed("freeze them all", () => site.freeze(["item {item_count - 1}"]))
  _ = timed("publish them all", () => site.publish(everything))
  timed("publish one at a time", () => {
    for n in 1..=small_releases {
      site.save_draft("item 0", n)
      publish_now(edit site, ["item 0"])
    }
  })

  plan = timed("plan a withdrawal of them all", () => site.plan_withdrawal("item 0"))
  _ = timed("withdraw them all", () => site.withdraw(plan))
  again = site.freeze(["item {item_count - 1}"])  // A pending release is checked as it's read.
  site.save_draft("extra", 0)
  with_extra = site.freeze(["extra", "item {item_count - 1}"])
  whole = timed("hold back one, and keep the chain", () => site.hold_back(with_extra, "extra"))
  half = timed("hold back the chain's middle", () => site.hold_back(whole, "item {item_count / 2}"))
  undo = timed("plan a restore of them all", () => site.plan_restore(1, :everything))
  restored = timed("restore them all", () => site.restore(undo))
  saved = timed("write", () => json.encode(site))
  loaded = timed("read", () => json.decode_saved<Catalog<Int>>(saved))

  is_right = plan.dependents.size == item_count - 1
    and loaded.edition(1)?.ids().size == item_count
    and loaded.release(again)?.revisions.size == item_count
    and loaded.release(half)?.revisions.size == item_count / 2  // Those above it, and item 0.
    and loaded.edition(501)?.get("item 0")?.content == 500
    and loaded.edition(small_releases + 2)?.ids() == []
    and loaded.edition(restored)?.restored_from() == 1
    and loaded.published("item 0")?.content == 0
    and loaded.obstacle_to(again) is some(:restored(_))
  if not is_right { panic("the large catalog gave a wrong answer") }
}
