// Checks that restoring 200,000 items takes about as long as withdrawing them. Each item requires
// the one before it, so both have to follow the whole chain.

import editions { Catalog, Choice }
import /tests/shortcuts { publish_now, withdraw_now }

const item_count = 200_000

// A restore takes up to about one and a half times as long. This leaves room for a busy machine.
const max_slowdown = 4

fn publish_chain(edit site: Catalog<Int>) {
  site.save_draft("item 0", 0)
  for n in 1..item_count {
    site.save_draft("item {n}", n, required: ["item {n - 1}"], optional: ["item {n / 2}"])
  }

  publish_now(edit site, site.draft_ids())
}

// Plans a restore that should change every item, carries it out, and returns how long that took.
fn time_restore(edit site: Catalog<Int>, edition: Size, choice: Choice) -> Duration {
  start = Clock.monotonic()
  plan = site.plan_restore(edition, choice)
  _ = site.restore(plan)
  time = Clock.monotonic() - start

  past = site.edition(edition) else panic("it was restored from")
  is_right = plan.changes.size == item_count
    and plan.changes.all(change => site.published(change.id) == past.get(change.id))
  if not is_right { panic("the restore gave a wrong answer") }
  time
}

// A busy machine can spoil one timing, so this is tried up to three times.
fn restores_in_time() -> Bool {
  var site = Catalog<Int>.new()
  for _ in 0..2 { publish_chain(edit site) }
  start = Clock.monotonic()
  withdraw_now(edit site, "item 0")
  withdrawal = Clock.monotonic() - start

  times = [
    time_restore(edit site, 2, :only(["item {item_count - 1}"])),  // This brings them all back.
    time_restore(edit site, 1, :only(site.draft_ids())),
    time_restore(edit site, 2, :everything),
    time_restore(edit site, 0, :everything),
  ]

  Log.line("withdrew in {withdrawal.ms()} ms, and restored in {times.map(time => time.ms())} ms")
  times.all(time => time <= withdrawal * max_slowdown)
}

fn main() -> u8 {
  for _ in 0..3 {
    if restores_in_time() { return 0 }
  }

  1
}
