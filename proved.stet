// Proves the rules that span several calls. Nothing calls these functions.

import bytes
import json
import ./editions { Catalog, Choice, ReleaseId, Restore, SavedCatalog, Withdrawal }

// A plan takes down only revisions that have been live ever since it was made.
pub fn withdraw_later(earlier: Catalog<Int>, id: Str, edit site: Catalog<Int>) {
  claim if (old site).continues(earlier) {
    every item: Text {
      if (old site).published(item) is some(was) and site.published(item) is none {
        every number in earlier.latest_edition()..=(old site).latest_edition() {
          (old site).edition(number) is some(edition) and identical(edition.get(item), some(was))
        }
      }
    }
  }

  _ = site.withdraw(earlier.plan_withdrawal(id))
}

// A plan is carried out once at most, whatever is published afterward.
pub fn withdraw_twice(plan: Withdrawal, edit site: Catalog<Int>, edit later: Catalog<Int>) {
  claim if (old later).continues(site) { fails }

  _ = site.withdraw(plan)
  _ = later.withdraw(plan)
}

// The same goes for a restore's plan.
pub fn restore_twice(plan: Restore, edit site: Catalog<Int>, edit later: Catalog<Int>) {
  claim if (old later).continues(site) { fails }

  spec was = site
  _ = site.restore(plan)

  // The first change is one that the second call will find has been made since the planning.
  spec id = plan.changes[0].id
  prove not identical(site.published(id), was.published(id))
  _ = later.restore(plan)
}

// A restore changes only items that have stayed just as they were ever since it was planned.
pub fn restore_later(earlier: Catalog<Int>, source: Int, choice: Choice, edit site: Catalog<Int>) {
  claim if (old site).continues(earlier) {
    every item: Text {
      if not identical(site.published(item), (old site).published(item)) {
        every number in earlier.latest_edition()..=(old site).latest_edition() {
          (old site).edition(number) is some(edition)
            and identical(edition.get(item), (old site).published(item))
        }
      }
    }
  }

  _ = site.restore(earlier.plan_restore(source, choice))
}

// A release that was frozen before a restore never publishes an item that the restore changed,
// whatever is published in between.
pub fn publish_after_restore(
  id: ReleaseId,
  plan: Restore,
  edit site: Catalog<Int>,
  edit later: Catalog<Int>,
) {
  claim if (old later).continues(site)
      and (old site).release(id) is some(release)
      and identical((old later).release(id), some(release))
      and any item, _ in release.revisions {
        not identical(site.published(item), (old site).published(item))
      } {
    fails
  }

  _ = site.restore(plan)
  _ = later.publish(id)
}

// Holding an item back is no way around that. What's left of the release never undoes the restore.
pub fn publish_rest_after_restore(
  id: ReleaseId,
  item: Str,
  plan: Restore,
  edit site: Catalog<Int>,
) {
  claim if succeeds {
    every change in plan.changes { site.published(change.id)?.number == change.after }
  }

  _ = site.restore(plan)
  rest = site.hold_back(id, item)
  _ = site.publish(rest)
}

// A catalog reads back as it was written. This and through_bytes take the steps that a format takes
// for a type that has a stand-in, since a proof can't follow json.encode through one.
pub fn through_json(catalog: Catalog<Int>) -> Catalog<Int>? {
  claim if catalog.has_room_to_count() { result is some(loaded) and loaded.is_copy_of(catalog) }

  proof maps_go_by_entries()
  saved = catalog.stand_in()
  decoded = json.decode_saved<SavedCatalog<Int>>(json.encode(saved)) catch _ { return none }
  proof same_entries_are_identical(decoded, saved)
  Catalog<Int>.from_stand_in(decoded)
}

pub fn through_bytes(catalog: Catalog<Int>) -> Catalog<Int>? {
  claim if catalog.has_room_to_count() { result is some(loaded) and loaded.is_copy_of(catalog) }

  proof maps_go_by_entries()
  saved = catalog.stand_in()
  decoded = try bytes.try_decode<SavedCatalog<Int>>(bytes.encode(saved))
  proof same_entries_are_identical(decoded, saved)
  Catalog<Int>.from_stand_in(decoded)
}

proof fn same_entries_are_identical(a: SavedCatalog<Int>, b: SavedCatalog<Int>) {
  require identical(a.drafts.entry_list(), b.drafts.entry_list())
  require a.editions.size == b.editions.size and every i in 0..a.editions.size {
    identical(a.editions[i].entry_list(), b.editions[i].entry_list())
  }

  spec ours = a.releases.entry_list()
  spec theirs = b.releases.entry_list()

  require ours.size == theirs.size and every i in 0..ours.size {
    ours[i].key == theirs[i].key
      and ours[i].value.based_on == theirs[i].value.based_on
      and identical(ours[i].value.chosen.keys(), theirs[i].value.chosen.keys())
      and identical(ours[i].value.held_back.keys(), theirs[i].value.held_back.keys())
      and identical(ours[i].value.revisions.entry_list(), theirs[i].value.revisions.entry_list())
  }

  claim identical(a.drafts, b.drafts)
    and identical(a.editions, b.editions)
    and identical(a.releases, b.releases)

  maps_go_by_entries()

  // Without this step, the proof takes a long search.
  prove every i in 0..a.editions.size { identical(a.editions[i], b.editions[i]) }
  prove every i in 0..ours.size { identical(ours[i].value.chosen, theirs[i].value.chosen) }
  prove every i in 0..ours.size {
    identical(ours[i].value.held_back, theirs[i].value.held_back)
  }

  prove every i in 0..ours.size {
    identical(ours[i].value.revisions, theirs[i].value.revisions)
  }

  // Each field of each release is the same, so the lists of them are.
  prove identical(ours, theirs)
}
