// What the plans for withdrawals and restores share. Each would make one edition, and two sets of
// items say what that does. `changed` has all that it changes, and `gone` has those of them that it
// withdraws. So an item that's changed and isn't gone would be published.

part of editions

// A plan is only carried out if this is true of each item that it changes, since the edition that
// it's based on. That stops it from working twice, or on a revision that nobody saw in it.
fn Catalog.is_untouched_since(self, edition: Size, id: Str) -> Bool {
  claim result
    == (edition <= @history.latest and every later in edition..=@history.latest {
      identical(@history.at(later, id), @published(id))
    })

  @history.is_untouched_since(edition, id)
}

// Returns the other items whose drafts would need one that's gone.
fn Catalog.drafts_that_need(self, gone: Set<Text>, changed: Set<Text>) -> List<Text> {
  claim has_no_repeats(result)
  claim every item: Text {
    every target in @required_by_draft(item) {
      if gone.has(target) or (@stays_unpublished(changed, target) and result.has(target)) {
        gone.has(item) or result.has(item)
      }
    }
  }

  claim every at, item in result {
    not gone.has(item) and any target in @required_by_draft(item) {
      gone.has(target) or (@stays_unpublished(changed, target) and result[..at].has(target))
    }
  }

  requirers = Backlinks.of(@draft_ids(), item => @required_by_draft(item))

  // A release never pulls in the draft of an item that's published, so the search stops there.
  found = reachable(
    gone.keys(),
    item => if gone.has(item) or @stays_unpublished(changed, item) {
      requirers.to(item)
    } else {
      []
    },
    _ => true,
  )

  // The search missed nothing. Without this step and the next, the proof only just passes.
  prove every item: Text {
    every target in @required_by_draft(item) {
      if gone.has(target) or (@stays_unpublished(changed, target) and found.has(target)) {
        found.has(item)
      }
    }
  } by {
    prove requirers.to(target).has(item) and found.has(target)
  }

  // An earlier item led to each one that it found.
  prove every at, item in found {
    gone.has(item) or any i in 0..at {
      @required_by_draft(item).has(found[i])
        and (gone.has(found[i]) or @stays_unpublished(changed, found[i]))
    }
  }

  filter_out(found, gone)
}

// Returns whether the item is unpublished, and the plan wouldn't bring it back.
fn Catalog.stays_unpublished(self, changed: Set<Text>, item: Str) -> Bool {
  @published(item) is none and not changed.has(item)
}

// Leaves out the items that are gone, and keeps the others in order.
fn filter_out(items: [Text], gone: Set<Text>) -> List<Text> {
  claim if has_no_repeats(items) { has_no_repeats(result) }
  claim every item: Text { result.has(item) == (items.has(item) and not gone.has(item)) }
  claim every at, item in result {
    any j in 0..items.size {
      items[j] == item and every i in 0..j { gone.has(items[i]) or result[..at].has(items[i]) }
    }
  }

  items.filter(item => not gone.has(item))
}

// Returns the pending releases that hold an item that's changed, or require one that's gone.
fn Catalog.releases_that_need(self, gone: Set<Text>, changed: Set<Text>) -> List<ReleaseId> {
  claim result.is_sorted() and has_no_repeats(result)
  claim every id: ReleaseId {
    result.has(id) == (@release(id) is some(release) and release.relies_on(gone, changed))
  }

  @pending_releases().filter(id => @releases[id].relies_on(gone, changed))
}

fn Release.relies_on(self, gone: Set<Text>, changed: Set<Text>) -> Bool {
  claim result == any item, frozen in @revisions {
    changed.has(item) or any target in frozen.required { gone.has(target) }
  }

  @revisions.any((item, frozen) => changed.has(item) or frozen.required.any(id => gone.has(id)))
}
