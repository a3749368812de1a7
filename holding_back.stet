// Takes one item out of a pending release, so that the rest can go out as it was reviewed.

part of editions

// Replaces a pending release with one that lacks the item, and whatever was only pulled in for it.
// Returns the new release's id. If what stays requires the item, publish will refuse the new
// release for as long as the item is unpublished.
pub fn Catalog.hold_back(edit self, id: ReleaseId, item: Str) -> ReleaseId fails HoldBackProblem {
  claim terminates

  // It's refused just when one of its problems is true, and with the first of them.
  claim succeeds == ((old self).refusal_to_hold_back(id, item) is none)
  claim if fails problem { (old self).refusal_to_hold_back(id, item) == problem }
  claim if fails { identical(self, old self) }

  // The new release gets the next id, and replaces the old one.
  claim if succeeds {
    result == old @last_release + 1 and result == @last_release and @release(id) is none
  }

  claim if succeeds {
    every other: ReleaseId {
      other == id or other == result or identical(@release(other), (old self).release(other))
    }
  }

  claim if succeeds {
    (old self).release(id) is some(was)
      and @release(result) is some(now)
      and now.is_remainder_of(was, item)
  }

  // Whatever stood in the way of an item that stays still does, so no check can be dodged.
  claim if succeeds and @release(result) is some(now) {
    every problem: PublishProblem {
      if (old self).is_in_the_way(problem, id) and now.has_item_of(problem) {
        @is_in_the_way(problem, result)
      }
    }
  }

  // The only new problem can be a reference to the item itself.
  claim if succeeds {
    every problem: PublishProblem {
      if @is_in_the_way(problem, result) and not (old self).is_in_the_way(problem, id) {
        problem is :broken_reference(link) and link.target == item
      }
    }
  }

  release = @releases.get(id) else fail :not_pending
  if not release.revisions.has(item) { fail :not_in_release(item) }
  if release.chosen.all(other => other == item) { fail :no_chosen_item_left(item) }

  rest = release.remainder(item)
  @releases.swap_remove(id)
  @last_release += 1
  @releases[@last_release] = rest
  @last_release
}

// Returns what stays once the item is held back. It makes the search that freeze made, but in the
// frozen revisions, and never through the item.
fn Release.remainder(self, item: Str) -> Release<T> {
  proved require every id in @chosen { @revisions.has(id) }
  claim result.is_remainder_of(self, item)

  chosen = @chosen.keys().filter(id => id != item)
  ids = reachable(chosen, id => @required_by(id), id => id != item and @revisions.has(id))
  var held_back = @held_back
  held_back.add(item)
  rest = Release {
    chosen: Set.of(chosen),
    revisions: revisions_of(ids, @revisions),
    // What has been withdrawn or restored since the freeze still stands in the way.
    based_on: @based_on,
    held_back,
  }

  // The search's order shows why each item is needed.
  prove every id in ids { rest.required_by(id) == @required_by(id) }
  prove rest.is_explained_by(ids)
  rest
}

spec fn Catalog.refusal_to_hold_back(self, id: ReleaseId, item: Text) -> HoldBackProblem? {
  release = @release(id) else return :not_pending
  if not release.revisions.has(item) { return :not_in_release(item) }
  if (any other in release.chosen { other != item }) { none } else { :no_chosen_item_left(item) }
}

// Whether this is just what's left of a release once the item is held back.
spec fn Release.is_remainder_of(self, original: Release<T>, item: Text) -> Bool {
  // It has only revisions that the original had, and never the item.
  (every id, frozen in @revisions {
    id != item and identical(original.revisions.get(id), some(frozen))
  })
    // The other chosen items stay chosen.
    and (every id: Text { @chosen.has(id) == (original.chosen.has(id) and id != item) })
    and (every id in @chosen { @revisions.has(id) })
    // A pulled-in item stays just if they require it, directly or through others that stay.
    and (every _, frozen in @revisions {
      every target in frozen.required {
        if original.revisions.has(target) and target != item { @revisions.has(target) }
      }
    })
    and @needs_all_its_items()
    and @based_on == original.based_on
    and every id: Text {
      @held_back.has(id) == (original.held_back.has(id) or id == item)
    }
}

// Whether the release has the item that a problem is about.
spec fn Release.has_item_of(self, problem: PublishProblem) -> Bool {
  match problem {
    :not_pending => false
    :broken_reference(link) => @revisions.has(link.source)
    :withdrawn(id) | :superseded(id) | :already_satisfied(id) | :restored(id) => @revisions.has(id)
  }
}
