// Takes one item out of a pending release, so that the rest can go out as it was reviewed.

part of editions

// Replaces a pending release with one that lacks the item, and whatever was only pulled in for it.
// Returns the new release's id. If what stays requires the item, publish will refuse the new
// release for as long as the item is unpublished.
pub fn Catalog.hold_back(edit self, id: ReleaseId, item: Str) -> ReleaseId fails HoldBackProblem {
  release = @releases.get(id) else fail :not_pending
  if not release.revisions.has(item) { fail :not_in_release(item) }
  if release.chosen.all(other => other == item) { fail :no_chosen_item_left(item) }

  rest = release.without(item)
  @releases.swap_remove(id)
  @last_release += 1
  @releases[@last_release] = rest
  @last_release
}

// Makes the search that freeze made, but in the frozen revisions, and never through the item.
fn Release.without(self, item: Str) -> Release<T> {
  chosen = @chosen.keys().filter(id => id != item)
  ids = reachable(chosen, id => @required_by(id), id => id != item and @revisions.has(id))
  var held_back = @held_back
  held_back.add(item)
  Release {
    chosen: Set.of(chosen),
    revisions: revisions_of(ids, @revisions),
    // What has been withdrawn or restored since the freeze still stands in the way.
    based_on: @based_on,
    held_back,
  }
}
