// Works out what has to go live together, and freezes it for review.

part of editions

// Names a release. A catalog never gives out the same one twice.
pub type ReleaseId = distinct Int

// Revisions that were frozen for review, and will go live together or not at all.
pub data Release<T: Owned> {
  // The items that were asked for. Any others were pulled in to satisfy a required reference.
  chosen: Set<Text>,
  // A freeze puts these in the order that needed_for gives, and hold_back searches them again in
  // the same way. A release that's read has its file's order, which a tool may have sorted.
  revisions: Map<Text, Frozen<Revision<T>>>,
  // The number of the edition that was the latest when this was frozen.
  based_on: Size,
  // The items that were frozen with these, and then held back. A revision here may still require
  // one.
  held_back: Set<Text> = Set(),
}

// Returns the items that would be in a release of the chosen ones. Those come first, and then the
// unpublished items that their drafts require, directly or through each other, nearest first.
pub fn Catalog.needed_for(self, chosen: [Text]) -> List<Text> {
  claim terminates
  claim never panics
  claim has_no_repeats(result)
  claim every id in chosen { result.has(id) }
  claim every id in result {
    every target in @required_by_draft(id) { result.has(target) or @published(target) is not none }
  }

  claim every at, id in result {
    chosen.has(id)
      or (@published(id) is none and any i in 0..at { @required_by_draft(result[i]).has(id) })
  }

  reachable(chosen, id => @required_by_draft(id), id => @published(id) is none)
}

// Freezes the drafts of the chosen items and of all that they need, as a pending release.
pub fn Catalog.freeze(edit self, chosen: [Text]) -> ReleaseId fails FreezeProblem {
  spec needed = (old self).needed_for(chosen)

  claim terminates
  claim fails == (chosen.is_empty() or needed.any(id => (old self).draft(id) is none))
  claim (fails :nothing_chosen) == chosen.is_empty()
  claim if fails :no_draft(missing) {
    every id: Text {
      missing.has(id) == (needed.has(id) and (old self).draft(id) is none)
    }
  }

  claim if fails { identical(self, old self) }
  claim if succeeds {
    (old self).release(result) is none
      and @release(result) is some(release)
      and release.based_on == @history.latest
      and every id: Text {
        release.chosen.has(id) == chosen.has(id)
          and identical(
            release.revisions.get(id),
            if needed.has(id) { (old @drafts).get(id) } else { none },
          )
      }
  }

  claim if succeeds { result > old @last_release and result == @last_release }

  // A published item is only in the release if it was chosen.
  claim if succeeds and @release(result) is some(release) {
    every id, _ in release.revisions { chosen.has(id) or @published(id) is none }
  }

  // The frozen revisions lack nothing, and each that was pulled in is required by one of them.
  claim if succeeds and @release(result) is some(release) {
    every id, frozen in release.revisions {
      (every target in frozen.required {
        release.revisions.has(target) or @published(target) is not none
      }) and (chosen.has(id) or any _, other in release.revisions { other.required.has(id) })
    }
  }

  // It can be published, unless another edition comes out first.
  claim if succeeds { @obstacle_to(result) is none }

  if chosen.is_empty() { fail :nothing_chosen }
  ids = @needed_for(chosen)
  unwritten = ids.filter(id => not @drafts.has(id))
  if not unwritten.is_empty() { fail :no_draft(unwritten) }

  release = Release {
    chosen: Set.of(chosen),
    revisions: revisions_of(ids, @drafts),
    based_on: @history.latest,
  }

  // These steps keep the proof short enough to pass for other types of content too.
  prove every id in ids { release.required_by(id) == @required_by_draft(id) }

  // The search's order shows why each item is needed.
  prove release.is_explained_by(ids)

  // This is what the catalog claims of every release.
  prove release.is_sound_in(@history)

  @last_release += 1
  @releases[@last_release] = release
  @last_release
}

// Returns a pending release, for review.
pub fn Catalog.release(self, id: ReleaseId) -> read Release<T>? { @releases.get(id) }

// Returns the releases that are frozen and not yet published, discarded or replaced, by id.
pub fn Catalog.pending_releases(self) -> List<ReleaseId> {
  claim result.is_sorted() and has_no_repeats(result)
  claim every id: ReleaseId { result.has(id) == (@release(id) is not none) }

  @releases.keys().sorted()
}

// Drops a pending release, and returns whether there was one. The drafts stay.
pub fn Catalog.discard_release(edit self, id: ReleaseId) -> ignorable Bool {
  claim result == ((old self).release(id) is not none) and @release(id) is none
  claim every other: ReleaseId {
    other == id or identical(@release(other), (old self).release(other))
  }

  @releases.swap_remove(id) is not none
}

fn revisions_of<T: Owned>(ids: [Text], source: Revisions<T>) -> Revisions<T> {
  claim every id: Text { result.has(id) == ids.has(id) }
  claim every id in ids { identical(result.get(id), source.get(id)) }

  var revisions = Revisions<T>()
  for id in ids { revisions[id] = source[id] }
  revisions
}

fn Catalog.required_by_draft(self, id: Str) -> [Text] {
  from self
  claim every target: Text {
    result.has(target) == (@draft(id) is some(draft) and draft.required.has(target))
  }

  if @drafts.get(id) is some(draft) { draft.required } else { [] }
}

fn Release.required_by(self, id: Str) -> [Text] {
  from self

  if @revisions.get(id) is some(frozen) { frozen.required } else { [] }
}

// Whether the release has all that its chosen items needed when it was frozen, apart from what was
// held back, and nothing else.
spec fn Release.is_sound_in(self, history: History<T>) -> Bool {
  @based_on <= history.latest
    and not @chosen.is_empty()
    and (every id in @chosen { @revisions.has(id) })
    and (every id in @held_back { not @revisions.has(id) })
    and (every id, frozen in @revisions {
      (history.at(@based_on, id) is not some(live)
          or (@chosen.has(id) and live.number <= frozen.number))
        and every target in frozen.required {
          @revisions.has(target)
            or @held_back.has(target)
            or history.at(@based_on, target) is not none
        }
    })
    and @needs_all_its_items()
}

spec fn Release.needs_all_its_items(self) -> Bool {
  opaque

  any order: List<Text> { @is_explained_by(order) }
}

// Whether this lists the release's items so that each is chosen, or required by an earlier one.
spec fn Release.is_explained_by(self, order: [Text]) -> Bool {
  (every id, _ in @revisions { order.has(id) }) and every at, id in order {
    @revisions.has(id) and (@chosen.has(id) or any i in 0..at { @required_by(order[i]).has(id) })
  }
}
