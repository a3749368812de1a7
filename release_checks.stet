// Checks that each pending release in a file is one that freeze and hold_back could have made.
// replay.stet checks the file's editions.

part of editions

// Goes through the editions, and checks each release at the one that it's based on.
fn could_all_be_frozen<T: Owned>(
  releases: Map<ReleaseId, Release<T>>,
  history: History<T>,
  editions: [Changes<T>],
  index: RevisionIndex<T>,
) -> Bool {
  proved require history.is_made_by(editions)
  proved require every _, release in releases { are_indexed(SpecMap.of(index), release.revisions) }
  claim result == every _, release in releases { release.is_sound_in(history) }

  var requirements = Requirements.of(index), edition: Size = 0
  ids = releases.keys().sorted_by(id => releases[id].based_on)
  for done, id in ids {
    invariant requirements.are_those_of(index) and requirements.are_at(history, edition)
    invariant every at in 0..done { releases[ids[at]].is_sound_in(history) }
    invariant every at in done..ids.size { edition <= releases[ids[at]].based_on }

    release = releases[id]
    if release.based_on > editions.size { return false }
    while edition < release.based_on {
      invariant edition <= release.based_on
      invariant requirements.are_those_of(index) and requirements.are_at(history, edition)

      requirements.follow(editions[edition])
      edition += 1
    }

    requirements.check_all(release.revisions)
    if not release.could_be_frozen_in(history, requirements) { return false }
  }

  true
}

fn Release.could_be_frozen_in(self, history: History<T>, requirements: Requirements) -> Bool {
  proved require @based_on <= history.latest and @is_checked_in(history, requirements)
  claim result == @is_sound_in(history)

  not @chosen.is_empty()
    and @chosen.all(id => @revisions.has(id))
    and @held_back.all(id => not @revisions.has(id))
    and @revisions.all((id, frozen) => {
      (history.at(@based_on, id) is not some(live)
          or (@chosen.has(id) and live.number <= frozen.number))
        and @pulled_in_by(id, requirements)
          .all(target => @revisions.has(target) or @held_back.has(target))
    })
    and @has_no_stray_item(requirements)
}

// Returns what one of the release's items requires, but was unpublished at the freeze.
fn Release.pulled_in_by(self, id: Str, requirements: Requirements) -> [Text] {
  from requirements

  if @revisions.get(id) is some(frozen) { requirements.open_for(frozen.number) } else { [] }
}

// Whether the release's revisions have been checked at the edition that it's based on.
spec fn Release.is_checked_in(self, history: History<T>, requirements: Requirements) -> Bool {
  every id: Text {
    every target: Text {
      @pulled_in_by(id, requirements).has(target)
        == (@required_by(id).has(target) and history.at(@based_on, target) is none)
    }
  }
}

// This doesn't go by the order of the revisions, since a tool that stores JSON may sort them.
fn Release.has_no_stray_item(self, requirements: Requirements) -> Bool {
  proved require every id in @chosen { @revisions.has(id) }
  proved require every id: Text {
    every target, _ in @revisions {
      @chosen.has(target)
        or @pulled_in_by(id, requirements).has(target) == @required_by(id).has(target)
    }
  }

  claim result == @needs_all_its_items()

  found = reachable(@chosen.keys(), id => @pulled_in_by(id, requirements), id => @revisions.has(id))
  needed = Set.of(found)
  prove if (every id, _ in @revisions { found.has(id) }) { @is_explained_by(found) }

  prove every order: List<Text> {
    if @is_explained_by(order) {
      every id in order { found.has(id) }
    }
  } by {
    search_misses_nothing(self, order, found)
  }

  @revisions.all((id, _) => needed.has(id))
}

proof fn search_misses_nothing<T: Owned>(release: Release<T>, order: [Text], found: [Text]) {
  require release.is_explained_by(order)
  require every id in release.chosen { found.has(id) }
  require every id in found {
    every target in release.required_by(id) {
      found.has(target) or not release.revisions.has(target)
    }
  }

  claim every at in 0..order.size { found.has(order[at]) }
}
