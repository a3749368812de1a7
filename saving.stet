// Lets a program write a catalog as JSON or bytes, if its content can be, and read it back.

part of editions

// A million calls a second would take 285 years to count this high, so a higher counter is damage.
// One that's read has room for at least seven times as many calls again before it overflows.
const max_counter = 1 << 53

// What a catalog is written as.
pub data SavedCatalog<T: Owned> {
  drafts: Map<Text, Frozen<Revision<T>>>,
  last_revision: Size,
  releases: Map<ReleaseId, Release<T>>,
  last_release: ReleaseId,
  // What each edition changed. An item with no revision was withdrawn.
  editions: List<Map<Text, Frozen<Revision<T>>?>>,
}

pub SavedCatalog<T: Json + Owned> is Json
pub SavedCatalog<T: Bytes<For> + Owned> is Bytes

pub Catalog<T: Equal + Owned> is StandIn {
  fn stand_in(self) -> SavedCatalog<T> {
    claim terminates
    claim never panics
    claim @is_written_as(result)

    SavedCatalog {
      drafts: @drafts,
      last_revision: @last_revision,
      releases: @releases,
      last_release: @last_release,
      editions: @history.changes(),
    }
  }

  rejection = "must have drafts, releases, editions and counters that agree with each other"

  fn from_stand_in(take saved: SavedCatalog<T>) -> Catalog<T>? {
    claim terminates
    claim never panics
    claim if result is some(catalog) { catalog.has_room_to_count() }
    claim every original: Catalog<T> {
      if original.is_written_as(old saved) and original.has_room_to_count() {
        result is some(catalog) and catalog.is_copy_of(original)
      }
    }

    var saves = Saves<T>()
    if not saved.share_copies(edit saves) or not saved.has_sound_numbers(saves) { return none }
    SavedCatalog { drafts, last_revision, releases, last_release, editions } = take saved
    history = try History.replay(editions)
    if not releases.all((_, release) => release.could_be_frozen_in(history)) { return none }
    Catalog {
      drafts,
      last_revision,
      releases,
      last_release,
      history,
      saves: proof_only(SpecMap.of(saves)),
    }
  }
}

spec fn Catalog.is_written_as(self, saved: SavedCatalog<T>) -> Bool {
  identical(saved.drafts, @drafts)
    and saved.last_revision == @last_revision
    and identical(saved.releases, @releases)
    and saved.last_release == @last_release
    and @history.is_made_by(saved.editions)
}

// Whether this has the same drafts, pending releases, editions and counters as another catalog.
pub spec fn Catalog.is_copy_of(self, original: Catalog<T>) -> Bool {
  identical(@drafts, original.drafts)
    and @last_revision == original.last_revision
    and identical(@releases, original.releases)
    and @last_release == original.last_release
    and @history.is_copy_of(original.history)
}

// Makes all the copies of each revision one value, and returns false if any of them differ.
fn SavedCatalog.share_copies<T: Equal + Owned>(edit self, edit saves: Saves<T>) -> Bool {
  claim if result { @is_saved_in(SpecMap.of(saves)) }
  claim every real: SpecMap<Int, Save<T>> {
    if is_part_of(SpecMap.of(old saves), real) and (old self).is_saved_in(real) {
      result and identical(self, old self) and is_part_of(SpecMap.of(saves), real)
    }
  }

  share_editions(edit saves, edit @editions)
    and share_releases(edit saves, edit @releases)
    and share_revisions(edit saves, edit @drafts)
}

fn share_editions<T: Equal + Owned>(edit saves: Saves<T>, edit editions: List<Changes<T>>) -> Bool {
  claim is_part_of(SpecMap.of(old saves), SpecMap.of(saves))
  claim if result {
    every changes in editions { are_changes_saved(SpecMap.of(saves), changes) }
  }

  claim every real: SpecMap<Int, Save<T>> {
    if is_part_of(SpecMap.of(old saves), real)
        and (every changes in old editions { are_changes_saved(real, changes) }) {
      result and identical(editions, old editions) and is_part_of(SpecMap.of(saves), real)
    }
  }

  for edit changes in editions {
    invariant every real: SpecMap<Int, Save<T>> {
      if is_part_of(SpecMap.of(old saves), real)
          and (every c in old editions { are_changes_saved(real, c) }) {
        identical(editions, old editions) and is_part_of(SpecMap.of(saves), real)
      }
    }

    if not share_changes(edit saves, edit changes) { return false }
  }

  true
}

fn share_releases<T: Equal + Owned>(
  edit saves: Saves<T>,
  edit releases: Map<ReleaseId, Release<T>>,
) -> Bool {
  claim is_part_of(SpecMap.of(old saves), SpecMap.of(saves))
  claim if result {
    every _, release in releases { are_saved(SpecMap.of(saves), release.revisions) }
  }

  claim every real: SpecMap<Int, Save<T>> {
    if is_part_of(SpecMap.of(old saves), real)
        and (every _, r in old releases { are_saved(real, r.revisions) }) {
      result and identical(releases, old releases) and is_part_of(SpecMap.of(saves), real)
    }
  }

  for _, edit release in releases {
    invariant every real: SpecMap<Int, Save<T>> {
      if is_part_of(SpecMap.of(old saves), real)
          and (every _, r in old releases { are_saved(real, r.revisions) }) {
        identical(releases, old releases) and is_part_of(SpecMap.of(saves), real)
      }
    }

    invariant is_part_of(SpecMap.of(old saves), SpecMap.of(saves))
    invariant every id, shared in releases {
      _rest.has(id) or are_saved(SpecMap.of(saves), shared.revisions)
    }

    if not share_revisions(edit saves, edit release.revisions) { return false }
  }

  true
}

spec fn SavedCatalog.is_saved_in(self, saves: SpecMap<Int, Save<T>>) -> Bool {
  are_saved(saves, @drafts)
    and (every _, release in @releases { are_saved(saves, release.revisions) })
    and every changes in @editions { are_changes_saved(saves, changes) }
}

// A number that's past its counter would be given out again. A draft that isn't its item's newest
// revision couldn't be published.
fn SavedCatalog.has_sound_numbers(self, saves: Saves<T>) -> Bool {
  @last_revision <= max_counter
    and 0 <= @last_release <= max_counter
    and @releases.all((id, _) => 1 <= id <= @last_release)
    and saves.all((number, save) => {
      1 <= number <= @last_revision
        and (@drafts.get(save.item) is not some(draft) or number <= draft.number)
    })
}

pub spec fn Catalog.has_room_to_count(self) -> Bool {
  @last_revision <= 1 << 53 and Int(@last_release) <= 1 << 53
}

fn Release.could_be_frozen_in(self, history: History<T>) -> Bool {
  claim result == @is_sound_in(history)

  @based_on <= history.latest
    and not @chosen.is_empty()
    and @chosen.all(id => @revisions.has(id))
    and @revisions.all((id, frozen) => {
      (history.at(@based_on, id) is not some(live)
          or (@chosen.has(id) and live.number <= frozen.number))
        and frozen.required.all(
          target => @revisions.has(target) or history.at(@based_on, target) is not none
        )
    })
    and @has_no_stray_item()
}

// This doesn't go by the order of the revisions, since a tool that stores JSON may sort them.
fn Release.has_no_stray_item(self) -> Bool {
  claim if every id in @chosen { @revisions.has(id) } { result == @needs_all_its_items() }

  found = reachable(@chosen.keys(), id => @required_by(id), id => @revisions.has(id))
  needed = Set.of(found)
  prove if (every id in @chosen { @revisions.has(id) })
      and (every id, _ in @revisions { found.has(id) }) {
    @is_explained_by(found)
  }

  prove every order: List<Text> {
    if @is_explained_by(order) {
      every id in order { found.has(id) }
    }
  } by {
    search_misses_nothing(self, order, found)
  }

  @revisions.all((id, _) => needed.has(id))
}

proof fn search_misses_nothing<T: Owned>(release: Release<T>, order: [Text], found: [Text]) {
  require release.is_explained_by(order)
  require every id in release.chosen { found.has(id) }
  require every id in found {
    every target in release.required_by(id) {
      found.has(target) or not release.revisions.has(target)
    }
  }

  claim every at in 0..order.size { found.has(order[at]) }
}
