// Lets a program write a catalog as JSON or bytes, if its content can be, and read it back.

part of editions

// What a catalog is written as.
pub data SavedCatalog<T: Owned> {
  drafts: Map<Text, Frozen<Revision<T>>>,
  last_revision: Size,
  releases: Map<ReleaseId, Release<T>>,
  last_release: ReleaseId,
  // What each edition changed. An item with no revision was withdrawn.
  editions: List<Map<Text, Frozen<Revision<T>>?>>,
}

pub SavedCatalog<T: Json + Owned> is Json
pub SavedCatalog<T: Bytes<For> + Owned> is Bytes

pub Catalog<T: Equal + Owned> is StandIn {
  fn stand_in(self) -> SavedCatalog<T> {
    SavedCatalog {
      drafts: @drafts,
      last_revision: @last_revision,
      releases: @releases,
      last_release: @last_release,
      editions: @history.changes(),
    }
  }

  rejection = "must have drafts, releases, editions and counters that agree with each other"

  fn from_stand_in(take saved: SavedCatalog<T>) -> Catalog<T>? {
    var saves = Saves<T>()
    if not saved.share_copies(edit saves) or not saved.has_sound_numbers(saves) { return none }
    SavedCatalog { drafts, last_revision, releases, last_release, editions } = take saved
    history = try History.replay(editions)
    Catalog {
      drafts,
      last_revision,
      releases,
      last_release,
      history,
      saves: proof_only(SpecMap.of(saves)),
    }
  }
}

// Makes all the copies of each revision one value, and returns false if any of them differ.
fn SavedCatalog.share_copies<T: Equal + Owned>(edit self, edit saves: Saves<T>) -> Bool {
  claim if result { @is_saved_in(SpecMap.of(saves)) }

  share_editions(edit saves, edit @editions)
    and share_releases(edit saves, edit @releases)
    and share_revisions(edit saves, edit @drafts)
}

fn share_editions<T: Equal + Owned>(edit saves: Saves<T>, edit editions: List<Changes<T>>) -> Bool {
  claim is_part_of(SpecMap.of(old saves), SpecMap.of(saves))
  claim if result {
    every changes in editions { are_changes_saved(SpecMap.of(saves), changes) }
  }

  for at, edit changes in editions {
    invariant is_part_of(SpecMap.of(old saves), SpecMap.of(saves))
    invariant every i in 0..at { are_changes_saved(SpecMap.of(saves), editions[i]) }

    if not share_changes(edit saves, edit changes) { return false }
  }

  true
}

fn share_releases<T: Equal + Owned>(
  edit saves: Saves<T>,
  edit releases: Map<ReleaseId, Release<T>>,
) -> Bool {
  claim is_part_of(SpecMap.of(old saves), SpecMap.of(saves))
  claim if result {
    every _, release in releases { are_saved(SpecMap.of(saves), release.revisions) }
  }

  for _, edit release in releases {
    invariant is_part_of(SpecMap.of(old saves), SpecMap.of(saves))
    invariant every id, shared in releases {
      _rest.has(id) or are_saved(SpecMap.of(saves), shared.revisions)
    }

    if not share_revisions(edit saves, edit release.revisions) { return false }
  }

  true
}

spec fn SavedCatalog.is_saved_in(self, saves: SpecMap<Int, Save<T>>) -> Bool {
  are_saved(saves, @drafts)
    and (every _, release in @releases { are_saved(saves, release.revisions) })
    and every changes in @editions { are_changes_saved(saves, changes) }
}

// A number that's past its counter would be given out again. A draft that isn't its item's newest
// revision couldn't be published.
fn SavedCatalog.has_sound_numbers(self, saves: Saves<T>) -> Bool {
  saves.all((number, save) => {
    1 <= number <= @last_revision
      and (@drafts.get(save.item) is not some(draft) or number <= draft.number)
  }) and @releases.all((id, release) => id <= @last_release and release.based_on <= @editions.size)
}
