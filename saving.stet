// Lets a program write a catalog as JSON or bytes, if its content can be, and read it back.

part of editions

// What a catalog is written as.
pub data SavedCatalog<T: Owned> {
  drafts: Map<Text, Frozen<Revision<T>>>,
  last_revision: Size,
  releases: Map<ReleaseId, Release<T>>,
  last_release: ReleaseId,
  // What each edition changed. An item with no revision was withdrawn.
  editions: List<Map<Text, Frozen<Revision<T>>?>>,
}

pub SavedCatalog<T: Json + Owned> is Json
pub SavedCatalog<T: Bytes<For> + Owned> is Bytes

pub Catalog<T> is StandIn {
  fn stand_in(self) -> SavedCatalog<T> {
    SavedCatalog {
      drafts: @drafts,
      last_revision: @last_revision,
      releases: @releases,
      last_release: @last_release,
      editions: @history.changes(),
    }
  }

  rejection = "must have drafts, releases, editions and counters that agree with each other"

  fn from_stand_in(take saved: SavedCatalog<T>) -> Catalog<T>? {
    if not saved.has_sound_counters() { return none }
    SavedCatalog { drafts, last_revision, releases, last_release, editions } = take saved
    Catalog { drafts, last_revision, releases, last_release, history: try History.replay(editions) }
  }
}

// A number that's past its counter would be given out again, or would pass for newer than it is.
fn SavedCatalog.has_sound_counters(self) -> Bool {
  @drafts.all((_, draft) => draft.number <= @last_revision)
    and @editions.all(
      changes => changes.all(
        (_, change) => change is not some(revision) or revision.number <= @last_revision
      )
    )
    and @releases.all((id, release) => {
      id <= @last_release
        and release.based_on <= @editions.size
        and release.revisions.all((_, frozen) => frozen.number <= @last_revision)
    })
}
