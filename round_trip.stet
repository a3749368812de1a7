// Says what it means for a file to stand for a catalog, and for one catalog to be a copy of
// another. The claims in saving.stet and proved.stet are in these terms, and none of this ever
// runs.

part of editions

// Whether a draft, a pending release or an edition has the revision.
spec fn Catalog.has_use_for(self, entry: SavedRevision<T>) -> Bool {
  entry.is_in(@drafts)
    or (any _, release in @releases { entry.is_in(release.revisions) })
    or any edition in 0..=@history.latest {
      identical(@history.at(edition, entry.item), some(entry.revision.value))
    }
}

// Whether the file stands for this catalog.
spec fn Catalog.is_written_as(self, saved: SavedCatalog<T>) -> Bool {
  saved.last_revision == @last_revision
    and saved.last_release == @last_release
    and @history.has_restores(saved.restores)
    and any in_file: SpecMap<Int, SavedRevision<T>> {
      is_list_of(saved.revisions, in_file) and @is_numbered_in(saved, in_file)
    }
}

// Whether the file's numbers stand for this catalog's drafts, releases and editions, given the
// revisions that it holds.
spec fn Catalog.is_numbered_in(
  self,
  saved: SavedCatalog<T>,
  in_file: SpecMap<Int, SavedRevision<T>>,
) -> Bool {
  is_part_of(in_file, @index)
    and are_numbers_of(saved.drafts, @drafts)
    and are_indexed(in_file, @drafts)
    and stand_for_releases(saved.releases, @releases, in_file)
    and any editions: List<Changes<T>> {
      @history.is_made_by(editions) and stand_for_editions(saved.editions, editions, in_file)
    }
}

spec fn stand_for_releases<T: Owned>(
  saved: Map<ReleaseId, SavedRelease>,
  releases: Map<ReleaseId, Release<T>>,
  index: SpecMap<Int, SavedRevision<T>>,
) -> Bool {
  saved.size == releases.size
    and agree_up_to(saved, releases, saved.size)
    and every _, release in releases { are_indexed(index, release.revisions) }
}

spec fn agree_up_to<T: Owned>(
  saved: Map<ReleaseId, SavedRelease>,
  releases: Map<ReleaseId, Release<T>>,
  count: Int,
) -> Bool {
  count <= saved.size and count <= releases.size and every at in 0..count {
    saved.key_at(at) == releases.key_at(at)
      and releases.value_at(at).is_written_as(saved.value_at(at))
  }
}

spec fn Release.is_written_as(self, saved: SavedRelease) -> Bool {
  identical(saved.chosen, @chosen)
    and are_numbers_of(saved.revisions, @revisions)
    and saved.based_on == @based_on
    and identical(saved.held_back, @held_back)
}

spec fn stand_for_editions<T: Owned>(
  saved: [Map<Text, Int?>],
  editions: [Changes<T>],
  index: SpecMap<Int, SavedRevision<T>>,
) -> Bool {
  saved.size == editions.size and every at, changes in editions {
    are_numbers_of_changes(saved[at], changes) and are_changes_indexed(index, changes)
  }
}

// Whether this has the same drafts, pending releases, editions and counters as another catalog.
pub spec fn Catalog.is_copy_of(self, original: Catalog<T>) -> Bool {
  identical(@drafts.entry_list(), original.drafts.entry_list())
    and @last_revision == original.last_revision
    and are_copies(@releases, original.releases)
    and @last_release == original.last_release
    and @history.is_copy_of(original.history)
}

spec fn are_copies<T: Owned>(
  releases: Map<ReleaseId, Release<T>>,
  originals: Map<ReleaseId, Release<T>>,
) -> Bool {
  releases.size == originals.size and every at in 0..releases.size {
    releases.key_at(at) == originals.key_at(at)
      and releases.value_at(at).is_copy_of(originals.value_at(at))
  }
}

spec fn Release.is_copy_of(self, original: Release<T>) -> Bool {
  identical(@chosen, original.chosen)
    and identical(@revisions.entry_list(), original.revisions.entry_list())
    and @based_on == original.based_on
    and identical(@held_back, original.held_back)
}

// Whether the counters are low enough for the catalog to read back.
pub spec fn Catalog.has_room_to_count(self) -> Bool {
  @last_revision <= 1 << 53 and Int(@last_release) <= 1 << 53
}
