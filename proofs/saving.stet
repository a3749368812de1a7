// The lemmas for saving.stet.

part of editions

// The index that's built from a file's list explains its numbers as the writer's index did.
proof fn index_fits_original<T: Owned>(saved: SavedCatalog<T>, index: RevisionIndex<T>) {
  require every real: SpecMap<Int, SavedRevision<T>> {
    if is_list_of(saved.revisions, real) {
      every number: Int { identical(index.get(number), real.get(number)) }
    }
  }

  spec in_file = SpecMap.of(index)

  claim every original: Catalog<T> {
    if original.is_written_as(saved) { original.is_numbered_in(saved, in_file) }
  }
}

// A number stands for just one revision, so looking the numbers up gives what the writer had.
proof fn lookups_give_original<T: Owned>(
  saved: SavedCatalog<T>,
  in_file: SpecMap<Int, SavedRevision<T>>,
  drafts: Revisions<T>,
  releases: Map<ReleaseId, Release<T>>,
  editions: List<Changes<T>>,
) {
  require are_numbers_of(saved.drafts, drafts) and are_indexed(in_file, drafts)
  require stand_for_releases(saved.releases, releases, in_file)
  require stand_for_editions(saved.editions, editions, in_file)
  claim every original: Catalog<T> {
    if original.is_numbered_in(saved, in_file) {
      identical(drafts.entry_list(), original.drafts.entry_list())
        and are_copies(releases, original.releases)
        and original.history.is_made_by(editions)
    }
  } by {
    prove every real: List<Changes<T>> {
      if stand_for_editions(saved.editions, real, in_file) and original.history.is_made_by(real) {
        original.history.is_made_by(editions)
      }
    } by {
      numbers_fix_editions(original.history, saved.editions, real, editions, in_file)
    }
  }
}

// The writer's releases were sound in its history, so their copies are sound in the copy of that.
proof fn original_releases_are_sound<T: Owned>(
  saved: SavedCatalog<T>,
  releases: Map<ReleaseId, Release<T>>,
  history: History<T>,
) {
  require every original: Catalog<T> {
    if original.is_written_as(saved) {
      are_copies(releases, original.releases) and history.is_copy_of(original.history)
    }
  }

  claim every original: Catalog<T> {
    if original.is_written_as(saved) {
      every _, release in releases { release.is_sound_in(history) }
    }
  } by {
    copies_are_sound(releases, history, original)
  }
}

proof fn numbers_fix_editions<T: Owned>(
  history: History<T>,
  saved: [Map<Text, Int?>],
  a: [Changes<T>],
  b: [Changes<T>],
  in_file: SpecMap<Int, SavedRevision<T>>,
) {
  require stand_for_editions(saved, a, in_file) and stand_for_editions(saved, b, in_file)
  require history.is_made_by(a)
  claim history.is_made_by(b)

  prove every i in 0..a.size { identical(a[i].entry_list(), b[i].entry_list()) }
}

proof fn copies_are_sound<T: Owned>(
  releases: Map<ReleaseId, Release<T>>,
  history: History<T>,
  original: Catalog<T>,
) {
  require are_copies(releases, original.releases) and history.is_copy_of(original.history)
  claim every _, release in releases { release.is_sound_in(history) }

  prove every at in 0..releases.size { releases.value_at(at).is_sound_in(history) } by {
    copy_is_sound(releases.value_at(at), original.releases.value_at(at), original.history)
  }
}

proof fn copy_is_sound<T: Owned>(release: Release<T>, original: Release<T>, history: History<T>) {
  require release.is_copy_of(original) and original.is_sound_in(history)
  claim release.is_sound_in(history)
}

proof fn changes_are_indexed<T: Owned>(catalog: Catalog<T>, editions: [Changes<T>]) {
  require catalog.history.is_made_by(editions)
  claim every changes in editions { are_changes_indexed(catalog.index, changes) }
}

proof fn values_are_a_list<T: Owned>(index: RevisionIndex<T>) {
  require is_by_number(index)
  claim is_list_of(index.values(), SpecMap.of(index))
}
