// Lets a program write a catalog as JSON or bytes, if its content can be, and read it back. This
// has the file's form and the conversions. round_trip.stet says what they have to keep, and
// replay.stet and release_checks.stet check what's read.

part of editions

// A million calls a second would take 285 years to count this high, so a higher counter is damage.
// One that's read has room for at least seven times as many calls again before it overflows.
const max_counter = 1 << 53

// What a catalog is written as. The drafts, releases and editions name their revisions by number.
pub data SavedCatalog<T: Owned> {
  revisions: List<SavedRevision<T>>,
  drafts: Map<Text, Int>,
  last_revision: Size,
  releases: Map<ReleaseId, SavedRelease>,
  last_release: ReleaseId,
  // What each edition changed. An item with no revision was withdrawn.
  editions: List<Map<Text, Int?>>,
  // Each edition that's a restore, with the one that it was restored from. Older files lack this.
  restores: Map<Size, Size> = Map(),
}

pub data SavedRelease {
  chosen: Set<Text>,
  revisions: Map<Text, Int>,
  based_on: Size,
  // Older files lack this.
  held_back: Set<Text> = Set(),
}

SavedRelease is Json { omits_defaults = true }

// `is_saved` has the file say which version each revision's content has, so it's upgraded just
// once.
pub SavedCatalog<T: Json + Owned> is Json {
  is_saved = true
  omits_defaults = true
}

pub SavedCatalog<T: Bytes<For> + Owned> is Bytes { is_saved = true }

pub Catalog<T: Owned> is StandIn {
  fn stand_in(self) -> SavedCatalog<T> {
    claim terminates
    claim never panics
    claim @is_written_as(result)

    // Each revision is written once, and only if a draft, a pending release or an edition has it.
    claim result.revisions.all_distinct(entry => entry.revision.number)
    claim every entry in result.revisions { @has_use_for(entry) }

    // An edition lists an item only if it changed it.
    claim every at, numbers in result.editions {
      every id, number in numbers { number != @history.at(at, id)?.number }
    }

    var index = RevisionIndex<T>()
    changes = @history.changes()
    editions = store_editions(edit index, changes)
    releases = store_releases(edit index, @releases)
    drafts = store_revisions(edit index, @drafts)
    saved = SavedCatalog {
      revisions: index.values(),
      drafts,
      last_revision: @last_revision,
      releases,
      last_release: @last_release,
      editions,
      restores: @history.restores,
    }

    // The file holds just the revisions that are in use, and so each number in it stands for the
    // same revision as in the catalog.
    spec in_file = SpecMap.of(index)
    proof changes_are_indexed(self, changes)
    proof values_are_a_list(index)
    prove every _, entry in index { @has_use_for(entry) }
    prove every _, entry in index { is_indexed(@index, entry.item, entry.revision.value) }
    prove is_part_of(in_file, @index)
    prove are_indexed(in_file, @drafts)
    prove stand_for_releases(saved.releases, @releases, in_file)
    prove stand_for_editions(saved.editions, changes, in_file)
    prove is_list_of(saved.revisions, in_file) and @is_numbered_in(saved, in_file)
    saved
  }

  rejection = "must have drafts, releases, editions and counters that agree with each other"

  fn from_stand_in(take saved: SavedCatalog<T>) -> Catalog<T>? {
    claim terminates
    claim never panics
    claim if result is some(catalog) { catalog.has_room_to_count() }
    claim every original: Catalog<T> {
      if original.is_written_as(old saved) and original.has_room_to_count() {
        result is some(catalog) and catalog.is_copy_of(original)
      }
    }

    // The three lemmas show that a real catalog's file gets past each of these steps.
    index = try index_by_number(saved.revisions)
    proof index_fits_original(saved, index)
    if not saved.has_sound_numbers(index) { return none }

    drafts = try look_up_revisions(index, saved.drafts)
    releases = try look_up_releases(index, saved.releases)
    editions = try look_up_editions(index, saved.editions)
    proof lookups_give_original(saved, SpecMap.of(index), drafts, releases, editions)

    history = try History.replay(editions, saved.restores, index)
    proof original_releases_are_sound(saved, releases, history)
    if not could_all_be_frozen(releases, history, editions, index) { return none }

    Catalog {
      drafts,
      last_revision: saved.last_revision,
      releases,
      last_release: saved.last_release,
      history,
      index: proof_only(SpecMap.of(index)),
    }
  }
}

fn store_editions<T: Owned>(
  edit index: RevisionIndex<T>,
  editions: [Changes<T>],
) -> List<Map<Text, Int?>> {
  claim result.size == editions.size
    and every at, changes in editions { are_numbers_of_changes(result[at], changes) }
  claim every changes in editions {
    every _, change in changes { change is not some(revision) or index.has(revision.number) }
  }

  claim only_gained(old index, index, entry => any changes in editions {
    entry.is_published_by(changes)
  })

  var saved = List<Map<Text, Int?>>()
  for done, changes in editions {
    invariant saved.size == done
      and every at in 0..done { are_numbers_of_changes(saved[at], editions[at]) }

    saved.push(store_changes(edit index, changes))
  }

  saved
}

fn store_releases<T: Owned>(
  edit index: RevisionIndex<T>,
  releases: Map<ReleaseId, Release<T>>,
) -> Map<ReleaseId, SavedRelease> {
  claim result.size == releases.size and agree_up_to(result, releases, releases.size)
  claim every _, release in releases {
    every _, revision in release.revisions { index.has(revision.number) }
  }

  claim only_gained(old index, index, entry => any _, release in releases {
    entry.is_in(release.revisions)
  })

  var saved = Map<ReleaseId, SavedRelease>()
  for id, release in releases {
    invariant saved.size + _rest.size() == releases.size
      and agree_up_to(saved, releases, saved.size)
    invariant every done, stored in releases {
      _rest.has(done) or every _, revision in stored.revisions { index.has(revision.number) }
    }

    revisions = store_revisions(edit index, release.revisions)
    saved[id] = SavedRelease {
      chosen: release.chosen,
      revisions,
      based_on: release.based_on,
      held_back: release.held_back,
    }
  }

  saved
}

fn look_up_editions<T: Owned>(
  index: RevisionIndex<T>,
  saved: [Map<Text, Int?>],
) -> List<Changes<T>>? {
  proved require is_by_number(index)
  claim if result is some(editions) { stand_for_editions(saved, editions, SpecMap.of(index)) }
  claim every real: List<Changes<T>> {
    if stand_for_editions(saved, real, SpecMap.of(index)) { result is not none }
  }

  var editions = List<Changes<T>>()
  for numbers in saved { editions.push(try look_up_changes(index, numbers)) }

  editions
}

fn look_up_releases<T: Owned>(
  index: RevisionIndex<T>,
  saved: Map<ReleaseId, SavedRelease>,
) -> Map<ReleaseId, Release<T>>? {
  proved require is_by_number(index)
  claim if result is some(releases) { stand_for_releases(saved, releases, SpecMap.of(index)) }
  claim every real: Map<ReleaseId, Release<T>> {
    if stand_for_releases(saved, real, SpecMap.of(index)) { result is not none }
  }

  var releases = Map<ReleaseId, Release<T>>()
  for id, release in saved {
    invariant releases.size + _rest.size() == saved.size
      and agree_up_to(saved, releases, releases.size)

    revisions = try look_up_revisions(index, release.revisions)
    releases[id] = Release {
      chosen: release.chosen,
      revisions,
      based_on: release.based_on,
      held_back: release.held_back,
    }
  }

  releases
}

// A number that's past its counter would be given out again. A draft that isn't its item's newest
// revision couldn't be published.
fn SavedCatalog.has_sound_numbers(self, index: RevisionIndex<T>) -> Bool {
  @last_revision <= max_counter
    and 0 <= @last_release <= max_counter
    and @releases.all((id, _) => 1 <= id <= @last_release)
    and index.all((number, entry) => {
      1 <= number <= @last_revision
        and (@drafts.get(entry.item) is not some(draft) or number <= draft)
    })
}
