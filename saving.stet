// Lets a program write a catalog as JSON or bytes, if its content can be, and read it back.

part of editions

// A million calls a second would take 285 years to count this high, so a higher counter is damage.
// One that's read has room for at least seven times as many calls again before it overflows.
const max_counter = 1 << 53

// What a catalog is written as. The drafts, releases and editions name their revisions by number.
pub data SavedCatalog<T: Owned> {
  revisions: List<SavedRevision<T>>,
  drafts: Map<Text, Int>,
  last_revision: Size,
  releases: Map<ReleaseId, SavedRelease>,
  last_release: ReleaseId,
  // What each edition changed. An item with no revision was withdrawn.
  editions: List<Map<Text, Int?>>,
  // Each edition that's a restore, with the one that it was restored from. Older files lack this.
  restores: Map<Size, Size> = Map(),
}

pub data SavedRelease {
  chosen: Set<Text>,
  revisions: Map<Text, Int>,
  based_on: Size,
  // Older files lack this.
  held_back: Set<Text> = Set(),
}

SavedRelease is Json { omits_defaults = true }

// `is_saved` has the file say which version each revision's content has, so it's upgraded just
// once.
pub SavedCatalog<T: Json + Owned> is Json {
  is_saved = true
  omits_defaults = true
}

pub SavedCatalog<T: Bytes<For> + Owned> is Bytes { is_saved = true }

pub Catalog<T: Owned> is StandIn {
  fn stand_in(self) -> SavedCatalog<T> {
    claim terminates
    claim never panics
    claim @is_written_as(result)

    // Each revision is written once, and only if a draft, a pending release or an edition has it.
    claim result.revisions.all_distinct(entry => entry.revision.number)
    claim every entry in result.revisions { @has_use_for(entry) }

    // An edition lists an item only if it changed it.
    claim every at, numbers in result.editions {
      every id, number in numbers { number != @history.at(at, id)?.number }
    }

    var index = RevisionIndex<T>()
    changes = @history.changes()
    editions = store_editions(edit index, changes)
    releases = store_releases(edit index, @releases)
    drafts = store_revisions(edit index, @drafts)
    saved = SavedCatalog {
      revisions: index.values(),
      drafts,
      last_revision: @last_revision,
      releases,
      last_release: @last_release,
      editions,
      restores: @history.restores,
    }

    spec in_file = SpecMap.of(index)
    proof changes_are_indexed(self, changes)
    proof values_are_a_list(index)
    prove every _, entry in index { @has_use_for(entry) }
    prove every _, entry in index { is_indexed(@index, entry.item, entry.revision.value) }
    prove is_part_of(in_file, @index)
    prove are_indexed(in_file, @drafts)
    prove stand_for_releases(saved.releases, @releases, in_file)
    prove stand_for_editions(saved.editions, changes, in_file)
    prove is_list_of(saved.revisions, in_file) and @is_numbered_in(saved, in_file)
    saved
  }

  rejection = "must have drafts, releases, editions and counters that agree with each other"

  fn from_stand_in(take saved: SavedCatalog<T>) -> Catalog<T>? {
    claim terminates
    claim never panics
    claim if result is some(catalog) { catalog.has_room_to_count() }
    claim every original: Catalog<T> {
      if original.is_written_as(old saved) and original.has_room_to_count() {
        result is some(catalog) and catalog.is_copy_of(original)
      }
    }

    index = try index_by_number(saved.revisions)
    spec in_file = SpecMap.of(index)
    prove every original: Catalog<T> {
      if original.is_written_as(saved) { original.is_numbered_in(saved, in_file) }
    } by {
      prove every real: SpecMap<Int, SavedRevision<T>> {
        if is_list_of(saved.revisions, real) and original.is_numbered_in(saved, real) {
          original.is_numbered_in(saved, in_file)
        }
      } by {
        order_of_index_is_ignored(original, saved, real, in_file)
      }
    }

    if not saved.has_sound_numbers(index) { return none }
    drafts = try look_up_revisions(index, saved.drafts)
    releases = try look_up_releases(index, saved.releases)
    editions = try look_up_editions(index, saved.editions)
    prove every original: Catalog<T> {
      if original.is_written_as(saved) {
        identical(drafts.entry_list(), original.drafts.entry_list())
          and are_copies(releases, original.releases)
          and original.history.is_made_by(editions)
      }
    } by {
      numbers_fix_revisions(saved.drafts, drafts, original.drafts, in_file)
      numbers_fix_releases(saved.releases, releases, original.releases, in_file)
      prove every real: List<Changes<T>> {
        if stand_for_editions(saved.editions, real, in_file) and original.history.is_made_by(real) {
          original.history.is_made_by(editions)
        }
      } by {
        numbers_fix_editions(original.history, saved.editions, real, editions, in_file)
      }
    }

    history = try History.replay(editions, saved.restores, index)
    prove every original: Catalog<T> {
      if original.is_written_as(saved) {
        every _, release in releases { release.is_sound_in(history) }
      }
    } by {
      copies_are_sound(releases, history, original)
    }

    if not could_all_be_frozen(releases, history, editions, index) { return none }
    Catalog {
      drafts,
      last_revision: saved.last_revision,
      releases,
      last_release: saved.last_release,
      history,
      index: proof_only(SpecMap.of(index)),
    }
  }
}

spec fn Catalog.has_use_for(self, entry: SavedRevision<T>) -> Bool {
  entry.is_in(@drafts)
    or (any _, release in @releases { entry.is_in(release.revisions) })
    or any edition in 0..=@history.latest {
      identical(@history.at(edition, entry.item), some(entry.revision.value))
    }
}

spec fn Catalog.is_written_as(self, saved: SavedCatalog<T>) -> Bool {
  saved.last_revision == @last_revision
    and saved.last_release == @last_release
    and @history.has_restores(saved.restores)
    and any in_file: SpecMap<Int, SavedRevision<T>> {
      is_list_of(saved.revisions, in_file) and @is_numbered_in(saved, in_file)
    }
}

// Whether the file's numbers stand for this catalog's drafts, releases and editions, given the
// revisions that it holds.
spec fn Catalog.is_numbered_in(
  self,
  saved: SavedCatalog<T>,
  in_file: SpecMap<Int, SavedRevision<T>>,
) -> Bool {
  is_part_of(in_file, @index)
    and are_numbers_of(saved.drafts, @drafts)
    and are_indexed(in_file, @drafts)
    and stand_for_releases(saved.releases, @releases, in_file)
    and any editions: List<Changes<T>> {
      @history.is_made_by(editions) and stand_for_editions(saved.editions, editions, in_file)
    }
}

spec fn stand_for_releases<T: Owned>(
  saved: Map<ReleaseId, SavedRelease>,
  releases: Map<ReleaseId, Release<T>>,
  index: SpecMap<Int, SavedRevision<T>>,
) -> Bool {
  saved.size == releases.size
    and agree_up_to(saved, releases, saved.size)
    and every _, release in releases { are_indexed(index, release.revisions) }
}

spec fn agree_up_to<T: Owned>(
  saved: Map<ReleaseId, SavedRelease>,
  releases: Map<ReleaseId, Release<T>>,
  count: Int,
) -> Bool {
  count <= saved.size and count <= releases.size and every at in 0..count {
    saved.key_at(at) == releases.key_at(at)
      and releases.value_at(at).is_written_as(saved.value_at(at))
  }
}

spec fn Release.is_written_as(self, saved: SavedRelease) -> Bool {
  identical(saved.chosen, @chosen)
    and are_numbers_of(saved.revisions, @revisions)
    and saved.based_on == @based_on
    and identical(saved.held_back, @held_back)
}

spec fn stand_for_editions<T: Owned>(
  saved: [Map<Text, Int?>],
  editions: [Changes<T>],
  index: SpecMap<Int, SavedRevision<T>>,
) -> Bool {
  saved.size == editions.size and every at, changes in editions {
    are_numbers_of_changes(saved[at], changes) and are_changes_indexed(index, changes)
  }
}

// Whether this has the same drafts, pending releases, editions and counters as another catalog.
pub spec fn Catalog.is_copy_of(self, original: Catalog<T>) -> Bool {
  identical(@drafts.entry_list(), original.drafts.entry_list())
    and @last_revision == original.last_revision
    and are_copies(@releases, original.releases)
    and @last_release == original.last_release
    and @history.is_copy_of(original.history)
}

spec fn are_copies<T: Owned>(
  releases: Map<ReleaseId, Release<T>>,
  originals: Map<ReleaseId, Release<T>>,
) -> Bool {
  releases.size == originals.size and every at in 0..releases.size {
    releases.key_at(at) == originals.key_at(at)
      and releases.value_at(at).is_copy_of(originals.value_at(at))
  }
}

spec fn Release.is_copy_of(self, original: Release<T>) -> Bool {
  identical(@chosen, original.chosen)
    and identical(@revisions.entry_list(), original.revisions.entry_list())
    and @based_on == original.based_on
    and identical(@held_back, original.held_back)
}

fn store_editions<T: Owned>(
  edit index: RevisionIndex<T>,
  editions: [Changes<T>],
) -> List<Map<Text, Int?>> {
  claim result.size == editions.size
    and every at, changes in editions { are_numbers_of_changes(result[at], changes) }
  claim every changes in editions {
    every _, change in changes { change is not some(revision) or index.has(revision.number) }
  }

  claim only_gained(old index, index, entry => any changes in editions {
    entry.is_published_by(changes)
  })

  var saved = List<Map<Text, Int?>>()
  for done, changes in editions {
    invariant saved.size == done
      and every at in 0..done { are_numbers_of_changes(saved[at], editions[at]) }

    saved.push(store_changes(edit index, changes))
  }

  saved
}

fn store_releases<T: Owned>(
  edit index: RevisionIndex<T>,
  releases: Map<ReleaseId, Release<T>>,
) -> Map<ReleaseId, SavedRelease> {
  claim result.size == releases.size and agree_up_to(result, releases, releases.size)
  claim every _, release in releases {
    every _, revision in release.revisions { index.has(revision.number) }
  }

  claim only_gained(old index, index, entry => any _, release in releases {
    entry.is_in(release.revisions)
  })

  var saved = Map<ReleaseId, SavedRelease>()
  for id, release in releases {
    invariant saved.size + _rest.size() == releases.size
      and agree_up_to(saved, releases, saved.size)
    invariant every done, stored in releases {
      _rest.has(done) or every _, revision in stored.revisions { index.has(revision.number) }
    }

    revisions = store_revisions(edit index, release.revisions)
    saved[id] = SavedRelease {
      chosen: release.chosen,
      revisions,
      based_on: release.based_on,
      held_back: release.held_back,
    }
  }

  saved
}

fn look_up_editions<T: Owned>(
  index: RevisionIndex<T>,
  saved: [Map<Text, Int?>],
) -> List<Changes<T>>? {
  proved require is_by_number(index)
  claim if result is some(editions) { stand_for_editions(saved, editions, SpecMap.of(index)) }
  claim every real: List<Changes<T>> {
    if stand_for_editions(saved, real, SpecMap.of(index)) { result is not none }
  }

  var editions = List<Changes<T>>()
  for numbers in saved { editions.push(try look_up_changes(index, numbers)) }

  editions
}

fn look_up_releases<T: Owned>(
  index: RevisionIndex<T>,
  saved: Map<ReleaseId, SavedRelease>,
) -> Map<ReleaseId, Release<T>>? {
  proved require is_by_number(index)
  claim if result is some(releases) { stand_for_releases(saved, releases, SpecMap.of(index)) }
  claim every real: Map<ReleaseId, Release<T>> {
    if stand_for_releases(saved, real, SpecMap.of(index)) { result is not none }
  }

  var releases = Map<ReleaseId, Release<T>>()
  for id, release in saved {
    invariant releases.size + _rest.size() == saved.size
      and agree_up_to(saved, releases, releases.size)

    revisions = try look_up_revisions(index, release.revisions)
    releases[id] = Release {
      chosen: release.chosen,
      revisions,
      based_on: release.based_on,
      held_back: release.held_back,
    }
  }

  releases
}

// A number that's past its counter would be given out again. A draft that isn't its item's newest
// revision couldn't be published.
fn SavedCatalog.has_sound_numbers(self, index: RevisionIndex<T>) -> Bool {
  @last_revision <= max_counter
    and 0 <= @last_release <= max_counter
    and @releases.all((id, _) => 1 <= id <= @last_release)
    and index.all((number, entry) => {
      1 <= number <= @last_revision
        and (@drafts.get(entry.item) is not some(draft) or number <= draft)
    })
}

pub spec fn Catalog.has_room_to_count(self) -> Bool {
  @last_revision <= 1 << 53 and Int(@last_release) <= 1 << 53
}

// Goes through the editions, and checks each release at the one that it's based on.
fn could_all_be_frozen<T: Owned>(
  releases: Map<ReleaseId, Release<T>>,
  history: History<T>,
  editions: [Changes<T>],
  index: RevisionIndex<T>,
) -> Bool {
  proved require history.is_made_by(editions)
  proved require every _, release in releases { are_indexed(SpecMap.of(index), release.revisions) }
  claim result == every _, release in releases { release.is_sound_in(history) }

  var requirements = Requirements.of(index), edition: Size = 0
  ids = releases.keys().sorted_by(id => releases[id].based_on)
  for done, id in ids {
    invariant requirements.are_those_of(index) and requirements.are_at(history, edition)
    invariant every at in 0..done { releases[ids[at]].is_sound_in(history) }
    invariant every at in done..ids.size { edition <= releases[ids[at]].based_on }

    release = releases[id]
    if release.based_on > editions.size { return false }
    while edition < release.based_on {
      invariant edition <= release.based_on
      invariant requirements.are_those_of(index) and requirements.are_at(history, edition)

      requirements.follow(editions[edition])
      edition += 1
    }

    requirements.check_all(release.revisions)
    if not release.could_be_frozen_in(history, requirements) { return false }
  }

  true
}

fn Release.could_be_frozen_in(self, history: History<T>, requirements: Requirements) -> Bool {
  proved require @based_on <= history.latest and @is_checked_in(history, requirements)
  claim result == @is_sound_in(history)

  not @chosen.is_empty()
    and @chosen.all(id => @revisions.has(id))
    and @held_back.all(id => not @revisions.has(id))
    and @revisions.all((id, frozen) => {
      (history.at(@based_on, id) is not some(live)
          or (@chosen.has(id) and live.number <= frozen.number))
        and @pulled_in_by(id, requirements)
          .all(target => @revisions.has(target) or @held_back.has(target))
    })
    and @has_no_stray_item(requirements)
}

// Returns what one of the release's items requires, but was unpublished at the freeze.
fn Release.pulled_in_by(self, id: Str, requirements: Requirements) -> [Text] {
  from requirements

  if @revisions.get(id) is some(frozen) { requirements.open_for(frozen.number) } else { [] }
}

// Whether the release's revisions have been checked at the edition that it's based on.
spec fn Release.is_checked_in(self, history: History<T>, requirements: Requirements) -> Bool {
  every id: Text {
    every target: Text {
      @pulled_in_by(id, requirements).has(target)
        == (@required_by(id).has(target) and history.at(@based_on, target) is none)
    }
  }
}

// This doesn't go by the order of the revisions, since a tool that stores JSON may sort them.
fn Release.has_no_stray_item(self, requirements: Requirements) -> Bool {
  proved require every id in @chosen { @revisions.has(id) }
  proved require every id: Text {
    every target, _ in @revisions {
      @chosen.has(target)
        or @pulled_in_by(id, requirements).has(target) == @required_by(id).has(target)
    }
  }

  claim result == @needs_all_its_items()

  found = reachable(@chosen.keys(), id => @pulled_in_by(id, requirements), id => @revisions.has(id))
  needed = Set.of(found)
  prove if (every id, _ in @revisions { found.has(id) }) { @is_explained_by(found) }

  prove every order: List<Text> {
    if @is_explained_by(order) {
      every id in order { found.has(id) }
    }
  } by {
    search_misses_nothing(self, order, found)
  }

  @revisions.all((id, _) => needed.has(id))
}
