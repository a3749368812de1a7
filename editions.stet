// Keeps working and published versions of linked items. It works out what must go live together,
// what a withdrawal would break, and what it takes to restore a past edition.

pub module

part holding_back
part planning
part problems
part proofs/planning
part proofs/restoring
part proofs/saving
part publishing
part reading
part release_checks
part releasing
part restoring
part round_trip
part saving
part withdrawing

import bytes { Bytes }
import json { Json }
import ./history { Changes, History }
import ./reach { Backlinks, has_no_repeats, links_to, reachable }
import ./requirements { Requirements }
import ./revision { Revisions }
import ./revision_index {
  RevisionIndex, are_changes_indexed, are_indexed, are_numbers_of, are_numbers_of_changes,
  index_by_number, is_by_number, is_indexed, is_list_of, is_part_of, look_up_changes,
  look_up_revisions, only_gained, store_changes, store_revisions,
}

pub type Revision<T: Owned> = revision.Revision<T>
pub type SavedRevision<T: Owned> = revision_index.SavedRevision<T>
pub type Link = revision.Link

// Holds items whose content is a T. Each item has an id, which is any text.
pub type Catalog<T: Owned> {
  drafts: Revisions<T>,
  last_revision: Size,
  releases: Map<ReleaseId, Release<T>>,
  last_release: ReleaseId,
  history: History<T>,
  // What each revision number stands for.
  index: ProofOnly<SpecMap<Int, SavedRevision<T>>>,
}
  // A number stands for the same revision of the same item, wherever it's found.
  claim are_indexed(@index, @drafts)
  claim every _, release in @releases { are_indexed(@index, release.revisions) }
  claim every edition in 0..=@history.latest {
    every id: Text {
      if @history.at(edition, id) is some(revision) { is_indexed(@index, id, revision) }
    }
  }
  // The counter is past every number, and an item's draft is its newest revision.
  claim every number: Int {
    if @index.get(number) is some(entry) {
      1 <= number <= @last_revision
        and (@drafts.get(entry.item) is not some(draft) or number <= draft.number)
    }
  }
  // Every pending release is one that freeze could have made, less any items that were held back.
  // Its id has been given out.
  claim @last_release >= 0
  claim every id, release in @releases {
    1 <= id <= @last_release and release.is_sound_in(@history)
  }
  // No revision number or release id is given out twice.
  claim every method {
    @last_revision >= old @last_revision and @last_release >= old @last_release
  }
  // A past edition never changes.
  claim every method { @history.continues(old @history) }
  // Nothing else changes what's published.
  claim every method except [publish, restore, withdraw] { identical(@history, old @history) }
  // Nothing else changes a draft.
  claim every method except [save_draft, discard_draft] { identical(@drafts, old @drafts) }
  // A release stays as it was frozen, for as long as it's pending.
  claim every method except [discard_release, hold_back, publish] {
    every id, release in old @releases { identical(@releases.get(id), some(release)) }
  }
  // Nothing else makes a release, and one that's no longer pending never comes back.
  claim every method except [freeze, hold_back] { @last_release == old @last_release }
  claim every method {
    every id, _ in @releases {
      (old @releases).has(id) or (id == @last_release and id > old @last_release)
    }
  }

pub fn Catalog.new() -> Catalog<T> {
  claim result.latest_edition() == 0 and result.drafts.is_empty() and result.releases.is_empty()

  Catalog {
    drafts: Map(),
    last_revision: 0,
    releases: Map(),
    last_release: 0,
    history: History.new(),
    index: proof_only(SpecMap<Int, SavedRevision<T>>()),
  }
}

// Makes this the item's draft, and returns its revision number. The items that it refers to don't
// have to exist yet.
pub fn Catalog.save_draft(
  edit self,
  id: Str,
  take content: T,
  take required: List<Text> = [],
  take optional: List<Text> = [],
) -> ignorable Int {
  claim result == old @last_revision + 1 and @last_revision == result
  claim @draft(id) is some(saved)
    and saved.number == result
    and identical(saved.content, old content)
    and saved.required == old required
    and saved.optional == old optional
  claim every other: Text {
    other == id or identical(@draft(other), (old self).draft(other))
  }

  @last_revision += 1
  @drafts[id] = Frozen.of(Revision { number: @last_revision, content, required, optional })
  @index =
    proof_only(@index.with_entry(@last_revision, SavedRevision { item: id, revision: @drafts[id] }))
  @last_revision
}

// Returns the item's working version, which is the one that was saved last.
pub fn Catalog.draft(self, id: Str) -> read Revision<T>? {
  from self

  (try @drafts.get(id)).value
}

// Returns the id of every item that has a draft, sorted.
pub fn Catalog.draft_ids(self) -> List<Text> {
  claim result.is_sorted() and has_no_repeats(result)
  claim every id: Text { result.has(id) == (@draft(id) is not none) }

  @drafts.keys().sorted()
}

// Forgets the item's draft, and returns whether it had one.
pub fn Catalog.discard_draft(edit self, id: Str) -> ignorable Bool {
  claim result == ((old self).draft(id) is not none) and @draft(id) is none
  claim every other: Text {
    other == id or identical(@draft(other), (old self).draft(other))
  }

  @drafts.swap_remove(id) is not none
}

// Returns the number of the latest edition. They count from 1, and 0 is the empty one before them.
pub fn Catalog.latest_edition(self) -> Size { @history.latest }

// Returns the item's revision in the latest edition.
pub fn Catalog.published(self, id: Str) -> read Revision<T>? {
  from self
  claim identical(result, @history.at(@history.latest, id))

  @history.live(id)
}

// Whether this catalog has all the editions of an earlier one, as it does after any calls.
pub spec fn Catalog.continues(self, earlier: Catalog<T>) -> Bool {
  @history.continues(earlier.history)
}
