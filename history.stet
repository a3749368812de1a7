// Every edition that has been published. An edition is stored as the changes that it made, so it
// costs no memory for the items that it left alone.

part replay

import ./reach { has_no_repeats }
import ./requirements { Requirements }
import ./revision { Revision }
import ./revision_index { RevisionIndex, are_changes_indexed, is_indexed }

// What an edition does to each item that it touches: it publishes a revision, or withdraws the
// item.
pub type Changes<T: Owned> = Map<Text, Frozen<Revision<T>>?>

// Each edition that's a restore, with the one that it was restored from.
pub type Restores = Map<Size, Size>

type Entry<T: Owned> { edition: Size, revision: Frozen<Revision<T>>? }

// The changes to each item, oldest first.
type Timelines<T: Owned> = Map<Text, List<Entry<T>>>

// Edition 0 is the empty one that comes before the first release.
pub type History<T: Owned> {
  pub readonly latest: Size,
  timelines: Timelines<T>,
  pub readonly restores: Restores,
  // The last restore that changed each item, so that a release needn't search the item's timeline.
  last_restores: Map<Text, Size>,
}
  claim every _, timeline in @timelines { is_in_order(timeline, @latest) }
  // No edition contains a required reference to an unpublished item.
  claim every edition in 0..=@latest {
    every id: Text {
      if @at(edition, id) is some(revision) {
        every target in revision.required { @at(edition, target) is not none }
      }
    }
  }
  // Only a restore takes a live item back to an older revision.
  claim every edition in 0..@latest {
    every id: Text {
      if @at(edition, id) is some(was) and @at(edition + 1, id) is some(now) {
        was.number <= now.number or @restores.has(edition + 1)
      }
    }
  }
  // A restore changes something, and only to what an earlier edition had.
  claim every edition, source in @restores { source < edition <= @latest }
  claim every edition, _ in @restores {
    any id: Text { @is_restored_by(edition, id) }
  }
  claim every id, timeline in @timelines {
    every entry in timeline {
      if @restores.get(entry.edition) is some(source) {
        entry.revision?.number == @at(source, id)?.number
      }
    }
  }
  claim every id, last in @last_restores { @is_restored_by(last, id) }
  claim every edition, _ in @restores {
    every id: Text {
      if @is_restored_by(edition, id) { @last_restores.get(id) is some(last) and edition <= last }
    }
  }
  // An edition stores only what it changed. So only a live item is ever withdrawn.
  claim every id, timeline in @timelines {
    every entry in timeline { entry.revision?.number != @at(entry.edition - 1, id)?.number }
  }

pub fn History.new() -> History<T> {
  claim result.latest == 0

  History { latest: 0, timelines: Map(), restores: Map(), last_restores: Map() }
}

// Returns the revision that an edition has of an item.
pub fn History.at(self, edition: Size, id: Str) -> read Revision<T>? {
  from self

  revision_at(@timelines, edition, id)
}

// Returns the revision that the latest edition has of an item.
pub fn History.live(self, id: Str) -> read Revision<T>? {
  from self

  @at(@latest, id)
}

// Returns what an edition's revision of the item requires, which is nothing if it has none.
pub fn History.required_in(self, edition: Size, id: Str) -> [Text] {
  from self
  claim every target: Text {
    result.has(target) == (@at(edition, id) is some(revision) and revision.required.has(target))
  }

  if @at(edition, id) is some(revision) { revision.required } else { [] }
}

// The same, for the latest edition.
pub fn History.required_by(self, id: Str) -> [Text] {
  from self

  @required_in(@latest, id)
}

// Returns whether the latest edition has the item in any other way than this one did.
pub fn History.differs_from(self, edition: Size, id: Str) -> Bool {
  @live(id)?.number != @at(edition, id)?.number
}

// Returns the id of every item that was ever published.
pub fn History.ids(self) -> List<Text> {
  claim every edition: Size {
    every id: Text { @at(edition, id) is none or result.has(id) }
  }

  @timelines.keys()
}

// Returns the ids of an edition's items, sorted.
pub fn History.ids_in(self, edition: Size) -> List<Text> {
  claim result.is_sorted() and has_no_repeats(result)
  claim every id: Text { result.has(id) == (@at(edition, id) is not none) }

  @timelines.keys().filter(id => @at(edition, id) is not none).sorted()
}

// Returns whether the item is unpublished because an edition after this one withdrew it.
pub fn History.was_withdrawn_after(self, edition: Size, id: Str) -> Bool {
  claim result == (@live(id) is none and @has_had_since(edition, id))

  @timelines.get(id) is some(timeline)
    and timeline.last() is some(entry)
    and entry.revision is none
    and entry.edition > edition
}

// Returns whether a restore after this edition changed the item.
pub fn History.was_restored_after(self, edition: Size, id: Str) -> Bool {
  claim result == any later in edition + 1..=@latest { @is_restored_by(later, id) }

  @last_restores.get(id) is some(last) and last > edition
}

// Returns whether this edition and all the later ones have the same revision of the item, or none.
pub fn History.is_untouched_since(self, edition: Size, id: Str) -> Bool {
  claim result
    == (edition <= @latest
      and every later in edition..=@latest { @at(later, id)?.number == @live(id)?.number })

  if edition > @latest { return false }

  // Every entry is a real change, so only the last one matters.
  last = @timelines.get(id)?.last() else return true
  last.edition <= edition
}

// Returns the changes that would put these items back as an edition had them.
pub fn History.changes_back_to(self, edition: Size, ids: [Text]) -> Changes<T> {
  claim every id: Text { result.has(id) == ids.has(id) }
  claim every id in ids { identical(@live_after(result, id), @at(edition, id)) }

  var changes = Changes<T>()
  for id in ids { changes[id] = @frozen_at(edition, id) }
  changes
}

// Like `at`, but shares the revision, where a copy would need a T that can be copied.
fn History.frozen_at(self, edition: Size, id: Str) -> Frozen<Revision<T>>? {
  timeline = try @timelines.get(id)
  entries_so_far = entries_up_to(timeline, edition)
  if entries_so_far == 0 { none } else { timeline[entries_so_far - 1].revision }
}

// Adds an edition, which is the latest one with these changes. Nothing is stored for a revision
// that's live already.
pub fn History.add_edition(edit self, changes: Changes<T>, restored_from: Size? = none) {
  require @latest < 1 << 56  // The next number has to fit in a Size.
  proved require @agrees_with(changes)
  proved require @stays_whole_after(changes) and @may_make(changes, restored_from)
  claim never panics
  claim @latest == old @latest + 1 and @continues(old self)
  claim @restores.get(@latest) == restored_from
  claim every id: Text { identical(@live(id), (old self).live_after(changes, id)) }

  edition = @latest + 1
  add_entries(edit @timelines, edition, changes)
  @latest = edition
  if restored_from is some(source) {
    record_restore(edit @restores, edit @last_restores, edition, source, changes)
  }

  // Every restore has to have changed something. The earlier ones changed what they did before.
  prove every earlier, _ in old @restores { changes_something(@timelines, earlier) } by {
    prove changes_something(old @timelines, earlier)
    prove every id: Text {
      is_changed_in(@timelines, earlier, id) == is_changed_in(old @timelines, earlier, id)
    }
  }

  // A new one changes its first item.
  prove if restored_from is not none { changes_something(@timelines, edition) } by {
    prove is_changed_in(@timelines, edition, changes.key_at(0))
  }
}

// Adds an entry to the timeline of each item that the edition really changes.
fn add_entries<T: Owned>(edit timelines: Timelines<T>, edition: Size, changes: Changes<T>) {
  proved require edition >= 1
  proved require every _, timeline in timelines { is_in_order(timeline, edition - 1) }
  proved require every id, change in changes { change is not none or timelines.has(id) }
  claim every _, timeline in timelines { is_in_order(timeline, edition) }
  claim every id: Text { is_updated(old timelines, timelines, id, edition, changes) }

  // A new entry comes after all the others, so it only shows from its own edition on.
  claim every earlier in 0..edition {
    every id: Text {
      identical(revision_at(timelines, earlier, id), revision_at(old timelines, earlier, id))
    }
  }

  claim every id: Text {
    was = revision_at(old timelines, edition - 1, id)
    if changes.get(id) is some(change) and change?.number != was?.number {
      identical(revision_at(timelines, edition, id), change?.value)
    } else {
      identical(revision_at(timelines, edition, id), was)
    }
  }

  for id, revision in changes {
    invariant every _, timeline in timelines { is_in_order(timeline, edition) }
    invariant every other: Text {
      if _rest.has(other) {
        identical(timelines.get(other), (old timelines).get(other))
      } else {
        is_updated(old timelines, timelines, other, edition, changes)
      }
    }

    edit timeline = timelines.get_or_insert(id, [])
    live = timeline.last()?.revision?.number
    if revision?.number != live { timeline.push(Entry { edition, revision }) }
  }
}

// Records where a restore came from, and that it's the last one to have changed its items.
fn record_restore<T: Owned>(
  edit restores: Restores,
  edit last_restores: Map<Text, Size>,
  edition: Size,
  source: Size,
  changes: Changes<T>,
) {
  claim every other: Size {
    restores.get(other) == if other == edition { some(source) } else { (old restores).get(other) }
  }

  claim every id: Text {
    last_restores.get(id)
      == if changes.has(id) { some(edition) } else { (old last_restores).get(id) }
  }

  restores[edition] = source
  for id, _ in changes { last_restores[id] = edition }
}

fn revision_at<T: Owned>(timelines: Timelines<T>, edition: Size, id: Str) -> read Revision<T>? {
  from timelines

  timeline = try timelines.get(id)
  entries_so_far = entries_up_to(timeline, edition)
  if entries_so_far == 0 { return none }
  (try timeline[entries_so_far - 1].revision).value
}

fn entries_up_to<T: Owned>(timeline: [Entry<T>], edition: Size) -> Int {
  timeline.partition_point(entry => entry.edition <= edition)
}

// What would be live under an id, once the changes were made.
pub spec fn History.live_after(self, changes: Changes<T>, id: Str) -> Revision<T>? {
  change = changes.get(id) else return @live(id)
  (try change).value
}

// Whether the item's timeline has gained an entry if the edition really changes it, and is
// otherwise as it was.
spec fn is_updated<T: Owned>(
  before: Timelines<T>,
  after: Timelines<T>,
  id: Text,
  edition: Size,
  changes: Changes<T>,
) -> Bool {
  was = before.get(id) else []
  if changes.get(id) is some(revision) and revision?.number != was.last()?.revision?.number {
    after.get(id) is some(now) and identical(now, was + [Entry { edition, revision }])
  } else {
    identical(after.get(id), before.get(id))
  }
}

// Whether each change that has its item's live number is that very revision.
pub spec fn History.agrees_with(self, changes: Changes<T>) -> Bool {
  every id, change in changes {
    if change is some(frozen) and @live(id) is some(live) and frozen.number == live.number {
      identical(frozen.value, live)
    }
  }
}

// Whether every required reference would be to a live item, once the changes were made.
pub spec fn History.stays_whole_after(self, changes: Changes<T>) -> Bool {
  every id: Text {
    if @live_after(changes, id) is some(revision) {
      every target in revision.required { @live_after(changes, target) is not none }
    }
  }
}

// Whether a restore from that edition may make these changes, or with none, an ordinary edition.
pub spec fn History.may_make(self, changes: Changes<T>, restored_from: Size?) -> Bool {
  if restored_from is some(source) {
    @goes_back_to(source, changes)
  } else {
    @moves_forward_by(changes)
  }
}

// Whether there are changes, and each really changes its item, to what an edition had.
pub spec fn History.goes_back_to(self, source: Size, changes: Changes<T>) -> Bool {
  source <= @latest and not changes.is_empty() and every id, change in changes {
    change?.number == @at(source, id)?.number and @differs_from(source, id)
  }
}

// Whether the changes only withdraw live items, and take none back to an older revision.
pub spec fn History.moves_forward_by(self, changes: Changes<T>) -> Bool {
  every id, change in changes {
    if @live(id) is some(was) {
      change is not some(now) or was.number <= now.number
    } else {
      change is not none
    }
  }
}

// Whether the item was in this edition, or in any later one.
pub spec fn History.has_had_since(self, edition: Size, id: Str) -> Bool {
  any later in edition..=@latest { @at(later, id) is not none }
}

// Whether an edition is a restore that changed the item.
pub spec fn History.is_restored_by(self, edition: Size, id: Str) -> Bool {
  @restores.has(edition) and is_changed_in(@timelines, edition, id)
}

spec fn changes_something<T: Owned>(timelines: Timelines<T>, edition: Size) -> Bool {
  any id: Text { is_changed_in(timelines, edition, id) }
}

spec fn is_changed_in<T: Owned>(timelines: Timelines<T>, edition: Size, id: Str) -> Bool {
  edition >= 1
    and revision_at(timelines, edition, id)?.number
      != revision_at(timelines, edition - 1, id)?.number
}

// Whether this history has all the editions of an earlier one, just as they were.
pub spec fn History.continues(self, earlier: History<T>) -> Bool {
  @latest >= earlier.latest and every edition in 0..=earlier.latest {
    @restores.get(edition) == earlier.restores.get(edition)
      and every id: Text { identical(@at(edition, id), earlier.at(edition, id)) }
  }
}

spec fn is_in_order<T: Owned>(timeline: [Entry<T>], latest: Int) -> Bool {
  (every entry in timeline { 1 <= entry.edition <= latest }) and every j in 0..timeline.size {
    every i in 0..j { timeline[i].edition < timeline[j].edition }
  }
}
