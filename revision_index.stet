// A revision's number stands for one save of one item. So a file holds each revision once, and its
// drafts, releases and editions have just the numbers. This turns revisions into numbers, and back.

import ./history { Changes }
import ./revision { Revision, Revisions }

// A revision, with the item that it belongs to.
pub data SavedRevision<T: Owned> { item: Text, revision: Frozen<Revision<T>> }

// What each revision number stands for.
pub type RevisionIndex<T: Owned> = Map<Int, SavedRevision<T>>

// Adds the revisions to the index, and returns their numbers.
pub fn store_revisions<T: Owned>(
  edit index: RevisionIndex<T>,
  revisions: Revisions<T>,
) -> Map<Text, Int> {
  claim are_numbers_of(result, revisions)
  claim every _, revision in revisions { index.has(revision.number) }
  claim only_gained(old index, index, entry => entry.is_in(revisions))

  var numbers = Map<Text, Int>()
  for item, revision in revisions {
    invariant numbers.size + _rest.size() == revisions.size
    invariant every at in 0..numbers.size {
      numbers.key_at(at) == revisions.key_at(at)
        and numbers.value_at(at) == revisions.value_at(at).number
    }

    numbers[item] = store(edit index, item, revision)
  }

  numbers
}

pub fn store_changes<T: Owned>(
  edit index: RevisionIndex<T>,
  changes: Changes<T>,
) -> Map<Text, Int?> {
  claim are_numbers_of_changes(result, changes)
  claim every _, change in changes { change is not some(revision) or index.has(revision.number) }
  claim only_gained(old index, index, entry => entry.is_published_by(changes))

  var numbers = Map<Text, Int?>()
  for item, change in changes {
    invariant numbers.size + _rest.size() == changes.size
    invariant every at in 0..numbers.size {
      numbers.key_at(at) == changes.key_at(at)
        and numbers.value_at(at) == changes.value_at(at)?.number
    }

    invariant every done, stored in changes {
      _rest.has(done) or stored is not some(frozen) or index.has(frozen.number)
    }

    numbers[item] = if change is some(revision) { store(edit index, item, revision) } else { none }
  }

  numbers
}

fn store<T: Owned>(edit index: RevisionIndex<T>, item: Str, revision: Frozen<Revision<T>>) -> Int {
  index[revision.number] = SavedRevision { item, revision }
  revision.number
}

// Returns none if two of the revisions have one number.
pub fn index_by_number<T: Owned>(list: [SavedRevision<T>]) -> RevisionIndex<T>? {
  claim if result is some(index) { is_by_number(index) }
  claim every real: SpecMap<Int, SavedRevision<T>> {
    if is_list_of(list, real) {
      result is some(index) and every number: Int { identical(index.get(number), real.get(number)) }
    }
  }

  var index = RevisionIndex<T>()
  for done, entry in list {
    invariant every at in 0..done {
      identical(index.get(list[at].revision.number), some(list[at]))
    }

    invariant every number, _ in index {
      any at in 0..done { list[at].revision.number == number }
    }

    if index.put(entry.revision.number, entry) is not none { return none }
  }

  index
}

// Returns the revisions that the numbers stand for, or none if any is missing or is another item's.
pub fn look_up_revisions<T: Owned>(
  index: RevisionIndex<T>,
  numbers: Map<Text, Int>,
) -> Revisions<T>? {
  proved require is_by_number(index)
  claim if result is some(revisions) {
    are_numbers_of(numbers, revisions) and are_indexed(SpecMap.of(index), revisions)
  }

  claim every real: Revisions<T> {
    if are_numbers_of(numbers, real) and are_indexed(SpecMap.of(index), real) { result is not none }
  }

  var revisions = Revisions<T>()
  for item, number in numbers {
    invariant revisions.size + _rest.size() == numbers.size
      and are_indexed(SpecMap.of(index), revisions)
    invariant every at in 0..revisions.size {
      numbers.key_at(at) == revisions.key_at(at)
        and numbers.value_at(at) == revisions.value_at(at).number
    }

    revisions[item] = try look_up(index, item, number)
  }

  revisions
}

pub fn look_up_changes<T: Owned>(index: RevisionIndex<T>, numbers: Map<Text, Int?>) -> Changes<T>? {
  proved require is_by_number(index)
  claim if result is some(changes) {
    are_numbers_of_changes(numbers, changes) and are_changes_indexed(SpecMap.of(index), changes)
  }

  claim every real: Changes<T> {
    if are_numbers_of_changes(numbers, real) and are_changes_indexed(SpecMap.of(index), real) {
      result is not none
    }
  }

  var changes = Changes<T>()
  for item, change in numbers {
    invariant changes.size + _rest.size() == numbers.size
      and are_changes_indexed(SpecMap.of(index), changes)
    invariant every at in 0..changes.size {
      numbers.key_at(at) == changes.key_at(at)
        and numbers.value_at(at) == changes.value_at(at)?.number
    }

    changes[item] = if change is some(number) { try look_up(index, item, number) } else { none }
  }

  changes
}

fn look_up<T: Owned>(index: RevisionIndex<T>, item: Str, number: Int) -> Frozen<Revision<T>>? {
  entry = try index.get(number)
  if entry.item == item { entry.revision } else { none }
}

// Whether the revision is just what its number stands for.
pub spec fn is_indexed<T: Owned>(
  index: SpecMap<Int, SavedRevision<T>>,
  item: Text,
  revision: Revision<T>,
) -> Bool {
  index.get(revision.number) is some(entry)
    and entry.item == item
    and identical(entry.revision.value, revision)
}

pub spec fn are_indexed<T: Owned>(
  index: SpecMap<Int, SavedRevision<T>>,
  revisions: Revisions<T>,
) -> Bool {
  every item, frozen in revisions { is_indexed(index, item, frozen.value) }
}

pub spec fn are_changes_indexed<T: Owned>(
  index: SpecMap<Int, SavedRevision<T>>,
  changes: Changes<T>,
) -> Bool {
  every item, change in changes {
    change is not some(frozen) or is_indexed(index, item, frozen.value)
  }
}

// Whether every number in `index` stands for the same in `more`.
pub spec fn is_part_of<T: Owned>(
  index: SpecMap<Int, SavedRevision<T>>,
  more: SpecMap<Int, SavedRevision<T>>,
) -> Bool {
  every number: Int {
    not index.has(number) or identical(more.get(number), index.get(number))
  }
}

// Whether the list has just the index's entries, each once.
pub spec fn is_list_of<T: Owned>(
  list: [SavedRevision<T>],
  index: SpecMap<Int, SavedRevision<T>>,
) -> Bool {
  (every entry in list { identical(index.get(entry.revision.number), some(entry)) })
    and (every number: Int {
      if index.has(number) {
        any entry in list { entry.revision.number == number }
      }
    })
    and every j in 0..list.size {
      every i in 0..j { list[i].revision.number != list[j].revision.number }
    }
}

// Whether these are the revisions' numbers, under the same ids and in the same order.
pub spec fn are_numbers_of<T: Owned>(numbers: Map<Text, Int>, revisions: Revisions<T>) -> Bool {
  numbers.size == revisions.size and every at in 0..numbers.size {
    numbers.key_at(at) == revisions.key_at(at)
      and numbers.value_at(at) == revisions.value_at(at).number
  }
}

pub spec fn are_numbers_of_changes<T: Owned>(
  numbers: Map<Text, Int?>,
  changes: Changes<T>,
) -> Bool {
  numbers.size == changes.size and every at in 0..numbers.size {
    numbers.key_at(at) == changes.key_at(at)
      and numbers.value_at(at) == changes.value_at(at)?.number
  }
}

pub spec fn is_by_number<T: Owned>(index: RevisionIndex<T>) -> Bool {
  every number, entry in index { entry.revision.number == number }
}

// Whether no number was lost, and each new entry is under its own number and passes a test.
pub spec fn only_gained<T: Owned>(
  before: RevisionIndex<T>,
  after: RevisionIndex<T>,
  passes: fn(SavedRevision<T>) -> Bool,
) -> Bool {
  (every number, _ in before { after.has(number) }) and every number, entry in after {
    identical(before.get(number), some(entry))
      or (entry.revision.number == number and passes(entry))
  }
}

pub spec fn SavedRevision.is_in(self, revisions: Revisions<T>) -> Bool {
  identical(revisions.get(@item), some(@revision))
}

pub spec fn SavedRevision.is_published_by(self, changes: Changes<T>) -> Bool {
  changes.get(@item) is some(change) and identical(change, some(@revision))
}
