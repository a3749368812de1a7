// A revision's number stands for one save of one item. So a file holds each revision once, and its
// drafts, releases and editions have just the numbers. This turns revisions into numbers, and back.

import ./history { Changes }
import ./revision { Revision, Revisions }

pub data Save<T: Owned> { item: Text, revision: Frozen<Revision<T>> }

// What each revision number stands for.
pub type Saves<T: Owned> = Map<Int, Save<T>>

// Adds the revisions to the saves, and returns their numbers.
pub fn store_revisions<T: Owned>(edit saves: Saves<T>, revisions: Revisions<T>) -> Map<Text, Int> {
  claim are_numbers_of(result, revisions)
  claim every _, revision in revisions { saves.has(revision.number) }
  claim only_gained(old saves, saves, save => save.is_in(revisions))

  var numbers = Map<Text, Int>()
  for item, revision in revisions {
    invariant numbers.size + _rest.size() == revisions.size
    invariant every at in 0..numbers.size {
      numbers.key_at(at) == revisions.key_at(at)
        and numbers.value_at(at) == revisions.value_at(at).number
    }

    numbers[item] = store(edit saves, item, revision)
  }

  numbers
}

pub fn store_changes<T: Owned>(edit saves: Saves<T>, changes: Changes<T>) -> Map<Text, Int?> {
  claim are_numbers_of_changes(result, changes)
  claim every _, change in changes { change is not some(revision) or saves.has(revision.number) }
  claim only_gained(old saves, saves, save => save.is_published_by(changes))

  var numbers = Map<Text, Int?>()
  for item, change in changes {
    invariant numbers.size + _rest.size() == changes.size
    invariant every at in 0..numbers.size {
      numbers.key_at(at) == changes.key_at(at)
        and numbers.value_at(at) == changes.value_at(at)?.number
    }

    invariant every done, stored in changes {
      _rest.has(done) or stored is not some(frozen) or saves.has(frozen.number)
    }

    numbers[item] = if change is some(revision) { store(edit saves, item, revision) } else { none }
  }

  numbers
}

fn store<T: Owned>(edit saves: Saves<T>, item: Str, revision: Frozen<Revision<T>>) -> Int {
  saves[revision.number] = Save { item, revision }
  revision.number
}

// Returns none if two of the saves have one number.
pub fn by_number<T: Owned>(list: [Save<T>]) -> Saves<T>? {
  claim if result is some(saves) { is_by_number(saves) }
  claim every real: SpecMap<Int, Save<T>> {
    if is_list_of(list, real) {
      result is some(saves) and every number: Int { identical(saves.get(number), real.get(number)) }
    }
  }

  var saves = Saves<T>()
  for done, save in list {
    invariant every at in 0..done {
      identical(saves.get(list[at].revision.number), some(list[at]))
    }

    invariant every number, _ in saves {
      any at in 0..done { list[at].revision.number == number }
    }

    if saves.put(save.revision.number, save) is not none { return none }
  }

  saves
}

// Returns the revisions that the numbers stand for, or none if any is missing or is another item's.
pub fn look_up_revisions<T: Owned>(saves: Saves<T>, numbers: Map<Text, Int>) -> Revisions<T>? {
  proved require is_by_number(saves)
  claim if result is some(revisions) {
    are_numbers_of(numbers, revisions) and are_saved(SpecMap.of(saves), revisions)
  }

  claim every real: Revisions<T> {
    if are_numbers_of(numbers, real) and are_saved(SpecMap.of(saves), real) { result is not none }
  }

  var revisions = Revisions<T>()
  for item, number in numbers {
    invariant revisions.size + _rest.size() == numbers.size
      and are_saved(SpecMap.of(saves), revisions)
    invariant every at in 0..revisions.size {
      numbers.key_at(at) == revisions.key_at(at)
        and numbers.value_at(at) == revisions.value_at(at).number
    }

    revisions[item] = try look_up(saves, item, number)
  }

  revisions
}

pub fn look_up_changes<T: Owned>(saves: Saves<T>, numbers: Map<Text, Int?>) -> Changes<T>? {
  proved require is_by_number(saves)
  claim if result is some(changes) {
    are_numbers_of_changes(numbers, changes) and are_changes_saved(SpecMap.of(saves), changes)
  }

  claim every real: Changes<T> {
    if are_numbers_of_changes(numbers, real) and are_changes_saved(SpecMap.of(saves), real) {
      result is not none
    }
  }

  var changes = Changes<T>()
  for item, change in numbers {
    invariant changes.size + _rest.size() == numbers.size
      and are_changes_saved(SpecMap.of(saves), changes)
    invariant every at in 0..changes.size {
      numbers.key_at(at) == changes.key_at(at)
        and numbers.value_at(at) == changes.value_at(at)?.number
    }

    changes[item] = if change is some(number) { try look_up(saves, item, number) } else { none }
  }

  changes
}

fn look_up<T: Owned>(saves: Saves<T>, item: Str, number: Int) -> Frozen<Revision<T>>? {
  save = try saves.get(number)
  if save.item == item { save.revision } else { none }
}

// Whether the revision is just what its number stands for.
pub spec fn is_saved<T: Owned>(
  saves: SpecMap<Int, Save<T>>,
  item: Text,
  revision: Revision<T>,
) -> Bool {
  saves.get(revision.number) is some(save)
    and save.item == item
    and identical(save.revision.value, revision)
}

pub spec fn are_saved<T: Owned>(saves: SpecMap<Int, Save<T>>, revisions: Revisions<T>) -> Bool {
  every item, frozen in revisions { is_saved(saves, item, frozen.value) }
}

pub spec fn are_changes_saved<T: Owned>(saves: SpecMap<Int, Save<T>>, changes: Changes<T>) -> Bool {
  every item, change in changes {
    change is not some(frozen) or is_saved(saves, item, frozen.value)
  }
}

// Whether every number in `saves` stands for the same in `more`.
pub spec fn is_part_of<T: Owned>(
  saves: SpecMap<Int, Save<T>>,
  more: SpecMap<Int, Save<T>>,
) -> Bool {
  every number: Int {
    not saves.has(number) or identical(more.get(number), saves.get(number))
  }
}

// Whether the list has just these saves, each once.
pub spec fn is_list_of<T: Owned>(list: [Save<T>], saves: SpecMap<Int, Save<T>>) -> Bool {
  (every save in list { identical(saves.get(save.revision.number), some(save)) })
    and (every number: Int {
      if saves.has(number) {
        any save in list { save.revision.number == number }
      }
    })
    and every j in 0..list.size {
      every i in 0..j { list[i].revision.number != list[j].revision.number }
    }
}

// Whether these are the revisions' numbers, under the same ids and in the same order.
pub spec fn are_numbers_of<T: Owned>(numbers: Map<Text, Int>, revisions: Revisions<T>) -> Bool {
  numbers.size == revisions.size and every at in 0..numbers.size {
    numbers.key_at(at) == revisions.key_at(at)
      and numbers.value_at(at) == revisions.value_at(at).number
  }
}

pub spec fn are_numbers_of_changes<T: Owned>(
  numbers: Map<Text, Int?>,
  changes: Changes<T>,
) -> Bool {
  numbers.size == changes.size and every at in 0..numbers.size {
    numbers.key_at(at) == changes.key_at(at)
      and numbers.value_at(at) == changes.value_at(at)?.number
  }
}

pub spec fn is_by_number<T: Owned>(saves: Saves<T>) -> Bool {
  every number, save in saves { save.revision.number == number }
}

// Whether no number was lost, and each new save is under its own number and passes a test.
pub spec fn only_gained<T: Owned>(
  before: Saves<T>,
  after: Saves<T>,
  passes: fn(Save<T>) -> Bool,
) -> Bool {
  (every number, _ in before { after.has(number) }) and every number, save in after {
    identical(before.get(number), some(save)) or (save.revision.number == number and passes(save))
  }
}

pub spec fn Save.is_in(self, revisions: Revisions<T>) -> Bool {
  identical(revisions.get(@item), some(@revision))
}

pub spec fn Save.is_published_by(self, changes: Changes<T>) -> Bool {
  changes.get(@item) is some(change) and identical(change, some(@revision))
}
