// A revision's number stands for one save of one item. So a file holds each revision once, and its
// drafts, releases and editions have just the numbers. This turns revisions into numbers, and back.

import ./history { Changes }
import ./revision { Revision, Revisions }

pub data Save<T: Owned> { item: Text, revision: Frozen<Revision<T>> }

// What each revision number stands for.
pub type Saves<T: Owned> = Map<Int, Save<T>>

// Adds the revisions to the saves, and returns their numbers.
pub fn store_revisions<T: Owned>(edit saves: Saves<T>, revisions: Revisions<T>) -> Map<Text, Int> {
  var numbers = Map<Text, Int>()
  for item, revision in revisions { numbers[item] = store(edit saves, item, revision) }
  numbers
}

pub fn store_changes<T: Owned>(edit saves: Saves<T>, changes: Changes<T>) -> Map<Text, Int?> {
  var numbers = Map<Text, Int?>()
  for item, change in changes {
    numbers[item] = if change is some(revision) { store(edit saves, item, revision) } else { none }
  }

  numbers
}

fn store<T: Owned>(edit saves: Saves<T>, item: Str, revision: Frozen<Revision<T>>) -> Int {
  saves[revision.number] = Save { item, revision }
  revision.number
}

// Returns none if two of the saves have one number.
pub fn by_number<T: Owned>(list: [Save<T>]) -> Saves<T>? {
  var saves = Saves<T>()
  for save in list {
    if saves.put(save.revision.number, save) is not none { return none }
  }

  saves
}

// Returns the revisions that the numbers stand for, or none if any is missing or is another item's.
pub fn look_up_revisions<T: Owned>(saves: Saves<T>, numbers: Map<Text, Int>) -> Revisions<T>? {
  var revisions = Revisions<T>()
  for item, number in numbers { revisions[item] = try look_up(saves, item, number) }
  revisions
}

pub fn look_up_changes<T: Owned>(saves: Saves<T>, numbers: Map<Text, Int?>) -> Changes<T>? {
  var changes = Changes<T>()
  for item, change in numbers {
    changes[item] = if change is some(number) { try look_up(saves, item, number) } else { none }
  }

  changes
}

fn look_up<T: Owned>(saves: Saves<T>, item: Str, number: Int) -> Frozen<Revision<T>>? {
  save = try saves.get(number)
  if save.item == item { save.revision } else { none }
}

// Whether the revision is just what its number stands for.
pub spec fn is_saved<T: Owned>(
  saves: SpecMap<Int, Save<T>>,
  item: Text,
  revision: Revision<T>,
) -> Bool {
  saves.get(revision.number) is some(save)
    and save.item == item
    and identical(save.revision.value, revision)
}

pub spec fn are_saved<T: Owned>(saves: SpecMap<Int, Save<T>>, revisions: Revisions<T>) -> Bool {
  every item, frozen in revisions { is_saved(saves, item, frozen.value) }
}

pub spec fn are_changes_saved<T: Owned>(saves: SpecMap<Int, Save<T>>, changes: Changes<T>) -> Bool {
  every item, change in changes {
    change is not some(frozen) or is_saved(saves, item, frozen.value)
  }
}

// Whether every number in `saves` stands for the same in `more`.
pub spec fn is_part_of<T: Owned>(
  saves: SpecMap<Int, Save<T>>,
  more: SpecMap<Int, Save<T>>,
) -> Bool {
  every number: Int {
    not saves.has(number) or identical(more.get(number), saves.get(number))
  }
}

// Whether the list has just these saves, each once.
pub spec fn is_list_of<T: Owned>(list: [Save<T>], saves: SpecMap<Int, Save<T>>) -> Bool {
  (every save in list { identical(saves.get(save.revision.number), some(save)) })
    and (every number: Int {
      if saves.has(number) {
        any save in list { save.revision.number == number }
      }
    })
    and every j in 0..list.size {
      every i in 0..j { list[i].revision.number != list[j].revision.number }
    }
}

// Whether these are the revisions' numbers, under the same ids and in the same order.
pub spec fn are_numbers_of<T: Owned>(numbers: Map<Text, Int>, revisions: Revisions<T>) -> Bool {
  numbers.size == revisions.size and every at in 0..numbers.size {
    numbers.key_at(at) == revisions.key_at(at)
      and numbers.value_at(at) == revisions.value_at(at).number
  }
}

pub spec fn are_numbers_of_changes<T: Owned>(
  numbers: Map<Text, Int?>,
  changes: Changes<T>,
) -> Bool {
  numbers.size == changes.size and every at in 0..numbers.size {
    numbers.key_at(at) == changes.key_at(at)
      and numbers.value_at(at) == changes.value_at(at)?.number
  }
}
