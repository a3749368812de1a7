// A revision's number stands for one save of one item, and publish goes by numbers alone. But a
// catalog is written with a copy of a revision for each draft, release and edition that has it, and
// a damaged file's copies may differ. This checks that they don't, and makes them one value again.

import ./history { Changes }
import ./revision { Revision, Revisions }

pub data Save<T: Owned> { item: Text, revision: Frozen<Revision<T>> }

// What each revision number stands for.
pub type Saves<T: Owned> = Map<Int, Save<T>>

// Whether the revision is just what its number stands for.
pub spec fn is_saved<T: Owned>(
  saves: SpecMap<Int, Save<T>>,
  item: Text,
  revision: Revision<T>,
) -> Bool {
  saves.get(revision.number) is some(save)
    and save.item == item
    and identical(save.revision.value, revision)
}

pub spec fn are_saved<T: Owned>(saves: SpecMap<Int, Save<T>>, revisions: Revisions<T>) -> Bool {
  every item, frozen in revisions { is_saved(saves, item, frozen.value) }
}

pub spec fn are_changes_saved<T: Owned>(saves: SpecMap<Int, Save<T>>, changes: Changes<T>) -> Bool {
  every item, change in changes {
    change is not some(frozen) or is_saved(saves, item, frozen.value)
  }
}

// Whether every number in `saves` stands for the same in `more`.
pub spec fn is_part_of<T: Owned>(
  saves: SpecMap<Int, Save<T>>,
  more: SpecMap<Int, Save<T>>,
) -> Bool {
  every number: Int {
    not saves.has(number) or identical(more.get(number), saves.get(number))
  }
}

// Each of these replaces a revision with the first copy of it that was read, and returns false if
// the two differ. Their claims about `real` say that an undamaged catalog passes, and is unchanged.

pub fn share_revisions<T: Equal + Owned>(
  edit saves: Saves<T>,
  edit revisions: Revisions<T>,
) -> Bool {
  claim is_part_of(SpecMap.of(old saves), SpecMap.of(saves))
  claim if result { are_saved(SpecMap.of(saves), revisions) }
  claim every real: SpecMap<Int, Save<T>> {
    if is_part_of(SpecMap.of(old saves), real) and are_saved(real, old revisions) {
      result and identical(revisions, old revisions) and is_part_of(SpecMap.of(saves), real)
    }
  }

  for item, edit frozen in revisions {
    invariant every real: SpecMap<Int, Save<T>> {
      if is_part_of(SpecMap.of(old saves), real) and are_saved(real, old revisions) {
        identical(revisions, old revisions) and is_part_of(SpecMap.of(saves), real)
      }
    }

    invariant is_part_of(SpecMap.of(old saves), SpecMap.of(saves))
    invariant every done, shared in revisions {
      _rest.has(done) or is_saved(SpecMap.of(saves), done, shared.value)
    }

    if not share(edit saves, item, edit frozen) { return false }
  }

  true
}

pub fn share_changes<T: Equal + Owned>(edit saves: Saves<T>, edit changes: Changes<T>) -> Bool {
  claim is_part_of(SpecMap.of(old saves), SpecMap.of(saves))
  claim if result { are_changes_saved(SpecMap.of(saves), changes) }
  claim every real: SpecMap<Int, Save<T>> {
    if is_part_of(SpecMap.of(old saves), real) and are_changes_saved(real, old changes) {
      result and identical(changes, old changes) and is_part_of(SpecMap.of(saves), real)
    }
  }

  for item, edit change in changes {
    invariant every real: SpecMap<Int, Save<T>> {
      if is_part_of(SpecMap.of(old saves), real) and are_changes_saved(real, old changes) {
        identical(changes, old changes) and is_part_of(SpecMap.of(saves), real)
      }
    }

    invariant is_part_of(SpecMap.of(old saves), SpecMap.of(saves))
    invariant every done, shared in changes {
      _rest.has(done)
        or shared is not some(frozen)
        or is_saved(SpecMap.of(saves), done, frozen.value)
    }

    if edit change is some(frozen) and not share(edit saves, item, edit frozen) { return false }
  }

  true
}

fn share<T: Equal + Owned>(
  edit saves: Saves<T>,
  item: Str,
  edit frozen: Frozen<Revision<T>>,
) -> Bool {
  claim is_part_of(SpecMap.of(old saves), SpecMap.of(saves))
  claim if result { is_saved(SpecMap.of(saves), item, frozen.value) }
  claim every real: SpecMap<Int, Save<T>> {
    if is_part_of(SpecMap.of(old saves), real) and is_saved(real, item, (old frozen).value) {
      result and identical(frozen, old frozen) and is_part_of(SpecMap.of(saves), real)
    }
  }

  first = saves.get_or_insert_by(frozen.number, () => Save { item, revision: frozen })
  if first.item != item or not is_copy(first.revision.value, frozen.value) { return false }
  frozen = copy first.revision
  true
}

// Content that holds a NaN isn't equal even to itself, so that mustn't count as a difference.
fn is_copy<T: Equal + Owned>(a: Revision<T>, b: Revision<T>) -> Bool {
  a.number == b.number
    and a.required == b.required
    and a.optional == b.optional
    and (a.content == b.content or (a.content != a.content and b.content != b.content))
}
