// Turns a history into a list of changes, and back. A list that's read may be damaged, so each of
// its editions is checked before it's added.

part of history

// Returns what each edition changed, starting with edition 1.
pub fn History.changes(self) -> List<Changes<T>> {
  claim @is_made_by(result)
  claim every at, changes in result {
    every id, change in changes { change?.number != @at(at, id)?.number }
  }

  var editions = List.filled_by(@latest, _ => Changes<T>())
  for id, timeline in @timelines {
    invariant every item: Text {
      if @timelines.has(item) and not _rest.has(item) {
        lists(editions, item, @timelines[item])
      } else {
        every changes in editions { not changes.has(item) }
      }
    }

    spec before = editions
    for done, entry in timeline {
      invariant editions.size == @latest and lists(editions, id, timeline[..done])
      invariant every at in 0..@latest {
        every other: Text {
          other == id or identical(editions[at].get(other), before[at].get(other))
        }
      }

      editions[entry.edition - 1][id] = entry.revision
    }
  }

  prove every at in 0..@latest {
    every id: Text { @takes_step(at, id, editions[at].get(id)) }
  } by {
    entries_are_steps(self, editions, at, id)
  }

  editions
}

// Rebuilds a history, or returns none if an edition would have a broken reference, or make changes
// that its kind of edition may not.
pub fn History.replay(
  editions: [Changes<T>],
  restores: Restores,
  index: RevisionIndex<T>,
) -> History<T>? {
  proved require every changes in editions { are_changes_indexed(SpecMap.of(index), changes) }
  claim if result is some(history) {
    history.is_made_by(editions) and history.is_indexed_in(index)
  }

  // The changes of any real history are accepted, and make the same editions again.
  claim every original: History<T> {
    if original.is_made_by(editions) and original.has_restores(restores) {
      result is some(history) and history.is_copy_of(original)
    }
  }

  if not restores.all((edition, _) => 1 <= edition <= editions.size) { return none }
  var history = History<T>.new(), requirements = Requirements.of(index)
  for done, changes in editions {
    invariant requirements.are_those_of(index) and history.meets(requirements)
    invariant history.is_made_by(editions[..done]) and history.is_indexed_in(index)
    invariant every original: History<T> {
      if original.is_made_by(editions) and original.has_restores(restores) {
        original.continues(history)
      }
    }

    restored_from = restores.get(done + 1)
    prove every original: History<T> {
      if original.is_made_by(editions) and original.has_restores(restores) {
        history.may_make(changes, restored_from) and history.stays_whole_after(changes)
      }
    } by {
      real_edition_is_allowed(original, history, changes)
    }

    if not history.can_make(changes, restored_from) { return none }
    if not history.stays_whole(changes, index, edit requirements) { return none }
    history.add_edition(changes, restored_from)
  }

  history
}

// Returns whether an ordinary edition takes no item back and only withdraws live ones, or whether a
// restore has items, and changes each to what the earlier edition had.
fn History.can_make(self, changes: Changes<T>, restored_from: Size?) -> Bool {
  claim result == @may_make(changes, restored_from)

  if restored_from is some(source) {
    return source <= @latest and not changes.is_empty() and changes.all((id, change) => {
      change?.number == @at(source, id)?.number and @differs_from(source, id)
    })
  }

  changes.all((id, change) => {
    was = @live(id) else return change is not none
    change is not some(revision) or was.number <= revision.number
  })
}

// Returns whether the changes break no required reference. If so, the requirements have moved on to
// their edition.
fn History.stays_whole(
  self,
  changes: Changes<T>,
  index: RevisionIndex<T>,
  edit requirements: Requirements,
) -> Bool {
  proved require @is_indexed_in(index) and are_changes_indexed(SpecMap.of(index), changes)
  proved require requirements.are_those_of(index) and @meets(requirements)
  claim result == @stays_whole_after(changes)
  claim requirements.are_those_of(index)
  claim if result { @meets_after(changes, requirements) }

  if not @spares_required_items(changes, index, requirements) { return false }
  requirements.follow(changes)
  for item, change in changes {
    invariant requirements.are_those_of(index)
    invariant every id: Text {
      requirements.is_live(id) == (@live_after(changes, id) is not none)
    }

    invariant every id: Text {
      if not _rest.has(id) and @live_after(changes, id) is some(live) {
        every target in live.required { requirements.met_by(target).has(live.number) }
      }
    }

    revision = change else continue
    requirements.check(revision.number)
    prove identical(@live_after(changes, item), some(revision.value))
    prove if requirements.open_for(revision.number).first() is some(target) {
      revision.required.has(target) and @live_after(changes, target) is none
    }

    if not requirements.open_for(revision.number).is_empty() { return false }
  }

  true
}

// Returns whether the changes only withdraw items that no revision which would then be live is
// known to require.
fn History.spares_required_items(
  self,
  changes: Changes<T>,
  index: RevisionIndex<T>,
  requirements: Requirements,
) -> Bool {
  proved require @is_indexed_in(index) and are_changes_indexed(SpecMap.of(index), changes)
  proved require requirements.are_those_of(index)
  claim if @stays_whole_after(changes) { result }
  claim if result {
    every id: Text {
      if @live_after(changes, id) is some(revision) {
        every target, change in changes {
          change is not none or not requirements.met_by(target).has(revision.number)
        }
      }
    }
  }

  changes.all((id, change) => {
    change is not none
      or requirements.met_by(id).all(number => @number_after(changes, index[number].item) != number)
  })
}

fn History.number_after(self, changes: Changes<T>, id: Str) -> Int? {
  if changes.get(id) is some(change) { change?.number } else { @live(id)?.number }
}

// Whether the requirements are at the latest edition, with every live revision's references met.
spec fn History.meets(self, requirements: Requirements) -> Bool {
  requirements.are_at(self, @latest) and every id: Text {
    if @live(id) is some(revision) {
      every target in revision.required { requirements.met_by(target).has(revision.number) }
    }
  }
}

// The same, once the changes were made.
spec fn History.meets_after(self, changes: Changes<T>, requirements: Requirements) -> Bool {
  (every id: Text {
    requirements.is_live(id) == (@live_after(changes, id) is not none)
  })
    and every id: Text {
      if @live_after(changes, id) is some(revision) {
        every target in revision.required { requirements.met_by(target).has(revision.number) }
      }
    }
}

// Whether every revision in every edition is just what its number stands for.
pub spec fn History.is_indexed_in(self, index: RevisionIndex<T>) -> Bool {
  every edition in 0..=@latest {
    every id: Text {
      if @at(edition, id) is some(revision) { is_indexed(SpecMap.of(index), id, revision) }
    }
  }
}

pub spec fn History.has_restores(self, restores: Restores) -> Bool {
  every edition: Size { @restores.get(edition) == restores.get(edition) }
}

// Whether each edition differs from the one before it by just these changes.
pub spec fn History.is_made_by(self, editions: [Changes<T>]) -> Bool {
  editions.size == @latest and every at in 0..@latest {
    every id: Text { @takes_step(at, id, editions[at].get(id)) }
  }
}

// Whether the edition after this one makes that change to the item, or leaves it alone if it's
// none. A restore has no change that leaves its item as it was.
spec fn History.takes_step(self, edition: Size, id: Str, change: Frozen<Revision<T>>??) -> Bool {
  edition < @latest and match change {
    some(some(frozen)) => identical(@at(edition + 1, id), some(frozen.value))
      and not (@restores.has(edition + 1) and @at(edition, id)?.number == frozen.number)
    some(none) => @at(edition, id) is not none and @at(edition + 1, id) is none
    none => identical(@at(edition + 1, id), @at(edition, id))
  }
}

pub spec fn History.is_copy_of(self, original: History<T>) -> Bool {
  @latest == original.latest and @continues(original)
}

// Whether the editions' changes to an item are just the entries of this timeline.
spec fn lists<T: Owned>(editions: [Changes<T>], id: Text, timeline: [Entry<T>]) -> Bool {
  (every entry in timeline {
    1 <= entry.edition <= editions.size
      and identical(editions[entry.edition - 1].get(id), some(entry.revision))
  })
    and every at, changes in editions {
      if changes.has(id) {
        any entry in timeline { entry.edition == at + 1 }
      }
    }
}

proof fn entries_are_steps<T: Owned>(
  history: History<T>,
  editions: [Changes<T>],
  at: Size,
  id: Text,
) {
  require editions.size == history.latest and at < history.latest
  require if history.timelines.get(id) is some(timeline) {
    lists(editions, id, timeline)
  } else {
    not editions[at].has(id)
  }

  claim history.takes_step(at, id, editions[at].get(id))
}

// The next edition of a real history passes the checks that a replay makes.
proof fn real_edition_is_allowed<T: Owned>(
  original: History<T>,
  so_far: History<T>,
  changes: Changes<T>,
) {
  require original.continues(so_far) and so_far.latest < original.latest
  require every id: Text { original.takes_step(so_far.latest, id, changes.get(id)) }
  claim so_far.may_make(changes, original.restores.get(so_far.latest + 1))
  claim so_far.stays_whole_after(changes)

  prove every id: Text {
    identical(so_far.live_after(changes, id), original.at(so_far.latest + 1, id))
  }
}
