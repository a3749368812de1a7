// Turns a history into a list of changes, and back. A list that's read may be damaged, so each of
// its editions is checked before it's added.

part of history

// Returns what each edition changed, starting with edition 1.
pub fn History.changes(self) -> List<Changes<T>> {
  var editions = List.filled_by(@latest, _ => Changes<T>())
  for id, timeline in @timelines {
    for entry in timeline { editions[entry.edition - 1][id] = entry.revision }
  }

  editions
}

// Rebuilds a history, or returns none if an edition would be empty, have a broken reference, take
// an item back to an older revision, or withdraw one that isn't live.
pub fn History.replay(editions: [Changes<T>]) -> History<T>? {
  claim if result is some(history) {
    history.latest == editions.size and history.comes_from(editions)
  }

  // This has every live revision's links and some older ones, so that checking a withdrawal doesn't
  // take a look at every item.
  var requirers = Backlinks.new()
  var history = History<T>.new()
  for done, changes in editions {
    invariant history.is_covered_by(requirers)
    invariant history.latest == done and history.comes_from(editions)

    if changes.is_empty() or not history.allows(changes, requirers) { return none }
    history.add_edition(changes)
    add_links(edit requirers, changes)
  }

  history
}

fn History.allows(self, changes: Changes<T>, requirers: Backlinks) -> Bool {
  claim if @is_covered_by(requirers) {
    result == (@stays_whole_after(changes) and @moves_forward_by(changes))
  }

  changes.all((id, change) => {
    if change is some(revision) {
      (@live(id) is not some(was) or was.number <= revision.number)
        and revision.required.all(target => @has_after(changes, target))
    } else {
      @live(id) is not none
        and requirers.to(id).all(source => changes.has(source) or not @required_by(source).has(id))
    }
  })
}

fn History.has_after(self, changes: Changes<T>, id: Str) -> Bool {
  if changes.get(id) is some(change) { change is not none } else { @live(id) is not none }
}

fn add_links<T: Owned>(edit requirers: Backlinks, changes: Changes<T>) {
  claim every source: Text {
    every target: Text {
      if (old requirers).to(target).has(source) or requires(changes, source, target) {
        requirers.to(target).has(source)
      }
    }
  }

  for id, change in changes {
    invariant every source: Text {
      every target: Text {
        if (old requirers).to(target).has(source)
            or (not _rest.has(source) and requires(changes, source, target)) {
          requirers.to(target).has(source)
        }
      }
    }

    if change is some(revision) { requirers.add(id, revision.required) }
  }
}

spec fn requires<T: Owned>(changes: Changes<T>, source: Text, target: Text) -> Bool {
  changes.get(source) is some(some(revision)) and revision.required.has(target)
}

spec fn History.is_covered_by(self, requirers: Backlinks) -> Bool {
  every source: Text {
    every target in @required_by(source) { requirers.to(target).has(source) }
  }
}

// Whether every revision in every edition is one that the changes publish.
pub spec fn History.comes_from(self, editions: [Changes<T>]) -> Bool {
  every edition in 0..=@latest {
    every id: Text {
      if @at(edition, id) is some(revision) {
        any changes in editions {
          changes.get(id) is some(some(frozen)) and identical(frozen.value, revision)
        }
      }
    }
  }
}
