// Turns a history into a list of changes, and back. A list that's read may be damaged, so each of
// its editions is checked before it's added.

part of history

// Returns what each edition changed, starting with edition 1.
pub fn History.changes(self) -> List<Changes<T>> {
  claim @is_made_by(result)

  var editions = List.filled_by(@latest, _ => Changes<T>())
  for id, timeline in @timelines {
    invariant editions.size == @latest
    invariant every item: Text {
      if @timelines.has(item) and not _rest.has(item) {
        lists(editions, item, @timelines[item])
      } else {
        every changes in editions { not changes.has(item) }
      }
    }

    spec before = editions
    for done, entry in timeline {
      invariant editions.size == @latest and lists(editions, id, timeline[..done])
      invariant every at in 0..@latest {
        every other: Text {
          other == id or identical(editions[at].get(other), before[at].get(other))
        }
      }

      editions[entry.edition - 1][id] = entry.revision
    }
  }

  prove every at in 0..@latest {
    every id: Text { @takes_step(at, id, editions[at].get(id)) }
  } by {
    entries_are_steps(self, editions, at, id)
  }

  editions
}

// Rebuilds a history, or returns none if an edition would be empty, have a broken reference, take
// an item back to an older revision, or withdraw one that isn't live.
pub fn History.replay(editions: [Changes<T>]) -> History<T>? {
  claim if result is some(history) {
    history.latest == editions.size and history.comes_from(editions)
  }

  // The changes of any real history are accepted, and make the same editions again.
  claim every original: History<T> {
    if original.is_made_by(editions) { result is some(history) and history.is_copy_of(original) }
  }

  // This has just the live revisions' required links, so checking a withdrawal only looks at links
  // that go with it.
  var links = LinkSet.new()
  var history = History<T>.new()
  for done, changes in editions {
    invariant history.has_live_links(links)
    invariant history.latest == done and history.comes_from(editions)
    invariant every original: History<T> {
      if original.is_made_by(editions) { original.continues(history) }
    }

    if changes.is_empty() or not history.allows(changes, links) { return none }
    history.update_links(edit links, changes)
    history.add_edition(changes)
  }

  history
}

fn History.allows(self, changes: Changes<T>, links: LinkSet) -> Bool {
  claim if @has_live_links(links) {
    result == (@stays_whole_after(changes) and @moves_forward_by(changes))
  }

  changes.all((id, change) => {
    if change is some(revision) {
      (@live(id) is not some(was) or was.number <= revision.number)
        and revision.required.all(target => @has_after(changes, target))
    } else {
      @live(id) is not none and links.all_sources(id, source => changes.has(source))
    }
  })
}

fn History.has_after(self, changes: Changes<T>, id: Str) -> Bool {
  if changes.get(id) is some(change) { change is not none } else { @live(id) is not none }
}

// Swaps the links of each revision that the changes replace or withdraw for those of its successor.
fn History.update_links(self, edit links: LinkSet, changes: Changes<T>) {
  proved require @has_live_links(links)
  claim every source: Text {
    every target: Text {
      links.has(source, target) == @requires_after(changes, source, target)
    }
  }

  for id, change in changes {
    invariant every source: Text {
      every target: Text {
        links.has(source, target)
          == if _rest.has(source) {
            @required_by(source).has(target)
          } else {
            @requires_after(changes, source, target)
          }
      }
    }

    links.remove(id, @required_by(id))
    if change is some(revision) { links.add(id, revision.required) }
  }
}

spec fn History.requires_after(self, changes: Changes<T>, source: Text, target: Text) -> Bool {
  @live_after(changes, source) is some(revision) and revision.required.has(target)
}

// Whether these are just the required links of the live revisions.
spec fn History.has_live_links(self, links: LinkSet) -> Bool {
  every source: Text {
    every target: Text {
      links.has(source, target) == @required_by(source).has(target)
    }
  }
}

// Whether every revision in every edition is one that the changes publish.
pub spec fn History.comes_from(self, editions: [Changes<T>]) -> Bool {
  every edition in 0..=@latest {
    every id: Text {
      if @at(edition, id) is some(revision) {
        any changes in editions {
          changes.get(id) is some(some(frozen)) and identical(frozen.value, revision)
        }
      }
    }
  }
}

// Whether each edition differs from the one before it by just these changes.
pub spec fn History.is_made_by(self, editions: [Changes<T>]) -> Bool {
  editions.size == @latest and every at in 0..@latest {
    not editions[at].is_empty() and every id: Text { @takes_step(at, id, editions[at].get(id)) }
  }
}

// Whether the edition after this one makes that change to the item, or leaves it alone if it's
// none.
spec fn History.takes_step(self, edition: Size, id: Str, change: Frozen<Revision<T>>??) -> Bool {
  edition < @latest and match change {
    some(some(frozen)) => identical(@at(edition + 1, id), some(frozen.value))
    some(none) => @at(edition, id) is not none and @at(edition + 1, id) is none
    none => identical(@at(edition + 1, id), @at(edition, id))
  }
}

pub spec fn History.is_copy_of(self, original: History<T>) -> Bool {
  @latest == original.latest and @continues(original)
}

// Whether the editions' changes to an item are just the entries of this timeline.
spec fn lists<T: Owned>(editions: [Changes<T>], id: Text, timeline: [Entry<T>]) -> Bool {
  (every entry in timeline {
    1 <= entry.edition <= editions.size
      and identical(editions[entry.edition - 1].get(id), some(entry.revision))
  })
    and every at, changes in editions {
      if changes.has(id) {
        any entry in timeline { entry.edition == at + 1 }
      }
    }
}

proof fn entries_are_steps<T: Owned>(
  history: History<T>,
  editions: [Changes<T>],
  at: Size,
  id: Text,
) {
  require editions.size == history.latest and at < history.latest
  require if history.timelines.get(id) is some(timeline) {
    lists(editions, id, timeline)
  } else {
    not editions[at].has(id)
  }

  claim history.takes_step(at, id, editions[at].get(id))
}
