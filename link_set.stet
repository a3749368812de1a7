// A set of links that can be added and removed one source at a time, and looked up by their target.

pub type LinkSet { sources: Map<Text, Set<Text>> }

pub fn LinkSet.new() -> LinkSet { LinkSet { sources: Map() } }

pub spec fn LinkSet.has(self, source: Text, target: Text) -> Bool {
  @sources.get(target) is some(sources) and sources.has(source)
}

// Adds a link from the item to each of the targets.
pub fn LinkSet.add(edit self, id: Str, targets: [Text]) {
  claim every source: Text {
    every target: Text {
      @has(source, target)
        == ((old self).has(source, target) or (source == id and targets.has(target)))
    }
  }

  for at, linked in targets {
    invariant every source: Text {
      every target: Text {
        @has(source, target)
          == ((old self).has(source, target) or (source == id and targets[..at].has(target)))
      }
    }

    @sources.get_or_insert(linked, Set()).add(id)
  }
}

// Removes the item's link to each of the targets.
pub fn LinkSet.remove(edit self, id: Str, targets: [Text]) {
  claim every source: Text {
    every target: Text {
      @has(source, target)
        == ((old self).has(source, target) and not (source == id and targets.has(target)))
    }
  }

  for at, linked in targets {
    invariant every source: Text {
      every target: Text {
        @has(source, target)
          == ((old self).has(source, target) and not (source == id and targets[..at].has(target)))
      }
    }

    if edit @sources.get(linked) is some(sources) { sources.swap_remove(id) }
  }
}

// Returns whether every item that links to the target passes a test.
pub fn LinkSet.all_sources(self, target: Str, passes: pure fn(Str) -> Bool) -> Bool {
  claim result == every source: Text {
    if @has(source, target) { passes(source) }
  }

  @sources.get(target) is not some(sources) or sources.all(source => passes(source))
}
