// Follows links between items. A release follows them forward, and a withdrawal backward.

import ./revision { Link }

// Returns the starts, and then all that they lead to, nearest first. It only goes to the items for
// which should_visit is true. Links may form cycles.
pub fn reachable(
  starts: [Text],
  links_of: pure fn(Str) -> [Text],
  should_visit: pure fn(Str) -> Bool,
) -> List<Text> {
  claim has_no_repeats(result)
  claim every id in starts { result.has(id) }
  claim every id in result {
    every target in links_of(id) { result.has(target) or not should_visit(target) }
  }

  // An earlier item leads to each one, so a cycle can't justify itself.
  claim every at, id in result {
    starts.has(id) or (should_visit(id) and any i in 0..at { links_of(result[i]).has(id) })
  }

  var found = List<Text>(), seen = Set<Text>(), done: Size = 0
  for at, start in starts {
    invariant has_no_repeats(found) and every id: Text { seen.has(id) == found.has(id) }
    invariant every id in starts[..at] { seen.has(id) }

    if seen.add(start) { found.push(start) }
  }

  while done < found.size {
    // Each pass is for a different item on the list, and no list is longer than this.
    decreases (1 << 56) - done
    invariant has_no_repeats(found) and every id: Text { seen.has(id) == found.has(id) }
    invariant every i in 0..done {
      every target in links_of(found[i]) { seen.has(target) or not should_visit(target) }
    }

    invariant every at, id in found {
      starts.has(id) or (should_visit(id) and any i in 0..at { links_of(found[i]).has(id) })
    }

    source = copy found[done]
    spec found_before = found
    for passed, target in links_of(source) {
      invariant found_before.is_prefix_of(found)
      invariant has_no_repeats(found) and every id: Text { seen.has(id) == found.has(id) }
      invariant every id in links_of(source)[..passed] { seen.has(id) or not should_visit(id) }
      invariant every at in found_before.size..found.size {
        should_visit(found[at]) and links_of(source).has(found[at])
      }

      if should_visit(target) and seen.add(target) { found.push(target) }
    }

    done += 1
  }

  found
}

pub spec fn has_no_repeats<Item: Exact + Equal>(items: [Item]) -> Bool {
  every j in 0..items.size {
    every i in 0..j { items[i] != items[j] }
  }
}

// Returns each link from one of the sources to one of the targets, in the order of the sources.
pub fn links_to(
  targets: Set<Text>,
  sources: [Text],
  links_of: pure fn(Str) -> [Text],
) -> List<Link> {
  claim has_no_repeats(result)
  claim every link: Link {
    result.has(link)
      == (sources.has(link.source)
        and links_of(link.source).has(link.target)
        and targets.has(link.target))
  }

  var links = Set<Link>()
  for done, source in sources {
    invariant every link: Link {
      links.has(link)
        == (sources[..done].has(link.source)
          and links_of(link.source).has(link.target)
          and targets.has(link.target))
    }

    spec links_before = links
    for at, target in links_of(source) {
      invariant every link: Link {
        links.has(link)
          == (links_before.has(link)
            or (link.source == source
              and links_of(source)[..at].has(link.target)
              and targets.has(link.target)))
      }

      if targets.has(target) { links.put(Link { source, target }) }
    }
  }

  links.into_list()
}

// Links, turned around.
pub type Backlinks { sources: Map<Text, List<Text>> }

pub fn Backlinks.of(ids: [Text], links_of: pure fn(Str) -> [Text]) -> Backlinks {
  claim every source: Text {
    every target: Text {
      result.to(target).has(source) == (ids.has(source) and links_of(source).has(target))
    }
  }

  var backlinks = Backlinks { sources: Map() }
  for id in ids { backlinks.add(id, links_of(id)) }

  backlinks
}

// Records that an item links to each of the targets.
fn Backlinks.add(edit self, id: Str, targets: [Text]) {
  claim every source: Text {
    every target: Text {
      @to(target).has(source)
        == ((old self).to(target).has(source) or (source == id and targets.has(target)))
    }
  }

  for at, linked in targets {
    invariant every source: Text {
      every target: Text {
        @to(target).has(source)
          == ((old self).to(target).has(source) or (source == id and targets[..at].has(target)))
      }
    }

    @sources.get_or_insert(linked, []).push(id)
  }
}

// Returns the items that link to this one, in the order that they were given.
pub fn Backlinks.to(self, target: Str) -> [Text] {
  from self

  if @sources.get(target) is some(sources) { sources } else { [] }
}
