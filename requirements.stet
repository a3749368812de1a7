// Follows a file's editions, and keeps track of which required references lead to a live item.
//
// A file can use a revision many times for a few bytes each, so checking all its references every
// time would take quadratic time. Here one that was met stays so until its target is withdrawn.

import ./history { Changes, History }
import ./revision { Revisions }
import ./revision_index { RevisionIndex }

// Each required reference of each revision is either met or open. Revisions go by their numbers.
pub type Requirements {
  // Every live item, with the revisions whose references to it are met.
  met: Map<Text, List<Int>>,
  // Each revision's targets that are unpublished, or that it hasn't checked since they were.
  open: Map<Int, List<Text>>,
}
  claim every method {
    every number: Int {
      every target: Text { @has(number, target) == (old self).has(number, target) }
    }
  }

// Starts at edition 0, where every reference is open.
pub fn Requirements.of<T: Owned>(index: RevisionIndex<T>) -> Requirements {
  claim result.are_those_of(index)
  claim every id: Text { not result.is_live(id) }

  var open = Map<Int, List<Text>>()
  for number, entry in index {
    // Without this, the proof fails for content that has floats or Maps.
    invariant every done: Int {
      every target: Text {
        (open.get(done) is some(targets) and targets.has(target))
          == (not _rest.has(done)
            and index.get(done) is some(earlier)
            and earlier.revision.required.has(target))
      }
    }

    open[number] = Set.of(entry.revision.required).into_list()
  }

  Requirements { met: Map(), open }
}

pub fn Requirements.met_by(self, target: Str) -> [Int] {
  from self

  if @met.get(target) is some(numbers) { numbers } else { [] }
}

pub fn Requirements.open_for(self, number: Int) -> [Text] {
  from self

  if @open.get(number) is some(targets) { targets } else { [] }
}

// Moves on to the next edition, and opens the references to each item that it withdraws.
pub fn Requirements.follow<T: Owned>(edit self, changes: Changes<T>) {
  claim every id: Text {
    @is_live(id)
      == if changes.get(id) is some(change) { change is not none } else { (old self).is_live(id) }
  }

  claim every id: Text {
    every number in (old self).met_by(id) { @met_by(id).has(number) or not @is_live(id) }
  }

  for id, change in changes {
    if change is none { @withdraw(id) } else { @publish(id) }
  }
}

fn Requirements.publish(edit self, id: Str) {
  claim every other: Text {
    @is_live(other) == (other == id or (old self).is_live(other))
  }

  claim every other: Text { @met_by(other) == (old self).met_by(other) }

  if not @met.has(id) { @met[id] = [] }
}

fn Requirements.withdraw(edit self, id: Str) {
  claim every other: Text {
    @is_live(other) == (other != id and (old self).is_live(other))
  }

  claim every other: Text { other == id or @met_by(other) == (old self).met_by(other) }

  numbers = @met.swap_remove(id) else return
  for done, number in numbers {
    invariant every other: Int {
      every target: Text {
        @open_for(other).has(target)
          == ((old self).open_for(other).has(target)
            or (target == id and numbers[..done].has(other)))
      }
    }

    @open.get_or_insert(number, []).push(id)
  }
}

// Checks a revision's open references, and leaves open just those to unpublished items.
pub fn Requirements.check(edit self, number: Int) {
  claim @is_checked(number)
  claim every other: Int {
    other == number or @open_for(other) == (old self).open_for(other)
  }

  claim every id: Text { @is_live(id) == (old self).is_live(id) }
  claim every id: Text {
    every other in (old self).met_by(id) { @met_by(id).has(other) }
  }

  targets = @open.swap_remove(number) else return
  for done, target in targets {
    invariant every id: Text { @is_live(id) == (old self).is_live(id) }
    invariant every other: Int {
      other == number or @open_for(other) == (old self).open_for(other)
    }

    invariant every id: Text {
      @open_for(number).has(id) == (targets[..done].has(id) and not @is_live(id))
    }

    invariant every other: Int {
      every id: Text {
        @met_by(id).has(other)
          == ((old self).met_by(id).has(other)
            or (other == number and targets[..done].has(id) and @is_live(id)))
      }
    }

    if edit @met.get(target) is some(numbers) {
      numbers.push(number)
    } else {
      @open.get_or_insert(number, []).push(target)
    }
  }
}

pub fn Requirements.check_all<T: Owned>(edit self, revisions: Revisions<T>) {
  claim every _, revision in revisions { @is_checked(revision.number) }
  claim every id: Text { @is_live(id) == (old self).is_live(id) }

  for _, revision in revisions { @check(revision.number) }
}

pub spec fn Requirements.is_live(self, id: Text) -> Bool { @met.has(id) }

pub spec fn Requirements.has(self, number: Int, target: Text) -> Bool {
  @met_by(target).has(number) or @open_for(number).has(target)
}

// Whether a revision's open references are just those to unpublished items.
pub spec fn Requirements.is_checked(self, number: Int) -> Bool {
  every target: Text {
    @open_for(number).has(target) == (@has(number, target) and not @is_live(target))
  }
}

// Whether these are just the required references of those revisions.
pub spec fn Requirements.are_those_of<T: Owned>(self, index: RevisionIndex<T>) -> Bool {
  every number: Int {
    every target: Text {
      @has(number, target)
        == (index.get(number) is some(entry) and entry.revision.required.has(target))
    }
  }
}

// Whether the live items are those of this edition.
pub spec fn Requirements.are_at<T: Owned>(self, history: History<T>, edition: Size) -> Bool {
  every id: Text { @is_live(id) == (history.at(edition, id) is not none) }
}
