// Turns a frozen release into an edition.

part of editions

// Publishes a pending release's revisions as one edition, and returns that edition's number.
pub fn Catalog.publish(edit self, id: ReleaseId) -> Size fails PublishProblem {
  claim terminates
  claim fails == ((old self).obstacle_to(id) is not none)
  claim if fails problem { (old self).obstacle_to(id) == problem }
  claim if fails { identical(self, old self) }
  claim if succeeds {
    result == old @history.latest + 1 and result == @history.latest
  }

  // The edition has exactly the frozen revisions, and every other item as it was.
  claim if succeeds {
    (old self).release(id) is some(release) and every item: Text {
      if release.revisions.get(item) is some(frozen) {
        identical(@published(item), some(frozen.value))
      } else {
        identical(@published(item), (old self).published(item))
      }
    }
  }

  // No published item goes back to an older revision, and one that wasn't chosen isn't replaced.
  claim if succeeds and (old self).release(id) is some(release) {
    every item: Text {
      if (old self).published(item) is some(was) {
        @published(item) is some(now)
          and now.number >= was.number
          and (release.chosen.has(item) or identical(now, was))
      }
    }
  }

  // An item that was withdrawn during the review doesn't come back.
  claim if succeeds and (old self).release(id) is some(release) {
    every item: Text {
      every edition in release.based_on..=(old @history).latest {
        if (old @history).at(edition, item) is not none and (old self).published(item) is none {
          @published(item) is none
        }
      }
    }
  }

  // Nothing that a restore changed during the review is published.
  claim if succeeds and (old self).release(id) is some(release) {
    every item, _ in release.revisions {
      every edition in release.based_on + 1..=(old @history).latest {
        not (old @history).is_restored_by(edition, item)
      }
    }
  }

  claim if succeeds {
    @edition(result) is some(edition) and edition.restored_from() is none
  }

  // The release wasn't empty. Its edition may still change nothing, if it was all live already.
  claim if succeeds {
    (old self).release(id) is some(release) and not release.revisions.is_empty()
  }

  claim if succeeds { @release(id) is none }
  claim every other: ReleaseId {
    other == id or identical(@release(other), (old self).release(other))
  }

  if @obstacle_to(id) is some(problem) { fail problem }
  @history.add_edition(publications(@releases[id].revisions))
  @releases.swap_remove(id)
  @history.latest
}

// Returns the reason why publish would refuse a release, or none if it wouldn't.
pub fn Catalog.obstacle_to(self, id: ReleaseId) -> PublishProblem? {
  claim terminates
  claim never panics

  // What it names is really in the way, and it names something whenever anything is.
  claim if result is some(problem) { @is_in_the_way(problem, id) }
  claim every problem: PublishProblem {
    if @is_in_the_way(problem, id) { result is not none }
  }

  claim (result is none)
    == (@release(id) is some(release) and every item, frozen in release.revisions {
      @conflict(release, item, frozen.number) is none
        and every target in frozen.required { @will_have(release, target) }
    })

  release = @releases.get(id) else return :not_pending
  for item, frozen in release.revisions {
    // Without this, the proof only just passes.
    invariant every done, passed in release.revisions {
      _rest.has(done)
        or (@conflict(release, done, passed.number) is none
          and every target in passed.required { @will_have(release, target) })
    }

    if @conflict(release, item, frozen.number) is some(problem) { return problem }
    if frozen.required.first_where(target => not @will_have(release, target)) is some(target) {
      return :broken_reference(Link { source: item, target })
    }
  }

  none
}

// Whether a problem is true of a release, and of the very items that it names.
spec fn Catalog.is_in_the_way(self, problem: PublishProblem, id: ReleaseId) -> Bool {
  release = @release(id) else return problem is :not_pending
  match problem {
    :not_pending => false
    :broken_reference(link) => release.revisions.get(link.source) is some(frozen)
      and frozen.required.has(link.target)
      and not release.revisions.has(link.target)
      and @published(link.target) is none
    :withdrawn(item) => release.revisions.has(item)
      and @published(item) is none
      and @history.has_had_since(release.based_on, item)
    :superseded(item) => release.revisions.get(item) is some(frozen)
      and @published(item) is some(live)
      and live.number > frozen.number
    :already_satisfied(item) => release.revisions.get(item) is some(frozen)
      and not release.chosen.has(item)
      and @published(item) is some(live)
      and live.number < frozen.number
    :restored(item) => release.revisions.has(item)
      and any later in release.based_on + 1..=@history.latest {
        @history.is_restored_by(later, item)
      }
  }
}

// Says how one frozen revision would undo what has been done to its item since its freeze.
fn Catalog.conflict(self, release: Release<T>, item: Str, frozen_number: Int) -> PublishProblem? {
  if @history.was_restored_after(release.based_on, item) { return :restored(item) }
  if @history.was_withdrawn_after(release.based_on, item) { return :withdrawn(item) }
  live = try @published(item)
  if live.number > frozen_number { return :superseded(item) }

  // Two releases may pull in the same revision, and neither then stands in the other's way.
  if live.number < frozen_number and not release.chosen.has(item) {
    return :already_satisfied(item)
  }

  none
}

fn Catalog.will_have(self, release: Release<T>, item: Str) -> Bool {
  release.revisions.has(item) or @published(item) is not none
}

fn publications<T: Owned>(revisions: Revisions<T>) -> Changes<T> {
  claim every id: Text {
    if revisions.get(id) is some(frozen) {
      result.get(id) is some(change) and identical(change, some(frozen))
    } else {
      not result.has(id)
    }
  }

  var changes = Changes<T>()
  for id, frozen in revisions { changes[id] = frozen }
  changes
}
