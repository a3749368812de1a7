// The lemma that withdrawing.stet and restoring.stet share.

part of editions

// One more edition only gives a release a new problem by changing an item that it holds, or
// withdrawing one that it requires.
proof fn only_changes_hold_up<T: Owned>(before: Catalog<T>, after: Catalog<T>) {
  require after.history.latest == before.history.latest + 1 and after.continues(before)
  require identical(after.releases, before.releases)
  claim every id: ReleaseId {
    every problem: PublishProblem {
      if after.is_in_the_way(problem, id) and not before.is_in_the_way(problem, id) {
        before.release(id) is some(release) and any item, frozen in release.revisions {
          not identical(after.published(item), before.published(item))
            or any target in frozen.required {
              before.published(target) is not none and after.published(target) is none
            }
        }
      }
    }
  } by {
    cases problem
  }
}
