// The lemmas for restoring.stet. A withdrawal uses the last one too.

part of editions

proof fn restore_stays_whole<T: Owned>(catalog: Catalog<T>, plan: Restore) {
  require plan.edition <= catalog.history.latest and catalog.has_right_changes(plan)
  require every link: Link { not catalog.would_break(plan.edition, plan.choice, link) }
  claim every id: Text {
    if catalog.would_have(plan, id) is some(revision) {
      every target in revision.required { catalog.would_have(plan, target) is not none }
    }
  }

  prove every id: Text {
    every target: Text {
      if catalog.would_have(plan, id) is some(revision) and revision.required.has(target) {
        catalog.would_have(plan, target) is not none
      }
    }
  } by {
    prove not catalog.would_break(plan.edition, plan.choice, Link { source: id, target })
  }
}

// One more edition only gives a release a new problem by changing an item that it holds, or
// withdrawing one that it requires.
proof fn only_changes_hold_up<T: Owned>(before: Catalog<T>, after: Catalog<T>) {
  require after.history.latest == before.history.latest + 1 and after.continues(before)
  require identical(after.releases, before.releases)
  claim every id: ReleaseId {
    every problem: PublishProblem {
      if after.is_in_the_way(problem, id) and not before.is_in_the_way(problem, id) {
        before.release(id) is some(release) and any item, frozen in release.revisions {
          not identical(after.published(item), before.published(item))
            or any target in frozen.required {
              before.published(target) is not none and after.published(target) is none
            }
        }
      }
    }
  } by {
    cases problem
  }
}
