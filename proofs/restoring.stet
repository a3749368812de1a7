// The lemmas for restoring.stet.

part of editions

proof fn restore_stays_whole<T: Owned>(catalog: Catalog<T>, plan: Restore) {
  require plan.edition <= catalog.history.latest and catalog.has_right_changes(plan)
  require every link: Link { not catalog.would_break(plan.edition, plan.choice, link) }
  claim every id: Text {
    if catalog.would_have(plan, id) is some(revision) {
      every target in revision.required { catalog.would_have(plan, target) is not none }
    }
  }

  prove every id: Text {
    every target: Text {
      if catalog.would_have(plan, id) is some(revision) and revision.required.has(target) {
        catalog.would_have(plan, target) is not none
      }
    }
  } by {
    prove not catalog.would_break(plan.edition, plan.choice, Link { source: id, target })
  }
}
