// The lemmas for restoring.stet.

part of editions

// A plan whose changes come from a scope changes just its items, and leaves each as it says.
proof fn plan_matches_scope<T: Owned>(catalog: Catalog<T>, plan: Restore, scope: Scope) {
  require plan.edition == scope.edition and catalog.is_right_scope(scope, plan.choice)
  require catalog.are_changes_in(plan.changes, scope)
  claim plan.changed_ids() == scope.ids.sorted()
  claim every id: Text { plan.changes_item(id) == scope.changed.has(id) }
  claim catalog.has_right_changes(plan)
  claim every id: Text {
    identical(catalog.would_have(plan, id), catalog.revision_after(scope, id))
  }

  claim every id: Text {
    (catalog.would_have(plan, id) is none)
      == (scope.gone.has(id) or catalog.stays_unpublished(scope.changed, id))
  }
}

// A plan with the right changes leaves no broken reference, if none is in its way.
proof fn restore_stays_whole<T: Owned>(catalog: Catalog<T>, plan: Restore) {
  require plan.edition <= catalog.history.latest and catalog.has_right_changes(plan)
  require every link: Link { not catalog.would_break(plan.edition, plan.choice, link) }
  claim every id: Text {
    if catalog.would_have(plan, id) is some(revision) {
      every target in revision.required { catalog.would_have(plan, target) is not none }
    }
  }

  prove every id: Text {
    every target: Text {
      if catalog.would_have(plan, id) is some(revision) and revision.required.has(target) {
        catalog.would_have(plan, target) is not none
      }
    }
  } by {
    prove not catalog.would_break(plan.edition, plan.choice, Link { source: id, target })
  }
}
