// Works out what it takes to put items back as a past edition had them, and carries that out.

part of editions

// The items to restore.
pub type Choice =
  // All that are live, or are in the edition.
  | everything
  | only(List<Text>)

// What a restore does to one item. A number is none where the item is unpublished.
pub data Change {
  id: Text,
  before: Int?,
  after: Int?,
  // An item that wasn't chosen comes back because a restored revision requires it.
  is_chosen: Bool,
}

// All that a restore would do. Each list is sorted.
pub data Restore {
  // What was asked for.
  edition: Size,
  choice: Choice,
  changes: List<Change>,
  // Optional references to a withdrawn item, from the revisions that would be live afterward.
  optional_links: List<Link>,
  // Other items whose drafts couldn't be released without bringing back a withdrawn item.
  drafts: List<Text>,
  // Pending releases that hold a changed item or require a withdrawn one, and so would be refused.
  releases: List<ReleaseId>,
  // The number of the edition that was the latest when this was planned.
  based_on: Size,
}

// The items that a restore would change.
type Scope {
  edition: Size,
  // The chosen items that aren't already as the edition had them.
  chosen: List<Text>,
  // Those, and then the unpublished ones that their revisions in the edition require, directly or
  // through each other.
  ids: List<Text>,
  // The same ids, and those of them that would be withdrawn.
  changed: Set<Text>,
  gone: Set<Text>,
}

// Lists what it would take for the chosen items to read as they did in an edition, and changes
// nothing.
pub fn Catalog.plan_restore(self, edition: Int, choice: Choice) -> Restore fails RestoreProblem {
  claim terminates
  claim never panics

  // It's refused just when one of its problems is true, and the problem names all that's in the
  // way.
  claim if fails problem { @refuses_restore_as(problem, edition, choice) }
  claim if succeeds {
    0 <= edition <= @history.latest
      and not result.changes.is_empty()
      and every link: Link { not @would_break(edition, choice, link) }
  }

  claim if succeeds {
    result.edition == edition and result.choice == choice and result.based_on == @history.latest
  }

  claim if succeeds { @has_right_changes(result) }
  claim if succeeds { @lists_all_affected(result) }

  // Each item that wasn't chosen comes back for a reason, and each draft is listed for one.
  claim if succeeds {
    any order: List<Text> { @explains_changes(result, order) }
  }

  claim if succeeds {
    any order: List<Text> { @explains_drafts(result, order) }
  }

  // Each list is sorted, and has no repeats.
  claim if succeeds {
    result.changed_ids().is_sorted()
      and has_no_repeats(result.changed_ids())
      and result.optional_links.is_sorted()
      and has_no_repeats(result.optional_links)
      and result.drafts.is_sorted()
      and has_no_repeats(result.drafts)
      and result.releases.is_sorted()
      and has_no_repeats(result.releases)
  }

  if not 0 <= edition <= @history.latest { fail :no_such_edition(edition) }
  scope = @scope_of_restore(edition, choice)
  if scope.ids.is_empty() { fail :nothing_to_change }

  known = @history.ids()
  broken = @links_broken_by(scope, known)
  if not broken.is_empty() { fail :still_required(broken) }

  drafts = @drafts_that_need(scope.gone, scope.changed)
  spec draft_order = drafts
  plan = Restore {
    edition,
    choice,
    changes: @changes_in(scope),
    optional_links: @links_cut_by(scope, known),
    drafts: drafts.sorted(),
    releases: @releases_that_need(scope.gone, scope.changed),
    based_on: @history.latest,
  }

  // The lists were worked out from the scope, and the claims are in terms of the plan.
  proof plan_matches_scope(self, plan, scope)

  // Before they were sorted, the searches' results showed why each item is listed.
  prove @explains_changes(plan, scope.ids)
  prove @explains_drafts(plan, draft_order)
  plan
}

// Makes a plan's changes as one edition, and returns that edition's number. It's refused unless
// plan_restore would give the same lists now, and the items that it changes are untouched since it
// was made. So nothing changes or breaks unseen.
pub fn Catalog.restore(edit self, plan: Restore) -> Size fails RestoreProblem {
  claim terminates
  claim succeeds
    == ((old self).plan_restore(plan.edition, plan.choice) returns current
      and current.lists_same_as(plan)
      and every change in plan.changes { (old self).is_untouched_since(plan.based_on, change.id) })
  claim if fails problem {
    problem is :plan_is_out_of_date and identical(self, old self)
  }

  claim if succeeds {
    result == old @history.latest + 1
      and result == @history.latest
      and @edition(result)?.restored_from() == plan.edition
  }

  // Every chosen item reads exactly as it did in that edition.
  claim if succeeds {
    every item: Text {
      if plan.choice.includes(item) or plan.changes_item(item) {
        identical(@published(item), (old @history).at(plan.edition, item))
      }
    }
  }

  // The listed changes were made, and no others.
  claim if succeeds {
    every change in plan.changes {
      (old self).published(change.id)?.number == change.before
        and @published(change.id)?.number == change.after
        and change.before != change.after
    }
  }

  claim if succeeds {
    every item: Text {
      plan.changes_item(item) or identical(@published(item), (old self).published(item))
    }
  }

  // A live item that wasn't chosen never changes.
  claim every item: Text {
    if (old self).published(item) is some(was) and not plan.choice.includes(item) {
      identical(@published(item), some(was))
    }
  }

  // A release that wasn't listed isn't held up.
  claim if succeeds {
    every release: ReleaseId {
      every problem: PublishProblem {
        if @is_in_the_way(problem, release) and not plan.releases.has(release) {
          (old self).is_in_the_way(problem, release)
        }
      }
    }
  }

  current = @plan_restore(plan.edition, plan.choice) catch _ { fail :plan_is_out_of_date }
  is_current = current.lists_same_as(plan)
    and plan.changes.all(change => @is_untouched_since(plan.based_on, change.id))
  if not is_current { fail :plan_is_out_of_date }

  changes = @history.changes_back_to(plan.edition, plan.changed_ids())

  // These changes make just the edition that was planned, which has no broken reference.
  prove every id: Text { changes.has(id) == current.changes_item(id) }
  prove every id: Text {
    identical(@history.live_after(changes, id), @would_have(current, id))
  }

  proof restore_stays_whole(self, current)

  // There's at least one, and each is a real change. Without these, the proof takes a long search.
  prove changes.has(current.changes[0].id)
  prove every id, change in changes {
    change?.number == @history.at(plan.edition, id)?.number
      and @history.differs_from(plan.edition, id)
  }

  @history.add_edition(changes, restored_from: plan.edition)
  proof only_changes_hold_up(old self, self)
  @history.latest
}

fn Restore.changed_ids(self) -> List<Text> {
  claim result.size == @changes.size and every at, change in @changes { result[at] == change.id }
  claim every id: Text { result.has(id) == @changes_item(id) }

  @changes.map(change => change.id)
}

fn Restore.lists_same_as(self, other: Restore) -> Bool {
  @changes == other.changes
    and @optional_links == other.optional_links
    and @drafts == other.drafts
    and @releases == other.releases
}

fn Catalog.scope_of_restore(self, edition: Size, choice: Choice) -> Scope {
  proved require edition <= @history.latest
  claim result.edition == edition and @is_right_scope(result, choice)

  chosen = @chosen_to_change(edition, choice)
  ids = reachable(chosen, id => @history.required_in(edition, id), id => @published(id) is none)
  changed = Set.of(ids)
  gone = Set.of(chosen.filter(id => @history.at(edition, id) is none))
  Scope { edition, chosen, ids, changed, gone }
}

// Returns the chosen items that aren't already as the edition had them.
fn Catalog.chosen_to_change(self, edition: Size, choice: Choice) -> List<Text> {
  claim every id: Text {
    result.has(id) == (choice.includes(id) and @history.differs_from(edition, id))
  }

  match choice {
    :everything => @history.ids().filter(id => @history.differs_from(edition, id))
    :only(ids) => ids.filter(id => @history.differs_from(edition, id))
  }
}

// Returns the required references that would be broken, sorted. `known` has every item that was
// ever published.
fn Catalog.links_broken_by(self, scope: Scope, known: [Text]) -> List<Link> {
  proved require every id: Text { @published(id) is none or known.has(id) }
  claim result.is_sorted() and has_no_repeats(result)
  claim every choice: Choice {
    if @is_right_scope(scope, choice) {
      every link: Link {
        result.has(link) == @would_break(scope.edition, choice, link)
      }
    }
  }

  // An edition has all that its revisions require, so only the other live items can be broken.
  links = links_to(scope.gone, known, id => {
    if scope.changed.has(id) { [] } else { @history.required_by(id) }
  })

  links.sorted()
}

// Returns the optional references that would lead to a withdrawn item afterward, sorted.
fn Catalog.links_cut_by(self, scope: Scope, known: [Text]) -> List<Link> {
  proved require every id: Text { @revision_after(scope, id) is none or known.has(id) }
  claim result.is_sorted() and has_no_repeats(result)
  claim every link: Link {
    result.has(link)
      == (@revision_after(scope, link.source) is some(revision)
        and revision.optional.has(link.target)
        and scope.gone.has(link.target))
  }

  links = links_to(scope.gone, known, id => {
    if @revision_after(scope, id) is some(revision) { revision.optional } else { [] }
  })

  links.sorted()
}

fn Catalog.revision_after(self, scope: Scope, id: Str) -> read Revision<T>? {
  from self

  @history.at(if scope.changed.has(id) { scope.edition } else { @history.latest }, id)
}

// Says what would become of each item, in the order of their ids.
fn Catalog.changes_in(self, scope: Scope) -> List<Change> {
  claim @are_changes_in(result, scope)

  chosen = Set.of(scope.chosen)
  scope.ids.sorted().map(id => Change {
    id,
    before: @published(id)?.number,
    after: @history.at(scope.edition, id)?.number,
    is_chosen: chosen.has(id),
  })
}

// Whether the scope has just the items that a restore of the chosen ones would change.
spec fn Catalog.is_right_scope(self, scope: Scope, choice: Choice) -> Bool {
  edition = scope.edition
  edition <= @history.latest
    and has_no_repeats(scope.ids)
    and (every id: Text {
      scope.chosen.has(id) == (choice.includes(id) and @history.differs_from(edition, id))
        and scope.changed.has(id) == scope.ids.has(id)
        and scope.gone.has(id) == @would_withdraw(edition, choice, id)
    })
    // No item is left out.
    and (every id in scope.chosen { scope.ids.has(id) })
    and (every id in scope.ids {
      every target in @history.required_in(edition, id) {
        scope.ids.has(target) or @published(target) is not none
      }
    })
    // Each that wasn't chosen comes back, because an earlier one requires it.
    and every at, id in scope.ids {
      scope.chosen.has(id)
        or (@published(id) is none
          and @history.at(edition, id) is not none
          and any i in 0..at { @history.required_in(edition, scope.ids[i]).has(id) })
    }
}

spec fn Catalog.are_changes_in(self, changes: [Change], scope: Scope) -> Bool {
  changes.size == scope.ids.size and every at, change in changes {
    change.id == scope.ids.sorted()[at]
      and change.before == @published(change.id)?.number
      and change.after == @history.at(scope.edition, change.id)?.number
      and change.is_chosen == scope.chosen.has(change.id)
  }
}

// An item that's neither live nor in the edition is left alone, so everything can include it too.
pub spec fn Choice.includes(self, id: Text) -> Bool { self is not :only(ids) or ids.has(id) }

pub spec fn Restore.changes_item(self, id: Text) -> Bool {
  any change in @changes { change.id == id }
}

// Whether a problem is true of a request, and of just what it names.
spec fn Catalog.refuses_restore_as(
  self,
  problem: RestoreProblem,
  edition: Int,
  choice: Choice,
) -> Bool {
  if not 0 <= edition <= @history.latest {
    return problem is :no_such_edition(named) and named == edition
  }

  match problem {
    :nothing_to_change => every id: Text {
      if choice.includes(id) { identical(@published(id), @history.at(edition, id)) }
    }
    :still_required(links) => not links.is_empty()
      and links.is_sorted()
      and has_no_repeats(links)
      and every link: Link { links.has(link) == @would_break(edition, choice, link) }
    :no_such_edition(_) | :plan_is_out_of_date => false
  }
}

spec fn Catalog.would_withdraw(self, edition: Size, choice: Choice, id: Text) -> Bool {
  choice.includes(id) and @published(id) is not none and @history.at(edition, id) is none
}

// Whether this is a required reference from a live item that wasn't chosen to one that would go.
spec fn Catalog.would_break(self, edition: Size, choice: Choice, link: Link) -> Bool {
  @published(link.source) is some(revision)
    and revision.required.has(link.target)
    and not choice.includes(link.source)
    and @would_withdraw(edition, choice, link.target)
}

// The revision that would be live once the plan was carried out.
spec fn Catalog.would_have(self, plan: Restore, id: Text) -> Revision<T>? {
  if plan.changes_item(id) { @history.at(plan.edition, id) } else { @published(id) }
}

// Whether each change is described truly, and they leave out no chosen item, and no unpublished one
// that a restored revision requires.
spec fn Catalog.has_right_changes(self, plan: Restore) -> Bool {
  (every change in plan.changes {
    change.before == @published(change.id)?.number
      and change.after == @history.at(plan.edition, change.id)?.number
      and change.before != change.after
      and change.is_chosen == plan.choice.includes(change.id)
      and (change.is_chosen or change.before is none)
  })
    and (every id: Text {
      if plan.choice.includes(id) and not plan.changes_item(id) {
        identical(@published(id), @history.at(plan.edition, id))
      }
    })
    and every id: Text {
      every target in @history.required_in(plan.edition, id) {
        if plan.changes_item(id) { plan.changes_item(target) or @published(target) is not none }
      }
    }
}

// Whether a plan lists just the links and releases that it affects, and leaves out no draft.
spec fn Catalog.lists_all_affected(self, plan: Restore) -> Bool {
  (every link: Link {
    plan.optional_links.has(link)
      == (@would_have(plan, link.source) is some(revision)
        and revision.optional.has(link.target)
        and @would_withdraw(plan.edition, plan.choice, link.target))
  })
    and (every item: Text {
      every target in @required_by_draft(item) {
        if @would_withdraw(plan.edition, plan.choice, target)
            or (@would_have(plan, target) is none and plan.drafts.has(target)) {
          @would_withdraw(plan.edition, plan.choice, item) or plan.drafts.has(item)
        }
      }
    })
    and every id: ReleaseId {
      plan.releases.has(id)
        == (@release(id) is some(release) and any item, frozen in release.revisions {
          plan.changes_item(item)
            or any target in frozen.required { @would_withdraw(plan.edition, plan.choice, target) }
        })
    }
}

// Whether this lists the changed items so that each is chosen, or required by an earlier one.
spec fn Catalog.explains_changes(self, plan: Restore, order: [Text]) -> Bool {
  (every id: Text { order.has(id) == plan.changes_item(id) }) and every at, id in order {
    plan.choice.includes(id)
      or any i in 0..at { @history.required_in(plan.edition, order[i]).has(id) }
  }
}

// Whether this lists the plan's drafts so that each requires an item that would go, or an earlier
// one that would be unpublished.
spec fn Catalog.explains_drafts(self, plan: Restore, order: [Text]) -> Bool {
  (every id: Text { order.has(id) == plan.drafts.has(id) }) and every at, id in order {
    not @would_withdraw(plan.edition, plan.choice, id) and any target in @required_by_draft(id) {
      @would_withdraw(plan.edition, plan.choice, target)
        or (@would_have(plan, target) is none and order[..at].has(target))
    }
  }
}
