// Works out what it takes to put items back as a past edition had them, and carries that out.

part of editions

// The items to restore.
pub type Choice =
  // All that are live, or are in the edition.
  | everything
  | only(List<Text>)

// What a restore does to one item. A number is none where the item is unpublished.
pub data Change {
  id: Text,
  before: Int?,
  after: Int?,
  // An item that wasn't chosen comes back because a restored revision requires it.
  is_chosen: Bool,
}

// All that a restore would do. Each list is sorted.
pub data Restore {
  // What was asked for.
  edition: Size,
  choice: Choice,
  changes: List<Change>,
  // Optional references to a withdrawn item, from the revisions that would be live afterward.
  optional_links: List<Link>,
  // Other items whose drafts couldn't be released without bringing back a withdrawn item.
  drafts: List<Text>,
  // Pending releases that hold a changed item or require a withdrawn one, and so would be refused.
  releases: List<ReleaseId>,
  // The number of the edition that was the latest when this was planned.
  based_on: Size,
}

// Lists what it would take for the chosen items to read as they did in an edition, and changes
// nothing.
pub fn Catalog.plan_restore(self, edition: Int, choice: Choice) -> Restore fails RestoreProblem {
  if not 0 <= edition <= @history.latest { fail :no_such_edition(edition) }
  chosen = @chosen_to_change(edition, choice)
  if chosen.is_empty() { fail :nothing_to_change }

  ids = @needed_to_restore(edition, chosen).sorted()
  changed = Set.of(ids)
  gone = Set.of(chosen.filter(id => @history.at(edition, id) is none))
  known = @history.ids()

  // An edition has all that its revisions require, so only the other live items can be broken.
  broken = links_to(gone, known, id => if changed.has(id) { [] } else { @history.required_by(id) })
  if not broken.is_empty() { fail :still_required(broken.sorted()) }

  cut = links_to(gone, known, id => {
    afterward = @history.at(if changed.has(id) { edition } else { @history.latest }, id)
    if afterward is some(revision) { revision.optional } else { [] }
  })

  Restore {
    edition,
    choice,
    changes: @changes_to(edition, ids, Set.of(chosen)),
    optional_links: cut.sorted(),
    drafts: @drafts_that_need(gone, changed).sorted(),
    releases: @releases_that_need(gone, changed),
    based_on: @history.latest,
  }
}

// Makes a plan's changes as one edition, and returns that edition's number. It's refused unless
// plan_restore would give the same lists now, and no edition since the planning has changed an item
// that the plan changes. So nothing changes or breaks unseen.
pub fn Catalog.restore(edit self, plan: Restore) -> Size fails RestoreProblem {
  current = @plan_restore(plan.edition, plan.choice) catch _ { fail :plan_is_out_of_date }
  ids = plan.changes.map(change => change.id)
  is_untouched = ids.all(id => @history.has_left_alone_since(plan.based_on, id))
  if not current.lists_same_as(plan) or not is_untouched { fail :plan_is_out_of_date }

  @history.add_edition(@history.changes_back_to(plan.edition, ids), restored_from: plan.edition)
  @history.latest
}

fn Restore.lists_same_as(self, other: Restore) -> Bool {
  @changes == other.changes
    and @optional_links == other.optional_links
    and @drafts == other.drafts
    and @releases == other.releases
}

// Returns the chosen items that aren't already as the edition had them.
fn Catalog.chosen_to_change(self, edition: Size, choice: Choice) -> List<Text> {
  match choice {
    :everything => @history.ids().filter(id => @history.differs_from(edition, id))
    :only(ids) => ids.filter(id => @history.differs_from(edition, id))
  }
}

// Returns the chosen items, and then the unpublished ones that their revisions in the edition
// require, directly or through each other.
fn Catalog.needed_to_restore(self, edition: Size, chosen: [Text]) -> List<Text> {
  reachable(chosen, id => @history.required_in(edition, id), id => @published(id) is none)
}

fn Catalog.changes_to(self, edition: Size, ids: [Text], chosen: Set<Text>) -> List<Change> {
  ids.map(id => Change {
    id,
    before: @published(id)?.number,
    after: @history.at(edition, id)?.number,
    is_chosen: chosen.has(id),
  })
}
