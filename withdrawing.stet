// Works out what a withdrawal would break, and carries it out.

part of editions

// Everything that relies on a published item.
pub data Withdrawal {
  id: Text,
  // The published items that require it, directly or through each other, nearest first. They would
  // be withdrawn with it.
  dependents: List<Text>,
  // Optional references to a withdrawn item, from published items that would stay.
  optional_links: List<Link>,
  // Other items whose drafts couldn't be released without bringing back a withdrawn item.
  drafts: List<Text>,
  // Pending releases that hold or require a withdrawn item, and so would be refused.
  releases: List<ReleaseId>,
}

// Lists what withdrawing an item would break, and changes nothing.
pub fn Catalog.plan_withdrawal(self, id: Str) -> Withdrawal fails WithdrawProblem {
  claim fails == (@published(id) is none)
  claim if fails problem { problem is :not_published(named) and named == id }
  claim if succeeds { result.id == id }

  // No published item that relies on it is left off the list.
  claim if succeeds {
    every item: Text {
      every target in @history.required_by(item) {
        if result.takes_down(target) { result.takes_down(item) }
      }
    }
  }

  // Each one on the list requires the item itself, or one that's earlier on the list.
  claim if succeeds {
    every at, item in result.dependents {
      @history.required_by(item).has(result.id)
        or any i in 0..at { @history.required_by(item).has(result.dependents[i]) }
    }
  }

  if @published(id) is none { fail :not_published(id) }
  live = @history.ids_in(@history.latest)
  requirers = Backlinks.of(live, item => @history.required_by(item))
  going = reachable([id], item => requirers.to(item), _ => true)
  prove going[0] == id

  gone = Set.of(going)
  Withdrawal {
    id,
    dependents: going[1..],
    optional_links: @optional_links_to(gone, live),
    drafts: @drafts_that_need(gone),
    releases: @pending_releases().filter(release => @releases[release].relies_on(gone)),
  }
}

// Withdraws an item and its dependents as one edition, and returns that edition's number. It's
// refused unless the plan lists just what plan_withdrawal would now, so nothing breaks unseen.
pub fn Catalog.withdraw(edit self, plan: Withdrawal) -> Size fails WithdrawProblem {
  claim succeeds
    == ((old self).plan_withdrawal(plan.id) returns current and current.lists_same_as(plan))
  claim if fails problem {
    problem
      == if @published(plan.id) is none { :not_published(plan.id) } else { :plan_is_out_of_date }
  }

  claim if fails { identical(self, old self) }
  claim if succeeds {
    result == old @history.latest + 1 and result == @history.latest
  }

  // The listed items are gone, and every other is as it was.
  claim if succeeds {
    every item: Text {
      if plan.takes_down(item) {
        @published(item) is none
      } else {
        identical(@published(item), (old self).published(item))
      }
    }
  }

  if not @plan_withdrawal(plan.id).lists_same_as(plan) { fail :plan_is_out_of_date }
  @history.add_edition(removals<T>(plan))
  @history.latest
}

// Whether an item is the one to be withdrawn, or goes with it.
pub spec fn Withdrawal.takes_down(self, item: Text) -> Bool { item == @id or @dependents.has(item) }

// Order is ignored, since it changes when the same items come to rely on one by other routes.
fn Withdrawal.lists_same_as(self, other: Withdrawal) -> Bool {
  claim if self == other { result }
  claim if result {
    every item: Text { @takes_down(item) == other.takes_down(item) }
  }

  @id == other.id
    and Set.of(@dependents) == Set.of(other.dependents)
    and Set.of(@optional_links) == Set.of(other.optional_links)
    and Set.of(@drafts) == Set.of(other.drafts)
    and Set.of(@releases) == Set.of(other.releases)
}

fn Catalog.optional_links_to(self, gone: Set<Text>, live: [Text]) -> List<Link> {
  var links = Set<Link>()
  for source in live {
    if not gone.has(source) and @published(source) is some(revision) {
      for target in revision.optional {
        if gone.has(target) { links.put(Link { source, target }) }
      }
    }
  }

  links.into_list()
}

fn Catalog.drafts_that_need(self, gone: Set<Text>) -> List<Text> {
  requirers = Backlinks.of(@draft_ids(), item => @required_by_draft(item))

  // A release never pulls in the draft of an item that stays published, so the search stops there.
  found = reachable(
    gone.keys(),
    item => if gone.has(item) or @published(item) is none { requirers.to(item) } else { [] },
    _ => true,
  )

  found.filter(item => not gone.has(item))
}

fn Release.relies_on(self, gone: Set<Text>) -> Bool {
  @revisions.any((item, frozen) => gone.has(item) or frozen.required.any(id => gone.has(id)))
}

fn removals<T: Owned>(plan: Withdrawal) -> Changes<T> {
  claim every id: Text { result.has(id) == plan.takes_down(id) }
  claim every _, change in result { change is none }

  var changes = Changes<T>()
  changes[plan.id] = none
  for id in plan.dependents { changes[id] = none }
  changes
}
