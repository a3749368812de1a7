// Works out what a withdrawal would break, and carries it out.

part of editions

// Everything that relies on a published item.
pub data Withdrawal {
  id: Text,
  // The published items that require it, directly or through each other, nearest first. They would
  // be withdrawn with it.
  dependents: List<Text>,
  // Optional references to a withdrawn item, from published items that would stay.
  optional_links: List<Link>,
  // Other items whose drafts couldn't be released without bringing back a withdrawn item.
  drafts: List<Text>,
  // Pending releases that hold or require a withdrawn item, and so would be refused.
  releases: List<ReleaseId>,
  // The number of the edition that was the latest when this was planned.
  based_on: Size,
}

// Lists what withdrawing an item would break, and changes nothing.
pub fn Catalog.plan_withdrawal(self, id: Str) -> Withdrawal fails WithdrawProblem {
  claim terminates
  claim never panics
  claim fails == (@published(id) is none)
  claim if fails problem { problem is :not_published(named) and named == id }
  claim if succeeds { result.id == id and result.based_on == @history.latest }

  claim if succeeds { @is_all_listed_in(result) }

  // Each dependent requires the item itself, or one that's earlier on the list.
  claim if succeeds {
    every at, item in result.dependents {
      @history.required_by(item).has(result.id)
        or any i in 0..at { @history.required_by(item).has(result.dependents[i]) }
    }
  }

  // Each draft requires a withdrawn item, or an unpublished one that's earlier on the list.
  claim if succeeds {
    every at, item in result.drafts {
      not result.takes_down(item) and any target in @required_by_draft(item) {
        result.takes_down(target)
          or (@published(target) is none and result.drafts[..at].has(target))
      }
    }
  }

  claim if succeeds {
    (every link in result.optional_links { @would_cut(result, link) })
      and every release in result.releases { @would_block(result, release) }
  }

  // Nothing is listed twice, and the item isn't its own dependent.
  claim if succeeds {
    has_no_repeats(result.dependents)
      and not result.dependents.has(result.id)
      and has_no_repeats(result.optional_links)
      and has_no_repeats(result.drafts)
      and has_no_repeats(result.releases)
  }

  if @published(id) is none { fail :not_published(id) }
  live = @history.ids_in(@history.latest)
  requirers = Backlinks.of(live, item => @history.required_by(item))
  going = reachable([id], item => requirers.to(item), _ => true)
  prove going[0] == id

  gone = Set.of(going)
  changed = gone  // Unlike a restore, a withdrawal only changes the items that it takes down.
  Withdrawal {
    id,
    dependents: going[1..],
    optional_links: links_to(gone, live, item => {
      if not gone.has(item) and @published(item) is some(staying) { staying.optional } else { [] }
    }),
    drafts: @drafts_that_need(gone, changed),
    releases: @releases_that_need(gone, changed),
    based_on: @history.latest,
  }
}

// Withdraws an item and its dependents as one edition, and returns that edition's number. It's
// refused unless the plan lists just what plan_withdrawal would now, and the items that it
// takes down are untouched since it was made. So nothing goes or breaks unseen.
pub fn Catalog.withdraw(edit self, plan: Withdrawal) -> Size fails WithdrawProblem {
  claim terminates
  claim succeeds
    == ((old self).plan_withdrawal(plan.id) returns current
      and current.lists_same_as(plan)
      and every item: Text {
        if plan.takes_down(item) { (old self).is_untouched_since(plan.based_on, item) }
      })

  claim if fails problem {
    problem
      == if @published(plan.id) is none { :not_published(plan.id) } else { :plan_is_out_of_date }
  }

  claim if fails { identical(self, old self) }
  claim if succeeds {
    result == old @history.latest + 1 and result == @history.latest
  }

  claim if succeeds {
    @edition(result) is some(edition) and edition.restored_from() is none
  }

  // Nothing is withdrawn until all that relies on it has been listed.
  claim if succeeds { (old self).is_all_listed_in(plan) }

  // A release that wasn't listed isn't held up.
  claim if succeeds {
    every release: ReleaseId {
      every problem: PublishProblem {
        if @is_in_the_way(problem, release) and not plan.releases.has(release) {
          (old self).is_in_the_way(problem, release)
        }
      }
    }
  }

  // The listed items are gone, and every other is as it was.
  claim if succeeds {
    every item: Text {
      if plan.takes_down(item) {
        @published(item) is none
      } else {
        identical(@published(item), (old self).published(item))
      }
    }
  }

  current = @plan_withdrawal(plan.id)
  is_current = current.lists_same_as(plan)
    and @is_untouched_since(plan.based_on, plan.id)
    and plan.dependents.all(item => @is_untouched_since(plan.based_on, item))
  if not is_current { fail :plan_is_out_of_date }

  @history.add_edition(removals<T>(plan))
  proof only_changes_hold_up(old self, self)
  @history.latest
}

// Whether an item is the one to be withdrawn, or goes with it.
pub spec fn Withdrawal.takes_down(self, item: Text) -> Bool { item == @id or @dependents.has(item) }

// Whether a plan leaves out no published item, link, draft or release that relies on what it
// withdraws.
spec fn Catalog.is_all_listed_in(self, plan: Withdrawal) -> Bool {
  (every item: Text {
    every target in @history.required_by(item) {
      if plan.takes_down(target) { plan.takes_down(item) }
    }
  })
    and (every item: Text {
      every target in @required_by_draft(item) {
        if plan.takes_down(target) or (@published(target) is none and plan.drafts.has(target)) {
          plan.takes_down(item) or plan.drafts.has(item)
        }
      }
    })
    and (every link: Link {
      if @would_cut(plan, link) { plan.optional_links.has(link) }
    })
    and every release: ReleaseId {
      if @would_block(plan, release) { plan.releases.has(release) }
    }
}

// Whether this is an optional reference from an item that would stay to one that would go.
spec fn Catalog.would_cut(self, plan: Withdrawal, link: Link) -> Bool {
  @published(link.source) is some(revision)
    and revision.optional.has(link.target)
    and not plan.takes_down(link.source)
    and plan.takes_down(link.target)
}

// Whether this is a pending release that holds or requires an item that would go.
spec fn Catalog.would_block(self, plan: Withdrawal, id: ReleaseId) -> Bool {
  @release(id) is some(release) and any item, frozen in release.revisions {
    plan.takes_down(item) or any target in frozen.required { plan.takes_down(target) }
  }
}

// Order is ignored, since it changes when the same items come to rely on one by other routes.
fn Withdrawal.lists_same_as(self, other: Withdrawal) -> Bool {
  claim result
    == (@id == other.id
      and has_same_members(@dependents, other.dependents)
      and has_same_members(@optional_links, other.optional_links)
      and has_same_members(@drafts, other.drafts)
      and has_same_members(@releases, other.releases))

  @id == other.id
    and Set.of(@dependents) == Set.of(other.dependents)
    and Set.of(@optional_links) == Set.of(other.optional_links)
    and Set.of(@drafts) == Set.of(other.drafts)
    and Set.of(@releases) == Set.of(other.releases)
}

spec fn has_same_members<Item: Exact + Equal>(a: [Item], b: [Item]) -> Bool {
  (every item in a { b.has(item) }) and every item in b { a.has(item) }
}

fn removals<T: Owned>(plan: Withdrawal) -> Changes<T> {
  claim every id: Text { result.has(id) == plan.takes_down(id) }
  claim every _, change in result { change is none }

  var changes = Changes<T>()
  changes[plan.id] = none
  for id in plan.dependents { changes[id] = none }
  changes
}
