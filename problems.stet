// The reasons why a call is refused. A call that's refused changes nothing.

part of editions

pub type FreezeProblem =
  | nothing_chosen
  // These items were chosen, or are required and unpublished, but have no draft.
  | no_draft(List<Text>)

FreezeProblem is Shown {
  fn text(self) -> Text {
    match self {
      :nothing_chosen => "a release needs at least one item"
      :no_draft(ids) => "the release needs a draft of {ids.join(", ")}"
    }
  }
}

// These are checked in this order.
pub type HoldBackProblem =
  | not_pending
  | not_in_release(Text)
  // This is the release's only chosen item.
  | no_chosen_item_left(Text)

HoldBackProblem is Shown {
  fn text(self) -> Text {
    match self {
      :not_pending => "there's no such pending release"
      :not_in_release(id) => "{id} isn't in the release"
      :no_chosen_item_left(id) => "the release would have no chosen item without {id}"
    }
  }
}

// All but the first mean that the release would now do harm, because of what has been published or
// held back since it was frozen. It stays pending.
pub type PublishProblem =
  | not_pending
  // A frozen revision requires an item that has been withdrawn, or is held back and unpublished.
  | broken_reference(Link)
  // The release would bring back this item, which has been withdrawn.
  | withdrawn(Text)
  // The release would replace this item's published revision with an older one.
  | superseded(Text)
  // This item was only pulled in, and another revision of it now satisfies the reference.
  | already_satisfied(Text)
  // A restore has changed this item, so the release might undo that. This one lasts for good.
  | restored(Text)

PublishProblem is Shown {
  fn text(self) -> Text {
    match self {
      :not_pending => "there's no such pending release"
      :broken_reference(link) => "{link.source} requires {link.target}, which isn't published"
      :withdrawn(id) => "{id} was withdrawn after the release was frozen"
      :superseded(id) => "a newer revision of {id} has been published"
      :already_satisfied(id) => "{id} has been published, so the release no longer needs its draft"
      :restored(id) => "a restore changed {id} after the release was frozen"
    }
  }
}

pub type WithdrawProblem =
  | not_published(Text)
  // What relies on the item isn't what the plan lists, or the item or a dependent has been
  // withdrawn or published in another revision since. It needs a new plan.
  | plan_is_out_of_date

WithdrawProblem is Shown {
  fn text(self) -> Text {
    match self {
      :not_published(id) => "{id} isn't published"
      :plan_is_out_of_date =>
        "the item or what relies on it has changed since the withdrawal was planned"
    }
  }
}

pub type RestoreProblem =
  | no_such_edition(Int)
  // Every chosen item is already as the edition had it.
  | nothing_to_change
  // These are all the required references to an item that would be withdrawn, from live items that
  // weren't chosen. They're sorted.
  | still_required(List<Link>)
  // The same request would now be refused or give other lists, or an edition since the planning has
  // changed an item that the plan changes. It needs a new plan.
  | plan_is_out_of_date

RestoreProblem is Shown {
  fn text(self) -> Text {
    match self {
      :no_such_edition(number) => "there's no edition {number}"
      :nothing_to_change => "the restore would change nothing"
      :still_required(links) => {
        reasons = links.map(link => "{link.source} requires {link.target}")
        "the restore would withdraw what's still required: {reasons.join(", ")}"
      }
      :plan_is_out_of_date => "what the restore affects has changed since it was planned"
    }
  }
}
