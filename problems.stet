// The reasons why a call is refused. A call that's refused changes nothing.

part of editions

pub type FreezeProblem =
  | nothing_chosen
  // These items were chosen, or are required and unpublished, but have no draft.
  | no_draft(List<Text>)

FreezeProblem is Shown {
  fn text(self) -> Text {
    match self {
      :nothing_chosen => "a release needs at least one item"
      :no_draft(ids) => "the release needs a draft of {ids.join(", ")}"
    }
  }
}
