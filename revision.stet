// One saved version of an item. It never changes, so drafts, releases and editions can share it.
pub data Revision<T: Owned> {
  // Counts the saves in the whole catalog, so a later revision has a higher number.
  number: Int,
  content: T,
  // The items that have to be published whenever this revision is.
  required: List<Text>,
  // The items that it refers to, but can do without.
  optional: List<Text>,
}

// Some items' revisions, by their ids.
pub type Revisions<T: Owned> = Map<Text, Frozen<Revision<T>>>

// A reference that one item makes to another.
pub data Link is Ordered { source: Text, target: Text }
