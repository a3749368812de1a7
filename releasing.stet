// Works out what has to go live together.

part of editions

// Returns the items that would be in a release of the chosen ones. Those come first, and then the
// unpublished items that their drafts require, directly or through each other, nearest first.
pub fn Catalog.needed_for(self, chosen: [Text]) -> List<Text> {
  claim every id in chosen { result.has(id) }
  claim every id in result {
    every target in @required_by_draft(id) { result.has(target) or @published(target) is not none }
  }

  claim every at, id in result {
    chosen.has(id)
      or (@published(id) is none and any i in 0..at { @required_by_draft(result[i]).has(id) })
  }

  reachable(chosen, id => @required_by_draft(id), id => @published(id) is none)
}

fn Catalog.required_by_draft(self, id: Str) -> [Text] {
  from self

  if @drafts.get(id) is some(draft) { draft.required } else { [] }
}
