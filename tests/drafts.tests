// Saving, listing and discarding drafts.

import editions { Catalog }

test "a draft keeps its content and its references" {
  var site = Catalog<Text>.new()
  site.save_draft("page", "Hello", required: ["picture"], optional: ["blog"])
  page = site.draft("page") else panic("it was saved")
  expect page.content == "Hello" and page.required == ["picture"] and page.optional == ["blog"]
  expect site.draft("picture") is none
}

test "each save replaces the draft, and gets a number that was never used" {
  var site = Catalog<Text>.new()
  expect site.save_draft("page", "first") == 1
  expect site.save_draft("page", "second") == 2
  expect site.draft("page")?.content == "second"
  expect site.discard_draft("page") and not site.discard_draft("page")
  expect site.save_draft("page", "third") == 3
}

test "drafts are listed in order" {
  var site = Catalog<Int>.new()
  for id in ["c", "a", "d", "b"] { site.save_draft(id, 0) }
  site.discard_draft("a")
  expect site.draft_ids() == ["b", "c", "d"]
}
