// A release waits while it requires an item that isn't published. The numbered cases are those of
// the ticket.

import editions { Catalog, ReleaseId, Revision }
import ./helpers { items_in }
import ./shortcuts { publish_now, withdraw_now }

fn refusal(edit site: Catalog<Text>, release: ReleaseId) -> Text {
  _ = site.publish(release) catch problem { return "{problem}" }
  panic("it was published")
}

fn with_walks_and_map() -> Catalog<Text> {
  var site = Catalog<Text>.new()
  site.save_draft("map", "")
  site.save_draft("walks", "", required: ["map"])
  site
}

test "case 7: a refusal says that a new item which was held back isn't published" {
  var site = with_walks_and_map()
  walks = site.freeze(["walks"])
  rest = site.hold_back(walks, "map")
  expect refusal(edit site, rest) == "walks requires map, which isn't published"
}

test "case 7: it says the same of an item that was withdrawn" {
  var site = with_walks_and_map()
  publish_now(edit site, ["map"])
  walks = site.freeze(["walks"])
  withdraw_now(edit site, "map")
  expect refusal(edit site, walks) == "walks requires map, which isn't published"
}

// This is the way out that README.md gives.
fn save_again(edit site: Catalog<Text>, id: Str, revision: Revision<Text>) -> Int {
  site.save_draft(id, revision.content, revision.required, revision.optional)
}

test "case 8: a reviewed page that a mended item requires goes out as a new revision" {
  var site = Catalog<Text>.new()
  site.save_draft("prices", "Reviewed", required: ["terms"])
  site.save_draft("terms", "Faulty", required: ["prices"])
  site.save_draft("about", "About")
  first = site.freeze(["prices", "terms", "about"])
  site.save_draft("prices", "Unfinished", required: ["terms"])
  waiting = site.hold_back(first, "terms")
  expect site.save_draft("terms", "Mended", required: ["prices"]) == 5

  unfinished = copy try site.draft("prices")
  reviewed = copy (try site.release(waiting)).revisions["prices"].value
  expect save_again(edit site, "prices", reviewed) == 6
  mended = site.freeze(["terms"])
  expect save_again(edit site, "prices", unfinished) == 7
  expect site.publish(mended) == 1 and items_in(site, 1) == "prices 6, terms 5"
  expect site.published("prices")?.content == "Reviewed"

  expect site.publish(waiting) fails :superseded("prices")
  rest = site.hold_back(waiting, "prices")
  expect [Int(waiting), Int(mended), Int(rest)] == [2, 3, 4]
  expect site.publish(rest) == 2 and items_in(site, 2) == "about 3, prices 6, terms 5"
  expect site.draft("prices") == Revision { ..unfinished, number: 7 }
}
