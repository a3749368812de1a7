// A release waits while it requires an item that isn't published. The numbered cases are those of
// the ticket.

import editions { Catalog, ReleaseId }

fn refusal(edit site: Catalog<Text>, release: ReleaseId) -> Text {
  _ = site.publish(release) catch problem { return "{problem}" }
  panic("it was published")
}

fn with_walks_and_map() -> Catalog<Text> {
  var site = Catalog<Text>.new()
  site.save_draft("map", "")
  site.save_draft("walks", "", required: ["map"])
  site
}

test "case 7: a refusal says that a new item which was held back isn't published" {
  var site = with_walks_and_map()
  walks = site.freeze(["walks"])
  rest = site.hold_back(walks, "map")
  expect refusal(edit site, rest) == "walks requires map, which isn't published"
}

test "case 7: it says the same of an item that was withdrawn" {
  var site = with_walks_and_map()
  map = site.freeze(["map"])
  _ = site.publish(map)
  walks = site.freeze(["walks"])
  _ = site.withdraw(site.plan_withdrawal("map"))
  expect refusal(edit site, walks) == "walks requires map, which isn't published"
}
