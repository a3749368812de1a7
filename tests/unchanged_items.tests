// An edition stores only what it changed. test/publishing_all.stet tries that at full size.

import editions { Catalog }
import json
import ./helpers { Format, after_trip, from_old_file }
import ./shortcuts { publish_now }

fn with_a_and_b() -> Catalog<Text> {
  var site = Catalog<Text>.new()
  site.save_draft("a", "A")
  site.save_draft("b", "B")
  publish_now(edit site, ["a", "b"])
  site
}

fn stored_editions(site: Catalog<Text>) -> Text { json.encode(site.stand_in().editions) }

// Editions 2 and 3 each release both items, and only the last has a new revision.
fn released_three_times() -> Catalog<Text> {
  var site = with_a_and_b()
  publish_now(edit site, ["a", "b"])
  site.save_draft("b", "New")
  publish_now(edit site, ["a", "b"])
  site
}

test "releasing a revision that's already live stores nothing for its item" {
  expect stored_editions(released_three_times()) == `[{"a":1,"b":2},{},{"b":3}]`
}

// The package wrote that catalog when an edition stored all of its release.
test "a file whose editions repeat live revisions opens, and is written without them" {
  site = from_old_file<Catalog<Text>>("oversized_editions")
  expect stored_editions(site) == `[{"a":1,"b":2},{},{"b":3}]`
  expect json.encode(site) == json.encode(released_three_times())
}

test "a release that changes nothing makes an edition, which reads back" {
  var site = with_a_and_b()
  plan = site.plan_withdrawal("a")
  expect publish_now(edit site, ["a", "b"]) == 2
  site = after_trip(site, each(Format.all))
  expect site.latest_edition() == 2 and site.edition(2)?.ids() == ["a", "b"]
  expect site.published("a")?.number == 1 and site.published("b")?.number == 2
  expect site.plan_restore(1, :everything) fails :nothing_to_change
  expect site.withdraw(plan) == 3 and site.edition(3)?.ids() == ["b"]
}
