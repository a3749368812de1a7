// Holds an item back from a release.

import editions { Catalog, Link, ReleaseId, Revision }
import json
import ./helpers { after_any_trip, from_old_file, items_in, items_of, old_file }
import ./samples { in_review }
import ./shortcuts { publish_now, restore_now, withdraw_now }

const reviewed = ReleaseId(2)

test "a new release replaces the old one, and from an older file too" {
  var site = in_review()
  if each(false, true) { site = from_old_file<Catalog<Text>>("before_holding_back") }
  rest = site.hold_back(reviewed, "news")
  expect Int(rest) == 3 and items_of(site, rest) == "birds 4, walks 5, (heron 2), (map 3)"
  expect site.pending_releases() == [rest]
  expect site.publish(reviewed) fails :not_pending
  expect site.publish(rest) == 2
  expect items_in(site, 2) == "birds 4, heron 2, map 3, walks 5"
  expect site.draft("news")?.number == 6
  expect publish_now(edit site, ["news"]) == 3
}

test "the rest stays as it was frozen, whatever has become of the drafts" {
  var site = in_review()
  expect site.save_draft("walks", "Unfinished") == 7
  site.discard_draft("map")
  site = after_any_trip(site)
  rest = site.hold_back(reviewed, "birds")
  site = after_any_trip(site)
  expect Int(rest) == 3 and items_of(site, rest) == "walks 5, news 6, (map 3)"
  expect site.publish(rest) == 2
  expect items_in(site, 2) == "birds 1, map 3, news 6, walks 5"
  expect site.draft("walks")?.number == 7
}

test "one item after another can be held back, but not the last that was chosen" {
  var site = in_review()
  third = site.hold_back(reviewed, "walks")
  expect Int(third) == 3 and items_of(site, third) == "birds 4, news 6, (heron 2)"
  fourth = site.hold_back(third, "birds")
  expect Int(fourth) == 4 and items_of(site, fourth) == "news 6"
  expect site.release(fourth)?.held_back.keys() == ["walks", "birds"]
  expect site.hold_back(fourth, "news") fails :no_chosen_item_left("news")
  expect site.pending_releases() == [fourth]
}

test "a refused call changes nothing, and uses up no id" {
  var site = in_review()
  expect site.hold_back(ReleaseId(1), "nobody") fails :not_pending
  expect site.hold_back(reviewed, "nobody") fails :not_in_release("nobody")
  expect json.encode(site) == json.encode(in_review())
  expect site.freeze(["news"]) == ReleaseId(3)
}

test "the rest can go out after an urgent fix to the item" {
  var site = in_review()
  expect site.save_draft("birds", "Fixed") == 7
  expect publish_now(edit site, ["birds"]) == 2
  expect site.publish(reviewed) fails :superseded("birds")
  rest = site.hold_back(reviewed, "birds")
  expect Int(rest) == 4 and site.publish(rest) == 3
  expect items_in(site, 3) == "birds 7, map 3, news 6, walks 5"
}

test "a plan that listed the old release is out of date" {
  var site = in_review()
  plan = site.plan_withdrawal("birds")
  expect plan.releases == [reviewed]
  _ = site.hold_back(reviewed, "news")
  expect site.withdraw(plan) fails :plan_is_out_of_date
  expect site.plan_withdrawal("birds").releases == [ReleaseId(3)]
}

test "items that only require each other don't stay" {
  var site = Catalog<Text>.new()
  site.save_draft("logo", "")
  site.save_draft("prices", "", required: ["terms"])
  site.save_draft("terms", "", required: ["prices"])
  site.save_draft("shop", "", required: ["prices", "logo"])
  site.save_draft("about", "", required: ["logo"])
  all = site.freeze(["shop", "about"])
  expect site.release(all)?.revisions.size == 5
  rest = site.hold_back(all, "shop")
  expect Int(rest) == 2 and items_of(site, rest) == "about 5, (logo 1)"
}

test "what stays is listed nearest first, by the routes that are left" {
  var site = Catalog<Text>.new()
  for id in ["far", "near"] { site.save_draft(id, "") }
  site.save_draft("middle", "", required: ["far"])
  site.save_draft("short", "", required: ["far"])
  site.save_draft("long", "", required: ["middle", "near"])
  site.save_draft("also", "", optional: ["far"])
  all = site.freeze(["short", "long", "also"])
  site = after_any_trip(site)
  rest = site.hold_back(all, "short")
  expect items_of(site, rest) == "long 5, also 6, (middle 3), (near 2), (far 1)"
}

test "a file whose revisions were sorted gives the same order" {
  var site = json.decode_saved<Catalog<Text>>(
    old_file("before_holding_back", :as_json).replace(
      `{"birds":4,"walks":5,"news":6,"heron":2,"map":3}`,
      `{"birds":4,"heron":2,"map":3,"news":6,"walks":5}`,
    )
  )

  expect items_of(site, reviewed) == "birds 4, (heron 2), (map 3), news 6, walks 5"
  rest = site.hold_back(reviewed, "birds")
  expect items_of(site, rest) == "walks 5, news 6, (map 3)"
}

test "the last chosen item can't be held back, even if pulled-in items would be left" {
  var site = in_review()
  birds = site.freeze(["birds"])
  before = json.encode(site)
  expect site.hold_back(birds, "birds") fails :no_chosen_item_left("birds")
  expect json.encode(site) == before
}

test "a release waits for an unpublished item that it requires, chosen or not" {
  var site = in_review()
  site.save_draft("license", "")
  site.save_draft("map", "map.png", required: ["license"])
  all = site.freeze(each(["walks", "news"], ["walks", "news", "map"]))
  without_map = site.hold_back(all, "map")
  expect items_of(site, without_map) == "walks 5, news 6"
  rest = site.hold_back(without_map, "news")
  site = after_any_trip(site)
  expect site.publish(rest) fails :broken_reference(link)
    and link == Link { source: "walks", target: "map" }
  expect items_of(site, reviewed) == items_of(in_review(), reviewed)

  expect site.save_draft("map", "better.png") == 9
  publish_now(edit site, ["map"])
  site = after_any_trip(site)
  expect site.publish(rest) == 3 and items_in(site, 3) == "birds 1, map 9, walks 5"
}

test "an item that's held back from one release can go out in another, which ends the wait" {
  var site = Catalog<Text>.new()
  site.save_draft("pic", "")
  for id in ["a", "b"] { site.save_draft(id, "", required: ["pic"]) }
  (first, second) = (site.freeze(["a"]), site.freeze(["b"]))
  waiting = site.hold_back(first, "pic")
  expect [Int(first), Int(second), Int(waiting)] == [1, 2, 3]
  expect site.publish(waiting) fails :broken_reference(Link { source: "a", target: "pic" })

  expect site.publish(second) == 1 and items_in(site, 1) == "b 3, pic 1"
  expect site.publish(waiting) == 2 and items_in(site, 2) == "a 2, b 3, pic 1"
}

test "the rest can go out after an urgent fix to an item that was pulled in" {
  var site = in_review()
  expect site.save_draft("heron", "fixed.jpg") == 7
  publish_now(edit site, ["heron"])
  expect site.publish(reviewed) fails :superseded("heron")
  rest = site.hold_back(reviewed, "heron")
  site = after_any_trip(site)
  expect site.publish(rest) == 3
  expect items_in(site, 3) == "birds 4, heron 7, map 3, news 6, walks 5"
}

test "a pulled-in item stays even if it has been published since" {
  var site = in_review()
  site.save_draft("heron", "fixed.jpg")
  publish_now(edit site, ["heron"])
  rest = site.hold_back(reviewed, "news")
  site = after_any_trip(site)
  expect items_of(site, rest) == "birds 4, walks 5, (heron 2), (map 3)"
  expect site.publish(rest) fails :superseded("heron")
}

test "nothing is pulled in for a required item that has been withdrawn since" {
  var site = in_review()
  walks = site.freeze(["walks", "news"])
  withdraw_now(edit site, "birds")
  rest = site.hold_back(walks, "news")
  site = after_any_trip(site)
  expect items_of(site, rest) == "walks 5, (map 3)"
  expect site.publish(rest) fails :broken_reference(link) and link.target == "birds"
}

test "holding another item back doesn't bring back one that was withdrawn during the review" {
  var site = in_review()
  withdraw_now(edit site, "birds")
  rest = site.hold_back(reviewed, "news")
  site = after_any_trip(site)
  expect site.publish(rest) fails :withdrawn("birds")
}

test "a restored item stops the release until that very item is held back" {
  var site = in_review()
  publish_now(edit site, ["news"])
  restore_now(edit site, 1, :only(["news"]))
  third = site.hold_back(reviewed, "birds")
  site = after_any_trip(site)
  expect site.publish(third) fails :restored("news")
  fourth = site.hold_back(third, "news")
  expect site.publish(fourth) == 4 and items_in(site, 4) == "birds 1, map 3, walks 5"
}

test "a restore's plan lists the new release, and not for an item that was held back" {
  var site = in_review()
  publish_now(edit site, ["news"])
  plan = site.plan_restore(1, :only(["news"]))
  third = site.hold_back(reviewed, "birds")
  expect site.restore(plan) fails :plan_is_out_of_date
  expect site.plan_restore(1, :only(["news"])).releases == [third]
  fourth = site.hold_back(third, "news")
  expect site.plan_restore(1, :only(["news"])).releases == []
  expect site.discard_release(fourth) and site.pending_releases() == []
}

fn save_again(edit site: Catalog<Text>, id: Str, revision: Revision<Text>) -> Int {
  site.save_draft(id, revision.content, revision.required, revision.optional)
}

// This is the way out that README.md gives.
test "a reviewed page that a mended item requires goes out as a new revision" {
  var site = Catalog<Text>.new()
  site.save_draft("prices", "Reviewed", required: ["terms"])
  site.save_draft("terms", "Faulty", required: ["prices"])
  site.save_draft("about", "About")
  first = site.freeze(["prices", "terms", "about"])
  site.save_draft("prices", "Unfinished", required: ["terms"])
  waiting = site.hold_back(first, "terms")
  expect site.save_draft("terms", "Mended", required: ["prices"]) == 5

  unfinished = copy try site.draft("prices")
  approved = copy (try site.release(waiting)).revisions["prices"].value
  expect save_again(edit site, "prices", approved) == 6
  mended = site.freeze(["terms"])
  expect save_again(edit site, "prices", unfinished) == 7
  expect site.publish(mended) == 1 and items_in(site, 1) == "prices 6, terms 5"
  expect site.published("prices")?.content == "Reviewed"

  expect site.publish(waiting) fails :superseded("prices")
  rest = site.hold_back(waiting, "prices")
  expect [Int(waiting), Int(mended), Int(rest)] == [2, 3, 4]
  expect site.publish(rest) == 2 and items_in(site, 2) == "about 3, prices 6, terms 5"
  expect site.draft("prices") == Revision { ..unfinished, number: 7 }
}
