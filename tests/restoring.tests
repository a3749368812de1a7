// Restores items as a past edition had them.

import editions { Catalog, Change, Link, Restore }
import json
import ./helpers { Format, after_any_trip, after_trip, from_old_file, items_in, passes_checks }
import ./samples { after_a_mistake }
import ./shortcuts { publish_now, restore_now, withdraw_now }

fn chosen(id: Str, before: Int?, after: Int?) -> Change {
  Change { id, before, after, is_chosen: true }
}

fn brought_back(id: Str, after: Int) -> Change {
  Change { id, before: none, after, is_chosen: false }
}

fn link(source: Str, target: Str) -> Link { Link { source, target } }

// What it takes to restore everything to edition 1.
fn all_undone() -> List<Change> {
  [chosen("birds", 5, 2), chosen("heron", none, 1), chosen("home", 6, 3), chosen("promo", 4, none)]
}

fn sources(site: Catalog<Text>) -> List<Size?> {
  List.filled_by(site.latest_edition() + 1, number => site.edition(number)?.restored_from())
}

test "everything is restored as one edition, just once, and from an old file too" {
  var site = after_a_mistake()
  if each(false, true) { site = from_old_file<Catalog<Text>>("before_restores") }
  plan = site.plan_restore(1, :everything)
  expect plan.changes == all_undone() and plan.drafts == ["birds"]
  expect plan.optional_links == [] and plan.releases == []

  expect site.restore(plan) == 4
  expect items_in(site, 4) == "birds 2, heron 1, home 3"
  ids = ["birds", "heron", "home", "promo"]
  expect ids.all(id => site.edition(4)?.get(id) == site.edition(1)?.get(id))
  expect sources(site) == [none, none, none, none, 1]
  expect ids.map(id => site.draft(id)?.number) == [5, 7, 6, 4]
  expect site.restore(plan) fails :plan_is_out_of_date

  expect restore_now(edit site, 3, :everything) == 5
  expect site.plan_restore(1, :everything) == Restore { ..plan, based_on: 5 }
  expect site.restore(plan) fails :plan_is_out_of_date
}

test "an unpublished item that's required comes back, and a live one stays as it is" {
  var site = after_a_mistake()
  var with_heron = copy site
  plan = site.plan_restore(1, :only(["birds"]))
  expect plan.changes == [chosen("birds", 5, 2), brought_back("heron", 1)]
  expect plan.optional_links == [] and plan.drafts == [] and plan.releases == []
  expect site.restore(plan) == 4 and items_in(site, 4) == "birds 2, heron 1, home 6, promo 4"

  publish_now(edit with_heron, ["heron"])
  shorter = with_heron.plan_restore(1, :only(["birds"]))
  expect shorter.changes == [chosen("birds", 5, 2)]
  expect with_heron.restore(shorter) == 5 and with_heron.published("heron")?.number == 7
}

test "an item can't be withdrawn from under a live one that wasn't chosen" {
  site = after_a_mistake()
  expect site.plan_restore(1, :only(["promo"])) fails :still_required(links)
    and links == [link("birds", "promo")]

  plan = site.plan_restore(1, :only(["promo", "birds"]))
  expect plan.changes == [chosen("birds", 5, 2), brought_back("heron", 1), chosen("promo", 4, none)]
  expect plan.optional_links == [link("home", "promo")]
  expect plan.drafts == ["birds"] and plan.releases == []
}

test "a restore needs an edition that exists, and something to change" {
  site = after_a_mistake()
  for edition in [4, -1, Int.max_value(), Int.min_value()] {
    expect site.plan_restore(edition, :everything) fails :no_such_edition(named)
      and named == edition
    expect site.plan_restore(edition, :only([])) fails :no_such_edition(_)
  }

  expect site.plan_restore(3, :everything) fails :nothing_to_change
  expect site.plan_restore(1, :only([])) fails :nothing_to_change
  expect site.plan_restore(1, :only(["nobody"])) fails :nothing_to_change
  expect Catalog<Text>.new().plan_restore(0, :everything) fails :nothing_to_change
}

test "restoring everything to edition 0 withdraws it all" {
  var site = after_a_mistake()
  plan = site.plan_restore(0, :everything)
  expect plan.changes
    == [chosen("birds", 5, none), chosen("home", 6, none), chosen("promo", 4, none)]
  expect plan.optional_links == [] and plan.drafts == [] and plan.releases == []
  expect site.restore(plan) == 4 and items_in(site, 4) == "" and sources(site)[4] == 0
}

test "required items come back through each other, but not through a live or an optional one" {
  var site = Catalog<Text>.new()
  site.save_draft("page", "", required: ["gallery", "menu"], optional: ["blog"])
  site.save_draft("gallery", "", required: ["picture", "picture"])
  site.save_draft("picture", "", required: ["gallery"])
  site.save_draft("menu", "", required: ["icon"])
  for id in ["icon", "blog"] { site.save_draft(id, "") }
  publish_now(edit site, ["page", "blog"])
  site.save_draft("menu", "no icon")
  publish_now(edit site, ["menu"])
  for id in ["picture", "icon", "blog"] { withdraw_now(edit site, id) }
  site.save_draft("gallery", "unfinished", required: ["icon"])
  site.discard_draft("picture")

  expect site.plan_restore(1, :only(["page", "nobody", "page"])).changes
    == [brought_back("gallery", 2), chosen("page", none, 1), brought_back("picture", 3)]
}

test "a refusal lists every reference that's in the way, once each and sorted" {
  var site = Catalog<Text>.new()
  site.save_draft("z", "", required: ["y", "x", "y"])
  site.save_draft("a", "", required: ["z", "y"])
  site.save_draft("y", "", required: ["x"])
  site.save_draft("x", "")
  publish_now(edit site, ["z", "a"])
  expect site.plan_restore(0, :only(["y", "x"])) fails :still_required(links)
    and links == [link("a", "y"), link("z", "x"), link("z", "y")]
}

test "links are those of the revisions that would be live afterward" {
  var site = Catalog<Text>.new()
  site.save_draft("old", "", optional: ["y", "x", "y"])
  site.save_draft("back", "", optional: ["x"])
  site.save_draft("new", "")
  publish_now(edit site, ["old", "back", "new"])
  withdraw_now(edit site, "back")
  site.save_draft("old", "")
  for id in ["new", "kept", "x", "y"] { site.save_draft(id, "", optional: ["x"]) }
  publish_now(edit site, ["y", "x", "old", "new", "kept"])

  expect site.plan_restore(1, :only(["old", "back", "new", "x", "y"])).optional_links
    == [link("back", "x"), link("kept", "x"), link("old", "x"), link("old", "y")]
}

test "drafts are followed through just the items that would be unpublished afterward" {
  var site = after_a_mistake()
  site.save_draft("heron", "", required: ["promo"])
  site.save_draft("poster", "", required: ["heron"])  // The restored heron will do for this.
  site.save_draft("shop", "", required: ["promo"])
  site.save_draft("ad", "", required: ["shop"])
  site.save_draft("promo", "", required: ["shop"])
  expect site.plan_restore(1, :everything).drafts == ["ad", "birds", "heron", "shop"]
}

test "a release is listed if it holds a changed item, but not if it only requires one that stays" {
  var site = after_a_mistake()
  site.save_draft("poster", "", required: ["birds"])
  site.save_draft("about", "", required: ["promo"])
  site.save_draft("blog", "", required: ["heron"])
  _ = site.freeze(["poster"])
  (about, blog, home) = (site.freeze(["about"]), site.freeze(["blog"]), site.freeze(["home"]))
  expect site.plan_restore(1, :only(["birds"])).releases == [blog]
  expect site.plan_restore(1, :everything).releases == [about, blog, home]
}

test "a release that holds a restored item is refused for good, and later ones work" {
  var site = after_a_mistake()
  birds = site.freeze(["birds"])
  site.save_draft("about", "About", required: ["promo"])
  about = site.freeze(["about"])
  site.save_draft("contact", "Contact")
  contact = site.freeze(["contact"])

  plan = site.plan_restore(1, :everything)
  expect plan.changes == all_undone() and plan.optional_links == []
  expect plan.drafts == ["about", "birds"] and plan.releases == [birds, about]
  expect site.restore(plan) == 4
  expect site.publish(about) fails :broken_reference(Link { source: "about", target: "promo" })
  expect site.publish(contact) == 5

  again = site.freeze(["birds"])
  expect site.release(again)?.revisions.map((id, frozen) => "{id} {frozen.number}")
    == ["birds 5", "promo 4"]
  expect site.publish(again) == 6

  site = after_any_trip(site)
  expect site.publish(birds) fails :restored("birds")
  expect site.publish(about) == 7  // The restore changed none of its own items.
}

test "a restore stops a release whichever way it changes the item, even if it's undone" {
  var site = after_a_mistake()
  id = each("heron", "home", "promo")
  release = site.freeze([id])
  restore_now(edit site, 1, :everything)
  if each(false, true) { restore_now(edit site, 3, :everything) }
  expect site.publish(release) fails :restored(named) and named == id
}

test "a release that's frozen straight after a restore is only stopped by the next one" {
  var site = after_a_mistake()
  restore_now(edit site, 1, :only(["home"]))
  release = site.freeze(["home"])
  site = after_any_trip(site)
  restore_now(edit site, 1, :only(["birds", "home"]))  // This leaves the home page alone.
  expect site.obstacle_to(release) is none

  restore_now(edit site, 2, :only(["home"]))
  expect site.obstacle_to(release) == :restored("home")
}

test "a plan is out of date once its lists would differ, and outlasts other changes" {
  var site = after_a_mistake()
  (whole, birds) = (site.plan_restore(1, :everything), site.plan_restore(1, :only(["birds"])))
  site.save_draft("about", "About")
  expect publish_now(edit site, ["about"]) == 4
  site.save_draft("birds", "Rewritten")
  site = after_any_trip(site)
  expect site.restore(whole) fails :plan_is_out_of_date

  var with_release = copy site
  expect site.restore(birds) == 5

  _ = with_release.freeze(["birds"])
  before = json.encode(with_release)
  expect with_release.restore(birds) fails :plan_is_out_of_date
  expect json.encode(with_release) == before
}

test "a plan outlasts a live revision going out again, and an unrelated item that came and went" {
  var site = after_a_mistake()
  plan = site.plan_restore(1, :everything)
  site.save_draft("about", "About")
  publish_now(edit site, ["birds", "about"])
  withdraw_now(edit site, "about")
  expect site.restore(plan) == 6
}

test "an edition that changed nothing can be restored, and doesn't put a plan out of date" {
  var site = Catalog<Text>.new()
  site.save_draft("a", "first")
  expect publish_now(edit site, ["a"]) == 1 and publish_now(edit site, ["a"]) == 2
  site.save_draft("a", "second")
  expect publish_now(edit site, ["a"]) == 3
  plan = site.plan_restore(2, :everything)
  expect plan.changes == [chosen("a", 2, 1)]
  expect publish_now(edit site, ["a"]) == 4

  site = after_trip(site, each(Format.all))
  expect site.restore(plan) == 5 and items_in(site, 5) == "a 1"
  expect sources(after_trip(site, each(Format.all))) == [none, none, none, none, none, 2]
}

test "a plan is out of date if an item that it brings back has come and gone" {
  var site = after_a_mistake()
  plan = site.plan_restore(1, :only(["birds"]))
  publish_now(edit site, ["heron"])
  withdraw_now(edit site, "heron")
  expect site.plan_restore(1, :only(["birds"])) == Restore { ..plan, based_on: 5 }
  expect site.restore(plan) fails :plan_is_out_of_date
}

test "a plan is out of date if a new item links to, requires or has a draft that needs one that goes" {
  var site = after_a_mistake()
  plan = site.plan_restore(1, :only(["birds", "promo"]))
  kind = each("link", "requirement", "draft")
  site.save_draft("ad", "", required: if kind == "link" { [] } else { ["promo"] }, optional: [
    "promo",
  ])
  if kind != "draft" { publish_now(edit site, ["ad"]) }
  expect site.restore(plan) fails :plan_is_out_of_date
}

test "a plan is refused if it was edited" {
  var site = after_a_mistake()
  plan = site.plan_restore(1, :everything)
  edited = each(
    Restore { ..plan, changes: [] },
    Restore { ..plan, changes: plan.changes[1..] },
    Restore { ..plan, edition: 0 },
    Restore { ..plan, edition: 4 },
    Restore { ..plan, choice: :only(["birds", "home", "promo"]) },
    Restore { ..plan, based_on: 4 },
  )

  expect site.restore(edited) fails :plan_is_out_of_date
}

test "a restore puts a withdrawal's plan out of date, even if it's undone" {
  var site = after_a_mistake()
  plan = site.plan_withdrawal("home")
  expect restore_now(edit site, 1, :only(["home"])) == 4
  expect restore_now(edit site, 3, :only(["home"])) == 5
  site = after_any_trip(site)
  expect site.withdraw(plan) fails :plan_is_out_of_date
}

test "a file remembers a restore, and is refused if it misreports one" {
  var site = after_a_mistake()
  restore_now(edit site, 1, :everything)
  expect sources(after_any_trip(site)) == [none, none, none, none, 1]
  text = json.encode(site)
  expect text.count(`"content":`) == 7 and text.ends_with(`,"restores":[[4,1]]}`)

  damaged =
    text.replace(`,"restores":[[4,1]]`, each(`,"restores":[[4,2]]`, `,"restores":[[4,4]]`, ""))
  expect not passes_checks(damaged)
}
