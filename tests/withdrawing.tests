// Planning a withdrawal, and carrying it out.

import editions { Catalog, Link, Withdrawal }
import ./helpers { after_any_trip, items_in, items_of }
import ./samples { page_and_picture, published_site }
import ./shortcuts { publish_now, withdraw_now }

test "a withdrawal lists the published items that rely on the item" {
  site = published_site()
  expect site.plan_withdrawal("picture") == Withdrawal {
    id: "picture",
    dependents: ["page", "home"],
    optional_links: [
      Link { source: "blog", target: "page" },
      Link { source: "blog", target: "picture" },
    ],
    drafts: [],
    releases: [],
    based_on: 1,
  }

  expect site.plan_withdrawal("home").dependents == []
}

test "the list goes by the published references, whatever the drafts now say" {
  var site = published_site()
  site.save_draft("page", "no picture any more")
  site.save_draft("blog", "", required: ["picture"])
  plan = site.plan_withdrawal("picture")
  expect plan.dependents == ["page", "home"] and plan.drafts == ["blog"]
}

test "a withdrawal lists the drafts and the releases that rely on the item" {
  var site = published_site()
  site.save_draft("poster", "", required: ["home"])
  site.save_draft("shop", "", required: ["poster"])
  site.save_draft("blog", "", required: ["home"])
  site.save_draft("feed", "", required: ["blog"])  // The published blog will do for this.
  shop = site.freeze(["shop"])
  _ = site.freeze(["feed"])
  home = site.freeze(["home"])

  plan = site.plan_withdrawal("page")
  expect plan.drafts == ["blog", "poster", "shop"] and plan.releases == [shop, home]
}

test "a pending release's optional link isn't listed, and doesn't hold it up" {
  var site = Catalog<Text>.new()
  site.save_draft("pic", "")
  publish_now(edit site, ["pic"])
  site.save_draft("page", "", optional: ["pic"])
  release = site.freeze(["page"])

  plan = site.plan_withdrawal("pic")
  expect plan.dependents == [] and plan.optional_links == []
  expect plan.drafts == [] and plan.releases == []
  expect site.withdraw(plan) == 2
  expect site.publish(release) == 3 and items_in(site, 3) == "page 2"
}

test "only a published item can be withdrawn" {
  site = page_and_picture()
  expect site.plan_withdrawal("page") fails :not_published("page")
}

test "a withdrawal is one edition, and leaves the drafts and the past alone" {
  var site = published_site()
  expect withdraw_now(edit site, "picture") == 2
  expect site.edition(2)?.ids() == ["blog"]
  expect site.edition(1)?.ids() == ["blog", "home", "page", "picture"]
  expect site.needed_for(["home"]) == ["home", "page", "picture"]
  expect publish_now(edit site, ["home"]) == 3
}

test "a later release pulls a withdrawn item back in, unless its draft was discarded" {
  var site = Catalog<Text>.new()
  site.save_draft("pic", "")
  site.save_draft("page", "", required: ["pic"])
  expect publish_now(edit site, ["page"]) == 1
  expect withdraw_now(edit site, "pic") == 2 and items_in(site, 2) == ""
  expect site.save_draft("page", "", required: ["pic"]) == 3

  var without_draft = copy site
  without_draft.discard_draft("pic")
  expect without_draft.freeze(["page"]) fails :no_draft(["pic"])

  release = site.freeze(["page"])
  expect items_of(site, release) == "page 3, (pic 1)"
  expect site.publish(release) == 3 and items_in(site, 3) == "page 3, pic 1"
}

test "items that require each other are withdrawn together" {
  var site = Catalog<Text>.new()
  site.save_draft("a", "", required: ["a", "b"])
  site.save_draft("b", "", required: ["a"])
  publish_now(edit site, ["a"])
  expect site.plan_withdrawal("a").dependents == ["b"]
  withdraw_now(edit site, "a")
  expect site.edition(2)?.ids() == []
}

test "what relies on an item in several ways is listed once" {
  var site = Catalog<Text>.new()
  site.save_draft("picture", "", required: ["page"])
  site.save_draft("page", "", required: ["picture", "picture"])
  site.save_draft("home", "", required: ["page", "picture"])
  site.save_draft("blog", "", optional: ["page", "page"])
  publish_now(edit site, ["home", "blog"])
  site.save_draft("poster", "", required: ["page", "picture", "page", "poster"])
  release = site.freeze(["poster", "page"])

  expect site.plan_withdrawal("picture") == Withdrawal {
    id: "picture",
    dependents: ["home", "page"],
    optional_links: [Link { source: "blog", target: "page" }],
    drafts: ["poster"],
    releases: [release],
    based_on: 1,
  }
}

// The rest is about which changes a plan outlasts, and which put it out of date.

// Edition 1 has "birds", and the "heron" that it requires.
fn birds_and_heron() -> Catalog<Text> {
  var site = Catalog<Text>.new()
  site.save_draft("heron", "unlicensed")
  site.save_draft("birds", "Birds", required: ["heron"])
  publish_now(edit site, ["birds"])
  site
}

// Saves a new draft of one of those, with the same references.
fn correct(edit site: Catalog<Text>, id: Str) {
  site.save_draft(id, "corrected", required: if id == "birds" { ["heron"] } else { [] })
}

test "a plan outlasts other editions, a live revision going out again, new drafts and a save" {
  var site = birds_and_heron()
  plan = site.plan_withdrawal("heron")
  site.save_draft("about", "About")
  expect publish_now(edit site, ["about"]) == 2 and publish_now(edit site, ["heron"]) == 3
  site.save_draft("heron", "licensed")

  site = after_any_trip(site)
  expect site.withdraw(plan) == 4 and site.edition(4)?.ids() == ["about"]
  expect site.withdraw(plan) fails :not_published("heron")
}

test "a plan holds if the same drafts rely on the item, even by other routes" {
  var site = published_site()
  site.save_draft("poster", "", required: ["home"])
  site.save_draft("flyer", "", required: ["poster"])
  plan = site.plan_withdrawal("home")
  site.save_draft("flyer", "", required: ["home"])
  expect plan.drafts == ["poster", "flyer"]
  expect site.plan_withdrawal("home").drafts == ["flyer", "poster"]
  expect site.withdraw(plan) == 2
}

test "a plan is refused once something else relies on the item, or if it was edited" {
  var site = published_site()
  plan = site.plan_withdrawal("page")
  expect site.withdraw(Withdrawal { ..plan, dependents: [] }) fails :plan_is_out_of_date

  site.save_draft("poster", "", required: ["page"])
  publish_now(edit site, ["poster"])
  expect site.withdraw(plan) fails :plan_is_out_of_date
  expect site.latest_edition() == 2
}

test "a plan is refused when just its links, its drafts or its releases are out of date" {
  var site = published_site()
  site.save_draft("poster", "", required: ["page"])
  site.save_draft("about", "", optional: ["page"])
  before = site.plan_withdrawal("page")

  var after = copy before
  match each("links", "drafts", "releases") {
    "links" => {
      publish_now(edit site, ["about"])
      after.based_on = 2
      after.optional_links.insert(0, Link { source: "about", target: "page" })
    }
    "drafts" => {
      site.save_draft("shop", "", required: ["page"])
      after.drafts.push("shop")
    }
    else => after.releases.push(site.freeze(["poster"]))
  }

  expect site.plan_withdrawal("page") == after
  expect site.withdraw(before) fails :plan_is_out_of_date
  expect site.withdraw(after) succeeds
}

test "a plan is refused once the item or a dependent is published in another revision" {
  var site = birds_and_heron()
  plan = site.plan_withdrawal("heron")
  id = each("birds", "heron")
  correct(edit site, id)
  expect publish_now(edit site, [id]) == 2

  fresh = site.plan_withdrawal("heron")
  expect fresh.dependents == plan.dependents and fresh.optional_links == plan.optional_links
  expect fresh.drafts == plan.drafts and fresh.releases == plan.releases
  expect site.withdraw(plan) fails :plan_is_out_of_date
}

test "a plan is refused if a dependent's new revision relies on the item by another route" {
  var site = published_site()
  plan = site.plan_withdrawal("picture")
  site.save_draft("home", "", required: ["picture"])
  publish_now(edit site, ["home"])
  expect plan.dependents == ["page", "home"]
  expect site.plan_withdrawal("picture").dependents == ["home", "page"]
  expect site.withdraw(plan) fails :plan_is_out_of_date
}

test "a plan is refused if a dependent dropped its reference and then took it up again" {
  var site = birds_and_heron()
  plan = site.plan_withdrawal("heron")
  site.save_draft("birds", "Birds")
  expect publish_now(edit site, ["birds"]) == 2
  site.save_draft("birds", "Birds", required: ["heron"])
  expect publish_now(edit site, ["birds"]) == 3

  site = after_any_trip(site)
  expect site.withdraw(plan) fails :plan_is_out_of_date
}

test "a plan that was carried out doesn't work again when its items come back" {
  var site = birds_and_heron()
  id = each("birds", "heron")  // Only the heron has a dependent.
  plan = site.plan_withdrawal(id)
  expect site.withdraw(plan) == 2
  expect site.withdraw(plan) fails :not_published(named) and named == id

  if each(false, true) { correct(edit site, id) }
  expect publish_now(edit site, ["birds"]) == 3
  site = after_any_trip(site)
  expect site.withdraw(plan) fails :plan_is_out_of_date
  expect site.latest_edition() == 3 and site.edition(3)?.ids() == ["birds", "heron"]
  expect site.published(id) == site.draft(id)
  expect withdraw_now(edit site, id) == 4
}

test "a plan is refused if its edition didn't have the item, or hasn't come out" {
  var site = published_site()
  plan = Withdrawal { ..site.plan_withdrawal("home"), based_on: each(0, 2, 1 << 56) }
  expect site.withdraw(plan) fails :plan_is_out_of_date
}
