// Planning a withdrawal, and carrying it out.

import editions { Catalog, Link, Withdrawal }
import ./samples { page_and_picture, published_site }
import ./shortcuts { publish_now, withdraw_now }

test "a withdrawal lists the published items that rely on the item" {
  site = published_site()
  expect site.plan_withdrawal("picture") == Withdrawal {
    id: "picture",
    dependents: ["page", "home"],
    optional_links: [
      Link { source: "blog", target: "page" },
      Link { source: "blog", target: "picture" },
    ],
    drafts: [],
    releases: [],
    based_on: 1,
  }

  expect site.plan_withdrawal("home").dependents == []
}

test "the list goes by the published references, whatever the drafts now say" {
  var site = published_site()
  site.save_draft("page", "no picture any more")
  site.save_draft("blog", "", required: ["picture"])
  plan = site.plan_withdrawal("picture")
  expect plan.dependents == ["page", "home"] and plan.drafts == ["blog"]
}

test "a withdrawal lists the drafts and the releases that rely on the item" {
  var site = published_site()
  site.save_draft("poster", "", required: ["home"])
  site.save_draft("shop", "", required: ["poster"])
  site.save_draft("blog", "", required: ["home"])
  site.save_draft("feed", "", required: ["blog"])  // The published blog will do for this.
  shop = site.freeze(["shop"])
  _ = site.freeze(["feed"])
  home = site.freeze(["home"])

  plan = site.plan_withdrawal("page")
  expect plan.drafts == ["blog", "poster", "shop"] and plan.releases == [shop, home]
}

test "only a published item can be withdrawn" {
  site = page_and_picture()
  expect site.plan_withdrawal("page") fails :not_published("page")
}

test "a withdrawal is one edition, and leaves the drafts and the past alone" {
  var site = published_site()
  expect withdraw_now(edit site, "picture") == 2
  expect site.edition(2)?.ids() == ["blog"]
  expect site.edition(1)?.ids() == ["blog", "home", "page", "picture"]
  expect site.needed_for(["home"]) == ["home", "page", "picture"]
  expect publish_now(edit site, ["home"]) == 3
}

test "items that require each other are withdrawn together" {
  var site = Catalog<Text>.new()
  site.save_draft("a", "", required: ["a", "b"])
  site.save_draft("b", "", required: ["a"])
  publish_now(edit site, ["a"])
  expect site.plan_withdrawal("a").dependents == ["b"]
  withdraw_now(edit site, "a")
  expect site.edition(2)?.ids() == []
}

test "a plan is refused once something else relies on the item, or if it was edited" {
  var site = published_site()
  plan = site.plan_withdrawal("page")
  expect site.withdraw(Withdrawal { ..plan, dependents: [] }) fails :plan_is_out_of_date

  site.save_draft("poster", "", required: ["page"])
  publish_now(edit site, ["poster"])
  expect site.withdraw(plan) fails :plan_is_out_of_date
  expect site.latest_edition() == 2
}

test "a plan is refused when just its links, its drafts or its releases are out of date" {
  var site = published_site()
  site.save_draft("poster", "", required: ["page"])
  site.save_draft("about", "", optional: ["page"])
  before = site.plan_withdrawal("page")

  var after = copy before
  match each("links", "drafts", "releases") {
    "links" => {
      publish_now(edit site, ["about"])
      after.based_on = 2
      after.optional_links.insert(0, Link { source: "about", target: "page" })
    }
    "drafts" => {
      site.save_draft("shop", "", required: ["page"])
      after.drafts.push("shop")
    }
    else => after.releases.push(site.freeze(["poster"]))
  }

  expect site.plan_withdrawal("page") == after
  expect site.withdraw(before) fails :plan_is_out_of_date
  expect site.withdraw(after) succeeds
}

test "what relies on an item in several ways is listed once" {
  var site = Catalog<Text>.new()
  site.save_draft("picture", "", required: ["page"])
  site.save_draft("page", "", required: ["picture", "picture"])
  site.save_draft("home", "", required: ["page", "picture"])
  site.save_draft("blog", "", optional: ["page", "page"])
  publish_now(edit site, ["home", "blog"])
  site.save_draft("poster", "", required: ["page", "picture", "page", "poster"])
  release = site.freeze(["poster", "page"])

  expect site.plan_withdrawal("picture") == Withdrawal {
    id: "picture",
    dependents: ["home", "page"],
    optional_links: [Link { source: "blog", target: "page" }],
    drafts: ["poster"],
    releases: [release],
    based_on: 1,
  }
}

test "a plan outlasts changes that don't touch it, and is refused once the item is gone" {
  var site = published_site()
  plan = site.plan_withdrawal("page")
  site.save_draft("about", "")
  publish_now(edit site, ["about"])
  expect site.withdraw(plan) == 3
  expect site.withdraw(plan) fails :not_published("page")
}

test "a plan holds if the same drafts rely on the item, even by other routes" {
  var site = published_site()
  site.save_draft("poster", "", required: ["home"])
  site.save_draft("flyer", "", required: ["poster"])
  plan = site.plan_withdrawal("home")
  site.save_draft("flyer", "", required: ["home"])
  expect plan.drafts == ["poster", "flyer"]
  expect site.plan_withdrawal("home").drafts == ["flyer", "poster"]
  expect site.withdraw(plan) == 2
}

test "a plan is refused if a dependent's new revision relies on the item by another route" {
  var site = published_site()
  plan = site.plan_withdrawal("picture")
  site.save_draft("home", "", required: ["picture"])
  publish_now(edit site, ["home"])
  expect plan.dependents == ["page", "home"]
  expect site.plan_withdrawal("picture").dependents == ["home", "page"]
  expect site.withdraw(plan) fails :plan_is_out_of_date
}

test "a plan doesn't take down a revision that came out after it was used" {
  var site = published_site()
  plan = site.plan_withdrawal("home")
  expect site.withdraw(plan) == 2

  site.save_draft("home", "rewritten")
  publish_now(edit site, ["home"])
  expect site.withdraw(plan) fails :plan_is_out_of_date
  expect site.published("home")?.content == "rewritten"
}

test "a plan is refused if its edition didn't have the item, or hasn't come out" {
  var site = published_site()
  plan = Withdrawal { ..site.plan_withdrawal("home"), based_on: each(0, 2, 1 << 56) }
  expect site.withdraw(plan) fails :plan_is_out_of_date
}
