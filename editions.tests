import ./tests/shortcuts { publish_now, restore_now, withdraw_now }

test "a draft keeps its content and its references" {
  var site = Catalog<Text>.new()
  site.save_draft("page", "Hello", required: ["picture"], optional: ["blog"])
  page = site.draft("page") else panic("it was saved")
  expect page.content == "Hello" and page.required == ["picture"] and page.optional == ["blog"]
  expect site.draft("picture") is none
}

test "each save replaces the draft, and gets a number that was never used" {
  var site = Catalog<Text>.new()
  expect site.save_draft("page", "first") == 1
  expect site.save_draft("page", "second") == 2
  expect site.draft("page")?.content == "second"
  expect site.discard_draft("page") and not site.discard_draft("page")
  expect site.save_draft("page", "third") == 3
}

test "drafts are listed in order" {
  var site = Catalog<Int>.new()
  for id in ["c", "a", "d", "b"] { site.save_draft(id, 0) }
  site.discard_draft("a")
  expect site.draft_ids() == ["b", "c", "d"]
}

unique type Original { title: Text }

test "content doesn't have to be something that can be copied" {
  var vault = Catalog<Original>.new()
  vault.save_draft("deed", Original { title: "Deed" })
  expect vault.draft("deed")?.content.title == "Deed"

  vault.save_draft("will", Original { title: "Will" })
  both = vault.freeze(["deed", "will"])
  release = vault.hold_back(both, "will")
  _ = vault.publish(release)
  withdraw_now(edit vault, "deed")
  restore_now(edit vault, 1, :everything)
  expect vault.published("deed")?.content.title == "Deed"
}

test "a page needs the drafts that it requires, and theirs, but not the optional ones" {
  var site = Catalog<Text>.new()
  site.save_draft("page", "", required: ["picture", "menu"], optional: ["blog"])
  site.save_draft("picture", "", required: ["license"])
  for id in ["menu", "license", "blog"] { site.save_draft(id, "") }
  expect site.needed_for(["page"]) == ["page", "picture", "menu", "license"]
  expect site.needed_for(["picture"]) == ["picture", "license"]
  expect site.needed_for([]) == []
}

test "cycles and repeats list each item once" {
  var site = Catalog<Text>.new()
  site.save_draft("a", "", required: ["a", "b", "b"])
  site.save_draft("b", "", required: ["a"])
  expect site.needed_for(["b", "b"]) == ["b", "a"]
}

test "an item that nobody has written yet is needed too" {
  var site = Catalog<Text>.new()
  site.save_draft("page", "", required: ["picture"])
  expect site.needed_for(["page"]) == ["page", "picture"]
}

// A page that requires a picture. Both are only drafts.
fn page_and_picture() -> Catalog<Text> {
  var site = Catalog<Text>.new()
  site.save_draft("picture", "a heron")
  site.save_draft("page", "Birds", required: ["picture"])
  site
}

fn frozen_contents(site: Catalog<Text>, id: ReleaseId) -> List<Text> {
  release = site.release(id) else panic("it isn't pending")
  release.revisions.map((item, revision) => "{item}: {revision.content}")
}

test "a release keeps the revisions that it froze" {
  var site = page_and_picture()
  release = site.freeze(["page"])
  site.save_draft("page", "Fish")
  site.discard_draft("picture")
  expect frozen_contents(site, release) == ["page: Birds", "picture: a heron"]
  expect site.release(release)?.chosen == Set<Text>.of(["page"])
}

test "a release can't be frozen without all of its drafts" {
  var site = page_and_picture()
  site.save_draft("picture", "a heron", required: ["license"], optional: ["credits"])
  expect site.freeze(["page", "typo"]) fails :no_draft(["typo", "license"])
  expect site.freeze([]) fails :nothing_chosen
  expect site.pending_releases() == []
}

test "a discarded release's id isn't used again" {
  var site = page_and_picture()
  first = site.freeze(["page"])
  second = site.freeze(["picture"])
  third = site.freeze(["page"])
  expect site.discard_release(first) and not site.discard_release(first)
  expect site.release(first) is none and site.pending_releases() == [second, third]
  expect site.discard_release(third) and site.freeze(["page"]) > third
}

test "a release publishes what was frozen, and leaves the later drafts as drafts" {
  var site = page_and_picture()
  release = site.freeze(["page"])
  site.save_draft("page", "Fish", required: ["pond"])
  site.discard_draft("picture")
  expect site.latest_edition() == 0 and site.published("page") is none

  expect site.publish(release) == 1
  expect site.published("page")?.content == "Birds"
  expect site.published("picture")?.content == "a heron"
  expect site.draft("page")?.content == "Fish"
}

test "a release is published only once, and a discarded one never" {
  var site = page_and_picture()
  (kept, discarded) = (site.freeze(["page"]), site.freeze(["page"]))
  site.discard_release(discarded)
  expect site.publish(discarded) fails :not_pending
  expect site.publish(kept) == 1
  expect site.publish(kept) fails :not_pending
  expect site.latest_edition() == 1
}

test "a published item's draft isn't pulled in, and nor is what that draft requires" {
  var site = page_and_picture()
  publish_now(edit site, ["picture"])
  site.save_draft("picture", "half a stork", required: ["license"])
  expect site.needed_for(["page"]) == ["page"]
  expect site.needed_for(["page", "picture"]) == ["page", "picture", "license"]
  publish_now(edit site, ["page"])
  expect site.published("picture")?.content == "a heron"
}

test "two releases that pulled in the same revision can both be published" {
  var site = page_and_picture()
  site.save_draft("poster", "", required: ["picture"])
  (page, poster) = (site.freeze(["page"]), site.freeze(["poster"]))
  expect site.publish(poster) == 1 and site.publish(page) == 2
}

test "releases of one item can go out in the order that they were written, but not the other" {
  var site = page_and_picture()
  older = site.freeze(["picture"])
  site.save_draft("picture", "a stork")
  newer = site.freeze(["picture"])

  var in_order = copy site
  expect in_order.publish(older) == 1 and in_order.publish(newer) == 2

  expect site.publish(newer) == 1
  expect site.publish(older) fails :superseded("picture")
  expect site.pending_releases() == [older]
}

test "a draft that was pulled in doesn't replace a version that was published during the review" {
  var site = page_and_picture()
  picture = site.freeze(["picture"])
  site.save_draft("picture", "half a stork")
  page = site.freeze(["page"])
  expect site.obstacle_to(page) is none

  expect site.publish(picture) == 1
  expect site.publish(page) fails :already_satisfied("picture")
  publish_now(edit site, ["page"])
  expect site.published("picture")?.content == "a heron"
}

test "past editions stay readable" {
  var site = page_and_picture()
  publish_now(edit site, ["picture"])
  site.save_draft("picture", "a stork")
  publish_now(edit site, ["picture", "page"])

  expect site.edition(0)?.ids() == []
  expect site.edition(1)?.ids() == ["picture"]
  expect site.edition(2)?.ids() == ["page", "picture"]
  expect site.edition(1)?.get("picture")?.content == "a heron"
  expect site.edition(2)?.get("picture")?.content == "a stork"
  expect site.edition(each(-1, 3, Int.max_value())) is none
}

// The home page requires the page, which requires the picture. The blog can do without either.
fn published_site() -> Catalog<Text> {
  var site = page_and_picture()
  site.save_draft("home", "", required: ["page"], optional: ["picture"])
  site.save_draft("blog", "", optional: ["page", "picture", "page", "unwritten"])
  publish_now(edit site, ["home", "blog"])
  site
}

test "a withdrawal lists the published items that rely on the item" {
  site = published_site()
  expect site.plan_withdrawal("picture") == Withdrawal {
    id: "picture",
    dependents: ["page", "home"],
    optional_links: [
      Link { source: "blog", target: "page" },
      Link { source: "blog", target: "picture" },
    ],
    drafts: [],
    releases: [],
    based_on: 1,
  }

  expect site.plan_withdrawal("home").dependents == []
}

test "the list goes by the published references, whatever the drafts now say" {
  var site = published_site()
  site.save_draft("page", "no picture any more")
  site.save_draft("blog", "", required: ["picture"])
  plan = site.plan_withdrawal("picture")
  expect plan.dependents == ["page", "home"] and plan.drafts == ["blog"]
}

test "a withdrawal lists the drafts and the releases that rely on the item" {
  var site = published_site()
  site.save_draft("poster", "", required: ["home"])
  site.save_draft("shop", "", required: ["poster"])
  site.save_draft("blog", "", required: ["home"])
  site.save_draft("feed", "", required: ["blog"])  // The published blog will do for this.
  shop = site.freeze(["shop"])
  _ = site.freeze(["feed"])
  home = site.freeze(["home"])

  plan = site.plan_withdrawal("page")
  expect plan.drafts == ["blog", "poster", "shop"] and plan.releases == [shop, home]
}

test "only a published item can be withdrawn" {
  site = page_and_picture()
  expect site.plan_withdrawal("page") fails :not_published("page")
}

test "a withdrawal is one edition, and leaves the drafts and the past alone" {
  var site = published_site()
  expect withdraw_now(edit site, "picture") == 2
  expect site.edition(2)?.ids() == ["blog"]
  expect site.edition(1)?.ids() == ["blog", "home", "page", "picture"]
  expect site.needed_for(["home"]) == ["home", "page", "picture"]
  expect publish_now(edit site, ["home"]) == 3
}

test "items that require each other are withdrawn together" {
  var site = Catalog<Text>.new()
  site.save_draft("a", "", required: ["a", "b"])
  site.save_draft("b", "", required: ["a"])
  publish_now(edit site, ["a"])
  expect site.plan_withdrawal("a").dependents == ["b"]
  withdraw_now(edit site, "a")
  expect site.edition(2)?.ids() == []
}

test "a plan is refused once something else relies on the item, or if it was edited" {
  var site = published_site()
  plan = site.plan_withdrawal("page")
  expect site.withdraw(Withdrawal { ..plan, dependents: [] }) fails :plan_is_out_of_date

  site.save_draft("poster", "", required: ["page"])
  publish_now(edit site, ["poster"])
  expect site.withdraw(plan) fails :plan_is_out_of_date
  expect site.latest_edition() == 2
}

test "a plan is refused when just its links, its drafts or its releases are out of date" {
  var site = published_site()
  site.save_draft("poster", "", required: ["page"])
  site.save_draft("about", "", optional: ["page"])
  before = site.plan_withdrawal("page")

  var after = copy before
  match each("links", "drafts", "releases") {
    "links" => {
      publish_now(edit site, ["about"])
      after.based_on = 2
      after.optional_links.insert(0, Link { source: "about", target: "page" })
    }
    "drafts" => {
      site.save_draft("shop", "", required: ["page"])
      after.drafts.push("shop")
    }
    else => after.releases.push(site.freeze(["poster"]))
  }

  expect site.plan_withdrawal("page") == after
  expect site.withdraw(before) fails :plan_is_out_of_date
  expect site.withdraw(after) succeeds
}

test "what relies on an item in several ways is listed once" {
  var site = Catalog<Text>.new()
  site.save_draft("picture", "", required: ["page"])
  site.save_draft("page", "", required: ["picture", "picture"])
  site.save_draft("home", "", required: ["page", "picture"])
  site.save_draft("blog", "", optional: ["page", "page"])
  publish_now(edit site, ["home", "blog"])
  site.save_draft("poster", "", required: ["page", "picture", "page", "poster"])
  release = site.freeze(["poster", "page"])

  expect site.plan_withdrawal("picture") == Withdrawal {
    id: "picture",
    dependents: ["home", "page"],
    optional_links: [Link { source: "blog", target: "page" }],
    drafts: ["poster"],
    releases: [release],
    based_on: 1,
  }
}

test "a plan outlasts changes that don't touch it, and is refused once the item is gone" {
  var site = published_site()
  plan = site.plan_withdrawal("page")
  site.save_draft("about", "")
  publish_now(edit site, ["about"])
  expect site.withdraw(plan) == 3
  expect site.withdraw(plan) fails :not_published("page")
}

test "a release is refused while something that it requires is withdrawn" {
  var site = page_and_picture()
  publish_now(edit site, ["picture"])
  release = site.freeze(["page"])
  withdraw_now(edit site, "picture")
  expect site.publish(release) fails :broken_reference(Link { source: "page", target: "picture" })

  publish_now(edit site, ["picture"])
  expect site.publish(release) == 4
}

test "a broken reference names the item that's missing, and the revision that requires it" {
  var site = Catalog<Text>.new()
  for id in ["menu", "picture", "footer", "caption"] { site.save_draft(id, "") }
  publish_now(edit site, ["menu", "picture", "footer"])
  site.save_draft("gallery", "", required: ["menu", "caption", "picture", "footer"])
  site.save_draft("page", "", required: ["gallery"])
  release = site.freeze(["page"])
  withdraw_now(edit site, "picture")
  expect site.publish(release) fails :broken_reference(Link {
    source: "gallery",
    target: "picture",
  })
}

test "a release doesn't bring back an item that came and went during its review" {
  var site = page_and_picture()
  release = site.freeze(["page"])
  publish_now(edit site, ["picture"])
  withdraw_now(edit site, "picture")
  expect site.publish(release) fails :withdrawn("picture")
}

test "a plan holds if the same drafts rely on the item, even by other routes" {
  var site = published_site()
  site.save_draft("poster", "", required: ["home"])
  site.save_draft("flyer", "", required: ["poster"])
  plan = site.plan_withdrawal("home")
  site.save_draft("flyer", "", required: ["home"])
  expect plan.drafts == ["poster", "flyer"]
  expect site.plan_withdrawal("home").drafts == ["flyer", "poster"]
  expect site.withdraw(plan) == 2
}

test "a plan is refused if a dependent's new revision relies on the item by another route" {
  var site = published_site()
  plan = site.plan_withdrawal("picture")
  site.save_draft("home", "", required: ["picture"])
  publish_now(edit site, ["home"])
  expect plan.dependents == ["page", "home"]
  expect site.plan_withdrawal("picture").dependents == ["home", "page"]
  expect site.withdraw(plan) fails :plan_is_out_of_date
}

test "a problem's message names the items" {
  expect "{FreezeProblem.no_draft(["a", "b"])}" == "the release needs a draft of a, b"
  expect "{PublishProblem.broken_reference(Link { source: "a", target: "b" })}"
    == "a requires b, which isn't published"
  expect "{WithdrawProblem.not_published("a")}" == "a isn't published"
}

fn revision_in_first_edition(site: Catalog<Text>, id: Str) -> read Revision<Text>? {
  from site

  site.edition(1)?.get(id)
}

test "a revision can outlive the Edition that it was read from" {
  site = published_site()
  expect revision_in_first_edition(site, "page")?.content == "Birds"
}

test "a release that a withdrawal held up can go out once the same revision is live again" {
  var site = published_site()
  release = site.freeze(["home"])
  withdraw_now(edit site, "home")
  expect site.publish(release) fails :withdrawn("home")

  publish_now(edit site, ["home"])
  expect site.publish(release) == 4
}

test "a plan doesn't take down a revision that came out after it was used" {
  var site = published_site()
  plan = site.plan_withdrawal("home")
  expect site.withdraw(plan) == 2

  site.save_draft("home", "rewritten")
  publish_now(edit site, ["home"])
  expect site.withdraw(plan) fails :plan_is_out_of_date
  expect site.published("home")?.content == "rewritten"
}

test "a plan is refused if its edition didn't have the item, or hasn't come out" {
  var site = published_site()
  plan = Withdrawal { ..site.plan_withdrawal("home"), based_on: each(0, 2, 1 << 56) }
  expect site.withdraw(plan) fails :plan_is_out_of_date
}
