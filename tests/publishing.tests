// Publishing a release, and reading the editions that it makes.

import editions { Catalog, Link, Revision }
import ./samples { page_and_picture, published_site }
import ./shortcuts { publish_now, withdraw_now }

test "a release publishes what was frozen, and leaves the later drafts as drafts" {
  var site = page_and_picture()
  release = site.freeze(["page"])
  site.save_draft("page", "Fish", required: ["pond"])
  site.discard_draft("picture")
  expect site.latest_edition() == 0 and site.published("page") is none

  expect site.publish(release) == 1
  expect site.published("page")?.content == "Birds"
  expect site.published("picture")?.content == "a heron"
  expect site.draft("page")?.content == "Fish"
}

test "a release is published only once, and a discarded one never" {
  var site = page_and_picture()
  (kept, discarded) = (site.freeze(["page"]), site.freeze(["page"]))
  site.discard_release(discarded)
  expect site.publish(discarded) fails :not_pending
  expect site.publish(kept) == 1
  expect site.publish(kept) fails :not_pending
  expect site.latest_edition() == 1
}

test "past editions stay readable" {
  var site = page_and_picture()
  publish_now(edit site, ["picture"])
  site.save_draft("picture", "a stork")
  publish_now(edit site, ["picture", "page"])

  expect site.edition(0)?.ids() == []
  expect site.edition(1)?.ids() == ["picture"]
  expect site.edition(2)?.ids() == ["page", "picture"]
  expect site.edition(1)?.get("picture")?.content == "a heron"
  expect site.edition(2)?.get("picture")?.content == "a stork"
  expect site.edition(each(-1, 3, Int.max_value())) is none
}

fn revision_in_first_edition(site: Catalog<Text>, id: Str) -> read Revision<Text>? {
  from site

  site.edition(1)?.get(id)
}

test "a revision can outlive the Edition that it was read from" {
  site = published_site()
  expect revision_in_first_edition(site, "page")?.content == "Birds"
}

// The rest is about what other editions do to a release that's in review. restoring.tests has what
// a restore does to one.

test "two releases that pulled in the same revision can both be published" {
  var site = page_and_picture()
  site.save_draft("poster", "", required: ["picture"])
  (page, poster) = (site.freeze(["page"]), site.freeze(["poster"]))
  expect site.publish(poster) == 1 and site.publish(page) == 2
}

test "releases of one item can go out in the order that they were written, but not the other" {
  var site = page_and_picture()
  older = site.freeze(["picture"])
  site.save_draft("picture", "a stork")
  newer = site.freeze(["picture"])

  var in_order = copy site
  expect in_order.publish(older) == 1 and in_order.publish(newer) == 2

  expect site.publish(newer) == 1
  expect site.publish(older) fails :superseded("picture")
  expect site.pending_releases() == [older]
}

test "a draft that was pulled in doesn't replace a version that was published during the review" {
  var site = page_and_picture()
  picture = site.freeze(["picture"])
  site.save_draft("picture", "half a stork")
  page = site.freeze(["page"])
  expect site.obstacle_to(page) is none

  expect site.publish(picture) == 1
  expect site.publish(page) fails :already_satisfied("picture")
  publish_now(edit site, ["page"])
  expect site.published("picture")?.content == "a heron"
}

test "a release is refused while something that it requires is withdrawn" {
  var site = page_and_picture()
  publish_now(edit site, ["picture"])
  release = site.freeze(["page"])
  withdraw_now(edit site, "picture")
  expect site.publish(release) fails :broken_reference(Link { source: "page", target: "picture" })

  publish_now(edit site, ["picture"])
  expect site.publish(release) == 4
}

test "a broken reference names the item that's missing, and the revision that requires it" {
  var site = Catalog<Text>.new()
  for id in ["menu", "picture", "footer", "caption"] { site.save_draft(id, "") }
  publish_now(edit site, ["menu", "picture", "footer"])
  site.save_draft("gallery", "", required: ["menu", "caption", "picture", "footer"])
  site.save_draft("page", "", required: ["gallery"])
  release = site.freeze(["page"])
  withdraw_now(edit site, "picture")
  expect site.publish(release) fails :broken_reference(Link {
    source: "gallery",
    target: "picture",
  })
}

test "a release doesn't bring back an item that came and went during its review" {
  var site = page_and_picture()
  release = site.freeze(["page"])
  publish_now(edit site, ["picture"])
  withdraw_now(edit site, "picture")
  expect site.publish(release) fails :withdrawn("picture")
}

test "a release that a withdrawal held up can go out once the same revision is live again" {
  var site = published_site()
  release = site.freeze(["home"])
  withdraw_now(edit site, "home")
  expect site.publish(release) fails :withdrawn("home")

  publish_now(edit site, ["home"])
  expect site.publish(release) == 4
}
