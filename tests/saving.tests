import bytes { Bytes }
import editions { Catalog }
import json { Json }

data Page is Json, Bytes { title: Text }
data Site is Json, Bytes { pages: Catalog<Page> }

// Has a published item, a withdrawn one and a pending release.
fn sample() -> Site {
  var pages = Catalog<Page>.new()
  pages.save_draft("home", Page { title: "Home" }, required: ["logo"], optional: ["news"])
  pages.save_draft("logo", Page { title: "Logo" })
  first = pages.freeze(["home"])
  _ = pages.publish(first)
  plan = pages.plan_withdrawal("home")
  _ = pages.withdraw(plan)
  _ = pages.freeze(["home"])
  pages.discard_draft("logo")
  Site { pages }
}

test "a catalog can be written by itself" {
  text = `{"drafts":{},"last_revision":0,"releases":[],"last_release":0,"editions":[]}`
  expect json.encode(Catalog<Page>.new()) == text
  expect json.decode<Catalog<Page>>(text).latest_edition() == 0
  expect bytes.try_decode<Catalog<Page>>(bytes.encode(sample().pages))?.latest_edition() == 2
}

test "a release that was frozen before a save can be published after a load" {
  var site = if each(true, false) {
    json.decode<Site>(json.encode(sample()))
  } else {
    try bytes.try_decode<Site>(bytes.encode(sample()))
  }

  release = site.pages.pending_releases()[0]
  expect site.pages.publish(release) == 3
  expect site.pages.edition(1)?.get("home")?.content.title == "Home"
  expect site.pages.edition(2)?.ids() == ["logo"]
  expect site.pages.save_draft("news", Page { title: "News" }) == 3
}

test "a damaged catalog is refused" {
  (sound, damaged) = each(
    (`{"home":null}`, `{"logo":null}`),
    (`"logo":{"number":2`, `"icon":{"number":2`),
    (`"last_revision":2`, `"last_revision":1`),
    (`"drafts":{"home":{"number":1`, `"drafts":{"home":{"number":3`),
    (`"revisions":{"home":{"number":1`, `"revisions":{"home":{"number":3`),
    (`"last_release":2`, `"last_release":1`),
    (`"based_on":2`, `"based_on":3`),
  )

  text = json.encode(sample())
  expect text.contains(sound)
  expect json.decode<Site>(text.replace(sound, damaged)) fails json.Error { path: "pages", .. }
}
