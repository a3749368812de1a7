// Writing a catalog to a file, and reading it back.

import bytes
import editions { Catalog }
import json
import ./helpers { Format, after_trip, written }
import ./samples { Page, site_with_pages }
import ./shortcuts { publish_now, withdraw_now }

test "a catalog can be written by itself" {
  text =
    `{"revisions":[],"drafts":{},"last_revision":0,"releases":[],"last_release":0,"editions":[]}`
  expect json.encode(Catalog<Page>.new()) == text
  expect json.decode_saved<Catalog<Page>>(text).latest_edition() == 0
  expect after_trip(site_with_pages().pages, each(Format.all)).latest_edition() == 2
}

test "a release that was frozen before a save can be published after a load" {
  var site = after_trip(site_with_pages(), each(Format.all))
  release = site.pages.pending_releases()[0]
  expect site.pages.publish(release) == 3
  expect site.pages.edition(1)?.get("home")?.content.title == "Home"
  expect site.pages.edition(2)?.ids() == ["logo"]
  expect site.pages.save_draft("news", Page { title: "News" }) == 3
}

type Use = freeze | publish | withdraw

test "both formats hold content once, wherever it's used" (uses: List<Use>) {
  var site = Catalog<Text>.new()
  for name in ["egret", "heron"] { site.save_draft("pic", name) }
  for use in uses {
    match use {
      :freeze => _ = site.freeze(["pic"])
      :publish => publish_now(edit site, ["pic"])
      :withdraw => if site.published("pic") is not none { withdraw_now(edit site, "pic") }
    }
  }

  file = written(site, each(Format.all)).utf8_lossy()
  expect file.count("heron") == 1 and not file.contains("egret")
}

test "5 MB of published pages make a file of about 5 MB" {
  var site = Catalog<Text>.new()
  for n in 0..100 { site.save_draft("page {n}", "x".repeat(50_000)) }
  publish_now(edit site, site.draft_ids())
  expect json.encode(site).size < 5_020_000 and bytes.encode(site).size < 5_020_000
}
