// Writing a catalog to a file, and reading it back.

import bytes
import editions { Catalog, ReleaseId, SavedCatalog }
import json
import ./helpers { Format, after_trip, items_in, items_of, read_as, written }
import ./samples { Page, site_with_pages }
import ./shortcuts { publish_now, withdraw_now }

test "a catalog can be written by itself" {
  text =
    `{"revisions":[],"drafts":{},"last_revision":0,"releases":[],"last_release":0,"editions":[]}`
  expect json.encode(Catalog<Page>.new()) == text
  expect json.decode_saved<Catalog<Page>>(text).latest_edition() == 0
  expect after_trip(site_with_pages().pages, each(Format.all)).latest_edition() == 2
}

test "a release that was frozen before a save can be published after a load" {
  var site = after_trip(site_with_pages(), each(Format.all))
  release = site.pages.pending_releases()[0]
  expect site.pages.publish(release) == 3
  expect site.pages.edition(1)?.get("home")?.content.title == "Home"
  expect site.pages.edition(2)?.ids() == ["logo"]
  expect site.pages.save_draft("news", Page { title: "News" }) == 3
}

test "a file names an item that was held back, but needn't hold its revision" {
  var site = Catalog<Text>.new()
  for id in ["tea", "jam"] { site.save_draft(id, "") }
  both = site.freeze(["tea", "jam"])
  rest = site.hold_back(both, "jam")
  for id in ["tea", "jam"] { site.discard_draft(id) }

  format = each(Format.all)
  file = written(site, format)
  expect read_as<SavedCatalog<Text>>(file, format).revisions.map(stored => stored.revision.number)
    == [1]

  site = read_as<Catalog<Text>>(file, format)
  expect Int(rest) == 2 and items_of(site, rest) == "tea 1"
  expect site.release(rest)?.held_back.keys() == ["jam"]
  expect site.save_draft("jam", "") == 3
  expect site.publish(rest) == 1 and items_in(site, 1) == "tea 1"
}

test "a backup refuses a plan for an edition that it lacks, and gives out its numbers again" {
  var site = Catalog<Text>.new()
  site.save_draft("pic", "")
  publish_now(edit site, ["pic"])
  format = each(Format.all)
  backup = written(site, format)
  expect site.save_draft("pic", "") == 2 and publish_now(edit site, ["pic"]) == 2
  plan = site.plan_withdrawal("pic")

  site = read_as<Catalog<Text>>(backup, format)
  expect site.withdraw(plan) fails :plan_is_out_of_date
  expect site.latest_edition() == 1
  expect site.save_draft("pic", "") == 2 and site.freeze(["pic"]) == ReleaseId(2)
}

type Use = freeze | publish | withdraw

test "both formats hold content once, wherever it's used" (uses: List<Use>) {
  var site = Catalog<Text>.new()
  for name in ["egret", "heron"] { site.save_draft("pic", name) }
  for use in uses {
    match use {
      :freeze => _ = site.freeze(["pic"])
      :publish => publish_now(edit site, ["pic"])
      :withdraw => if site.published("pic") is not none { withdraw_now(edit site, "pic") }
    }
  }

  file = written(site, each(Format.all)).utf8_lossy()
  expect file.count("heron") == 1 and not file.contains("egret")
}

test "5 MB of published pages make a file of about 5 MB" {
  var site = Catalog<Text>.new()
  for n in 0..100 { site.save_draft("page {n}", "x".repeat(50_000)) }
  publish_now(edit site, site.draft_ids())
  expect json.encode(site).size < 5_020_000 and bytes.encode(site).size < 5_020_000
}
