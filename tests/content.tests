// A catalog can be saved with any content that can be saved by itself.

import bytes
import editions { Catalog, ReleaseId }
import json { Json }
import ./helpers { Format, written }
import ./shortcuts { publish_now, restore_now, withdraw_now }

// Leaves the item's draft in edition 1 and in a pending release, and returns that release.
fn publish_and_freeze<T: Owned>(edit site: Catalog<T>, id: Str) -> ReleaseId {
  (first, second) = (site.freeze([id]), site.freeze([id]))
  expect site.publish(first) == 1
  second
}

data Tagged is Json { tags: List<Int> }

test "an indented file with raw JSON content loads" {
  var site = Catalog<json.RawJson>.new()
  site.save_draft("page", json.decode<json.RawJson>(`{"tags":[1,2]}`))
  pending = publish_and_freeze(edit site, "page")

  text = json.encode(site)
  expect json.decode_saved<Catalog<json.RawJson>>(text).draft("page") == site.draft("page")
  expect json.decode_saved<Catalog<json.Tree>>(json.pretty(text)) succeeds

  var loaded = json.decode_saved<Catalog<json.RawJson>>(json.pretty(text))
  draft = try loaded.draft("page")
  expect draft.number == 1 and draft.content.decode<Tagged>().tags == [1, 2]
  expect (try loaded.release(pending)).revisions["page"].value == draft
  expect loaded.edition(1)?.get("page") == draft
  expect loaded.publish(pending) == 2
}

data Picture is Json { name: Text, exposure: F64 }

fn with_nan_picture() -> Catalog<Picture> {
  var site = Catalog<Picture>.new()
  for name in ["egret", "heron"] {
    site.save_draft("pic", Picture { name, exposure: 0.0 / 0.0 })
  }

  _ = publish_and_freeze(edit site, "pic")
  site
}

test "content with a NaN is written once, so it has no copies that could disagree" {
  text = json.encode(with_nan_picture())
  expect text.count("heron") == 1 and not text.contains("egret")

  loaded = json.decode_saved<Catalog<Picture>>(text)
  for revision in [try loaded.draft("pic"), try loaded.published("pic")] {
    expect revision.content.name == "heron" and revision.content.exposure.is_nan()
  }

  expect json.encode(loaded) == text
}

type Use = freeze | publish | withdraw

test "both formats hold content once, wherever it's used" (uses: List<Use>) {
  var site = Catalog<Text>.new()
  for name in ["egret", "heron"] { site.save_draft("pic", name) }
  for use in uses {
    match use {
      :freeze => _ = site.freeze(["pic"])
      :publish => publish_now(edit site, ["pic"])
      :withdraw => if site.published("pic") is not none { withdraw_now(edit site, "pic") }
    }
  }

  file = written(site, each(Format.all)).utf8_lossy()
  expect file.count("heron") == 1 and not file.contains("egret")
}

test "5 MB of published pages make a file of about 5 MB" {
  var site = Catalog<Text>.new()
  for n in 0..100 { site.save_draft("page {n}", "x".repeat(50_000)) }
  publish_now(edit site, site.draft_ids())
  expect json.encode(site).size < 5_020_000 and bytes.encode(site).size < 5_020_000
}

unique type Original { title: Text }

test "content doesn't have to be something that can be copied" {
  var vault = Catalog<Original>.new()
  vault.save_draft("deed", Original { title: "Deed" })
  expect vault.draft("deed")?.content.title == "Deed"

  vault.save_draft("will", Original { title: "Will" })
  both = vault.freeze(["deed", "will"])
  release = vault.hold_back(both, "will")
  _ = vault.publish(release)
  withdraw_now(edit vault, "deed")
  restore_now(edit vault, 1, :everything)
  expect vault.published("deed")?.content.title == "Deed"
}
