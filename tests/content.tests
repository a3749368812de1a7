// A catalog holds any content, and reads back with any that reads back by itself.

import bytes { Bytes }
import editions { Catalog, ReleaseId }
import json { Json }
import ./helpers { Format, after_trip }
import ./shortcuts { publish_now, restore_now, withdraw_now }

// Leaves the item's draft in edition 1 and in a pending release, and returns that release.
fn publish_and_freeze<T: Owned>(edit site: Catalog<T>, id: Str) -> ReleaseId {
  (first, second) = (site.freeze([id]), site.freeze([id]))
  expect site.publish(first) == 1
  second
}

data Tagged is Json { tags: List<Int> }

test "an indented file with raw JSON content loads" {
  var site = Catalog<json.RawJson>.new()
  site.save_draft("page", json.decode<json.RawJson>(`{"tags":[1,2]}`))
  pending = publish_and_freeze(edit site, "page")

  text = json.encode(site)
  expect json.decode_saved<Catalog<json.RawJson>>(text).draft("page") == site.draft("page")
  expect json.decode_saved<Catalog<json.Tree>>(json.pretty(text)) succeeds

  var loaded = json.decode_saved<Catalog<json.RawJson>>(json.pretty(text))
  draft = try loaded.draft("page")
  expect draft.number == 1 and draft.content.decode<Tagged>().tags == [1, 2]
  expect (try loaded.release(pending)).revisions["page"].value == draft
  expect loaded.edition(1)?.get("page") == draft
  expect loaded.publish(pending) == 2
}

data Picture is Json { name: Text, exposure: F64 }

fn with_nan_picture() -> Catalog<Picture> {
  var site = Catalog<Picture>.new()
  for name in ["egret", "heron"] {
    site.save_draft("pic", Picture { name, exposure: 0.0 / 0.0 })
  }

  _ = publish_and_freeze(edit site, "pic")
  site
}

test "content with a NaN is written once, so it has no copies that could disagree" {
  text = json.encode(with_nan_picture())
  expect text.count("heron") == 1 and not text.contains("egret")

  loaded = json.decode_saved<Catalog<Picture>>(text)
  for revision in [try loaded.draft("pic"), try loaded.published("pic")] {
    expect revision.content.name == "heron" and revision.content.exposure.is_nan()
  }

  expect json.encode(loaded) == text
}

unique type Original { title: Text }

test "content doesn't have to be something that can be copied" {
  var vault = Catalog<Original>.new()
  vault.save_draft("deed", Original { title: "Deed" })
  expect vault.draft("deed")?.content.title == "Deed"

  vault.save_draft("will", Original { title: "Will" })
  both = vault.freeze(["deed", "will"])
  release = vault.hold_back(both, "will")
  _ = vault.publish(release)
  withdraw_now(edit vault, "deed")
  restore_now(edit vault, 1, :everything)
  expect vault.published("deed")?.content.title == "Deed"
}

test "content that isn't equal to itself reads back" {
  var site = Catalog<F64>.new()
  site.save_draft("reading", 0.0 / 0.0)
  publish_now(edit site, ["reading"])

  expect after_trip(site, each(Format.all)).published("reading")?.content.is_nan() == true
  expect json.encode(site).count(`"NaN"`) == 1
}

test "any ids and optional content read back" (page: Text, picture: Text, content: Text?) {
  var site = Catalog<Text?>.new()
  site.save_draft(picture, none)
  site.save_draft(page, content, required: [picture], optional: [page])
  (first, second) = (site.freeze([page]), site.freeze([page]))
  _ = site.publish(first)
  withdraw_now(edit site, picture)

  from_indented_json = json.decode_saved<Catalog<Text?>>(json.pretty(json.encode(site)))
  for loaded in [from_indented_json, after_trip(site, :as_bytes)] {
    expect loaded.draft(page) == site.draft(page) and loaded.release(second) == site.release(second)
    expect loaded.edition(1)?.get(page) == site.draft(page) and loaded.edition(2)?.ids() == []
  }
}

// This has no `==`, since a Catalog has none.
data Archive is Json, Bytes { title: Text, clippings: Catalog<Text> }

test "content that can't be compared reads back in both formats" {
  var archive = Archive { title: "Marsh", clippings: Catalog.new() }
  archive.clippings.save_draft("note", "A heron was seen")
  var site = Catalog<Archive>.new()
  site.save_draft("archive", archive)
  release = site.freeze(["archive"])
  expect site.publish(release) == 1

  loaded = after_trip(site, each(Format.all))
  live = try loaded.published("archive")
  expect live.content.title == "Marsh"
  expect live.content.clippings.draft("note")?.content == "A heron was seen"
}
