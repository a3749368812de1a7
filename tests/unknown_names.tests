// A catalog's JSON is refused if it has a name that the package doesn't write.

import editions { Catalog, ReleaseId }
import json { Json }
import ./shortcuts { publish_now, restore_now, withdraw_now }

// This is how README.md says to read it.
fn read_json(file: Str) -> Catalog<Text> { json.decode_saved<Catalog<Text>>(file) }

const mistake = ReleaseId(2)

// Only the record of the restore stands in the way of the pending release.
fn after_a_restore() -> Catalog<Text> {
  var site = Catalog<Text>.new()
  site.save_draft("page", "Good")
  publish_now(edit site, ["page"])
  withdraw_now(edit site, "page")
  site.save_draft("page", "Mistake")
  _ = site.freeze(["page"])
  restore_now(edit site, 1, :only(["page"]))
  site
}

test "a restore isn't forgotten because its name is damaged" {
  file = json.encode(after_a_restore())
  var site = read_json(file)
  expect site.publish(mistake) fails :restored("page")

  damaged = each(
    file.replace(`"restores"`, `"restorez"`),
    file.replace(`"based_on"`, `"note":1,"based_on"`),
  )

  expect read_json(damaged) fails json.Error { .. }
}

test "a file with no record of restores opens, since it looks like an older one" {
  file = json.encode(after_a_restore()).replace(`,"restores":[[3,1]]`, "")
  expect read_json(file).edition(3)?.restored_from() is none
}

// This has every name that the package writes, even those that may be left out.
fn with_every_name() -> Text {
  var site = after_a_restore()
  site.save_draft("extra", "")
  both = site.freeze(["page", "extra"])
  _ = site.hold_back(both, "extra")
  file = json.encode(site)
  expect file.contains(`"held_back":`) and file.contains(`"restores":`) and read_json(file) succeeds
  file
}

test "a file is refused if any one of its names gains a letter" {
  file = with_every_name()
  for at in 0..file.size {
    if file[at..].starts_with(`":`) {
      expect read_json("{file[..at]}z{file[at..]}") fails json.Error { .. }
    }
  }
}

test "a file is refused if any one of its objects gains a name" {
  file = with_every_name()
  member = each(`"note":1,`, `"note":null,`, `"note":[],`)
  for at in 1..file.size {
    if file[at - 1] == '{' {
      expect read_json("{file[..at]}{member}{file[at..]}") fails json.Error { .. }
    }
  }
}

data Site { catalog: Catalog<Text> }
Site is Json { is_saved = true }

test "a catalog inside a saved record is refused for an unknown name too" {
  file = json.encode(Site { catalog: after_a_restore() })
  expect json.decode_saved<Site>(file) succeeds
  expect json.decode_saved<Site>(file.replace("restores", "restorez")) fails json.Error { .. }
}

data Page is Json { title: Text }
data PageWithoutNote { title: Text }
PageWithoutNote is Json { removed = ["note"] }

test "content may have any name that its type keeps, or lists as removed" {
  var site = Catalog<json.RawJson>.new()
  site.save_draft("page", json.decode<json.RawJson>(`{"title":"Birds","note":1}`))
  file = json.encode(site)
  expect json.decode_saved<Catalog<json.RawJson>>(file).draft("page") == site.draft("page")
  expect json.decode_saved<Catalog<PageWithoutNote>>(file).draft("page")?.content.title == "Birds"
  expect json.decode_saved<Catalog<Page>>(file) fails json.Error { .. }
}
