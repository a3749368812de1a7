// Content needs no `==` to be saved.

import bytes { Bytes }
import editions { Catalog }
import json { Json }
import ./helpers { Format, after_trip }

// This has no `==`, since a Catalog has none.
data Archive is Json, Bytes { title: Text, clippings: Catalog<Text> }

test "content that can't be compared reads back in both formats" {
  var archive = Archive { title: "Marsh", clippings: Catalog.new() }
  archive.clippings.save_draft("note", "A heron was seen")
  var site = Catalog<Archive>.new()
  site.save_draft("archive", archive)
  release = site.freeze(["archive"])
  expect site.publish(release) == 1

  loaded = after_trip(site, each(Format.all))
  live = try loaded.published("archive")
  expect live.content.title == "Marsh"
  expect live.content.clippings.draft("note")?.content == "A heron was seen"
}
