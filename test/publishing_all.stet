// Checks that releasing all the drafts after each edit makes files that are no larger than
// releasing just the edited page does, and gives the same editions.

import bytes
import editions { Catalog, SavedCatalog }
import json
import /tests/shortcuts { publish_now }

const page_count = 1_000
const edit_count = 1_000

fn page(n: Int) -> Text { "articles/2026/page-{n}" }

fn after_edits(releases_all: Bool) -> Catalog<Int> {
  var site = Catalog<Int>.new()
  for n in 0..page_count { site.save_draft(page(n), 0) }
  publish_now(edit site, site.draft_ids())
  for n in 0..edit_count {
    edited = page(n * n % page_count)  // Some pages are edited often, and some never.
    site.save_draft(edited, n)
    publish_now(edit site, if releases_all { site.draft_ids() } else { [edited] })
  }

  site
}

// Returns what the package wrote when an edition stored all of its release.
fn oversized(site: Catalog<Int>) -> SavedCatalog<Int> {
  var saved = site.stand_in(), live = Map<Text, Int?>()
  for edit changes in saved.editions {
    for id, number in changes { live[id] = number }
    changes = copy live
  }

  saved
}

fn has_same_editions(site: Catalog<Int>, other: Catalog<Int>) -> Bool {
  for number in 0..=edit_count + 1 {
    (ours, theirs) =
      (site.edition(number) else return false, other.edition(number) else return false)
    ids = ours.ids()
    if ids != theirs.ids() or ids.any(id => ours.get(id) != theirs.get(id)) { return false }
  }

  site.latest_edition() == other.latest_edition()
}

fn is_like(lean: Catalog<Int>, what: Str, site: Catalog<Int>) -> Bool {
  (json_size, bytes_size) = (json.encode(site).size, bytes.encode(site).size)
  Console.print("{what}: {json_size} bytes of JSON, or {bytes_size} as bytes")
  json_size * 10 <= json.encode(lean).size * 11
    and bytes_size * 10 <= bytes.encode(lean).size * 11
    and has_same_editions(site, lean)
}

fn from_json(file: Str) -> Catalog<Int> { json.decode_saved<Catalog<Int>>(file) }

fn from_bytes(file: [u8]) -> Catalog<Int> {
  bytes.try_decode<Catalog<Int>>(file) else panic("it was refused")
}

fn main() -> u8 {
  (lean, site) = (after_edits(releases_all: false), after_edits(releases_all: true))
  old_file = oversized(site)
  verdicts = [
    is_like(lean, "all the drafts", site),
    is_like(lean, "read from JSON", from_json(json.encode(site))),
    is_like(lean, "read from bytes", from_bytes(bytes.encode(site))),
    is_like(lean, "read from oversized JSON", from_json(json.encode(old_file))),
    is_like(lean, "read from oversized bytes", from_bytes(bytes.encode(old_file))),
  ]

  if verdicts.has(false) { 1 } else { 0 }
}
