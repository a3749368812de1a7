// Which files the reader's checks refuse, and which edited ones still pass. unknown_names.tests has
// damage to JSON's names, and restoring.tests a misreported restore.

import editions { Catalog, Revision, SavedCatalog, SavedRevision }
import json
import ./helpers { passes_checks, try_read_json }
import ./samples { Site, site_with_pages }
import ./shortcuts { publish_now, withdraw_now }

test "a damaged catalog is refused" {
  (sound, damaged) = each(
    (`{"home":null}`, `{"logo":null}`),
    (`"logo":2`, `"icon":2`),
    (`"item":"logo"`, `"item":"icon"`),
    (`"required":["logo"]`, `"required":["icon"]`),
    (`"last_revision":2`, `"last_revision":1`),
    (`"drafts":{"home":1`, `"drafts":{"home":3`),
    (`"revisions":{"home":1`, `"revisions":{"home":3`),
    (`"last_release":2`, `"last_release":1`),
    (`"based_on":2`, `"based_on":3`),
  )

  text = json.encode(site_with_pages())
  expect text.contains(sound)
  expect json.decode_saved<Site>(text.replace(sound, damaged)) fails json.Error {
    path: "pages",
    ..,
  }
}

// The picture is live, and a pending release has pulled in the same revision of it. So the text
// names that revision three times: as a draft, in the release and in the edition.
fn with_shared_picture() -> Catalog<Text> {
  var site = Catalog<Text>.new()
  site.save_draft("picture", "heron")
  site.save_draft("page", "Birds", required: ["picture"])
  _ = site.freeze(["page"])
  publish_now(edit site, ["picture"])
  site
}

const heron =
  `{"item":"picture","revision":{"number":1,"content":"heron","required":[],"optional":[]}}`

// Replaces just one of the places where a text has a part.
fn replace_at(text: Str, part: Str, place: Size, by: Str) -> Text {
  pieces = text.split_text(part)
  pieces[..place + 1].join(part) + by + pieces[place + 1..].join(part)
}

test "a catalog is refused if it holds a revision twice, whether or not the copies differ" {
  text = json.encode(with_shared_picture())
  expect text.count(heron) == 1 and passes_checks(text)

  other = each(
    heron,
    heron.replace("heron", "stork"),
    heron.replace(`"required":[]`, `"required":["picture"]`),
    heron.replace(`"optional":[]`, `"optional":["page"]`),
  )

  both = each("{heron},{other}", "{other},{heron}")
  expect not passes_checks(text.replace(heron, both))
}

test "a catalog is refused wherever it names a revision that it doesn't hold, or another item's" {
  text = json.encode(with_shared_picture())
  expect text.count(`"picture":1`) == 3
  damaged = replace_at(text, `"picture":1`, each(0..3), "\"picture\":{each(0, 2, 3)}")
  expect not passes_checks(damaged)
}

test "a catalog is refused if an edition's revision is taken out, or given to another item" {
  var site = Catalog<Text>.new()
  heron_number = site.save_draft("heron", "")
  site.save_draft("birds", "", required: ["heron"])
  publish_now(edit site, ["birds"])
  for id in ["birds", "heron"] { site.discard_draft(id) }

  var saved = site.stand_in()
  expect passes_checks(json.encode(saved))
  if each(true, false) {
    saved.revisions.retain(save => save.item != "heron")
  } else {
    saved.editions[0]["birds"] = heron_number
  }

  expect not passes_checks(json.encode(saved))
}

test "a catalog is refused if two items have one number, or a number is under 1" {
  var site = Catalog<Text>.new()
  for id in ["a", "b"] { site.save_draft(id, "alike") }
  text = json.encode(site).replace(`"number":2`, `"number":{N}`).replace(`"b":2`, `"b":{N}`)
  expect passes_checks(text.replace(`{N}`, "2"))
  expect not passes_checks(text.replace(`{N}`, each("1", "0", "-1")))
}

test "a catalog is refused if a draft is older than a revision that's live, withdrawn or frozen" {
  var site = Catalog<Text>.new()
  site.save_draft("picture", "heron")
  site.save_draft("picture", "stork")
  release = site.freeze(["picture"])
  stage = each("frozen", "live", "withdrawn")
  if stage != "frozen" { _ = site.publish(release) }
  if stage == "withdrawn" { withdraw_now(edit site, "picture") }
  site.save_draft("picture", "egret")

  text = json.encode(site)
  expect passes_checks(text)
  renumbered = text.replace(`"number":3`, `"number":1`).replace(`"picture":3`, `"picture":1`)
  expect not passes_checks(renumbered)
  expect not passes_checks(text.replace(`"picture":3`, `"picture":2`))
}

// The menu is live, and has a newer draft. The last release has the page and, pulled in, the
// picture. Two other drafts require each other.
fn with_pending_page() -> SavedCatalog<Text> {
  var site = Catalog<Text>.new()
  site.save_draft("menu", "first")
  site.save_draft("menu", "second")
  publish_now(edit site, ["menu"])
  site.save_draft("menu", "third")
  site.save_draft("picture", "heron")
  site.save_draft("page", "Birds", required: ["menu", "picture"])
  site.save_draft("left", "", required: ["right"])
  site.save_draft("right", "", required: ["left"])
  _ = site.freeze(["page"])
  json.decode_saved<SavedCatalog<Text>>(json.encode(site))
}

// Nothing in with_pending_page has this revision any more.
fn first_menu() -> SavedRevision<Text> {
  revision = Revision<Text> { number: 1, content: "first", required: [], optional: [] }
  SavedRevision { item: "menu", revision: Frozen.of(revision) }
}

test "a revision that nothing names is dropped as it's read" {
  var saved = with_pending_page()
  text = json.encode(saved)
  saved.revisions.push(first_menu())
  expect json.encode(json.decode_saved<Catalog<Text>>(json.encode(saved))) == text
}

type ReleaseDamage =
  | emptied
  | no_revisions
  | nothing_chosen
  | lacks_a_chosen_item
  | lacks_a_required_item
  | lacks_more_than_was_held_back
  | has_what_was_held_back
  | frozen_before_what_it_requires
  | pulled_in_a_live_item
  | older_than_what_was_live
  | stray_cycle

test "a catalog is refused if it has a release that freeze couldn't have made" {
  var saved = with_pending_page()
  saved.revisions.push(first_menu())
  expect passes_checks(json.encode(saved))

  edit release = saved.releases[saved.last_release]
  match each(ReleaseDamage.all) {
    :emptied => (release.chosen, release.revisions) = (Set(), Map())
    :no_revisions => release.revisions.clear()
    :nothing_chosen => release.chosen.clear()
    :lacks_a_chosen_item => release.chosen.add("menu")
    :lacks_a_required_item => release.revisions.swap_remove("picture")
    :lacks_more_than_was_held_back => {
      release.revisions.swap_remove("picture")
      release.held_back.add("left")
    }
    :has_what_was_held_back => release.held_back.add(each("page", "picture"))
    :frozen_before_what_it_requires => release.based_on = 0
    :pulled_in_a_live_item => release.revisions["menu"] = saved.drafts["menu"]
    :older_than_what_was_live => {
      release.chosen.add("menu")
      release.revisions["menu"] = 1
    }
    :stray_cycle => for id in ["left", "right"] { release.revisions[id] = saved.drafts[id] }
  }

  expect not passes_checks(json.encode(saved))
}

test "a release may lack a required item that was held back, and can't be published without it" {
  var saved = with_pending_page()
  edit release = saved.releases[saved.last_release]
  release.revisions.swap_remove("picture")
  release.held_back.add("picture")
  expect passes_checks(json.encode(saved))

  site = json.decode_saved<Catalog<Text>>(json.encode(saved))
  expect site.stand_in().releases == saved.releases
  expect site.obstacle_to(saved.last_release) is some(:broken_reference(link))
    and link.target == "picture"
}

test "a release reads back with its revisions in any order" {
  var saved = with_pending_page()
  edit release = saved.releases[saved.last_release]
  release.revisions = Map.of(["picture", "page"], id => (Text(id), saved.drafts[id]))
  saved.revisions.reverse()
  expect passes_checks(json.encode(saved))
}

test "a catalog is refused if a release's id is under 1" {
  text = json.encode(site_with_pages())
  expect text.contains(`"releases":[[2,`)
  damaged = text.replace(`[[2,`, each(`[[0,`, `[[-1,`))
  expect json.decode_saved<Site>(damaged) fails json.Error { path: "pages", .. }
}

fn with_counters(last_revision: Int, last_release: Int) -> Catalog<Text>? {
  try_read_json<Catalog<Text>>(
    json.encode(Catalog<Text>.new())
      .replace(`"last_revision":0`, "\"last_revision\":{last_revision}")
      .replace(`"last_release":0`, "\"last_release\":{last_release}")
  )
}

test "a catalog is refused if a counter is one that calls couldn't reach" {
  counter = each(-1, (1 << 53) + 1, (1 << 56) - 1, 1 << 56, Int.max_value())
  expect with_counters(counter, 0) is none and with_counters(0, counter) is none
}

test "a catalog with the highest counters that are read can go on counting" {
  var site = try with_counters(1 << 53, 1 << 53)
  expect site.save_draft("page", "") == (1 << 53) + 1
  release = site.freeze(["page"])
  expect Int(release) == (1 << 53) + 1 and site.publish(release) == 1
}
