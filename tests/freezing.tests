// What has to go live together, and freezing it as a pending release.

import editions { Catalog, ReleaseId }
import ./samples { page_and_picture }
import ./shortcuts { publish_now }

test "a page needs the drafts that it requires, and theirs, but not the optional ones" {
  var site = Catalog<Text>.new()
  site.save_draft("page", "", required: ["picture", "menu"], optional: ["blog"])
  site.save_draft("picture", "", required: ["license"])
  for id in ["menu", "license", "blog"] { site.save_draft(id, "") }
  expect site.needed_for(["page"]) == ["page", "picture", "menu", "license"]
  expect site.needed_for(["picture"]) == ["picture", "license"]
  expect site.needed_for([]) == []
}

test "cycles and repeats list each item once" {
  var site = Catalog<Text>.new()
  site.save_draft("a", "", required: ["a", "b", "b"])
  site.save_draft("b", "", required: ["a"])
  expect site.needed_for(["b", "b"]) == ["b", "a"]
}

test "an item that nobody has written yet is needed too" {
  var site = Catalog<Text>.new()
  site.save_draft("page", "", required: ["picture"])
  expect site.needed_for(["page"]) == ["page", "picture"]
}

test "a published item's draft isn't pulled in, and nor is what that draft requires" {
  var site = page_and_picture()
  publish_now(edit site, ["picture"])
  site.save_draft("picture", "half a stork", required: ["license"])
  expect site.needed_for(["page"]) == ["page"]
  expect site.needed_for(["page", "picture"]) == ["page", "picture", "license"]
  publish_now(edit site, ["page"])
  expect site.published("picture")?.content == "a heron"
}

fn frozen_contents(site: Catalog<Text>, id: ReleaseId) -> List<Text> {
  release = site.release(id) else panic("it isn't pending")
  release.revisions.map((item, revision) => "{item}: {revision.content}")
}

test "a release keeps the revisions that it froze" {
  var site = page_and_picture()
  release = site.freeze(["page"])
  site.save_draft("page", "Fish")
  site.discard_draft("picture")
  expect frozen_contents(site, release) == ["page: Birds", "picture: a heron"]
  expect site.release(release)?.chosen == Set<Text>.of(["page"])
}

test "a release can't be frozen without all of its drafts" {
  var site = page_and_picture()
  site.save_draft("picture", "a heron", required: ["license"], optional: ["credits"])
  expect site.freeze(["page", "typo"]) fails :no_draft(["typo", "license"])
  expect site.freeze([]) fails :nothing_chosen
  expect site.pending_releases() == []
}

test "a discarded release's id isn't used again" {
  var site = page_and_picture()
  first = site.freeze(["page"])
  second = site.freeze(["picture"])
  third = site.freeze(["page"])
  expect site.discard_release(first) and not site.discard_release(first)
  expect site.release(first) is none and site.pending_releases() == [second, third]
  expect site.discard_release(third) and site.freeze(["page"]) > third
}
