// The words of each refusal.

import editions {
  Catalog, FreezeProblem, HoldBackProblem, Link, PublishProblem, ReleaseId, RestoreProblem,
  WithdrawProblem,
}
import ./samples { published_site }
import ./shortcuts { publish_now, withdraw_now }

test "a refusal to freeze, publish or withdraw names the items" {
  expect "{FreezeProblem.no_draft(["a", "b"])}" == "the release needs a draft of a, b"
  expect "{PublishProblem.broken_reference(Link { source: "a", target: "b" })}"
    == "a requires b, which isn't published"
  expect "{WithdrawProblem.not_published("a")}" == "a isn't published"
}

test "a refusal to hold back names the item" {
  expect "{HoldBackProblem.not_pending}" == "there's no such pending release"
  expect "{HoldBackProblem.not_in_release("a")}" == "a isn't in the release"
  expect "{HoldBackProblem.no_chosen_item_left("a")}"
    == "the release would have no chosen item without a"
}

test "a refusal to restore, or because of a restore, names what's in the way" {
  expect "{RestoreProblem.no_such_edition(-1)}" == "there's no edition -1"
  links = [Link { source: "a", target: "b" }, Link { source: "c", target: "b" }]
  expect "{RestoreProblem.still_required(links)}"
    == "the restore would withdraw what's still required: a requires b, c requires b"
  expect "{PublishProblem.restored("a")}" == "a restore changed a after the release was frozen"
}

fn refusal(edit site: Catalog<Text>, release: ReleaseId) -> Text {
  _ = site.publish(release) catch problem { return "{problem}" }
  panic("it was published")
}

fn with_walks_and_map() -> Catalog<Text> {
  var site = Catalog<Text>.new()
  site.save_draft("map", "")
  site.save_draft("walks", "", required: ["map"])
  site
}

test "a refusal says that a new item which was held back isn't published" {
  var site = with_walks_and_map()
  walks = site.freeze(["walks"])
  rest = site.hold_back(walks, "map")
  expect refusal(edit site, rest) == "walks requires map, which isn't published"
}

test "a refusal says that a required item which was withdrawn isn't published" {
  var site = with_walks_and_map()
  publish_now(edit site, ["map"])
  walks = site.freeze(["walks"])
  withdraw_now(edit site, "map")
  expect refusal(edit site, walks) == "walks requires map, which isn't published"
}

test "a release's refusal says what has become of an item that it pulled in" {
  var site = Catalog<Text>.new()
  site.save_draft("pic", "")
  first = site.freeze(["pic"])
  site.save_draft("pic", "")
  site.save_draft("page", "", required: ["pic"])
  second = site.freeze(["page"])
  _ = site.publish(first)
  expect refusal(edit site, second)
    == "pic has been published, so the release no longer needs its draft"

  expect site.save_draft("pic", "") == 4
  publish_now(edit site, ["pic"])
  expect refusal(edit site, second) == "a newer revision of pic has been published"

  withdraw_now(edit site, "pic")
  expect refusal(edit site, second) == "pic was withdrawn after the release was frozen"
}

test "a refusal says that there's nothing to do" {
  var site = Catalog<Text>.new()
  expect site.freeze([]) fails problem and "{problem}" == "a release needs at least one item"
  expect site.plan_restore(0, :everything) fails problem
    and "{problem}" == "the restore would change nothing"
}

test "a refusal says that a plan is out of date" {
  var site = published_site()
  (withdrawal, undo) = (site.plan_withdrawal("home"), site.plan_restore(0, :everything))
  site.save_draft("home", "rewritten")
  publish_now(edit site, ["home"])
  expect site.withdraw(withdrawal) fails problem
    and "{problem}" == "the item or what relies on it has changed since the withdrawal was planned"
  expect site.restore(undo) fails problem
    and "{problem}" == "what the restore affects has changed since it was planned"
}
