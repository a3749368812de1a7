// Which changes a withdrawal's plan outlasts, and which put it out of date.

import editions { Catalog }
import ./helpers { after_any_trip }
import ./shortcuts { publish_now }

// Edition 1 has "birds", and the "heron" that it requires.
fn birds_and_heron() -> Catalog<Text> {
  var site = Catalog<Text>.new()
  site.save_draft("heron", "unlicensed")
  site.save_draft("birds", "Birds", required: ["heron"])
  publish_now(edit site, ["birds"])
  site
}

test "a plan that was carried out doesn't work again when its items come back" {
  var site = birds_and_heron()
  plan = site.plan_withdrawal("heron")
  expect site.withdraw(plan) == 2
  expect site.withdraw(plan) fails :not_published("heron")

  if each(false, true) { site.save_draft("heron", "licensed") }
  expect publish_now(edit site, ["birds"]) == 3
  site = after_any_trip(site)
  expect site.withdraw(plan) fails :plan_is_out_of_date
  expect site.latest_edition() == 3 and site.edition(3)?.ids() == ["birds", "heron"]
  expect site.withdraw(site.plan_withdrawal("heron")) == 4
}

test "a plan is refused once the item or a dependent is published in another revision" {
  var site = birds_and_heron()
  plan = site.plan_withdrawal("heron")
  id = each("birds", "heron")
  site.save_draft(id, "corrected", required: if id == "birds" { ["heron"] } else { [] })
  expect publish_now(edit site, [id]) == 2

  fresh = site.plan_withdrawal("heron")
  expect fresh.dependents == plan.dependents and fresh.optional_links == plan.optional_links
  expect fresh.drafts == plan.drafts and fresh.releases == plan.releases
  expect site.withdraw(plan) fails :plan_is_out_of_date
}

test "a plan outlasts other editions, a live revision going out again, new drafts and a save" {
  var site = birds_and_heron()
  plan = site.plan_withdrawal("heron")
  site.save_draft("about", "About")
  expect publish_now(edit site, ["about"]) == 2 and publish_now(edit site, ["heron"]) == 3
  site.save_draft("heron", "licensed")

  site = after_any_trip(site)
  expect site.withdraw(plan) == 4 and site.edition(4)?.ids() == ["about"]
}

test "a plan is refused if a dependent dropped its reference and then took it up again" {
  var site = birds_and_heron()
  plan = site.plan_withdrawal("heron")
  site.save_draft("birds", "Birds")
  expect publish_now(edit site, ["birds"]) == 2
  site.save_draft("birds", "Birds", required: ["heron"])
  expect publish_now(edit site, ["birds"]) == 3

  site = after_any_trip(site)
  expect site.withdraw(plan) fails :plan_is_out_of_date
}
