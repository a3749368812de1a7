// A small site goes live, is edited, has its picture withdrawn, and gets it back.

import editions { Catalog }

type Content = page(Text) | picture(Text)

fn main() {
  var site = Catalog<Content>.new()
  site.save_draft("heron", :picture("heron.jpg"))
  site.save_draft("birds", :page("Birds of the marsh"), required: ["heron"])
  site.save_draft("home", :page("Welcome"), optional: ["birds"])
  site.save_draft("shop", :page("Coming soon"))

  // The page can't go live without its picture, so the release takes that too.
  proposed = site.freeze(["home", "birds", "shop"])
  if site.release(proposed) is some(review) {
    for id, revision in review.revisions {
      reason = if review.chosen.has(id) { "chosen" } else { "pulled in" }
      Console.print("Review {id} ({reason}): {revision.content}")
    }
  }

  // This edit comes after the freeze, so it stays a draft.
  site.save_draft("heron", :picture("blurry.jpg"))

  // The shop fails its review, and the rest goes out as it was frozen.
  launch = site.hold_back(proposed, "shop")
  first = site.publish(launch)
  print_edition(site, first)

  // The published picture will do for a new page.
  site.save_draft("poster", :page("Visit the marsh"), required: ["heron"])
  Console.print("The poster's release would have {site.needed_for(["poster"]).join(", ")}")

  plan = site.plan_withdrawal("heron")
  Console.print("Withdrawing heron takes down {plan.dependents.join(", ")}")
  for link in plan.optional_links {
    Console.print("  {link.source} loses its link to {link.target}")
  }

  for id in plan.drafts { Console.print("  the draft of {id} relies on it") }
  second = site.withdraw(plan)
  print_edition(site, second)

  // The withdrawal left the past as it was.
  print_edition(site, first)

  // Restoring the page brings back the picture that it had, and not the blurry draft.
  undo = site.plan_restore(first, :only(["birds"]))
  Console.print("Restoring birds changes {undo.changes.map(change => change.id).join(", ")}")
  third = site.restore(undo)
  print_edition(site, third)
}

fn print_edition(site: Catalog<Content>, number: Size) {
  edition = site.edition(number) else panic("the catalog gave out this number")
  Console.print("Edition {number}")
  for id in edition.ids() {
    if edition.get(id) is some(revision) { Console.print("  {id}: {revision.content}") }
  }
}
