// Each of these does at once what takes two calls, with no review in between. The scripts in test/
// use them too, so this isn't a .tests file.

import editions { Catalog, Choice }

pub fn publish_now<T: Owned>(edit site: Catalog<T>, chosen: [Text]) -> ignorable Size {
  release = site.freeze(chosen)
  site.publish(release)
}

pub fn withdraw_now<T: Owned>(edit site: Catalog<T>, id: Str) -> ignorable Size {
  plan = site.plan_withdrawal(id)
  site.withdraw(plan)
}

pub fn restore_now<T: Owned>(
  edit site: Catalog<T>,
  edition: Size,
  choice: Choice,
) -> ignorable Size {
  plan = site.plan_restore(edition, choice)
  site.restore(plan)
}
