// What the tests of several subjects share.

import editions { Catalog }

// Lists an edition's items, each with its revision number.
pub fn items_in(site: Catalog<Text>, number: Size) -> Text {
  edition = site.edition(number) else panic("there's no such edition")
  edition.ids().map(id => "{id} {edition.get(id)?.number else panic("it's listed")}").join(", ")
}
