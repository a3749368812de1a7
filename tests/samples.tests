// The catalogs that the tests of several subjects start from.

import editions { Catalog }
import ./shortcuts { publish_now }

// A page that requires a picture. Both are only drafts.
pub fn page_and_picture() -> Catalog<Text> {
  var site = Catalog<Text>.new()
  site.save_draft("picture", "a heron")
  site.save_draft("page", "Birds", required: ["picture"])
  site
}

// The home page requires the page, which requires the picture. The blog can do without either.
pub fn published_site() -> Catalog<Text> {
  var site = page_and_picture()
  site.save_draft("home", "", required: ["page"], optional: ["picture"])
  site.save_draft("blog", "", optional: ["page", "picture", "page", "unwritten"])
  publish_now(edit site, ["home", "blog"])
  site
}
