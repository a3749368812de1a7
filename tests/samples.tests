// The catalogs that the tests of several subjects start from.

import bytes { Bytes }
import editions { Catalog }
import json { Json }
import ./shortcuts { publish_now, withdraw_now }

// A page that requires a picture. Both are only drafts.
pub fn page_and_picture() -> Catalog<Text> {
  var site = Catalog<Text>.new()
  site.save_draft("picture", "a heron")
  site.save_draft("page", "Birds", required: ["picture"])
  site
}

// The home page requires the page, which requires the picture. The blog can do without either.
pub fn published_site() -> Catalog<Text> {
  var site = page_and_picture()
  site.save_draft("home", "", required: ["page"], optional: ["picture"])
  site.save_draft("blog", "", optional: ["page", "picture", "page", "unwritten"])
  publish_now(edit site, ["home", "blog"])
  site
}

// Edition 1 has birds 1. Release 2 has birds 4, walks 5 and news 6, which were chosen, and heron 2
// and map 3, which were pulled in.
pub fn in_review() -> Catalog<Text> {
  var site = Catalog<Text>.new()
  site.save_draft("birds", "Birds")
  publish_now(edit site, ["birds"])
  site.save_draft("heron", "heron.jpg")
  site.save_draft("map", "map.png")
  site.save_draft("birds", "Herons", required: ["heron"])
  site.save_draft("walks", "Walks", required: ["birds", "map"])
  site.save_draft("news", "News", optional: ["walks"])
  _ = site.freeze(["birds", "walks", "news"])
  site
}

// Edition 1 has heron 1, birds 2 and home 3. Edition 2 has the mistake, which is promo 4, birds 5
// and home 6. Edition 3 withdrew the heron, whose draft is now 7.
pub fn after_a_mistake() -> Catalog<Text> {
  var site = Catalog<Text>.new()
  site.save_draft("heron", "heron.jpg")
  site.save_draft("birds", "Birds", required: ["heron"])
  site.save_draft("home", "Home", optional: ["birds"])
  publish_now(edit site, ["heron", "birds", "home"])
  site.save_draft("promo", "Sale")
  site.save_draft("birds", "Buy birds", required: ["promo"])
  site.save_draft("home", "Shop", optional: ["birds", "promo"])
  publish_now(edit site, ["promo", "birds", "home"])
  withdraw_now(edit site, "heron")
  site.save_draft("heron", "unfinished")
  site
}

pub data Page is Json, Bytes { title: Text }
pub data Site is Json, Bytes { pages: Catalog<Page> }

// A record of the caller's, whose catalog has a published item, a withdrawn one and a pending
// release.
pub fn site_with_pages() -> Site {
  var pages = Catalog<Page>.new()
  pages.save_draft("home", Page { title: "Home" }, required: ["logo"], optional: ["news"])
  pages.save_draft("logo", Page { title: "Logo" })
  publish_now(edit pages, ["home"])
  withdraw_now(edit pages, "home")
  _ = pages.freeze(["home"])
  pages.discard_draft("logo")
  Site { pages }
}
