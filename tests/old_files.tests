// Opens the files in old_files/, which earlier versions of the package wrote. versions.tests has
// those whose content needs an upgrade, and unchanged_items.tests the one with oversized editions.

import bytes
import editions { Catalog }
import json
import ./helpers { from_old_file, old_file, written }
import ./samples { after_a_mistake, in_review }

test "a file from before there were restores opens" {
  site = from_old_file<Catalog<Text>>("before_restores")
  expect json.encode(site) == json.encode(after_a_mistake())
}

test "a catalog with no restores is written as the same JSON as before" {
  expect written(after_a_mistake(), :as_json) == old_file("before_restores", :as_json)
}

test "a file with a pending release, from before an item could be held back, opens" {
  site = from_old_file<Catalog<Text>>("before_holding_back")
  expect json.encode(site) == json.encode(in_review())
}

test "a release with nothing held back is written as the same JSON as before" {
  expect written(in_review(), :as_json) == old_file("before_holding_back", :as_json)
}

test "a file in the form that repeated its revisions is refused" {
  (name, fault) = each(("first_form_empty", "revisions"), ("first_form_one_item", "drafts.a"))
  expect json.decode_saved<Catalog<Int>>(old_file(name, :as_json)) fails json.Error { path, .. }
    and path == fault
  expect bytes.try_decode<Catalog<Int>>(old_file(name, :as_bytes)) is none
}
