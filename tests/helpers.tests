// What the tests of several subjects share.

import bytes { Bytes }
import editions { Catalog, ReleaseId, SavedCatalog }
import json { Json }

// Lists an edition's items, each with its revision number.
pub fn items_in(site: Catalog<Text>, number: Size) -> Text {
  edition = site.edition(number) else panic("there's no such edition")
  edition.ids().map(id => "{id} {edition.get(id)?.number else panic("it's listed")}").join(", ")
}

// Lists a release's items in order, each with its revision number. Those that were pulled in are in
// parentheses.
pub fn items_of(site: Catalog<Text>, id: ReleaseId) -> Text {
  release = site.release(id) else panic("it isn't pending")
  items = release.revisions.map((item, frozen) => {
    if release.chosen.has(item) { "{item} {frozen.number}" } else { "({item} {frozen.number})" }
  })

  items.join(", ")
}

pub type Format = as_json | as_bytes

pub fn written<T: Json + Bytes<bytes.Anywhere>>(value: T, format: Format) -> List<u8> {
  match format {
    :as_json => json.encode(value).into_bytes()
    :as_bytes => bytes.encode(value)
  }
}

// Reads a file as README.md says to, and fails the test if it's refused.
pub fn read_as<T: Json + Bytes<bytes.Anywhere> + Owned>(file: [u8], format: Format) -> T {
  match format {
    :as_json => json.decode_saved<T>(file)
    :as_bytes => bytes.try_decode<T>(file) else panic("it was refused")
  }
}

// Writes a value to a file, and reads it back.
pub fn after_trip<T: Json + Bytes<bytes.Anywhere> + Owned>(value: T, format: Format) -> T {
  read_as<T>(written(value, format), format)
}

// Runs the rest of the test on the catalog as it is, and as it's read back from each format.
pub fn after_any_trip(site: Catalog<Text>) -> Catalog<Text> {
  if each(true, false) { site } else { after_trip(site, each(Format.all)) }
}

// Returns whether a catalog's JSON passes the package's checks, and expects the same of it as
// bytes. It fails the test if the JSON doesn't even have a catalog's form, so that a slip such as
// an unknown name isn't taken for the refusal that the test is after.
pub fn passes_checks(file: Str) -> Bool {
  saved = json.decode_saved<SavedCatalog<Text>>(file)
  is_accepted = bytes.try_decode<Catalog<Text>>(bytes.encode(saved)) is not none
  expect is_accepted == (try_read_json<Catalog<Text>>(file) is not none)
  is_accepted
}

pub fn try_read_json<T: Json + Owned>(file: Str) -> T? {
  json.decode_saved<T>(file) catch _ { none }
}

// Earlier versions of the package wrote these, so they must never be edited or written again.
const old_files = embed "old_files/"

// Returns one of those files, each of which is there in both formats.
pub fn old_file(name: Str, format: Format) -> List<u8> {
  wanted = if format is :as_json { "{name}.json" } else { "{name}.bytes" }
  (_, contents) = old_files.first_where(file => file.0 == wanted) else panic("there's no such file")
  copy contents
}

// Runs the rest of the test on what's read from each format of an old file.
pub fn from_old_file<T: Json + Bytes<bytes.Anywhere> + Owned>(name: Str) -> T {
  format = each(Format.all)
  read_as<T>(old_file(name, format), format)
}
