// A stored catalog keeps its meaning when its content gets a new version.

import bytes { Bytes }
import editions { Catalog }
import json { Json }
import ./helpers { Format, from_old_file, old_file, read_as, written }
import ./shortcuts { publish_now, restore_now, withdraw_now }

// Three versions of one type. The field keeps its name, so only the version tells them apart.
data Dollars is Json, Bytes { price: u16 }

data Cents { price: u32 }

Cents is Json, Bytes {
  version = 2
  fn upgrade(take old: Dollars) -> Cents { Cents { price: u32(old.price) * 100 } }
}

data Mills { price: Int }

Mills is Json, Bytes {
  version = 3
  fn upgrade(take old: Cents) -> Mills { Mills { price: Int(old.price) * 10 } }
}

// A saved record of the caller's.
data Shop<T: Owned> { catalog: Catalog<T> }
Shop<T: Json + Owned> is Json { is_saved = true }
Shop<T: Bytes<For> + Owned> is Bytes { is_saved = true }

type Place = by_itself | in_a_shop

// Like after_trip, but the file is read by a program whose content is now a New.
fn reread_as<New: Json + Bytes<bytes.Anywhere> + Owned, Old: Json + Bytes<bytes.Anywhere> + Owned>(
  take catalog: Catalog<Old>,
  format: Format,
  place: Place,
) -> Catalog<New> {
  match place {
    :by_itself => read_as<Catalog<New>>(written(catalog, format), format)
    :in_a_shop => read_as<Shop<New>>(written(Shop { catalog }, format), format).catalog
  }
}

// Tea is 3 dollars in edition 1, 4 in a pending release, and 5 in its draft.
fn in_dollars() -> Catalog<Dollars> {
  var site = Catalog<Dollars>.new()
  site.save_draft("tea", Dollars { price: 3 })
  publish_now(edit site, ["tea"])
  site.save_draft("tea", Dollars { price: 4 })
  _ = site.freeze(["tea"])
  site.save_draft("tea", Dollars { price: 5 })
  site
}

fn tea_prices(site: Catalog<Cents>) -> List<u32?> {
  [
    site.edition(1)?.get("tea")?.content.price,
    site.release(site.pending_releases()[0])?.revisions["tea"].content.price,
    site.draft("tea")?.content.price,
  ]
}

test "an edition, a pending release and a draft are all upgraded" {
  site = reread_as<Cents, Dollars>(in_dollars(), each(Format.all), each(Place.all))
  expect tea_prices(site) == [300, 400, 500]
}

// The package wrote that catalog before its files had versions.
test "a file that has no versions is taken as version 1" {
  site = from_old_file<Catalog<Cents>>("unversioned_dollars")
  expect tea_prices(site) == [300, 400, 500]
}

test "old and new content keep their meaning, however often they're written and read" {
  (format, place) = (each(Format.all), each(Place.all))
  var site = reread_as<Cents, Dollars>(in_dollars(), format, place)
  expect site.save_draft("jam", Cents { price: 250 }) == 4
  expect publish_now(edit site, ["jam"]) == 2
  for _ in 0..2 { site = reread_as<Cents, Cents>(site, format, place) }

  edition = try site.edition(2)
  expect edition.get("jam")?.content.price == 250 and edition.get("tea")?.content.price == 300
  expect tea_prices(site) == [300, 400, 500]
}

// This is the conversion that OLDER-FILES.md shows.
type Unversioned = distinct Catalog<Cents>
Unversioned is Json, Bytes

// Edition 1 has tea at 300 cents. The content was at version 2, and the file doesn't say so.
test "a file whose content was already past version 1 is converted once" {
  format = each(Format.all)
  file = old_file("unversioned_cents", format)
  expect read_as<Catalog<Cents>>(file, format).published("tea")?.content.price == 30_000

  converted = written(read_as<Unversioned>(file, format).value, format)
  expect read_as<Catalog<Cents>>(converted, format).published("tea")?.content.price == 300
  expect read_as<Catalog<Mills>>(converted, format).published("tea")?.content.price == 3000
}

test "a file that has versions is refused if it's converted again" {
  site = reread_as<Cents, Dollars>(in_dollars(), :as_json, :by_itself)
  expect json.decode_saved<Unversioned>(json.encode(site)) fails json.Error { .. }
  expect bytes.try_decode<Unversioned>(bytes.encode(site)) is none
}

// This is the same catalog inside a saved record, which has always given it versions.
test "an old file needs no conversion if the catalog was inside a saved record" {
  shop = from_old_file<Shop<Cents>>("cents_in_saved_record")
  expect shop.catalog.published("tea")?.content.price == 300
}

test "a file is refused by a program whose content has an earlier version" {
  site = reread_as<Cents, Dollars>(in_dollars(), :as_json, :by_itself)
  expect json.decode_saved<Catalog<Dollars>>(json.encode(site)) fails json.Error { .. }
  expect bytes.try_decode<Catalog<Dollars>>(bytes.encode(site)) is none
}

test "content isn't upgraded again because the name of its version is damaged" {
  file = json.encode(reread_as<Cents, Dollars>(in_dollars(), :as_json, :by_itself))
  damaged = file.replace("stet_version", "stet_versiom")
  expect json.decode_saved<Catalog<Cents>>(damaged) fails json.Error { .. }
}

test "an item's id isn't taken for a version" {
  var site = Catalog<Dollars>.new()
  site.save_draft("stet_version", Dollars { price: 3 })
  publish_now(edit site, ["stet_version"])
  _ = site.freeze(["stet_version"])
  loaded = reread_as<Cents, Dollars>(site, each(Format.all), :by_itself)
  expect loaded.published("stet_version")?.content.price == 300
}

type Portion = small | large
data Dish is Json, Bytes { name: Text, price: u16, size: Portion, note: Text } where price > 0

// This has each kind of change that OLDER-FILES.md calls safe without a new version.
type ChangedPortion = small | medium | large

data ChangedDish {
  title: Text,
  price: Int,
  size: ChangedPortion,
  tags: List<Text> = [],
  photo: Text?,
}

ChangedDish is Json, Bytes {
  title as "name"
  removed = ["note"]
}

test "a catalog reads the same after a change that's safe to vouch for" {
  var site = Catalog<Dish>.new()
  site.save_draft("soup", Dish { name: "Soup", price: 6, size: :large, note: "Hot" })
  publish_now(edit site, ["soup"])
  loaded = reread_as<ChangedDish, Dish>(site, each(Format.all), each(Place.all))
  expect loaded.published("soup")?.content
    == ChangedDish { title: "Soup", price: 6, size: :large, tags: [], photo: none }
}

// The rest compares a catalog that's stored and upgraded with a twin that never leaves memory.

trait Priced: Json + Bytes<bytes.Anywhere> + Owned {
  of(price: u8) -> Self
  in_mills(self) -> Int
}

Dollars is Priced {
  fn of(price: u8) -> Dollars { Dollars { price } }
  fn in_mills(self) -> Int { Int(@price) * 1000 }
}

Cents is Priced {
  fn of(price: u8) -> Cents { Cents { price } }
  fn in_mills(self) -> Int { Int(@price) * 10 }
}

Mills is Priced {
  fn of(price: u8) -> Mills { Mills { price } }
  fn in_mills(self) -> Int { @price }
}

type Item = tea | jam

// What becomes of a new revision.
type Fate = stays_a_draft | frozen | published | withdrawn | undone

type Step = save(Item, u8, Fate) | reopen(Format)

fn save<T: Owned>(edit site: Catalog<T>, id: Str, take content: T, fate: Fate) {
  site.save_draft(id, content)
  match fate {
    :stays_a_draft => {}
    :frozen => _ = site.freeze([id])
    :published => publish_now(edit site, [id])
    :withdrawn => {
      publish_now(edit site, [id])
      withdraw_now(edit site, id)
    }
    :undone => {
      edition = publish_now(edit site, [id])
      restore_now(edit site, edition - 1, :everything)
    }
  }
}

// Lists the price of every draft, frozen revision and edition's item.
fn all_prices<T: Priced>(site: Catalog<T>) -> List<Int?> {
  var prices = List<Int?>()
  for item in Item.all {
    prices.push(site.draft(item.name)?.content.in_mills())
    for id in site.pending_releases() {
      prices.push(site.release(id)?.revisions.get(item.name)?.content.in_mills())
    }

    for number in 0..=site.latest_edition() {
      prices.push(site.edition(number)?.get(item.name)?.content.in_mills())
    }
  }

  prices
}

fn take_steps<T: Priced>(
  edit site: Catalog<T>,
  edit twin: Catalog<Mills>,
  steps: [Step],
  place: Place,
) {
  for step in steps {
    match step {
      :save(item, price, fate) => {
        save(edit site, item.name, T.of(price), fate)
        save(edit twin, item.name, Mills { price: T.of(price).in_mills() }, fate)
      }
      :reopen(format) => site = reread_as<T, T>(site, format, place)
    }
  }

  expect all_prices(site) == all_prices(twin)
}

test "every revision keeps its meaning, through any versions and any trips to a file" (
  under_dollars: List<Step>,
  under_cents: List<Step>?,  // With none, the program goes straight from version 1 to 3.
  under_mills: List<Step>,
  format: Format,
  place: Place,
) {
  var twin = Catalog<Mills>.new(), first = Catalog<Dollars>.new()
  take_steps(edit first, edit twin, under_dollars, place)

  var third = if under_cents is some(steps) {
    var second = reread_as<Cents, Dollars>(first, format, place)
    take_steps(edit second, edit twin, steps, place)
    reread_as<Mills, Cents>(second, format, place)
  } else {
    reread_as<Mills, Dollars>(first, format, place)
  }

  take_steps(edit third, edit twin, under_mills, place)
}

data Menu<T: Owned> { prices: List<T> }
Menu<T: Json + Owned> is Json
Menu<T: Bytes<For> + Owned> is Bytes

test "a record that's deep inside the content is upgraded once, even in a catalog of its own" {
  var inner = Catalog<Menu<Dollars>>.new(), outer = Catalog<Catalog<Menu<Dollars>>>.new()
  inner.save_draft("menu", Menu { prices: [Dollars { price: 3 }] })
  outer.save_draft("archive", inner)

  (format, place) = (each(Format.all), each(Place.all))
  var site = reread_as<Catalog<Menu<Cents>>, Catalog<Menu<Dollars>>>(outer, format, place)
  site = reread_as<Catalog<Menu<Cents>>, Catalog<Menu<Cents>>>(site, format, place)
  expect site.draft("archive")?.content.draft("menu")?.content.prices[0].price == 300
}
