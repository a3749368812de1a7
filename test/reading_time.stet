// Checks that reading a catalog takes time in proportion to its file. The yardstick is the time to
// parse the same file with no checks, so a slow machine doesn't fail this.

import editions { Catalog, SavedCatalog, SavedRelease }
import json
import random
import /tests/shortcuts { publish_now, restore_now, withdraw_now }

// A read takes two to four times as long as the parse. One that's quadratic takes dozens of times.
const max_slowdown = 12

fn time_of<E>(work: fn() fails E) -> Duration fails E {
  start = Clock.monotonic()
  work()
  Clock.monotonic() - start
}

// A busy machine can spoil one timing, so this takes the best of up to three.
fn reads_in_time<Site: json.Json>(what: Str, site: Site) -> Bool {
  file = json.encode(site)
  var parse = 24h, whole = 24h
  for _ in 0..3 {
    parse = min(parse, time_of(() => { _ = json.decode_saved<SavedCatalog<Int>>(file) }))
    whole = min(whole, time_of(() => { _ = json.decode_saved<Catalog<Int>>(file) }))
    if whole <= parse * max_slowdown + 50ms { return true }
  }

  Console.print("TOO SLOW: {what}: parsed in {parse.ms()} ms, read in {whole.ms()} ms")
  false
}

// An index moves on to this season's products, and last season's are withdrawn.
fn after_a_new_season() -> Catalog<Int> {
  var site = Catalog<Int>.new()
  for season in ["summer", "winter"] {
    site.save_draft(season, 0)
    products = List.filled_by(40_000, n => "{season} {n}")
    for product in products { site.save_draft(product, 0, required: [season]) }
    site.save_draft("index", 0, required: products)
    publish_now(edit site, ["index"])
  }

  withdraw_now(edit site, "summer")
  site
}

// A banner comes and goes, long after the many revisions of a page that required it.
fn after_many_banners() -> Catalog<Int> {
  var site = Catalog<Int>.new()
  site.save_draft("banner", 0)
  for n in 0..5_000 {
    site.save_draft("page", n, required: ["banner"])
    publish_now(edit site, ["page"])
  }

  site.save_draft("page", 0)
  publish_now(edit site, ["page"])
  for _ in 0..5_000 {
    withdraw_now(edit site, "banner")
    publish_now(edit site, ["banner"])
  }

  site
}

fn with_many_pending_releases() -> Catalog<Int> {
  var site = after_many_banners()
  for _ in 0..50_000 { _ = site.freeze(["page", "banner"]) }
  site
}

// A section is an item with some pages, each of which requires it.
const sections: List<Text> = ["a", "b", "c"]

type Step =
  // Publishes a new revision of the section, which requires those sections and all their pages.
  | revise(Text, List<Text>)
  | withdraw(Text)
  | leave_pending(Text)

fn random_step(edit rng: random.Rng) -> Step {
  section = sections[rng.below(sections.size)]
  match rng.below(6) {
    0..=2 => :revise(section, sections.filter(_ => rng.below(3) == 0))
    3..=4 => :withdraw(section)
    else => :leave_pending(section)
  }
}

fn pages_of(section: Str, count: Size) -> List<Text> { List.filled_by(count, n => "{section} {n}") }

// Goes through random habits, each of which is a few steps that are repeated.
fn random_site(seed: Int, page_count: Size, habits: Size, repeats: Size) -> Catalog<Int> {
  var rng = random.new(u64(seed)), site = Catalog<Int>.new()
  for section in sections {
    site.save_draft(section, 0)
    for page in pages_of(section, page_count) { site.save_draft(page, 0, required: [section]) }
  }

  for _ in 0..habits {
    habit = List.filled_by(3, _ => random_step(edit rng))
    for round in 0..repeats {
      for step in habit {
        // A withdrawal looks at every pending release, so thousands would make this slow to build.
        if step is :leave_pending(_) and round % 100 != 0 { continue }
        take_step(edit site, step, page_count)
      }
    }
  }

  site
}

fn take_step(edit site: Catalog<Int>, step: Step, page_count: Size) {
  match step {
    :revise(section, others) => {
      pages = others.flat_map(other => pages_of(other, page_count))
      site.save_draft(section, 0, required: others + pages)
      publish_now(edit site, [section])
    }
    :withdraw(section) => if site.published(section) is not none {
      withdraw_now(edit site, section)
    }
    :leave_pending(section) => _ = site.freeze([section])
  }
}

// The index, the map and the mosaic are live, and have many references each. So has the proposal,
// which is only a draft.
fn with_many_references() -> Catalog<Int> {
  var site = Catalog<Int>.new()
  pages = pages_of("page", 3_000)
  for id in pages + ["banner", "sketch"] { site.save_draft(id, 0) }
  site.save_draft("index", 0, required: pages + ["banner"])
  site.save_draft("map", 0, required: pages + ["index"])
  site.save_draft("mosaic", 0, required: pages.map(_ => Text("banner")))
  site.save_draft("proposal", 0, required: pages + ["index", "sketch"])
  for id in ["map", "mosaic"] { publish_now(edit site, [id]) }
  site
}

// Uses the same revisions over and over, in a random habit. Each use adds only a number to the
// file, so the reader can't afford to look at all the revision's references again.
fn with_reused_revisions(seed: Int) -> SavedCatalog<Int> {
  var rng = random.new(u64(seed)), site = with_many_references()
  start = site.latest_edition()
  ids: List<Text> = ["banner", "page 7", "index", "map", "mosaic"]
  for _ in 0..4 {
    id = ids[rng.below(ids.size)]
    match rng.below(4) {
      0 => publish_now(edit site, [id])
      1 => if site.published(id) is not none { withdraw_now(edit site, id) }
      2 => _ = site.freeze([id])
      else => _ = site.freeze(["proposal"])
    }
  }

  for id in ids {
    if site.published(id) is none { publish_now(edit site, [id]) }
  }

  repeated(site.stand_in(), start, times: 3_000)
}

// Repeats the pending releases, and the editions after `start`. Making the calls would be too slow.
fn repeated(once: SavedCatalog<Int>, start: Size, times: Size) -> SavedCatalog<Int> {
  var saved = copy once
  for _ in 0..times {
    for _, release in once.releases {
      based_on = release.based_on - start + saved.editions.size
      saved.last_release += 1
      saved.releases[saved.last_release] = SavedRelease { ..release, based_on }
    }

    saved.editions.extend(once.editions[start..])
  }

  saved
}

// Goes back and forth between an edition with the large revisions, and one where they're replaced
// or withdrawn.
fn with_many_restores(withdraws: Bool) -> SavedCatalog<Int> {
  var site = with_many_references()
  large = site.latest_edition()
  site.save_draft("index", 0)
  publish_now(edit site, ["index"])
  if withdraws { withdraw_now(edit site, "banner") }
  small = site.latest_edition()
  for edition in [large, small] { restore_now(edit site, edition, :everything) }

  var saved = repeated(site.stand_in(), small, times: 20_000)
  for number in small + 3..=saved.editions.size {
    saved.restores[number] = saved.restores[number - 2]
  }

  saved
}

fn main() -> u8 {
  var verdicts = List<Bool>()
  verdicts.push(reads_in_time("a new season", after_a_new_season()))
  verdicts.push(reads_in_time("many banners", after_many_banners()))
  verdicts.push(reads_in_time("many pending releases", with_many_pending_releases()))
  for withdraws in [false, true] {
    verdicts.push(reads_in_time("many restores", with_many_restores(withdraws)))
  }

  for seed in 0..10 {
    long = random_site(seed, page_count: 0, habits: 3, repeats: 10_000)
    verdicts.push(reads_in_time("a long history, seed {seed}", long))
    wide = random_site(seed, page_count: 20_000, habits: 8, repeats: 1)
    verdicts.push(reads_in_time("many pages, seed {seed}", wide))
    verdicts.push(reads_in_time("reused revisions, seed {seed}", with_reused_revisions(seed)))
  }

  if verdicts.has(false) { 1 } else { 0 }
}
