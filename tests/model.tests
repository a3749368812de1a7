// Compares a catalog with a slow model, which keeps every edition whole and finds sets by repeating
// a rule until nothing changes. The model calls none of the package's code.

import editions {
  Catalog, Change, Choice, HoldBackProblem, Link, PublishProblem, ReleaseId, Restore,
  RestoreProblem, Revision, SavedCatalog, Withdrawal,
}
import json
import random
import ./helpers { after_trip, try_read_json }

// With so few items, random references often form chains and cycles.
type Item = a | b | c | d | e

type Step =
  | save(Item, List<Item>, List<Item>)
  | discard_draft(Item)
  | freeze(List<Item>)
  | discard_release(u8)
  | hold_back(u8, Item)
  | publish(u8)
  | plan(Item)
  | withdraw(u8)
  // This goes back that many editions, for those items, or with none, for everything.
  | plan_restore(u8, List<Item>?)
  | restore(u8)
  | reload_json
  | reload_bytes

type Items = Map<Text, Revision<Int>>

data Pending {
  chosen: List<Text>,
  items: Items,
  order: List<Text>,
  editions_then: Size,
  held_back: Set<Text> = Set(),
}

data Breakage { gone: Set<Text>, links: Set<Link>, drafts: Set<Text>, releases: Set<ReleaseId> }

type Model {
  drafts: Items = Map(),
  saves: Int = 0,
  pending: Map<ReleaseId, Pending> = Map(),
  editions: List<Items> = [Map()],
  restored_from: Map<Size, Size> = Map(),
}

fn Model.live(self) -> read Items { @editions[@editions.size - 1] }

// The chosen items, and whatever their drafts require that isn't among the published ones.
fn Model.needed(self, chosen: [Text], published: Items) -> Set<Text> {
  var needed = Set.of(chosen)
  for _ in Item.all {
    for id, draft in @drafts {
      if needed.has(id) {
        needed.extend(draft.required.filter(target => not published.has(target)))
      }
    }
  }

  needed
}

// What's left of a release without the item.
fn Model.held_back(self, id: ReleaseId, item: Str) -> Pending fails HoldBackProblem {
  release = @pending.get(id) else fail :not_pending
  if not release.items.has(item) { fail :not_in_release(item) }
  chosen = release.chosen.filter(other => other != item)
  if chosen.is_empty() { fail :no_chosen_item_left(item) }

  // Each pass adds the items that are one reference further from the chosen ones.
  var staying = Set.of(chosen)
  for _ in Item.all {
    for source in staying.keys() {
      for target in release.items[source].required {
        if target != item and release.items.has(target) { staying.add(target) }
      }
    }
  }

  Pending {
    chosen,
    items: release.items.filter((other, _) => staying.has(other)),
    order: staying.keys(),
    editions_then: release.editions_then,
    held_back: release.held_back.union(Set.of([Text(item)])),
  }
}

fn is_whole(items: Items) -> Bool {
  items.all((_, revision) => revision.required.all(target => items.has(target)))
}

// Whether a restore has changed the item, since there were this many editions.
fn Model.has_restored(self, id: Str, editions_then: Size) -> Bool {
  @restored_from.any((number, _) => {
    number >= editions_then and @editions[number].get(id) != @editions[number - 1].get(id)
  })
}

// The edition that a release would make, or none if it has to be refused.
fn Model.published_with(self, release: Pending) -> Items? {
  var next = copy @live()
  for id, frozen in release.items {
    if @has_restored(id, release.editions_then) { return none }
    if @live().get(id) is some(live) {
      is_update = release.chosen.has(id) and frozen.number > live.number
      if live != frozen and not is_update { return none }
    } else if @editions[release.editions_then - 1..].any(edition => edition.has(id)) {
      return none
    }

    next[id] = frozen
  }

  if is_whole(next) { next } else { none }
}

// Every reason that could be given for refusing a release.
fn Model.problems_with(self, id: ReleaseId) -> List<PublishProblem> {
  release = @pending.get(id) else return [:not_pending]
  var problems = List<PublishProblem>()
  for item, frozen in release.items {
    if @has_restored(item, release.editions_then) { problems.push(:restored(item)) }
    if @live().get(item) is some(live) {
      if live.number > frozen.number {
        problems.push(:superseded(item))
      } else if live != frozen and not release.chosen.has(item) {
        problems.push(:already_satisfied(item))
      }
    } else if @editions[release.editions_then - 1..].any(edition => edition.has(item)) {
      problems.push(:withdrawn(item))
    }

    for target in frozen.required {
      if not release.items.has(target) and not @live().has(target) {
        problems.push(:broken_reference(Link { source: item, target }))
      }
    }
  }

  problems
}

// Whether the last item that a message names is in some edition, if it's spoken of as published.
fn Model.bears_out(self, message: Str) -> Bool {
  words = message.replace(",", "").words().map(word => Text(word))
  last_named = words.last_where(word => Item.from_name(word) is not none) else return true
  ["no longer published", "has been published", "withdrawn", "restore changed"].all(phrase => {
    not message.contains(phrase) or @editions.any(edition => edition.has(last_named))
  })
}

// Takes the item out, then whatever that leaves broken, and looks at what else has been hurt.
fn Model.breakage(self, id: Str) -> Breakage {
  var left = @live().filter((other, _) => other != id)
  while not is_whole(left) {
    left = left.filter((_, revision) => revision.required.all(target => left.has(target)))
  }

  gone = Set.of(@live().keys().filter(item => not left.has(item)))
  var links = Set<Link>()
  for source, revision in left {
    for target in revision.optional {
      if gone.has(target) { links.put(Link { source, target }) }
    }
  }

  drafts = @drafts.keys().filter(item => not gone.has(item) and @needed([item], left).has_any(gone))
  var releases = Set<ReleaseId>()
  for release_id, release in @pending {
    for item, frozen in release.items {
      if gone.has(item) or gone.has_any(Set.of(frozen.required)) { releases.add(release_id) }
    }
  }

  Breakage { gone, links, drafts: Set.of(drafts), releases }
}

fn Model.is_chosen(self, id: Str, past: Items, choice: Choice) -> Bool {
  match choice {
    :everything => @live().has(id) or past.has(id)
    :only(ids) => ids.has(id)
  }
}

// Puts the chosen items as they were, and then fills in what the restored revisions lack.
fn Model.restored(self, past: Items, choice: Choice) -> Items {
  var next = @live().filter((id, _) => not @is_chosen(id, past, choice))
  for id, revision in past {
    if @is_chosen(id, past, choice) { next[id] = revision }
  }

  for _ in Item.all {
    for id, revision in copy next {
      if @live().get(id) == revision { continue }
      for target in revision.required {
        if not next.has(target) { next[target] = past[target] }
      }
    }
  }

  next
}

// Makes the edition, and compares it with the live one. The items are in order, so the lists are.
fn Model.plan_restore(self, edition: Int, choice: Choice) -> Restore fails RestoreProblem {
  past = @editions.get(edition) else fail :no_such_edition(edition)
  next = @restored(past, choice)
  if next == @live() { fail :nothing_to_change }

  ids = names(Item.all)
  gone = Set.of(ids.filter(id => @live().has(id) and not next.has(id)))
  var changes = List<Change>(), broken = List<Link>(), optional_links = List<Link>()
  for id in ids {
    (before, after) = (@live().get(id)?.number, next.get(id)?.number)
    is_chosen = @is_chosen(id, past, choice)
    if before != after { changes.push(Change { id, before, after, is_chosen }) }

    revision = next.get(id) else continue
    for target in gone {
      if revision.required.has(target) { broken.push(Link { source: id, target }) }
      if revision.optional.has(target) { optional_links.push(Link { source: id, target }) }
    }
  }

  if not broken.is_empty() { fail :still_required(broken) }
  drafts = ids.filter(id => not gone.has(id) and @needed([id], next).has_any(gone))
  releases = @pending.keys().sorted().filter(id => @pending[id].items.any((item, frozen) => {
    changes.any(change => change.id == item) or gone.has_any(Set.of(frozen.required))
  }))

  Restore {
    edition,
    choice,
    changes,
    optional_links,
    drafts,
    releases,
    based_on: @editions.size - 1,
  }
}

// Whether a restore only changes items to what an earlier edition had, or whether an ordinary
// edition takes none back.
fn Model.is_lawful(self, number: Size) -> Bool {
  names(Item.all).all(id => {
    (was, now) = (@editions[number - 1].get(id), @editions[number].get(id))
    if @restored_from.get(number) is some(source) {
      source < number and (now == was or now == @editions[source].get(id))
    } else {
      was is not some(older) or now is not some(newer) or older.number <= newer.number
    }
  })
}

// Whether each of the items has stayed just as it was, since there were this many editions.
fn Model.has_left_alone(self, ids: Set<Text>, editions_then: Size) -> Bool {
  then = @editions[editions_then - 1]
  @editions[editions_then..].all(edition => ids.all(id => edition.get(id) == then.get(id)))
}

// Counts the different revisions that the drafts, pending releases and editions have.
fn Model.revision_count(self) -> Int {
  holders = [@drafts] + @pending.map((_, release) => release.items) + @editions
  Set.of(holders.flat_map(items => items.map((_, revision) => revision.number))).size
}

// What each edition changed, which is all that a file should have of it.
fn Model.differences(self) -> List<Map<Text, Int?>> {
  List.filled_by(@editions.size - 1, at => {
    (was, now) = (@editions[at], @editions[at + 1])
    changed = names(Item.all).filter(id => was.get(id) != now.get(id))
    Map.of(changed, id => (Text(id), now.get(id)?.number))
  })
}

fn as_breakage(plan: Withdrawal) -> Breakage {
  Breakage {
    gone: Set.of([plan.id] + plan.dependents),
    links: Set.of(plan.optional_links),
    drafts: Set.of(plan.drafts),
    releases: Set.of(plan.releases),
  }
}

fn is_each_once<T: Key + Copy>(values: [T]) -> Bool { Set.of(values).size == values.size }

data Planned { plan: Withdrawal, editions_then: Size }

// The ways that a call can end, all of which the long runs have to meet.
type Outcome =
  // Holding back.
  | held_back_a_spare_item
  | held_back_a_required_item
  | held_back_more_too
  | nothing_to_hold_back_from
  | not_in_release
  | no_chosen_item_left
  // Publishing.
  | published
  | not_pending
  | broken_reference
  | withdrawn
  | superseded
  | already_satisfied
  | restored
  // Withdrawing.
  | withdrew_one
  | withdrew_several
  | withdrawal_has_other_lists
  | withdrawal_has_touched_items
  // Restoring.
  | restored_the_chosen
  | restored_more
  | no_such_edition
  | nothing_to_change
  | still_required
  | restore_has_other_lists
  | restore_has_touched_items

// A catalog and a model that take the same steps.
type Trial {
  site: Catalog<Int> = Catalog.new(),
  model: Model = Model {},
  // All that were ever made, so that steps also use the stale ones.
  releases: List<ReleaseId> = [],
  plans: List<Planned> = [],
  carried_out: List<Planned> = [],
  restores: List<Restore> = [],
  restored: List<Restore> = [],
  outcomes: Set<Outcome> = Set(),
}

fn names(items: [Item]) -> List<Text> { items.map(item => Text(item.name)) }

// Picks one of the last few values.
fn recent<T: Copy>(values: [T], pick: u8) -> T? { values.get(values.size - 1 - Int(pick) % 4) }

fn Trial.take_step(edit self, step: Step) {
  match step {
    :save(item, required, optional) => @save(item.name, names(required), names(optional))
    :discard_draft(item) => {
      expect @site.discard_draft(item.name) == (@model.drafts.swap_remove(item.name) is not none)
    }
    :freeze(chosen) => @freeze(names(chosen))
    :discard_release(pick) => if recent(@releases, pick) is some(id) {
      expect @site.discard_release(id) == (@model.pending.swap_remove(id) is not none)
    }
    :hold_back(pick, item) => if recent(@releases, pick) is some(id) { @hold_back(id, item.name) }
    :publish(pick) => if recent(@releases, pick) is some(id) { @publish(id) }
    :plan(item) => @plan(item.name)
    :withdraw(pick) => if recent(@plans, pick) is some(planned) { @withdraw(planned) }
    :plan_restore(back, items) => @plan_restore(
      @model.editions.size - Int(back) % 8,
      if items is some(chosen) { :only(names(chosen)) } else { :everything },
    )
    :restore(pick) => if recent(@restores, pick) is some(plan) { @restore(plan) }
    :reload_json => {
      text = json.encode(@site)
      expect text.count(`"content":`) == @model.revision_count()
      expect json.decode_saved<SavedCatalog<Int>>(text).editions == @model.differences()
      @site = after_trip(@site, :as_json)
    }
    :reload_bytes => @site = after_trip(@site, :as_bytes)
  }

  @compare()
}

fn Trial.save(edit self, id: Str, required: List<Text>, optional: List<Text>) {
  @model.saves += 1
  (number, content) = (@model.saves, -@model.saves)
  @model.drafts[id] = Revision { number, content, required, optional }
  expect @site.save_draft(id, content, required, optional) == number
}

fn Trial.freeze(edit self, chosen: List<Text>) {
  needed = @model.needed(chosen, @model.live())
  expect @site.needed_for(chosen).sorted() == needed.keys().sorted()

  unwritten = needed.filter(id => not @model.drafts.has(id))
  id = @site.freeze(chosen) catch problem {
    match problem {
      :nothing_chosen => expect chosen.is_empty()
      :no_draft(ids) => expect not ids.is_empty() and Set.of(ids) == unwritten
    }

    return
  }

  expect not chosen.is_empty() and unwritten.is_empty() and not @releases.has(id)
  expect @site.obstacle_to(id) is none  // A release that was just frozen can always go out.
  items = @model.drafts.filter((item, _) => needed.has(item))
  order = @site.needed_for(chosen)
  @model.pending[id] = Pending { chosen, items, order, editions_then: @model.editions.size }
  @releases.push(id)
}

fn Trial.hold_back(edit self, id: ReleaseId, item: Str) {
  before = json.encode(@site)
  expected = @model.held_back(id, item) catch problem {
    expect @site.hold_back(id, item) fails given and given == problem
    expect json.encode(@site) == before
    @outcomes.add(match problem {
      :not_pending => :nothing_to_hold_back_from
      :not_in_release(_) => :not_in_release
      :no_chosen_item_left(_) => :no_chosen_item_left
    })

    return
  }

  next = ReleaseId(Int(@site.stand_in().last_release) + 1)
  expect @site.hold_back(id, item) == next and not @releases.has(next)
  is_required = expected.items.any((_, frozen) => frozen.required.has(item))
  @outcomes.add(if is_required { :held_back_a_required_item } else { :held_back_a_spare_item })
  if expected.items.size + 1 < @model.pending[id].items.size { @outcomes.add(:held_back_more_too) }
  @model.pending.swap_remove(id)
  @model.pending[next] = expected
  @releases.push(next)
}

fn Trial.publish(edit self, id: ReleaseId) {
  expected = if @model.pending.get(id) is some(release) {
    @model.published_with(release)
  } else {
    none
  }

  number = @site.publish(id) catch problem {
    expect expected is none and @model.problems_with(id).has(problem)
    expect @site.obstacle_to(id) == problem
    expect @model.bears_out("{problem}")
    @outcomes.add(match problem {
      :not_pending => :not_pending
      :broken_reference(_) => :broken_reference
      :withdrawn(_) => :withdrawn
      :superseded(_) => :superseded
      :already_satisfied(_) => :already_satisfied
      :restored(_) => :restored
    })

    return
  }

  expect number == @model.editions.size
  @model.editions.push(expected else panic("the model refuses this release"))
  @model.pending.swap_remove(id)
  @outcomes.add(:published)
}

fn Trial.plan(edit self, id: Str) {
  if not @model.live().has(id) {
    expect @site.plan_withdrawal(id) fails :not_published(named) and named == id
    return
  }

  plan = @site.plan_withdrawal(id)
  expect plan.id == id and as_breakage(plan) == @model.breakage(id)
  expect is_each_once([plan.id] + plan.dependents) and is_each_once(plan.optional_links)
  expect is_each_once(plan.drafts) and is_each_once(plan.releases)
  @plans.push(Planned { plan, editions_then: @model.editions.size })
}

fn Trial.withdraw(edit self, planned: Planned) {
  plan = planned.plan
  has_right_lists = @model.live().has(plan.id) and as_breakage(plan) == @model.breakage(plan.id)
  is_current =
    has_right_lists and @model.has_left_alone(as_breakage(plan).gone, planned.editions_then)
  number = @site.withdraw(plan) catch problem {
    expect not is_current
    expect problem
      == if @model.live().has(plan.id) { :plan_is_out_of_date } else { :not_published(plan.id) }
    @outcomes.add(
      if has_right_lists { :withdrawal_has_touched_items } else { :withdrawal_has_other_lists }
    )
    return
  }

  expect is_current and number == @model.editions.size and not @carried_out.has(planned)
  @carried_out.push(planned)
  @model.editions.push(@model.live().filter((id, _) => not as_breakage(plan).gone.has(id)))
  @outcomes.add(if plan.dependents.is_empty() { :withdrew_one } else { :withdrew_several })
}

fn Trial.plan_restore(edit self, edition: Int, choice: Choice) {
  expected = @model.plan_restore(edition, choice) catch problem {
    expect @site.plan_restore(edition, choice) fails given and given == problem
    @outcomes.add(match problem {
      :no_such_edition(_) => :no_such_edition
      :nothing_to_change => :nothing_to_change
      :still_required(_) => :still_required
      :plan_is_out_of_date => panic("there's no plan yet")
    })

    return
  }

  expect @site.plan_restore(edition, choice) == expected
  @restores.push(expected)
}

fn Trial.restore(edit self, plan: Restore) {
  has_right_lists = (Restore {
    ..@model.plan_restore(plan.edition, plan.choice),
    based_on: plan.based_on,
  } == plan) catch _ {
    false
  }

  changed = Set.of(plan.changes.map(change => change.id))
  is_current = has_right_lists and @model.has_left_alone(changed, plan.based_on + 1)
  number = @site.restore(plan) catch problem {
    expect not is_current and problem == :plan_is_out_of_date
    @outcomes.add(
      if has_right_lists { :restore_has_touched_items } else { :restore_has_other_lists }
    )
    return
  }

  expect is_current and number == @model.editions.size and not @restored.has(plan)
  @restored.push(plan)
  @model.editions.push(@model.restored(@model.editions[plan.edition], plan.choice))
  @model.restored_from[number] = plan.edition
  are_all_chosen = plan.changes.all(change => change.is_chosen)
  @outcomes.add(if are_all_chosen { :restored_the_chosen } else { :restored_more })
}

// Expects all that can be read from the catalog to match the model.
fn Trial.compare(self) {
  expect @site.draft_ids() == @model.drafts.keys().sorted()
  for item in Item.all {
    expect @site.draft(item.name) == @model.drafts.get(item.name)
    expect @site.published(item.name) == @model.live().get(item.name)
  }

  expect @site.pending_releases() == @model.pending.keys().sorted()
  for id, frozen in @model.pending {
    release = @site.release(id) else panic("the release is gone")
    expect release.chosen == Set.of(frozen.chosen) and release.based_on == frozen.editions_then - 1
    expect release.held_back == frozen.held_back
    expect release.revisions.size == frozen.items.size and release.revisions.keys() == frozen.order
    expect (@site.obstacle_to(id) is none) == @model.problems_with(id).is_empty()
    expect release.revisions.all((item, revision) => frozen.items.get(item) == revision.value)
  }

  expect @site.latest_edition() == @model.editions.size - 1
  for number, items in @model.editions {
    edition = @site.edition(number) else panic("the edition is gone")
    expect is_whole(items) and edition.ids() == items.keys().sorted()
    expect items.all((id, revision) => edition.get(id) == revision)
    expect edition.restored_from() == @model.restored_from.get(number)
    expect number == 0 or @model.is_lawful(number)
  }
}

test "a catalog agrees with the model" (steps: List<Step>) {
  var trial = Trial {}
  for step in steps { trial.take_step(step) }
}

fn random_items(edit rng: random.Rng, count: Size) -> List<Item> {
  List.filled_by(count, _ => Item.all[rng.below(Item.all.size)])
}

fn random_step(edit rng: random.Rng) -> Step {
  item = random_items(edit rng, 1)[0]
  (few, pick) = (rng.below(3), u8(rng.below(4)))
  match rng.below(32) {
    0..=5 => :save(item, random_items(edit rng, few), random_items(edit rng, 1))
    6 => :discard_draft(item)
    7..=10 => :freeze([item] + random_items(edit rng, few / 2))
    11 => :discard_release(pick)
    12..=15 => :publish(pick)
    16..=17 => :plan(item)
    18..=19 => :withdraw(pick / 2)
    20 => :plan_restore(u8(rng.below(8)), none)
    21..=22 => :plan_restore(u8(rng.below(8)), [item] + random_items(edit rng, few))
    23..=25 => :restore(pick / 2)
    26..=29 => :hold_back(pick / 2, item)
    30 => :reload_json
    else => :reload_bytes
  }
}

// Generated lists are mostly too short for releases and withdrawals to get in each other's way.
test "long runs agree with the model, and meet every outcome" {
  var outcomes = Set<Outcome>()
  for seed in 0..300 {
    var rng = random.new(u64(seed)), trial = Trial {}
    for _ in 0..175 { trial.take_step(random_step(edit rng)) }
    outcomes.add_all(trial.outcomes)
  }

  unmet = Outcome.all.filter(outcome => not outcomes.has(outcome))
  expect unmet == []
}

// Changes one digit to another, or one item's name to another's.
fn damaged(text: Str, edit rng: random.Rng) -> List<u8> {
  var out = copy text.bytes
  loop {
    at = 1 + rng.below(out.size - 2)
    if out[at].is_digit() {
      out[at] = "0123456789"[rng.below(10)]
      return out
    }

    if out[at - 1] == '"' and out[at + 1] == '"' and out[at].is_letter() {
      out[at] = random_items(edit rng, 1)[0].name[0]
      return out
    }
  }
}

// Starts a trial from a catalog that was read, with a model of what its file says.
fn Trial.resume(take site: Catalog<Int>, file: SavedCatalog<Int>) -> Trial {
  by_number = Map.of(file.revisions, save => (save.revision.number, copy save.revision.value))
  var model = Model {
    drafts: as_items(file.drafts, by_number),
    saves: file.last_revision,
    restored_from: file.restores,
  }

  for changes in file.editions {
    var next = copy model.live()
    for id, change in changes {
      if change is some(number) { next[id] = by_number[number] } else { next.swap_remove(id) }
    }

    model.editions.push(next)
  }

  for id, release in file.releases {
    model.pending[id] = Pending {
      chosen: release.chosen.keys(),
      items: as_items(release.revisions, by_number),
      order: release.revisions.keys(),
      editions_then: release.based_on + 1,
      held_back: release.held_back,
    }
  }

  Trial { site, model, releases: file.releases.keys() }
}

fn as_items(numbers: Map<Text, Int>, by_number: Map<Int, Revision<Int>>) -> Items {
  Map.of_pairs(numbers.map((id, number) => (Text(id), copy by_number[number])))
}

// Some damage can't be seen, as when it changes a revision's content.
test "a damaged file is refused, or else reads as it's written and goes on keeping every rule" {
  var refused = 0, accepted = 0
  for seed in 0..150 {
    var rng = random.new(u64(seed)), before = Trial {}
    for _ in 0..50 { before.take_step(random_step(edit rng)) }
    text = json.encode(before.site)

    for _ in 0..20 {
      file = try damaged(text, edit rng).into_text()
      if file == text { continue }
      site = try_read_json<Catalog<Int>>(file) else {
        refused += 1
        continue
      }

      accepted += 1
      var trial = Trial.resume(site, json.decode_saved<SavedCatalog<Int>>(file))
      trial.compare()
      for id in copy trial.releases { trial.publish(id) }
      for _ in 0..10 { trial.take_step(random_step(edit rng)) }
    }
  }

  expect refused > 500 and accepted > 500
}
