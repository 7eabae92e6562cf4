// Edits crowded sheets at random, and checks each rule against the model after every batch.

import random
import ../core/edits { Edit, Pin }
import ../core/features { Feature, Id }
import ../core/receipts { Receipt }
import ../core/snapshots { Snapshot }
import ./support/checks {
  check_batch, check_edited_heirs, check_heirs, check_importance, check_labels, check_taking_back,
  check_views,
}
import ./support/model { Model }
import ./support/model_sheets { loaded, placements_on, reconsidered_by, restored, snapshot_of }
import ./support/repair_model { first_zoom, repaired }
import ./support/worlds { World, equals_only, refresh, with_other_sides, worlds }

fn check_session(world: World, seed: u64, batches: Size, most_edits: Size) {
  var rng = random.new(seed)
  var model = world.populated(edit rng)
  var sheet = loaded(model, edit rng)
  for _ in 0..batches {
    was = copy model
    edits = List.filled_by(rng.between(1, most_edits), _ => world.make_edit(edit rng, edit model))
    if model.with_only_pins().has_collision() {
      expect sheet.apply(edits) fails :pins_collide(_)
      model = was
      expect placements_on(sheet, model) == model.placements
    } else {
      check_batch(edits, was, edit model, edit sheet)
    }

    check_labels(sheet, model)
    expect sheet.snapshot() == snapshot_of(model)
    check_views(sheet, model, world.area(edit rng, world.width))
  }

  _ = sheet.apply(model.features.map((id, _) => Edit.reconsider(id)))
  settled = Model { ..model, placements: placements_on(sheet, model) }
  check_labels(sheet, settled)
  check_importance(model, settled)
}

// In this long, crowded strip, two labels can only meet if their points are under 32 pixels apart.
// Random places seldom start a long chain, so steadiness.tests has a row of dominoes too.
test "a repair stays within three neighbors of the edit" {
  strip = World { resolutions: [1], width: 1000, height: 2 }
  var rng = random.new(1), model = Model { resolutions: [1] }
  for n in 0..600 {
    feature = strip.feature(edit rng, Id(n))
    model.features[feature.id] = Feature { ..feature, width: 14, importance: feature.x }
  }

  var sheet = loaded(model, edit rng)
  for id, feature in model.features {
    changes = sheet.apply([:remove_feature(id)]) + sheet.apply([:put_feature(feature)])
    expect changes.all(change => (model.features[change.id].x - feature.x).abs() < 3 * 32)
  }
}

test "a new sheet is placed in order of importance, whatever order it's given in" {
  world = each(worlds)
  var rng = random.new(u64(each(0..10)))
  model = world.populated(edit rng)
  var sheet = loaded(model, edit rng)
  expect placements_on(sheet, model) == model.placements
  expect sheet.apply(model.features.map((id, _) => Edit.reconsider(id))) == []
}

test "the rules hold after every batch of edits" {
  check_session(each(worlds), seed: u64(each(0..4)), batches: 100, most_edits: 4)
}

// The repairs of a large batch run into each other. `stet test --for 5m` tries more seeds.
test "the rules hold after large batches" (seed: u64) {
  for world in worlds { check_session(world, seed, batches: 3, most_edits: 25) }
}

test "a reconsidered label keeps its side, though an equal then leaves a better one" {
  check_session(equals_only, seed: 4, batches: 3, most_edits: 25)
}

test "nothing changes on a new sheet when all of its labels are promoted together" (seed: u64) {
  for world in worlds {
    var rng = random.new(seed)
    var model = world.populated(edit rng)
    var sheet = loaded(model, edit rng)
    for id in model.features.keys() { model.features[id].importance += 1 }
    expect sheet.apply(model.features.map((_, feature) => Edit.put_feature(feature))) == []
  }
}

test "pinning labels where they are changes nothing, alone or in a batch of other edits" {
  world = each(worlds)
  var rng = random.new(u64(each(0..20)))
  was = world.much_edited(edit rng)
  var frozen = copy was, freezes = List<Edit>()
  for id, placement in was.placements {
    if not rng.chance(0.3) { continue }
    frozen.features[id].pin = placement
    freezes.push(
      if rng.chance(0.5) { :pin(Pin { id, placement }) } else { :put_feature(frozen.features[id]) }
    )
  }

  var in_two = restored(was)
  expect in_two.apply(freezes) == []
  expect in_two.snapshot() == snapshot_of(frozen)

  var model = copy frozen
  edits = List.filled_by(3, _ => world.make_edit(edit rng, edit model))
  is_thawed = frozen.features.any((id, feature) => {
    feature != was.features[id] and feature != model.features.get(id)
  })

  if is_thawed or model.with_only_pins().has_collision() { return }

  var in_one = restored(was)
  check_batch(freezes + edits, was, edit model, edit in_one)
  _ = in_two.apply(edits)
  expect in_one.snapshot() == in_two.snapshot()
}

// So the batch has to end as the rest of it would, on a sheet that had those sides all along.
test "a change of sides that lets no name appear earlier has no effect, in any batch" {
  (world, may_allow, other_edits) = (each(worlds), each(false, true), each(0, 6))
  var rng = random.new(u64(each(0..15)))
  var was = world.much_edited(edit rng)
  for id in was.placements.keys() {
    if rng.chance(0.1) { was.features[id].pin = was.placements[id] }
  }

  amended = with_other_sides(was, edit rng, may_allow)
  ids = was.features.keys().filter(id => was.features[id] != amended.features[id])
  var model = copy amended, sheet = restored(was)
  others = List.filled_by(other_edits, _ => world.make_edit(edit rng, edit model))
  if model.with_only_pins().has_collision() { return }
  check_batch(ids.map(id => refresh(amended.features[id])) + others, was, edit model, edit sheet)

  if ids.any(id => model.features.get(id) != amended.features[id]) { return }
  if may_allow and ids.any(id => first_zoom(model, id) < first_zoom(was, id)) { return }
  expect model.placements == repaired(amended, model, reconsidered_by(others))
}

test "room that a label gives up goes first to those that were waiting for it" {
  (world, batch_size) = (each(worlds), each(1, 4))
  var rng = random.new(u64(each(0..10)))
  was = world.much_edited(edit rng)
  for ids in was.placements.keys().chunks(batch_size) {
    var model = copy was, sheet = restored(was)
    edits = ids.map(id => world.make_departure(edit rng, edit model, id))
    if model.with_only_pins().has_collision() { continue }

    check_batch(edits, was, edit model, edit sheet)
    if edits.size == 1 { check_heirs(was, model, may_be_pushed: false) }
  }
}

// With few ranks, a name often has an equal in its way that has yet to choose, and then goes.
test "room goes first to those that were waiting for it, though the same batch edits them" {
  world = World { ..each(worlds), top_importance: 1 }
  var rng = random.new(u64(each(0..150)))
  was = world.much_edited(edit rng)
  var model = copy was
  edits = world.edit_most_features(edit rng, edit model)
  if not model.with_only_pins().has_collision() { check_edited_heirs(edits, was, model) }
}

test "the rules hold when receipts are taken back in any order, among other edits" {
  world = each(worlds)
  var rng = random.new(u64(each(0..6)))
  var model = world.much_edited(edit rng), receipts = List<Receipt>()
  var sheet = restored(model)
  for _ in 0..100 {
    receipt = if rng.chance(0.5) and rng.choice(receipts.last_items(8)) is some(earlier) {
      check_taking_back(earlier, edit model, edit sheet)
    } else {
      world.try_batch(edit rng, edit model, edit sheet)
    }

    if receipt is some(latest) { receipts.push(latest) }
  }
}

// Some of the calls that are undone here took an older receipt back themselves.
test "undoing the latest calls is exact, and so is redoing them" {
  world = each(worlds)
  var rng = random.new(u64(each(0..10)))
  var model = world.much_edited(edit rng), receipts = List<Receipt>()
  var sheet = restored(model)
  var states: List<Snapshot> = [sheet.snapshot()]
  for _ in 0..30 {
    receipt = if rng.chance(0.3) and rng.choice(receipts) is some(earlier) {
      check_taking_back(earlier, edit model, edit sheet)
    } else {
      world.try_batch(edit rng, edit model, edit sheet)
    }

    receipts.push(receipt else continue)
    states.push(sheet.snapshot())
  }

  for at in reverse 0..receipts.size {
    receipts[at] = sheet.take_back(receipts[at]).receipt
    expect sheet.snapshot() == states[at]
  }

  for at, receipt in receipts {
    _ = sheet.take_back(receipt)
    expect sheet.snapshot() == states[at + 1]
  }
}

test "the rules hold for receipts that are made by hand" {
  world = each(worlds)
  var rng = random.new(u64(each(0..6)))
  var model = world.much_edited(edit rng)
  var sheet = restored(model)
  for _ in 0..50 {
    _ = check_taking_back(world.forged_receipt(edit rng, model), edit model, edit sheet)
  }
}
