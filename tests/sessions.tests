// Edits crowded sheets at random, and checks each rule against the model after every batch.

import random { Rng }
import ../core/changes { Change }
import ../core/edits { Edit, Pin }
import ../core/features { Feature, Id, Obstacle, Offset, Placement, Position, Side, Sides }
import ../core/geometry { Area, Rect, Resolution }
import ../core/occupants { Label }
import ../core/receipts { Receipt }
import ../core/snapshots { Snapshot }
import ../labels { Sheet, ShownLabel }
import ./model { Model, are_apart, bit, grown, is_allowed, sides_left }
import ./repair_model {
  earlier_options, first_zoom, has_left, heirs, must_leave_side, quietly_edited, repaired,
}
import ./undo_model { refusals, taken_back }

data World {
  resolutions: List<Resolution>,
  width: Int,
  height: Int,
  top_importance: Int = 3,
  rules_out_sides: Bool = false,
}

// Here nothing can push, so labels often wait for an equal that then moves.
const equals_only = World {
  resolutions: [6, 5, 4, 3, 2, 1],
  width: 40,
  height: 30,
  top_importance: 0,
}

const worlds: List<World> = [
  World { resolutions: [1], width: 30, height: 20 },
  World { resolutions: [16, 8, 4, 2, 1], width: 80, height: 60 },
  World { resolutions: [250, 50, 25, 10], width: 500, height: 500 },
  World { resolutions: [5, 4, 3, 2], width: 400, height: 10 },
  World { resolutions: [9, 1], width: 1, height: 0 },
  equals_only,
  World { resolutions: [1], width: 30, height: 20, rules_out_sides: true },
  World { resolutions: [16, 8, 4, 2, 1], width: 80, height: 60, rules_out_sides: true },
  World { ..equals_only, rules_out_sides: true },
]

fn World.area(self, edit rng: Rng, size: Int) -> Area {
  (west, south) = (rng.between(-@width, @width), rng.between(-@height, @height))
  Area { west, south, east: west + rng.below(size + 1), north: south + rng.below(size + 1) }
}

fn World.placement(self, edit rng: Rng) -> Placement {
  offset = Offset { east: rng.between(-30, 30), north: rng.between(-30, 30) }
  position: Position = if rng.chance(0.5) { :offset(offset) } else { :side(Side.all[rng.below(8)]) }
  Placement { position, first_zoom: rng.below(@resolutions.size) }
}

fn World.importance(self, edit rng: Rng) -> Int { rng.between(-@top_importance, @top_importance) }

// Returns anything from none of the sides to all but one.
fn some_sides(edit rng: Rng) -> Sides {
  var sides = Side.all.map(side => bit(side))
  rng.shuffle(edit sides)
  u8(sides[..rng.below(8)].sum())
}

fn World.feature(self, edit rng: Rng, id: Id) -> Feature {
  Feature {
    id,
    x: rng.between(-@width, @width),
    y: rng.between(-@height, @height),
    width: rng.between(1, 14),
    height: rng.between(1, 6),
    importance: @importance(edit rng),
    symbol_radius: rng.below(3),
    min_zoom: if rng.chance(0.7) { 0 } else { rng.below(@resolutions.size) },
    ruled_out: if @rules_out_sides { some_sides(edit rng) } else { 0 },
  }
}

fn World.obstacle(self, edit rng: Rng, id: Id) -> Obstacle {
  first_zoom = rng.below(@resolutions.size)
  last_zoom = rng.between(first_zoom, @resolutions.size - 1)
  Obstacle { id, area: @area(edit rng, @width / 5), margin: rng.below(3), first_zoom, last_zoom }
}

fn World.populated(self, edit rng: Rng) -> Model {
  var model = Model { resolutions: @resolutions }
  for id in 0..40 { model.features[Id(id)] = @feature(edit rng, Id(id)) }
  for id in 0..4 { model.obstacles[Id(id)] = @obstacle(edit rng, Id(id)) }
  model.placed_afresh()
}

// As after many edits, labels often wait for less important ones, or aren't on their best side.
fn World.much_edited(self, edit rng: Rng) -> Model {
  var model = @populated(edit rng)
  for id in model.features.keys() { model.features[id].importance = @importance(edit rng) }
  model
}

// Changes just one field, so that a change to another can't cover for it.
fn World.nudge(self, edit rng: Rng, edit feature: Feature) {
  match rng.below(6) {
    0 => feature.x += rng.between(-5, 5)
    1 => feature.y += rng.between(-5, 5)
    2 => feature.width += 2
    3 => feature.height += 1
    4 => feature.symbol_radius = rng.below(3)
    else => feature.min_zoom = rng.below(@resolutions.size)
  }
}

// Like a refresh from the source data, this may leave out a pin that the feature already has.
fn refresh(feature: Feature) -> Edit {
  :put_feature(if feature.id % 2 == 0 { feature } else { Feature { ..feature, pin: none } })
}

// Makes an edit to the model's features or obstacles, and returns it.
fn World.make_edit(self, edit rng: Rng, edit model: Model) -> Edit {
  if rng.chance(0.2) {
    id = Id(rng.below(8))
    if rng.chance(0.5) and model.obstacles.swap_remove(id) is not none {
      return :remove_obstacle(id)
    }

    model.obstacles[id] = @obstacle(edit rng, id)
    return :put_obstacle(model.obstacles[id])
  }

  id = Id(rng.below(50))
  if @rules_out_sides and model.features.has(id) and rng.chance(0.3) {
    model.features[id].ruled_out = some_sides(edit rng)
    return refresh(model.features[id])
  }

  match if model.features.has(id) { rng.below(8) } else { 0 } {
    0 => {
      model.features[id] = Feature { ..@feature(edit rng, id), pin: model.features.get(id)?.pin }
      if rng.chance(0.1) {
        model.features[id].pin = @placement(edit rng)
        return :put_feature(model.features[id])
      }
    }
    1 => @nudge(edit rng, edit model.features[id])
    2 => model.features[id].importance = @importance(edit rng)
    3 => {
      model.features.swap_remove(id)
      return :remove_feature(id)
    }
    4 => {
      placement = @placement(edit rng)
      model.features[id].pin = placement
      return :pin(Pin { id, placement })
    }
    5 => return :reconsider(id)
    else => {
      model.features[id].pin = none
      return :unpin(id)
    }
  }

  refresh(model.features[id])
}

// Removes one of the model's labels, or moves it a little way, and returns the edit.
fn World.make_departure(self, edit rng: Rng, edit model: Model, id: Id) -> Edit {
  if rng.chance(0.25) {
    model.features.swap_remove(id)
    return :remove_feature(id)
  }

  if rng.chance(0.1) {
    model.features[id].pin = @placement(edit rng)
  } else {
    step = 4 * @resolutions[rng.below(@resolutions.size)]
    model.features[id].x += rng.between(-step, step)
    model.features[id].y += rng.between(-step, step)
    if @rules_out_sides and rng.chance(0.3) { model.features[id].ruled_out = some_sides(edit rng) }
  }

  :put_feature(model.features[id])
}

fn placements_on(sheet: Sheet, model: Model) -> Map<Id, Placement> {
  Map.of_pairs(model.features.filter_map((id, _) => (id, try sheet.placement(id))))
}

fn loaded(model: Model, edit rng: Rng) -> Sheet {
  var edits = model.features.map((_, feature) => Edit.put_feature(feature))
  edits += model.obstacles.map((_, obstacle) => Edit.put_obstacle(obstacle))
  rng.shuffle(edit edits)
  var sheet = Sheet.new(model.resolutions)
  _ = sheet.apply(edits)
  sheet
}

fn snapshot_of(model: Model) -> Snapshot {
  Snapshot {
    labels: model.features.keys().sorted().map(id => {
      Label { feature: model.features[id], placement: model.placements.get(id) }
    }),
    obstacles: model.obstacles.keys().sorted().map(id => model.obstacles[id]),
  }
}

fn restored(model: Model) -> Sheet { Sheet.restore(model.resolutions, snapshot_of(model)) }

fn check_labels(sheet: Sheet, model: Model) {
  expect not model.has_collision()
  for id, feature in model.features {
    placement = model.placements.get(id)
    first_zoom = placement?.first_zoom else model.resolutions.size
    if placement is some(shown) { expect sheet.explain(id, first_zoom) == :shown(shown) }

    wanted = feature.pin?.first_zoom else feature.min_zoom
    if wanted > 0 {
      expect sheet.explain(id, wanted - 1) == :not_wanted_until(wanted)
    }

    if feature.pin is not none {
      expect placement == feature.pin
      continue
    }

    expect first_zoom >= feature.min_zoom and placement?.position is not some(:offset(_))
    if placement is some(chosen) { expect is_allowed(feature, chosen.position) }
    if first_zoom == feature.min_zoom { continue }

    // It couldn't appear a level earlier on its own side, or on any side if it has none.
    blockers = model.blockers(feature, first_zoom - 1)
    expect sheet.explain(id, first_zoom - 1) == :blocked(blockers)
    for side in sides_left(feature) {
      if placement is none or placement?.position == :side(side) {
        expect blockers.any(blocker => blocker.side == side)
      }
    }
  }
}

fn check_views(sheet: Sheet, model: Model, area: Area) {
  features = model.features.values().sorted_by(feature => feature.id)
  for zoom in 0..model.resolutions.size {
    var shown = List<ShownLabel>(), hidden = List<Id>()
    for feature in features {
      if model.placements.get(feature.id) is some(placement) and placement.first_zoom <= zoom {
        box = model.text(feature, placement.position, zoom)
        var drawn: List<Rect> = [box]
        if feature.symbol_radius > 0 { drawn.push(model.symbol(feature, zoom)) }
        if drawn.any(part => not are_apart(part, grown(area, 0))) {
          shown.push(ShownLabel { id: feature.id, placement, box })
        }
      } else if area.west <= feature.x <= area.east and area.south <= feature.y <= area.north {
        hidden.push(feature.id)
      }
    }

    expect sheet.view(area, zoom) == shown
    expect sheet.hidden(area, zoom) == hidden
  }
}

fn changes_between(was: Model, now: Model) -> List<Change> {
  Set.of(was.placements.keys() + now.placements.keys()).keys().sorted().filter_map(id => {
    (before, after) = (was.placements.get(id), now.placements.get(id))
    if before == after and shape(was.features[id]) == shape(now.features[id]) { return none }
    Change { id, before, after }
  })
}

fn receipt_between(was: Model, now: Model) -> Receipt {
  (before, after) = (snapshot_of(was), snapshot_of(now))
  Receipt { before: without(before, after), after: without(after, before) }
}

fn without(snapshot: Snapshot, other: Snapshot) -> Snapshot {
  Snapshot {
    labels: snapshot.labels.filter(label => not other.labels.has(label)),
    obstacles: snapshot.obstacles.filter(obstacle => not other.obstacles.has(obstacle)),
  }
}

fn shape(feature: Feature) -> Feature {
  Feature { ..feature, importance: 0, min_zoom: 0, pin: none, ruled_out: 0 }
}

// An edit to one automatic label never moves or delays a more important one.
fn check_seniors(was: Model, now: Model, edited: Id) {
  versions = [was, now].filter_map(model => copy model.features.get(edited))
  if versions.any(feature => feature.pin is not none) { return }
  for id, before in was.placements {
    if versions.any(feature => feature.importance >= was.features[id].importance) { continue }
    after = now.placements[id]
    expect after.position == before.position and after.first_zoom <= before.first_zoom
  }
}

// A label of the same shape only loses a side that's left, or a level on it, to something stronger.
fn check_incumbents(was: Model, now: Model) {
  for id, before in was.placements {
    feature = now.features.get(id) else continue
    if feature.pin is not none or not is_allowed(feature, before.position) { continue }
    if shape(feature) != shape(was.features[id]) { continue }

    after = now.placements.get(id)
    for first_zoom in max(before.first_zoom, feature.min_zoom)..now.resolutions.size {
      kept = Placement { ..before, first_zoom }
      if after is some(taken) and (taken == kept or taken.first_zoom < first_zoom) { break }
      expect now.in_the_way(feature, kept).any(((kind, other), _) => {
        kind is :obstacle
          or now.features[other].pin is not none
          or now.features[other].importance > feature.importance
      })
    }
  }
}

// A label that was waiting for one that has left gets the room, unless something as strong is
// there, or it would have had to push. In most batches a moved label `may_be_pushed` by another
// before its turn, so it's enough that it might have stayed in the way.
fn check_heirs(was: Model, now: Model, may_be_pushed: Bool) {
  for heir in heirs(quietly_edited(was, now), now) {
    side = was.placements.get(heir.id)?.position
    if side is not none and side != now.placements.get(heir.id)?.position { continue }

    for option in earlier_options(now, heir) { check_room(was, now, heir, option, may_be_pushed) }
  }
}

fn check_room(was: Model, now: Model, heir: Feature, option: Placement, may_be_pushed: Bool) {
  is_there = now.in_the_way(heir, option)
  is_taken = is_there.any(((kind, id), _) => kind is :obstacle or not is_lesser(now, id, heir))
  expect is_taken or was.in_the_way(heir, option).any(((kind, id), _) => {
    kind is :label
      and is_lesser(now, id, heir)
      and (not has_left(was, now, id)
        or is_there.has((kind, id))
        or (may_be_pushed and might_block(now, id, heir, option)))
  })
}

fn is_lesser(model: Model, id: Id, than: Feature) -> Bool {
  model.features.get(id) is some(other) and other.pin is none and other.importance < than.importance
}

// Says whether an automatic label would be in the way of a placement, on any of its sides.
fn might_block(model: Model, id: Id, feature: Feature, placement: Placement) -> Bool {
  other = model.features.get(id) else return false
  other.pin is none and sides_left(other).any(side => {
    placements =
      Map.of_pairs([(id, Placement { position: :side(side), first_zoom: other.min_zoom })])
    Model { ..model, placements }.in_the_way(feature, placement).has((:label, id))
  })
}

// Once all have been reconsidered, no label waits for less important automatic ones alone, on any
// of its sides. But at its turn a side may have been taken by an equal, which has moved since.
fn check_importance(was: Model, model: Model) {
  for id, feature in model.features {
    first_zoom = model.placements.get(id)?.first_zoom else model.resolutions.size
    if feature.pin is not none or first_zoom == feature.min_zoom { continue }

    stronger = model.blockers(feature, first_zoom - 1).filter(blocker => {
      blocker.kind is :obstacle
        or model.features[blocker.id].pin is not none
        or model.features[blocker.id].importance >= feature.importance
    })

    equals = was.blockers(feature, first_zoom - 1).filter(blocker => {
      blocker.kind is :label and was.features[blocker.id].importance == feature.importance
    })

    expect sides_left(feature).all(side => (stronger + equals).any(blocker => blocker.side == side))
  }
}

// In this long, crowded strip, two labels can only meet if their points are under 32 pixels apart.
// Random places seldom start a long chain, so labels.tests has a row of dominoes too.
test "a repair stays within three neighbors of the edit" {
  strip = World { resolutions: [1], width: 1000, height: 2 }
  var rng = random.new(1), model = Model { resolutions: [1] }
  for n in 0..600 {
    feature = strip.feature(edit rng, Id(n))
    model.features[feature.id] = Feature { ..feature, width: 14, importance: feature.x }
  }

  var sheet = loaded(model, edit rng)
  for id, feature in model.features {
    changes = sheet.apply([:remove_feature(id)]) + sheet.apply([:put_feature(feature)])
    expect changes.all(change => (model.features[change.id].x - feature.x).abs() < 3 * 32)
  }
}

test "a new sheet is placed in order of importance, whatever order it's given in" {
  world = each(worlds)
  var rng = random.new(u64(each(0..10)))
  model = world.populated(edit rng)
  var sheet = loaded(model, edit rng)
  expect placements_on(sheet, model) == model.placements
  expect sheet.apply(model.features.map((id, _) => Edit.reconsider(id))) == []
}

test "the rules hold after every batch of edits" {
  check_session(each(worlds), seed: u64(each(0..4)), batches: 100, most_edits: 4)
}

// The repairs of a large batch run into each other. `stet test --for 5m` tries more seeds.
test "the rules hold after large batches" (seed: u64) {
  for world in worlds { check_session(world, seed, batches: 3, most_edits: 25) }
}

test "a reconsidered label keeps its side, though an equal then leaves a better one" {
  check_session(equals_only, seed: 4, batches: 3, most_edits: 25)
}

test "nothing changes on a new sheet when all of its labels are promoted together" (seed: u64) {
  for world in worlds {
    var rng = random.new(seed)
    var model = world.populated(edit rng)
    var sheet = loaded(model, edit rng)
    for id in model.features.keys() { model.features[id].importance += 1 }
    expect sheet.apply(model.features.map((_, feature) => Edit.put_feature(feature))) == []
  }
}

test "pinning labels where they are changes nothing, alone or in a batch of other edits" {
  world = each(worlds)
  var rng = random.new(u64(each(0..20)))
  was = world.much_edited(edit rng)
  var frozen = copy was, freezes = List<Edit>()
  for id, placement in was.placements {
    if not rng.chance(0.3) { continue }
    frozen.features[id].pin = placement
    freezes.push(
      if rng.chance(0.5) { :pin(Pin { id, placement }) } else { :put_feature(frozen.features[id]) }
    )
  }

  var in_two = restored(was)
  expect in_two.apply(freezes) == []
  expect in_two.snapshot() == snapshot_of(frozen)

  var model = copy frozen
  edits = List.filled_by(3, _ => world.make_edit(edit rng, edit model))
  is_thawed = frozen.features.any((id, feature) => {
    feature != was.features[id] and feature != model.features.get(id)
  })

  if is_thawed or model.with_only_pins().has_collision() { return }

  var in_one = restored(was)
  check_batch(freezes + edits, was, edit model, edit in_one)
  _ = in_two.apply(edits)
  expect in_one.snapshot() == in_two.snapshot()
}

// Gives some features other ruled-out sides, but takes no automatic label off its own.
fn with_other_sides(was: Model, edit rng: Rng, may_allow: Bool) -> Model {
  var model = copy was
  for id, feature in was.features {
    if not rng.chance(if may_allow { 0.1 } else { 0.5 }) { continue }
    kept: Sides = if may_allow or feature.pin is not none { 0 } else { feature.ruled_out }
    edited = Feature { ..feature, ruled_out: kept | some_sides(edit rng) }
    if must_leave_side(was, edited) or sides_left(edited).is_empty() { continue }
    model.features[id] = edited
  }

  model
}

// So the batch has to end as the rest of it would, on a sheet that had those sides all along.
test "a change of sides that lets no name appear earlier has no effect, in any batch" {
  (world, may_allow, other_edits) = (each(worlds), each(false, true), each(0, 6))
  var rng = random.new(u64(each(0..15)))
  var was = world.much_edited(edit rng)
  for id in was.placements.keys() {
    if rng.chance(0.1) { was.features[id].pin = was.placements[id] }
  }

  amended = with_other_sides(was, edit rng, may_allow)
  ids = was.features.keys().filter(id => was.features[id] != amended.features[id])
  var model = copy amended, sheet = restored(was)
  others = List.filled_by(other_edits, _ => world.make_edit(edit rng, edit model))
  if model.with_only_pins().has_collision() { return }
  check_batch(ids.map(id => refresh(amended.features[id])) + others, was, edit model, edit sheet)

  if ids.any(id => model.features.get(id) != amended.features[id]) { return }
  if may_allow and ids.any(id => first_zoom(model, id) < first_zoom(was, id)) { return }
  expect model.placements == repaired(amended, model, reconsidered_by(others))
}

test "room that a label gives up goes first to those that were waiting for it" {
  (world, batch_size) = (each(worlds), each(1, 4))
  var rng = random.new(u64(each(0..10)))
  was = world.much_edited(edit rng)
  for ids in was.placements.keys().chunks(batch_size) {
    var model = copy was, sheet = restored(was)
    edits = ids.map(id => world.make_departure(edit rng, edit model, id))
    if model.with_only_pins().has_collision() { continue }

    check_batch(edits, was, edit model, edit sheet)
    if edits.size == 1 { check_heirs(was, model, may_be_pushed: false) }
  }
}

// With few ranks, a name often has an equal in its way that has yet to choose, and then goes.
test "room goes first to those that were waiting for it, though the same batch edits them" {
  world = World { ..each(worlds), top_importance: 1 }
  var rng = random.new(u64(each(0..150)))
  was = world.much_edited(edit rng)
  var model = copy was, edits = List<Edit>()
  for id in was.features.keys() {
    if rng.chance(0.2) {
      edits.push(world.make_departure(edit rng, edit model, id))
    } else if rng.chance(0.7) {
      world.nudge(edit rng, edit model.features[id])
      if rng.chance(0.2) { model.features[id].importance = world.importance(edit rng) }
      if rng.chance(0.2) { model.features[id].ruled_out = some_sides(edit rng) }
      edits.push(:put_feature(model.features[id]))
    }
  }

  if not model.with_only_pins().has_collision() { check_edited_heirs(edits, was, model) }
}

// In these two batches, the equal would have stayed if it had chosen at the name's first turn.
test "an edited name waits for an equal that only turns once others have" {
  world = World { ..equals_only, top_importance: 1 }
  var rng = random.new(u64(each(1195, 7986)))
  was = world.much_edited(edit rng)
  var model = copy was, edits = List<Edit>()
  for id in was.features.keys() {
    if rng.chance(0.2) {
      edits.push(world.make_departure(edit rng, edit model, id))
    } else if rng.chance(0.5) {
      world.nudge(edit rng, edit model.features[id])
      edits.push(:put_feature(model.features[id]))
    }
  }

  check_edited_heirs(edits, was, model)
}

fn check_edited_heirs(edits: [Edit], was: Model, take model: Model) {
  var sheet = restored(was)
  check_batch(edits, was, edit model, edit sheet)

  // Nor does an edit make a name turn to a worse side, and so leave the room to a lesser one.
  for heir in heirs(was, model) {
    for option in earlier_options(was, heir) {
      is_lost = option.first_zoom < first_zoom(model, heir.id)
        and not model.in_the_way(heir, option).is_empty()
      if is_lost { check_room(was, model, heir, option, may_be_pushed: true) }
    }
  }
}

fn reconsidered_by(edits: [Edit]) -> List<Id> {
  edits.filter_map(one => if one is :reconsider(id) { id } else { none })
}

// Applies edits that turn the features and obstacles of `was` into the model's, and updates the
// model's placements.
fn check_batch(edits: [Edit], was: Model, edit model: Model, edit sheet: Sheet) {
  var reopened = Sheet.restore(model.resolutions, sheet.snapshot())
  changes = sheet.apply(edits)
  outcome = reopened.apply_with_receipt(edits)
  expect outcome.changes == changes and reopened.snapshot() == sheet.snapshot()

  model.placements = repaired(was, model, reconsidered_by(edits))
  expect placements_on(sheet, model) == model.placements
  expect changes == changes_between(was, model)
  expect outcome.receipt == receipt_between(was, model)
  check_incumbents(was, model)
  check_heirs(was, model, may_be_pushed: true)
  if edits is [:put_feature(feature)] { check_seniors(was, model, feature.id) }
  if edits is [:remove_feature(id)] { check_seniors(was, model, id) }
}

fn check_session(world: World, seed: u64, batches: Size, most_edits: Size) {
  var rng = random.new(seed)
  var model = world.populated(edit rng)
  var sheet = loaded(model, edit rng)
  for _ in 0..batches {
    was = copy model
    edits = List.filled_by(rng.between(1, most_edits), _ => world.make_edit(edit rng, edit model))
    if model.with_only_pins().has_collision() {
      expect sheet.apply(edits) fails :pins_collide(_)
      model = was
      expect placements_on(sheet, model) == model.placements
    } else {
      check_batch(edits, was, edit model, edit sheet)
    }

    check_labels(sheet, model)
    expect sheet.snapshot() == snapshot_of(model)
    check_views(sheet, model, world.area(edit rng, world.width))
  }

  _ = sheet.apply(model.features.map((id, _) => Edit.reconsider(id)))
  settled = Model { ..model, placements: placements_on(sheet, model) }
  check_labels(sheet, settled)
  check_importance(model, settled)
}

// Makes a random batch of edits, and returns its receipt unless two pins would have collided.
fn World.try_batch(self, edit rng: Rng, edit model: Model, edit sheet: Sheet) -> Receipt? {
  var edited = copy model
  edits = List.filled_by(rng.between(1, 4), _ => @make_edit(edit rng, edit edited))
  if edited.with_only_pins().has_collision() { return none }

  outcome = sheet.apply_with_receipt(edits)
  model = Model { ..edited, placements: placements_on(sheet, edited) }
  outcome.receipt
}

// Takes a receipt back, and updates the model. Returns the new receipt, or none if it was refused.
fn check_taking_back(receipt: Receipt, edit model: Model, edit sheet: Sheet) -> Receipt? {
  was = copy model
  expected = refusals(was, receipt)
  var reopened = restored(was)
  outcome = sheet.take_back(receipt) catch problem {
    expect expected.has(problem) and sheet.snapshot() == snapshot_of(was)
    _ = reopened.take_back(receipt) catch again {
      expect again == problem
      return none
    }

    panic("only the restored sheet accepted the receipt")
  }

  model = taken_back(was, receipt)
  expect expected == [] and sheet.snapshot() == snapshot_of(model)
  expect outcome.changes == changes_between(was, model)
  expect outcome.receipt == receipt_between(was, model)
  expect reopened.take_back(receipt) == outcome
  check_later_work(receipt, was, model)
  check_labels(sheet, model)
  outcome.receipt
}

fn check_later_work(receipt: Receipt, was: Model, now: Model) {
  named = (receipt.before.labels + receipt.after.labels).map(label => label.feature.id)
  for id, feature in was.features {
    if named.has(id) { continue }
    expect now.features.get(id) == feature
    before = was.placements.get(id) else continue
    after = now.placements[id]
    expect after.position == before.position and after.first_zoom <= before.first_zoom
  }
}

test "the rules hold when receipts are taken back in any order, among other edits" {
  world = each(worlds)
  var rng = random.new(u64(each(0..6)))
  var model = world.much_edited(edit rng), receipts = List<Receipt>()
  var sheet = restored(model)
  for _ in 0..100 {
    receipt = if rng.chance(0.5) and rng.choice(receipts.last_items(8)) is some(earlier) {
      check_taking_back(earlier, edit model, edit sheet)
    } else {
      world.try_batch(edit rng, edit model, edit sheet)
    }

    if receipt is some(latest) { receipts.push(latest) }
  }
}

// Some of the calls that are undone here took an older receipt back themselves.
test "undoing the latest calls is exact, and so is redoing them" {
  world = each(worlds)
  var rng = random.new(u64(each(0..10)))
  var model = world.much_edited(edit rng), receipts = List<Receipt>()
  var sheet = restored(model)
  var states: List<Snapshot> = [sheet.snapshot()]
  for _ in 0..30 {
    receipt = if rng.chance(0.3) and rng.choice(receipts) is some(earlier) {
      check_taking_back(earlier, edit model, edit sheet)
    } else {
      world.try_batch(edit rng, edit model, edit sheet)
    }

    receipts.push(receipt else continue)
    states.push(sheet.snapshot())
  }

  for at in reverse 0..receipts.size {
    receipts[at] = sheet.take_back(receipts[at]).receipt
    expect sheet.snapshot() == states[at]
  }

  for at, receipt in receipts {
    _ = sheet.take_back(receipt)
    expect sheet.snapshot() == states[at + 1]
  }
}

// Its `after` is true of the sheet, so that it gets as far as going back. Its `before` is made up.
fn World.forged_receipt(self, edit rng: Rng, model: Model) -> Receipt {
  var ids = List.filled_by(50, n => Id(n))
  rng.shuffle(edit ids)
  ids.truncate(rng.between(1, 6))

  var before = Snapshot { labels: [], obstacles: [] }
  for id in ids {
    if rng.chance(0.1) { before.obstacles.push(@obstacle(edit rng, id)) }
    if rng.chance(0.3) { continue }

    feature = @feature(edit rng, id)
    placement = @placement(edit rng)
    is_possible = placement.position is :side(_) and placement.first_zoom >= feature.min_zoom
    before.labels.push(
      if rng.chance(0.1) {
        Label { feature: Feature { ..feature, pin: placement }, placement }
      } else {
        Label { feature, placement: if is_possible { placement } else { none } }
      }
    )
  }

  var after = snapshot_of(model)
  after.labels.retain(label => ids.has(label.feature.id))
  after.obstacles.retain(obstacle => ids.has(obstacle.id))
  Receipt { before, after }
}

test "the rules hold for receipts that are made by hand" {
  world = each(worlds)
  var rng = random.new(u64(each(0..6)))
  var model = world.much_edited(edit rng)
  var sheet = restored(model)
  for _ in 0..50 {
    _ = check_taking_back(world.forged_receipt(edit rng, model), edit model, edit sheet)
  }
}
