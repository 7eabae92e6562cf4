// Draws crowded sheets, edits and receipts at random.

import random { Rng }
import ../../core/edits { Edit, Pin }
import ../../core/features { Feature, Id, Obstacle, Offset, Placement, Position, Side, Sides }
import ../../core/geometry { Area, Resolution }
import ../../core/occupants { Label }
import ../../core/receipts { Receipt }
import ../../core/snapshots { Snapshot }
import ../../labels { Sheet }
import ./model { Model, bit, sides_left }
import ./model_sheets { placements_on, snapshot_of }
import ./repair_model { first_zoom, must_leave_side }

pub data World {
  resolutions: List<Resolution>,
  width: Int,
  height: Int,
  top_importance: Int = 3,
  rules_out_sides: Bool = false,
}

// Here nothing can push, so labels often wait for an equal that then moves.
pub const equals_only = World {
  resolutions: [6, 5, 4, 3, 2, 1],
  width: 40,
  height: 30,
  top_importance: 0,
}

pub const worlds: List<World> = [
  World { resolutions: [1], width: 30, height: 20 },
  World { resolutions: [16, 8, 4, 2, 1], width: 80, height: 60 },
  World { resolutions: [250, 50, 25, 10], width: 500, height: 500 },
  World { resolutions: [5, 4, 3, 2], width: 400, height: 10 },
  World { resolutions: [9, 1], width: 1, height: 0 },
  equals_only,
  World { resolutions: [1], width: 30, height: 20, rules_out_sides: true },
  World { resolutions: [16, 8, 4, 2, 1], width: 80, height: 60, rules_out_sides: true },
  World { ..equals_only, rules_out_sides: true },
]

pub fn World.area(self, edit rng: Rng, size: Int) -> Area {
  (west, south) = (rng.between(-@width, @width), rng.between(-@height, @height))
  Area { west, south, east: west + rng.below(size + 1), north: south + rng.below(size + 1) }
}

fn World.placement(self, edit rng: Rng) -> Placement {
  offset = Offset { east: rng.between(-30, 30), north: rng.between(-30, 30) }
  position: Position = if rng.chance(0.5) { :offset(offset) } else { :side(Side.all[rng.below(8)]) }
  Placement { position, first_zoom: rng.below(@resolutions.size) }
}

fn World.importance(self, edit rng: Rng) -> Int { rng.between(-@top_importance, @top_importance) }

// Returns anything from none of the sides to all but one.
fn some_sides(edit rng: Rng) -> Sides {
  var sides = Side.all.map(side => bit(side))
  rng.shuffle(edit sides)
  u8(sides[..rng.below(8)].sum())
}

pub fn World.feature(self, edit rng: Rng, id: Id) -> Feature {
  Feature {
    id,
    x: rng.between(-@width, @width),
    y: rng.between(-@height, @height),
    width: rng.between(1, 14),
    height: rng.between(1, 6),
    importance: @importance(edit rng),
    symbol_radius: rng.below(3),
    min_zoom: if rng.chance(0.7) { 0 } else { rng.below(@resolutions.size) },
    ruled_out: if @rules_out_sides { some_sides(edit rng) } else { 0 },
  }
}

fn World.obstacle(self, edit rng: Rng, id: Id) -> Obstacle {
  first_zoom = rng.below(@resolutions.size)
  last_zoom = rng.between(first_zoom, @resolutions.size - 1)
  Obstacle { id, area: @area(edit rng, @width / 5), margin: rng.below(3), first_zoom, last_zoom }
}

pub fn World.populated(self, edit rng: Rng) -> Model {
  var model = Model { resolutions: @resolutions }
  for id in 0..40 { model.features[Id(id)] = @feature(edit rng, Id(id)) }
  for id in 0..4 { model.obstacles[Id(id)] = @obstacle(edit rng, Id(id)) }
  model.placed_afresh()
}

// As after many edits, labels often wait for less important ones, or aren't on their best side.
pub fn World.much_edited(self, edit rng: Rng) -> Model {
  var model = @populated(edit rng)
  for id in model.features.keys() { model.features[id].importance = @importance(edit rng) }
  model
}

// Changes just one field, so that a change to another can't cover for it.
fn World.nudge(self, edit rng: Rng, edit feature: Feature) {
  match rng.below(6) {
    0 => feature.x += rng.between(-5, 5)
    1 => feature.y += rng.between(-5, 5)
    2 => feature.width += 2
    3 => feature.height += 1
    4 => feature.symbol_radius = rng.below(3)
    else => feature.min_zoom = rng.below(@resolutions.size)
  }
}

// Like a refresh from the source data, this may leave out a pin that the feature already has.
pub fn refresh(feature: Feature) -> Edit {
  :put_feature(if feature.id % 2 == 0 { feature } else { Feature { ..feature, pin: none } })
}

// Makes an edit to the model's features or obstacles, and returns it.
pub fn World.make_edit(self, edit rng: Rng, edit model: Model) -> Edit {
  if rng.chance(0.2) {
    id = Id(rng.below(8))
    if rng.chance(0.5) and model.obstacles.swap_remove(id) is not none {
      return :remove_obstacle(id)
    }

    model.obstacles[id] = @obstacle(edit rng, id)
    return :put_obstacle(model.obstacles[id])
  }

  id = Id(rng.below(50))
  if @rules_out_sides and model.features.has(id) and rng.chance(0.3) {
    model.features[id].ruled_out = some_sides(edit rng)
    return refresh(model.features[id])
  }

  match if model.features.has(id) { rng.below(8) } else { 0 } {
    0 => {
      model.features[id] = Feature { ..@feature(edit rng, id), pin: model.features.get(id)?.pin }
      if rng.chance(0.1) {
        model.features[id].pin = @placement(edit rng)
        return :put_feature(model.features[id])
      }
    }
    1 => @nudge(edit rng, edit model.features[id])
    2 => model.features[id].importance = @importance(edit rng)
    3 => {
      model.features.swap_remove(id)
      return :remove_feature(id)
    }
    4 => {
      placement = @placement(edit rng)
      model.features[id].pin = placement
      return :pin(Pin { id, placement })
    }
    5 => return :reconsider(id)
    else => {
      model.features[id].pin = none
      return :unpin(id)
    }
  }

  refresh(model.features[id])
}

// Removes one of the model's labels, or moves it a little way, and returns the edit.
pub fn World.make_departure(self, edit rng: Rng, edit model: Model, id: Id) -> Edit {
  if rng.chance(0.25) {
    model.features.swap_remove(id)
    return :remove_feature(id)
  }

  if rng.chance(0.1) {
    model.features[id].pin = @placement(edit rng)
  } else {
    step = 4 * @resolutions[rng.below(@resolutions.size)]
    model.features[id].x += rng.between(-step, step)
    model.features[id].y += rng.between(-step, step)
    if @rules_out_sides and rng.chance(0.3) { model.features[id].ruled_out = some_sides(edit rng) }
  }

  :put_feature(model.features[id])
}

// Makes a small edit to most of the model's features, and returns the edits.
pub fn World.edit_most_features(self, edit rng: Rng, edit model: Model) -> List<Edit> {
  var edits = List<Edit>()
  for id in model.features.keys() {
    if rng.chance(0.2) {
      edits.push(@make_departure(edit rng, edit model, id))
    } else if rng.chance(0.7) {
      @nudge(edit rng, edit model.features[id])
      if rng.chance(0.2) { model.features[id].importance = @importance(edit rng) }
      if rng.chance(0.2) { model.features[id].ruled_out = some_sides(edit rng) }
      edits.push(:put_feature(model.features[id]))
    }
  }

  edits
}

// Gives some features other ruled-out sides, but takes no automatic label off its own.
pub fn with_other_sides(was: Model, edit rng: Rng, may_allow: Bool) -> Model {
  var model = copy was
  for id, feature in was.features {
    if not rng.chance(if may_allow { 0.1 } else { 0.5 }) { continue }
    kept: Sides = if may_allow or feature.pin is not none { 0 } else { feature.ruled_out }
    edited = Feature { ..feature, ruled_out: kept | some_sides(edit rng) }
    if must_leave_side(was, edited) or sides_left(edited).is_empty() { continue }
    model.features[id] = edited
  }

  model
}

// Makes a random batch of edits, and returns its receipt unless two pins would have collided.
pub fn World.try_batch(self, edit rng: Rng, edit model: Model, edit sheet: Sheet) -> Receipt? {
  var edited = copy model
  edits = List.filled_by(rng.between(1, 4), _ => @make_edit(edit rng, edit edited))
  if edited.with_only_pins().has_collision() { return none }

  outcome = sheet.apply_with_receipt(edits)
  model = Model { ..edited, placements: placements_on(sheet, edited) }
  outcome.receipt
}

// Its `after` is true of the sheet, so that it gets as far as going back. Its `before` is made up.
pub fn World.forged_receipt(self, edit rng: Rng, model: Model) -> Receipt {
  var ids = List.filled_by(50, n => Id(n))
  rng.shuffle(edit ids)
  ids.truncate(rng.between(1, 6))

  var before = Snapshot { labels: [], obstacles: [] }
  for id in ids {
    if rng.chance(0.1) { before.obstacles.push(@obstacle(edit rng, id)) }
    if rng.chance(0.3) { continue }

    feature = @feature(edit rng, id)
    placement = @placement(edit rng)
    is_possible = placement.position is :side(_) and placement.first_zoom >= feature.min_zoom
    before.labels.push(
      if rng.chance(0.1) {
        Label { feature: Feature { ..feature, pin: placement }, placement }
      } else {
        Label { feature, placement: if is_possible { placement } else { none } }
      }
    )
  }

  var after = snapshot_of(model)
  after.labels.retain(label => ids.has(label.feature.id))
  after.obstacles.retain(obstacle => ids.has(obstacle.id))
  Receipt { before, after }
}
