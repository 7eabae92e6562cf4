// Holds the labels and the obstacles, and keeps them from overlapping: whatever is put on the
// board knocks off the labels that are in its way. Choosing where a label goes is left to others.

import ./features { Feature, Id, Obstacle, Placement, Position, Side, Zoom }
import ./geometry { Extent, Rect }
import ./layers { Layers }
import ./occupants {
  Label, Occupant, blocker_is_near, clashing_is_near, clearance_is_mutual, delaying_is_near,
}
import ./rtree { Item, Window }
import ./scales { Scales }
import ./spans { Cluster, Span }

pub type Board {
  pub readonly scales: Scales,
  pub readonly labels: Map<Id, Label>,
  pub readonly obstacles: Map<Id, Obstacle>,
  label_index: Layers,
  obstacle_index: Layers,
}
  // **No overlap.**
  claim every _, one in @labels {
    every _, other in @labels { Occupant.label(one).is_clear_of(other, @scales) }
  }
  // **Clear obstacles.**
  claim every _, label in @labels {
    every _, obstacle in @obstacles { Occupant.obstacle(obstacle).is_clear_of(label, @scales) }
  }
  // **Hands win.** A label that has a pin is just where that says.
  claim every id, label in @labels { label.feature.id == id and label.is_valid() }
  claim every _, label in @labels { label.fits(@scales) }
  claim every _, obstacle in @obstacles { obstacle.last_zoom < @scales.count() }
  claim every _, label in @labels {
    @label_index.has(layer_of(label, @scales), label_item(label))
  }
  claim every id, obstacle in @obstacles {
    obstacle.id == id and @obstacle_index.has(obstacle.first_zoom, obstacle_item(obstacle))
  }
  claim @label_index.count() > @scales.count() and @obstacle_index.count() > @scales.count()
  // The indexes have nothing else.
  claim every layer: Size {
    every id: Id {
      @label_index.copies(layer, id)
        == Int(@labels.get(id) is some(label) and layer_of(label, @scales) == layer)
    }
  }
  claim every layer: Size {
    every id: Id {
      @obstacle_index.copies(layer, id) == Int(@obstacles.get(id)?.first_zoom == layer)
    }
  }

pub fn Board.new(scales: Scales) -> Board {
  Board {
    scales,
    labels: Map(),
    obstacles: Map(),
    label_index: Layers.new(scales),
    obstacle_index: Layers.new(scales),
  }
}

fn layer_of(label: Label, scales: Scales) -> Size {
  label.placement?.first_zoom else scales.count()
}

fn label_item(label: Label) -> Item {
  Item { id: label.feature.id, extent: label.feature.reach(), span: Span.of(label.feature) }
}

fn obstacle_item(obstacle: Obstacle) -> Item {
  Item { id: obstacle.id, extent: obstacle.extent(), last_zoom: obstacle.last_zoom }
}

pub spec fn Board.has(self, label: Label) -> Bool { @labels.get(label.feature.id) == label }

// The two may still differ in how their indexes are arranged.
pub spec fn Board.is_same_as(self, other: Board) -> Bool {
  identical(@scales, other.scales)
    and (every id: Id { @labels.get(id) == other.labels.get(id) })
    and every id: Id { @obstacles.get(id) == other.obstacles.get(id) }
}

pub spec fn Board.has_no_obstacle_to(self, label: Label) -> Bool {
  every _, obstacle in @obstacles { Occupant.obstacle(obstacle).is_clear_of(label, @scales) }
}

pub spec fn Board.labels_leave_room(self, feature: Feature, placement: Placement) -> Bool {
  every _, other in @labels {
    Occupant.label(other).leaves_room(feature, placement, @scales)
  }
}

pub spec fn Board.is_free_for(self, feature: Feature, placement: Placement) -> Bool {
  @labels_leave_room(feature, placement) and @has_no_obstacle_to(Label { feature, placement })
}

// The label couldn't appear a level earlier, unless it changed side or something made way.
pub spec fn Board.is_settled(self, label: Label) -> Bool {
  every earlier: Placement {
    if label.wants(earlier, @scales) { not @is_free_for(label.feature, earlier) }
  }
}

pub spec fn Board.has_no_gaps(self) -> Bool {
  every _, label in @labels { @is_settled(label) }
}

// Adds a label, and returns those that it knocked off.
pub fn Board.add_label(edit self, label: Label) -> List<Label> {
  require not @labels.has(label.feature.id)
  proved require label.is_valid() and label.fits(@scales) and @has_no_obstacle_to(label)
  claim @has(label)
  claim identical(@scales, old @scales) and identical(@obstacles, old @obstacles)
  claim every _, now in @labels { now == label or (old self).has(now) }
  claim every was in result { not @labels.has(was.feature.id) }
  claim every _, was in old @labels { @has(was) or result.has(was) }
  claim every was in result {
    (old self).has(was) and not Occupant.label(label).is_clear_of(was, @scales)
  }

  displaced = @make_room(:label(label))
  prove every _, other in @labels { Occupant.label(other).is_clear_of(label, @scales) } by {
    clearance_is_mutual(label, other, @scales)
  }

  @label_index.add(layer_of(label, @scales), label_item(label))
  @labels[label.feature.id] = label
  displaced
}

// Adds an obstacle, and returns the labels that it knocked off.
pub fn Board.add_obstacle(edit self, obstacle: Obstacle) -> List<Label> {
  require not @obstacles.has(obstacle.id)
  proved require obstacle.last_zoom < @scales.count()
  claim identical(@scales, old @scales)
  claim every id: Id {
    @obstacles.get(id) == if id == obstacle.id { obstacle } else { (old @obstacles).get(id) }
  }

  claim every _, now in @labels { (old self).has(now) }
  claim every was in result {
    (old self).has(was)
      and not @labels.has(was.feature.id)
      and not Occupant.obstacle(obstacle).is_clear_of(was, @scales)
  }

  claim every was in result { was.feature.pin is none }
  claim every _, was in old @labels { @has(was) or result.has(was) }

  displaced = @make_room(:obstacle(obstacle))
  @obstacle_index.add(obstacle.first_zoom, obstacle_item(obstacle))
  @obstacles[obstacle.id] = obstacle
  displaced
}

fn Board.make_room(edit self, newcomer: Occupant) -> List<Label> {
  proved require newcomer.is_valid() and newcomer.fits(@scales)
  claim identical(@scales, old @scales) and identical(@obstacles, old @obstacles)
  claim every id, kept in @labels {
    (old @labels).get(id) == kept and newcomer.is_clear_of(kept, @scales)
  }

  claim every id, was in old @labels { @labels.has(id) or result.has(was) }
  claim every was in result { not @labels.has(was.feature.id) }
  claim every label in result {
    (old self).has(label) and not newcomer.is_clear_of(label, @scales)
  }

  displaced = @clashing_with(newcomer)
  for at, label in displaced {
    invariant identical(@scales, old @scales) and identical(@obstacles, old @obstacles)
    invariant every i in 0..at { not @labels.has(displaced[i].feature.id) }
    invariant every id, kept in @labels { (old @labels).get(id) == kept }
    invariant every id, was in old @labels { @labels.has(id) or displaced.has(was) }

    _ = @remove_label(label.feature.id)
  }

  displaced
}

// Gives a label another feature, which takes just the same room.
pub fn Board.amend(edit self, feature: Feature) {
  proved require @labels.get(feature.id) is some(label) and label.is_amended_by(feature)
  claim @has(Label { ..(old @labels)[feature.id], feature })
  claim every other: Id {
    other == feature.id or @labels.get(other) == (old @labels).get(other)
  }

  claim identical(@scales, old @scales) and identical(@obstacles, old @obstacles)

  @labels[feature.id].feature = feature
}

pub fn Board.remove_label(edit self, id: Id) -> Label? {
  claim result == (old @labels).get(id) and not @labels.has(id)
  claim every other: Id {
    other == id or @labels.get(other) == (old @labels).get(other)
  }

  claim identical(@scales, old @scales) and identical(@obstacles, old @obstacles)

  label = try @labels.swap_remove(id)
  @label_index.remove(layer_of(label, @scales), label_item(label))
  label
}

pub fn Board.remove_obstacle(edit self, id: Id) -> Obstacle? {
  claim identical(@labels, old @labels) and identical(@scales, old @scales)
  claim result == (old @obstacles).get(id)
  claim every other: Id {
    @obstacles.get(other) == if other == id { none } else { (old @obstacles).get(other) }
  }

  obstacle = try @obstacles.swap_remove(id)
  @obstacle_index.remove(obstacle.first_zoom, obstacle_item(obstacle))
  obstacle
}

// Returns the labels that would be knocked off if this were added.
pub fn Board.clashing_with(self, newcomer: Occupant) -> List<Label> {
  proved require newcomer.fits(@scales)
  claim if newcomer.is_valid() {
    every label: Label {
      result.has(label) == (@has(label) and not newcomer.is_clear_of(label, @scales))
    }
  }

  zoom = newcomer.first_zoom() else return []
  prove every _, label in @labels {
    if newcomer.is_valid() and not newcomer.is_clear_of(label, @scales) {
      Occupant.label(label).is_near_from(newcomer.extent(), zoom, @scales)
    }
  } by {
    clashing_is_near(newcomer, label, zoom, @scales)
  }

  @shown_from(newcomer.extent(), zoom).filter(label => newcomer.clashes(label, @scales))
}

// Says whether a label would be clear of all the obstacles and the other labels.
pub fn Board.has_room_for(self, label: Label) -> Bool {
  proved require label.fits(@scales)
  claim if label.is_valid() {
    result
      == (@has_no_obstacle_to(label)
        and every _, other in @labels { Occupant.label(label).is_clear_of(other, @scales) })
  }

  placement = label.placement else return true
  @last_obstructed(label.feature, placement) is none and @clashing_with(:label(label)).is_empty()
}

// Returns an obstacle that's in a label's way: the lowest id, at the closest level that has one.
pub fn Board.obstacle_under(self, label: Label) -> Id? {
  proved require label.is_valid()
  claim (result is none) == @has_no_obstacle_to(label)

  Label { feature, placement } = label
  position = try placement?.position
  zoom = try @last_obstructed(feature, try placement)
  prove every _, obstacle in @obstacles {
    if Occupant.obstacle(obstacle).blocks(feature, position, zoom, @scales) {
      obstacle.extent().meets(feature.reach(), @scales.at(zoom))
    }
  } by {
    blocker_is_near(:obstacle(obstacle), feature, position, zoom, zoom, @scales)
  }

  @obstacles_at(feature.reach(), zoom)
    .filter(obstacle => Occupant.obstacle(obstacle).blocks(feature, position, zoom, @scales))
    .map(obstacle => obstacle.id)
    .min()
}

// Returns the labels that are shown within reach of the extent at `zoom`.
pub fn Board.shown_at(self, extent: Extent, zoom: Zoom) -> List<Label> {
  require zoom < @scales.count()
  claim every label in result { @has(label) }
  claim every _, label in @labels {
    if label.position_at(zoom) is not none
        and label.feature.reach().meets(extent, @scales.at(zoom)) {
      result.has(label)
    }
  }

  claim result.all_distinct(label => label.feature.id)

  ids = @label_index.present_at(extent, zoom, @scales)
  prove @label_index.has_no_repeats()
  prove every j in 0..ids.size {
    every i in 0..j { ids[i] != ids[j] }
  } by {
    if ids[i] == ids[j] { count_of_repeated(ids, i, j) }
  }

  ids.map(id => @labels[id])
}

// Returns the labels that are shown within reach of the extent at `zoom` or any closer level.
pub fn Board.shown_from(self, extent: Extent, zoom: Zoom) -> List<Label> {
  require zoom < @scales.count()
  claim every label in result { @has(label) }
  claim every _, label in @labels {
    if Occupant.label(label).is_near_from(extent, zoom, @scales) { result.has(label) }
  }

  @label_index.present_from(extent, zoom, @scales).map(id => @labels[id])
}

// Returns the part of `shown_from` that first appears at the level `layer`.
pub fn Board.first_shown_at(self, layer: Zoom, extent: Extent, zoom: Zoom) -> List<Label> {
  require max(layer, zoom) < @scales.count()
  claim every label in result { @has(label) }
  claim every _, label in @labels {
    if label.placement?.first_zoom == layer
        and Occupant.label(label).is_near_from(extent, zoom, @scales) {
      result.has(label)
    }
  }

  @label_index.in_layer_from(layer, extent, zoom, @scales).map(id => @labels[id])
}

// Returns the labels that are hidden within reach of the extent at `zoom`.
pub fn Board.hidden_at(self, extent: Extent, zoom: Zoom) -> List<Label> {
  require zoom < @scales.count()
  claim every label in result { @has(label) and label.position_at(zoom) is none }
  claim every _, label in @labels {
    if label.position_at(zoom) is none and label.feature.reach().meets(extent, @scales.at(zoom)) {
      result.has(label)
    }
  }

  @label_index.absent_at(extent, zoom, @scales).map(id => @labels[id])
}

// Returns the obstacles that meet the extent at `zoom`, with any whose last level has passed.
pub fn Board.obstacles_at(self, extent: Extent, zoom: Zoom) -> List<Obstacle> {
  require zoom < @scales.count()
  claim every obstacle in result { @obstacles.get(obstacle.id) == obstacle }
  claim every _, obstacle in @obstacles {
    if obstacle.first_zoom <= zoom and obstacle.extent().meets(extent, @scales.at(zoom)) {
      result.has(obstacle)
    }
  }

  @obstacle_index.present_at(extent, zoom, @scales).map(id => @obstacles[id])
}

// Returns the labels that one which has gone delayed, on any of their sides.
pub fn Board.delayed_by(self, gone: Label) -> List<Label> {
  proved require Occupant.label(gone).fits(@scales)
  claim every label in result {
    @has(label) and Occupant.label(gone).is_neighbor_of(label.feature, @scales)
  }

  claim if gone.is_valid() {
    every _, label in @labels {
      Occupant.label(gone).lets_advance(label, @scales) or result.has(label)
    }
  }

  occupant = Occupant.label(gone)
  zoom = occupant.first_zoom() else return []
  near = @label_index.arriving_from(occupant.extent(), zoom, @scales)
  prove every id, label in @labels {
    if gone.is_valid() { occupant.lets_advance(label, @scales) or near.has(id) }
  } by {
    delaying_is_near(occupant, label, zoom, @scales)
  }

  near.filter(id => occupant.delays(@labels[id], :any_side, @scales)).map(id => @labels[id])
}

// Finds the labels that are near enough to be waiting for any of the other board's obstacles. Far
// out, many labels are near the same obstacles, so this doesn't take those one by one. It leaves
// out groups of labels that this board's own obstacles wall in.
pub fn Board.waiting_near(self, gone: Board) -> Set<Id> {
  proved require identical(gone.scales, @scales)
  claim every id in result { @labels.has(id) }
  claim every id, label in @labels {
    every _, obstacle in gone.obstacles {
      Occupant.obstacle(obstacle).lets_advance(label, @scales)
        or result.has(id)
        or @is_settled(label)
    }
  }

  near = @label_index.arriving_near(
    gone.obstacle_index,
    @scales,
    (cluster, zoom) => @walls_in(cluster, zoom),
  )
  prove every id, label in @labels {
    every _, obstacle in gone.obstacles {
      Occupant.obstacle(obstacle).lets_advance(label, @scales) or near.has(id) or @is_settled(label)
    }
  } by {
    delaying_is_near(:obstacle(obstacle), label, obstacle.first_zoom, @scales)
    prove @label_index.has(layer_of(label, @scales), label_item(label))
    prove gone.obstacle_index.has(obstacle.first_zoom, obstacle_item(obstacle))
  }

  near
}

// Says whether a group of names has an obstacle in common on each side, at this level.
fn Board.walls_in(self, cluster: Cluster, zoom: Zoom) -> Bool {
  claim every _, label in @labels {
    if result and label_item(label).is_in(cluster) and layer_of(label, @scales) == zoom + 1 {
      @is_settled(label)
    }
  }

  zoom < @scales.count() and Side.all.all(side => {
    @find_obstacle_in(cluster.box(side, @scales.at(zoom)), zoom) is not none
  })
}

pub spec fn Board.has_obstacle_beside(self, feature: Feature) -> Bool {
  any _, obstacle in @obstacles { Occupant.obstacle(obstacle).is_neighbor_of(feature, @scales) }
}

pub spec fn Board.obstacles_let_advance(self, label: Label) -> Bool {
  every _, obstacle in @obstacles { Occupant.obstacle(obstacle).lets_advance(label, @scales) }
}

// Says whether any of the obstacles delays a label, on any of its sides.
pub fn Board.obstacles_delay_any_side(self, label: Label) -> Bool {
  claim if result { @has_obstacle_beside(label.feature) } else { @obstacles_let_advance(label) }

  label.earlier_options(:any_side, @scales)
    .any(option => @last_obstructed(label.feature, option) is not none)
}

// Says whether obstacles delay a label on all of its sides.
pub fn Board.obstacles_delay_all_sides(self, label: Label) -> Bool {
  label.earlier_options(:any_side, @scales)
    .all(option => @last_obstructed(label.feature, option) is not none)
}

// Returns the closest level at which an obstacle is in the way of a placement.
pub fn Board.last_obstructed(self, feature: Feature, placement: Placement) -> Zoom? {
  claim if result is some(zoom) {
    placement.first_zoom <= zoom < @scales.count() and @obstructs(feature, placement.position, zoom)
  }

  claim every zoom in placement.first_zoom..@scales.count() {
    if @obstructs(feature, placement.position, zoom) { result is some(last) and zoom <= last }
  }

  for zoom in reverse placement.first_zoom..@scales.count() {
    if @is_obstructed(feature, placement.position, zoom) { return zoom }
  }

  none
}

pub spec fn Board.obstructs(self, feature: Feature, position: Position, zoom: Zoom) -> Bool {
  any _, obstacle in @obstacles {
    Occupant.obstacle(obstacle).blocks(feature, position, zoom, @scales)
  }
}

pub fn Board.is_obstructed(self, feature: Feature, position: Position, zoom: Zoom) -> Bool {
  proved require zoom < @scales.count()
  claim result == @obstructs(feature, position, zoom)

  @find_obstacle(feature, position, zoom) is not none
}

// Returns any one obstacle that's in the way of a label at this level.
pub fn Board.find_obstacle(self, feature: Feature, position: Position, zoom: Zoom) -> Obstacle? {
  proved require zoom < @scales.count()
  claim (result is not none) == @obstructs(feature, position, zoom)
  claim if result is some(obstacle) { @obstacles.get(obstacle.id) == obstacle }

  if feature.pin is not none { return none }
  @obstacles[try @find_obstacle_in(feature.text_box(position, @scales.at(zoom)), zoom)]
}

// Says whether an obstacle is near enough that it might be in the way of one of the label's sides.
pub fn Board.has_obstacle_near(self, feature: Feature, zoom: Zoom) -> Bool {
  proved require zoom < @scales.count()
  claim every side: Side { result or not @obstructs(feature, :side(side), zoom) }

  @find_obstacle_in(feature.reach().at(@scales.at(zoom)), zoom) is not none
}

// Far out, a label may cover every obstacle on the sheet, so this stops at the first.
fn Board.find_obstacle_in(self, box: Rect, zoom: Zoom) -> Id? {
  proved require zoom < @scales.count()
  claim if result is some(id) { @obstacles.has(id) }
  claim (result is not none) == any _, obstacle in @obstacles {
    obstacle.first_zoom <= zoom <= obstacle.last_zoom
      and obstacle.extent().at(@scales.at(zoom)).overlaps(box)
  }

  window = Window { box, zoom, resolution: @scales.at(zoom) }
  @obstacle_index.find_in(window, id => {
    @obstacles.get(id) is some(obstacle)
      and obstacle.first_zoom <= zoom
      and window.shows(obstacle.extent(), obstacle.last_zoom)
  })
}
