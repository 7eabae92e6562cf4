// Holds the labels and the obstacles, and keeps them from overlapping: whatever is put on the
// board knocks off the labels that are in its way. Choosing where a label goes is left to others.

import ./features { Id, Obstacle, Zoom }
import ./geometry { Extent }
import ./layers { Layers }
import ./occupants { Label, Occupant }
import ./rtree { Item }
import ./scales { Scales }

pub type Board {
  pub readonly scales: Scales,
  pub readonly labels: Map<Id, Label>,
  pub readonly obstacles: Map<Id, Obstacle>,
  label_index: Layers,
  obstacle_index: Layers,
}

pub fn Board.new(scales: Scales) -> Board {
  Board {
    scales,
    labels: Map(),
    obstacles: Map(),
    label_index: Layers.new(scales),
    obstacle_index: Layers.new(scales),
  }
}

fn layer_of(label: Label, scales: Scales) -> Size {
  label.placement?.first_zoom else scales.count()
}

fn label_item(label: Label) -> Item { Item { id: label.feature.id, extent: label.feature.reach() } }
fn obstacle_item(obstacle: Obstacle) -> Item { Item { id: obstacle.id, extent: obstacle.extent() } }

// Adds a label, and returns those that it knocked off.
pub fn Board.add_label(edit self, label: Label) -> List<Label> {
  require not @labels.has(label.feature.id)

  displaced = @make_room(:label(label))
  @label_index.add(layer_of(label, @scales), label_item(label))
  @labels[label.feature.id] = label
  displaced
}

// Adds an obstacle, and returns the labels that it knocked off.
pub fn Board.add_obstacle(edit self, obstacle: Obstacle) -> List<Label> {
  require not @obstacles.has(obstacle.id)

  displaced = @make_room(:obstacle(obstacle))
  @obstacle_index.add(obstacle.first_zoom, obstacle_item(obstacle))
  @obstacles[obstacle.id] = obstacle
  displaced
}

fn Board.make_room(edit self, newcomer: Occupant) -> List<Label> {
  displaced = @clashing_with(newcomer)
  for label in displaced { _ = @remove_label(label.feature.id) }
  displaced
}

pub fn Board.remove_label(edit self, id: Id) -> Label? {
  label = try @labels.swap_remove(id)
  @label_index.remove(layer_of(label, @scales), label_item(label))
  label
}

pub fn Board.remove_obstacle(edit self, id: Id) -> Obstacle? {
  obstacle = try @obstacles.swap_remove(id)
  @obstacle_index.remove(obstacle.first_zoom, obstacle_item(obstacle))
  obstacle
}

// Returns the labels that would be knocked off if this were added.
pub fn Board.clashing_with(self, newcomer: Occupant) -> List<Label> {
  zoom = newcomer.first_zoom() else return []
  @shown_from(newcomer.extent(), zoom).filter(label => newcomer.clashes(label, @scales))
}

// Returns the labels that are shown within reach of the extent at `zoom`.
pub fn Board.shown_at(self, extent: Extent, zoom: Zoom) -> List<Label> {
  @label_index.present_at(extent, zoom, @scales).map(id => @labels[id])
}

// Returns the labels that are shown within reach of the extent at `zoom` or any closer level.
pub fn Board.shown_from(self, extent: Extent, zoom: Zoom) -> List<Label> {
  @label_index.present_from(extent, zoom, @scales).map(id => @labels[id])
}

// Returns the part of `shown_from` that first appears at the level `layer`.
pub fn Board.first_shown_at(self, layer: Zoom, extent: Extent, zoom: Zoom) -> List<Label> {
  @label_index.in_layer_from(layer, extent, zoom, @scales).map(id => @labels[id])
}

// Returns the labels that are hidden within reach of the extent at `zoom`.
pub fn Board.hidden_at(self, extent: Extent, zoom: Zoom) -> List<Label> {
  @label_index.absent_at(extent, zoom, @scales).map(id => @labels[id])
}

// Returns the obstacles that meet the extent at `zoom`, with any whose last level has passed.
pub fn Board.obstacles_at(self, extent: Extent, zoom: Zoom) -> List<Obstacle> {
  @obstacle_index.present_at(extent, zoom, @scales).map(id => @obstacles[id])
}

// Returns the labels that might appear earlier, now that this has gone.
pub fn Board.held_back_by(self, gone: Occupant) -> List<Label> {
  zoom = gone.first_zoom() else return []
  @label_index.arriving_from(gone.extent(), zoom, @scales)
    .map(id => @labels[id])
    .filter(label => gone.holds_back(label, @scales))
}
