// Finds things by where they are and by the level at which they first appear.
//
// Each level has a tree of what first appears there. Labels that appear early are far apart, and
// those that appear late only matter close by, so each tree gives a search few results, even for
// a name that spans the country at level 0.

import ./features { Id, Zoom }
import ./geometry { Extent }
import ./rtree { Item, Tree }
import ./scales { Scales }

// After the tree for each level comes one for what never appears.
pub type Layers { trees: List<Tree> }

pub fn Layers.new(scales: Scales) -> Layers {
  Layers { trees: List.filled(scales.count() + 1, Tree.new()) }
}

pub fn Layers.add(edit self, layer: Size, item: Item) { @trees[layer].add(item) }

pub fn Layers.remove(edit self, layer: Size, item: Item) {
  if not @trees[layer].remove(item) {
    panic("an item is removed from the layer that it was added to")
  }
}

// Returns what has appeared by `zoom`, and meets the extent there.
pub fn Layers.present_at(self, extent: Extent, zoom: Zoom, scales: Scales) -> List<Id> {
  var found = List<Id>()
  for layer in 0..zoom + 1 { @trees[layer].search(extent, scales.at(zoom), edit found) }
  found
}

// Returns what hasn't appeared by `zoom`, and would meet the extent there.
pub fn Layers.absent_at(self, extent: Extent, zoom: Zoom, scales: Scales) -> List<Id> {
  var found = List<Id>()
  for tree in @trees[zoom + 1..] { tree.search(extent, scales.at(zoom), edit found) }
  found
}

// Returns what meets the extent after it has appeared, at `zoom` or any closer level.
pub fn Layers.present_from(self, extent: Extent, zoom: Zoom, scales: Scales) -> List<Id> {
  var found = List<Id>()
  for layer in 0..scales.count() {
    @trees[layer].search(extent, scales.at(max(layer, zoom)), edit found)
  }

  found
}

// Returns the part of `present_from` that's in one layer.
pub fn Layers.in_layer_from(
  self,
  layer: Zoom,
  extent: Extent,
  zoom: Zoom,
  scales: Scales,
) -> List<Id> {
  var found = List<Id>()
  @trees[layer].search(extent, scales.at(max(layer, zoom)), edit found)
  found
}

// Returns what meets the extent from the level before it appears, at `zoom` or any closer level.
pub fn Layers.arriving_from(self, extent: Extent, zoom: Zoom, scales: Scales) -> List<Id> {
  var found = List<Id>()
  for layer in 1..scales.count() + 1 {
    @trees[layer].search(extent, scales.at(max(layer - 1, zoom)), edit found)
  }

  found
}
