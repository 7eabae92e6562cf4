// Finds things by where they are and by the level at which they first appear.
//
// Each level has a tree of what first appears there. Labels that appear early are far apart, and
// those that appear late only matter close by, so each tree gives a search few results, even for
// a name that spans the country at level 0.

import ./features { Id, Zoom }
import ./geometry { Extent, Resolution }
import ./rtree { Item, Tree }
import ./scales { Scales }

// After the tree for each level comes one for what never appears.
pub type Layers { trees: List<Tree> }

pub spec fn Layers.has(self, layer: Int, item: Item) -> Bool {
  0 <= layer < @trees.size and @trees[layer].has(item)
}

// `found` has all that meets the extent in one layer.
pub spec fn Layers.finds(
  self,
  layer: Int,
  extent: Extent,
  resolution: Resolution,
  found: [Id],
) -> Bool {
  every item: Item {
    if @has(layer, item) and item.extent.meets(extent, resolution) { found.has(item.id) }
  }
}

pub fn Layers.new(scales: Scales) -> Layers {
  Layers { trees: List.filled(scales.count() + 1, Tree.new()) }
}

pub fn Layers.add(edit self, layer: Size, item: Item) {
  claim @has(layer, item)
  claim every at: Size {
    every other: Item {
      if (old self).has(at, other) { @has(at, other) }
    }
  }

  @trees[layer].add(item)
}

pub fn Layers.remove(edit self, layer: Size, item: Item) {
  claim every at: Size {
    every other: Item {
      if other.id != item.id and (old self).has(at, other) { @has(at, other) }
    }
  }

  if not @trees[layer].remove(item) {
    panic("an item is removed from the layer that it was added to")
  }
}

// Returns what has appeared by `zoom`, and meets the extent there.
pub fn Layers.present_at(self, extent: Extent, zoom: Zoom, scales: Scales) -> List<Id> {
  claim every layer in 0..zoom + 1 { @finds(layer, extent, scales.at(zoom), result) }

  var found = List<Id>()
  for layer in 0..zoom + 1 { @trees[layer].search(extent, scales.at(zoom), edit found) }
  found
}

// Returns what hasn't appeared by `zoom`, and would meet the extent there.
pub fn Layers.absent_at(self, extent: Extent, zoom: Zoom, scales: Scales) -> List<Id> {
  var found = List<Id>()
  for tree in @trees[zoom + 1..] { tree.search(extent, scales.at(zoom), edit found) }
  found
}

// Returns what meets the extent after it has appeared, at `zoom` or any closer level.
pub fn Layers.present_from(self, extent: Extent, zoom: Zoom, scales: Scales) -> List<Id> {
  claim every layer in 0..scales.count() {
    @finds(layer, extent, scales.at(max(layer, zoom)), result)
  }

  var found = List<Id>()
  for layer in 0..scales.count() {
    @trees[layer].search(extent, scales.at(max(layer, zoom)), edit found)
  }

  found
}

// Returns the part of `present_from` that's in one layer.
pub fn Layers.in_layer_from(
  self,
  layer: Zoom,
  extent: Extent,
  zoom: Zoom,
  scales: Scales,
) -> List<Id> {
  claim @finds(layer, extent, scales.at(max(layer, zoom)), result)

  var found = List<Id>()
  @trees[layer].search(extent, scales.at(max(layer, zoom)), edit found)
  found
}

// Returns what meets the extent from the level before it appears, at `zoom` or any closer level.
pub fn Layers.arriving_from(self, extent: Extent, zoom: Zoom, scales: Scales) -> List<Id> {
  claim every layer in 1..scales.count() + 1 {
    @finds(layer, extent, scales.at(max(layer - 1, zoom)), result)
  }

  var found = List<Id>()
  for layer in 1..scales.count() + 1 {
    @trees[layer].search(extent, scales.at(max(layer - 1, zoom)), edit found)
  }

  found
}
