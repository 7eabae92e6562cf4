// Finds things by where they are and by the level at which they first appear.
//
// Each level has a tree of what first appears there. Labels that appear early are far apart, and
// those that appear late only matter close by, so each tree gives a search few results, even for
// a name that spans the country at level 0.

import ./features { Id, Zoom }
import ./geometry { Extent, Resolution }
import ./rtree { Item, Tree, Window }
import ./scales { Scales }
import ./spans { Cluster }

// After the tree for each level comes one for what never appears.
pub type Layers { trees: List<Tree> }

pub spec fn Layers.count(self) -> Int { @trees.size }

pub spec fn Layers.has(self, layer: Int, item: Item) -> Bool {
  0 <= layer < @trees.size and @trees[layer].has(item)
}

pub spec fn Layers.copies(self, layer: Int, id: Id) -> Int {
  if 0 <= layer < @trees.size { @trees[layer].copies(id) } else { 0 }
}

// No id is in two layers, or twice in one.
pub spec fn Layers.has_no_repeats(self) -> Bool {
  every id: Id {
    every one: Size {
      @copies(one, id) <= 1
        and every other in 0..one { @copies(one, id) <= 0 or @copies(other, id) <= 0 }
    }
  }
}

// `found` has all that meets the extent in one layer.
pub spec fn Layers.finds(
  self,
  layer: Int,
  extent: Extent,
  resolution: Resolution,
  found: [Id],
) -> Bool {
  every item: Item {
    if @has(layer, item) and item.extent.meets(extent, resolution) { found.has(item.id) }
  }
}

pub fn Layers.new(scales: Scales) -> Layers {
  claim every at: Size {
    every id: Id { result.copies(at, id) == 0 }
  }

  Layers { trees: List.filled(scales.count() + 1, Tree.new()) }
}

pub fn Layers.add(edit self, layer: Size, item: Item) {
  proved require layer < @count()
  claim @count() == (old self).count()
  claim every at: Size {
    every id: Id {
      @copies(at, id) == (old self).copies(at, id) + Int(at == layer and id == item.id)
    }
  }

  claim @has(layer, item)
  claim every at: Size {
    every other: Item {
      if (old self).has(at, other) { @has(at, other) }
    }
  }

  @trees[layer].add(item)
}

pub fn Layers.remove(edit self, layer: Size, item: Item) {
  proved require @has(layer, item)
  claim @count() == (old self).count()
  claim every at: Size {
    every id: Id {
      @copies(at, id) == (old self).copies(at, id) - Int(at == layer and id == item.id)
    }
  }

  claim every at: Size {
    every other: Item {
      if other.id != item.id and (old self).has(at, other) { @has(at, other) }
    }
  }

  _ = @trees[layer].remove(item)
}

// Returns what has appeared by `zoom`, and meets the extent there.
pub fn Layers.present_at(self, extent: Extent, zoom: Zoom, scales: Scales) -> List<Id> {
  proved require zoom < scales.count() < @count()
  claim every id in result {
    any at: Size { @copies(at, id) > 0 }
  }

  claim every layer in 0..zoom + 1 { @finds(layer, extent, scales.at(zoom), result) }
  claim if @has_no_repeats() {
    every id: Id { result.count_of(id) <= 1 }
  }

  var found = List<Id>()
  for layer in 0..zoom + 1 {
    invariant if @has_no_repeats() {
      every id: Id {
        found.count_of(id) <= Int(any at in 0..layer { @copies(at, id) > 0 })
      }
    }

    @trees[layer].search(extent, scales.at(zoom), edit found)
  }

  found
}

// Returns what hasn't appeared by `zoom`, and would meet the extent there.
pub fn Layers.absent_at(self, extent: Extent, zoom: Zoom, scales: Scales) -> List<Id> {
  proved require zoom < scales.count() < @count()
  claim every id in result {
    any at: Size { at > zoom and @copies(at, id) > 0 }
  }

  claim every at: Size { at <= zoom or @finds(at, extent, scales.at(zoom), result) }

  var found = List<Id>()
  for layer in zoom + 1..@trees.size { @trees[layer].search(extent, scales.at(zoom), edit found) }
  found
}

// Returns what meets the extent after it has appeared, at `zoom` or any closer level.
pub fn Layers.present_from(self, extent: Extent, zoom: Zoom, scales: Scales) -> List<Id> {
  proved require zoom < scales.count() < @count()
  claim every id in result {
    any at: Size { @copies(at, id) > 0 }
  }

  claim every layer in 0..scales.count() {
    @finds(layer, extent, scales.at(max(layer, zoom)), result)
  }

  var found = List<Id>()
  for layer in 0..scales.count() {
    @trees[layer].search(extent, scales.at(max(layer, zoom)), edit found)
  }

  found
}

// Returns the part of `present_from` that's in one layer.
pub fn Layers.in_layer_from(
  self,
  layer: Zoom,
  extent: Extent,
  zoom: Zoom,
  scales: Scales,
) -> List<Id> {
  proved require max(layer, zoom) < scales.count() < @count()
  claim every id in result {
    any at: Size { @copies(at, id) > 0 }
  }

  claim @finds(layer, extent, scales.at(max(layer, zoom)), result)

  var found = List<Id>()
  @trees[layer].search(extent, scales.at(max(layer, zoom)), edit found)
  found
}

// Returns what meets the extent from the level before it appears, at `zoom` or any closer level.
pub fn Layers.arriving_from(self, extent: Extent, zoom: Zoom, scales: Scales) -> List<Id> {
  proved require zoom < scales.count() < @count()
  claim every id in result {
    any at: Size { @copies(at, id) > 0 }
  }

  claim every layer in 1..scales.count() + 1 {
    @finds(layer, extent, scales.at(max(layer - 1, zoom)), result)
  }

  var found = List<Id>()
  for layer in 1..scales.count() + 1 {
    @trees[layer].search(extent, scales.at(max(layer - 1, zoom)), edit found)
  }

  found
}

// Returns what's `arriving_from` any of the other index's items, at the level where that appears.
// It leaves out any group that's skipped at the level before it arrives.
pub fn Layers.arriving_near(
  self,
  other: Layers,
  scales: Scales,
  skips: pure fn(Cluster, Zoom) -> Bool,
) -> Set<Id> {
  proved require scales.count() < @count() and scales.count() < other.count()
  claim every id in result {
    any at: Size { @copies(at, id) > 0 }
  }

  claim every zoom in 0..scales.count() {
    every layer in 1..scales.count() + 1 { @finds_near(layer, other, zoom, scales, skips, result) }
  }

  var found = Set<Id>()
  for zoom in 0..scales.count() {
    invariant every done in 0..zoom {
      every layer in 1..scales.count() + 1 { @finds_near(layer, other, done, scales, skips, found) }
    }

    spec before = found
    for layer in 1..scales.count() + 1 {
      invariant every id in before { found.has(id) }
      invariant every done in 1..layer { @finds_near(done, other, zoom, scales, skips, found) }

      earlier: Zoom = layer - 1
      resolution = scales.at(max(earlier, zoom))
      @trees[layer].search_near(
        other.trees[zoom],
        resolution,
        cluster => skips(cluster, earlier),
        edit found,
      )
      prove @finds_near(layer, other, zoom, scales, skips, found)
    }
  }

  found
}

// `found` has all of one layer that arrives near what the other index has at `zoom`, and isn't
// skipped.
pub spec fn Layers.finds_near(
  self,
  layer: Int,
  other: Layers,
  zoom: Int,
  scales: Scales,
  skips: pure fn(Cluster, Zoom) -> Bool,
  found: Set<Id>,
) -> Bool {
  every item: Item {
    every near: Item {
      if @has(layer, item)
          and other.has(zoom, near)
          and item.extent.meets(near.extent, scales.at(max(layer - 1, zoom))) {
        found.has(item.id)
          or any cluster: Cluster { item.is_in(cluster) and skips(cluster, layer - 1) }
      }
    }
  }
}

// Finds something that the window shows and that's wanted.
pub fn Layers.find_in(self, window: Window, is_wanted: pure fn(Id) -> Bool) -> Id? {
  proved require window.zoom < @count()
  claim if result is some(id) { is_wanted(id) }
  claim every layer in 0..window.zoom + 1 {
    every item: Item {
      if @has(layer, item) and window.shows(item.extent, item.last_zoom) and is_wanted(item.id) {
        result is not none
      }
    }
  }

  for layer in 0..window.zoom + 1 {
    if @trees[layer].find_in(window, is_wanted) is some(id) { return id }
  }

  none
}
