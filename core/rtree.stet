// An R-tree of extents. Since a node keeps its margin in pixels, one tree serves every zoom level.

import ./curve { CurvePlace, place_on_curve }
import ./features { Id, Zoom }
import ./geometry { Extent, Rect, Resolution }
import ./spans { Cluster, Span }

const max_children = 24

// No level comes after this, so an item that lasts until it is never left out for its level.
const every_zoom: Zoom = Size.largest()

// Only an obstacle has a last level, and only a label has a span.
pub data Item { id: Id, extent: Extent, last_zoom: Zoom = every_zoom, span: Span = Span {} }

pub spec fn Item.is_in(self, cluster: Cluster) -> Bool { cluster.has(@extent.area, @span) }

// A rectangle of the map at one zoom level.
pub data Window { box: Rect, zoom: Zoom, resolution: Resolution }

pub fn Window.shows(self, extent: Extent, last_zoom: Zoom) -> Bool {
  @zoom <= last_zoom and extent.at(@resolution).overlaps(@box)
}

type Content = item(Id) | group(List<Node>)
type Node { bounds: Bounds, content: Content }

// Items are grouped in order of their place on a curve that visits the whole plane, and then of id.
// So neighbors share a group, and just one path leads to an item, however many are on its spot.
type Rank = (CurvePlace, Id)

data Bounds { extent: Extent, last_zoom: Zoom, span: Span, first: Rank, last: Rank }

fn Item.bounds(self) -> Bounds {
  rank = (place_on_curve(@extent.area), @id)
  Bounds { extent: @extent, last_zoom: @last_zoom, span: @span, first: rank, last: rank }
}

fn Bounds.cluster(self) -> Cluster { Cluster { points: @extent.area, span: @span } }

fn Bounds.covers(self, other: Bounds) -> Bool {
  @extent.covers(other.extent)
    and other.last_zoom <= @last_zoom
    and @span.is_part_of(other.span)
    and @first <= other.first
    and other.last <= @last
}

fn Bounds.union(self, other: Bounds) -> Bounds {
  Bounds {
    extent: @extent.union(other.extent),
    last_zoom: max(@last_zoom, other.last_zoom),
    span: @span.shared_with(other.span),
    first: min(@first, other.first),
    last: max(@last, other.last),
  }
}

// A tree only gets taller by splitting its root, so all of its items are at the same depth.
pub type Tree { roots: List<Node> }

// An item counts as being under a node only if each node on the way down covers it, since that's
// what a search relies on.
spec fn leads_to(node: Node, item: Item) -> Bool {
  node.bounds.covers(item.bounds()) and match node.content {
    :item(id) => id == item.id
    :group(children) => any child in children { leads_to(child, item) }
  }
}

spec fn holds(nodes: [Node], item: Item) -> Bool {
  any node in nodes { leads_to(node, item) }
}

pub spec fn Tree.has(self, item: Item) -> Bool { holds(@roots, item) }

spec fn copies_under(node: Node, id: Id) -> Int {
  claim result >= 0

  match node.content {
    :item(held) => if held == id { 1 } else { 0 }
    :group(children) => children.sum(child => copies_under(child, id))
  }
}

spec fn copies_in(nodes: [Node], id: Id) -> Int { nodes.sum(node => copies_under(node, id)) }

// The number of items with this id.
pub spec fn Tree.copies(self, id: Id) -> Int { copies_in(@roots, id) }

pub fn Tree.new() -> Tree { Tree { roots: [] } }

pub fn Tree.add(edit self, item: Item) {
  claim every id: Id { @copies(id) == (old self).copies(id) + Int(id == item.id) }
  claim @has(item)
  claim every other: Item {
    if (old self).has(other) { @has(other) }
  }

  add_to(edit @roots, item)
  if @roots.size > max_children {
    (first, second) = split(replace(edit @roots, []))
    @roots = [first, second]
  }
}

// Returns false if the item isn't there.
pub fn Tree.remove(edit self, item: Item) -> Bool {
  claim if (old self).has(item) { result }
  claim every id: Id {
    @copies(id) == (old self).copies(id) - Int(result and id == item.id)
  }

  claim every other: Item {
    if other.id != item.id and (old self).has(other) { @has(other) }
  }

  remove_from(edit @roots, item)
}

// Adds to `found` the id of each item that meets `extent`.
pub fn Tree.search(self, extent: Extent, resolution: Resolution, edit found: List<Id>) {
  claim every id in found { (old found).has(id) or @copies(id) > 0 }
  claim every id: Id { found.count_of(id) <= (old found).count_of(id) + @copies(id) }
  claim every item: Item {
    if @has(item) and item.extent.meets(extent, resolution) { found.has(item.id) }
  }

  claim every id: Id {
    if (old found).has(id) { found.has(id) }
  }

  search_in(@roots, extent, resolution, edit found)
}

fn search_in(nodes: [Node], extent: Extent, resolution: Resolution, edit found: List<Id>) {
  claim every id in found { (old found).has(id) or copies_in(nodes, id) > 0 }
  claim every id: Id {
    found.count_of(id) <= (old found).count_of(id) + copies_in(nodes, id)
  }

  claim every item: Item {
    if holds(nodes, item) and item.extent.meets(extent, resolution) { found.has(item.id) }
  }

  claim every id: Id {
    if (old found).has(id) { found.has(id) }
  }

  for at, node in nodes {
    invariant every id: Id {
      found.count_of(id) <= (old found).count_of(id) + copies_in(nodes[..at], id)
    }

    invariant every item: Item {
      if holds(nodes[..at], item) and item.extent.meets(extent, resolution) { found.has(item.id) }
    }

    if not node.bounds.extent.meets(extent, resolution) { continue }
    match node.content {
      :item(id) => found.push(id)
      :group(children) => search_in(children, extent, resolution, edit found)
    }
  }
}

// Finds an item that the window shows and that's wanted, and looks no further than the first.
pub fn Tree.find_in(self, window: Window, is_wanted: pure fn(Id) -> Bool) -> Id? {
  claim if result is some(id) { is_wanted(id) }
  claim every item: Item {
    if @has(item) and window.shows(item.extent, item.last_zoom) and is_wanted(item.id) {
      result is not none
    }
  }

  find_under(@roots, window, is_wanted)
}

fn find_under(nodes: [Node], window: Window, is_wanted: pure fn(Id) -> Bool) -> Id? {
  claim if result is some(id) { is_wanted(id) }
  claim every item: Item {
    if holds(nodes, item) and window.shows(item.extent, item.last_zoom) and is_wanted(item.id) {
      result is not none
    }
  }

  for node in nodes {
    if not window.shows(node.bounds.extent, node.bounds.last_zoom) { continue }
    found = match node.content {
      :item(id) => if is_wanted(id) { id } else { none }
      :group(children) => find_under(children, window, is_wanted)
    }

    if found is not none { return found }
  }

  none
}

spec fn Tree.meets(self, extent: Extent, resolution: Resolution) -> Bool {
  any item: Item { @has(item) and extent.meets(item.extent, resolution) }
}

// Adds to `found` the id of each item that meets any of the other tree's, unless it's in a group
// that's skipped.
pub fn Tree.search_near(
  self,
  other: Tree,
  resolution: Resolution,
  skips: pure fn(Cluster) -> Bool,
  edit found: Set<Id>,
) {
  claim every id in found { (old found).has(id) or @copies(id) > 0 }
  claim every item: Item {
    if @has(item) and other.meets(item.extent, resolution) {
      found.has(item.id) or any cluster: Cluster { item.is_in(cluster) and skips(cluster) }
    }
  }

  claim every id in old found { found.has(id) }

  if not other.roots.is_empty() { search_near_in(@roots, other, resolution, skips, edit found) }
}

fn search_near_in(
  nodes: [Node],
  other: Tree,
  resolution: Resolution,
  skips: pure fn(Cluster) -> Bool,
  edit found: Set<Id>,
) {
  claim every id in found { (old found).has(id) or copies_in(nodes, id) > 0 }
  claim every item: Item {
    if holds(nodes, item) and other.meets(item.extent, resolution) {
      found.has(item.id) or any cluster: Cluster { item.is_in(cluster) and skips(cluster) }
    }
  }

  claim every id in old found { found.has(id) }

  for node in nodes {
    window = Window { box: node.bounds.extent.at(resolution), zoom: 0, resolution }
    if other.find_in(window, _ => true) is none { continue }
    match node.content {
      :item(id) => found.add(id)
      :group(_) if skips(node.bounds.cluster()) => {}
      :group(children) => search_near_in(children, other, resolution, skips, edit found)
    }
  }
}

fn add_to(edit nodes: List<Node>, item: Item) {
  claim every id: Id {
    copies_in(nodes, id) == copies_in(old nodes, id) + Int(id == item.id)
  }

  claim holds(nodes, item)
  claim every other: Item {
    if holds(old nodes, other) { holds(nodes, other) }
  }

  bounds = item.bounds()
  if find_home(nodes, bounds.first) is some(at) {
    if edit nodes[at].content is :group(children) {
      add_to(edit children, item)
      if children.size <= max_children {
        nodes[at].bounds = nodes[at].bounds.union(bounds)
      } else {
        (first, second) = split(replace(edit children, []))
        nodes[at] = first
        nodes.push(second)
      }

      return
    }
  }

  nodes.push(Node { bounds, content: :item(item.id) })
}

// Finds the last node that starts by this rank, or else the first of all.
fn find_home(nodes: [Node], rank: Rank) -> Size? {
  claim if result is some(at) { at < nodes.size }

  var home = try nodes.find_min_by(node => node.bounds.first)
  for at, node in nodes {
    if nodes[home].bounds.first < node.bounds.first <= rank { home = at }
  }

  home
}

// Cuts the nodes into two equal groups.
fn split(take nodes: List<Node>) -> (Node, Node) {
  require nodes.size >= 2
  claim every id: Id {
    copies_under(result.0, id) + copies_under(result.1, id) == copies_in(old nodes, id)
  }

  claim every item: Item {
    if holds(old nodes, item) { leads_to(result.0, item) or leads_to(result.1, item) }
  }

  nodes.sort_by(node => node.bounds.first)
  rest = nodes.split_off(nodes.size / 2)
  (group(nodes), group(rest))
}

fn group(take children: List<Node>) -> Node {
  require not children.is_empty()
  claim every id: Id { copies_under(result, id) == copies_in(children, id) }
  claim every item: Item {
    if holds(children, item) { leads_to(result, item) }
  }

  Node { bounds: bounds_of(children), content: :group(children) }
}

fn bounds_of(nodes: [Node]) -> Bounds {
  require not nodes.is_empty()
  claim every node in nodes { result.covers(node.bounds) }

  var bounds = nodes[0].bounds
  for node in nodes { bounds = bounds.union(node.bounds) }
  bounds
}

fn remove_from(edit nodes: List<Node>, item: Item) -> Bool {
  claim if holds(old nodes, item) { result }
  claim result or identical(nodes, old nodes)
  claim every id: Id {
    copies_in(nodes, id) == copies_in(old nodes, id) - Int(result and id == item.id)
  }

  claim every other: Item {
    if other.id != item.id and holds(old nodes, other) { holds(nodes, other) }
  }

  bounds = item.bounds()
  for at in 0..nodes.size {
    invariant identical(nodes, old nodes) and every i in 0..at { not leads_to(nodes[i], item) }

    if not nodes[at].bounds.covers(bounds) { continue }
    if edit nodes[at].content is :group(children) {
      if not remove_from(edit children, item) { continue }
      if not children.is_empty() {
        nodes[at].bounds = bounds_of(children)
        return true
      }
    } else if nodes[at].content is :item(id) and id != item.id {
      continue
    }

    _ = nodes.swap_remove(at)
    return true
  }

  false
}
