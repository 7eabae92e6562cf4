import random
import ./geometry { Area }

fn random_extent(edit rng: random.Rng, spread: Int) -> Extent {
  (west, south) = (rng.between(-spread, spread), rng.between(-spread, spread))
  area = Area { west, south, east: west + rng.below(20), north: south + rng.below(20) }
  Extent { area, x_margin: rng.below(6), y_margin: rng.below(6) }
}

test "a search finds what a scan of a list does, as the tree grows and empties" {
  spread = each(0, 30, 1000)
  var rng = random.new(1), tree = Tree.new(), items = List<Item>()
  for step in 0..2000 {
    if step < 1000 and rng.chance(0.8) {
      item = Item { id: Id(step), extent: random_extent(edit rng, spread) }
      tree.add(item)
      items.push(item)
    } else if not items.is_empty() {
      item = items.remove(rng.below(items.size))
      expect tree.remove(item)
      expect not tree.remove(item)
    }

    (extent, resolution) = (random_extent(edit rng, spread), rng.between(1, 30))
    var found = List<Id>()
    tree.search(extent, resolution, edit found)
    expect found.sorted()
      == items.filter(item => item.extent.meets(extent, resolution)).map(item => item.id)
  }

  expect tree.roots.is_empty()
}

fn depth(nodes: [Node]) -> Int {
  depths = nodes.map(node => if node.content is :group(children) { depth(children) } else { 0 })
  1 + (depths.max() else 0)
}

test "items that arrive in order don't make a deep tree" {
  var tree = Tree.new()
  for x in 0..5000 {
    tree.add(Item { id: Id(x), extent: Extent.around(x, 0, 1, 1) })
  }

  expect depth(tree.roots) <= 5
}

// The number of groups that removing an item may have to look in.
fn groups_to_open(nodes: [Node], item: Item) -> Int {
  nodes.sum(node => {
    :group(children) = node.content else return 0
    if node.bounds.covers(item.bounds()) { 1 + groups_to_open(children, item) } else { 0 }
  })
}

test "an item is found in a few steps, however many others share its place" {
  (count, place_count, spread) = (4000, each(1, 2, 7, 100), each(0, 1000))
  var rng = random.new(1), tree = Tree.new()
  places = List.filled_by(place_count, _ => random_extent(edit rng, spread))
  var items =
    List.filled_by(count, id => Item { id: Id(id), extent: places[rng.below(place_count)] })
  if each(false, true) { rng.shuffle(edit items) }

  for item in items { tree.add(item) }
  expect items.map(item => groups_to_open(tree.roots, item)).max() == depth(tree.roots) - 1
  expect depth(tree.roots) <= 4
}

test "two trees find what a scan of every pair does" {
  var rng = random.new(u64(each(0..5))), tree = Tree.new(), other = Tree.new()
  items = List.filled_by(600, id => {
    Item { id: Id(id), extent: random_extent(edit rng, 500), last_zoom: rng.below(3) }
  })

  (ours, theirs) = (items[..300], items[300..])
  for item in ours { tree.add(item) }
  for item in theirs { other.add(item) }

  var found = Set<Id>()
  tree.search_near(other, 3, _ => false, edit found)
  for item in ours {
    near = theirs.filter(their => their.extent.meets(item.extent, 3))
    expect found.has(item.id) == not near.is_empty()

    window = Window { box: item.extent.at(3), zoom: 1, resolution: 3 }
    wanted = near.filter(their => their.last_zoom >= 1 and their.id % 2 == 0)
    match other.find_in(window, id => id % 2 == 0) {
      some(id) => expect wanted.any(their => their.id == id)
      none => expect wanted.is_empty()
    }
  }
}
