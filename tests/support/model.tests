// A slow, plain account of a sheet. It shares only its types with the library, and has no index.

import ../../core/explain { Blocker, BlockerKind }
import ../../core/features { Feature, Id, Obstacle, Placement, Position, Side, Zoom }
import ../../core/geometry { Area, Rect, Resolution }

pub data Model {
  resolutions: List<Resolution>,
  features: Map<Id, Feature> = Map(),
  obstacles: Map<Id, Obstacle> = Map(),
  placements: Map<Id, Placement> = Map(),
}

pub fn are_apart(a: Rect, b: Rect) -> Bool {
  a.east <= b.west or b.east <= a.west or a.north <= b.south or b.north <= a.south
}

pub fn grown(area: Area, by: Int) -> Rect {
  Rect {
    west: area.west - by,
    south: area.south - by,
    east: area.east + by,
    north: area.north + by,
  }
}

pub table bit(side: Side) -> u8 {
  :north_east => 1
  :south_east => 2
  :north_west => 4
  :south_west => 8
  :east       => 16
  :west       => 32
  :north      => 64
  :south      => 128
}

pub fn is_allowed(feature: Feature, position: Position) -> Bool {
  position is :side(side) and (feature.ruled_out & bit(side)) == 0
}

pub fn sides_left(feature: Feature) -> List<Side> {
  Side.all.filter(side => is_allowed(feature, :side(side)))
}

table compass(side: Side) -> (Int, Int) {
  :north      => (0, 1)
  :north_east => (1, 1)
  :east       => (1, 0)
  :south_east => (1, -1)
  :south      => (0, -1)
  :south_west => (-1, -1)
  :west       => (-1, 0)
  :north_west => (-1, 1)
}

fn start(direction: Int, size: Int, gap: Int) -> Int {
  if direction > 0 { gap } else if direction < 0 { -gap - size } else { -size / 2 }
}

pub fn Model.text(self, feature: Feature, position: Position, zoom: Zoom) -> Rect {
  (right, up) = match position {
    :offset(offset) => (Int(offset.east), Int(offset.north))
    :side(side) => {
      (across, along) = compass(side)
      gap = feature.symbol_radius
      (start(across, feature.width, gap), start(along, feature.height, gap))
    }
  }

  pixel = @resolutions[zoom]
  (west, south) = (feature.x + right * pixel, feature.y + up * pixel)
  Rect { west, south, east: west + feature.width * pixel, north: south + feature.height * pixel }
}

pub fn Model.symbol(self, feature: Feature, zoom: Zoom) -> Rect {
  point = Area { west: feature.x, south: feature.y, east: feature.x, north: feature.y }
  grown(point, feature.symbol_radius * @resolutions[zoom])
}

// Returns all that would collide with a placement, each with the last level at which it would.
pub fn Model.in_the_way(
  self,
  feature: Feature,
  placement: Placement,
) -> Map<(BlockerKind, Id), Zoom> {
  var found = Map<(BlockerKind, Id), Zoom>()
  for zoom in placement.first_zoom..@resolutions.size {
    text = @text(feature, placement.position, zoom)
    for id, theirs in @placements {
      if id == feature.id or theirs.first_zoom > zoom { continue }
      other = @features[id]
      their_text = @text(other, theirs.position, zoom)
      is_clear = are_apart(text, their_text)
        and are_apart(text, @symbol(other, zoom))
        and are_apart(their_text, @symbol(feature, zoom))
      if not is_clear { found[(:label, id)] = zoom }
    }

    for id, obstacle in @obstacles {
      if feature.pin is not none or zoom < obstacle.first_zoom or zoom > obstacle.last_zoom {
        continue
      }

      ground = grown(obstacle.area, obstacle.margin * @resolutions[zoom])
      if not are_apart(text, ground) { found[(:obstacle, id)] = zoom }
    }
  }

  found
}

pub fn Model.blockers(self, feature: Feature, first_zoom: Zoom) -> List<Blocker> {
  sides_left(feature).flat_map(side => {
    @in_the_way(feature, Placement { position: :side(side), first_zoom })
      .map(((kind, id), last_zoom) => Blocker { side, kind, id, last_zoom })
      .sorted_by(blocker => (blocker.kind is :obstacle, blocker.id))
  })
}

pub fn Model.with_only_pins(self) -> Model {
  Model {
    ..self,
    placements: Map.of_pairs(@features.filter_map((id, feature) => (id, try feature.pin))),
  }
}

pub fn Model.has_collision(self) -> Bool {
  @placements.any((id, placement) => not @in_the_way(@features[id], placement).is_empty())
}

// After the pins, each label in order of importance takes the first free level and side.
pub fn Model.placed_afresh(self) -> Model {
  var model = @with_only_pins()
  for feature in @features.values().sorted_by(feature => (-feature.importance, feature.id)) {
    for first_zoom in feature.min_zoom..@resolutions.size {
      for side in sides_left(feature) {
        placement = Placement { position: :side(side), first_zoom }
        if not model.placements.has(feature.id)
            and model.in_the_way(feature, placement).is_empty() {
          model.placements[feature.id] = placement
        }
      }
    }
  }

  model
}
