// Makes a real sheet from a model, and puts a model's answers in the library's terms.

import random { Rng }
import ../../core/changes { Change }
import ../../core/edits { Edit }
import ../../core/features { Feature, Id, Placement }
import ../../core/occupants { Label }
import ../../core/receipts { Receipt }
import ../../core/snapshots { Snapshot }
import ../../labels { Sheet }
import ./model { Model }

pub fn loaded(model: Model, edit rng: Rng) -> Sheet {
  var edits = model.features.map((_, feature) => Edit.put_feature(feature))
  edits += model.obstacles.map((_, obstacle) => Edit.put_obstacle(obstacle))
  rng.shuffle(edit edits)
  var sheet = Sheet.new(model.resolutions)
  _ = sheet.apply(edits)
  sheet
}

pub fn restored(model: Model) -> Sheet { Sheet.restore(model.resolutions, snapshot_of(model)) }

pub fn placements_on(sheet: Sheet, model: Model) -> Map<Id, Placement> {
  Map.of_pairs(model.features.filter_map((id, _) => (id, try sheet.placement(id))))
}

pub fn snapshot_of(model: Model) -> Snapshot {
  Snapshot {
    labels: model.features.keys().sorted().map(id => {
      Label { feature: model.features[id], placement: model.placements.get(id) }
    }),
    obstacles: model.obstacles.keys().sorted().map(id => model.obstacles[id]),
  }
}

pub fn changes_between(was: Model, now: Model) -> List<Change> {
  Set.of(was.placements.keys() + now.placements.keys()).keys().sorted().filter_map(id => {
    (before, after) = (was.placements.get(id), now.placements.get(id))
    if before == after and shape(was.features[id]) == shape(now.features[id]) { return none }
    Change { id, before, after }
  })
}

pub fn shape(feature: Feature) -> Feature {
  Feature { ..feature, importance: 0, min_zoom: 0, pin: none, ruled_out: 0 }
}

pub fn receipt_between(was: Model, now: Model) -> Receipt {
  (before, after) = (snapshot_of(was), snapshot_of(now))
  Receipt { before: without(before, after), after: without(after, before) }
}

fn without(snapshot: Snapshot, other: Snapshot) -> Snapshot {
  Snapshot {
    labels: snapshot.labels.filter(label => not other.labels.has(label)),
    obstacles: snapshot.obstacles.filter(obstacle => not other.obstacles.has(obstacle)),
  }
}

pub fn reconsidered_by(edits: [Edit]) -> List<Id> {
  edits.filter_map(one => if one is :reconsider(id) { id } else { none })
}
