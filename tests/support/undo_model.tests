// A slow, plain account of taking back a receipt. The only damage that it knows of is a name on a
// side that's ruled out.

import ../../core/features { Id }
import ../../core/occupants { Label }
import ../../core/problems { Obstruction, Pair, Problem }
import ../../core/receipts { Receipt }
import ./model { Model, is_allowed }
import ./repair_model { fill_gaps }

fn label_in(model: Model, id: Id) -> Label? {
  Label { feature: try model.features.get(id), placement: model.placements.get(id) }
}

// Has all that's in the receipt as it was, whether or not it fits.
fn gone_back(now: Model, receipt: Receipt) -> Model {
  var model = copy now
  for label in receipt.before.labels + receipt.after.labels {
    model.features.swap_remove(label.feature.id)
    model.placements.swap_remove(label.feature.id)
  }

  for obstacle in receipt.after.obstacles { model.obstacles.swap_remove(obstacle.id) }
  for obstacle in receipt.before.obstacles { model.obstacles[obstacle.id] = obstacle }
  for label in receipt.before.labels {
    model.features[label.feature.id] = label.feature
    if label.placement is some(placement) { model.placements[label.feature.id] = placement }
  }

  model
}

// Returns each problem that a refusal may name. There are none if the receipt has to be accepted.
pub fn refusals(now: Model, receipt: Receipt) -> List<Problem> {
  Receipt { before, after } = receipt
  impossible = before.labels.filter(label => {
    label.feature.pin is none
      and label.placement is some(shown)
      and not is_allowed(label.feature, shown.position)
  })

  if not impossible.is_empty() {
    return impossible.map(label => Problem.impossible_placement(label.feature.id))
  }

  for id in (before.labels + after.labels).map(label => label.feature.id).sorted() {
    if label_in(now, id) != after.labels.first_where(label => label.feature.id == id) {
      return [:feature_changed(id)]
    }
  }

  for id in (before.obstacles + after.obstacles).map(obstacle => obstacle.id).sorted() {
    if now.obstacles.get(id) != after.obstacles.first_where(obstacle => obstacle.id == id) {
      return [:obstacle_changed(id)]
    }
  }

  model = gone_back(now, receipt)
  model.placements.keys().flat_map(id => {
    model.in_the_way(model.features[id], model.placements[id]).map(((kind, other), _) => {
      match kind {
        :label => Problem.labels_collide(Pair { first: min(id, other), second: max(id, other) })
        :obstacle => Problem.label_on_obstacle(Obstruction { label: id, obstacle: other })
      }
    })
  })
}

pub fn taken_back(now: Model, receipt: Receipt) -> Model {
  var model = gone_back(now, receipt)
  fill_gaps(now, edit model)
  model
}
