// The reasons for refusing a call, and the checks that edits, snapshots and receipts share.

import ./features { Feature, Id, Zoom }
import ./scales { Scales }

// Two features, the one with the lower id first.
pub data Pair { first: Id, second: Id }

// An automatic label, and an obstacle that it would lie on.
pub data Obstruction { label: Id, obstacle: Id }

// Why a call was refused. A refused call changes nothing.
pub type Problem =
  | bad_resolutions
  | unsupported_zoom(Zoom)
  | unknown_feature(Id)
  | unknown_obstacle(Id)
  | pins_collide(Pair)
  // A snapshot breaks a rule.
  | repeated_id(Id)
  | misplaced_label(Id)
  // A receipt is damaged. One that has a level that the sheet lacks gives `unsupported_zoom`.
  | repeated_feature(Id)
  | repeated_obstacle(Id)
  | impossible_placement(Id)
  // Something in a receipt isn't now as its batch left it.
  | feature_changed(Id)
  | obstacle_changed(Id)
  // There's no room to go back.
  | labels_collide(Pair)
  | label_on_obstacle(Obstruction)
  // A feature rules out all eight sides, in an edit, a snapshot or a receipt.
  | no_side_left(Id)

pub Problem is Shown {
  fn text(self) -> Text {
    match self {
      :bad_resolutions => "a sheet needs one or more resolutions, each smaller than the last"
      :unsupported_zoom(zoom) => "the sheet has no zoom level {zoom}"
      :unknown_feature(id) => "the sheet has no feature {id}"
      :unknown_obstacle(id) => "the sheet has no obstacle {id}"
      :pins_collide(pair) => "labels {pair.first} and {pair.second} are fixed by hand, and collide"
      :repeated_id(id) => "the snapshot has the id {id} twice"
      :misplaced_label(id) => "the snapshot's placement of label {id} breaks a rule"
      :repeated_feature(id) => "the receipt has feature {id} twice"
      :repeated_obstacle(id) => "the receipt has obstacle {id} twice"
      :impossible_placement(id) => "the receipt has a placement that feature {id} couldn't have"
      :feature_changed(id) => "feature {id} isn't as the receipt's batch left it"
      :obstacle_changed(id) => "obstacle {id} isn't as the receipt's batch left it"
      :labels_collide(pair) => "going back would make labels {pair.first} and {pair.second} collide"
      :label_on_obstacle(on) => "going back would leave label {on.label} on obstacle {on.obstacle}"
      :no_side_left(id) => "feature {id} rules out all eight sides"
    }
  }
}

pub fn check_zoom(zoom: Zoom, scales: Scales) fails Problem {
  if zoom >= scales.count() { fail :unsupported_zoom(zoom) }
}

pub fn check_sides(feature: Feature) fails Problem {
  if not feature.has_a_side() { fail :no_side_left(feature.id) }
}
