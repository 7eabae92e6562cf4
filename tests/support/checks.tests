// Checks a sheet's answers against the models, and against each rule.

import ../../core/edits { Edit }
import ../../core/features { Feature, Id, Placement }
import ../../core/geometry { Area, Rect }
import ../../core/receipts { Receipt }
import ../../labels { Sheet, ShownLabel }
import ./model { Model, are_apart, grown, is_allowed, sides_left }
import ./model_sheets {
  changes_between, placements_on, receipt_between, reconsidered_by, restored, shape, snapshot_of,
}
import ./repair_model { earlier_options, first_zoom, has_left, heirs, quietly_edited, repaired }
import ./undo_model { refusals, taken_back }

pub fn check_labels(sheet: Sheet, model: Model) {
  expect not model.has_collision()
  for id, feature in model.features {
    placement = model.placements.get(id)
    first_zoom = placement?.first_zoom else model.resolutions.size
    if placement is some(shown) { expect sheet.explain(id, first_zoom) == :shown(shown) }

    wanted = feature.pin?.first_zoom else feature.min_zoom
    if wanted > 0 {
      expect sheet.explain(id, wanted - 1) == :not_wanted_until(wanted)
    }

    if feature.pin is not none {
      expect placement == feature.pin
      continue
    }

    expect first_zoom >= feature.min_zoom and placement?.position is not some(:offset(_))
    if placement is some(chosen) { expect is_allowed(feature, chosen.position) }
    if first_zoom == feature.min_zoom { continue }

    // It couldn't appear a level earlier on its own side, or on any side if it has none.
    blockers = model.blockers(feature, first_zoom - 1)
    expect sheet.explain(id, first_zoom - 1) == :blocked(blockers)
    for side in sides_left(feature) {
      if placement is none or placement?.position == :side(side) {
        expect blockers.any(blocker => blocker.side == side)
      }
    }
  }
}

pub fn check_views(sheet: Sheet, model: Model, area: Area) {
  features = model.features.values().sorted_by(feature => feature.id)
  for zoom in 0..model.resolutions.size {
    var shown = List<ShownLabel>(), hidden = List<Id>()
    for feature in features {
      if model.placements.get(feature.id) is some(placement) and placement.first_zoom <= zoom {
        box = model.text(feature, placement.position, zoom)
        var drawn: List<Rect> = [box]
        if feature.symbol_radius > 0 { drawn.push(model.symbol(feature, zoom)) }
        if drawn.any(part => not are_apart(part, grown(area, 0))) {
          shown.push(ShownLabel { id: feature.id, placement, box })
        }
      } else if area.west <= feature.x <= area.east and area.south <= feature.y <= area.north {
        hidden.push(feature.id)
      }
    }

    expect sheet.view(area, zoom) == shown
    expect sheet.hidden(area, zoom) == hidden
  }
}

// Applies edits that turn the features and obstacles of `was` into the model's, and updates the
// model's placements.
pub fn check_batch(edits: [Edit], was: Model, edit model: Model, edit sheet: Sheet) {
  var reopened = Sheet.restore(model.resolutions, sheet.snapshot())
  changes = sheet.apply(edits)
  outcome = reopened.apply_with_receipt(edits)
  expect outcome.changes == changes and reopened.snapshot() == sheet.snapshot()

  model.placements = repaired(was, model, reconsidered_by(edits))
  expect placements_on(sheet, model) == model.placements
  expect changes == changes_between(was, model)
  expect outcome.receipt == receipt_between(was, model)
  check_incumbents(was, model)
  check_heirs(was, model, may_be_pushed: true)
  if edits is [:put_feature(feature)] { check_seniors(was, model, feature.id) }
  if edits is [:remove_feature(id)] { check_seniors(was, model, id) }
}

// An edit to one automatic label never moves or delays a more important one.
fn check_seniors(was: Model, now: Model, edited: Id) {
  versions = [was, now].filter_map(model => copy model.features.get(edited))
  if versions.any(feature => feature.pin is not none) { return }
  for id, before in was.placements {
    if versions.any(feature => feature.importance >= was.features[id].importance) { continue }
    after = now.placements[id]
    expect after.position == before.position and after.first_zoom <= before.first_zoom
  }
}

// A label of the same shape only loses a side that's left, or a level on it, to something stronger.
fn check_incumbents(was: Model, now: Model) {
  for id, before in was.placements {
    feature = now.features.get(id) else continue
    if feature.pin is not none or not is_allowed(feature, before.position) { continue }
    if shape(feature) != shape(was.features[id]) { continue }

    after = now.placements.get(id)
    for first_zoom in max(before.first_zoom, feature.min_zoom)..now.resolutions.size {
      kept = Placement { ..before, first_zoom }
      if after is some(taken) and (taken == kept or taken.first_zoom < first_zoom) { break }
      expect now.in_the_way(feature, kept).any(((kind, other), _) => {
        kind is :obstacle
          or now.features[other].pin is not none
          or now.features[other].importance > feature.importance
      })
    }
  }
}

// A label that was waiting for one that has left gets the room, unless something as strong is
// there, or it would have had to push. In most batches a moved label `may_be_pushed` by another
// before its turn, so it's enough that it might have stayed in the way.
pub fn check_heirs(was: Model, now: Model, may_be_pushed: Bool) {
  for heir in heirs(quietly_edited(was, now), now) {
    side = was.placements.get(heir.id)?.position
    if side is not none and side != now.placements.get(heir.id)?.position { continue }

    for option in earlier_options(now, heir) { check_room(was, now, heir, option, may_be_pushed) }
  }
}

pub fn check_edited_heirs(edits: [Edit], was: Model, take model: Model) {
  var sheet = restored(was)
  check_batch(edits, was, edit model, edit sheet)

  // Nor does an edit make a name turn to a worse side, and so leave the room to a lesser one.
  for heir in heirs(was, model) {
    for option in earlier_options(was, heir) {
      is_lost = option.first_zoom < first_zoom(model, heir.id)
        and not model.in_the_way(heir, option).is_empty()
      if is_lost { check_room(was, model, heir, option, may_be_pushed: true) }
    }
  }
}

fn check_room(was: Model, now: Model, heir: Feature, option: Placement, may_be_pushed: Bool) {
  is_there = now.in_the_way(heir, option)
  is_taken = is_there.any(((kind, id), _) => kind is :obstacle or not is_lesser(now, id, heir))
  expect is_taken or was.in_the_way(heir, option).any(((kind, id), _) => {
    kind is :label
      and is_lesser(now, id, heir)
      and (not has_left(was, now, id)
        or is_there.has((kind, id))
        or (may_be_pushed and might_block(now, id, heir, option)))
  })
}

fn is_lesser(model: Model, id: Id, than: Feature) -> Bool {
  model.features.get(id) is some(other) and other.pin is none and other.importance < than.importance
}

// Says whether an automatic label would be in the way of a placement, on any of its sides.
fn might_block(model: Model, id: Id, feature: Feature, placement: Placement) -> Bool {
  other = model.features.get(id) else return false
  other.pin is none and sides_left(other).any(side => {
    placements =
      Map.of_pairs([(id, Placement { position: :side(side), first_zoom: other.min_zoom })])
    Model { ..model, placements }.in_the_way(feature, placement).has((:label, id))
  })
}

// Once all have been reconsidered, no label waits for less important automatic ones alone, on any
// of its sides. But at its turn a side may have been taken by an equal, which has moved since.
pub fn check_importance(was: Model, model: Model) {
  for id, feature in model.features {
    first_zoom = model.placements.get(id)?.first_zoom else model.resolutions.size
    if feature.pin is not none or first_zoom == feature.min_zoom { continue }

    stronger = model.blockers(feature, first_zoom - 1).filter(blocker => {
      blocker.kind is :obstacle
        or model.features[blocker.id].pin is not none
        or model.features[blocker.id].importance >= feature.importance
    })

    equals = was.blockers(feature, first_zoom - 1).filter(blocker => {
      blocker.kind is :label and was.features[blocker.id].importance == feature.importance
    })

    expect sides_left(feature).all(side => (stronger + equals).any(blocker => blocker.side == side))
  }
}

// Takes a receipt back, and updates the model. Returns the new receipt, or none if it was refused.
pub fn check_taking_back(receipt: Receipt, edit model: Model, edit sheet: Sheet) -> Receipt? {
  was = copy model
  expected = refusals(was, receipt)
  var reopened = restored(was)
  outcome = sheet.take_back(receipt) catch problem {
    expect expected.has(problem) and sheet.snapshot() == snapshot_of(was)
    _ = reopened.take_back(receipt) catch again {
      expect again == problem
      return none
    }

    panic("only the restored sheet accepted the receipt")
  }

  model = taken_back(was, receipt)
  expect expected == [] and sheet.snapshot() == snapshot_of(model)
  expect outcome.changes == changes_between(was, model)
  expect outcome.receipt == receipt_between(was, model)
  expect reopened.take_back(receipt) == outcome
  check_later_work(receipt, was, model)
  check_labels(sheet, model)
  outcome.receipt
}

fn check_later_work(receipt: Receipt, was: Model, now: Model) {
  named = (receipt.before.labels + receipt.after.labels).map(label => label.feature.id)
  for id, feature in was.features {
    if named.has(id) { continue }
    expect now.features.get(id) == feature
    before = was.placements.get(id) else continue
    after = now.placements[id]
    expect after.position == before.position and after.first_zoom <= before.first_zoom
  }
}
