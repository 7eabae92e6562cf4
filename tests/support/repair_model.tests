// A slow, plain account of a repair, which says where each label should be after a batch of edits.

import ../../core/explain { Blocker, BlockerKind }
import ../../core/features { Feature, Id, Placement, Position }
import ./model { Model, is_allowed, sides_left }

pub fn first_zoom(model: Model, id: Id) -> Size {
  model.placements.get(id)?.first_zoom else model.resolutions.size
}

fn may_push(feature: Feature, other: Feature) -> Bool {
  other.pin is none and other.importance < feature.importance
}

// Returns each placement that an automatic label might have, the best first.
fn options(model: Model, feature: Feature) -> List<Placement> {
  var all = List<Placement>()
  for zoom in feature.min_zoom..model.resolutions.size {
    for side in sides_left(feature) {
      all.push(Placement { position: :side(side), first_zoom: zoom })
    }
  }

  all
}

fn is_edited(was: Model, now: Model, kind: BlockerKind, id: Id) -> Bool {
  match kind {
    :label => was.features.get(id) != now.features.get(id)
    :obstacle => was.obstacles.get(id) != now.obstacles.get(id)
  }
}

// Says whether a label has at most been pinned where it was, or had sides changed that it needn't
// leave.
fn stays_put(was: Model, after: Feature) -> Bool {
  before = was.features.get(after.id) else return false
  if before != Feature { ..after, pin: before.pin, ruled_out: before.ruled_out } { return false }

  placement = was.placements.get(after.id)
  if after.pin is not none { return after.pin == placement }
  before.pin is none and not must_leave_side(was, after)
}

pub fn must_leave_side(was: Model, after: Feature) -> Bool {
  after.pin is none
    and was.placements.get(after.id)?.position is some(:side(side))
    and not sides_left(after).has(side)
}

// Returns what a label was waiting for, and couldn't push.
fn awaited(was: Model, feature: Feature) -> List<Blocker> {
  zoom = first_zoom(was, feature.id)
  if feature.pin is not none or zoom <= feature.min_zoom { return [] }
  was.blockers(feature, zoom - 1).filter(blocker => {
    blocker.kind is :obstacle or not may_push(feature, was.features[blocker.id])
  })
}

fn is_freed(was: Model, now: Model, feature: Feature) -> Bool {
  awaited(was, feature).any(blocker => is_edited(was, now, blocker.kind, blocker.id))
}

fn is_unchanged(was: Model, now: Model, id: Id) -> Bool {
  not is_edited(was, now, :label, id) and was.placements.get(id) == now.placements.get(id)
}

// Returns the sheet with just those edits made that give no label a reason to choose again.
pub fn quietly_edited(was: Model, edited: Model) -> Model {
  var model = copy was
  for id, feature in edited.features {
    if stays_put(was, feature) { model.features[id] = feature }
  }

  model
}

// Says whether a label has been removed, or moved by its point, by a pin or off a ruled-out side.
pub fn has_left(was: Model, now: Model, id: Id) -> Bool {
  (before, after) = (was.features[id], now.features.get(id) else return true)
  before.x != after.x
    or before.y != after.y
    or (after.pin is some(pin) and pin.position != was.placements.get(id)?.position)
    or must_leave_side(was, after)
}

// Returns the placements that would let a label appear earlier without changing side, the best
// first.
pub fn earlier_options(model: Model, feature: Feature) -> List<Placement> {
  position = model.placements.get(feature.id)?.position
  options(model, feature).filter(option => {
    option.first_zoom < first_zoom(model, feature.id)
      and (position is none or position == option.position)
  })
}

// Returns the automatic labels that were waiting for one that has left, as they are now.
pub fn heirs(was: Model, now: Model) -> List<Feature> {
  now.features.values().filter(edited => {
    feature = was.features.get(edited.id) else return false
    feature.pin is none and edited.pin is none and earlier_options(was, feature).any(option => {
      option.first_zoom + 1 == first_zoom(was, feature.id)
        and was.in_the_way(feature, option)
          .any(((kind, id), _) => kind is :label and has_left(was, now, id))
    })
  })
}

// `edited` has the new features and obstacles, and still has the old placements.
pub fn repaired(original: Model, edited: Model, reconsidered: [Id]) -> Map<Id, Placement> {
  was = quietly_edited(original, edited)
  var now = edited.with_only_pins()
  for id, placement in was.placements {
    if not is_edited(was, now, :label, id) { now.placements[id] = placement }
  }

  var pending = Pending {}, pushed = List<Id>()
  for id, feature in now.features {
    if feature.pin is not none { continue }
    if now.placements.get(id) is some(placement)
        and not now.in_the_way(feature, placement).is_empty() {
      pushed.push(id)
    }

    if is_edited(was, now, :label, id) or reconsidered.has(id) {
      pending.steps[id] = 0
    } else if pushed.has(id) or is_freed(was, now, feature) {
      pending.steps[id] = 1
    }

    if not is_edited(was, now, :label, id)
        and sides_left(feature).any(side => not sides_left(original.features[id]).has(side)) {
      pending.allowed.add(id)
    }
  }

  now.placements.retain((id, _) => not pushed.has(id))
  var line = Line { heirs: heirs(was, edited).sorted_by(heir => rank(was, heir, 3)) }
  loop {
    next = pending.next(was, now)
    line.serve(was, edit now, pending, ahead_of: next)
    id = next else break
    is_gaining = pending.gains_by_side(was, now, id)
    if pending.allowed.has(id) and not is_gaining {
      pending.end_first_turn(id)
      continue
    }

    step = if is_gaining { 0 } else { pending.steps[id] }
    if step == 0
        and not pending.late.has(id)
        and line.heirs.has(now.features[id])
        and pending.turns_too_soon(was, now, id) {
      pending.late.add(id)
      continue
    }

    pending.end_first_turn(id)
    pending.steps.swap_remove(id)
    others = choose(was, edit now, id, pending.steps.keys(), step < 2)
    for other in others { _ = pending.steps.get_or_insert(other, step + 1) }
    if is_gaining { pending.free_neighbors(was, now, id) }
    for moved in others + [id] { line.recall(was, now, moved) }
  }

  fill_gaps(was, edit now)
  now.placements
}

data Pending {
  // The labels that have yet to choose, and how many steps each is from an edit.
  steps: Map<Id, Int> = Map(),
  // Those that have had a side allowed again, and have yet to see whether they gain by it.
  allowed: Set<Id> = Set(),
  // The edited heirs that are letting their equals go first.
  late: Set<Id> = Set(),
}

fn Pending.ids(self) -> List<Id> { @steps.keys() + @allowed.keys() }

fn Pending.next(self, was: Model, now: Model) -> Id? {
  @ids().min_by(id => {
    step = if @late.has(id) { 3 } else if @allowed.has(id) { 0 } else { @steps[id] }
    rank(was, now.features[id], step)
  })
}

fn Pending.end_first_turn(edit self, id: Id) {
  @allowed.swap_remove(id)
  @late.swap_remove(id)
}

// Returns the sheet as it would be if a label chose now, and could push.
fn Pending.tried(self, was: Model, now: Model, id: Id) -> Model {
  var model = copy now
  _ = choose(was, edit model, id, @steps.keys(), is_pushing: true)
  model
}

fn Pending.gains_by_side(self, was: Model, now: Model, id: Id) -> Bool {
  @allowed.has(id) and first_zoom(@tried(was, now, id), id) < first_zoom(was, id)
}

fn may_turn(model: Model, id: Id) -> Bool {
  feature = model.features[id]
  options(model, feature).any(option => {
    option.first_zoom < first_zoom(model, id)
      and model.in_the_way(feature, option).all(((kind, _), _) => kind is :label)
  })
}

// Says whether a label would turn, though it could do better where it was waiting if those that may
// yet turn all went away.
fn Pending.turns_too_soon(self, was: Model, now: Model, id: Id) -> Bool {
  feature = now.features[id]
  chosen = copy @tried(was, now, id).placements.get(id) else return false
  former = was.placements.get(id)?.position
  options(now, feature).any(option => {
    option.first_zoom < chosen.first_zoom
      and option.position != chosen.position
      and (former is none or former == option.position)
      and now.in_the_way(feature, option).all(((kind, other), _) => {
        kind is :label
          and (may_push(feature, now.features[other])
            or (@ids().has(other) and may_turn(now, other)))
      })
  })
}

fn Pending.free_neighbors(edit self, was: Model, now: Model, moved: Id) {
  for id, feature in now.features {
    if is_unchanged(was, now, id)
        and awaited(was, feature).any(blocker => (blocker.kind, blocker.id) == (:label, moved)) {
      _ = @steps.get_or_insert(id, 1)
    }
  }
}

fn rank(was: Model, feature: Feature, step: Int) -> (Int, Int, Size, Id) {
  (-feature.importance, step, first_zoom(was, feature.id), feature.id)
}

// Shows only the labels that are waiting off the sheet, each on the side that it had.
fn if_they_stay(was: Model, now: Model, waiting: [Id]) -> Model {
  placements = Map.of_pairs(waiting.filter_map(id => {
    former = try was.placements.get(id)
    if now.placements.has(id) or not is_allowed(now.features[id], former.position) { return none }
    (id, Placement { ..former, first_zoom: max(former.first_zoom, now.features[id].min_zoom) })
  }))

  Model { resolutions: now.resolutions, features: now.features, placements }
}

// Returns the labels of `staying` that are in the way of a placement, and were before the batch.
fn still_in_the_way(
  was: Model,
  staying: Model,
  feature: Feature,
  placement: Placement,
) -> List<Id> {
  staying.in_the_way(feature, placement)
    .keys()
    .filter(holder => was.in_the_way(feature, placement).has(holder))
    .map(holder => holder.1)
}

// Gives a label its best placement, and returns the labels that it pushed off.
fn choose(was: Model, edit model: Model, id: Id, waiting: [Id], is_pushing: Bool) -> List<Id> {
  (feature, former) = (model.features[id], was.placements.get(id)?.position)
  staying = if_they_stay(was, model, waiting)
  open = options(model, feature).filter_map(placement => {
    rivals = model.in_the_way(feature, placement).keys()
    is_open = rivals.all(((kind, other)) => {
      is_pushing and kind is :label and may_push(feature, model.features[other])
    })

    if not is_open { return none }
    holders = still_in_the_way(was, staying, feature, placement)
    if not holders.all(other => may_push(feature, model.features[other])) { return none }
    (placement, rivals.map(rival => rival.1) + holders)
  })

  best = open.min_by(((option, rivals)) => {
    (option.first_zoom, option.position != former, rivals.size)
  })

  model.placements.swap_remove(id)
  (chosen, pushed) = best else return []
  model.placements[id] = chosen
  model.placements.retain((other, _) => not pushed.has(other))
  pushed
}

// The heirs in order of importance, those that have had their look at the room, and the labels that
// have been in an heir's way while they were waiting to choose.
data Line { heirs: List<Feature>, served: Set<Id> = Set(), contested: Set<Id> = Set() }

fn Line.serve(edit self, was: Model, edit now: Model, pending: Pending, ahead_of: Id?) {
  for heir in copy @heirs {
    if ahead_of is some(id) and now.features[id].importance >= heir.importance { return }
    if @served.has(heir.id) { continue }
    @served.add(heir.id)

    free = earlier_options(now, heir).filter(option => now.in_the_way(heir, option).is_empty())
    best = free.first() else continue
    var expected = if_they_stay(was, now, pending.steps.keys())
    soonest = earlier_options(now, heir).filter(option => option.first_zoom == best.first_zoom)
    @contested.extend(expected.placements.keys().filter(id => {
      [was, expected].all(
        model => soonest.any(option => model.in_the_way(heir, option).has((:label, id)))
      )
    }))

    for id in expected.placements.keys() {
      if not @contested.has(id) { continue }
      var chosen = copy now
      is_pushing = pending.steps[id] < 2 or pending.gains_by_side(was, now, id)
      _ = choose(was, edit chosen, id, pending.steps.keys(), is_pushing)
      expected.placements.swap_remove(id)
      if chosen.placements.get(id) is some(placement) { expected.placements[id] = placement }
    }

    taken = free.first_where(option => still_in_the_way(was, expected, heir, option).is_empty())
    if taken is some(placement) { now.placements[heir.id] = placement }
  }
}

// An heir has another look when a label that used to hold it back has changed.
fn Line.recall(edit self, was: Model, now: Model, id: Id) {
  if is_unchanged(was, now, id) { return }

  for heir in @heirs {
    zoom = first_zoom(now, heir.id)
    if zoom > heir.min_zoom
        and was.blockers(heir, zoom - 1)
          .any(blocker => (blocker.kind, blocker.id) == (:label, id)) {
      @served.swap_remove(heir.id)
    }
  }
}

// Offers the room that's left to every label on the sheet, and not just to those near the edit.
pub fn fill_gaps(was: Model, edit now: Model) {
  for feature in now.features.values().sorted_by(feature => rank(was, feature, 3)) {
    if feature.pin is not none { continue }

    earlier = earlier_options(now, feature)
      .first_where(option => now.in_the_way(feature, option).is_empty())
    if earlier is some(placement) { now.placements[feature.id] = placement }
  }
}
