// A label that was waiting for one that gives up its room is its heir. An heir doesn't have to
// make do with what's left over: before any lesser label has a turn, it takes the room that it can
// use without moving or pushing.

part of repair

// Says whether an edit removes a label, moves its point, pins it in another position or leaves it
// automatic on a side that's ruled out.
fn has_left(was: Label, edited: Feature?) -> Bool {
  feature = edited else return true
  if (feature.x, feature.y) != (was.feature.x, was.feature.y) { return true }

  position = was.placement?.position
  if feature.pin is some(pin) { return pin.position != position }
  position is some(:side(side)) and not feature.allows(:side(side))
}

fn Repair.name_heirs(edit self, gone: Label, waiting: [Label], board: Board) {
  proved require @agrees_with(board) and @knows_heirs()
  proved require every label in waiting { board.has(label) and @may_inherit(label.feature.id) }
  claim @knows_heirs()

  for label in waiting {
    invariant @knows_heirs()

    if not Occupant.label(gone).delays(label, :own_side, board.scales) { continue }
    @heirs.add(label.feature.id)
    @make_offer(label.feature, board)
  }
}

// An edited label is off the board, where it can't be found, so it looks for what it waited for.
fn Repair.name_edited_heirs(edit self, batch: Batch, board: Board) {
  proved require @agrees_with(board) and @knows_heirs() and identical(batch, @batch)
  claim @knows_heirs()

  for id, edited in batch.features {
    invariant @knows_heirs()

    feature = edited else continue
    was = @original(id, board) else continue
    if feature.pin is none and @was_waiting(was, batch, board) { @heirs.add(id) }
  }
}

// Says whether a label was waiting for one that has left.
fn Repair.was_waiting(self, label: Label, batch: Batch, board: Board) -> Bool {
  proved require label.fits(board.scales) and @vacated.levels() == board.scales.count()

  earlier = label.earlier_zoom(board.scales) else return false
  @vacated.near(label.feature, earlier).any(id => {
    @original(id, board) is some(gone)
      and batch.features.get(id) is some(edited)
      and has_left(gone, edited)
      and Occupant.label(gone).delays(label, :own_side, board.scales)
  })
}

// An edited heir chooses before its equals, so it may mistake one that's about to go for one that
// stays. This says whether its choice would turn it away from earlier room that only those block.
fn Repair.turns_too_soon(self, chosen: Label, board: Board) -> Bool {
  proved require chosen.fits(board.scales)

  feature = chosen.feature
  if not @heirs.has(feature.id) { return false }

  taken = chosen.placement?.position else return false
  kept = @original(feature.id, board)?.placement?.position
  awaited = Options { feature, kept, first_zoom: chosen.earlier_zoom(board.scales) }
  awaited.any(option => option.position != taken and @may_come_open(feature, option, board))
}

// Says whether all that's in the way of a placement may be pushed, or may yet turn. A label only
// turns to appear earlier, so it stays if obstacles leave it no side for that.
fn Repair.may_come_open(self, feature: Feature, placement: Placement, board: Board) -> Bool {
  proved require placement.first_zoom < board.scales.count()

  board.last_obstructed(feature, placement) is none
    and board.clashing_with(:label(Label { feature, placement })).all(other => {
      choice.outranks(feature, other.feature)
        or (@turns.waiting.has(other.feature.id) and not board.obstacles_delay_all_sides(other))
    })
}

// An heir that has yet to choose gets its offer once it has.
fn Repair.make_offer(edit self, heir: Feature, board: Board) {
  proved require @knows_heirs() and @heirs.has(heir.id)
  proved require @batch.feature_after(heir.id, @start) == heir
  claim @knows_heirs()

  if @turns.waiting.has(heir.id) { return }
  @offers.add(heir, former_zoom(heir.id, @originals, board))
}

// Makes the offers to heirs that are more important than all who have yet to choose.
fn Repair.serve_heirs(edit self, edit board: Board) {
  proved require @is_under_way(board) and @is_in_order(board)
  proved require @knows_heirs() and every id in @heirs { @keeps_track_of(id, board) }
  claim @is_under_way(board) and @is_in_order(board) and @knows_heirs()
  claim @loses_nothing(board, old self, old board)
  claim identical(board.obstacles, old board.obstacles)

  next = @turns.peek()?.feature
  while @offers.pop_ahead_of(next) is some(heir) {
    invariant @is_under_way(board) and @is_in_order(board) and @knows_heirs()
    invariant @loses_nothing(board, old self, old board)
    invariant identical(board.obstacles, old board.obstacles)

    @inherit(board.labels[heir.id], edit board)
  }
}

// Lets an heir appear earlier, in room that's free and that no label will come back to.
fn Repair.inherit(edit self, heir: Label, edit board: Board) {
  proved require @is_under_way(board) and @is_in_order(board)
  proved require board.has(heir) and heir.feature.pin is none and @may_inherit(heir.feature.id)
  proved require every _, turn in @turns.waiting {
    turn.feature.importance < heir.feature.importance
  }

  claim @is_under_way(board) and @is_in_order(board)
  claim @loses_nothing(board, old self, old board)
  claim identical(board.obstacles, old board.obstacles)

  free = choice.advance(board, heir) else return
  if free == heir.placement { return }

  options = heir.options_from(free.first_zoom, :own_side)
  holds = @holds_near(heir.feature, board)
    .filter(hold => Occupant.label(hold.was).blocks_any(options, board.scales))
  for hold in holds {
    if Occupant.label(hold.staying).blocks_any(options, board.scales) {
      @contested.add(hold.was.feature.id)
    }
  }

  @advance(heir, holds.map(hold => @as_expected(hold, board)), edit board)
  proof advancing_keeps_causes(old board, board)
  proof distances_remain(@edits, @start, @start, board)
  proof distances_remain(@edits, @start, old board, board)
}

// Lets a label appear earlier, in room that's free and isn't held.
fn Repair.advance(edit self, label: Label, holds: [Hold], edit board: Board) {
  proved require @agrees_with(board) and board.has(label) and label.feature.pin is none
  proved require every hold in holds { @start.has(hold.was) }
  claim @agrees_with(board) and @loses_nothing(board, old self, old board)
  claim only_advances(old board, board)
  claim every id, _ in @originals { (old @originals).has(id) or id == label.feature.id }
  claim every id, now in board.labels { id == label.feature.id or (old board).has(now) }
  claim board.labels.get(label.feature.id) is some(now)
    and (if holds.is_empty() { (old board).is_settled(now) })
    and (now == label or has_cause(now, @start, old board))

  if gaps.advance(label, holds, edit board) { remember(label, edit @originals) }
}

// A label that's in an heir's way may not stay there, and then a lesser heir mustn't get the room
// first. So from then on, heirs take it to be where it would go if it chose now.
fn Repair.as_expected(self, hold: Hold, board: Board) -> Hold {
  proved require @agrees_with(board) and @turns.waiting.has(hold.was.feature.id)
  claim result.was == hold.was

  id = hold.was.feature.id
  if not @contested.has(id) { return hold }

  turn = @turns.waiting[id]
  chosen = @choice_for(turn, board)
  fallback = @fallback_for(turn, chosen, board) else return Hold { ..hold, staying: chosen }
  Hold { ..hold, staying: @choice_for(fallback, board) }
}

// A turn may free the old place of the label that had it, and of each that it pushed or whose hold
// it took. The heirs that were delayed by those may look again.
fn Repair.renew_offers(edit self, label: Label, board: Board) {
  proved require @agrees_with(board) and @knows_heirs() and board.has(label)
  claim @knows_heirs()

  if @heirs.is_empty() { return }

  if @heirs.has(label.feature.id) { @make_offer(label.feature, board) }
  if @original(label.feature.id, board) is some(was) and was != label { @offer_room_of(was, board) }
  placement = label.placement else return
  for hold in @holds_near(label.feature, board) {
    if hold.last_blocked(label.feature, placement, board.scales) is not none {
      @offer_room_of(hold.was, board)
    }
  }
}

fn Repair.offer_room_of(edit self, was: Label, board: Board) {
  proved require @agrees_with(board) and @knows_heirs() and @start.has(was)
  claim @knows_heirs()

  for label in board.delayed_by(was) {
    if @heirs.has(label.feature.id) { @make_offer(label.feature, board) }
  }
}
