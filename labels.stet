// Places the names on a map, so that they never collide at any zoom level and an edit only moves
// those near it.

// A panic in an edit would cost the caller its sheet.
must only panic explicitly

import ./core/board { Board }
import ./core/changes { Change, are_changes_between, list_changes, look_alike }
import ./core/editing
import ./core/edits { Batch, Edit, are_acceptable, feature_after, obstacle_after }
import ./core/explain { Visibility }
import ./core/features { Feature, Footprint, Id, Placement, Side, Zoom, stays_in_reach }
import ./core/geometry { Area, Extent, Rect, Resolution }
import ./core/locality { is_within_steps }
import ./core/occupants { Label }
import ./core/problems { Problem, check_zoom }
import ./core/receipts { Outcome, Receipt, Versions }
import ./core/scales { Scales }
import ./core/snapshots { Snapshot }
import ./core/undo

// A map's features and obstacles, and where its labels are.
pub type Sheet { board: Board }
  // **No needless hiding.**
  claim @board.has_no_gaps()

// A label to draw. Its box is that of its text, in map units at the zoom level of the view.
pub data ShownLabel { id: Id, placement: Placement, box: Rect }

// Makes an empty sheet with a zoom level for each resolution, from the farthest to the closest.
export fn Sheet.new(resolutions: [Resolution]) -> Sheet fails Problem {
  claim if succeeds { result.board.scales.resolutions == resolutions }

  Sheet { board: Board.new(Scales.of(resolutions) else fail :bad_resolutions) }
}

// Makes all of the edits or none of them, and returns the labels that changed, in order of id.
export fn Sheet.apply(edit self, edits: [Edit]) -> List<Change> fails Problem {
  // **Hands win.** A label that's fixed by hand stays as it is, unless it's edited itself.
  claim every id, label in old @board.labels {
    label.feature.pin is none or @board.has(label) or any one in edits { one.alters(id) }
  }

  // **Pins stay,** however a label is edited, until it's unpinned, given another pin or removed.
  claim every id, label in old @board.labels {
    if label.feature.pin is some(pin) and not any one in edits { one.ends_pin(id, pin) } {
      @board.labels.get(id)?.feature.pin == pin and @placement(id) == pin
    }
  }

  // The sheet has just what the edits say, and a pin that was accepted is where its label is.
  claim identical(@board.scales, old @board.scales)
  claim if succeeds {
    every id: Id {
      @board.labels.get(id)?.feature == feature_after(edits, id, old @board)
        and @board.obstacles.get(id) == obstacle_after(edits, id, old @board)
    }
  }

  claim if succeeds {
    every id: Id {
      if feature_after(edits, id, old @board)?.pin is some(pin) { @placement(id) == pin }
    }
  }

  // **Local repair.** It reports exactly the labels that changed, and each is near an edit.
  claim if succeeds { are_changes_between(result, old @board, @board) }
  claim if succeeds {
    every change in result { is_within_steps(3, change.id, edits, old @board, @board) }
  }

  // **Quiet sides.** Ruling out sides that names aren't on changes nothing that's drawn, and nor
  // does any change to the sides of pinned names.
  claim if succeeds and only_rule_out_unused_sides(edits, old @board) { result.is_empty() }

  // **All or nothing.** Edits are refused only if one names what isn't there, one leaves a feature
  // with no side, or two pins collide.
  claim succeeds == are_acceptable(edits, old @board)
  claim if fails { identical(self, old self) }

  batch = Batch.of(edits, @board)
  spec start = @board
  spec is_quiet = only_rule_out_unused_sides(edits, start)
  prove if is_quiet { editing.is_quiet(batch, start) } by {
    unused_sides_are_quiet(batch, edits, start)
  }

  originals = editing.apply(batch, proof_only(edits), edit @board)
  prove if is_quiet {
    every id: Id { look_alike(start.labels.get(id), @board.labels.get(id)) }
  }

  list_changes(originals, proof_only(start), @board)
}

proof fn unused_sides_are_quiet(batch: Batch, edits: [Edit], board: Board) {
  require only_rule_out_unused_sides(edits, board), batch.records(edits, board)
  require batch.is_well_formed(board.scales), batch.has_nothing_extra(edits, board)

  claim editing.is_quiet(batch, board)

  prove every id, edited in batch.features { loses_only_unused_sides(board.labels.get(id), edited) }
}

spec fn only_rule_out_unused_sides(edits: [Edit], board: Board) -> Bool {
  (every one in edits { one is not :reconsider(_) })
    and (every id: Id { obstacle_after(edits, id, board) == board.obstacles.get(id) })
    and every id: Id {
      loses_only_unused_sides(board.labels.get(id), feature_after(edits, id, board))
    }
}

spec fn loses_only_unused_sides(label: Label?, edited: Feature?) -> Bool {
  Label { feature: was, placement } = label else return edited is none
  now = edited else return false
  now == Feature { ..was, ruled_out: now.ruled_out }
    and (was.pin is not none or every side: Side {
      if now.rules_out(side) { placement?.position != :side(side) } else { not was.rules_out(side) }
    })
}

// Does just what `apply` does, and also returns a receipt for the edits.
export fn Sheet.apply_with_receipt(edit self, edits: [Edit]) -> Outcome fails Problem {
  claim succeeds == are_acceptable(edits, old @board)
  claim if fails { identical(self, old self) }
  claim if applied(old self, edits) returns plain { identical(self, plain) }
  claim if succeeds { are_changes_between(result.changes, old @board, @board) }

  // **Receipts.** It has all that ended up different, as it was before and after, and nothing else.
  claim if succeeds { result.receipt.is_between(old @board, @board) }

  batch = Batch.of(edits, @board)
  spec start = @board
  var originals = Versions {}
  for id, _ in batch.obstacles { originals.obstacles[id] = @board.obstacles.get(id) }
  originals.labels = editing.apply(batch, proof_only(edits), edit @board)
  Outcome.of(originals, proof_only(start), @board)
}

spec fn applied(sheet: Sheet, edits: [Edit]) -> Sheet fails Problem {
  var edited = copy sheet
  _ = edited.apply(edits)
  edited
}

// Returns all that's in a receipt to what it was, and lets labels that have nothing left to keep
// them hidden appear earlier. Taking back the receipt that this returns is a redo.
export fn Sheet.take_back(edit self, receipt: Receipt) -> Outcome fails Problem {
  claim identical(@board.scales, old @board.scales)

  // **Exact undo.** If the sheet is as a receipt's call left it, it goes back to just what it was.
  claim every earlier: Sheet {
    if receipt.is_between(earlier.board, old @board)
        and identical(earlier.board.scales, @board.scales) {
      succeeds and @board.is_same_as(earlier.board)
    }
  }

  // The new receipt is as exact as a batch's, so that goes for a redo too.
  claim if succeeds {
    are_changes_between(result.changes, old @board, @board)
      and result.receipt.is_between(old @board, @board)
  }

  // All that's in the receipt goes back, and then labels only appear earlier.
  claim if succeeds { undo.has_gone_back(receipt, old @board, @board) }

  // **Later work is kept.**
  claim every id: Id {
    if not undo.has_feature(receipt, id) {
      @board.labels.get(id)?.feature == (old @board.labels).get(id)?.feature
        and if (old @board.labels).get(id)?.placement is some(was) {
          @board.labels.get(id)?.placement is some(now)
            and now.position == was.position
            and now.first_zoom <= was.first_zoom
        }
    }
  }

  claim every id: Id {
    undo.has_obstacle(receipt, id) or @board.obstacles.get(id) == (old @board.obstacles).get(id)
  }

  // **Any receipt is safe.** It's refused just if it's damaged, out of date or has no room.
  claim succeeds == undo.is_acceptable(receipt, old @board)
  claim if fails { @board.is_same_as(old @board) }

  undo.take_back(receipt, edit @board)
}

// Returns where a feature's label is, or none if it's hidden at every level.
export fn Sheet.placement(self, id: Id) -> Placement? fails Problem {
  label = @board.labels.get(id) else fail :unknown_feature(id)
  label.placement
}

// Returns the labels that are shown at this level and whose text or symbol overlaps the area, in
// order of id. A feature whose symbol radius is 0 goes by its text alone.
export fn Sheet.view(self, area: Area, zoom: Zoom) -> List<ShownLabel> fails Problem {
  claim fails == (zoom >= @board.scales.count())

  // **No overlap.**
  claim if succeeds {
    every one in result {
      every other in result { one.id == other.id or are_apart(one.box, other.box) }
    }
  }

  // **Steady views.** The area only picks from among the labels that are shown at this level.
  claim if succeeds {
    every shown: ShownLabel {
      result.has(shown) == (@shows(shown, zoom) and @draws_in(area, shown, zoom))
    }
  }

  // Each is listed once, in order of id.
  claim if succeeds {
    every at in 1..result.size { result[at - 1].id < result[at].id }
  }

  check_zoom(zoom, @board.scales)
  (window, resolution) = (Extent { area }, @board.scales.at(zoom))
  visible = @board.shown_at(window, zoom)
    .filter_map(label => drawn_in(window.at(resolution), label, zoom, resolution))
  prove every shown in visible { @shows(shown, zoom) and @draws_in(area, shown, zoom) }
  prove every shown: ShownLabel {
    if @shows(shown, zoom) and @draws_in(area, shown, zoom) { visible.has(shown) }
  } by {
    // All that a label draws is within its reach, which is what the index goes by.
    stays_in_reach(@board.labels[shown.id].feature, shown.placement.position, resolution)
  }

  prove every one in visible {
    every other in visible { one.id == other.id or are_apart(one.box, other.box) }
  } by {
    shown_labels_are_apart(self, one, other, zoom)
  }

  prove visible.all_distinct(shown => shown.id)
  visible.sorted_by(shown => shown.id)
}

// Returns none if nothing of the label is drawn in the window.
fn drawn_in(window: Rect, label: Label, zoom: Zoom, resolution: Resolution) -> ShownLabel? {
  Footprint { text, symbol } = label.feature.footprint(try label.position_at(zoom), resolution)
  has_symbol = label.feature.symbol_radius > 0
  if not (text.overlaps(window) or (has_symbol and symbol.overlaps(window))) { return none }

  ShownLabel { id: label.feature.id, placement: try label.placement, box: text }
}

spec fn Sheet.shows(self, shown: ShownLabel, zoom: Zoom) -> Bool {
  @board.labels.get(shown.id) is some(label)
    and label.placement == shown.placement
    and shown.placement.first_zoom <= zoom < @board.scales.count()
    and shown.box == label.feature.text_box(shown.placement.position, @board.scales.at(zoom))
}

// Some of the label's text, or of its symbol if it has one, is in the area.
spec fn Sheet.draws_in(self, area: Area, shown: ShownLabel, zoom: Zoom) -> Bool {
  Feature { x, y, symbol_radius, .. } = @board.labels[shown.id].feature
  radius = symbol_radius * @board.scales.resolutions[zoom]
  is_in_view(shown.box, area)
    or (radius > 0
      and area.west - radius < x < area.east + radius
      and area.south - radius < y < area.north + radius)
}

spec fn are_apart(a: Rect, b: Rect) -> Bool {
  a.east <= b.west or b.east <= a.west or a.north <= b.south or b.north <= a.south
}

spec fn is_in_view(box: Rect, area: Area) -> Bool {
  not are_apart(box, Rect {
    west: area.west,
    south: area.south,
    east: area.east,
    north: area.north,
  })
}

spec fn keeps_off(box: Rect, area: Area, margin: Int) -> Bool {
  box.east + margin <= area.west
    or area.east + margin <= box.west
    or box.north + margin <= area.south
    or area.north + margin <= box.south
}

// **No overlap.** That holds across the sheet, and so between views too.
pub proof fn shown_labels_are_apart(sheet: Sheet, one: ShownLabel, other: ShownLabel, zoom: Zoom) {
  require sheet.shows(one, zoom), sheet.shows(other, zoom)

  claim one.id == other.id or are_apart(one.box, other.box)
}

// **Clear obstacles.**
pub proof fn automatic_labels_keep_off_obstacles(sheet: Sheet, shown: ShownLabel, zoom: Zoom) {
  require sheet.shows(shown, zoom), sheet.board.labels[shown.id].feature.pin is none

  claim every _, obstacle in sheet.board.obstacles {
    if obstacle.first_zoom <= zoom <= obstacle.last_zoom {
      keeps_off(shown.box, obstacle.area, obstacle.margin * sheet.board.scales.resolutions[zoom])
    }
  }
}

// **Ruled-out sides.** This holds of every sheet, whichever call made it or last changed it.
pub proof fn automatic_labels_keep_off_ruled_out_sides(
  sheet: Sheet,
  shown: ShownLabel,
  zoom: Zoom,
) {
  require sheet.shows(shown, zoom), sheet.board.labels[shown.id].feature.pin is none

  claim shown.placement.position is :side(side)
    and not sheet.board.labels[shown.id].feature.rules_out(side)
}

// **Steady views.** A label that's shown is still shown at each closer level, on the same side.
pub proof fn zooming_in_keeps_labels(sheet: Sheet, shown: ShownLabel, zoom: Zoom, closer: Zoom) {
  require sheet.shows(shown, zoom), zoom <= closer < sheet.board.scales.count()

  claim any box: Rect { sheet.shows(ShownLabel { ..shown, box }, closer) }
}

// **Steady views.** Two views of one level agree on each label that they share.
pub proof fn panning_moves_nothing(sheet: Sheet, here: Area, there: Area, zoom: Zoom) {
  claim if sheet.view(here, zoom) returns first and sheet.view(there, zoom) returns second {
    every one in first {
      every other in second { one.id != other.id or one == other }
    }
  }
}

// **Whole tiles.** If an area is cut in two, either way, its parts have just the labels that it
// has.
pub proof fn tiles_add_up(sheet: Sheet, whole: Area, one: Area, other: Area, zoom: Zoom) {
  require is_cut_into(whole, one, other)

  claim if sheet.view(whole, zoom) returns all
      and sheet.view(one, zoom) returns first
      and sheet.view(other, zoom) returns second {
    every shown: ShownLabel { all.has(shown) == (first.has(shown) or second.has(shown)) }
  }
}

spec fn is_cut_into(whole: Area, one: Area, other: Area) -> Bool {
  (one.west, one.south, other.east, other.north)
      == (whole.west, whole.south, whole.east, whole.north)
    and ((one.east, one.north, other.south) == (other.west, whole.north, whole.south)
      or (one.north, one.east, other.west) == (other.south, whole.east, whole.west))
}

// Returns the features whose points are in the area or on its edge, and whose labels are hidden
// at this level, in order of id.
export fn Sheet.hidden(self, area: Area, zoom: Zoom) -> List<Id> fails Problem {
  claim fails == (zoom >= @board.scales.count())
  claim if succeeds {
    every id: Id {
      result.has(id)
        == (@board.labels.get(id) is some(label)
          and zoom < (label.placement?.first_zoom else @board.scales.count())
          and area.west <= label.feature.x <= area.east
          and area.south <= label.feature.y <= area.north)
    }
  }

  check_zoom(zoom, @board.scales)
  @board.hidden_at(Extent { area }, zoom)
    .filter(label => area.has(label.feature.x, label.feature.y))
    .map(label => label.feature.id)
    .sorted()
}

// Says whether a label is shown at this level, and if it isn't, what blocks it.
export fn Sheet.explain(self, id: Id, zoom: Zoom) -> Visibility fails Problem {
  claim succeeds == (@board.labels.has(id) and zoom < @board.scales.count())

  // **No needless hiding.** A label that's wanted and hidden has a blocker, and each one is named.
  claim if succeeds { result.is_true_of(@board.labels[id], zoom, @board) }

  check_zoom(zoom, @board.scales)
  label = @board.labels.get(id) else fail :unknown_feature(id)
  explain.visibility(@board, label, zoom)
}

// Returns all that the caller has to save, apart from the resolutions, to restore this sheet.
export fn Sheet.snapshot(self) -> Snapshot {
  claim result.describes(@board)

  Snapshot.of(@board)
}

// Makes a sheet with each label just where the snapshot has it.
export fn Sheet.restore(resolutions: [Resolution], snapshot: Snapshot) -> Sheet fails Problem {
  claim if succeeds {
    snapshot.describes(result.board) and result.board.scales.resolutions == resolutions
  }

  // **A saved sheet opens,** with the same labels and obstacles.
  claim every saved: Sheet {
    if snapshot.describes(saved.board) and saved.board.scales.resolutions == resolutions {
      succeeds and every id: Id {
        result.board.labels.get(id) == saved.board.labels.get(id)
          and result.board.obstacles.get(id) == saved.board.obstacles.get(id)
      }
    }
  }

  Sheet { board: snapshot.restore(Scales.of(resolutions) else fail :bad_resolutions) }
}

// Says what a problem is, in English.
export fn describe(problem: Problem) -> Text { problem.text() }

// Returns only if each number in the edit is in its range, as any export does. A call that's
// stopped loses the sheet that it was editing, so try each edit here before you apply it.
export fn check_ranges(_edit: Edit) {}

// Does the same for a receipt, before you take it back.
export fn check_receipt_ranges(_receipt: Receipt) {}
