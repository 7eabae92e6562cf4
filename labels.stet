// Places the names on a map, so that they never collide at any zoom level and an edit only moves
// those near it.

import ./core/board { Board }
import ./core/edits { Batch, Edit, Problem, check_zoom }
import ./core/explain { Visibility }
import ./core/features { Id, Placement, Zoom }
import ./core/geometry { Area, Extent, Rect, Resolution }
import ./core/repair { Change }
import ./core/scales { Scales }
import ./core/snapshots { Snapshot }

// A map's features and obstacles, and where its labels are.
pub type Sheet { board: Board }

// A label to draw. Its box is in map units, at the zoom level of the view.
pub data ShownLabel { id: Id, placement: Placement, box: Rect }

// Makes an empty sheet with a zoom level for each resolution, from the farthest to the closest.
export fn Sheet.new(resolutions: [Resolution]) -> Sheet fails Problem {
  Sheet { board: Board.new(Scales.of(resolutions) else fail :bad_resolutions) }
}

// Makes all of the edits or none of them, and returns the labels that changed, in order of id.
export fn Sheet.apply(edit self, edits: [Edit]) -> List<Change> fails Problem {
  batch = Batch.of(edits, @board)
  repair.apply(batch, edit @board)
}

// Returns where a feature's label is, or none if it's hidden at every level.
export fn Sheet.placement(self, id: Id) -> Placement? fails Problem {
  label = @board.labels.get(id) else fail :unknown_feature(id)
  label.placement
}

// Returns the labels that are shown at this level and whose text overlaps the area, in order of id.
export fn Sheet.view(self, area: Area, zoom: Zoom) -> List<ShownLabel> fails Problem {
  check_zoom(zoom, @board.scales)
  (window, resolution) = (Extent { area, margin: 0 }, @board.scales.at(zoom))

  var shown = List<ShownLabel>()
  for label in @board.shown_at(window, zoom) {
    placement = label.placement else panic("a label that's shown has a placement")
    box = label.feature.text_box(placement.position, resolution)
    if box.overlaps(window.at(resolution)) {
      shown.push(ShownLabel { id: label.feature.id, placement, box })
    }
  }

  shown.sort_by(label => label.id)
  shown
}

// Returns the features whose points are in the area or on its edge, and whose labels are hidden
// at this level, in order of id.
export fn Sheet.hidden(self, area: Area, zoom: Zoom) -> List<Id> fails Problem {
  check_zoom(zoom, @board.scales)
  @board.hidden_at(Extent { area, margin: 0 }, zoom)
    .filter(label => area.has(label.feature.x, label.feature.y))
    .map(label => label.feature.id)
    .sorted()
}

// Says whether a label is shown at this level, and if it isn't, what blocks it.
export fn Sheet.explain(self, id: Id, zoom: Zoom) -> Visibility fails Problem {
  check_zoom(zoom, @board.scales)
  label = @board.labels.get(id) else fail :unknown_feature(id)
  explain.visibility(@board, label, zoom)
}

// Returns all that the caller has to save, apart from the resolutions, to restore this sheet.
export fn Sheet.snapshot(self) -> Snapshot { Snapshot.of(@board) }

// Makes a sheet with each label just where the snapshot has it.
export fn Sheet.restore(resolutions: [Resolution], snapshot: Snapshot) -> Sheet fails Problem {
  Sheet { board: snapshot.restore(Scales.of(resolutions) else fail :bad_resolutions) }
}

// Says what a problem is, in English.
export fn describe(problem: Problem) -> Text { problem.text() }

// Returns only if each number in the edit is in its range, as any export does. A call that's
// stopped loses the sheet that it was editing, so try each edit here before you apply it.
export fn check_ranges(_edit: Edit) {}
