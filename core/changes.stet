// Tells the renderer which labels to draw again.

import ./board { Board }
import ./features { Feature, Id, Placement }
import ./occupants { Label }
import ./originals { Originals, has_originals }

// A label that has to be drawn differently. A placement is none if the label is hidden at every
// level or its feature isn't on the sheet. The two are equal if it was only moved or resized.
pub data Change { id: Id, before: Placement?, after: Placement? }

// Two versions of a label are both hidden, or differ in nothing that's drawn.
pub spec fn look_alike(was: Label?, now: Label?) -> Bool {
  was?.placement == now?.placement
    and if was is some(a) and now is some(b) and a.placement is not none {
      b.feature == Feature {
        ..a.feature,
        importance: b.feature.importance,
        min_zoom: b.feature.min_zoom,
        pin: b.feature.pin,
        ruled_out: b.feature.ruled_out,
      }
    }
}

// The list has each label that looks different, once and in order of id, and nothing else.
pub spec fn are_changes_between(changes: [Change], was: Board, now: Board) -> Bool {
  (every id: Id {
    look_alike(was.labels.get(id), now.labels.get(id)) or any change in changes { change.id == id }
  })
    and (every change in changes {
      not look_alike(was.labels.get(change.id), now.labels.get(change.id))
        and change.before == was.labels.get(change.id)?.placement
        and change.after == now.labels.get(change.id)?.placement
    })
    and every at in 1..changes.size { changes[at - 1].id < changes[at].id }
}

pub fn list_changes(originals: Originals, was: ProofOnly<Board>, now: Board) -> List<Change> {
  proved require has_originals(originals, was, now)
  claim are_changes_between(result, was, now)
  claim every change in result { originals.has(change.id) }

  changed =
    originals.keys().filter(id => appearance(originals[id]) != appearance(now.labels.get(id)))
  prove every id: Id {
    changed.has(id) == not look_alike(was.labels.get(id), now.labels.get(id))
  }

  ids = changed.sorted()
  prove every at in 1..ids.size { ids[at - 1] < ids[at] }
  prove every id: Id {
    ids.has(id) == not look_alike(was.labels.get(id), now.labels.get(id))
  }

  ids.map(id => Change {
    id,
    before: originals[id]?.placement,
    after: now.labels.get(id)?.placement,
  })
}

// Returns all that decides how a label is drawn, or none if it never is.
fn appearance(label: Label?) -> (Placement, [Int; 5])? {
  Label { feature, placement } = try label
  (try placement, [feature.x, feature.y, feature.width, feature.height, feature.symbol_radius])
}
