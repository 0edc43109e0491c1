// A courtyard on one evening: who looks out, what hangs in their way, and what the notes say.
import ./cast { Resident }
import ./line { Hauled, Strand }
import ./note { Note }
import ./routine { Phase, Routine, Swing }
import ./sight { Cloth, Cone, Point }

pub data Neighbor { who: Resident, routine: Routine, gaze: Cone, sweep: Swing = Swing {} }
pub data Sheet { cloth: Cloth, drift: Swing = Swing {} }

pub data Courtyard {
  neighbors: List<Neighbor>,
  sheets: List<Sheet>,
  upper_note: Note,
  lower_note: Note,
}

pub fn Neighbor.gaze_at(self, phase: Phase) -> Cone {
  offset = @sweep.offset(phase)
  Cone { ..@gaze, left: @gaze.left + offset, right: @gaze.right + offset }
}

pub fn Sheet.cloth_at(self, phase: Phase) -> Cloth {
  offset = @drift.offset(phase)
  Cloth { ..@cloth, left: @cloth.left + offset, right: @cloth.right + offset }
}

pub fn Courtyard.note(self, strand: Strand) -> read Note {
  match strand {
    :upper => @upper_note
    :lower => @lower_note
  }
}

pub fn Courtyard.can_see(self, neighbor: Neighbor, spot: Point, phase: Phase) -> Bool {
  spec is_clear = every sheet in @sheets {
    not sheet.cloth_at(phase).hides(neighbor.gaze.eye, spot)
  }

  claim result
    == (neighbor.routine.is_open(phase) and neighbor.gaze_at(phase).holds(spot) and is_clear)

  if not neighbor.routine.is_open(phase) { return false }
  gaze = neighbor.gaze_at(phase)
  gaze.holds(spot) and not @sheets.any(sheet => sheet.cloth_at(phase).hides(gaze.eye, spot))
}

// Whether anyone can see any word of either note.
pub fn Courtyard.exposes(self, hauled: Hauled, phase: Phase) -> Bool {
  claim result == any neighbor in @neighbors {
    any strand: Strand {
      any word in @note(strand).words { @can_see(neighbor, word.spot(strand, hauled), phase) }
    }
  }

  for neighbor in @neighbors {
    if not neighbor.routine.is_open(phase) { continue }
    for strand in Strand.all {
      for word in @note(strand).words {
        if @can_see(neighbor, word.spot(strand, hauled), phase) { return true }
      }
    }
  }

  false
}
