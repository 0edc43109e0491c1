import ../rules/evening { Evening }
import ./outlines { expect_view }

test "the light falls just where the rules say that a neighbor can see" {
  courtyard = Evening(each(1..=20)).checked.courtyard
  for neighbor in courtyard.neighbors {
    phase = neighbor.routine.opens_at + 40
    lit = outline(neighbor.gaze_at(phase), courtyard.sheets.map(sheet => sheet.cloth_at(phase)))
    expect_view(lit, courtyard, neighbor, phase)
  }
}
