// Fills the rows with standard stalls.
import ./parking { Parking }
import ./row { Row, Space }

// Each stall goes at the first inch where it fits, which gets the most into a row. Where two rows
// want the same ground, the earlier one has it.
pub fn with_standard_stalls(take parking: Parking) -> Parking {
  for row in copy parking.site.rows {
    var stall = Space(row, :standard, row.first_station())
    while stall.end <= row.aisle.length() {
      next = if parking.add_stall(stall) { stall.end } else { past_obstruction(parking, stall) }
      stall = Space(row, :standard, next)
    }
  }

  parking
}

// For a stall that doesn't fit, finds the first station from which the rest of it is clear. Any
// stall that started sooner would meet the same obstruction.
fn past_obstruction(parking: Parking, stall: Space) -> Int {
  var blocked = stall.start, clear = stall.end
  while clear - blocked > 1 {
    middle = (blocked + clear) / 2
    if parking.has_room(stall.row, middle, stall.end) { clear = middle } else { blocked = middle }
  }

  clear
}
