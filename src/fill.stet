// Finds the room in the rows, and fills it with standard or compact stalls.
import ./parking { Parking }
import ./row { Row, Space }
import ./standards { Kind }

// Each stall goes at the first inch where it fits, which gets the most into a row. Where two rows
// want the same ground, the earlier one has it.
pub fn with_rows_filled(take parking: Parking) -> Parking {
  claim result.site == old parking.site

  for row in parking.site.main_rows() {
    var stall = Space(row, row.kind, row.first_station())
    while stall.end <= row.aisle.length() {
      next = if parking.add_stall(stall) { stall.end } else { past_obstruction(parking, stall) }
      stall = Space(row, row.kind, next)
    }
  }

  parking
}

// Part of a row, from one station to another.
pub data Stretch { row: Row, start: Int, end: Int }

// The unbroken stretches that have room for a stall or more, each as long as it can be. The stall
// is of the `wanted` kind, or else of each row's own.
pub fn free_stretches(parking: Parking, wanted: Kind? = none) -> List<Stretch> {
  var stretches = List<Stretch>()
  for row in parking.site.rows {
    kind = wanted else row.kind
    if not row.takes(kind) { continue }
    var stall = Space(row, kind, row.first_station())
    while stall.end <= row.aisle.length() {
      fits = parking.has_room(row, stall.start, stall.end)
      next = if fits { end_of_room(parking, stall) } else { past_obstruction(parking, stall) }
      if fits {
        stretches.push(Stretch { row, start: stall.start, end: next })
      }

      stall = Space(row, kind, next)
    }
  }

  stretches
}

// For a stall that fits, finds the last station that it could be widened to.
fn end_of_room(parking: Parking, stall: Space) -> Int {
  var clear = stall.end, blocked = stall.row.aisle.length() + 1
  while blocked - clear > 1 {
    middle = (blocked + clear) / 2
    if parking.has_room(stall.row, stall.start, middle) { clear = middle } else { blocked = middle }
  }

  clear
}

// For a stall that doesn't fit, finds the first station from which the rest of it is clear. Any
// stall that started sooner would meet the same obstruction.
fn past_obstruction(parking: Parking, stall: Space) -> Int {
  var blocked = stall.start, clear = stall.end
  while clear - blocked > 1 {
    middle = (blocked + clear) / 2
    if parking.has_room(stall.row, middle, stall.end) { clear = middle } else { blocked = middle }
  }

  clear
}
