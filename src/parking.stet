// The spaces that are counted. Other modules propose them, and only this one can add them, so its
// claims hold however the proposals are found.
import ./row { Row, Space }
import ./shape { Shape, are_apart }
import ./site { Site, is_usable }
import ./standards { Kind }

pub type Parking { pub readonly site: Site, pub readonly spaces: List<Space> = [] }
  claim every space in @spaces { is_usable(space.row, space.start, space.end, @site) }
  claim every later, space in @spaces {
    every earlier in 0..later { are_apart(space.outline, @spaces[earlier].outline) }
  }

pub fn Parking.new(take site: Site) -> Parking { Parking { site } }

pub fn Parking.count(self, kind: Kind) -> Size { @spaces.count(space => space.kind == kind) }
pub fn Parking.stall_count(self) -> Size { @spaces.count(space => space.is_stall()) }

fn Parking.is_vacant(self, shape: Shape) -> Bool {
  claim if result {
    every space in @spaces { are_apart(shape, space.outline) }
  }

  @spaces.all(space => shape.avoids(space.outline))
}

// Whether a stall could have this stretch of a row.
pub fn Parking.has_room(self, row: Row, start: Int, end: Int) -> Bool {
  @site.allows(row, start, end) and @is_vacant(row.outline(start, end))
}

// Returns false, and changes nothing, if the stall would break a rule.
pub fn Parking.add_stall(edit self, stall: Space) -> Bool {
  claim @spaces == if result { old @spaces + [stall] } else { old @spaces }

  if not @has_room(stall.row, stall.start, stall.end) { return false }
  @spaces.push(stall)
  true
}
