// The spaces that are counted. Other modules propose them, and only this one can add them, so its
// claims hold however the proposals are found.
import ./row { Row, Space }
import ./shape { Shape, are_apart }
import ./site { Site, is_usable }
import ./standards { Kind }
import ./walkway { Walkway, is_clear_of, leads_to_door }

pub type Parking {
  pub readonly site: Site,
  pub readonly spaces: List<Space> = [],
  pub readonly walkways: List<Walkway> = [],
}
  claim every space in @spaces { @site.rows.has(space.row) }
  claim every space in @spaces { is_usable(space.row, space.start, space.end, @site) }
  claim every later, space in @spaces {
    every earlier in 0..later { are_apart(space.outline, @spaces[earlier].outline) }
  }
  // Every accessible stall has a side space with a path to the door, and nobody parks on either.
  claim every space in @spaces {
    if space.kind == :accessible {
      any path in @walkways { path.side_space.is_side_space_for(space) }
    }
  }
  claim every path in @walkways {
    @spaces.has(path.side_space) and path.side_space.kind == :side_space
  }
  claim every path in @walkways { leads_to_door(path, @site) }
  claim every path in @walkways {
    every space in @spaces {
      if space.kind != :side_space { is_clear_of(path, space.outline) }
    }
  }

pub fn Parking.new(take site: Site) -> Parking { Parking { site } }

pub fn Parking.count(self, kind: Kind) -> Size { @spaces.count(space => space.kind == kind) }
pub fn Parking.stall_count(self) -> Size { @spaces.count(space => space.is_stall()) }

pub fn Parking.stall_outlines(self) -> List<Shape> {
  @spaces.filter(space => space.is_stall()).map(stall => stall.outline)
}

fn Parking.is_vacant(self, shape: Shape) -> Bool {
  claim if result {
    every space in @spaces { are_apart(shape, space.outline) }
  }

  @spaces.all(space => shape.avoids(space.outline))
}

fn Parking.is_off_walkways(self, shape: Shape) -> Bool {
  claim if result {
    every path in @walkways { is_clear_of(path, shape) }
  }

  @walkways.all(path => shape.avoids_all(path.legs))
}

// Whether a stall could have this stretch of a row.
pub fn Parking.has_room(self, row: Row, start: Int, end: Int) -> Bool {
  outline = row.outline(start, end)
  @site.allows(row, start, end) and @is_off_walkways(outline) and @is_vacant(outline)
}

// Whether a side space could have its ground. Unlike a stall, it may be on a path.
pub fn Parking.has_room_beside(self, side_space: Space) -> Bool {
  @site.allows(side_space.row, side_space.start, side_space.end) and @is_vacant(side_space.outline)
}

// Returns false, and changes nothing, if the stall would break a rule. An accessible stall's side
// space has to be added first.
pub fn Parking.add_stall(edit self, stall: Space) -> Bool {
  claim @spaces == if result { old @spaces + [stall] } else { old @spaces }

  if not @has_room(stall.row, stall.start, stall.end) or not @site.rows.has(stall.row) {
    return false
  }

  if stall.kind == :accessible
      and not @walkways.any(path => path.side_space.is_side_space_for(stall)) {
    return false
  }

  @spaces.push(stall)
  true
}

// Adds a side space together with its path, unless either would break a rule.
pub fn Parking.add_walkway(edit self, path: Walkway) -> Bool {
  side_space = path.side_space
  is_allowed = side_space.kind == :side_space
    and @site.rows.has(side_space.row)
    and @has_room_beside(side_space)
    and path.is_passable(@site)
    and @spaces.all(space => not space.is_stall() or space.outline.avoids_all(path.legs))
  if not is_allowed { return false }

  @spaces.push(side_space)
  @walkways.push(path)
  true
}
