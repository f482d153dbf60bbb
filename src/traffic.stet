// Where a car can drive to from an entrance, and then get out again.
import graph { Graph }
import ./drawing { Aisle }
import ./geometry { Axis, Point }
import ./row { Space }
import ./shape { Shape }
import ./site { Site, throat }
import ./standards { foot }

// A car drives down the middle of an aisle, and needs this much on each side of the center line.
const half_lane = 4 * foot

// Each foot of each aisle is a node of a graph. `first_nodes` has the first one of each aisle.
pub type Traffic { first_nodes: List<Int>, is_served: List<Bool> }

data Node { aisle_index: Size, station: Int, center: Point, lane: Shape, is_open: Bool }

pub fn Traffic.new(aisles: [Aisle], site: Site) -> Traffic {
  var nodes = List<Node>(), first_nodes = List<Int>()
  for aisle_index, aisle in aisles {
    first_nodes.push(nodes.size)
    axis = aisle.axis()
    for feet in 0..=aisle.length().ceil_div(foot) {
      station = min(feet * foot, aisle.length())
      lane = Shape.strip(axis, station - foot / 2, station + foot / 2, half_lane)
      is_open = site.has_pavement_under(lane)
      nodes.push(Node { aisle_index, station, center: axis.at(station, 0), lane, is_open })
    }
  }

  moves = (moves_along(aisles, nodes) + turns(aisles, nodes, first_nodes, site)).filter(
    ((from, to)) => nodes[from].is_open and nodes[to].is_open
  )
  roads = Graph.from_edges(nodes.size, moves) else panic("every move is between two nodes")
  var gates = List<Int>()
  for at, node in nodes {
    if is_at_entrance(node, aisles[node.aisle_index], site) { gates.push(at) }
  }

  (has_way_in, has_way_out) = (roads.reached(gates), roads.reversed().reached(gates))
  Traffic {
    first_nodes,
    is_served: List.filled_by(nodes.size, at => has_way_in[at] and has_way_out[at]),
  }
}

pub fn Traffic.serves(self, stall: Space) -> Bool {
  @is_served[@first_nodes[stall.row.aisle_index] + (stall.start + stall.end) / 2 / foot]
}

fn moves_along(aisles: [Aisle], nodes: [Node]) -> List<(Int, Int)> {
  var moves = List<(Int, Int)>()
  for at, node in nodes {
    if node.station == 0 { continue }
    moves.push((at - 1, at))
    if not aisles[node.aisle_index].is_one_way() { moves.push((at, at - 1)) }
  }

  moves
}

// Two aisles meet wherever the lane of one reaches the pavement of the other.
fn turns(aisles: [Aisle], nodes: [Node], first_nodes: [Int], site: Site) -> List<(Int, Int)> {
  var moves = List<(Int, Int)>()
  for index, aisle in aisles {
    pavement = aisle.shape()
    for at, node in nodes {
      if node.aisle_index == index or node.lane.avoids(pavement) { continue }
      station = aisle.axis().measure(node.center).0.to_int_clamped(0, aisle.length())
      nearest = first_nodes[index] + station / foot
      if is_unobstructed(node.center, nodes[nearest].center, site) {
        moves.extend([(at, nearest), (nearest, at)])
      }
    }
  }

  moves
}

fn is_at_entrance(node: Node, aisle: Aisle, site: Site) -> Bool {
  slice = Shape.strip(
    aisle.axis(),
    node.station - foot / 2,
    node.station + foot / 2,
    aisle.width() / 2 + 1,
  )
  node.is_open
    and site.entrances.any(
      inward => not slice.avoids(throat(inward))
        and is_unobstructed(inward.origin, node.center, site)
    )
}

fn is_unobstructed(from: Point, to: Point, site: Site) -> Bool {
  length = geometry.nearest_int(from.inches_to(to))
  Shape.strip(Axis.between(from, to), 0, length, half_lane).avoids_all(site.obstacles)
}
