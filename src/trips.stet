// The searches for the cheapest way: from the kitchen to each table and back, and onward from
// wherever the robot is.
import graph
import ./drive { crosses, Part }
import ./plan { Ends, Place, Plan }

// `out` goes from the kitchen to a table, and `back` from there to the kitchen.
pub data Trip { out: List<Place>, back: List<Place>, length_cm: Int }

pub fn Trip.path(self) -> List<Place> { @out + @back[1..] }

// The path leads along the plan's aisles from the kitchen to this table and back. The limit keeps
// its cost within an Int, and is far more than a way needs to drive every aisle in each direction.
pub spec fn is_way(drawn: Plan, name: Place, path: [Place]) -> Bool {
  3 <= path.size <= 1_000_000
    and path[0] == drawn.kitchen
    and path[path.size - 1] == drawn.kitchen
    and (any stop in 1..path.size { path[stop] == name })
    and every i in 1..path.size { drawn.has_aisle(path[i - 1], path[i]) }
}

// Returns a trip for each of the plan's tables, or none if it has no way. `surcharge` gives what a
// part costs besides its length, in centimeters, or none if it can't be used.
pub fn cheapest(drawn: Plan, surcharge: fn(Part) -> u32?) -> List<Trip?> {
  claim result.size == drawn.tables.size

  // A table gets no trip only if each of its ways has a part that can't be used.
  claim every at, name in drawn.tables {
    every path: List<Place> {
      if result[at] is none and is_way(drawn, name, path) {
        any part: Part { crosses(path, part) and surcharge(part) is none }
      }
    }
  }

  roads = Roads.of(drawn, surcharge)
  outward = roads.search(roads.edges, roads.start())
  backward = roads.edges.map(((from, to)) => (to, from))
  homeward = roads.search(backward, roads.home())
  prove every path: List<Place> {
    if roads.can_follow(path) and path.size <= 1_000_000 {
      every step in 1..path.size {
        outward.cost(roads.node(path, step)) is not none
          and homeward.cost(roads.node(path, step)) is not none
      }
    }
  } by {
    reaches_outward(roads, outward, path)
    reaches_homeward(roads, backward, homeward, path)
  }

  drawn.tables.map(name => trip_to(name, drawn.kitchen, roads.legs, outward, homeward))
}

// An aisle in one direction.
data Leg { ends: Ends, length_cm: u32, cost: u32 }

// A turn depends on the aisle that the robot came by, so the nodes are legs and not places, and the
// edges are turns. Two more nodes stand for setting off and for being home.
data Roads { legs: List<Leg>, edges: List<(Int, Int)>, costs: List<u32> }

fn Roads.start(self) -> Size { @legs.size }
fn Roads.home(self) -> Size { @legs.size + 1 }
fn Roads.node_count(self) -> Size { @legs.size + 2 }

// `edges` is the roads' own, or the same with each one turned round.
fn Roads.network(self, edges: [(Int, Int)]) -> graph.Network {
  graph.Network.from_edges(@node_count(), edges) else panic("each edge joins two nodes")
}

// The node for the aisle that leads to `path[step]`, with the start and home at either end.
spec fn Roads.node(self, path: [Place], step: Int) -> Int {
  if step <= 0 { return @legs.size }
  if step >= path.size { return @legs.size + 1 }
  @legs.find_where(leg => leg.ends.from == path[step - 1] and leg.ends.to == path[step]) else -1
}

spec fn Roads.can_follow(self, path: [Place]) -> Bool {
  every step in 0..path.size {
    @node(path, step) >= 0 and @edges.has((@node(path, step), @node(path, step + 1)))
  }
}

fn Roads.of(drawn: Plan, surcharge: fn(Part) -> u32?) -> Roads {
  claim every path: List<Place>, name: Place {
    if is_way(drawn, name, path)
        and every part: Part { not crosses(path, part) or surcharge(part) is not none } {
      result.can_follow(path)
    }
  }

  var legs = List<Leg>(), leaving = Map<Place, List<Int>>()
  lengths = drawn.lengths()
  for ends, length in lengths {
    invariant every at, leg in legs { leaving.get(leg.ends.from) is some(list) and list.has(at) }
    invariant every other: Ends {
      if drawn.has_aisle(other.from, other.to)
          and not _rest.has(other)
          and surcharge(:aisle(other.from, other.to)) is not none {
        any leg in legs { leg.ends == other }
      }
    }

    extra = surcharge(:aisle(ends.from, ends.to)) else continue
    leaving.get_or_insert(ends.from, []).push(legs.size)
    legs.push(Leg { ends, length_cm: u32(length), cost: u32(length) + extra })
  }

  (start, home) = (legs.size, legs.size + 1)
  var edges = List<(Int, Int)>(), costs = List<u32>()
  for at, leg in legs {
    invariant every i in 0..at {
      (legs[i].ends.from != drawn.kitchen or edges.has((start, i)))
        and (legs[i].ends.to != drawn.kitchen or edges.has((i, home)))
        and every j in 0..legs.size {
          if legs[j].ends.from == legs[i].ends.to
              and surcharge(:turn(legs[i].ends.from, legs[i].ends.to, legs[j].ends.to))
                is not none {
            edges.has((i, j))
          }
        }
    }

    if leg.ends.from == drawn.kitchen {
      edges.push((start, at))
      costs.push(leg.cost)
    }

    if leg.ends.to == drawn.kitchen {
      edges.push((at, home))
      costs.push(0)
    }

    spec earlier = edges
    onward = leaving.get(leg.ends.to) else continue
    for done, next in onward {
      invariant every edge in earlier { edges.has(edge) }
      invariant every j in onward[..done] {
        if 0 <= j < legs.size
            and surcharge(:turn(leg.ends.from, leg.ends.to, legs[j].ends.to)) is not none {
          edges.has((at, j))
        }
      }

      extra = surcharge(:turn(leg.ends.from, leg.ends.to, legs[next].ends.to)) else continue
      edges.push((at, next))
      costs.push(legs[next].cost + extra)
    }
  }

  Roads { legs, edges, costs }
}

// Whether the search got to the node at no more than the cost of this many edges.
spec fn is_within(paths: graph.ShortestPaths, node: Int, edge_count: Int) -> Bool {
  0 <= node < 1 << 56 and paths.cost(node) is some(cost) and cost <= edge_count * (1 << 32)
}

// The search goes on along every edge.
spec fn spreads(paths: graph.ShortestPaths, edges: [(Int, Int)]) -> Bool {
  every edge in edges {
    every edge_count in 0..=1_000_000 {
      if is_within(paths, edge.0, edge_count) { is_within(paths, edge.1, edge_count + 1) }
    }
  }
}

fn Roads.search(self, edges: [(Int, Int)], from: Size) -> graph.ShortestPaths {
  claim is_within(result, from, 0) and spreads(result, edges)

  // allow(slow-guard): the list that it checks has one node.
  @network(edges).shortest_paths([from], @costs)
}

proof fn reaches_outward(roads: Roads, outward: graph.ShortestPaths, path: [Place]) {
  require roads.can_follow(path), path.size <= 1_000_000
  require is_within(outward, roads.legs.size, 0), spreads(outward, roads.edges)
  claim every step in 0..path.size { is_within(outward, roads.node(path, step), step) }
}

proof fn reaches_homeward(
  roads: Roads,
  backward: [(Int, Int)],
  homeward: graph.ShortestPaths,
  path: [Place],
) {
  require roads.can_follow(path), path.size <= 1_000_000
  require every edge in roads.edges { backward.has((edge.1, edge.0)) }
  require is_within(homeward, roads.legs.size + 1, 0), spreads(homeward, backward)
  claim every left in 0..path.size {
    is_within(homeward, roads.node(path, path.size - left), left)
  }
}

fn trip_to(
  name: Place,
  kitchen: Place,
  legs: [Leg],
  outward: graph.ShortestPaths,
  homeward: graph.ShortestPaths,
) -> Trip? {
  claim every at, leg in legs {
    if leg.ends.to == name and outward.cost(at) is not none and homeward.cost(at) is not none {
      result is not none
    }
  }

  // The way home from a leg begins with the turn at its end, so the turn at the table counts.
  arrivals = List.filled_by(legs.size, at => at).filter_map(at => {
    if legs[at].ends.to != name { return none }
    cost_out = try outward.cost(at)
    (cost_out + try homeward.cost(at), cost_out, at)
  })

  // If the trip passes the table twice, it's served the first time.
  (_, _, arrival) = try arrivals.min()
  out = legs_to(outward, arrival)
  back = legs_to(homeward, arrival).reversed()[1..]
  Trip {
    out: [kitchen] + out.map(at => legs[at].ends.to),
    back: [name] + back.map(at => legs[at].ends.to),
    length_cm: (out + back).sum(at => Int(legs[at].length_cm)),
  }
}

// The legs from a search's start to one that it reached, with that one last.
fn legs_to(paths: graph.ShortestPaths, leg: Size) -> List<u32> {
  found = paths.path(leg) else panic("a leg that has a cost has a path")
  found.nodes[1..]
}

// Finds ways onward from any place. `nodes` has each leg's position in `roads.legs`.
pub type Navigator { roads: Roads, network: graph.Network, nodes: Map<Ends, Size> }

// `surcharge` is as for `cheapest`.
pub fn Navigator.new(drawn: Plan, surcharge: fn(Part) -> u32?) -> Navigator {
  roads = Roads.of(drawn, surcharge)
  network = roads.network(roads.edges)
  var nodes = Map<Ends, Size>()
  for at, leg in roads.legs { nodes[leg.ends] = at }
  Navigator { roads, network, nodes }
}

// Continues the path to the cheapest of the goals and along it, or returns none if none can be
// reached. A goal has at least one aisle, and costs the way through the first plus its `handicap`.
pub fn Navigator.extended(
  self,
  path: [Place],
  goals: [List<Place>],
  handicap: fn([Place]) -> Int,
) -> List<Place>? {
  onward = @search_from(path)
  reachable = List.filled_by(goals.size, at => at).filter_map(at => {
    entry = try @nodes.get(Ends { from: goals[at][0], to: goals[at][1] })
    (handicap(goals[at]) + try onward.cost(entry), at, entry)
  })

  (_, chosen, entry) = try reachable.min()
  found = onward.path(entry) else panic("a leg that has a cost has a path")
  before_search = path[..max(path.size - 2, 0)]
  before_search + found.nodes.map(at => @roads.legs[at].ends.from) + goals[chosen][1..]
}

// The search begins with the path's last aisle, so the turn at its end counts. A robot that hasn't
// set off may leave by any aisle.
fn Navigator.search_from(self, path: [Place]) -> graph.ShortestPaths {
  var frontier = graph.Search(@roads.node_count()), starts = List<graph.Step>()
  for at, leg in @roads.legs {
    // This spares `start` a check of the whole list.
    invariant every step in starts { step.to < @roads.legs.size }

    is_start = match path.last_items(2) {
      [from, to] => leg.ends.from == from and leg.ends.to == to
      else => leg.ends.from == path[0]
    }

    if is_start { starts.push(graph.Step { to: at, cost: leg.cost }) }
  }

  frontier.start(starts)
  while frontier.next() is not none { frontier.relax_out_edges(@network, @roads.costs, _ => 0) }
  frontier.paths
}
