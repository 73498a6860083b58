// The search for the cheapest way from the kitchen to each table and back.
import graph
import ./drive { Part }
import ./plan { Ends, Place, Plan }

// `out` goes from the kitchen to a table, and `back` from there to the kitchen.
pub data Trip { out: List<Place>, back: List<Place>, length_cm: Int }

pub fn Trip.path(self) -> List<Place> { @out + @back[1..] }

// An aisle in one direction.
data Leg { ends: Ends, length_cm: u32 }

// Returns a trip for each of the plan's tables, or none if it has no way. `surcharge` gives what a
// part costs besides its length, in centimeters, or none if it can't be used.
pub fn cheapest(drawn: Plan, surcharge: fn(Part) -> u32?) -> List<Trip?> {
  // A turn depends on the aisle that the robot came by, so the nodes are legs and not places, and
  // the edges are turns. Two more nodes stand for setting off and for being home.
  var legs = List<Leg>(), leg_costs = List<u32>(), leaving = Map<Place, List<Int>>()
  for ends, length in drawn.lengths() {
    extra = surcharge(:aisle(ends.from, ends.to)) else continue
    leaving.get_or_insert(ends.from, []).push(legs.size)
    legs.push(Leg { ends, length_cm: u32(length) })
    leg_costs.push(u32(length) + extra)
  }

  (start, home) = (legs.size, legs.size + 1)
  var edges = List<(Int, Int)>(), costs = List<u32>()
  for at, leg in legs {
    if leg.ends.from == drawn.kitchen {
      edges.push((start, at))
      costs.push(leg_costs[at])
    }

    if leg.ends.to == drawn.kitchen {
      edges.push((at, home))
      costs.push(0)
    }

    for next in leaving.get(leg.ends.to) else continue {
      extra = surcharge(:turn(leg.ends.from, leg.ends.to, legs[next].ends.to)) else continue
      edges.push((at, next))
      costs.push(leg_costs[next] + extra)
    }
  }

  network = graph.Network.from_edges(legs.size + 2, edges) else panic("each edge joins two nodes")
  outward = network.shortest_paths([start], costs)
  homeward = network.reversed().shortest_paths([home], costs)
  drawn.tables.map(name => {
    // The way home from a leg begins with the turn at its end, so the turn at the table counts.
    arrivals = List.filled_by(legs.size, at => at).filter_map(at => {
      if legs[at].ends.to != name { return none }
      (try outward.cost(at) + try homeward.cost(at), at)
    })

    (_, arrival) = try arrivals.min()
    out = legs_to(outward, arrival)
    back = legs_to(homeward, arrival).reversed()[1..]
    Trip {
      out: [drawn.kitchen] + out.map(at => legs[at].ends.to),
      back: [name] + back.map(at => legs[at].ends.to),
      length_cm: (out + back).sum(at => Int(legs[at].length_cm)),
    }
  })
}

// The legs from a search's start to one that it reached, with that one last.
fn legs_to(paths: graph.ShortestPaths, leg: Size) -> List<u32> {
  found = paths.path(leg) else panic("a leg that has a cost has a path")
  found.nodes[1..]
}
