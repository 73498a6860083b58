// Which tables are approved. The search in trips.stet proposes a way, and `approve` decides.
import json { Json }
import ./drive { crosses, Load, Part, parts_of }
import ./floor { Floor }
import ./plan { Place }
import ./trips { is_way, Trip }

pub data Route is Json {
  table: Place,
  load: Load,
  out: List<Place>,
  back: List<Place>,
  length_cm: Int,
}

// The route leads from the kitchen to its table and back, and every aisle and turn on it has passed
// for its load in that direction, including the turn at the table.
pub spec fn is_proven(current: Floor, route: Route) -> Bool {
  (out, back) = (route.out, route.back)
  out.size >= 2
    and back.size >= 2
    and out[0] == current.plan.kitchen
    and out[out.size - 1] == route.table
    and back[0] == route.table
    and back[back.size - 1] == current.plan.kitchen
    and current.results.has_passed(route.load, :turn(out[out.size - 2], route.table, back[1]))
    and every part: Part {
      if crosses(out, part) or crosses(back, part) { current.results.has_passed(route.load, part) }
    }
}

// Some way to the table and back has passed for the load, in every aisle and turn.
pub spec fn has_proven_way(current: Floor, name: Place, load: Load) -> Bool {
  any path: List<Place> {
    is_way(current.plan, name, path) and every part: Part {
      if crosses(path, part) { current.results.has_passed(load, part) }
    }
  }
}

// Every way to the table and back has an aisle or a turn that was blamed for a failure, with this
// load or an empty tray.
pub spec fn has_no_way(current: Floor, name: Place, load: Load) -> Bool {
  every path: List<Place> {
    if is_way(current.plan, name, path) {
      any part: Part {
        crosses(path, part)
          and (current.results.standing(load, part) is :failed(..)
            or current.results.standing(:empty, part) is :failed(..))
      }
    }
  }
}

fn approve(current: Floor, name: Place, load: Load, trip: Trip) -> Route? {
  claim if result is some(route) {
    route.table == name and route.load == load and is_proven(current, route)
  }

  Trip { out, back, length_cm } = trip
  if out.size < 2 or out[0] != current.plan.kitchen or out[out.size - 1] != name { return none }
  if back.size < 2 or back[0] != name or back[back.size - 1] != current.plan.kitchen { return none }

  turn: Part = :turn(out[out.size - 2], name, back[1])
  has_passed = current.results.has_passed(load, turn)
    and parts_of(out).all(part => current.results.has_passed(load, part))
    and parts_of(back).all(part => current.results.has_passed(load, part))
  if has_passed { Route { table: name, load, out, back, length_cm } } else { none }
}

// A table that's waiting for its way to be proven, and the way that's worth proving.
pub data Candidate { table: Place, trip: Trip }

// Where the tables stand for one load. Each is in one of these lists, in the plan's order.
pub data Survey {
  approved: List<Route> = [],
  waiting: List<Candidate> = [],
  no_way: List<Place> = [],
}

pub fn survey(current: Floor, load: Load) -> Survey {
  claim every route in result.approved { route.load == load and is_proven(current, route) }
  claim every name in result.no_way { has_no_way(current, name, load) }
  claim every name in current.plan.tables {
    is_approved = result.approved.any(route => route.table == name)
    if has_proven_way(current, name, load) {
      is_approved
    } else {
      is_approved
        or result.waiting.any(candidate => candidate.table == name)
        or result.no_way.has(name)
    }
  }

  proven = trips.cheapest(current.plan, part => if current.results.has_passed(load, part) {
    0
  } else {
    none
  })

  hopeful = trips.cheapest(current.plan, part => cost_to_prove(current, load, part))

  var found = Survey {}
  for at, name in current.plan.tables {
    if proven[at] is some(trip) {
      found.approved.push(
        approve(current, name, load, trip) else panic("the search used only what has passed")
      )
    } else if hopeful[at] is some(trip) {
      found.waiting.push(Candidate { table: name, trip })
    } else {
      found.no_way.push(name)
    }
  }

  found
}

// A way may be this much longer for each test that it saves.
const test_cost_cm: u32 = 300

// Soup prefers a way that an empty tray has already passed.
pub fn cost_to_prove(current: Floor, load: Load, part: Part) -> u32? {
  if current.results.has_passed(load, part) { return 0 }
  if current.results.is_ruled_out(load, part) { return none }
  if load is :soup and not current.results.has_passed(:empty, part) {
    2 * test_cost_cm
  } else {
    test_cost_cm
  }
}
