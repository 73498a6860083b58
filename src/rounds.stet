// Drives that begin where the robot stands.
import ./drive { crosses, Part, parts_of }
import ./floor { Floor }
import ./plan { Place }
import ./trips { Navigator }

// The way leads between these places, and no failure counts against an empty tray anywhere on it.
pub spec fn is_approach(current: Floor, from: Place, to: Place, way: [Place]) -> Bool {
  way.first() == from and way.last() == to and every part: Part {
    if crosses(way, part) {
      current.results.standing(:empty, part) is :untested | :passed(_) | :withdrawn(_)
    }
  }
}

// The shortest such way, if there is one.
pub fn approach(current: Floor, from: Place, to: Place) -> List<Place>? {
  claim if result is some(way) { is_approach(current, from, to, way) }
  claim if from == to { result is some(way) and way.size == 1 }

  if from == to { return [from] }
  known = current.results
  navigator = Navigator(current.plan, part => if known.has_failed(:empty, part) { none } else { 0 })
  arrivals =
    current.plan.lengths().keys().filter(ends => ends.to == to).map(ends => [ends.from, to])
  way = try navigator.extended([from], arrivals.map(aisle => aisle[..]), _ => 0)
  if way.first() != from
      or way.last() != to
      or parts_of(way).any(part => known.has_failed(:empty, part)) {
    panic("the search joins the two places, and avoids what has failed")
  }

  way
}
