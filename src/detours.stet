// Approved routes that are far too long, and the short ways that could replace them.
import ./approval { Route }
import ./drive { Load }
import ./floor { Floor }
import ./plan { Place }
import ./trips { Trip }

// A detour is over a quarter longer than the shortest way.
pub fn is_detour(length_cm: Int, shortest: Trip) -> Bool { 4 * length_cm > 5 * shortest.length_cm }

// The short way that saves the most on one of these routes, and for a tie, the earliest table's.
// Returns none if no route is a detour.
pub fn best_shortcut(current: Floor, load: Load, approved: [Route]) -> List<Place>? {
  // A way that's blamed would be proposed again after each failure, for ever.
  shortest = trips.cheapest(current.plan, part => if current.results.is_ruled_out(load, part) {
    none
  } else {
    0
  })

  approved_cm = Map.of(approved, route => (route.table, route.length_cm))
  var best: List<Place>? = none, most_saved_cm = 0
  for at, name in current.plan.tables {
    trip = shortest[at] else continue
    length_cm = approved_cm.get(name) else continue
    saved_cm = length_cm - trip.length_cm
    if is_detour(length_cm, trip) and saved_cm > most_saved_cm {
      (best, most_saved_cm) = (trip.path(), saved_cm)
    }
  }

  best
}
