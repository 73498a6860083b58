// Approved routes that are far too long, and the short ways that could replace them.
import ./approval { Route }
import ./drive { Load, Part, parts_of }
import ./floor { Floor }
import ./plan { Place }
import ./results { Results }
import ./trips { Trip }

// A detour is over a quarter longer than the shortest way.
pub fn is_detour(length_cm: Int, shortest: Trip) -> Bool { 4 * length_cm > 5 * shortest.length_cm }

// The short way that saves the most on one of these routes, and for a tie, the earliest table's.
// Returns none if no route is a detour.
pub fn best_shortcut(current: Floor, load: Load, approved: [Route]) -> List<Place>? {
  // A way that's blamed would be proposed again after each failure, for ever.
  shortest = trips.cheapest(current.plan, part => if current.results.is_ruled_out(load, part) {
    none
  } else {
    0
  })

  approved_cm = Map.of(approved, route => (route.table, route.length_cm))
  var best: List<Place>? = none, most_saved_cm = 0
  for at, name in current.plan.tables {
    trip = shortest[at] else continue
    length_cm = approved_cm.get(name) else continue
    saved_cm = length_cm - trip.length_cm
    if is_detour(length_cm, trip) and saved_cm > most_saved_cm {
      (best, most_saved_cm) = (trip.path(), saved_cm)
    }
  }

  best
}

// The shortest piece of the way that has all of its unproven parts. That may leave out the first or
// the last of them, since a way that goes round trouble can drive a part twice.
pub fn unproven_piece(known: Results, load: Load, way: [Place]) -> List<Place> {
  test_count = known.unproven(load, way).size
  var last_seen = Map<Part, Size>(), shortest = copy way
  for at, part in parts_of(way) {
    if known.has_passed(load, part) { continue }
    last_seen[part] = at
    if last_seen.size == test_count and last_seen.values().min() is some(first) {
      piece = drive.stretch(way, first, at)
      if piece.size < shortest.size { shortest = piece }
    }
  }

  shortest
}
