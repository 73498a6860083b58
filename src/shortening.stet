// The drives that prove a short way to a table whose approved route is a detour.
import ./approval { Route }
import ./detours
import ./drive { Load, Part, parts_of, Path }
import ./floor { Floor }
import ./plan { Place }
import ./results { Results }
import ./trials { avoids_blame, tests_something }
import ./trips

// Returns none if none of these routes is a detour.
pub fn trial(current: Floor, load: Load, approved: [Route]) -> Path? {
  claim if result is some(path) {
    tests_something(current, load, path) and avoids_blame(current, load, path)
  }

  way = try best_shortcut(current, load, approved)
  path = trials.along(current, load, unproven_piece(current.results, load, way))
  if parts_of(path).any(part => current.results.is_ruled_out(load, part)) {
    panic("the search avoids what's blamed")
  }

  path
}

// The short way that saves the most on one of these routes, and for a tie, the earliest table's.
// Returns none if no route is a detour.
pub fn best_shortcut(current: Floor, load: Load, approved: [Route]) -> List<Place>? {
  // A way that's blamed would be proposed again after each failure, for ever.
  shortest = trips.cheapest(current.plan, part => if current.results.is_ruled_out(load, part) {
    none
  } else {
    0
  })

  tables = detours.compare(shortest, detours.route_lengths(current.plan, approved))
  worst = try tables.filter(it => it.is_detour()).max_by(it => it.excess_cm())
  worst.shortest.path()
}

// The shortest piece of the way that has all of its unproven parts. That may leave out the first or
// the last of them, since a way that goes round trouble can drive a part twice.
fn unproven_piece(known: Results, load: Load, way: [Place]) -> List<Place> {
  test_count = known.unproven(load, way).size
  var last_seen = Map<Part, Size>(), shortest = copy way
  for at, part in parts_of(way) {
    if known.has_passed(load, part) { continue }
    last_seen[part] = at
    if last_seen.size == test_count and last_seen.values().min() is some(first) {
      piece = drive.stretch(way, first, at)
      if piece.size < shortest.size { shortest = piece }
    }
  }

  shortest
}
