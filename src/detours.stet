// How each table's route compares with its shortest way. Rounds and shortening both go by this.
import ./approval { Route }
import ./plan { Plan }
import ./trips { Trip }

// `route_cm` is none if the table has no route yet.
pub data Comparison { shortest: read Trip, route_cm: Int? }

// A detour is over a quarter longer than the shortest way.
pub fn Comparison.is_detour(self) -> Bool {
  @route_cm is some(length_cm) and 4 * length_cm > 5 * @shortest.length_cm
}

// What the shortest way would save, or 0 if there's no route.
pub fn Comparison.excess_cm(self) -> Int {
  if @route_cm is some(length_cm) { length_cm - @shortest.length_cm } else { 0 }
}

// Both lists have an entry for each of the plan's tables. Those that have no way are left out.
pub fn compare(shortest: [Trip?], routes_cm: [Int?]) -> List<Comparison> {
  var found = List<Comparison>()
  for at in 0..shortest.size {
    if shortest[at] is some(trip) {
      found.push(Comparison { shortest: trip, route_cm: routes_cm[at] })
    }
  }

  found
}

// The length of each table's approved route, for `compare`.
pub fn route_lengths(drawn: Plan, approved: [Route]) -> List<Int?> {
  by_table = Map.of(approved, route => (route.table, route.length_cm))
  drawn.tables.map(name => by_table.get(name))
}
