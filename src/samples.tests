// Small plans for the tests.
import ./drive { Drive, Load, Outcome }
import ./floor { Floor, Move }
import ./plan { Aisle, Ends, Place, Plan }

// Builds a plan from aisles such as "K-a a-T1", each a meter long. K is the kitchen, a name that
// begins with T is a table, and any other is a waiting spot.
pub fn sketch(aisles: Str) -> Plan {
  var drawn = Plan { kitchen: "K", tables: [], aisles: [] }
  for word in aisles.words() {
    ends = path(word)
    drawn.aisles.push(Aisle { from: ends[0], to: ends[1], length_cm: 100 })
    for name in ends {
      if name.starts_with("T") {
        drawn.tables.push_unique(name)
      } else if name != "K" {
        drawn.waiting_spots.push_unique(name)
      }
    }
  }

  drawn
}

// Reads places such as "K-a-T1".
pub fn path(places: Str) -> List<Place> {
  places.split('-').map(name => Place.of(name) else panic("a place needs a name"))
}

pub fn driven(places: Str, load: Load, outcome: Outcome, seen: Int = 1) -> Drive {
  Drive { path: path(places), load, outcome, seen }
}

// Records a drive that began at the floor's latest revision.
pub fn record(edit current: Floor, places: Str, load: Load, outcome: Outcome) {
  current.record(driven(places, load, outcome, current.revision), :has_room)
}

// The same for a drive that stopped at `path[reached]`.
pub fn record_stop(edit current: Floor, places: Str, load: Load, outcome: Outcome, reached: Size) {
  current.record(Drive { ..driven(places, load, outcome, current.revision), reached }, :has_room)
}

// A move that touches one aisle, such as "a-b".
pub fn move_in(aisle: Str) -> Move {
  ends = path(aisle)
  Move { aisles: [Ends { from: ends[0], to: ends[1] }] }
}
