// The plans, floors and drives that the tests share.
import ./drive { Drive, Load, Outcome }
import ./floor { Floor, Move }
import ./plan { Aisle, Ends, Place, Plan }
import ./proposals { Proposal }

// Builds a plan from aisles such as "K-a a-T1", or "K-a-T1" for short, each a meter long. K is the
// kitchen, a name that begins with T is a table, and any other is a waiting spot.
pub fn sketch(aisles: Str) -> Plan {
  var drawn = Plan { kitchen: "K", tables: [], aisles: [] }
  for word in aisles.words() {
    names = path(word)
    for i in 1..names.size {
      drawn.aisles.push(Aisle { from: names[i - 1], to: names[i], length_cm: 100 })
    }

    for name in names {
      if name.starts_with("T") {
        drawn.tables.push_unique(name)
      } else if name != "K" {
        drawn.waiting_spots.push_unique(name)
      }
    }
  }

  drawn
}

// A row of numbered places, such as "a1-a2-a3".
pub fn row(prefix: Str, count: Size) -> Text {
  List.filled_by(count, i => "{prefix}{i + 1}").join("-")
}

// Reads places such as "K-a-T1".
pub fn path(places: Str) -> List<Place> {
  places.split('-').map(name => Place.of(name) else panic("a place needs a name"))
}

pub fn driven(places: Str, load: Load, outcome: Outcome, seen: Int = 1) -> Drive {
  Drive { path: path(places), load, outcome, seen }
}

// Records a drive that began at the floor's latest revision.
pub fn record(edit current: Floor, places: Str, load: Load, outcome: Outcome) {
  current.record(driven(places, load, outcome, current.revision), :has_room)
}

// The same for a drive that stopped at `path[reached]`.
pub fn record_stop(edit current: Floor, places: Str, load: Load, outcome: Outcome, reached: Size) {
  current.record(Drive { ..driven(places, load, outcome, current.revision), reached }, :has_room)
}

// A floor where each of these drives, such as "K-T1-K K-T2-K", has carried soup cleanly.
pub fn after_soup(take drawn: Plan, drives: Str) -> Floor {
  var cafe = Floor(drawn)
  for places in drives.words() { record(edit cafe, places, :soup, :clean) }
  cafe
}

// Does the proposed drives and returns them. `outcome_of` says how each ends, or none to stop
// there.
pub fn follow(
  edit current: Floor,
  shorten: Bool,
  outcome_of: fn(Proposal) -> Outcome?,
) -> List<Proposal> {
  var done = List<Proposal>()
  while proposals.next(current, shorten: shorten) is some(next)
      and outcome_of(next) is some(outcome) {
    record(edit current, next.path.join("-"), next.load, outcome)
    done.push(next)
  }

  done
}

// Does every proposed drive cleanly, and returns each as in "soup K-T1-K".
pub fn finish(edit current: Floor) -> List<Text> {
  follow(edit current, shorten: false, _ => :clean).map(done => describe(done))
}

pub fn describe(done: Proposal) -> Text { "{done.load} {done.path.join("-")}" }

// A move that touches one aisle, such as "a-b".
pub fn move_in(aisle: Str) -> Move {
  ends = path(aisle)
  Move { aisles: [Ends { from: ends[0], to: ends[1] }] }
}
