// What the drives so far have shown about each aisle and turn, for each load.
import ./drive { Drive, Load, Outcome, Part, parts_of }
import ./plan { Ends, Place }

// Each number is the latest revision that led to the standing.
pub type Standing =
  | untested
  | passed(Int)
  | doubted(Int)  // It was part of a drive that failed, and hasn't passed since.
  | failed(Int, Outcome)  // A failure was located here.
  | withdrawn(Int)  // It had a result, and then its aisle changed or was blocked the other way.

pub type Results { pub readonly standings: Map<(Load, Part), Standing> }

pub fn Results.new() -> Results {
  claim every load: Load, part: Part { result.standing(load, part) is :untested }

  Results { standings: Map() }
}

pub fn Results.standing(self, load: Load, part: Part) -> Standing {
  @standings.get((load, part)) else :untested
}

pub fn Results.has_passed(self, load: Load, part: Part) -> Bool {
  @standing(load, part) is :passed(_)
}

// Whether a failure counts against the part, as one does until the part passes or is touched.
pub fn Results.has_failed(self, load: Load, part: Part) -> Bool {
  @standing(load, part) is :doubted(_) | :failed(..)
}

pub fn Results.has_failed_after(self, load: Load, part: Part, seen: Int) -> Bool {
  match @standing(load, part) {
    :doubted(revision) | :failed(revision, _) => revision > seen
    :untested | :passed(_) | :withdrawn(_) => false
  }
}

// Soup isn't tried where an empty tray couldn't get through.
pub fn Results.is_ruled_out(self, load: Load, part: Part) -> Bool {
  @standing(load, part) is :failed(..) or @standing(:empty, part) is :failed(..)
}

// Counts each direction and each load.
pub fn Results.aisle_pass_count(self) -> Int {
  @standings.count(((_, part), standing) => part is :aisle(..) and standing is :passed(_))
}

// The parts of a path that haven't passed, once each.
pub fn Results.unproven(self, load: Load, path: [Place]) -> List<Part> {
  Set.of(parts_of(path).filter(part => not @has_passed(load, part))).keys()
}

// Whether a drive says anything about its parts for this load.
table bears_on(carried: Load, outcome: Outcome, load: Load) -> Bool {
  :empty | :clean   | :soup  => false
  _      | :spilled | :empty => false
  _      | _        | _      => true
}

// Gives the drive's outcome to these of its parts.
pub fn Results.record(edit self, driven: Drive, parts: [Part], revision: Int) {
  // No other part changes.
  claim every load: Load, part: Part {
    parts.has(part) or @standing(load, part) == (old self).standing(load, part)
  }

  // They pass for an empty tray if it was clean, and stop passing if it was blocked.
  claim every part: Part {
    if parts.has(part) {
      @has_passed(:empty, part) == match driven.outcome {
        :clean => true
        :blocked => false
        :spilled => (old self).has_passed(:empty, part)
      }
    }
  }

  // They pass for soup only by carrying it, and stop passing after any failure.
  claim every part: Part {
    if parts.has(part) {
      @has_passed(:soup, part)
        == (driven.outcome is :clean
          and (driven.load is :soup or (old self).has_passed(:soup, part)))
    }
  }

  // Each failure is marked with its revision.
  claim every load: Load, part: Part, seen: Int {
    is_driven = parts.has(part)
    @has_failed_after(load, part, seen)
      == if is_driven and driven.speaks_against(load) {
        revision > seen
      } else {
        (old self).has_failed_after(load, part, seen)
          and not (is_driven and driven.outcome is :clean and driven.speaks_for(load))
      }
  }

  // A failure neither brings a blame nor clears one.
  claim every load: Load, part: Part {
    if driven.outcome is not :clean {
      (@standing(load, part) is :failed(..)) == ((old self).standing(load, part) is :failed(..))
    }
  }

  standing: Standing = if driven.outcome is :clean { :passed(revision) } else { :doubted(revision) }
  if bears_on(driven.load, driven.outcome, :empty) { @mark(:empty, parts, standing) }
  if bears_on(driven.load, driven.outcome, :soup) { @mark(:soup, parts, standing) }
}

fn Results.mark(edit self, load: Load, parts: [Part], standing: Standing) {
  claim every other: Load, part: Part {
    was = (old self).standing(other, part)
    @standing(other, part)
      == if other == load and parts.has(part) { was.then(standing) } else { was }
  }

  for part in parts {
    @standings[(load, part)] = @standing(load, part).then(standing)
  }
}

// Trouble that has been located doesn't turn back into a doubt.
fn Standing.then(self, next: Standing) -> Standing {
  match (self, next) {
    (:failed(_, outcome), :doubted(revision)) => :failed(revision, outcome)
    else => next
  }
}

pub fn Results.blame(edit self, failure: Drive, culprit: Part, revision: Int) {
  claim every load: Load, part: Part {
    @standing(load, part)
      == if load == failure.load and part == culprit {
        :failed(revision, failure.outcome)
      } else {
        (old self).standing(load, part)
      }
  }

  @standings[(failure.load, culprit)] = :failed(revision, failure.outcome)
}

// Withdraws passes and failures alike, since a move may clear an aisle as well as block it.
pub fn Results.withdraw(edit self, aisles: Set<Ends>, revision: Int) {
  claim every load: Load, part: Part {
    if part.uses_any(aisles) {
      @standing(load, part) is :untested | :withdrawn(_)
    } else {
      @standing(load, part) == (old self).standing(load, part)
    }
  }

  keys = @standings.keys()
  for done, key in keys {
    invariant every load: Load, part: Part {
      is_withdrawn = part.uses_any(aisles) and keys[..done].has((load, part))
      @standing(load, part)
        == if is_withdrawn { :withdrawn(revision) } else { (old self).standing(load, part) }
    }

    if key.1.uses_any(aisles) { @standings[key] = :withdrawn(revision) }
  }
}

// A failure that counts against the part stays. An earlier withdrawal gets this revision.
pub fn Results.withdraw_passes(edit self, part: Part, revision: Int) {
  claim every load: Load, other: Part {
    was = (old self).standing(load, other)
    @standing(load, other)
      == if other == part and was is :passed(_) | :withdrawn(_) {
        :withdrawn(revision)
      } else {
        was
      }
  }

  for load in [Load.empty, Load.soup] {
    if @standing(load, part) is :passed(_) | :withdrawn(_) {
      @standings[(load, part)] = :withdrawn(revision)
    }
  }
}

// For aisles that have left the plan.
pub fn Results.forget(edit self, aisles: Set<Ends>) {
  claim every load: Load, part: Part {
    @standing(load, part)
      == if part.uses_any(aisles) { :untested } else { (old self).standing(load, part) }
  }

  @standings.retain((key, _) => not key.1.uses_any(aisles))
}

// A floor is saved whole after each drive, and may have 43,000 results. With each place's name
// written once, and its position in `places` used after that, they take under a tenth of the room.
pub data Packed { places: List<Place>, standings: List<(Load, PackedPart, Standing)> }
pub type PackedPart = aisle(Size, Size) | turn(Size, Size, Size)

// Whether the packed part is this one.
spec fn stands_for(packed: PackedPart, places: [Place], part: Part) -> Bool {
  match (packed, part) {
    (:aisle(i, j), :aisle(from, to)) => places.get(i) == from and places.get(j) == to
    (:turn(i, j, k), :turn(from, at, to)) =>
      places.get(i) == from and places.get(j) == at and places.get(k) == to
    else => false
  }
}

// Whether these are the first of the results, in order.
spec fn packs(rows: [(Load, PackedPart, Standing)], places: [Place], known: Results) -> Bool {
  entries = known.standings.entry_list()
  rows.size <= entries.size and every i in 0..rows.size {
    rows[i].0 == entries[i].key.0
      and stands_for(rows[i].1, places, entries[i].key.1)
      and rows[i].2 == entries[i].value
  }
}

spec fn Packed.holds(self, known: Results) -> Bool {
  @standings.size == known.standings.size and packs(@standings, @places, known)
}

// Every result reads back as it was saved, in the same order, and no other appears.
pub proof fn reads_back(known: Results) {
  claim Results.from_stand_in(known.stand_in()) is some(read_back) and identical(read_back, known)
}

pub Results is StandIn {
  fn stand_in(self) -> Packed {
    claim result.holds(self)

    var positions = Map<Place, Size>(), standings = List<(Load, PackedPart, Standing)>()
    for (load, part), standing in @standings {
      invariant standings.size + _rest.size() == @standings.size
      invariant packs(standings, positions.keys(), self)

      packed: PackedPart = match part {
        :aisle(from, to) => :aisle(position(edit positions, from), position(edit positions, to))
        :turn(from, at, to) => :turn(
          position(edit positions, from),
          position(edit positions, at),
          position(edit positions, to),
        )
      }

      standings.push((load, packed, standing))
    }

    Packed { places: positions.keys(), standings }
  }

  fn from_stand_in(take saved: Packed) -> Results? {
    claim every known: Results {
      if saved.holds(known) { result is some(read_back) and identical(read_back, known) }
    }

    proof maps_go_by_entries()
    places = saved.places
    var standings = Map<(Load, Part), Standing>()
    spec var done = 0
    for (load, packed, standing) in saved.standings {
      invariant every known: Results {
        if saved.holds(known) {
          standings.entry_list() == known.standings.entry_list()[..done]
        }
      }

      part: Part = match packed {
        :aisle(from, to) => :aisle(try places.get(from), try places.get(to))
        :turn(from, at, to) => :turn(try places.get(from), try places.get(at), try places.get(to))
      }

      standings[(load, part)] = standing
      spec done += 1
    }

    Results { standings }
  }
}

spec fn is_numbered(positions: Map<Place, Size>) -> Bool {
  every i, entry in positions.entry_list() { entry.value == i }
}

fn position(edit positions: Map<Place, Size>, name: Place) -> Size {
  proved require is_numbered(positions)
  claim is_numbered(positions) and positions.keys().get(result) == name
  claim (old positions).keys().is_prefix_of(positions.keys())

  positions.get_or_insert(name, positions.size)
}
