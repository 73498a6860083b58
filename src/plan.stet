// A restaurant's plan: its places, and the aisles between them.
import json { Json }

pub const max_places = 400
pub const max_aisles = 800
pub const max_turns = 20_000

// A place is the kitchen, a table or a waiting spot, and is known by its name.
pub type Place = Text where 1 <= it.size <= 64

pub type Length = Int where 1 <= it <= 100_000

// An aisle can be driven both ways. Two places share at most one, so its ends name it.
pub data Aisle is Json { from: Place, to: Place, length_cm: Length }

pub data Ends is Json { from: Place, to: Place }

pub data Plan is Json {
  kitchen: Place,
  tables: List<Place>,
  waiting_spots: List<Place> = [],
  aisles: List<Aisle>,
}

// The length of the aisle that joins two places, if there is one.
pub spec fn Plan.length(self, a: Place, b: Place) -> Length? { length_among(@aisles, a, b) }

spec fn length_among(aisles: [Aisle], a: Place, b: Place) -> Length? {
  last = aisles.last() else return none
  if (last.from == a and last.to == b) or (last.from == b and last.to == a) {
    return last.length_cm
  }

  length_among(aisles[..aisles.size - 1], a, b)
}

pub spec fn Plan.has_aisle(self, a: Place, b: Place) -> Bool { @length(a, b) is not none }

// The length of each aisle, in both directions.
pub fn Plan.lengths(self) -> Map<Ends, Length> {
  claim every ends: Ends { result.get(ends) == @length(ends.from, ends.to) }

  var found = Map<Ends, Length>()
  for at, aisle in @aisles {
    invariant every ends: Ends {
      found.get(ends) == length_among(@aisles[..at], ends.from, ends.to)
    }

    found[Ends { from: aisle.from, to: aisle.to }] = aisle.length_cm
    found[Ends { from: aisle.to, to: aisle.from }] = aisle.length_cm
  }

  found
}

pub spec fn Plan.places(self) -> [Place] { [@kitchen] + @tables + @waiting_spots }

pub fn Plan.place_set(self) -> Set<Place> {
  var names = Set.of(@tables + @waiting_spots)
  names.add(@kitchen)
  names
}

pub type Kind = kitchen | table | waiting_spot

// Returns none if the plan has no such place.
pub fn Plan.kind_of(self, name: Place) -> Kind? {
  if name == @kitchen { return :kitchen }
  if @tables.has(name) { return :table }
  if @waiting_spots.has(name) { :waiting_spot } else { none }
}

// Each position is in the list that was sent.
pub type Flaw =
  | too_many_places
  | too_many_aisles
  | too_many_turns
  | repeated_table(Int)
  | repeated_waiting_spot(Int)
  | unknown_end(Int)
  | same_ends(Int)
  | repeated_aisle(Int)

// A table that no aisle leads to isn't a flaw. It's reported as unreachable.
pub fn Plan.validate(self) {
  if 1 + @tables.size + @waiting_spots.size > max_places { fail Flaw.too_many_places }
  if @aisles.size > max_aisles { fail Flaw.too_many_aisles }

  var neighbors = Map<Text, Set<Text>>()
  neighbors[@kitchen] = Set()
  for at, name in @tables {
    if neighbors.has(name) { fail Flaw.repeated_table(at) }
    neighbors[name] = Set()
  }

  for at, name in @waiting_spots {
    if neighbors.has(name) { fail Flaw.repeated_waiting_spot(at) }
    neighbors[name] = Set()
  }

  for at, aisle in @aisles {
    if aisle.from == aisle.to { fail Flaw.same_ends(at) }
    for (here, there) in [(aisle.from[..], aisle.to[..]), (aisle.to[..], aisle.from[..])] {
      edit others = neighbors.get(here) else fail Flaw.unknown_end(at)
      if others.has(there) { fail Flaw.repeated_aisle(at) }
      others.add(there)
    }
  }

  // A robot can arrive by any of a place's aisles, and leave by any.
  turn_count = neighbors.values().sum(others => others.size * others.size)
  if turn_count > max_turns { fail Flaw.too_many_turns }
}
