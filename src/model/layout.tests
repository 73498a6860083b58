// The model's plan, and the cheapest ways over it.
import ../plan { Length }
import ./names { onward, places_in, reverse_of }

pub const tables: List<Text> = ["T1", "T2", "T3"]
pub const other_places: List<Text> = ["K", "a", "b"]

pub data Layout { kitchen: Text, lengths: Map<Text, Length> }

pub fn Layout.aisles(self) -> List<Text> { @lengths.keys() }

// A turn has no length.
pub fn Layout.length_of(self, part: Str) -> Int {
  @lengths.get(part) else @lengths.get(reverse_of(part)) else 0
}

pub fn Layout.lengths_of(self, usable: [Text]) -> Map<Text, Int> {
  Map.of(usable, part => (part, @length_of(part)))
}

// The least that it costs to leave the kitchen, visit the table and come back, if the only parts
// that can be used are those that have a cost.
pub fn Layout.least_cost(self, costs: Map<Text, Int>, name: Str) -> Int? {
  places = other_places + tables
  var best = Map<(Text, Text, Bool), Int>(), queue = Deque<(Text, Text, Bool, Int)>()
  for to in places {
    queue.push_back((@kitchen, to, to == name, costs.get("{@kitchen}-{to}") else continue))
  }

  while queue.pop_front() is some((from, here, has_served, cost)) {
    if best.get((from, here, has_served)) is some(known) and known <= cost { continue }
    best[(from, here, has_served)] = cost
    for to in places {
      aisle = costs.get("{here}-{to}") else continue
      turn = costs.get("{from}-{here}-{to}") else continue
      queue.push_back((here, to, has_served or to == name, cost + turn + aisle))
    }
  }

  places.filter_map(from => best.get((from, @kitchen, true))).min()
}

pub fn Layout.has_way(self, name: Str, usable: [Text]) -> Bool {
  @least_cost(@lengths_of(usable), name) is not none
}

// The length of the shortest drive over usable parts that sets off from this place, for each aisle
// that it can end with.
pub fn Layout.distances(self, from: Str, usable: [Text]) -> Map<Text, Int> {
  var best = Map<Text, Int>(), queue = Deque<(Text, Int)>()
  for to in onward(@aisles(), from) { queue.push_back(("{from}-{to}", 0)) }
  while queue.pop_front() is some((leg, before)) {
    length = before + @length_of(leg)
    if not usable.has(leg) or (best.get(leg) is some(known) and known <= length) { continue }
    best[leg] = length
    here = copy places_in(leg)[1]
    for to in onward(@aisles(), here) {
      if usable.has("{leg}-{to}") { queue.push_back(("{here}-{to}", length)) }
    }
  }

  best
}
