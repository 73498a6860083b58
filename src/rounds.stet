// Drives that begin where the robot stands: a round from table to table, and the approach to a
// drive that begins elsewhere.
import ./approval { Route, Survey }
import ./detours
import ./drive { crosses, Load, max_drive_aisles, Part, parts_of, Path }
import ./floor { Floor }
import ./plan { Place, Plan }
import ./results { Results }
import ./trials { avoids_blame }
import ./trips { Navigator, Trip }

pub spec fn is_round(current: Floor, load: Load, at: Place, path: [Place]) -> Bool {
  path.first() == at and avoids_blame(current, load, path)
}

// Returns none if no drive from this place reaches a test that a table is waiting for.
pub fn round(current: Floor, load: Load, at: Place, tables: Survey) -> Path? {
  claim if result is some(path) { is_round(current, load, at, path) }

  path = try plan_round(current, load, at, tables)
  if path[0] != at or parts_of(path).any(part => current.results.is_ruled_out(load, part)) {
    panic("a round begins where the robot stands, and avoids what's blamed")
  }

  path
}

// A round has to drive a test that the report lists. It follows the tables' shortest ways if they
// have one, and otherwise begins with the nearest. Either may then be cut short.
fn plan_round(current: Floor, load: Load, at: Place, tables: Survey) -> Path? {
  listed = listed_tests(current, load, tables)
  shortest = shortest_ways(current, load)
  navigator = by_fewest_aisles(current, load)
  var draft = Draft { navigator, known: current.results, load, path: [at] }
  var ways = ways_to_prove(current.plan, shortest, tables.approved)
  draft.trim(edit ways)

  draft.add_all_that_fit(ways)
  if not drives_any(draft.path, listed) {
    // The short ways are out of reach, or aren't the ones that the report lists.
    draft.start_over_with(listed, ways)
    if not drives_any(draft.path, listed) { return none }
  }

  match draft.short_of_last_detours(current.plan, shortest) {
    some(cut) if drives_any(cut, listed) => cut
    else => draft.path
  }
}

fn listed_tests(current: Floor, load: Load, tables: Survey) -> Set<Part> {
  var listed = Set<Part>()
  for candidate in tables.waiting {
    listed.extend(current.results.unproven(load, candidate.trip.path()))
  }

  listed
}

fn drives_any(path: [Place], parts: Set<Part>) -> Bool {
  parts_of(path).any(part => parts.has(part))
}

// The ways that a round aims for become the tables' routes, so they go by length. Each test counts
// as a centimeter, to break ties.
fn shortest_ways(current: Floor, load: Load) -> List<Trip?> {
  trips.cheapest(current.plan, part => {
    approval.cost_to_prove(current, load, part).map(cost => min(cost, 1))
  })
}

// More than all of a drive's lengths and tests can cost, so the way with the fewest aisles wins.
const aisle_cost: u32 = 10_000_000

// Between those ways, a round goes by the count of aisles, since that's what limits a drive.
fn by_fewest_aisles(current: Floor, load: Load) -> Navigator {
  Navigator(current.plan, part => {
    cost = try approval.cost_to_prove(current, load, part)
    if part is :aisle(..) { cost + aisle_cost } else { cost }
  })
}

// The shortest way of each table that's waiting, or is approved by a detour, as one may be if a
// round drove past it. The report's ways won't do, since they grow longer as they follow earlier
// rounds.
fn ways_to_prove(drawn: Plan, shortest: [Trip?], approved: [Route]) -> List<List<Place>> {
  detours.compare(shortest, detours.route_lengths(drawn, approved))
    .filter(it => it.route_cm is none or it.is_detour())
    .map(it => it.shortest.path())
}

// A round that's being planned.
type Draft { navigator: read Navigator, known: read Results, load: Load, path: List<Place> }

fn Draft.add_all_that_fit(edit self, take goals: List<List<Place>>) {
  while @add_nearest(edit goals) {}
}

// Goes to the nearest of these tests, then along each of the ways that fits, and so on.
fn Draft.start_over_with(edit self, tests: Set<Part>, ways: [List<Place>]) {
  @path.truncate(1)
  var goals = tests.map(part => part.own_drive())
  while @add_nearest(edit goals) { @add_all_that_fit(ways) }
}

// Adds the goal that can be finished in the fewest aisles, and returns false if none fits. Only a
// round's first goal is cut short, since the next round has to go back for the turn at the cut.
fn Draft.add_nearest(edit self, edit goals: List<List<Place>>) -> Bool {
  @trim(edit goals)
  longer = @navigator.extended(@path, goals, goal => goal.size * aisle_cost) else return false
  if longer.size > max_drive_aisles + 1 and @path.size > 1 { return false }
  @path = longer.first_items(max_drive_aisles + 1)
  true
}

// Cuts each goal down to the piece from its first test to its last, and drops those that have none.
// A test here is a part that hasn't passed, and isn't in the round yet.
fn Draft.trim(self, edit goals: List<List<Place>>) {
  planned = Set.of(parts_of(@path))
  for edit goal in goals {
    trim_ends(edit goal, part => planned.has(part) or @known.has_passed(@load, part))
  }

  goals.retain(goal => not goal.is_empty())
}

// This only looks at what it removes and a little more, since it's run on every way at each step.
fn trim_ends(edit path: List<Place>, is_done: fn(Part) -> Bool) {
  var first = 0
  while path[first..] is [from, at, to, ..]
      and is_done(:aisle(from, at))
      and is_done(:turn(from, at, to)) {
    first += 1
  }

  path.remove_range(0, first)
  while path.last_items(3) is [from, at, to]
      and is_done(:aisle(at, to))
      and is_done(:turn(from, at, to)) {
    _ = path.pop()
  }

  if path is [from, to] and is_done(:aisle(from, to)) { path.clear() }
}

// Once no table waits, no round follows to mend a detour. If this one would leave such a detour,
// returns as much of it as leaves a table waiting.
fn Draft.short_of_last_detours(self, drawn: Plan, shortest: [Trip?]) -> List<Place>? {
  detour_count = try @detours_left(@path.size, drawn, shortest)
  if detour_count == 0 { return none }
  sizes = List.filled_by(@path.size, at => at + 1)
  @path.first_items(sizes.partition_point(size => @detours_left(size, drawn, shortest) is none))
}

// How many routes are detours once this many of the round's places have been driven cleanly, or
// none if a table is still waiting.
fn Draft.detours_left(self, size: Size, drawn: Plan, shortest: [Trip?]) -> Int? {
  planned = Set.of(parts_of(@path[..size]))
  routes = trips.cheapest(drawn, part => {
    if planned.has(part) or @known.has_passed(@load, part) { 0 } else { none }
  })

  tables = detours.compare(shortest, routes.map(route => route?.length_cm))
  if tables.any(it => it.route_cm is none) { return none }
  tables.count(it => it.is_detour())
}

// The way leads between these places, and no failure counts against an empty tray anywhere on it.
pub spec fn is_approach(current: Floor, from: Place, to: Place, way: [Place]) -> Bool {
  way.first() == from and way.last() == to and every part: Part {
    if crosses(way, part) {
      current.results.standing(:empty, part) is :untested | :passed(_) | :withdrawn(_)
    }
  }
}

// The shortest such way, if there is one.
pub fn approach(current: Floor, from: Place, to: Place) -> List<Place>? {
  claim if result is some(way) { is_approach(current, from, to, way) }
  claim if from == to { result is some(way) and way.size == 1 }

  if from == to { return [from] }
  known = current.results
  navigator = Navigator(current.plan, part => if known.has_failed(:empty, part) { none } else { 0 })
  arrivals = current.plan.lengths()
    .keys()
    .filter(ends => ends.to == to)
    .map(ends => Part.aisle(ends.from, to).own_drive())
  way = try navigator.extended([from], arrivals, _ => 0)
  if way.first() != from
      or way.last() != to
      or parts_of(way).any(part => known.has_failed(:empty, part)) {
    panic("the search joins the two places, and avoids what has failed")
  }

  way
}
