// What the program's report and next drive have to be, given the model's log. Whatever these take
// from the program on trust comes through `told`.
import ../drive { Load }
import ../floor { Floor }
import ../model/choices { costs_to_prove, shortest_piece }
import ../model/layout { tables }
import ../model/log { deserves_blame, has_had_result, has_passed, is_lone_failure, verdict }
import ../model/names { aisles_along, all_parts, contains, parts_along, places_in }
import ../overview { Report }
import ../plan { Place }
import ../proposals { Proposal }
import ../samples { path }
import ./harness { Setup }
import ./told { name_of }

pub fn passes_in(cafe: Floor, load: Load) -> List<Text> {
  cafe.results.standings.filter_map(((its_load, part), standing) => {
    if its_load == load and standing is :passed(_) { name_of(part) } else { none }
  })
}

// What it costs to prove each part that the report doesn't rule out.
fn open_costs(setup: Setup, shown: Report, load: Load) -> Map<Text, Int> {
  costs_to_prove(setup.log, setup.layout, load, told.ruled_out(shown, load))
}

// Expects that this leads to the table and back, as cheaply as can be, and returns its parts.
fn expect_cheapest(
  setup: Setup,
  costs: Map<Text, Int>,
  name: Str,
  out: [Place],
  back: [Place],
) -> List<Text> {
  expect out.first() == setup.layout.kitchen and out.last() == name
  expect out.count(place => place == name) == 1
  expect back.first() == name and back.last() == setup.layout.kitchen
  parts = parts_along((out + back[1..]).join("-"))
  expect parts.all(part => costs.has(part))
  expect parts.sum(part => costs[part]) == setup.layout.least_cost(costs, name)
  parts
}

// Expects that the tables with a way over the usable parts are approved, by the shortest such way,
// and no others.
pub fn expect_approved(setup: Setup, load: Load, usable: [Text]) {
  routes = overview.of(setup.cafe).approved_routes.filter(route => route.load == load)
  expect routes.map(route => "{route.table}")
    == tables.filter(name => setup.layout.has_way(name, usable))
  for route in routes {
    parts =
      expect_cheapest(setup, setup.layout.lengths_of(usable), route.table, route.out, route.back)
    expect route.length_cm == parts.sum(part => setup.layout.length_of(part))
  }
}

// Expects that the report's waiting tables, tables with no way and lists of tests follow from the
// log and the trouble. Returns the unproven parts of each waiting table's way.
pub fn expect_outlook(setup: Setup, shown: Report, load: Load) -> List<Set<Text>> {
  (passed, costs) = (setup.passed(load), open_costs(setup, shown, load))
  no_way = tables.filter(name => setup.layout.least_cost(costs, name) is none)
  listed = if load is :soup { shown.unsuitable_for_soup } else { shown.unreachable }
  expect listed.map(name => "{name}") == no_way

  chosen = told.ways_to_prove(setup.cafe, load)
  waiting = tables.filter(name => not no_way.has(name) and not setup.layout.has_way(name, passed))
  expect chosen.map(candidate => "{candidate.table}") == waiting
  needs = chosen.map(candidate => {
    parts = expect_cheapest(setup, costs, candidate.table, candidate.trip.out, candidate.trip.back)
    Set.of(parts.filter(part => not passed.has(part)))
  })

  expect shown.waiting.filter(it => it.load == load).map(it => ("{it.table}", it.tests_left))
    == List.filled_by(waiting.size, i => (waiting[i], Int(needs[i].size)))

  retests = all_parts(setup.aisles()).filter_map(part => {
    :changed(revision) = verdict(setup.log, load, part) else return none
    table_count: Int = needs.count(parts => parts.has(part))
    if table_count > 0 and has_had_result(setup.log, load, part) {
      (part, revision, table_count)
    } else {
      none
    }
  })

  expect shown.retests
      .filter(it => it.load == load)
      .map(it => (name_of(it.part), it.revision, it.tables_waiting))
      .sorted()
    == retests.sorted()

  others = Set.of(needs.flat_map(parts => parts.keys()))
    .filter(part => not retests.any(retest => retest.0 == part))
  expect shown.other_tests
      .filter(it => it.load == load)
      .map(it => (name_of(it.part), it.tables_waiting))
    == others.map(part => (part, Int(needs.count(parts => parts.has(part)))))
  expect shown.other_tests.map(it => it.load is :soup).is_sorted()
  needs
}

pub fn expect_deserved(setup: Setup, shown: Report) {
  for trouble in shown.trouble {
    expect deserves_blame(setup.log, trouble.load, name_of(trouble.part))
  }
}

// Expects that the failure that was just reported leads to a repeat if it stands alone, and
// otherwise to a shorter drive, unless trouble on its path explains it.
pub fn expect_hunt(setup: Setup) {
  log = setup.log
  (places, load) = log[log.size - 1].hunted() else return
  if told.ruled_out(overview.of(setup.cafe), load).any(part => contains(places, part)) { return }

  next = proposals.next(setup.cafe) else panic("the failure started no hunt")
  piece = next.path.join("-")
  expect next.purpose is :locate_trouble and next.load == load and contains(places, piece)
  expect (piece == places) == is_lone_failure(log, log.size - 1)
}

pub fn expect_approach(setup: Setup, at: Place, proposal: Proposal) {
  usable =
    all_parts(setup.aisles()).filter(part => verdict(setup.log, :empty, part) is not :failed(_))
  (start, approach) = (proposal.path[0], proposal.approach else panic("it was left out"))
  if at == start {
    expect approach == path(at)
    return
  }

  least = setup.layout.distances(at, usable)
    .filter_map((leg, length) => if places_in(leg)[1] == start { length } else { none })
    .min()
  expect (approach is none) == (least is none)
  way = approach else return
  parts = parts_along(way.join("-"))
  expect way.first() == at and way.last() == start and parts.all(part => usable.has(part))
  expect parts.sum(part => setup.layout.length_of(part)) == least
}

// Returns whether some drive from this place reaches a listed test, and expects one if so.
pub fn expect_round_if_any(setup: Setup, at: Place, proposal: Proposal) -> Bool {
  (shown, load) = (overview.of(setup.cafe), proposal.load)
  listed = told.listed_tests(shown, load)
  usable = open_costs(setup, shown, load).keys()
  in_reach = setup.layout.distances(at, usable)
  if not listed.any(part => in_reach.has(aisles_along(part)[0])) { return false }

  parts = parts_along(proposal.path.join("-"))
  expect proposal.path[0] == at
  expect parts.all(part => usable.has(part)) and parts.any(part => listed.has(part))
  expect proposal.tests.map(part => name_of(part))
    == Set.of(parts.filter(part => not has_passed(setup.log, load, part))).keys()
  true
}

// Expects that asking for shorter routes changes nothing while there's another drive, and otherwise
// gives the drive for the worst detour, if there is one.
pub fn expect_shortening(setup: Setup) {
  (usual, next) = (
    proposals.next(setup.cafe, setup.robot),
    proposals.next(setup.cafe, setup.robot, shorten: true),
  )
  if usual is not none {
    expect next == usual and usual?.purpose != :shorten_route
    return
  }

  shown = overview.of(setup.cafe)
  for load in [Load.empty, Load.soup] {
    open = setup.layout.lengths_of(open_costs(setup, shown, load).keys())
    savings = tables.filter_map(name => {
      route_cm = try setup.layout.least_cost(setup.layout.lengths_of(setup.passed(load)), name)
      least_cm = try setup.layout.least_cost(open, name)
      if route_cm - least_cm > least_cm / 4 { (name, route_cm - least_cm) } else { none }
    })

    (name, _) = savings.max_by(saving => saving.1) else continue
    proposal = next else panic("a route is a detour")
    expect proposal.purpose is :shorten_route and proposal.load == load

    way = told.shortcut(setup.cafe, load) else panic("a route is a detour")
    stop = way.find_where(place => place == name) else panic("the way misses its table")
    parts = expect_cheapest(setup, open, name, way[..stop + 1], way[stop..])
    expect proposal.path.join("-") == shortest_piece(setup.log, way, load)
    expect proposal.tests.map(part => name_of(part)).sorted()
      == Set.of(parts.filter(part => not has_passed(setup.log, load, part))).keys().sorted()
    expect proposal.path == proposals.next(setup.cafe, shorten: true)?.path
    if setup.robot is some(at) { expect_approach(setup, at, proposal) }
    return
  }

  expect next is none
}
