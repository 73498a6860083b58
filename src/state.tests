// These tests break each rule in `State.rules` on purpose. The routes never do, so nothing else
// would notice if a rule were weakened or removed.
import ./drive
import ./overview
import ./plan { Place, Plan }
import ./samples { driven, move_in, record, sketch }

// Returns the rule that `user_id` breaks by this edit, or "" if there's none. Ann owns the
// restaurant "cafe", which Max manages and Ida installs, and its floor is at its first plan.
fn broken_by<E>(user_id: Str, make_edit: fn(edit State) fails E) -> Text {
  broken_from(first_floor(), user_id, make_edit)
}

// The same from any floor, with more events before the first in its history.
fn broken_from<E>(
  saved: Floor,
  user_id: Str,
  make_edit: fn(edit State) fails E,
  earlier: [Event] = [],
) -> Text {
  var before = State {}
  add_restaurant(edit before, "cafe", "ann")
  before.roles.put(("cafe", "max"), :manager)
  before.roles.put(("cafe", "ida"), :installer)
  for at, event in earlier {
    before.history.put(("cafe", -at), Private("cafe", Entry {
      by: "ann",
      at: Moment.epoch(),
      event,
    }))
  }

  save(edit before, saved, "ann", :plan)
  var after = copy before, tx = saved_state.fake_tx(user_id, Moment.epoch())
  make_edit(edit after)
  saved_state.run_rules(before, after, edit tx)
  if tx.broken_rule is some(name) { "{name}" } else { "" }
}

fn is_allowed<E>(user_id: Str, make_edit: fn(edit State) fails E) -> Bool {
  broken_by(user_id, make_edit) == ""
}

fn first_floor() -> Floor { Floor(sketch("K-T1 K-T2")) }

fn save(edit state: State, take changed: Floor, by: Str, take event: Event) {
  state.history.put(("cafe", changed.revision), Private("cafe", Entry {
    by,
    at: Moment.epoch(),
    event,
  }))

  state.floors.put("cafe", Private("cafe", changed))
}

fn add_restaurant(edit state: State, id: Str, owner: Str) {
  state.restaurants.put(id, Restaurant { owner, name: Private<RestaurantName>(id, "Cafe") })
  state.roles.put((id, owner), :owner)
}

test "only its owner adds, changes or removes a restaurant" {
  expect is_allowed("ann", state => state.restaurants.remove("cafe"))
  expect is_allowed("bo", state => add_restaurant(edit state, "diner", "bo"))
  expect not is_allowed("bo", state => state.restaurants.remove("cafe"))
  expect not is_allowed("bo", state => add_restaurant(edit state, "cafe", "bo"))
  expect not is_allowed("bo", state => add_restaurant(edit state, "diner", "ann"))
}

test "a member owns at most 200 restaurants" {
  expect is_allowed("ann", state => for i in 1..200 { add_restaurant(edit state, "{i}", "ann") })
  expect not is_allowed(
    "ann",
    state => for i in 1..201 { add_restaurant(edit state, "{i}", "ann") },
  )
}

test "only the owner gives a role, or takes another's away" {
  expect is_allowed("ann", state => state.roles.put(("cafe", "max"), :installer))
  expect is_allowed("max", state => state.roles.remove(("cafe", "max")))
  expect not is_allowed("max", state => state.roles.put(("cafe", "max"), :installer))
  expect not is_allowed("max", state => state.roles.remove(("cafe", "ann")))
  expect not is_allowed("bo", state => state.roles.put(("cafe", "bo"), :manager))
}

test "a restaurant has at most 50 people" {
  expect is_allowed("ann", state => for i in 3..50 { state.roles.put(("cafe", "{i}"), :manager) })
  expect not is_allowed(
    "ann",
    state => for i in 3..51 { state.roles.put(("cafe", "{i}"), :manager) },
  )
}

fn moved_floor() -> Floor {
  var changed = first_floor()
  changed.move_furniture(move_in("K-T1"))
  changed
}

fn save_move(edit state: State, by: Str) {
  save(edit state, moved_floor(), by, :move(move_in("K-T1")))
}

test "only a restaurant's people change its floor" {
  rule = "only a restaurant's people change its floor"
  expect is_allowed("max", state => save_move(edit state, "max"))
  expect broken_by("bo", state => save_move(edit state, "bo")) == rule
  expect broken_by("max", state => {
    save_move(edit state, "max")
    state.floors.put("cafe", Private("diner", moved_floor()))
  }) == rule
}

fn add_entry(edit state: State, id: Str, revision: Int, by: Str = "ann") {
  state.history.put((id, revision), Private(id, Entry {
    by,
    at: Moment.epoch(),
    event: :move(move_in("K-T1")),
  }))
}

test "each change to a floor is in its history" {
  rule = "each change to a floor is in its history"
  expect broken_by("ann", state => state.floors.put("cafe", Private("cafe", moved_floor()))) == rule
  expect broken_by("ann", state => save_move(edit state, "max")) == rule

  // Nor may a floor skip a revision, start again or go without its restaurant.
  var twice = moved_floor()
  twice.move_furniture(move_in("K-T2"))
  expect broken_by("ann", state => save(edit state, twice, "ann", :move(move_in("K-T2")))) == rule
  expect broken_by("ann", state => {
    add_entry(edit state, "cafe", 2)
    if each(true, false) {
      state.floors.remove("cafe")
    } else {
      state.floors.put("cafe", Private("cafe", Floor(sketch("K-T3"))))
    }
  }) == rule
}

// Saves a floor on which soup has passed to T1 and back, whatever the event says.
fn broken_by_pass(user_id: Str, event: Event) -> Text {
  var changed = first_floor()
  record(edit changed, "K-T1-K", :soup, :clean)
  broken_by(user_id, state => save(edit state, changed, user_id, event))
}

test "only an installer reports a plan or a drive" {
  rule = "only an installer reports a plan or a drive"
  event: Event = :drive(driven("K-T1-K", :soup, :clean))
  expect broken_by_pass(each("ann", "ida"), event) == ""
  expect broken_by_pass("max", event) == rule
  expect broken_by("max", state => save(edit state, moved_floor(), "max", :plan)) == rule
}

test "a floor gains a pass only where a drive got through" {
  rule = "a floor gains a pass only where a drive got through"
  false_events: List<Event> = [
    :plan,
    :move(move_in("K-T1")),
    :drive(driven("K-T1-K", :empty, :clean)),
    :drive(driven("K-T1-K", :soup, :spilled)),
    :drive(Drive { ..driven("K-T1-K", :soup, :spilled), reached: 1 }),
    :drive(driven("K-T1", :soup, :clean)),
    :drive(driven("T1-K-T1", :soup, :clean)),
    :drive(driven("K-T2-K", :soup, :clean)),
  ]

  for event in false_events { expect broken_by_pass("ida", event) == rule }
  stopped_later = Drive { ..driven("K-T1-K-T2", :soup, :spilled), reached: 2 }
  expect broken_by_pass("ida", :drive(stopped_later)) == ""
}

test "its people add to a restaurant's history, and nobody rewrites it" {
  expect is_allowed("max", state => add_entry(edit state, "cafe", 2))
  expect is_allowed("ann", state => state.remove_restaurant("cafe"))
  expect not is_allowed("bo", state => add_entry(edit state, "cafe", 2))
  expect not is_allowed("ann", state => add_entry(edit state, "cafe", 1, "max"))
  expect not is_allowed("ann", state => state.history.remove(("cafe", 1)))
}

test "a history has at most 20,000 entries" {
  expect is_allowed("ann", state => add_entry(edit state, "cafe", 20_000))
  expect not is_allowed("ann", state => add_entry(edit state, "cafe", 20_001))
}

test "a history is full once it holds 1,020,000 names, whatever they're in" {
  set_time_limit(2m)
  (aisle_count, place_count, is_full) = (each(0, 800), each(0, 400), each(false, true))
  path = samples.path(each("K-T1", "K-T1-K-T2-K"))
  rest = 1_020_000 - 2 * aisle_count - place_count - path.size - if is_full { 0 } else { 1 }
  events: List<Event> = [
    :move(Move {
      aisles: List.filled(aisle_count, move_in("K-T1").aisles[0]),
      places: List.filled(place_count, "T1"),
    }),
    :drive(Drive { path, load: :soup, outcome: :clean }),
    :move(Move { places: List.filled(rest, "K") }),
  ]

  refusal = broken_from(first_floor(), "ann", state => save_move(edit state, "ann"), events)
  expect refusal == if is_full { "This restaurant's history is full." } else { "" }
}

test "a restaurant whose history has run past the limit can be deleted" {
  var over = full_floor([driven("K-T1-K", :soup, :clean)])
  over.move_furniture(move_in("K-T1"))
  expect broken_from(over, "ann", state => state.remove_restaurant("cafe")) == ""
}

// A floor at revision 20,000, whose last changes were these drives.
fn full_floor(drives: [Drive], take first: Floor = first_floor()) -> Floor {
  var full = first
  while full.revision < 20_000 - drives.size { full.move_furniture(move_in("K-T2")) }
  for each_drive in drives {
    full.record(Drive { ..each_drive, seen: full.revision }, :has_room)
  }

  full
}

test "a full history still takes a move or a spill on an approved route" {
  full = full_floor([driven("K-T1-K", :soup, :clean)])
  spill = driven("K-T1", :soup, :spilled, full.revision)
  var moved = copy full, spilled = copy full
  moved.move_furniture(move_in("K-T1"))
  spilled.record(spill, :full)
  expect broken_from(full, "max", state => save(edit state, moved, "max", :move(move_in("K-T1"))))
    == ""
  expect broken_from(full, "ida", state => save(edit state, spilled, "ida", :drive(spill))) == ""
}

const walks: List<Text> = ["K-T1-K", "K-T2-K", "K-T1-K-T2-K", "K-T1", "T2-K", "T1-K-T2"]

type Walk = Int where 0 <= it < 6
type Change = drive(Walk, Load, drive.Outcome) | stop(Walk, Size) | move(Walk) | replan(Bool)

fn apply(edit current: Floor, change: Change) -> Event {
  match change {
    :drive(walk, load, outcome) => {
      carried: Load = if outcome is :spilled { :soup } else { load }
      done = driven(walks[walk], carried, outcome, current.revision)
      current.record(done, :full)
      :drive(done)
    }
    :stop(walk, choice) => {
      failure = driven(walks[walk], :soup, :spilled, current.revision)
      stopped = Drive { ..failure, reached: choice % (failure.path.size - 1) }
      current.record(stopped, :full)
      :drive(stopped)
    }
    :move(walk) => {
      current.move_furniture(move_in(walks[walk]))
      :move(move_in(walks[walk]))
    }
    :replan(is_smaller) => {
      current.replan(sketch(if is_smaller { "K-T2" } else { "K-T1 K-T2 K-T3" }), :full)
      :plan
    }
  }
}

// Each change that's let in uses up a pass, so there can't be many.
test "no limit keeps a route approved, and past the limit a floor only loses passes" (
  proven: List<(Walk, Load)>,
  changes: List<Change>,
) {
  set_time_limit(2m)
  var saved =
    full_floor(proven.first_items(4).map(((walk, load)) => driven(walks[walk], load, :clean)))
  for change in changes.first_items(10) {
    // The floor itself refuses a drive or a move over an aisle that has left the plan.
    if change is :drive(walk, ..) | :stop(walk, _) | :move(walk)
        and walks[walk].contains("T1")
        and not saved.plan.tables.has("T1") {
      continue
    }

    var changed = copy saved
    event = apply(edit changed, change)
    if broken_from(saved, "ann", state => save(edit state, changed, "ann", event)) == "" {
      expect passes(saved).has_all(passes(changed)) and passes(saved) != passes(changed)
      saved = changed
    } else {
      deserved = overview.of(changed).approved_routes
      expect overview.of(saved).approved_routes.all(route => deserved.has(route))
    }
  }
}

fn passes(current: Floor) -> Set<(Load, Part)> {
  Set.of(
    current.results.standings.keys()
      .filter(((load, part)) => current.results.has_passed(load, part))
  )
}

const loop_aisles = "K-T1 K-T2 K-a a-T1"
const loop_walks: List<Text> = ["K-T1-K", "K-T2-K", "K-a-K", "K-a-T1-K", "T1-K-T1", "a-T1-a"]

// Any of the four places may be the kitchen, and any of the others a table. An aisle may be left
// out, which takes back passes and so gets the plan in.
data Recasting { kitchen: u8, is_table: [Bool; 4], left_out: u8 }

fn Recasting.plan(self) -> Plan {
  names = samples.path("K-T1-T2-a")
  var drawn = Plan { kitchen: names[@kitchen % 4], tables: [], aisles: sketch(loop_aisles).aisles }
  for at, name in names {
    if name == drawn.kitchen { continue }
    if @is_table[at] { drawn.tables.push(name) } else { drawn.waiting_spots.push(name) }
  }

  if @left_out % 8 < 4 { _ = drawn.aisles.remove(@left_out % 8) }
  drawn
}

// Each has the kitchen that its route begins at.
fn approvals(current: Floor) -> Set<(Place, Place, Load)> {
  Set.of(overview.of(current).approved_routes.map(it => (it.out[0], it.table, it.load)))
}

test "whatever a plan makes of its places, a full history gains no approval and keeps none it ends" (
  proven: [(Walk, Load); 4],
  recastings: List<Recasting>,
) {
  set_time_limit(2m)
  drives = proven.map(((walk, load)) => driven(loop_walks[walk], load, :clean))
  full = full_floor(drives, Floor(sketch(loop_aisles)))

  // Each plan is tried on the floor that had all its passes, and after the plans before it.
  var latest = copy full
  for recasting in recastings.first_items(8) {
    _ = after_plan(full, recasting.plan())
    latest = after_plan(latest, recasting.plan())
  }
}

// Returns the floor that's left once the rules have taken or refused the plan.
fn after_plan(full: Floor, next: Plan) -> Floor {
  var changed = copy full, with_room = copy full
  changed.replan(next, :full)
  with_room.replan(next, :has_room)
  is_taken = broken_from(full, "ann", state => save(edit state, changed, "ann", :plan)) == ""
  left = if is_taken { changed } else { copy full }
  expect approvals(full).has_all(approvals(left))
  expect approvals(with_room).has_all(approvals(left))
  left
}
