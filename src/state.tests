// These tests break each rule in `State.rules` on purpose. The routes never do, so nothing else
// would notice if a rule were weakened or removed.
import ./samples { sketch }

// Returns whether the rules let `user_id` make this edit, when Ann owns the restaurant "cafe",
// which Max manages.
fn is_allowed<E>(user_id: Str, make_edit: fn(edit State) fails E) -> Bool {
  var before = State {}
  add_restaurant(edit before, "cafe", "ann")
  before.roles.put(("cafe", "max"), :manager)
  add_entry(edit before, "cafe", 1)
  var after = copy before, tx = saved_state.fake_tx(user_id, Moment.epoch())
  make_edit(edit after)
  saved_state.run_rules(before, after, edit tx)
  tx.broken_rule is none
}

fn add_restaurant(edit state: State, id: Str, owner: Str) {
  state.restaurants.put(id, Restaurant { owner, name: Private<RestaurantName>(id, "Cafe") })
  state.roles.put((id, owner), :owner)
}

test "only its owner adds, changes or removes a restaurant" {
  expect is_allowed("ann", state => state.restaurants.remove("cafe"))
  expect is_allowed("bo", state => add_restaurant(edit state, "diner", "bo"))
  expect not is_allowed("bo", state => state.restaurants.remove("cafe"))
  expect not is_allowed("bo", state => add_restaurant(edit state, "cafe", "bo"))
  expect not is_allowed("bo", state => add_restaurant(edit state, "diner", "ann"))
}

test "a member owns at most 200 restaurants" {
  expect is_allowed("ann", state => for i in 1..200 { add_restaurant(edit state, "{i}", "ann") })
  expect not is_allowed(
    "ann",
    state => for i in 1..201 { add_restaurant(edit state, "{i}", "ann") },
  )
}

test "only the owner gives a role, or takes another's away" {
  expect is_allowed("ann", state => state.roles.put(("cafe", "max"), :installer))
  expect is_allowed("max", state => state.roles.remove(("cafe", "max")))
  expect not is_allowed("max", state => state.roles.put(("cafe", "max"), :installer))
  expect not is_allowed("max", state => state.roles.remove(("cafe", "ann")))
  expect not is_allowed("bo", state => state.roles.put(("cafe", "bo"), :manager))
}

test "a restaurant has at most 50 people" {
  expect is_allowed("ann", state => for i in 2..50 { state.roles.put(("cafe", "{i}"), :manager) })
  expect not is_allowed(
    "ann",
    state => for i in 2..51 { state.roles.put(("cafe", "{i}"), :manager) },
  )
}

fn add_floor(edit state: State, id: Str, owner: Str) {
  state.floors.put(id, Private(owner, Floor(sketch("K-T1"))))
  add_entry(edit state, id, 2)
}

test "only a restaurant's people change its floor" {
  expect is_allowed("max", state => add_floor(edit state, "cafe", "cafe"))
  expect not is_allowed("bo", state => add_floor(edit state, "cafe", "cafe"))
  expect not is_allowed("max", state => add_floor(edit state, "cafe", "diner"))
}

fn add_entry(edit state: State, id: Str, revision: Int, by: Str = "ann") {
  state.history.put((id, revision), Private(id, Entry { by, at: Moment.epoch(), event: :plan }))
}

test "each change to a floor is in its history" {
  expect not is_allowed(
    "ann",
    state => state.floors.put("cafe", Private("cafe", Floor(sketch("K-T1")))),
  )
}

test "its people add to a restaurant's history, and nobody rewrites it" {
  expect is_allowed("max", state => add_entry(edit state, "cafe", 2))
  expect is_allowed("ann", state => state.remove_restaurant("cafe"))
  expect not is_allowed("bo", state => add_entry(edit state, "cafe", 2))
  expect not is_allowed("ann", state => add_entry(edit state, "cafe", 1, "max"))
  expect not is_allowed("ann", state => state.history.remove(("cafe", 1)))
}

test "a history has at most 20,000 entries" {
  expect is_allowed("ann", state => add_entry(edit state, "cafe", 20_000))
  expect not is_allowed("ann", state => add_entry(edit state, "cafe", 20_001))
}
