// These tests find each route by themselves, including any that's added later.
import json
import server/access_test { Customer }
import server/request_search
import server/scenarios
import ./samples { move_in, sketch }
import ./scenes { hire, log_in, open_restaurant, post_drive, put_plan, sign_up, with_server }

fn set_up_customer(name: Str) -> Customer {
  (owner, spare) = (sign_up(name), log_in(name))
  (manager, installer) = (sign_up("{name}-manager"), sign_up("{name}-installer"))
  cafe = open_restaurant(owner)
  _ = hire(owner, cafe, manager, "manager")
  installer_id = hire(owner, cafe, installer, "installer")
  _ = put_plan(owner, cafe, sketch("K-{name} {name}-T1 {name}-T2"))
  _ = post_drive(owner, cafe, "K-{name}-T1-{name}-K", "soup", "clean", 1)
  _ = post_drive(owner, cafe, "K-{name}-T2-{name}", "empty", "blocked", 2)
  for seen in [3, 4] {
    _ = post_drive(owner, cafe, "{name}-T1", "soup", "spilled", seen)
  }

  _ = post_drive(owner, cafe, "K-{name}-T1", "soup", "spilled", 5, reached: 1)
  _ = manager.get("{cafe}/next-drive?at={name}")
  _ = owner.post("{cafe}/moves", json.encode(move_in("K-{name}")))
  _ = manager.post(
    "{cafe}/moves",
    json.object().put("places", ["T1", "T2"]).put("note", name).finish(),
  )
  Customer {
    refused: [(manager, "PUT /restaurants/:id/plan"), (manager, "POST /restaurants/:id/drives")],
    people: [owner, manager],
    leavers: [
      (spare, spare.new_request("POST", "/logout", "")),
      (installer, owner.new_request("DELETE", "{cafe}/people/{installer_id}", "")),
    ],
  }
}

test "each route keeps customers apart" with scenarios {
  set_time_limit(5m)

  // An installer works for many restaurants, so an owner may add any account by its name.
  access_test.run(with_server, set_up_customer, [
    :shared_input("POST /restaurants/:id/people", "name"),
  ])
}

// This fails if a generated request breaks a rule in state.stet, causes a panic or gets a 500.
test "no sequence of requests breaks a rule" (seed: request_search.Seed) with scenarios {
  request_search.run(with_server, seed, set_up_customer)
}
