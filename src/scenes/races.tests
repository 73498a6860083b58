// Several people report at the same time.
import tasks
import server/scenarios
import ../samples { sketch }
import ../scenes {
  drive_now, hire, open_ring, open_with_plan, post_drive, put_plan, report_of, sign_up, with_server,
}

test "a drive that races with a move never leaves its aisle approved" with scenarios {
  with_server(() => {
    (ann, max) = (sign_up("ann"), sign_up("max"))
    cafe = open_with_plan(ann, "K-T1 K-T2")
    _ = hire(ann, cafe, max, "manager")
    statuses = simulate(only: [], () => tasks.map_index(3, i => match i {
      0 => max.post("{cafe}/moves", `{"places":["T1"]}`).status()
      else => post_drive(ann, cafe, "K-T{i}-K", "soup", "clean", 1).status()
    }))

    expect statuses[0] == 201 and statuses[1] is 201 | 409 and statuses[2] == 201
    routes = max.get("{cafe}/report").json_at("approved_routes")
    expect routes.contains("T2") and not routes.contains("T1")
  })
}

test "a clean drive that races with a failure never leaves its aisle approved" with scenarios {
  with_server(() => {
    (ann, ida) = (sign_up("ann"), sign_up("ida"))
    cafe = open_with_plan(ann, "K-T1 K-T2")
    _ = hire(ann, cafe, ida, "installer")
    statuses = simulate(only: [], () => tasks.map_index(3, i => match i {
      0 => post_drive(ida, cafe, "T1-K", "empty", "blocked", 1).status()
      else => post_drive(ann, cafe, "K-T{i}-K", "soup", "clean", 1).status()
    }))

    expect statuses[0] == 201 and statuses[1] is 201 | 409 and statuses[2] == 201
    routes = ann.get("{cafe}/report").json_at("approved_routes")
    expect routes.contains("T2") and not routes.contains("T1")
  })
}

test "two stops that race never leave either's aisle approved" with scenarios {
  with_server(() => {
    (ann, ida) = (sign_up("ann"), sign_up("ida"))
    cafe = open_with_plan(ann, "K-T1 K-T2")
    _ = hire(ann, cafe, ida, "installer")
    statuses = simulate(only: [], () => tasks.map_index(2, i => match i {
      0 => post_drive(ida, cafe, "K-T1-K-T2-K", "empty", "blocked", 1, reached: 2).status()
      else => post_drive(ann, cafe, "K-T2-K-T1-K", "empty", "blocked", 1, reached: 2).status()
    }))

    expect statuses == [201, 201]
    expect ann.get("{cafe}/report").json_at("approved_routes") == "[]"
  })
}

test "a clean drive that races with a blame never leaves the other way approved" with scenarios {
  with_server(() => {
    (ann, ida) = (sign_up("ann"), sign_up("ida"))
    cafe = open_ring(ann)
    _ = hire(ann, cafe, ida, "installer")
    drive_now(ida, cafe, "K-T1", "empty", "blocked")
    statuses = simulate(only: [], () => tasks.map_index(2, i => match i {
      0 => post_drive(ida, cafe, "K-T1", "empty", "blocked", 4).status()
      else => post_drive(ann, cafe, "K-T2-T1-K", "soup", "clean", 4).status()
    }))

    expect statuses[0] == 201 and statuses[1] is 201 | 409
    expect report_of(ann, cafe).approved_routes.is_empty()
  })
}

test "of the plans that race from one revision, just one is taken" with scenarios {
  with_server(() => {
    installers = [sign_up("ann"), sign_up("bob"), sign_up("ida")]
    cafe = open_with_plan(installers[0], "K-T0")
    for other in installers[1..] { _ = hire(installers[0], cafe, other, "installer") }
    statuses = simulate(only: [], () => tasks.map_index(3, i => {
      put_plan(installers[i], cafe, sketch("K-T0 K-T{i + 1}"), 1).status()
    }))

    expect statuses.sorted() == [200, 409, 409]
    expect statuses.find(200) is some(winner)
      and installers[0].get("{cafe}/plan").text_at("plan.tables.1") == "T{winner + 1}"
  })
}
