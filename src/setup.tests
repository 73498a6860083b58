import tasks
import server/scenarios
import ./samples { sketch }
import ./scenes {
  cut_power, drive_now, hire, next_for, open_restaurant, open_with, open_with_plan, post_drive,
  proposal_for, put_plan, report_of, routes_in, sign_up, with_server,
}

test "an installer enters the plan, and a manager can only read it" with scenarios {
  with_server(() => {
    (ann, max) = (sign_up("ann"), sign_up("max"))
    cafe = open_restaurant(ann)
    _ = hire(ann, cafe, max, "manager")
    expect max.get("{cafe}/plan").text_at("error") == "no_plan"

    drawn = sketch("K-a a-T1")
    expect put_plan(max, cafe, drawn).status() == 403
    expect put_plan(ann, cafe, drawn).int_at("revision") == 1

    refused = put_plan(ann, cafe, sketch("K-a a-K"))
    expect refused.status() == 422 and refused.contains("aisles[1]")
    expect max.get("{cafe}/plan").json_at("plan") == json.encode(drawn)
  })
}

test "drives and moves go in the history, and refused ones don't" with scenarios {
  with_server(() => {
    (ann, max) = (sign_up("ann"), sign_up("max"))
    cafe = open_with_plan(ann, "K-a a-T1")
    _ = hire(ann, cafe, max, "manager")
    expect post_drive(ann, cafe, "K-a-T1", "empty", "clean", 1).int_at("revision") == 2
    expect max.post("{cafe}/moves", `{"aisles":[{"from":"T1","to":"a"}]}`).int_at("revision") == 3

    expect post_drive(max, cafe, "K-a", "empty", "clean", 3).status() == 403
    expect post_drive(ann, cafe, "a-T1", "empty", "clean", 2).text_at("error") == "stale_drive"
    expect post_drive(ann, cafe, "K-T1", "empty", "clean", 3).text_at("error") == "bad_path"
    expect post_drive(ann, cafe, "K-a", "empty", "spilled", 3).text_at("error") == "bad_outcome"
    expect post_drive(ann, cafe, "K-a", "empty", "clean", 4).text_at("error") == "bad_revision"
    expect post_drive(ann, cafe, "K", "empty", "clean", 3).status() == 400
    expect max.post("{cafe}/moves", `{"places":["T2"]}`).text_at("error") == "bad_move"

    newest = max.get("{cafe}/history?limit=2")
    expect newest.text_at("entries.0.event.type") == "move"
    expect newest.json_at("entries.1.event")
      == `{"type":"drive","path":["K","a","T1"],"load":"empty","outcome":"clean"}`
    rest = max.get("{cafe}/history?from={newest.text_at("next")}")
    expect rest.int_at("entries.size") == 1 and rest.text_at("entries.0.event.type") == "plan"
  })
}

// This runs with a crash, a power loss, a full disk or a failed sync at each write in turn.
test "whatever fails, an accepted report is kept and a retry doesn't count twice" with scenarios {
  with_server(() => {
    ann = sign_up("ann")
    cafe = open_with_plan(ann, "K-T0 K-T1 K-T2")
    replies = simulate(() => tasks.map_index(3, i => drive_to_table(ann, cafe, i)))

    saved = ann.get("{cafe}/history")
    for i, reply in replies {
      if reply.end is :status(201) { expect saved.contains("T{i}") }
    }

    expect tasks.map_index(3, i => drive_to_table(ann, cafe, i)).all(reply => reply.status() == 201)
    expect ann.get("{cafe}/history").int_at("entries.size") == 4
  })
}

fn drive_to_table(installer: scenarios.TestClient, cafe: Str, number: Int) -> scenarios.Reply {
  keyed = installer.with_header("idempotency-key", "key-{number}")
  post_drive(keyed, cafe, "K-T{number}-K", "soup", "clean", 1)
}

test "the next drive stays the same until it's reported" with scenarios {
  with_server(() => {
    ann = sign_up("ann")
    cafe = open_with_plan(ann, "K-T1")
    for at, load in ["empty", "soup"] {
      proposed = ann.get("{cafe}/next-drive")
      expect proposed.body == ann.get("{cafe}/next-drive").body
      expect proposed.int_at("revision") == at + 1 and proposed.text_at("drive.load") == load
      expect proposed.json_at("drive.path") == `["K","T1","K"]`
      expect post_drive(ann, cafe, "K-T1-K", load, "clean", at + 1).status() == 201
    }

    expect ann.get("{cafe}/next-drive").body == `{"revision":3,"drive":null}`
  })
}

test "the manager gets the routes, and the retests after a move" with scenarios {
  with_server(() => {
    (ann, max) = (sign_up("ann"), sign_up("max"))
    cafe = open_with_plan(ann, "K-T1 K-T2")
    _ = hire(ann, cafe, max, "manager")
    _ = post_drive(ann, cafe, "K-T1-K-T2-K", "empty", "clean", 1)
    for seen in [2, 3] { _ = post_drive(ann, cafe, "K-T1", "soup", "spilled", seen) }
    _ = max.post("{cafe}/moves", `{"places":["T2"]}`)
    cut_power()

    shown = max.get("{cafe}/report")
    expect shown.json_at("approved_routes")
      == `[{"table":"T1","load":"empty","out":["K","T1"],"back":["T1","K"],"length_cm":200}]`
    expect shown.json_at("unsuitable_for_soup") == `["T1"]`
    expect shown.json_at("retests.0")
      == `{"part":{"aisle":["K","T2"]},"load":"empty","revision":5,"tables_waiting":1}`
  })
}

test "a drive that races with a move never leaves its aisle approved" with scenarios {
  with_server(() => {
    (ann, max) = (sign_up("ann"), sign_up("max"))
    cafe = open_with_plan(ann, "K-T1 K-T2")
    _ = hire(ann, cafe, max, "manager")
    statuses = simulate(only: [], () => tasks.map_index(3, i => match i {
      0 => max.post("{cafe}/moves", `{"places":["T1"]}`).status()
      else => post_drive(ann, cafe, "K-T{i}-K", "soup", "clean", 1).status()
    }))

    expect statuses[0] == 201 and statuses[1] is 201 | 409 and statuses[2] == 201
    routes = max.get("{cafe}/report").json_at("approved_routes")
    expect routes.contains("T2") and not routes.contains("T1")
  })
}

test "a clean drive that races with a failure never leaves its aisle approved" with scenarios {
  with_server(() => {
    (ann, ida) = (sign_up("ann"), sign_up("ida"))
    cafe = open_with_plan(ann, "K-T1 K-T2")
    _ = hire(ann, cafe, ida, "installer")
    statuses = simulate(only: [], () => tasks.map_index(3, i => match i {
      0 => post_drive(ida, cafe, "T1-K", "empty", "blocked", 1).status()
      else => post_drive(ann, cafe, "K-T{i}-K", "soup", "clean", 1).status()
    }))

    expect statuses[0] == 201 and statuses[1] is 201 | 409 and statuses[2] == 201
    routes = ann.get("{cafe}/report").json_at("approved_routes")
    expect routes.contains("T2") and not routes.contains("T1")
  })
}

test "after a power failure, older drives are still shut out and a hunt goes on" with scenarios {
  with_server(() => {
    ann = sign_up("ann")
    cafe = open_with_plan(ann, "K-T1 K-T2 K-T3 K-T4")
    var longer = sketch("K-T1 K-T2 K-T3 K-T4")
    longer.aisles[0].length_cm = 150
    expect put_plan(ann, cafe, longer).status() == 200
    expect ann.post("{cafe}/moves", `{"places":["T2"]}`).status() == 201
    expect post_drive(ann, cafe, "K-T3-K", "soup", "spilled", 3).status() == 201
    (shown, proposed) = (ann.get("{cafe}/report"), ann.get("{cafe}/next-drive"))
    expect proposed.text_at("drive.purpose") == "locate_trouble"

    cut_power()
    expect ann.get("{cafe}/report").body == shown.body
    expect ann.get("{cafe}/next-drive").body == proposed.body

    // The plan, the move and the spill each came just after the revision that's quoted here.
    for i in 1..=3 {
      expect post_drive(ann, cafe, "K-T{i}-K", "soup", "clean", i).text_at("error") == "stale_drive"
      expect post_drive(ann, cafe, "K-T{i}-K", "soup", "clean", i + 1).status() == 201
    }

    expect post_drive(ann, cafe, "K-T4-K", "soup", "clean", 1).status() == 201
    expect ann.get("{cafe}/report").int_at("approved_routes.size") == 8
  })
}

test "a spill still counts if furniture has since moved further along its path" with scenarios {
  is_removed = each(false, true)
  with_server(() => {
    ann = sign_up("ann")
    cafe = open_with_plan(ann, "K-T1 T1-T2")
    expect post_drive(ann, cafe, "K-T1-K", "soup", "clean", 1).status() == 201
    changed = if is_removed {
      put_plan(ann, cafe, sketch("K-T1"))
    } else {
      ann.post("{cafe}/moves", `{"places":["T2"]}`)
    }

    expect changed.int_at("revision") == 3
    cut_power()

    spill = post_drive(ann, cafe, "K-T1-T2-T1-K", "soup", "spilled", 2)
    expect ann.get("{cafe}/report").json_at("approved_routes")
      == `[{"table":"T1","load":"empty","out":["K","T1"],"back":["T1","K"],"length_cm":200}]`
    expect spill.status() == 201
  })
}

test "a move that repeats itself takes no more room for that" with scenarios {
  with_server(() => {
    ann = sign_up("ann")
    cafe = open_with_plan(ann, "K-T1")
    padded = Move {
      aisles: List.filled(500, plan.Ends { from: "K", to: "T1" }),
      places: samples.path("T1-K-".repeat(2_000) + "T1"),
    }

    expect ann.post("{cafe}/moves", json.encode(padded)).status() == 201
    expect ann.get("{cafe}/history").json_at("entries.0.event")
      == `{"type":"move","aisles":[{"from":"K","to":"T1"}],"places":["T1","K"],"note":""}`

    // A refusal still points into the list that was sent.
    expect ann.post("{cafe}/moves", `{"places":["T1","T1","T9"]}`).contains("places[2]")
  })
}

test "one move can name every aisle and place of the largest plan" with scenarios {
  with_server(() => {
    names = List.filled_by(400, i => if i == 0 { "K" } else { i.zero_pad(64) })
    aisles = List.filled_by(800, i => "{names[i % 400]}-{names[(i + 1 + i / 400) % 400]}").join(" ")
    everything = Move {
      aisles: sketch(aisles).lengths().keys(),
      places: samples.path(names.join("-")),
    }

    ann = sign_up("ann")
    expect ann.post("{open_with_plan(ann, aisles)}/moves", json.encode(everything)).status() == 201
  })
}

test "a report with very long routes isn't cut off by the CPU limit" with scenarios {
  set_time_limit(2m)
  with_server(() => {
    // Quotes make the JSON slower to write.
    quotes = `"`.repeat(60)
    row = List.filled_by(400, i => if i == 0 { "K" } else { "T{i}{quotes}" })
    ann = sign_up("ann")
    cafe = open_with_plan(ann, List.filled_by(399, i => row[i..i + 2].join("-")).join(" "))
    way = row + row.reversed()[1..]
    for at in 0..way.size - 2 by 49 {
      piece = way[at..].first_items(51).join("-")
      expect post_drive(ann, cafe, piece, "soup", "clean", 1).status() == 201
    }

    expect ann.get("{cafe}/report").status() == 200
  })
}

test "a drive that a guest blocked is tried again, and its table is approved" with scenarios {
  with_server(() => {
    ann = sign_up("ann")
    cafe = open_with_plan(ann, "K-T1")
    for (load, purpose, outcome) in [
      ("empty", "prove_route", "blocked"),
      ("empty", "locate_trouble", "clean"),
      ("soup", "prove_route", "clean"),
    ] {
      expect next_for(ann, cafe) == "K-T1-K {load} {purpose}"
      drive_now(ann, cafe, "K-T1-K", load, outcome)
      expect ann.get("{cafe}/report").json_at("trouble") == "[]"
    }

    expect ann.get("{cafe}/report").int_at("approved_routes.size") == 2
  })
}

test "a turn that fails its repeat is blamed once its aisles have passed" with scenarios {
  with_server(() => {
    ann = sign_up("ann")
    cafe = open_with_plan(ann, "K-T1")
    drive_now(ann, cafe, "K-T1-K", "empty", "blocked")
    for (places, outcome) in [("K-T1-K", "blocked"), ("K-T1", "clean"), ("T1-K", "clean")] {
      expect next_for(ann, cafe) == "{places} empty locate_trouble"
      drive_now(ann, cafe, places, "empty", outcome)
    }

    shown = ann.get("{cafe}/report")
    expect shown.json_at("trouble")
      == `[{"part":{"turn":["K","T1","K"]},"load":"empty","outcome":"blocked","revision":5}]`
    expect shown.json_at("unreachable") == `["T1"]` and next_for(ann, cafe) is none
  })
}

test "clean aisles don't get a turn blamed before its repeat, which outlasts a restart"
    with scenarios {
  with_server(() => {
    ann = sign_up("ann")
    cafe = open_with_plan(ann, "K-T1")
    drive_now(ann, cafe, "K-T1-K", "empty", "blocked")
    for places in ["K-T1", "T1-K"] { drive_now(ann, cafe, places, "empty", "clean") }

    shown = ann.get("{cafe}/report")
    expect shown.json_at("trouble") == "[]" and shown.json_at("unreachable") == "[]"
    expect shown.json_at("is_finished") == "false"
    expect next_for(ann, cafe) == "K-T1-K empty locate_trouble"

    cut_power()
    expect next_for(ann, cafe) == "K-T1-K empty locate_trouble"
  })
}

test "an aisle is blamed for its second spill, and not its first" with scenarios {
  with_server(() => {
    ann = sign_up("ann")
    cafe = open_with_plan(ann, "K-T1")
    drive_now(ann, cafe, "K-T1-K", "soup", "clean")
    drive_now(ann, cafe, "K-T1", "soup", "spilled")

    once = ann.get("{cafe}/report")
    expect once.json_at("trouble") == "[]"
    expect once.json_at("approved_routes")
      == `[{"table":"T1","load":"empty","out":["K","T1"],"back":["T1","K"],"length_cm":200}]`
    expect once.json_at("waiting") == `[{"table":"T1","load":"soup","tests_left":1}]`
    expect next_for(ann, cafe) == "K-T1 soup locate_trouble"

    drive_now(ann, cafe, "K-T1", "soup", "spilled")
    twice = ann.get("{cafe}/report")
    expect twice.json_at("trouble")
      == `[{"part":{"aisle":["K","T1"]},"load":"soup","outcome":"spilled","revision":4}]`
    expect twice.json_at("unsuitable_for_soup") == `["T1"]`
  })
}

test "after a move, the report lists the tests of a way that was never driven" with scenarios {
  with_server(() => {
    ann = sign_up("ann")
    cafe = open_with_plan(ann, "K-T1 K-a a-T1")
    drive_now(ann, cafe, "K-a-T1-a-K", "soup", "clean")
    expect ann.post("{cafe}/moves", `{"places":["a"]}`).status() == 201

    shown = ann.get("{cafe}/report")
    expect shown.int_at("waiting.0.tests_left") == 3 and shown.int_at("waiting.1.tests_left") == 3
    expect shown.json_at("retests") == "[]"

    parts: List<Part> = [:aisle("K", "T1"), :turn("K", "T1", "K"), :aisle("T1", "K")]
    entries = ["empty", "soup"].flat_map(load => parts.map(part => {
      json.object().put("part", part).put("load", load).put("tables_waiting", 1).finish()
    }))

    expect shown.json_at("other_tests") == "[{entries.join(",")}]"
  })
}

test "a stop has to be before the last place of a failed drive" with scenarios {
  with_server(() => {
    ann = sign_up("ann")
    (cafe, round) = (open_with_plan(ann, "K-a a-T1 a-T2"), "K-a-T1-a-K-a-T2-a-K")
    for (outcome, reached) in [("blocked", 8), ("blocked", Int.max_value()), ("clean", 0)] {
      refused = post_drive(ann, cafe, round, "empty", outcome, 1, reached)
      expect refused.status() == 422 and refused.text_at("error") == "bad_reached"
    }

    expect post_drive(ann, cafe, round, "empty", "blocked", 1, -1).status() == 400
    expect post_drive(ann, cafe, "K-a-T1-T2", "empty", "blocked", 1, 1).text_at("error")
      == "bad_path"
    expect post_drive(ann, cafe, round, "empty", "blocked", 1, 7).int_at("revision") == 2
  })
}

test "a stopped drive approves the tables before the stop" with scenarios {
  with_server(() => {
    ann = sign_up("ann")
    cafe = open_with_plan(ann, "K-a a-T1 a-T2")
    stopped = post_drive(ann, cafe, "K-a-T1-a-K-a-T2-a-K", "empty", "blocked", 1, reached: 5)
    expect stopped.int_at("revision") == 2

    shown = ann.get("{cafe}/report")
    expect shown.json_at("approved_routes")
      == `[{"table":"T1","load":"empty","out":["K","a","T1"],"back":["T1","a","K"],"length_cm":400}]`
    expect shown.json_at("waiting.0") == `{"table":"T2","load":"empty","tests_left":5}`
    expect next_for(ann, cafe) == "K-a-T2 empty locate_trouble"

    cut_power()
    expect next_for(ann, cafe) == "K-a-T2 empty locate_trouble"
    expect ann.get("{cafe}/history").int_at("entries.0.event.reached") == 5
  })
}

test "the aisle after a stop fails, even if that drive had passed it" with scenarios {
  with_server(() => {
    ann = sign_up("ann")
    cafe = open_with_plan(ann, "K-a a-T1 a-T2")
    drive_now(ann, cafe, "K-a-T1-a-K-a-T2-a-K", "empty", "blocked", reached: 4)

    shown = ann.get("{cafe}/report")
    expect shown.json_at("approved_routes") == "[]"
    expect shown.json_at("waiting.0") == `{"table":"T1","load":"empty","tests_left":1}`
    expect next_for(ann, cafe) == "a-K-a empty locate_trouble"
  })
}

const soup_tests_from_b = `[{"part":{"turn":["a","b","T1"]},"load":"soup","tables_waiting":1},`
  + `{"part":{"aisle":["b","T1"]},"load":"soup","tables_waiting":1}]`

test "a late stop counts, though its clean piece is stale" with scenarios {
  with_server(() => {
    ann = sign_up("ann")
    (cafe, trip) = (open_with_plan(ann, "K-a a-b b-T1"), "K-a-b-T1-b-a-K")
    drive_now(ann, cafe, trip, "soup", "clean")
    expect ann.post("{cafe}/moves", json.encode(samples.move_in("K-a"))).status() == 201

    refused = post_drive(ann, cafe, trip, "soup", "spilled", 2, reached: 0)
    expect refused.status() == 409 and refused.text_at("error") == "stale_drive"
    expect post_drive(ann, cafe, trip, "soup", "spilled", 2, reached: 2).int_at("revision") == 4

    shown = ann.get("{cafe}/report")
    for load in ["empty", "soup"] {
      expect shown.json_at("retests").contains(`{"part":{"aisle":["K","a"]},"load":"` + load)
    }

    expect shown.json_at("other_tests") == soup_tests_from_b
    expect next_for(ann, cafe) == "a-b-T1 soup locate_trouble"
  })
}

test "two stops that race never leave either's aisle approved" with scenarios {
  with_server(() => {
    (ann, ida) = (sign_up("ann"), sign_up("ida"))
    cafe = open_with_plan(ann, "K-T1 K-T2")
    _ = hire(ann, cafe, ida, "installer")
    statuses = simulate(only: [], () => tasks.map_index(2, i => match i {
      0 => post_drive(ida, cafe, "K-T1-K-T2-K", "empty", "blocked", 1, reached: 2).status()
      else => post_drive(ann, cafe, "K-T2-K-T1-K", "empty", "blocked", 1, reached: 2).status()
    }))

    expect statuses == [201, 201]
    expect ann.get("{cafe}/report").json_at("approved_routes") == "[]"
  })
}

test "once the history is full, a stop takes passes back and gives none" with scenarios {
  set_time_limit(2m)
  with_server(() => {
    ann = sign_up("ann")
    cafe = open_with_plan(ann, "K-T1 K-T2 {patio()}")
    drive_now(ann, cafe, "K-T1-K", "soup", "clean")
    fill_history(ann, cafe)

    drive_now(ann, cafe, "K-T2-K-T1-K", "soup", "spilled", reached: 2)
    shown = ann.get("{cafe}/report")
    expect shown.json_at("approved_routes")
      == `[{"table":"T1","load":"empty","out":["K","T1"],"back":["T1","K"],"length_cm":200}]`
    expect post_drive(ann, cafe, "K-T2-K-T1-K", "soup", "spilled", shown.int_at("revision"), 2)
      .contains("history is full")
  })
}

test "the robot's place has to be in the plan, even if no drive is left" with scenarios {
  with_server(() => {
    (ann, bo) = (sign_up("ann"), sign_up("bo"))
    for cafe in [open_with_plan(ann, "K-a a-T1 a-T2"), open_with_plan(ann, "K-a")] {
      for at in ["zz", "k", "", "K".repeat(65)] {
        refused = ann.get("{cafe}/next-drive?at={at}")
        expect refused.status() == 422 and refused.text_at("error") == "bad_place"
        expect bo.get("{cafe}/next-drive?at={at}").status() == 404
      }
    }
  })
}

test "a spill is located from where the robot stopped" with scenarios {
  with_server(() => {
    ann = sign_up("ann")
    cafe = open_with_plan(ann, "K-a a-b b-T1")
    drive_now(ann, cafe, "K-a-b-T1-b-a-K", "soup", "clean")
    drive_now(ann, cafe, "K-a-b-T1-b-a-K", "soup", "spilled", reached: 2)

    once = ann.get("{cafe}/report")
    expect once.int_at("approved_routes.size") == 1
      and once.text_at("approved_routes.0.load") == "empty"
    expect once.json_at("waiting") == `[{"table":"T1","load":"soup","tests_left":2}]`
    expect once.json_at("other_tests") == soup_tests_from_b
    expect ann.get("{cafe}/history").json_at("entries.0.event")
      == `{"type":"drive","path":["K","a","b","T1","b","a","K"],`
        + `"load":"soup","outcome":"spilled","reached":2}`
    expect next_for(ann, cafe, "b") == "a-b-T1 soup locate_trouble by b-a"

    drive_now(ann, cafe, "a-b-T1", "soup", "spilled", reached: 1)
    expect ann.get("{cafe}/report").json_at("trouble") == "[]"
    expect next_for(ann, cafe, "b") == "b-T1 soup locate_trouble by b"

    drive_now(ann, cafe, "b-T1", "soup", "spilled", reached: 0)
    shown = ann.get("{cafe}/report")
    expect shown.json_at("trouble")
      == `[{"part":{"aisle":["b","T1"]},"load":"soup","outcome":"spilled","revision":5}]`
    expect shown.json_at("unsuitable_for_soup") == `["T1"]`
  })
}

test "an approach is the shortest way on which an empty tray hasn't failed" with scenarios {
  with_server(() => {
    ann = sign_up("ann")
    var drawn = sketch("K-a a-T1 K-T1")
    drawn.aisles[2].length_cm = 300
    (cafe, diner) = (open_with(ann, drawn), open_with(ann, drawn))

    drive_now(ann, cafe, "K-T1", "empty", "blocked")
    expect next_for(ann, cafe, "T1") == "K-T1 empty locate_trouble by T1-a-K"

    for places in ["a-K", "K-T1"] { drive_now(ann, diner, places, "empty", "blocked") }
    expect next_for(ann, diner, "T1") == "K-T1 empty locate_trouble by T1-K"
    expect next_for(ann, diner, "a") == "K-T1 empty locate_trouble by a-T1-K"
  })
}

test "one round for each load approves a small room" with scenarios {
  with_server(() => {
    ann = sign_up("ann")
    cafe = open_with_plan(ann, "K-a a-T1 a-T2")
    expect next_for(ann, cafe) == "K-a-T1-a-K empty prove_route"
    expect not ann.get("{cafe}/next-drive").contains("approach")

    listed = report_of(ann, cafe).other_tests.filter(it => it.load is :empty)
    first = proposal_for(ann, cafe, "K") else panic("no round")
    expect proposal_for(ann, cafe, "K") == first
    expect first.path[0] == "K" and first.load is :empty and first.purpose is :prove_route
    expect ann.get("{cafe}/next-drive?at=K").json_at("drive.approach") == `["K"]`
    expect listed.size == 12 and listed.all(it => first.tests.has(it.part))
    drive_now(ann, cafe, first.path.join("-"), "empty", "clean")

    second = proposal_for(ann, cafe, first.path[first.path.size - 1]) else panic("no round")
    expect second.load is :soup
    drive_now(ann, cafe, second.path.join("-"), "soup", "clean")

    routes = report_of(ann, cafe).approved_routes
    expect routes.map(route => route.length_cm) == [400, 400, 400, 400]
    expect ann.get("{cafe}/next-drive?at=K").body == `{"revision":3,"drive":null}`
  })
}

test "a robot that's shut in is moved by hand" with scenarios {
  with_server(() => {
    ann = sign_up("ann")
    cafe = open_with_plan(ann, "K-T1 K-T2")
    for _ in 0..2 { drive_now(ann, cafe, "T1-K", "empty", "blocked") }
    expect next_for(ann, cafe, "T1") == "K-T2-K empty prove_route by hand"
    expect ann.get("{cafe}/next-drive?at=T1").contains(`"approach":null`)
    expect next_for(ann, cafe, "T2") == "T2-K-T2-K empty prove_route by T2"

    drive_now(ann, cafe, "T2-K-T2-K", "empty", "clean")
    expect ann.get("{cafe}/report").json_at("approved_routes")
      == `[{"table":"T2","load":"empty","out":["K","T2"],"back":["T2","K"],"length_cm":200}]`
  })
}

// Three tables in a row, whose routes for this load all turn round at the far end.
fn open_row(owner: scenarios.TestClient, load: Str) -> Text {
  cafe = open_with_plan(owner, "K-T1 T1-T2 T2-T3")
  drive_now(owner, cafe, "K-T1-T2-T3-T2-T1-K", load, "clean")
  cafe
}

test "a detour is only shortened on request" with scenarios {
  with_server(() => {
    ann = sign_up("ann")
    cafe = open_row(ann, "soup")
    for query in ["", "?shorten=false", "?at=T3", "?at=T3&shorten=false"] {
      expect ann.get("{cafe}/next-drive{query}").body == `{"revision":2,"drive":null}`
    }

    expect ann.get("{cafe}/next-drive?shorten=true").json_at("drive")
      == `{"path":["K","T1","K"],"load":"empty","purpose":"shorten_route",`
        + `"tests":[{"turn":["K","T1","K"]}]}`

    for load in ["empty", "soup"] {
      for places in ["K-T1-K", "T1-T2-T1"] {
        proposed = ann.get("{cafe}/next-drive?shorten=true")
        expect proposed.json_at("drive.path") == json.encode(samples.path(places))
        expect proposed.text_at("drive.load") == load
        expect ann.get("{cafe}/report").json_at("is_finished") == "true"
        drive_now(ann, cafe, places, load, "clean")
      }
    }

    expect ann.get("{cafe}/next-drive?shorten=true").body == `{"revision":6,"drive":null}`
    routes = report_of(ann, cafe).approved_routes
    expect routes.map(route => route.length_cm) == [200, 400, 600, 200, 400, 600]
  })
}

test "a drive that shortens has its approach, and asking for it saves nothing" with scenarios {
  with_server(() => {
    (ann, max) = (sign_up("ann"), sign_up("max"))
    cafe = open_row(ann, "soup")
    _ = hire(ann, cafe, max, "manager")
    url = "{cafe}/next-drive?at=T3&shorten=true"
    expected = `{"revision":2,"drive":{"path":["K","T1","K"],"load":"empty",`
      + `"purpose":"shorten_route","tests":[{"turn":["K","T1","K"]}],`
      + `"approach":["T3","T2","T1","K"]}}`
    expect ann.get(url).body == expected and max.get(url).body == expected

    cut_power()
    expect max.get(url).body == expected
    refused = ann.get("{cafe}/next-drive?at=zz&shorten=true")
    expect refused.status() == 422 and refused.text_at("error") == "bad_place"
    expect sign_up("bo").get(url).status() == 404
  })
}

test "shorten has to be true or false" with scenarios {
  with_server(() => {
    ann = sign_up("ann")
    cafe = open_row(ann, "soup")
    values = ["maybe", "", "1", "0", "on", "off", "yes", "TRUE", "False", "null", "true%20"]
    expect values.filter(it => ann.get("{cafe}/next-drive?shorten={it}").status() != 400) == []
    for query in ["shorten", "shorten=true&shorten=maybe", "shorten=maybe&shorten=true"] {
      expect ann.get("{cafe}/next-drive?{query}").status() == 400
    }

    for query in ["shorten=1", "shorten"] {
      refused = ann.get("{cafe}/next-drive?{query}")
      expect refused.text_at("message") == "shorten: it has to be true or false"
    }
  })
}

test "shorten changes nothing while a table waits" with scenarios {
  with_server(() => {
    ann = sign_up("ann")
    cafe = open_row(ann, "empty")
    for query in ["", "at=K"] {
      usual = ann.get("{cafe}/next-drive?{query}")
      expect usual.text_at("drive.load") == "soup"
        and usual.text_at("drive.purpose") == "prove_route"
      expect ann.get("{cafe}/next-drive?shorten=true&{query}").body == usual.body
    }
  })
}

// Two tables on a ring that soup has passed both ways round, at revision 3.
fn open_ring(owner: scenarios.TestClient) -> Text {
  cafe = open_with_plan(owner, "K-T1 T1-T2 T2-K")
  for places in ["K-T1-T2-K", "K-T2-T1-K"] { drive_now(owner, cafe, places, "soup", "clean") }
  cafe
}

// The same, with the aisle from K to T1 blamed for a block at revision 5.
fn open_blocked_ring(owner: scenarios.TestClient) -> Text {
  cafe = open_ring(owner)
  for _ in 0..2 { drive_now(owner, cafe, "K-T1", "empty", "blocked") }
  cafe
}

test "an aisle that's blamed for a block has to be driven again the other way" with scenarios {
  with_server(() => {
    ann = sign_up("ann")
    cafe = open_ring(ann)
    drive_now(ann, cafe, "K-T1", "empty", "blocked")
    once = report_of(ann, cafe)
    expect routes_in(once) == List.filled(4, "K-T2-T1-K") and once.trouble.is_empty()

    drive_now(ann, cafe, "K-T1", "empty", "blocked")
    twice = report_of(ann, cafe)
    expect twice.trouble.map(it => (it.part, it.revision)) == [(Part.aisle("K", "T1"), 5)]
    expect twice.approved_routes.is_empty() and not twice.is_finished
    expect twice.waiting.map(it => it.tests_left) == [1, 1, 1, 1]
    expect twice.retests.map(it => (it.part, it.load, it.revision, it.tables_waiting))
      == Load.all.map(load => (Part.aisle("T1", "K"), load, 5, 1))
    expect twice.other_tests.map(it => (it.part, it.load))
      == Load.all.map(load => (Part.turn("K", "T2", "K"), load))
  })
}

test "only a drive that began after the blame passes the other way" with scenarios {
  with_server(() => {
    ann = sign_up("ann")
    cafe = open_blocked_ring(ann)
    cut_power()

    refused = post_drive(ann, cafe, "T1-K", "soup", "clean", 4)
    expect refused.status() == 409 and refused.text_at("error") == "stale_drive"
    expect post_drive(ann, cafe, "T1-K", "soup", "clean", 5).status() == 201
    shown = report_of(ann, cafe)
    expect routes_in(shown) == List.filled(4, "K-T2-T1-K") and next_for(ann, cafe) is none
    expect shown.trouble.map(it => it.part) == [Part.aisle("K", "T1")]

    // The blame stands, so this isn't a new one.
    drive_now(ann, cafe, "K-T1", "empty", "blocked")
    expect routes_in(report_of(ann, cafe)) == routes_in(shown)
  })
}

test "the other way's first block gets its repeat, and the routes then avoid both" with scenarios {
  with_server(() => {
    ann = sign_up("ann")
    cafe = open_blocked_ring(ann)
    drive_now(ann, cafe, "T1-K", "empty", "blocked")
    expect report_of(ann, cafe).trouble.size == 1
    expect next_for(ann, cafe) == "T1-K empty locate_trouble"

    drive_now(ann, cafe, "T1-K", "empty", "blocked")
    expect report_of(ann, cafe).trouble.map(it => it.part)
      == [Part.aisle("K", "T1"), Part.aisle("T1", "K")]

    while proposal_for(ann, cafe) is some(next) {
      drive_now(ann, cafe, next.path.join("-"), next.load.name, "clean")
    }

    routes = routes_in(report_of(ann, cafe))
    expect routes.size == 4 and not routes.any(it => it.contains("K-T1") or it.contains("T1-K"))
  })
}

test "a blame for soup costs the other way its passes for a block, and not for a spill"
    with scenarios {
  with_server(() => {
    ann = sign_up("ann")
    (cafe, diner) = (open_ring(ann), open_ring(ann))
    for _ in 0..2 { drive_now(ann, cafe, "K-T1", "soup", "spilled") }
    spilled = report_of(ann, cafe)
    expect spilled.trouble.map(it => (it.part, it.load)) == [(Part.aisle("K", "T1"), Load.soup)]
    expect routes_in(spilled)[2..] == ["K-T2-T1-K", "K-T2-T1-K"] and spilled.is_finished

    for _ in 0..2 { drive_now(ann, diner, "K-T1", "soup", "blocked") }
    expect report_of(ann, diner).approved_routes.is_empty()
  })
}

test "a clean drive that races with a blame never leaves the other way approved" with scenarios {
  with_server(() => {
    (ann, ida) = (sign_up("ann"), sign_up("ida"))
    cafe = open_ring(ann)
    _ = hire(ann, cafe, ida, "installer")
    drive_now(ida, cafe, "K-T1", "empty", "blocked")
    statuses = simulate(only: [], () => tasks.map_index(2, i => match i {
      0 => post_drive(ida, cafe, "K-T1", "empty", "blocked", 4).status()
      else => post_drive(ann, cafe, "K-T2-T1-K", "soup", "clean", 4).status()
    }))

    expect statuses[0] == 201 and statuses[1] is 201 | 409
    expect report_of(ann, cafe).approved_routes.is_empty()
  })
}

test "a plan that was read before another was accepted is refused" with scenarios {
  with_server(() => {
    (ann, bob) = (sign_up("ann"), sign_up("bob"))
    cafe = open_with_plan(ann, "K-T1")
    _ = hire(ann, cafe, bob, "installer")
    expect put_plan(ann, cafe, sketch("K-T1 K-T2"), 1).status() == 200
    drive_now(ann, cafe, "K-T2-K", "soup", "clean")
    for _ in 0..2 {
      stale = put_plan(bob, cafe, sketch("K-T1 K-a"), 1)
      expect stale.status() == 409 and stale.text_at("error") == "stale_plan"
      cut_power()
    }

    for revision in [4, Int.max_value()] {
      early = put_plan(bob, cafe, sketch("K-T1 K-a"), revision)
      expect early.status() == 422 and early.text_at("error") == "bad_revision"
    }

    expect put_plan(bob, cafe, sketch("K-T1 K-a"), -1).status() == 400
    expect bob.get("{cafe}/plan").int_at("revision") == 3

    expect put_plan(bob, cafe, sketch("K-T1 K-T2 K-a"), 2).int_at("revision") == 4
    expect routes_in(report_of(ann, cafe)) == ["K-T2-K", "K-T2-K"]
  })
}

test "a first plan quotes revision 0, or none" with scenarios {
  with_server(() => {
    ann = sign_up("ann")
    cafe = open_restaurant(ann)
    expect put_plan(ann, cafe, sketch("K-T1"), 1).text_at("error") == "bad_revision"
    expect put_plan(ann, cafe, sketch("K-T1"), 0).status() == 200
    expect put_plan(ann, cafe, sketch("K-T1"), 0).text_at("error") == "stale_plan"
    expect put_plan(ann, cafe, sketch("K-T1")).status() == 200
  })
}

type Errand = drive | move | same_plan | new_plan

// Each errand may quote any revision from 0 to two past the latest.
test "a plan that quotes a revision is taken just when no plan is newer" (
  errands: List<(Errand, u8?)>,
) with scenarios {
  with_server(() => {
    ann = sign_up("ann")
    cafe = open_with_plan(ann, "K-T0")
    var aisles = "K-T0", revision = 1, planned_at = 1
    for at, (errand, choice) in errands.first_items(12) {
      if errand is :drive | :move {
        if errand is :drive {
          drive_now(ann, cafe, "K-T0", "soup", "clean")
        } else {
          expect ann.post("{cafe}/moves", `{"places":["T0"]}`).status() == 201
        }

        revision += 1
        continue
      }

      sent = if errand is :new_plan { "K-T0 K-T{at + 1}" } else { copy aisles }
      quoted = choice.map(it => Int(it) % (revision + 3))
      reply = put_plan(ann, cafe, sketch(sent), quoted)
      match quoted {
        some(seen) if seen > revision => expect reply.text_at("error") == "bad_revision"
        some(seen) if seen < planned_at => expect reply.text_at("error") == "stale_plan"
        else => {
          expect reply.status() == 200
          revision += 1
          (aisles, planned_at) = (sent, revision)
        }
      }

      expect ann.get("{cafe}/plan").body == json.encode(PlanView { revision, plan: sketch(aisles) })
    }
  })
}

test "of the plans that race from one revision, just one is taken" with scenarios {
  with_server(() => {
    installers = [sign_up("ann"), sign_up("bob"), sign_up("ida")]
    cafe = open_with_plan(installers[0], "K-T0")
    for other in installers[1..] { _ = hire(installers[0], cafe, other, "installer") }
    statuses = simulate(only: [], () => tasks.map_index(3, i => {
      put_plan(installers[i], cafe, sketch("K-T0 K-T{i + 1}"), 1).status()
    }))

    expect statuses.sorted() == [200, 409, 409]
    expect statuses.find(200) is some(winner)
      and installers[0].get("{cafe}/plan").text_at("plan.tables.1") == "T{winner + 1}"
  })
}

// Fills the history by names, with moves of the aisles that `patio` adds to the plan.
fn fill_history(owner: scenarios.TestClient, cafe: Str) {
  filler = json.encode(Move { aisles: sketch(patio()).lengths().keys() })
  while owner.post("{cafe}/moves", filler).status() == 201 {}
}

fn patio() -> Text {
  List.filled_by(780, i => "{i % 390}-{(i + 1 + i / 390) % 390}").join(" ")
}

// The patio, and an aisle from K to each of these places, such as "T1-a". Those that aren't the
// kitchen or a table are waiting spots.
fn star_plan(places: Str, kitchen: Place, tables: Str) -> Plan {
  drawn = sketch(samples.path(places).map(name => "K-{name}").join(" ") + " {patio()}")
  served = samples.path(tables)
  waiting_spots = drawn.place_set().keys().filter(name => name != kitchen and not served.has(name))
  Plan { ..drawn, kitchen, tables: served, waiting_spots }
}

fn open_star(owner: scenarios.TestClient) -> Text {
  cafe = open_with_plan(owner, "K-T1 K-T2 K-a K-b {patio()}")
  for places in ["K-T1-K", "K-T2-K", "K-a-K"] { drive_now(owner, cafe, places, "soup", "clean") }
  cafe
}

test "once the history is full, a place that changes its kind only loses approvals" with scenarios {
  set_time_limit(2m)
  with_server(() => {
    ann = sign_up("ann")
    cafe = open_star(ann)
    fill_history(ann, cafe)
    expect put_plan(ann, cafe, star_plan("T1-T2-a-b", "K", "T1")).status() == 200
    expect routes_in(report_of(ann, cafe)) == ["K-T1-K", "K-T1-K"]

    expect put_plan(ann, cafe, star_plan("T1-a-b", "K", "T1-a")).status() == 200
    shown = report_of(ann, cafe)
    expect routes_in(shown) == ["K-T1-K", "K-T1-K"]
    expect shown.waiting.map(it => "{it.table} {it.load}") == ["a empty", "a soup"]

    expect put_plan(ann, cafe, star_plan("T1-a-b", "b", "T1-a")).status() == 200
    expect report_of(ann, cafe).approved_routes.is_empty()
    refused = put_plan(ann, cafe, star_plan("T1-T2-a-b", "K", "T1-T2"))
    expect refused.status() == 409 and refused.contains("history is full")
  })
}

test "until the history is full, a place keeps its passes as it changes its kind" with scenarios {
  with_server(() => {
    ann = sign_up("ann")
    cafe = open_star(ann)
    expect put_plan(ann, cafe, star_plan("T1-a-b", "K", "T1-a")).status() == 200
    expect routes_in(report_of(ann, cafe)) == ["K-T1-K", "K-a-K", "K-T1-K", "K-a-K"]
  })
}

// The library puts words of its own before a type's, so the whole can only be judged in a reply.
test "no refusal of a bad field has a word twice in a row" with scenarios {
  with_server(() => {
    ann = sign_up("ann")
    cafe = open_with_plan(ann, "K-T1")
    var replies = List<scenarios.Reply>()
    for value in ["", "-1", "maybe"] {
      for query in ["next-drive?shorten", "history?limit", "history?from", "next-drive?at"] {
        replies.push(ann.get("{cafe}/{query}={value}"))
      }
    }

    for (route, fields) in [
      ("plan", "kitchen tables waiting_spots aisles revision"),
      ("drives", "path load outcome revision reached"),
      ("moves", "aisles places note"),
      ("people", "name role"),
    ] {
      for field in fields.words() {
        for value in [`""`, "-1", "[]", `[""]`, json.quote("x".repeat(501))] {
          body = "\{\"{field}\":{value}}"
          url = "{cafe}/{route}"
          replies.push(if route == "plan" { ann.put(url, body) } else { ann.post(url, body) })
        }
      }
    }

    for reply in replies.filter(it => it.status() >= 400) {
      words = reply.text_at("message").words().map(word => "{word}")
      var single = copy words
      single.dedup()
      expect words == single
    }
  })
}

test "a plan's revision is judged before its flaws, and null is the same as none" with scenarios {
  with_server(() => {
    ann = sign_up("ann")
    cafe = open_with_plan(ann, "K-T1")
    body = `{"kitchen":"K","tables":["T1"],"aisles":[{"from":"K","to":"T1","length_cm":100}],`
      + `"revision":null}`
    again = ann.put("{cafe}/plan", body)
    expect again.status() == 200 and again.int_at("revision") == 2

    for (revision, status, code) in [
      (1, 409, "stale_plan"),
      (3, 422, "bad_revision"),
      (2, 422, "bad_plan"),
    ] {
      refused = put_plan(ann, cafe, sketch("K-T1 T1-K"), revision)
      expect refused.status() == status and refused.text_at("error") == code
    }

    expect ann.get("{cafe}/plan").int_at("revision") == 2
  })
}

test "after the other way has passed again, an older drive there can only fail it" with scenarios {
  with_server(() => {
    ann = sign_up("ann")
    cafe = open_blocked_ring(ann)
    expect post_drive(ann, cafe, "T1-K", "soup", "clean", 5).int_at("revision") == 6

    refused = post_drive(ann, cafe, "T1-K", "soup", "clean", 4)
    expect refused.status() == 409 and refused.text_at("error") == "stale_drive"
    expect post_drive(ann, cafe, "T1-K", "soup", "spilled", 4).status() == 201
    expect report_of(ann, cafe).approved_routes.map(it => "{it.table} {it.load}")
      == ["T1 empty", "T2 empty"]
    expect next_for(ann, cafe) == "T1-K soup locate_trouble"
  })
}

test "a blame renews the other way's retest, but only for a load that had a result" with scenarios {
  with_server(() => {
    ann = sign_up("ann")
    var drawn = sketch("K-T1 T1-T2 T2-K")
    drawn.aisles[1].length_cm = 1_000
    cafe = open_with(ann, drawn)
    for places in ["K-T1-T2-K", "K-T2-T1-K"] { drive_now(ann, cafe, places, "empty", "clean") }
    expect ann.post("{cafe}/moves", json.encode(samples.move_in("K-T1"))).status() == 201
    for _ in 0..2 { drive_now(ann, cafe, "K-T1", "empty", "blocked") }

    shown = report_of(ann, cafe)
    (turn, aisle) = (Part.turn("T2", "T1", "K"), Part.aisle("T1", "K"))
    expect shown.retests.map(it => (it.part, it.load, it.revision))
      == [(turn, Load.empty, 4), (aisle, Load.empty, 6)]
    for part in [turn, aisle] {
      expect shown.other_tests.any(it => it.part == part and it.load is :soup)
    }
  })
}

test "trouble keeps the outcome that it was blamed for, and gets the latest revision"
    with scenarios {
  with_server(() => {
    ann = sign_up("ann")
    cafe = open_with_plan(ann, "K-T1")
    drive_now(ann, cafe, "K-T1-K", "soup", "clean")
    for outcome in ["spilled", "spilled", "blocked"] {
      drive_now(ann, cafe, "K-T1", "soup", outcome)
    }

    shown = ann.get("{cafe}/report")
    expect shown.json_at("trouble")
      == `[{"part":{"aisle":["K","T1"]},"load":"soup","outcome":"spilled","revision":5}]`
    expect shown.json_at("waiting") == `[{"table":"T1","load":"empty","tests_left":1}]`
    expect next_for(ann, cafe) == "K-T1 empty prove_route"
  })
}

test "a failure that's sent again only counts twice without its key" with scenarios {
  with_server(() => {
    ann = sign_up("ann")
    cafe = open_with_plan(ann, "K-T1")
    keyed = ann.with_header("Idempotency-Key", "block")
    for _ in 0..2 {
      reply = post_drive(keyed, cafe, "K-T1", "empty", "blocked", 1)
      expect reply.status() == 201 and reply.int_at("revision") == 2
    }

    expect report_of(ann, cafe).trouble.is_empty()

    expect post_drive(ann, cafe, "K-T1", "empty", "blocked", 1).int_at("revision") == 3
    shown = report_of(ann, cafe)
    expect shown.unreachable == ["T1"] and shown.unsuitable_for_soup == ["T1"]
  })
}

test "soup prefers a way that an empty tray has passed, by 3 m for each test" with scenarios {
  with_server(() => {
    ann = sign_up("ann")
    for (length_cm, way) in [(1_149, "K-b-T1-b-K"), (1_151, "K-a-T1-a-K")] {
      var drawn = sketch("K-a a-T1 K-b b-T1")
      drawn.aisles[2].length_cm = length_cm
      cafe = open_with(ann, drawn)
      drive_now(ann, cafe, "K-b-T1-b-K", "empty", "clean")
      expect next_for(ann, cafe) == "{way} soup prove_route"
    }
  })
}

test "a renamed table is a new one, even when it gets its old name back" with scenarios {
  with_server(() => {
    ann = sign_up("ann")
    cafe = open_with_plan(ann, "K-T1 K-T2")
    drive_now(ann, cafe, "K-T1-K-T2-K", "soup", "clean")
    for name in ["T3", "T2"] {
      expect put_plan(ann, cafe, sketch("K-T1 K-{name}")).status() == 200
      shown = report_of(ann, cafe)
      expect shown.approved_routes.map(it => "{it.table} {it.load}") == ["T1 empty", "T1 soup"]
      expect shown.waiting.map(it => "{it.table} {it.load} {it.tests_left}")
        == ["{name} empty 3", "{name} soup 3"]
      expect shown.retests.is_empty() and shown.other_tests.size == 6
    }
  })
}
