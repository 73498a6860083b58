// Failed drives that say how far they got.
import json
import server/scenarios
import ../samples { move_in }
import ../scenes {
  cut_power, drive_now, next_for, open_with_plan, post_drive, sign_up, with_server,
}

const soup_tests_from_b = `[{"part":{"turn":["a","b","T1"]},"load":"soup","tables_waiting":1},`
  + `{"part":{"aisle":["b","T1"]},"load":"soup","tables_waiting":1}]`

test "a stop has to be before the last place of a failed drive" with scenarios {
  with_server(() => {
    ann = sign_up("ann")
    (cafe, round) = (open_with_plan(ann, "K-a a-T1 a-T2"), "K-a-T1-a-K-a-T2-a-K")
    for (outcome, reached) in [("blocked", 8), ("blocked", Int.max_value()), ("clean", 0)] {
      refused = post_drive(ann, cafe, round, "empty", outcome, 1, reached)
      expect refused.status() == 422 and refused.text_at("error") == "bad_reached"
    }

    expect post_drive(ann, cafe, round, "empty", "blocked", 1, -1).status() == 400
    expect post_drive(ann, cafe, "K-a-T1-T2", "empty", "blocked", 1, 1).text_at("error")
      == "bad_path"
    expect post_drive(ann, cafe, round, "empty", "blocked", 1, 7).int_at("revision") == 2
  })
}

test "a stopped drive approves the tables before the stop" with scenarios {
  with_server(() => {
    ann = sign_up("ann")
    cafe = open_with_plan(ann, "K-a a-T1 a-T2")
    stopped = post_drive(ann, cafe, "K-a-T1-a-K-a-T2-a-K", "empty", "blocked", 1, reached: 5)
    expect stopped.int_at("revision") == 2

    shown = ann.get("{cafe}/report")
    expect shown.json_at("approved_routes")
      == `[{"table":"T1","load":"empty","out":["K","a","T1"],"back":["T1","a","K"],"length_cm":400}]`
    expect shown.json_at("waiting.0") == `{"table":"T2","load":"empty","tests_left":5}`
    expect next_for(ann, cafe) == "K-a-T2 empty locate_trouble"

    cut_power()
    expect next_for(ann, cafe) == "K-a-T2 empty locate_trouble"
    expect ann.get("{cafe}/history").int_at("entries.0.event.reached") == 5
  })
}

test "the aisle after a stop fails, even if that drive had passed it" with scenarios {
  with_server(() => {
    ann = sign_up("ann")
    cafe = open_with_plan(ann, "K-a a-T1 a-T2")
    drive_now(ann, cafe, "K-a-T1-a-K-a-T2-a-K", "empty", "blocked", reached: 4)

    shown = ann.get("{cafe}/report")
    expect shown.json_at("approved_routes") == "[]"
    expect shown.json_at("waiting.0") == `{"table":"T1","load":"empty","tests_left":1}`
    expect next_for(ann, cafe) == "a-K-a empty locate_trouble"
  })
}

test "a late stop counts, though its clean piece is stale" with scenarios {
  with_server(() => {
    ann = sign_up("ann")
    (cafe, trip) = (open_with_plan(ann, "K-a a-b b-T1"), "K-a-b-T1-b-a-K")
    drive_now(ann, cafe, trip, "soup", "clean")
    expect ann.post("{cafe}/moves", json.encode(move_in("K-a"))).status() == 201

    refused = post_drive(ann, cafe, trip, "soup", "spilled", 2, reached: 0)
    expect refused.status() == 409 and refused.text_at("error") == "stale_drive"
    expect post_drive(ann, cafe, trip, "soup", "spilled", 2, reached: 2).int_at("revision") == 4

    shown = ann.get("{cafe}/report")
    for load in ["empty", "soup"] {
      expect shown.json_at("retests").contains(`{"part":{"aisle":["K","a"]},"load":"` + load)
    }

    expect shown.json_at("other_tests") == soup_tests_from_b
    expect next_for(ann, cafe) == "a-b-T1 soup locate_trouble"
  })
}

test "a spill is located from where the robot stopped" with scenarios {
  with_server(() => {
    ann = sign_up("ann")
    cafe = open_with_plan(ann, "K-a a-b b-T1")
    drive_now(ann, cafe, "K-a-b-T1-b-a-K", "soup", "clean")
    drive_now(ann, cafe, "K-a-b-T1-b-a-K", "soup", "spilled", reached: 2)

    once = ann.get("{cafe}/report")
    expect once.int_at("approved_routes.size") == 1
      and once.text_at("approved_routes.0.load") == "empty"
    expect once.json_at("waiting") == `[{"table":"T1","load":"soup","tests_left":2}]`
    expect once.json_at("other_tests") == soup_tests_from_b
    expect ann.get("{cafe}/history").json_at("entries.0.event")
      == `{"type":"drive","path":["K","a","b","T1","b","a","K"],`
        + `"load":"soup","outcome":"spilled","reached":2}`
    expect next_for(ann, cafe, "b") == "a-b-T1 soup locate_trouble by b-a"

    drive_now(ann, cafe, "a-b-T1", "soup", "spilled", reached: 1)
    expect ann.get("{cafe}/report").json_at("trouble") == "[]"
    expect next_for(ann, cafe, "b") == "b-T1 soup locate_trouble by b"

    drive_now(ann, cafe, "b-T1", "soup", "spilled", reached: 0)
    shown = ann.get("{cafe}/report")
    expect shown.json_at("trouble")
      == `[{"part":{"aisle":["b","T1"]},"load":"soup","outcome":"spilled","revision":5}]`
    expect shown.json_at("unsuitable_for_soup") == `["T1"]`
  })
}
