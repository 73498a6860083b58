// From a failed drive, through its repeat, to the blame.
import server/scenarios
import ../scenes {
  cut_power, drive_now, next_for, open_with_plan, post_drive, report_of, sign_up, with_server,
}

test "a drive that a guest blocked is tried again, and its table is approved" with scenarios {
  with_server(() => {
    ann = sign_up("ann")
    cafe = open_with_plan(ann, "K-T1")
    for (load, purpose, outcome) in [
      ("empty", "prove_route", "blocked"),
      ("empty", "locate_trouble", "clean"),
      ("soup", "prove_route", "clean"),
    ] {
      expect next_for(ann, cafe) == "K-T1-K {load} {purpose}"
      drive_now(ann, cafe, "K-T1-K", load, outcome)
      expect ann.get("{cafe}/report").json_at("trouble") == "[]"
    }

    expect ann.get("{cafe}/report").int_at("approved_routes.size") == 2
  })
}

test "a turn that fails its repeat is blamed once its aisles have passed" with scenarios {
  with_server(() => {
    ann = sign_up("ann")
    cafe = open_with_plan(ann, "K-T1")
    drive_now(ann, cafe, "K-T1-K", "empty", "blocked")
    for (places, outcome) in [("K-T1-K", "blocked"), ("K-T1", "clean"), ("T1-K", "clean")] {
      expect next_for(ann, cafe) == "{places} empty locate_trouble"
      drive_now(ann, cafe, places, "empty", outcome)
    }

    shown = ann.get("{cafe}/report")
    expect shown.json_at("trouble")
      == `[{"part":{"turn":["K","T1","K"]},"load":"empty","outcome":"blocked","revision":5}]`
    expect shown.json_at("unreachable") == `["T1"]` and next_for(ann, cafe) is none
  })
}

test "clean aisles don't get a turn blamed before its repeat, which outlasts a restart"
    with scenarios {
  with_server(() => {
    ann = sign_up("ann")
    cafe = open_with_plan(ann, "K-T1")
    drive_now(ann, cafe, "K-T1-K", "empty", "blocked")
    for places in ["K-T1", "T1-K"] { drive_now(ann, cafe, places, "empty", "clean") }

    shown = ann.get("{cafe}/report")
    expect shown.json_at("trouble") == "[]" and shown.json_at("unreachable") == "[]"
    expect shown.json_at("is_finished") == "false"
    expect next_for(ann, cafe) == "K-T1-K empty locate_trouble"

    cut_power()
    expect next_for(ann, cafe) == "K-T1-K empty locate_trouble"
  })
}

test "an aisle is blamed for its second spill, and not its first" with scenarios {
  with_server(() => {
    ann = sign_up("ann")
    cafe = open_with_plan(ann, "K-T1")
    drive_now(ann, cafe, "K-T1-K", "soup", "clean")
    drive_now(ann, cafe, "K-T1", "soup", "spilled")

    once = ann.get("{cafe}/report")
    expect once.json_at("trouble") == "[]"
    expect once.json_at("approved_routes")
      == `[{"table":"T1","load":"empty","out":["K","T1"],"back":["T1","K"],"length_cm":200}]`
    expect once.json_at("waiting") == `[{"table":"T1","load":"soup","tests_left":1}]`
    expect next_for(ann, cafe) == "K-T1 soup locate_trouble"

    drive_now(ann, cafe, "K-T1", "soup", "spilled")
    twice = ann.get("{cafe}/report")
    expect twice.json_at("trouble")
      == `[{"part":{"aisle":["K","T1"]},"load":"soup","outcome":"spilled","revision":4}]`
    expect twice.json_at("unsuitable_for_soup") == `["T1"]`
  })
}

test "trouble keeps the outcome that it was blamed for, and gets the latest revision"
    with scenarios {
  with_server(() => {
    ann = sign_up("ann")
    cafe = open_with_plan(ann, "K-T1")
    drive_now(ann, cafe, "K-T1-K", "soup", "clean")
    for outcome in ["spilled", "spilled", "blocked"] {
      drive_now(ann, cafe, "K-T1", "soup", outcome)
    }

    shown = ann.get("{cafe}/report")
    expect shown.json_at("trouble")
      == `[{"part":{"aisle":["K","T1"]},"load":"soup","outcome":"spilled","revision":5}]`
    expect shown.json_at("waiting") == `[{"table":"T1","load":"empty","tests_left":1}]`
    expect next_for(ann, cafe) == "K-T1 empty prove_route"
  })
}

test "a failure that's sent again only counts twice without its key" with scenarios {
  with_server(() => {
    ann = sign_up("ann")
    cafe = open_with_plan(ann, "K-T1")
    keyed = ann.with_header("Idempotency-Key", "block")
    for _ in 0..2 {
      reply = post_drive(keyed, cafe, "K-T1", "empty", "blocked", 1)
      expect reply.status() == 201 and reply.int_at("revision") == 2
    }

    expect report_of(ann, cafe).trouble.is_empty()

    expect post_drive(ann, cafe, "K-T1", "empty", "blocked", 1).int_at("revision") == 3
    shown = report_of(ann, cafe)
    expect shown.unreachable == ["T1"] and shown.unsuitable_for_soup == ["T1"]
  })
}
