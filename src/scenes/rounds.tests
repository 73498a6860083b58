// Rounds and approaches, for a robot whose place is given.
import server/scenarios
import ../samples { sketch }
import ../scenes {
  drive_now, next_for, open_with, open_with_plan, proposal_for, report_of, sign_up, with_server,
}

test "the robot's place has to be in the plan, even if no drive is left" with scenarios {
  with_server(() => {
    (ann, bo) = (sign_up("ann"), sign_up("bo"))
    for cafe in [open_with_plan(ann, "K-a a-T1 a-T2"), open_with_plan(ann, "K-a")] {
      for at in ["zz", "k", "", "K".repeat(65)] {
        refused = ann.get("{cafe}/next-drive?at={at}")
        expect refused.status() == 422 and refused.text_at("error") == "bad_place"
        expect bo.get("{cafe}/next-drive?at={at}").status() == 404
      }
    }
  })
}

test "one round for each load approves a small room" with scenarios {
  with_server(() => {
    ann = sign_up("ann")
    cafe = open_with_plan(ann, "K-a a-T1 a-T2")
    expect next_for(ann, cafe) == "K-a-T1-a-K empty prove_route"
    expect not ann.get("{cafe}/next-drive").contains("approach")

    listed = report_of(ann, cafe).other_tests.filter(it => it.load is :empty)
    first = proposal_for(ann, cafe, "K") else panic("no round")
    expect proposal_for(ann, cafe, "K") == first
    expect first.path[0] == "K" and first.load is :empty and first.purpose is :prove_route
    expect ann.get("{cafe}/next-drive?at=K").json_at("drive.approach") == `["K"]`
    expect listed.size == 12 and listed.all(it => first.tests.has(it.part))
    drive_now(ann, cafe, first.path.join("-"), "empty", "clean")

    second = proposal_for(ann, cafe, first.path[first.path.size - 1]) else panic("no round")
    expect second.load is :soup
    drive_now(ann, cafe, second.path.join("-"), "soup", "clean")

    routes = report_of(ann, cafe).approved_routes
    expect routes.map(route => route.length_cm) == [400, 400, 400, 400]
    expect ann.get("{cafe}/next-drive?at=K").body == `{"revision":3,"drive":null}`
  })
}

test "an approach is the shortest way on which an empty tray hasn't failed" with scenarios {
  with_server(() => {
    ann = sign_up("ann")
    var drawn = sketch("K-a a-T1 K-T1")
    drawn.aisles[2].length_cm = 300
    (cafe, diner) = (open_with(ann, drawn), open_with(ann, drawn))

    drive_now(ann, cafe, "K-T1", "empty", "blocked")
    expect next_for(ann, cafe, "T1") == "K-T1 empty locate_trouble by T1-a-K"

    for places in ["a-K", "K-T1"] { drive_now(ann, diner, places, "empty", "blocked") }
    expect next_for(ann, diner, "T1") == "K-T1 empty locate_trouble by T1-K"
    expect next_for(ann, diner, "a") == "K-T1 empty locate_trouble by a-T1-K"
  })
}

test "a robot that's shut in is moved by hand" with scenarios {
  with_server(() => {
    ann = sign_up("ann")
    cafe = open_with_plan(ann, "K-T1 K-T2")
    for _ in 0..2 { drive_now(ann, cafe, "T1-K", "empty", "blocked") }
    expect next_for(ann, cafe, "T1") == "K-T2-K empty prove_route by hand"
    expect ann.get("{cafe}/next-drive?at=T1").contains(`"approach":null`)
    expect next_for(ann, cafe, "T2") == "T2-K-T2-K empty prove_route by T2"

    drive_now(ann, cafe, "T2-K-T2-K", "empty", "clean")
    expect ann.get("{cafe}/report").json_at("approved_routes")
      == `[{"table":"T2","load":"empty","out":["K","T2"],"back":["T2","K"],"length_cm":200}]`
  })
}
