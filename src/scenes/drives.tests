// Reporting drives and moves, on time or late, and the history that they go in.
import json
import server/scenarios
import ../floor { Move }
import ../plan { Ends }
import ../samples { path, sketch }
import ../scenes { cut_power, hire, open_with_plan, post_drive, put_plan, sign_up, with_server }

test "drives and moves go in the history, and refused ones don't" with scenarios {
  with_server(() => {
    (ann, max) = (sign_up("ann"), sign_up("max"))
    cafe = open_with_plan(ann, "K-a a-T1")
    _ = hire(ann, cafe, max, "manager")
    expect post_drive(ann, cafe, "K-a-T1", "empty", "clean", 1).int_at("revision") == 2
    expect max.post("{cafe}/moves", `{"aisles":[{"from":"T1","to":"a"}]}`).int_at("revision") == 3

    expect post_drive(max, cafe, "K-a", "empty", "clean", 3).status() == 403
    expect post_drive(ann, cafe, "a-T1", "empty", "clean", 2).text_at("error") == "stale_drive"
    expect post_drive(ann, cafe, "K-T1", "empty", "clean", 3).text_at("error") == "bad_path"
    expect post_drive(ann, cafe, "K-a", "empty", "spilled", 3).text_at("error") == "bad_outcome"
    expect post_drive(ann, cafe, "K-a", "empty", "clean", 4).text_at("error") == "bad_revision"
    expect post_drive(ann, cafe, "K", "empty", "clean", 3).status() == 400
    expect max.post("{cafe}/moves", `{"places":["T2"]}`).text_at("error") == "bad_move"

    newest = max.get("{cafe}/history?limit=2")
    expect newest.text_at("entries.0.event.type") == "move"
    expect newest.json_at("entries.1.event")
      == `{"type":"drive","path":["K","a","T1"],"load":"empty","outcome":"clean"}`
    rest = max.get("{cafe}/history?from={newest.text_at("next")}")
    expect rest.int_at("entries.size") == 1 and rest.text_at("entries.0.event.type") == "plan"
  })
}

test "a spill still counts if furniture has since moved further along its path" with scenarios {
  is_removed = each(false, true)
  with_server(() => {
    ann = sign_up("ann")
    cafe = open_with_plan(ann, "K-T1 T1-T2")
    expect post_drive(ann, cafe, "K-T1-K", "soup", "clean", 1).status() == 201
    changed = if is_removed {
      put_plan(ann, cafe, sketch("K-T1"))
    } else {
      ann.post("{cafe}/moves", `{"places":["T2"]}`)
    }

    expect changed.int_at("revision") == 3
    cut_power()

    spill = post_drive(ann, cafe, "K-T1-T2-T1-K", "soup", "spilled", 2)
    expect ann.get("{cafe}/report").json_at("approved_routes")
      == `[{"table":"T1","load":"empty","out":["K","T1"],"back":["T1","K"],"length_cm":200}]`
    expect spill.status() == 201
  })
}

test "a move that repeats itself takes no more room for that" with scenarios {
  with_server(() => {
    ann = sign_up("ann")
    cafe = open_with_plan(ann, "K-T1")
    padded = Move {
      aisles: List.filled(500, Ends { from: "K", to: "T1" }),
      places: path("T1-K-".repeat(2_000) + "T1"),
    }

    expect ann.post("{cafe}/moves", json.encode(padded)).status() == 201
    expect ann.get("{cafe}/history").json_at("entries.0.event")
      == `{"type":"move","aisles":[{"from":"K","to":"T1"}],"places":["T1","K"],"note":""}`

    // A refusal still points into the list that was sent.
    expect ann.post("{cafe}/moves", `{"places":["T1","T1","T9"]}`).contains("places[2]")
  })
}

test "one move can name every aisle and place of the largest plan" with scenarios {
  with_server(() => {
    names = List.filled_by(400, i => if i == 0 { "K" } else { i.zero_pad(64) })
    aisles = List.filled_by(800, i => "{names[i % 400]}-{names[(i + 1 + i / 400) % 400]}").join(" ")
    everything = Move { aisles: sketch(aisles).lengths().keys(), places: path(names.join("-")) }

    ann = sign_up("ann")
    expect ann.post("{open_with_plan(ann, aisles)}/moves", json.encode(everything)).status() == 201
  })
}
