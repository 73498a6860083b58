// What a restaurant still takes once its history is full.
import json
import server/scenarios { TestClient }
import ../floor { Move }
import ../plan { Place, Plan }
import ../samples { path, sketch }
import ../scenes {
  drive_now, open_with_plan, post_drive, put_plan, report_of, routes_in, sign_up, with_server,
}

// Aisles that join no table, and give a move many names.
fn patio() -> Text {
  List.filled_by(780, i => "{i % 390}-{(i + 1 + i / 390) % 390}").join(" ")
}

// Fills the history by names, with moves of the aisles that `patio` adds to the plan.
fn fill_history(owner: TestClient, cafe: Str) {
  filler = json.encode(Move { aisles: sketch(patio()).lengths().keys() })
  while owner.post("{cafe}/moves", filler).status() == 201 {}
}

// The patio, and an aisle from K to each of these places, such as "T1-a". Those that aren't the
// kitchen or a table are waiting spots.
fn star_plan(places: Str, kitchen: Place, tables: Str) -> Plan {
  drawn = sketch(path(places).map(name => "K-{name}").join(" ") + " {patio()}")
  served = path(tables)
  waiting_spots = drawn.place_set().keys().filter(name => name != kitchen and not served.has(name))
  Plan { ..drawn, kitchen, tables: served, waiting_spots }
}

fn open_star(owner: TestClient) -> Text {
  cafe = open_with_plan(owner, "K-T1 K-T2 K-a K-b {patio()}")
  for places in ["K-T1-K", "K-T2-K", "K-a-K"] { drive_now(owner, cafe, places, "soup", "clean") }
  cafe
}

test "once the history is full, a stop takes passes back and gives none" with scenarios {
  set_time_limit(2m)
  with_server(() => {
    ann = sign_up("ann")
    cafe = open_with_plan(ann, "K-T1 K-T2 {patio()}")
    drive_now(ann, cafe, "K-T1-K", "soup", "clean")
    fill_history(ann, cafe)

    drive_now(ann, cafe, "K-T2-K-T1-K", "soup", "spilled", reached: 2)
    shown = ann.get("{cafe}/report")
    expect shown.json_at("approved_routes")
      == `[{"table":"T1","load":"empty","out":["K","T1"],"back":["T1","K"],"length_cm":200}]`
    expect post_drive(ann, cafe, "K-T2-K-T1-K", "soup", "spilled", shown.int_at("revision"), 2)
      .contains("history is full")
  })
}

test "once the history is full, a place that changes its kind only loses approvals" with scenarios {
  set_time_limit(2m)
  with_server(() => {
    ann = sign_up("ann")
    cafe = open_star(ann)
    fill_history(ann, cafe)
    expect put_plan(ann, cafe, star_plan("T1-T2-a-b", "K", "T1")).status() == 200
    expect routes_in(report_of(ann, cafe)) == ["K-T1-K", "K-T1-K"]

    expect put_plan(ann, cafe, star_plan("T1-a-b", "K", "T1-a")).status() == 200
    shown = report_of(ann, cafe)
    expect routes_in(shown) == ["K-T1-K", "K-T1-K"]
    expect shown.waiting.map(it => "{it.table} {it.load}") == ["a empty", "a soup"]

    expect put_plan(ann, cafe, star_plan("T1-a-b", "b", "T1-a")).status() == 200
    expect report_of(ann, cafe).approved_routes.is_empty()
    refused = put_plan(ann, cafe, star_plan("T1-T2-a-b", "K", "T1-T2"))
    expect refused.status() == 409 and refused.contains("history is full")
  })
}

test "until the history is full, a place keeps its passes as it changes its kind" with scenarios {
  with_server(() => {
    ann = sign_up("ann")
    cafe = open_star(ann)
    expect put_plan(ann, cafe, star_plan("T1-a-b", "K", "T1-a")).status() == 200
    expect routes_in(report_of(ann, cafe)) == ["K-T1-K", "K-a-K", "K-T1-K", "K-a-K"]
  })
}
