// An aisle that's blamed for a block has its other direction recalled.
import json
import server/scenarios { TestClient }
import ../drive { Load, Part }
import ../samples { move_in, sketch }
import ../scenes {
  cut_power, drive_now, next_for, open_ring, open_with, post_drive, proposal_for, report_of,
  routes_in, sign_up, with_server,
}

// The same, with the aisle from K to T1 blamed for a block at revision 5.
fn open_blocked_ring(owner: TestClient) -> Text {
  cafe = open_ring(owner)
  for _ in 0..2 { drive_now(owner, cafe, "K-T1", "empty", "blocked") }
  cafe
}

test "an aisle that's blamed for a block has to be driven again the other way" with scenarios {
  with_server(() => {
    ann = sign_up("ann")
    cafe = open_ring(ann)
    drive_now(ann, cafe, "K-T1", "empty", "blocked")
    once = report_of(ann, cafe)
    expect routes_in(once) == List.filled(4, "K-T2-T1-K") and once.trouble.is_empty()

    drive_now(ann, cafe, "K-T1", "empty", "blocked")
    twice = report_of(ann, cafe)
    expect twice.trouble.map(it => (it.part, it.revision)) == [(Part.aisle("K", "T1"), 5)]
    expect twice.approved_routes.is_empty() and not twice.is_finished
    expect twice.waiting.map(it => it.tests_left) == [1, 1, 1, 1]
    expect twice.retests.map(it => (it.part, it.load, it.revision, it.tables_waiting))
      == Load.all.map(load => (Part.aisle("T1", "K"), load, 5, 1))
    expect twice.other_tests.map(it => (it.part, it.load))
      == Load.all.map(load => (Part.turn("K", "T2", "K"), load))
  })
}

test "only a drive that began after the blame passes the other way" with scenarios {
  with_server(() => {
    ann = sign_up("ann")
    cafe = open_blocked_ring(ann)
    cut_power()

    refused = post_drive(ann, cafe, "T1-K", "soup", "clean", 4)
    expect refused.status() == 409 and refused.text_at("error") == "stale_drive"
    expect post_drive(ann, cafe, "T1-K", "soup", "clean", 5).status() == 201
    shown = report_of(ann, cafe)
    expect routes_in(shown) == List.filled(4, "K-T2-T1-K") and next_for(ann, cafe) is none
    expect shown.trouble.map(it => it.part) == [Part.aisle("K", "T1")]

    // The blame stands, so this isn't a new one.
    drive_now(ann, cafe, "K-T1", "empty", "blocked")
    expect routes_in(report_of(ann, cafe)) == routes_in(shown)
  })
}

test "after the other way has passed again, an older drive there can only fail it" with scenarios {
  with_server(() => {
    ann = sign_up("ann")
    cafe = open_blocked_ring(ann)
    expect post_drive(ann, cafe, "T1-K", "soup", "clean", 5).int_at("revision") == 6

    refused = post_drive(ann, cafe, "T1-K", "soup", "clean", 4)
    expect refused.status() == 409 and refused.text_at("error") == "stale_drive"
    expect post_drive(ann, cafe, "T1-K", "soup", "spilled", 4).status() == 201
    expect report_of(ann, cafe).approved_routes.map(it => "{it.table} {it.load}")
      == ["T1 empty", "T2 empty"]
    expect next_for(ann, cafe) == "T1-K soup locate_trouble"
  })
}

test "the other way's first block gets its repeat, and the routes then avoid both" with scenarios {
  with_server(() => {
    ann = sign_up("ann")
    cafe = open_blocked_ring(ann)
    drive_now(ann, cafe, "T1-K", "empty", "blocked")
    expect report_of(ann, cafe).trouble.size == 1
    expect next_for(ann, cafe) == "T1-K empty locate_trouble"

    drive_now(ann, cafe, "T1-K", "empty", "blocked")
    expect report_of(ann, cafe).trouble.map(it => it.part)
      == [Part.aisle("K", "T1"), Part.aisle("T1", "K")]

    while proposal_for(ann, cafe) is some(next) {
      drive_now(ann, cafe, next.path.join("-"), next.load.name, "clean")
    }

    routes = routes_in(report_of(ann, cafe))
    expect routes.size == 4 and not routes.any(it => it.contains("K-T1") or it.contains("T1-K"))
  })
}

test "a blame for soup costs the other way its passes for a block, and not for a spill"
    with scenarios {
  with_server(() => {
    ann = sign_up("ann")
    (cafe, diner) = (open_ring(ann), open_ring(ann))
    for _ in 0..2 { drive_now(ann, cafe, "K-T1", "soup", "spilled") }
    spilled = report_of(ann, cafe)
    expect spilled.trouble.map(it => (it.part, it.load)) == [(Part.aisle("K", "T1"), Load.soup)]
    expect routes_in(spilled)[2..] == ["K-T2-T1-K", "K-T2-T1-K"] and spilled.is_finished

    for _ in 0..2 { drive_now(ann, diner, "K-T1", "soup", "blocked") }
    expect report_of(ann, diner).approved_routes.is_empty()
  })
}

test "a blame renews the other way's retest, but only for a load that had a result" with scenarios {
  with_server(() => {
    ann = sign_up("ann")
    var drawn = sketch("K-T1 T1-T2 T2-K")
    drawn.aisles[1].length_cm = 1_000
    cafe = open_with(ann, drawn)
    for places in ["K-T1-T2-K", "K-T2-T1-K"] { drive_now(ann, cafe, places, "empty", "clean") }
    expect ann.post("{cafe}/moves", json.encode(move_in("K-T1"))).status() == 201
    for _ in 0..2 { drive_now(ann, cafe, "K-T1", "empty", "blocked") }

    shown = report_of(ann, cafe)
    (turn, aisle) = (Part.turn("T2", "T1", "K"), Part.aisle("T1", "K"))
    expect shown.retests.map(it => (it.part, it.load, it.revision))
      == [(turn, Load.empty, 4), (aisle, Load.empty, 6)]
    for part in [turn, aisle] {
      expect shown.other_tests.any(it => it.part == part and it.load is :soup)
    }
  })
}
