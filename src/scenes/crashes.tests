// What outlasts a crash, a power failure or a bad disk.
import tasks
import server/scenarios { Reply, TestClient }
import ../samples { sketch }
import ../scenes { cut_power, open_with_plan, post_drive, put_plan, sign_up, with_server }

fn drive_to_table(installer: TestClient, cafe: Str, number: Int) -> Reply {
  keyed = installer.with_header("idempotency-key", "key-{number}")
  post_drive(keyed, cafe, "K-T{number}-K", "soup", "clean", 1)
}

// This runs with a crash, a power loss, a full disk or a failed sync at each write in turn.
test "whatever fails, an accepted report is kept and a retry doesn't count twice" with scenarios {
  with_server(() => {
    ann = sign_up("ann")
    cafe = open_with_plan(ann, "K-T0 K-T1 K-T2")
    replies = simulate(() => tasks.map_index(3, i => drive_to_table(ann, cafe, i)))

    saved = ann.get("{cafe}/history")
    for i, reply in replies {
      if reply.end is :status(201) { expect saved.contains("T{i}") }
    }

    expect tasks.map_index(3, i => drive_to_table(ann, cafe, i)).all(reply => reply.status() == 201)
    expect ann.get("{cafe}/history").int_at("entries.size") == 4
  })
}

test "after a power failure, older drives are still shut out and a hunt goes on" with scenarios {
  with_server(() => {
    ann = sign_up("ann")
    cafe = open_with_plan(ann, "K-T1 K-T2 K-T3 K-T4")
    var longer = sketch("K-T1 K-T2 K-T3 K-T4")
    longer.aisles[0].length_cm = 150
    expect put_plan(ann, cafe, longer).status() == 200
    expect ann.post("{cafe}/moves", `{"places":["T2"]}`).status() == 201
    expect post_drive(ann, cafe, "K-T3-K", "soup", "spilled", 3).status() == 201
    (shown, proposed) = (ann.get("{cafe}/report"), ann.get("{cafe}/next-drive"))
    expect proposed.text_at("drive.purpose") == "locate_trouble"

    cut_power()
    expect ann.get("{cafe}/report").body == shown.body
    expect ann.get("{cafe}/next-drive").body == proposed.body

    // The plan, the move and the spill each came just after the revision that's quoted here.
    for i in 1..=3 {
      expect post_drive(ann, cafe, "K-T{i}-K", "soup", "clean", i).text_at("error") == "stale_drive"
      expect post_drive(ann, cafe, "K-T{i}-K", "soup", "clean", i + 1).status() == 201
    }

    expect post_drive(ann, cafe, "K-T4-K", "soup", "clean", 1).status() == 201
    expect ann.get("{cafe}/report").int_at("approved_routes.size") == 8
  })
}
