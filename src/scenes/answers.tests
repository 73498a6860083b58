// What the next drive and the manager's report say, and how a refusal is worded.
import json
import server/scenarios { Reply }
import ../drive { Part }
import ../samples { path, row, sketch }
import ../scenes {
  cut_power, drive_now, hire, next_for, open_with, open_with_plan, post_drive, sign_up, with_server,
}

test "the next drive stays the same until it's reported" with scenarios {
  with_server(() => {
    ann = sign_up("ann")
    cafe = open_with_plan(ann, "K-T1")
    for at, load in ["empty", "soup"] {
      proposed = ann.get("{cafe}/next-drive")
      expect proposed.body == ann.get("{cafe}/next-drive").body
      expect proposed.int_at("revision") == at + 1 and proposed.text_at("drive.load") == load
      expect proposed.json_at("drive.path") == `["K","T1","K"]`
      expect post_drive(ann, cafe, "K-T1-K", load, "clean", at + 1).status() == 201
    }

    expect ann.get("{cafe}/next-drive").body == `{"revision":3,"drive":null}`
  })
}

test "soup prefers a way that an empty tray has passed, by 3 m for each test" with scenarios {
  with_server(() => {
    ann = sign_up("ann")
    for (length_cm, way) in [(1_149, "K-b-T1-b-K"), (1_151, "K-a-T1-a-K")] {
      var drawn = sketch("K-a a-T1 K-b b-T1")
      drawn.aisles[2].length_cm = length_cm
      cafe = open_with(ann, drawn)
      drive_now(ann, cafe, "K-b-T1-b-K", "empty", "clean")
      expect next_for(ann, cafe) == "{way} soup prove_route"
    }
  })
}

test "the manager gets the routes, and the retests after a move" with scenarios {
  with_server(() => {
    (ann, max) = (sign_up("ann"), sign_up("max"))
    cafe = open_with_plan(ann, "K-T1 K-T2")
    _ = hire(ann, cafe, max, "manager")
    _ = post_drive(ann, cafe, "K-T1-K-T2-K", "empty", "clean", 1)
    for seen in [2, 3] { _ = post_drive(ann, cafe, "K-T1", "soup", "spilled", seen) }
    _ = max.post("{cafe}/moves", `{"places":["T2"]}`)
    cut_power()

    shown = max.get("{cafe}/report")
    expect shown.json_at("approved_routes")
      == `[{"table":"T1","load":"empty","out":["K","T1"],"back":["T1","K"],"length_cm":200}]`
    expect shown.json_at("unsuitable_for_soup") == `["T1"]`
    expect shown.json_at("retests.0")
      == `{"part":{"aisle":["K","T2"]},"load":"empty","revision":5,"tables_waiting":1}`
  })
}

test "after a move, the report lists the tests of a way that was never driven" with scenarios {
  with_server(() => {
    ann = sign_up("ann")
    cafe = open_with_plan(ann, "K-T1 K-a a-T1")
    drive_now(ann, cafe, "K-a-T1-a-K", "soup", "clean")
    expect ann.post("{cafe}/moves", `{"places":["a"]}`).status() == 201

    shown = ann.get("{cafe}/report")
    expect shown.int_at("waiting.0.tests_left") == 3 and shown.int_at("waiting.1.tests_left") == 3
    expect shown.json_at("retests") == "[]"

    parts: List<Part> = [:aisle("K", "T1"), :turn("K", "T1", "K"), :aisle("T1", "K")]
    entries = ["empty", "soup"].flat_map(load => parts.map(part => {
      json.object().put("part", part).put("load", load).put("tables_waiting", 1).finish()
    }))

    expect shown.json_at("other_tests") == "[{entries.join(",")}]"
  })
}

test "a report with very long routes isn't cut off by the CPU limit" with scenarios {
  set_time_limit(2m)
  with_server(() => {
    // Quotes make the JSON slower to write.
    quotes = `"`.repeat(60)
    places = "K-{row("T{quotes}", 399)}"
    ann = sign_up("ann")
    cafe = open_with_plan(ann, places)
    way = path(places) + path(places).reversed()[1..]
    for at in 0..way.size - 2 by 49 {
      piece = way[at..].first_items(51).join("-")
      expect post_drive(ann, cafe, piece, "soup", "clean", 1).status() == 201
    }

    expect ann.get("{cafe}/report").status() == 200
  })
}

// The library puts words of its own before a type's, so the whole can only be judged in a reply.
test "no refusal of a bad field has a word twice in a row" with scenarios {
  with_server(() => {
    ann = sign_up("ann")
    cafe = open_with_plan(ann, "K-T1")
    var replies = List<Reply>()
    for value in ["", "-1", "maybe"] {
      for query in ["next-drive?shorten", "history?limit", "history?from", "next-drive?at"] {
        replies.push(ann.get("{cafe}/{query}={value}"))
      }
    }

    for (route, fields) in [
      ("plan", "kitchen tables waiting_spots aisles revision"),
      ("drives", "path load outcome revision reached"),
      ("moves", "aisles places note"),
      ("people", "name role"),
    ] {
      for field in fields.words() {
        for value in [`""`, "-1", "[]", `[""]`, json.quote("x".repeat(501))] {
          body = "\{\"{field}\":{value}}"
          url = "{cafe}/{route}"
          replies.push(if route == "plan" { ann.put(url, body) } else { ann.post(url, body) })
        }
      }
    }

    for reply in replies.filter(it => it.status() >= 400) {
      words = reply.text_at("message").words().map(word => "{word}")
      var single = copy words
      single.dedup()
      expect words == single
    }
  })
}
