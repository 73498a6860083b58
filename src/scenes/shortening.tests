// Drives that shorten a detour.
import json
import server/scenarios { TestClient }
import ../samples { path }
import ../scenes { cut_power, drive_now, hire, open_with_plan, report_of, sign_up, with_server }

// Three tables in a row, whose routes for this load all turn round at the far end.
fn open_row(owner: TestClient, load: Str) -> Text {
  cafe = open_with_plan(owner, "K-T1 T1-T2 T2-T3")
  drive_now(owner, cafe, "K-T1-T2-T3-T2-T1-K", load, "clean")
  cafe
}

test "a detour is only shortened on request" with scenarios {
  with_server(() => {
    ann = sign_up("ann")
    cafe = open_row(ann, "soup")
    for query in ["", "?shorten=false", "?at=T3", "?at=T3&shorten=false"] {
      expect ann.get("{cafe}/next-drive{query}").body == `{"revision":2,"drive":null}`
    }

    expect ann.get("{cafe}/next-drive?shorten=true").json_at("drive")
      == `{"path":["K","T1","K"],"load":"empty","purpose":"shorten_route",`
        + `"tests":[{"turn":["K","T1","K"]}]}`

    for load in ["empty", "soup"] {
      for places in ["K-T1-K", "T1-T2-T1"] {
        proposed = ann.get("{cafe}/next-drive?shorten=true")
        expect proposed.json_at("drive.path") == json.encode(path(places))
        expect proposed.text_at("drive.load") == load
        expect ann.get("{cafe}/report").json_at("is_finished") == "true"
        drive_now(ann, cafe, places, load, "clean")
      }
    }

    expect ann.get("{cafe}/next-drive?shorten=true").body == `{"revision":6,"drive":null}`
    routes = report_of(ann, cafe).approved_routes
    expect routes.map(route => route.length_cm) == [200, 400, 600, 200, 400, 600]
  })
}

test "a drive that shortens has its approach, and asking for it saves nothing" with scenarios {
  with_server(() => {
    (ann, max) = (sign_up("ann"), sign_up("max"))
    cafe = open_row(ann, "soup")
    _ = hire(ann, cafe, max, "manager")
    url = "{cafe}/next-drive?at=T3&shorten=true"
    expected = `{"revision":2,"drive":{"path":["K","T1","K"],"load":"empty",`
      + `"purpose":"shorten_route","tests":[{"turn":["K","T1","K"]}],`
      + `"approach":["T3","T2","T1","K"]}}`
    expect ann.get(url).body == expected and max.get(url).body == expected

    cut_power()
    expect max.get(url).body == expected
    refused = ann.get("{cafe}/next-drive?at=zz&shorten=true")
    expect refused.status() == 422 and refused.text_at("error") == "bad_place"
    expect sign_up("bo").get(url).status() == 404
  })
}

test "shorten has to be true or false" with scenarios {
  with_server(() => {
    ann = sign_up("ann")
    cafe = open_row(ann, "soup")
    values = ["maybe", "", "1", "0", "on", "off", "yes", "TRUE", "False", "null", "true%20"]
    expect values.filter(it => ann.get("{cafe}/next-drive?shorten={it}").status() != 400) == []
    for query in ["shorten", "shorten=true&shorten=maybe", "shorten=maybe&shorten=true"] {
      expect ann.get("{cafe}/next-drive?{query}").status() == 400
    }

    for query in ["shorten=1", "shorten"] {
      refused = ann.get("{cafe}/next-drive?{query}")
      expect refused.text_at("message") == "shorten: it has to be true or false"
    }
  })
}

test "shorten changes nothing while a table waits" with scenarios {
  with_server(() => {
    ann = sign_up("ann")
    cafe = open_row(ann, "empty")
    for query in ["", "at=K"] {
      usual = ann.get("{cafe}/next-drive?{query}")
      expect usual.text_at("drive.load") == "soup"
        and usual.text_at("drive.purpose") == "prove_route"
      expect ann.get("{cafe}/next-drive?shorten=true&{query}").body == usual.body
    }
  })
}
