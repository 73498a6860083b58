import ./samples { after_soup, path, record, sketch }

fn approved(cafe: Floor, load: Load) -> List<Text> {
  survey(cafe, load).approved.map(route => "{route.out.join("-")} {route.back.join("-")}")
}

test "a table needs the way out, the turn at the table and the way back" {
  var cafe = Floor(sketch("K-a a-T1"))
  for places in ["K-a-T1", "T1-a-K", "a-T1-a"] {
    expect approved(cafe, :empty).is_empty()
    record(edit cafe, places, :empty, :clean)
  }

  expect approved(cafe, :empty) == ["K-a-T1 T1-a-K"]
  expect approved(cafe, :soup).is_empty()
}

test "aisles that have passed don't make a route without the turn between them" {
  cafe = after_soup(sketch("K-a a-T1"), "K-a a-T1-a-K")
  expect approved(cafe, each(Load.all)).is_empty()
}

test "one drive round a loop approves each table on it, in that direction" {
  cafe = after_soup(sketch("K-T1 T1-T2 T2-K"), "K-T1-T2-K")
  expect approved(cafe, :soup) == ["K-T1 T1-T2-K", "K-T1-T2 T2-K"]
  expect survey(cafe, :soup).approved.map(route => route.length_cm) == [300, 300]
}

test "a table is served when the robot first gets there, however the aisles are listed" {
  cafe = after_soup(sketch(each("K-T1 T1-T2", "T1-T2 K-T1")), "K-T1-T2-T1-K")
  expect approved(cafe, :soup) == ["K-T1 T1-T2-T1-K", "K-T1-T2 T2-T1-K"]
}

test "the shortest proven route is the one that's approved" {
  var cafe = Floor(sketch("K-a a-T1 K-T1"))
  record(edit cafe, "K-a-T1-a-K", :empty, :clean)
  expect approved(cafe, :empty) == ["K-a-T1 T1-a-K"]
  record(edit cafe, "K-T1-K", :empty, :clean)
  expect approved(cafe, :empty) == ["K-T1 T1-K"]
}

test "a table that no aisle joins to the kitchen has no way" {
  found = survey(Floor(sketch("K-T1 a-T2")), :empty)
  expect found.waiting.map(candidate => candidate.table) == ["T1"] and found.no_way == ["T2"]
}

fn trip(out: Str, back: Str) -> Trip { Trip { out: path(out), back: path(back), length_cm: 0 } }

test "the check refuses a trip that the search should never propose" {
  var cafe = Floor(sketch("K-a a-T1 K-T1"))
  record(edit cafe, "K-a-T1-a-K", :empty, :clean)
  expect approve(cafe, "T1", :empty, trip("K-a-T1", "T1-a-K")) is not none
  expect approve(cafe, "T1", :soup, trip("K-a-T1", "T1-a-K")) is none
  expect approve(cafe, "T1", :empty, trip("K-a-T1", "T1-K")) is none
  expect approve(cafe, "T1", :empty, trip("a-T1", "T1-a-K")) is none
  expect approve(cafe, "T1", :empty, trip("K-a-T1", "T1-a")) is none
}
