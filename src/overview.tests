import ./samples { after_soup, finish, move_in, record, sketch }

const fork = "K-a a-T1 a-T2"

fn approved(cafe: Floor) -> List<Text> {
  of(cafe).approved_routes.map(route => "{route.table} {route.load}")
}

test "a new floor has nothing approved, ruled out or to retest" {
  var cafe = Floor(sketch("K-T1"))
  cafe.move_furniture(move_in("K-T1"))
  shown = of(cafe)
  expect shown.waiting == Load.all.map(load => Waiting { table: "T1", load, tests_left: 3 })
  expect not shown.is_finished and shown.approved_routes.is_empty()
  expect shown.unsuitable_for_soup.is_empty() and shown.retests.is_empty()
}

test "a table whose only way spills is unsuitable for soup, until the furniture there moves" {
  var cafe = after_soup(sketch(fork), "K-a-T1-a-K K-a-T2-a-K")
  for _ in 0..2 { record(edit cafe, "a-T2", :soup, :spilled) }
  shown = of(cafe)
  expect approved(cafe) == ["T1 empty", "T2 empty", "T1 soup"]
  expect shown.is_finished and shown.unsuitable_for_soup == ["T2"] and shown.unreachable.is_empty()
  expect shown.trouble
    == [Trouble { part: :aisle("a", "T2"), load: :soup, outcome: :spilled, revision: 5 }]

  cafe.move_furniture(move_in("a-T2"))
  expect of(cafe).unsuitable_for_soup.is_empty() and of(cafe).trouble.is_empty()
}

test "a table with no way back is unreachable" {
  var cafe = after_soup(sketch(fork), "K-a-T1-a-K K-a-T2-a-K")
  for _ in 0..2 { record(edit cafe, "T1-a", :empty, :blocked) }
  expect of(cafe).unreachable == ["T1"] and of(cafe).unsuitable_for_soup == ["T1"]
}

test "a move lists its retests, which go as they pass" {
  var cafe = after_soup(sketch(fork), "K-a-T1-a-K K-a-T2-a-K")
  cafe.move_furniture(move_in("K-a"))
  expect approved(cafe).is_empty() and of(cafe).retests.size == 12
  expect of(cafe).retests[0]
    == Retest { part: :aisle("K", "a"), load: :empty, revision: 4, tables_waiting: 2 }

  record(edit cafe, "K-a-T1-a-K", :soup, :clean)
  left: List<Part> = [:turn("K", "a", "T2"), :turn("T2", "a", "K")]
  expect approved(cafe) == ["T1 empty", "T1 soup"]
  expect of(cafe).retests.map(retest => retest.part) == left + left
}

test "a table that has another proven way needs no retest" {
  var cafe = after_soup(sketch("K-T1 K-a a-T1"), "K-T1-K K-a-T1-a-K")
  cafe.move_furniture(move_in("K-T1"))
  expect of(cafe).is_finished and of(cafe).retests.is_empty()
  expect of(cafe).approved_routes.all(route => route.out == ["K", "a", "T1"])
}

test "other tests are listed before any move, and a withdrawn result is only a retest" {
  var cafe = Floor(sketch(fork))
  (shown, load) = (of(cafe), each(Load.all))
  common: List<Part> = [:aisle("K", "a"), :aisle("a", "K")]
  expect shown.retests.is_empty() and shown.other_tests.count(it => it.load == load) == 12
  expect shown.other_tests.all(it => it.tables_waiting == if common.has(it.part) { 2 } else { 1 })

  _ = finish(edit cafe)
  expect of(cafe).retests.is_empty() and of(cafe).other_tests.is_empty()

  cafe.move_furniture(floor.Move { places: ["T1"] })
  expect of(cafe).retests.count(it => it.load == load) == 5 and of(cafe).other_tests.is_empty()
}
