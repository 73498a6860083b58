import ./samples { finish, move_in, record, row, sketch }

test "the drive that helps the most tables comes first, and soup comes last" {
  var cafe = Floor(sketch("K-T1 K-T2 T2-T3"))

  // The drive to T3 proves a way to T2 and back as well.
  expect finish(edit cafe)
    == ["empty K-T2-T3-T2-K", "empty K-T1-K", "soup K-T2-T3-T2-K", "soup K-T1-K"]
}

test "an aisle that many tables need beats a longer way to one" {
  var cafe = Floor(sketch("K-a a-b b-T1 K-c c-T2 c-T3 c-T4 c-T5 c-T6"))
  expect finish(edit cafe)[0] == "empty K-c-T2-c-K"
}

test "a drive leaves out what has passed at its ends, and says what it tests" {
  var cafe = Floor(sketch("K-a a-b b-T1"))
  for places in ["K-a-b-T1", "T1-b-a-K"] { record(edit cafe, places, :empty, :clean) }
  expect next(cafe) == Proposal {
    path: ["b", "T1", "b"],
    load: :empty,
    purpose: :prove_route,
    tests: [:turn("b", "T1", "b")],
  }
}

test "after a move, only the ways that it touched are driven again" {
  var cafe = Floor(sketch("K-a a-b b-T1 b-T2"))
  _ = finish(edit cafe)
  cafe.move_furniture(move_in("b-T2"))
  expect finish(edit cafe) == ["empty a-b-T2-b-a", "soup a-b-T2-b-a"]
}

test "a way that's too long for one drive is proven in pieces" {
  var cafe = Floor(sketch("K-{row("", 59)}-T1"))
  aisle_counts = finish(edit cafe).map(line => line.count("-"))
  expect aisle_counts == [50, 50, 22, 50, 50, 22]
}

expect next(Floor(sketch(each("K-a", "K-a b-T1")))) is none
