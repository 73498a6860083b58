import ./samples { row, sketch }

test "places have different names, and an aisle joins two of them once" {
  cafe = sketch("K-a a-T1")
  cafe.validate()
  expect Plan { ..cafe, tables: ["T1", "K"] }.validate() fails :repeated_table(1)
  expect Plan { ..cafe, waiting_spots: ["T1"] }.validate() fails :repeated_waiting_spot(0)
  expect Plan { ..cafe, tables: [] }.validate() fails :unknown_end(1)
  expect sketch("K-a a-a").validate() fails :same_ends(1)
  expect sketch("K-a a-K").validate() fails :repeated_aisle(1)
}

fn star(table_count: Size) -> Text { List.filled_by(table_count, i => "K-T{i}").join(" ") }

test "a plan's size is limited" {
  sketch("K-{row("a", 399)}").validate()
  expect sketch("K-{row("a", 400)}").validate() fails :too_many_places
  expect sketch("K-a ".repeat(801)).validate() fails :too_many_aisles
  sketch(star(140)).validate()
  expect sketch(star(141)).validate() fails :too_many_turns
}
