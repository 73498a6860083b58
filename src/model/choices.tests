// What the model makes of the choice of the next drive.
import ../drive { Load }
import ../plan { Place }
import ./layout { Layout }
import ./log { Entry, has_passed }
import ./names { all_parts, contains, parts_along }

// What it costs to prove each part that isn't ruled out: its length, and 3 m for each test.
pub fn costs_to_prove(
  log: [Entry],
  current: Layout,
  load: Load,
  ruled_out: [Text],
) -> Map<Text, Int> {
  loads: List<Load> = if load is :soup { [:empty, :soup] } else { [:empty] }
  Map.of(all_parts(current.aisles()).filter(part => not ruled_out.has(part)), part => {
    (part, current.length_of(part) + 300 * loads.count(it => not has_passed(log, it, part)))
  })
}

// A part counts once for each table that needs it.
pub fn usefulness(parts: Set<Text>, needs: [Set<Text>]) -> Int {
  needs.sum(needed => needed.count(part => parts.has(part)))
}

// The shortest piece of the way that has all of its unproven parts, found by trying each.
pub fn shortest_piece(log: [Entry], way: [Place], load: Load) -> Text {
  unproven = parts_along(way.join("-")).filter(part => not has_passed(log, load, part))
  for size in 2..=way.size {
    for from in 0..=way.size - size {
      piece = way[from..from + size].join("-")
      if unproven.all(part => contains(piece, part)) { return piece }
    }
  }

  panic("the whole way has them all")
}
