// All that the checks take from the program, where the model has no answer of its own. Each says
// what checks it in turn. Every other expected answer comes from the model, unless a test compares
// two of the program's own, such as the next drive with `at` and without.
import ../approval { Candidate }
import ../drive { Load, Part }
import ../floor { Floor }
import ../overview { Report }
import ../plan { Place }
import ../shortening

pub fn name_of(part: Part) -> Text {
  match part {
    :aisle(from, to) => "{from}-{to}"
    :turn(from, at, to) => "{from}-{at}-{to}"
  }
}

// The model doesn't follow the hunts, so it can't say when a turn gets blamed. `expect_deserved`
// checks that each blame is deserved, and `expect_truth` that none is missing in the end.
pub fn ruled_out(shown: Report, load: Load) -> List<Text> {
  shown.trouble.filter(it => it.load == load or it.load is :empty).map(it => name_of(it.part))
}

// The parts that have been blamed for this load, or have failed again, after this revision. The
// model adds these to the failures that it knows of, for the sake of the turns. Nothing here checks
// a blame's revision, which is left to hunts.tests and the scenes.
pub fn blamed_after(cafe: Floor, load: Load, seen: Int) -> List<Text> {
  overview.of(cafe).trouble
    .filter(it => it.load == load and it.revision > seen)
    .map(it => name_of(it.part))
}

// The tests that a round may aim for. `expect_outlook` checks both lists.
pub fn listed_tests(shown: Report, load: Load) -> List<Text> {
  shown.retests.filter(it => it.load == load).map(it => name_of(it.part))
    + shown.other_tests.filter(it => it.load == load).map(it => name_of(it.part))
}

// Several ways may tie, so the program says which it chose for each waiting table.
// `expect_cheapest` checks that none is cheaper.
pub fn ways_to_prove(cafe: Floor, load: Load) -> List<Candidate> {
  approval.survey(cafe, load).waiting
}

// The same for the way that's to replace the worst detour.
pub fn shortcut(cafe: Floor, load: Load) -> List<Place>? {
  shortening.best_shortcut(cafe, load, approval.survey(cafe, load).approved)
}
