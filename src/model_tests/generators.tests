// Turns generated values into floors, hazards and the steps of a setup.
import ../drive { Load, Outcome }
import ../model/hazards { Hazard }
import ../model/layout { Layout, other_places, tables }
import ../model/names { onward, places_in }
import ../plan { Length }
import ../proposals
import ../samples { path }
import ./harness { Setup }

const possible_aisles: List<Text> = [
  "K-a", "a-T1", "T1-T2", "a-b", "b-T2", "K-b", "b-T3", "K-T1", "a-T3",
]

// Few enough for ties, and far enough apart that the way with the fewest aisles often isn't the
// shortest.
const possible_lengths: List<Length> = [100, 100, 1, 250, 400, 900, 100_000]

pub type Choice = Int where 0 <= it < 360

pub fn pick(options: [Text], choice: Choice) -> Text { options[choice % options.size] }

pub type Edit = remove_aisle(Choice) | set_length(Choice, Choice) | move_kitchen(Choice)

// Giving a length to an aisle that's missing adds it.
fn apply(edit drawn: Layout, change: Edit) {
  match change {
    :remove_aisle(choice) => if drawn.lengths.size > 1 {
      _ = drawn.lengths.swap_remove(pick(drawn.aisles(), choice))
    }
    :set_length(choice, length) => drawn.lengths[pick(possible_aisles, choice)] =
      possible_lengths[length % possible_lengths.size]
    :move_kitchen(choice) => drawn.kitchen = pick(other_places, choice)
  }
}

// What the first plan is drawn from, whether the installer says where a proposed drive stopped, and
// where the robot first stands, if she asks for rounds.
pub data Opening {
  lengths: [Choice; 9],
  missing: List<Choice>,
  kitchen: Choice,
  says_where: Bool,
  robot: Choice?,
}

pub fn set_up(opening: Opening) -> Setup {
  var drawn = Layout { kitchen: pick(other_places, opening.kitchen), lengths: Map() }
  for at, length in opening.lengths { apply(edit drawn, :set_length(at, length)) }
  for choice in opening.missing.first_items(5) { apply(edit drawn, :remove_aisle(choice)) }
  robot = opening.robot.map(choice => copy path(pick(other_places + tables, choice))[0])
  Setup { ..Setup.on(drawn), says_where: opening.says_where, robot }
}

pub fn hazards_on(parts: [Text], drawn: [(Choice, Hazard)]) -> List<(Text, Hazard)> {
  drawn.map(((choice, hazard)) => (pick(parts, choice), hazard))
}

pub type Step =
  | follow(Outcome)
  | follow_cleanly
  | wander(Choice, List<Choice>, Load, Outcome)
  | drive_again_late(Choice, Choice, Load, Outcome)
  | stop(Choice, List<Choice>, Choice, Choice?, Load, Bool)
  | move_aisle(Choice)
  | move_place(Choice)
  | redraw(List<Edit>, Bool)

pub fn possible(load: Load, outcome: Outcome) -> Outcome {
  if load is :empty and outcome is :spilled { :clean } else { outcome }
}

pub fn walk(setup: Setup, start: Choice, turns: [Choice]) -> Text {
  var places = places_in(pick(setup.aisles(), start))
  for choice in turns.first_items(8) {
    places.push(pick(onward(setup.aisles(), places[places.size - 1]), choice))
  }

  places.join("-")
}

pub fn take_step(edit setup: Setup, step: Step) {
  match step {
    :follow(outcome) => if proposals.next(setup.cafe, setup.robot) is some(next) {
      setup.drive(next.path.join("-"), next.load, possible(next.load, outcome))
    }
    :follow_cleanly => take_step(edit setup, :follow(:clean))
    :wander(start, turns, load, outcome) =>
      setup.drive(walk(setup, start, turns), load, possible(load, outcome))
    :drive_again_late(choice, delay, load, outcome) => {
      driven = setup.log.filter_map(it => it.drive()?.0)
      places = pick(driven.last_items(4) + [pick(setup.aisles(), choice)], choice)
      setup.drive_late(places, load, possible(load, outcome), max(setup.revision() - delay % 6, 0))
    }
    :stop(start, turns, choice, delay, load, is_spill) => {
      places = walk(setup, start, turns)
      outcome: Outcome = if is_spill and load is :soup { :spilled } else { :blocked }
      seen = max(setup.revision() - (delay else 0) % 6, 0)
      setup.stop(places, load, outcome, choice % places.count("-"), seen)
    }
    :move_aisle(choice) => setup.move_aisle(pick(setup.aisles(), choice))
    :move_place(choice) => setup.move_place(pick(other_places + tables, choice))
    :redraw(edits, is_backward) => {
      var next = setup.layout
      for change in edits.first_items(3) { apply(edit next, change) }
      setup.redraw(next, is_backward)
    }
  }
}

pub type Upheaval = aisle(Choice) | place(Choice) | plan(List<Edit>)

pub fn rearrange(edit setup: Setup, upheavals: [Upheaval]) {
  for upheaval in upheavals {
    take_step(edit setup, match upheaval {
      :aisle(choice) => :move_aisle(choice)
      :place(choice) => :move_place(choice)
      :plan(edits) => :redraw(edits, false)
    })
  }
}
