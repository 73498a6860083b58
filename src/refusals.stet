// What a client is told when the floor refuses its request.
import error { Error, Sentence }
import ./plan { Flaw, max_aisles, max_places, max_turns }

pub fn of_flaw(flaw: Flaw) -> Error {
  reason: Sentence = match flaw {
    :too_many_places => "a plan has at most {max_places} places"
    :too_many_aisles => "a plan has at most {max_aisles} aisles"
    :too_many_turns => "a plan has at most {max_turns} turns"
    :repeated_table(at) => "tables[{at}] has the name of another place"
    :repeated_waiting_spot(at) => "waiting_spots[{at}] has the name of another place"
    :unknown_end(at) => "aisles[{at}] ends at a place that isn't in the plan"
    :same_ends(at) => "aisles[{at}] ends where it begins"
    :repeated_aisle(at) => "aisles[{at}] joins the same places as an earlier aisle"
  }

  error.new(422, reason, "bad_plan")
}

pub fn no_plan() -> Error {
  error.conflict("enter the restaurant's plan first", "no_plan")
}
