// What a client is told when the floor refuses its request.
import error { Error, Sentence }
import ./floor { Refusal }
import ./plan { Flaw, max_aisles, max_places, max_turns }

pub fn of_flaw(flaw: Flaw) -> Error {
  reason: Sentence = match flaw {
    :too_many_places => "a plan has at most {max_places} places"
    :too_many_aisles => "a plan has at most {max_aisles} aisles"
    :too_many_turns => "a plan has at most {max_turns} turns"
    :repeated_table(at) => "tables[{at}] has the name of another place"
    :repeated_waiting_spot(at) => "waiting_spots[{at}] has the name of another place"
    :unknown_end(at) => "aisles[{at}] ends at a place that isn't in the plan"
    :same_ends(at) => "aisles[{at}] ends where it begins"
    :repeated_aisle(at) => "aisles[{at}] joins the same places as an earlier aisle"
  }

  error.new(422, reason, "bad_plan")
}

pub fn of_refusal(refusal: Refusal) -> Error {
  match refusal {
    :no_aisle_after(at) =>
      error.new(422, "no aisle leads from path[{at}] to the next place", "bad_path")
    :changed_after(at) => error.conflict(
      "the aisle after path[{at}] has changed since that revision, so drive it again",
      "stale_drive",
    )
    :failed_since => error.conflict(
      "another drive has failed there since that revision, so drive it again",
      "stale_drive",
    )
    :future_revision => error.new(422, "the floor hasn't reached that revision", "bad_revision")
    :unknown_aisle(at) => error.new(422, "aisles[{at}] isn't in the plan", "bad_move")
    :unknown_place(at) => error.new(422, "places[{at}] isn't in the plan", "bad_move")
    :nothing_touched => error.new(422, "a move has to name an aisle or a place", "bad_move")
  }
}

pub fn no_plan() -> Error {
  error.conflict("enter the restaurant's plan first", "no_plan")
}

pub fn stale_plan() -> Error {
  error.conflict(
    "another plan has been entered since that revision, so read it again",
    "stale_plan",
  )
}
