// Proves that no GET tells an outsider anything about a restaurant. Nothing calls this code.
import error { Error }
import server/http { SignedIn }
import server/private_rows { Private }
import ./floor { Floor }
import ./overview { Report }
import ./paging { Wanted }
import ./restaurants
import ./setup { DriveQuery, HistoryPage, NextDrive, PlanView }
import ./state { Restaurant, Role, State }

// Every GET route under /restaurants/:id. Add a case for each new one.
pub type Get = plan | next_drive(DriveQuery) | report | history(Wanted) | people

type Reply =
  | plan(PlanView)
  | next_drive(NextDrive)
  | report(Report)
  | history(HistoryPage)
  | people(List<((Text, Text), Role)>)
  | refused(Error)

fn reply_to(state: State, caller: SignedIn<Text>, id: Str, get: Get) -> Reply {
  {
    match get {
      :plan => :plan(setup.plan_view(state, caller, id))
      :next_drive(query) => :next_drive(setup.next_drive(state, caller, id, query))
      :report => :report(setup.report(state, caller, id))
      :history(wanted) => :history(setup.history_page(state, caller, id, wanted))
      :people => :people(restaurants.roles_at(state, caller, id))
    }
  } catch refusal {
    :refused(refusal)
  }
}

// An outsider is told the same, whatever is stored, and even if there's no such restaurant.
pub fn outsider_learns_nothing(
  one: State,
  other: State,
  caller: SignedIn<Text>,
  id: Str,
  get: Get,
) -> ProofOnly<Bool> fails nothing {
  claim result

  if one.roles.has((id, caller.id)) or other.roles.has((id, caller.id)) { return proof_only(true) }
  (first, second) = (reply_to(one, caller, id, get), reply_to(other, caller, id, get))
  proof_only(first is :refused(_) and identical(first, second))
}

// Nor does a restaurant's name or floor show in a reply about another one.
pub fn other_restaurants_show_nothing(
  edit state: State,
  caller: SignedIn<Text>,
  id: Str,
  get: Get,
  hidden_id: Str,
  restaurant: Restaurant,
  floor: Private<Floor>,
) -> ProofOnly<Bool> fails nothing {
  claim result

  if id == hidden_id { return proof_only(true) }
  before = reply_to(state, caller, id, get)
  state.restaurants.put(hidden_id, restaurant)
  state.floors.put(hidden_id, floor)
  after = reply_to(state, caller, id, get)
  proof_only(identical(before, after))
}
