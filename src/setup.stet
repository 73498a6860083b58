// The routes for setting up a restaurant's floor.
import json { Json }
import server/http { Request, Response, SignedIn }
import server/private_rows { Private }
import server/verbs { Verbs }
import ./access
import ./floor { Floor }
import ./plan { Flaw, Plan }
import ./refusals
import ./state { database, State }

pub fn add_routes(edit router: http.Router<Text>) {
  router.read("GET /restaurants/:id/plan", show_plan)
  router.with(http.Options { max_body: 1 << 20 }, group => {
    group.write("PUT /restaurants/:id/plan", enter_plan)
  })
}

fn floor_for(state: State, member: Str, id: Str, action: access.Action) -> Floor {
  access.admit(state, member, id, action).floor(state) else fail refusals.no_plan()
}

data PlanView is Json { revision: Int, plan: Plan }
data Saved is Json { revision: Int }

fn show_plan(caller: SignedIn<Text>, request: Request, id: Str) -> PlanView {
  database.read(request, state => {
    current = floor_for(state, caller.id, id, :see)
    PlanView { revision: current.revision, plan: current.plan }
  })
}

fn enter_plan(caller: SignedIn<Text>, request: Request, id: Str, new: Plan) -> Response {
  database.write(request, caller, (state, tx) => {
    current = access.admit(state, tx.user_id, id, :edit_plan).floor(state)
    changed = with_plan(current, new) catch Flaw(flaw) { fail refusals.of_flaw(flaw) }
    state.floors.put(id, Private(id, changed))
    http.json_of(200, Saved { revision: changed.revision })
  })
}

fn with_plan(take current: Floor?, new: Plan) -> Floor {
  var changed = current else return Floor(new)
  changed.replan(new)
  changed
}
