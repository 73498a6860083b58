// The routes for setting up a restaurant's floor. Each GET's handler only passes its inputs to a
// function that privacy.stet covers, so put any new logic there.
import error
import format { Flat }
import json { Json }
import server/http { Created, Reply, Request, Response, SignedIn }
import server/private_rows { Private }
import server/saved_state { Tx }
import server/verbs { Verbs }
import ./access
import ./capacity { Capacity }
import ./drive { Drive, Load, Outcome, Part, Path }
import ./floor { Floor, Move, Refusal }
import ./floor_rules { is_effect }
import ./overview { Report }
import ./paging { Wanted }
import ./plan { Flaw, Place, Plan }
import ./proposals { Proposal }
import ./refusals
import ./state { database, Entry, Event, State }

pub fn add_routes(edit router: http.Router<Text>) {
  router.read("GET /restaurants/:id/plan", show_plan)

  // Each of these may list every aisle and place.
  router.with(http.Options { max_body: 1 << 20 }, group => {
    group.write("PUT /restaurants/:id/plan", enter_plan)

    // allow(mass-assignment): every field of a Move is for its sender to choose.
    group.write("POST /restaurants/:id/moves", report_move)
  })

  router.read("GET /restaurants/:id/next-drive", propose_drive)
  router.write("POST /restaurants/:id/drives", report_drive)
  router.read("GET /restaurants/:id/report", show_report)
  router.read("GET /restaurants/:id/history", list_history)
}

fn floor_for(state: State, member: Str, id: Str, action: access.Action) -> Floor {
  access.admit(state, member, id, action).floor(state) else fail refusals.no_plan()
}

data Saved is Json { revision: Int }

fn save(edit state: State, tx: Tx, id: Str, take changed: Floor, take event: Event) -> Saved {
  revision = changed.revision
  state.floors.put(id, Private(id, changed))
  state.history.insert((id, revision), Private(id, Entry { by: tx.user_id, at: tx.now, event }))
  Saved { revision }
}

pub data PlanView is Json { revision: Int, plan: Plan }

fn show_plan(caller: SignedIn<Text>, request: Request, id: Str) -> PlanView {
  database.read(request, state => plan_view(state, caller, id))
}

pub fn plan_view(state: State, caller: SignedIn<Text>, id: Str) -> PlanView {
  current = floor_for(state, caller.id, id, :see)
  PlanView { revision: current.revision, plan: current.plan }
}

type Revision = Int where it >= 0

// `revision` is the one at which the sender read the plan, or 0 if there was none.
data NewPlan is Json { plan: Flat<Plan>, revision: Revision? }

fn enter_plan(caller: SignedIn<Text>, request: Request, id: Str, new: NewPlan) -> Response {
  claim before save(_, _, saved_id, changed, _) {
    saved_id == id and changed.plan == new.plan.value
  }

  // A plan that quotes a revision never replaces a newer plan.
  claim before save(stored, _, _, changed, _) {
    if new.revision is some(seen) {
      seen < changed.revision and every revision in seen + 1..changed.revision {
        stored.saved_event(id, revision) is not some(:plan)
      }
    }
  }

  database.write(request, caller, (state, tx) => {
    viewer = access.admit(state, tx.user_id, id, :edit_plan)
    current = viewer.floor(state)
    latest = current?.revision else 0
    if new.revision is some(seen) {
      if seen > latest { fail refusals.of_refusal(:future_revision) }
      if viewer.has_plan_after(state, seen, latest) { fail refusals.stale_plan() }
    }

    history = state.capacity(id, latest + 1)
    changed = with_plan(current, new.plan.value, history) catch Flaw(flaw) {
      fail refusals.of_flaw(flaw)
    }

    http.json_of(200, save(edit state, tx, id, changed, :plan))
  })
}

fn with_plan(take current: Floor?, new: Plan, history: Capacity) -> Floor {
  claim if succeeds and current is some(was) and was.is_consistent() {
    is_effect(:plan, was, result, history)
  }

  var changed = current else return Floor(new)
  changed.replan(new, history)
  changed
}

pub data NextDrive { revision: Int, drive: Proposal? }
NextDrive is Json { writes_null = true }

// A Bool in a query would take words such as "on" and "1" too.
pub type TrueOrFalse = Text where it == "true" or it == "false", "has to be true or false"

// `at` is where the robot stands.
pub data DriveQuery { at: Text?, shorten: TrueOrFalse = "false" }
DriveQuery is http.Query { null_is_none = false }

// Nothing is saved, so the answer to a query stays the same until the floor changes.
fn propose_drive(
  caller: SignedIn<Text>,
  request: Request,
  id: Str,
  query: DriveQuery,
) -> NextDrive {
  database.read(request, state => next_drive(state, caller, id, query))
}

pub fn next_drive(state: State, caller: SignedIn<Text>, id: Str, query: DriveQuery) -> NextDrive {
  current = floor_for(state, caller.id, id, :see)
  at: Place? = if query.at is some(name) { place_in(current.plan, name) } else { none }
  drive = proposals.next(current, at, shorten: query.shorten == "true")
  NextDrive { revision: current.revision, drive }
}

fn place_in(drawn: Plan, name: Text) -> Place {
  if Place.of(name) is some(place) and drawn.place_set().has(place) { return place }
  fail error.new(422, "that place isn't in the plan", "bad_place")
}

type Position = Int where it >= 0

// `revision` is the floor's revision when the drive began.
data DriveReport is Json {
  path: Path,
  load: Load,
  outcome: Outcome,
  revision: Size,
  reached: Position?,
}

fn report_drive(caller: SignedIn<Text>, request: Request, id: Str, new: DriveReport) -> Response {
  // What's saved is the drive that was sent, and it's judged by the revision that it quotes.
  claim before Floor.record(_, driven, _) { driven.seen == new.revision }
  claim before save(_, _, saved_id, _, event) {
    saved_id == id
      and event is :drive(sent)
      and (sent.path, sent.load, sent.outcome) == (new.path, new.load, new.outcome)
      and sent.seen == new.revision
      and sent.reached == new.reached
      and Floor.record returned _
  }

  database.write(request, caller, (state, tx) => {
    current = floor_for(state, tx.user_id, id, :report_drive)
    if new.load is :empty and new.outcome is :spilled {
      fail error.new(422, "an empty tray can't spill", "bad_outcome")
    }

    if new.reached is some(stop) and (new.outcome is :clean or stop >= new.path.size - 1) {
      fail error.new(422, "only a failed drive stops, and before its last place", "bad_reached")
    }

    DriveReport { path, load, outcome, revision, reached } = new
    driven = Drive { path, load, outcome, seen: revision, reached }
    history = state.capacity(id, current.revision + 1)
    changed = with_drive(current, driven, history) catch Refusal(why) {
      fail refusals.of_refusal(why)
    }

    Created(save(edit state, tx, id, changed, :drive(driven))).respond()
  })
}

fn with_drive(take current: Floor, driven: Drive, history: Capacity) -> Floor {
  claim if succeeds and current.is_consistent() {
    is_effect(:drive(driven), current, result, history)
  }

  var changed = current
  changed.record(driven, history)
  changed
}

fn report_move(caller: SignedIn<Text>, request: Request, id: Str, new: Move) -> Response {
  claim before save(_, _, saved_id, _, event) {
    saved_id == id and event == :move(new.without_repeats())
  }

  database.write(request, caller, (state, tx) => {
    current = floor_for(state, tx.user_id, id, :report_move)
    history = state.capacity(id, current.revision + 1)
    changed = with_move(current, new, history) catch Refusal(why) { fail refusals.of_refusal(why) }
    Created(save(edit state, tx, id, changed, :move(new.without_repeats()))).respond()
  })
}

// A move does the same whether or not the history is full. Only the claim needs to know which it
// is, since the store's rule judges every kind of change by that.
fn with_move(take current: Floor, moved: Move, history: Capacity) -> Floor {
  claim if succeeds and current.is_consistent() {
    is_effect(:move(moved.without_repeats()), current, result, history)
  }

  claim every load: Load, part: Part {
    if succeeds and result.results.has_passed(load, part) { current.results.has_passed(load, part) }
  }

  var changed = current
  changed.move_furniture(moved)
  changed
}

// The JSON can be tens of megabytes, so it's written inside the read, where other requests go on.
fn show_report(caller: SignedIn<Text>, request: Request, id: Str) -> Response {
  database.read(request, state => http.json_of(200, report(state, caller, id)))
}

pub fn report(state: State, caller: SignedIn<Text>, id: Str) -> Report {
  overview.of(floor_for(state, caller.id, id, :see))
}

pub data EntryView is Json { revision: Int, by: Text, at: Moment, event: Event }
pub data HistoryPage is Json { entries: List<EntryView>, next: Text? }

fn list_history(caller: SignedIn<Text>, request: Request, id: Str, wanted: Wanted) -> HistoryPage {
  database.read(request, state => history_page(state, caller, id, wanted))
}

// The newest entry comes first.
pub fn history_page(state: State, caller: SignedIn<Text>, id: Str, wanted: Wanted) -> HistoryPage {
  viewer = access.admit(state, caller.id, id, :see)
  rows = state.history.all().under(id).reversed()
  page = rows.page(wanted.from, wanted.limit, ((_, revision), stored) => {
    Entry { by, at, event } = viewer.entry(stored)
    EntryView { revision, by, at, event }
  })

  HistoryPage { entries: page.items, next: page.next }
}
