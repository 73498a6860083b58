// Helpers for the tests that run the real server on a simulated network, disk and clock. Those of a
// floor's setup are in scenes/, by topic.
import json
import server/scenarios { Reply, TestClient, anonymous, as_user }
import ./main
import ./overview { Report }
import ./plan { Plan }
import ./proposals { Proposal }
import ./samples { path, sketch }
import ./setup { NextDrive }

pub fn with_server(scene: fn()) { scenarios.run(main.main, scene) }

// The server starts again, having lost whatever it hadn't synced.
pub fn cut_power() {
  scenarios.power_loss()
  scenarios.start([])
}

pub fn sign_up(name: Str) -> TestClient { enter("/join", name) }

pub fn log_in(name: Str) -> TestClient { enter("/login", name) }

fn enter(path: Str, name: Str) -> TestClient {
  as_user(name).with_login(anonymous().post(path, "name={name}&password={name}+password", :form))
}

// Returns the path of a new restaurant.
pub fn open_restaurant(owner: TestClient) -> Text {
  reply = owner.post("/restaurants", json.object().put("name", "{owner.name}'s cafe").finish())
  "/restaurants/{reply.text_at("id")}"
}

// Returns the person's id.
pub fn hire(owner: TestClient, restaurant: Str, person: TestClient, role: Str) -> Text {
  body = json.object().put("name", person.name).put("role", role).finish()
  owner.post("{restaurant}/people", body).text_at("id")
}

// Opens a restaurant that has this plan, at revision 1.
pub fn open_with(owner: TestClient, drawn: Plan) -> Text {
  restaurant = open_restaurant(owner)
  expect put_plan(owner, restaurant, drawn).status() == 200
  restaurant
}

// The same for a `sketch` of these aisles.
pub fn open_with_plan(owner: TestClient, aisles: Str) -> Text { open_with(owner, sketch(aisles)) }

// Two tables on a ring that soup has passed both ways round, at revision 3.
pub fn open_ring(owner: TestClient) -> Text {
  restaurant = open_with_plan(owner, "K-T1 T1-T2 T2-K")
  for places in ["K-T1-T2-K", "K-T2-T1-K"] { drive_now(owner, restaurant, places, "soup", "clean") }
  restaurant
}

pub fn put_plan(
  installer: TestClient,
  restaurant: Str,
  drawn: Plan,
  revision: Int? = none,
) -> Reply {
  var body = json.object()
    .put("kitchen", drawn.kitchen)
    .put("tables", drawn.tables)
    .put("waiting_spots", drawn.waiting_spots)
    .put("aisles", drawn.aisles)
  if revision is some(seen) { body = body.put("revision", seen) }
  installer.put("{restaurant}/plan", body.finish())
}

pub fn post_drive(
  installer: TestClient,
  restaurant: Str,
  places: Str,
  load: Str,
  outcome: Str,
  revision: Int,
  reached: Int? = none,
) -> Reply {
  var body = json.object().put("path", path(places)).put("load", load).put("outcome", outcome)
  if reached is some(stop) { body = body.put("reached", stop) }
  installer.post("{restaurant}/drives", body.put("revision", revision).finish())
}

// Reports a drive that quotes the latest revision.
pub fn drive_now(
  installer: TestClient,
  restaurant: Str,
  places: Str,
  load: Str,
  outcome: Str,
  reached: Int? = none,
) {
  revision = installer.get("{restaurant}/plan").int_at("revision")
  expect post_drive(installer, restaurant, places, load, outcome, revision, reached).status() == 201
}

// `at` is where the robot stands.
pub fn proposal_for(reader: TestClient, restaurant: Str, at: Str? = none) -> Proposal? {
  query = if at is some(place) { "?at={place}" } else { "" }
  json.decode<NextDrive>(reader.get("{restaurant}/next-drive{query}").body).drive
}

// The same in words, as in "K-T1 soup locate_trouble". An approach adds "by T1-K", or "by hand" if
// it's null.
pub fn next_for(reader: TestClient, restaurant: Str, at: Str? = none) -> Text? {
  next = try proposal_for(reader, restaurant, at)
  words = "{next.path.join("-")} {next.load} {next.purpose}"
  approach = next.approach else return words
  "{words} by {approach?.join("-") else "hand"}"
}

pub fn report_of(reader: TestClient, restaurant: Str) -> Report {
  json.decode<Report>(reader.get("{restaurant}/report").body)
}

// Each approved route, as in "K-T1-K".
pub fn routes_in(shown: Report) -> List<Text> {
  shown.approved_routes.map(route => (route.out + route.back[1..]).join("-"))
}
