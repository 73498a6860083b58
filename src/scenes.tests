// Helpers for the tests that run the real server on a simulated network, disk and clock.
import json
import server/scenarios { Reply, TestClient, anonymous, as_user }
import ./main
import ./samples { path, sketch }

pub fn with_server(scene: fn()) { scenarios.run(main.main, scene) }

pub fn sign_up(name: Str) -> TestClient { enter("/join", name) }

pub fn log_in(name: Str) -> TestClient { enter("/login", name) }

fn enter(path: Str, name: Str) -> TestClient {
  as_user(name).with_login(anonymous().post(path, "name={name}&password={name}+password", :form))
}

// Returns the path of a new restaurant.
pub fn open_restaurant(owner: TestClient) -> Text {
  reply = owner.post("/restaurants", json.object().put("name", "{owner.name}'s cafe").finish())
  "/restaurants/{reply.text_at("id")}"
}

// Returns the person's id.
pub fn hire(owner: TestClient, restaurant: Str, person: TestClient, role: Str) -> Text {
  body = json.object().put("name", person.name).put("role", role).finish()
  owner.post("{restaurant}/people", body).text_at("id")
}

// Opens a restaurant whose plan is a `sketch` of these aisles, at revision 1.
pub fn open_with_plan(owner: TestClient, aisles: Str) -> Text {
  restaurant = open_restaurant(owner)
  expect owner.put("{restaurant}/plan", json.encode(sketch(aisles))).status() == 200
  restaurant
}

pub fn post_drive(
  installer: TestClient,
  restaurant: Str,
  places: Str,
  load: Str,
  outcome: Str,
  revision: Int,
  reached: Int? = none,
) -> Reply {
  var body = json.object().put("path", path(places)).put("load", load).put("outcome", outcome)
  if reached is some(stop) { body = body.put("reached", stop) }
  installer.post("{restaurant}/drives", body.put("revision", revision).finish())
}
