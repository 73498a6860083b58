// Sets up restaurants of the largest size on the built server, and kills it along the way.
import exec
import json { Json }
import settings
import unix
import web

data Login is Json { name: Text, password: Text }
data Joined is Json { token: Text }
data Opened is Json { id: Text }
pub data Saved is Json { revision: Int }
pub data Aisle is Json { from: Text, to: Text, length_cm: Int }
data Plan is Json { kitchen: Text, tables: List<Text>, aisles: List<Aisle> }
pub data Proposal is Json { path: List<Text>, load: Text }
pub data NextDrive is Json { revision: Int, drive: Proposal? }

pub data Drive is Json {
  path: List<Text>,
  load: Text,
  outcome: Text,
  revision: Int,
  reached: Int? = none,
}

data Move is Json { places: List<Text> }

data Report is Json {
  is_finished: Bool,
  approved_routes: List<json.RawJson>,
  unsuitable_for_soup: List<Text>,
  retests: List<json.RawJson>,
}

pub const place_count = 400

pub fn start() -> exec.Child {
  program = settings.program("PROGRAM") else panic("PROGRAM isn't set")
  options = exec.Start { output: :pipe, error: :inherit, overrides: exec.any_environment() }
  :started(server) = exec.start(program, options) else panic("the server didn't start")
  if Exec.stream(server, :output)?.next() is none { panic("the server didn't start") }
  server
}

// Each name is as long as a name can be. Place 0 is the kitchen, and the rest are tables.
pub fn place(number: Int) -> Text { number.zero_pad(64) }

// For places that stand in rows of `width`, the aisles along and between the rows.
pub fn rows_of(width: Int) -> List<Aisle> {
  var aisles = List<Aisle>()
  for at in 1..place_count {
    if at % width > 0 {
      aisles.push(Aisle { from: place(at - 1), to: place(at), length_cm: 150 })
    }

    if at >= width {
      aisles.push(Aisle { from: place(at - width), to: place(at), length_cm: 200 })
    }
  }

  aisles
}

pub fn open_restaurant(api: web.Client, take aisles: List<Aisle>) -> Text {
  id = api.post_json<Opened>("/restaurants", `{"name":"Ladle"}`).id
  plan = Plan {
    kitchen: place(0),
    tables: List.filled_by(place_count - 1, at => place(at + 1)),
    aisles,
  }

  request = web.Request { method: "PUT", body: :json(json.encode(plan)) }
  _ = api.request("/restaurants/{id}/plan", request)
  id
}

// Does each proposed drive. Soup spills on every way to the last table.
fn follow_proposals(api: web.Client, id: Str) {
  for _ in 0..5_000 {
    next = api.get_json<NextDrive>("/restaurants/{id}/next-drive")
    Proposal { path, load } = next.drive else return
    outcome = if load == "soup" and path.has(place(place_count - 1)) { "spilled" } else { "clean" }
    driven = Drive { path, load, outcome, revision: next.revision }
    _ = api.post_json<Saved>("/restaurants/{id}/drives", json.encode(driven))
  }

  panic("the proposals don't end")
}

// The report on a single row of tables is over 20 MB.
fn read_report(api: web.Client, id: Str) -> Report {
  response = api.request("/restaurants/{id}/report", web.Request { max_body: 64 << 20 })
  json.decode<Report>(response.body)
}

pub fn check_finished(api: web.Client, id: Str) {
  report = read_report(api, id)
  if not report.is_finished or not report.retests.is_empty() { panic("the setup isn't finished") }
  if report.unsuitable_for_soup != [place(place_count - 1)] { panic("the spill wasn't located") }
  if report.approved_routes.size != 2 * (place_count - 1) - 1 { panic("a route is missing") }
}

// Moves every place until the history is full, and then deletes it all.
fn fill_and_delete(api: web.Client) {
  id = open_restaurant(api, [])
  everything = json.encode(Move { places: List.filled_by(place_count, at => place(at)) })
  for _ in 0..1_020_000 / place_count {
    _ = api.post_json<Saved>("/restaurants/{id}/moves", everything)
  }

  extra =
    api.send("/restaurants/{id}/moves", web.Request { method: "POST", body: :json(everything) })
  if extra.status() != 409 { panic("the history isn't full") }
  _ = api.request("/restaurants/{id}", web.Request { method: "DELETE" })
}

pub fn sign_up() -> web.Client {
  url = settings.url("URL") else panic("URL isn't set")
  var api = web.Client { site: web.site(url) }
  login = Login { name: "ann", password: "a long password" }
  token = api.post_json<Joined>("/join", json.encode(login)).token
  api.auth = web.bearer_from_secret(copy token, url)
  api
}

fn main() {
  var server = start()
  api = sign_up()

  // A square has the most aisles, and a single row has the longest routes.
  for width in [20, place_count] {
    id = open_restaurant(api, rows_of(width))
    follow_proposals(api, id)
    _ = exec.stop(server, :kill, 0s)
    server = start()
    check_finished(api, id)

    _ = api.post_json<Saved>("/restaurants/{id}/moves", json.encode(Move { places: [place(210)] }))
    if read_report(api, id).retests.is_empty() { panic("no retests") }
    follow_proposals(api, id)
    check_finished(api, id)
  }

  fill_and_delete(api)

  // On Windows, :term is a kill.
  stopped = exec.stop(server, :term, 10s)
  if stopped is not :exited(0) and Process.system() is not :windows {
    panic("the server didn't stop cleanly")
  }
}
