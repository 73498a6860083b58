// Shortens the first few routes of restaurants of the largest size, on the built server.
// slow/detours.stet shortens them all.
import exec
import json { Json }
import web
import ./run { Drive, NextDrive, place, place_count, Proposal, Saved }

data Route is Json { table: Text, length_cm: Int }
data Report is Json { approved_routes: List<Route> }

fn report_clean(api: web.Client, id: Str, path: [Text], load: Str, revision: Int) {
  driven = Drive { path, load, outcome: "clean", revision }
  _ = api.post_json<Saved>("/restaurants/{id}/drives", json.encode(driven))
}

// Approves every table by one route, which winds through all of the rows and back.
pub fn drive_past_every_table(api: web.Client, id: Str, width: Int) {
  out = List.filled_by(place_count, at => {
    (row, column) = (at / width, at % width)
    place(row * width + if row % 2 == 0 { column } else { width - 1 - column })
  })

  way = out + out.reversed()[1..]
  for at in 0..way.size - 2 by 49 { report_clean(api, id, way[at..].first_items(51), "soup", 1) }
}

// Does the proposed drives, up to this many.
pub fn shorten_routes(api: web.Client, id: Str, most_drives: Int) {
  for _ in 0..most_drives {
    next = api.get_json<NextDrive>("/restaurants/{id}/next-drive?shorten=true")
    Proposal { path, load } = next.drive else return
    report_clean(api, id, path, load, next.revision)
  }
}

pub fn detour_count(api: web.Client, id: Str, width: Int) -> Int {
  response = api.request("/restaurants/{id}/report", web.Request { max_body: 64 << 20 })
  routes = json.decode<Report>(response.body).approved_routes
  if routes.size != 2 * (place_count - 1) { panic("a route is missing") }
  routes.count(route => {
    number = route.table.to_int() else panic("a place's name is its number")
    shortest_cm = 2 * (number / width * 200 + number % width * 150)
    4 * route.length_cm > 5 * shortest_cm
  })
}

fn main() {
  server = run.start()
  api = run.sign_up()
  for width in [20, place_count] {
    id = run.open_restaurant(api, run.rows_of(width))
    drive_past_every_table(api, id, width)
    before = detour_count(api, id, width)
    shorten_routes(api, id, 10)
    if detour_count(api, id, width) > before - 10 { panic("a drive shortened no route") }
  }

  _ = exec.stop(server, :term, 10s)
}
