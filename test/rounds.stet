// Sets up restaurants of the largest size in rounds, on the built server.
import exec
import json
import web
import ./run { Drive, NextDrive, place, place_count, Proposal, Saved }

// Asks from wherever the robot stopped. Soup spills on every way to the last table.
fn follow_rounds(api: web.Client, id: Str) {
  var at = place(0)
  for _ in 0..150 {
    next = api.get_json<NextDrive>("/restaurants/{id}/next-drive?at={at}")
    Proposal { path, load } = next.drive else return
    reached: Int? = if load == "soup" { path[1..].find(place(place_count - 1)) } else { none }
    outcome = if reached is none { "clean" } else { "spilled" }
    at = path[reached else (path.size - 1)]
    driven = Drive { path, load, outcome, revision: next.revision, reached }
    _ = api.post_json<Saved>("/restaurants/{id}/drives", json.encode(driven))
  }

  panic("the rounds don't end")
}

fn main() {
  server = run.start()
  api = run.sign_up()
  for width in [20, place_count] {
    id = run.open_restaurant(api, run.rows_of(width))
    follow_rounds(api, id)
    run.check_finished(api, id)
  }

  _ = exec.stop(server, :term, 10s)
}
