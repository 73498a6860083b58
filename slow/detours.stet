// Shortens every route of restaurants of the largest size. It takes several minutes, so it isn't
// in test/. After `stet build`, run it with a new folder for DATA:
//
//     PROGRAM=tmp/main DATA=$(mktemp -d) URL=http://127.0.0.1:8080 stet run slow/detours.stet
import exec
import ../test/detours
import ../test/run { NextDrive, place_count }

fn main() {
  server = run.start()
  api = run.sign_up()
  for width in [20, place_count] {
    id = run.open_restaurant(api, run.rows_of(width))
    detours.drive_past_every_table(api, id, width)
    detours.shorten_routes(api, id, 2_000)
    next = api.get_json<NextDrive>("/restaurants/{id}/next-drive?shorten=true")
    if next.drive is not none { panic("the shortening doesn't end") }
    if detours.detour_count(api, id, width) > 0 { panic("a detour is left") }
  }

  _ = exec.stop(server, :term, 10s)
}
