# Teaching the Tray Robots

An HTTP service that chooses which trial drive a restaurant's installer should do next, until every table has a proven way out and back. She enters the plan, does each proposed drive, and reports it as clean, blocked or spilled. The manager reads the approved routes, the tables that are unsuitable for soup, and the retests after furniture moves.

## Running it

    stet build && tmp/main

It listens on 127.0.0.1:8080 and keeps its data in data/. `HOST`, `PORT` and `DATA` change those.

```sh
URL=http://127.0.0.1:8080
field() { python3 -c "import json, sys; print(json.load(sys.stdin)['$1'])"; }
TOKEN=$(curl -s $URL/join --json '{"name":"ann","password":"a long password"}' | field token)
api() { curl -s -w '\n' -H "Authorization: Bearer $TOKEN" "$@"; }
CAFE=$URL/restaurants/$(api $URL/restaurants --json '{"name":"Ladle"}' | field id)

api -X PUT $CAFE/plan --json '{"kitchen":"kitchen", "tables":["t1"], "waiting_spots":["bar"],
  "aisles":[{"from":"kitchen","to":"bar","length_cm":400}, {"from":"bar","to":"t1","length_cm":250}]}'

api $CAFE/next-drive  # At revision 1: to t1 and back, with an empty tray.
api $CAFE/drives --json '{"path":["kitchen","bar","t1","bar","kitchen"],"load":"empty","outcome":"clean","revision":1}'
api $CAFE/next-drive  # The same with soup.
api $CAFE/drives --json '{"path":["kitchen","bar","t1","bar","kitchen"],"load":"soup","outcome":"spilled","revision":2}'
api $CAFE/next-drive  # A shorter drive, to locate the spill.
api $CAFE/report      # t1 is approved for an empty tray, and waiting for soup.

api $CAFE/moves --json '{"places":["t1"],"note":"t1 is now by the window"}'
api $CAFE/report      # Retests for the aisle to t1, and none for the one to the bar.
```

## Routes

`POST /join` and `POST /login` take `{name, password}` and return a `token`, and `POST /logout` ends it. Whoever opens a restaurant is its owner, and may do all that an installer may.

| Route | Who | What |
|-|-|-|
| `POST /restaurants` | any account | Opens one, from `{name}` |
| `GET /restaurants` | any account | Lists the caller's |
| `DELETE /restaurants/:id` | owner | Deletes it, with its results and history |
| `GET /restaurants/:id/people` | its people | Lists them |
| `POST /restaurants/:id/people` | owner | Gives an account a role, from `{name, role}`: `installer` or `manager` |
| `DELETE /restaurants/:id/people/:member` | owner, or that person | Takes the role away |
| `PUT /restaurants/:id/plan` | installer | Enters or replaces `{kitchen, tables, waiting_spots, aisles}` |
| `GET /restaurants/:id/plan` | its people | `{revision, plan}` |
| `GET /restaurants/:id/next-drive` | its people | `{revision, drive: {path, load, purpose, tests}}`. `drive` is null when none is left |
| `POST /restaurants/:id/drives` | installer | Reports `{path, load, outcome, revision}`, for a proposed drive or any other |
| `POST /restaurants/:id/moves` | installer or manager | Reports that furniture touched `{aisles: [{from, to}], places, note}` |
| `GET /restaurants/:id/report` | its people | `approved_routes`, `waiting`, `unreachable`, `unsuitable_for_soup`, `trouble`, `retests` and `is_finished` |
| `GET /restaurants/:id/history` | its people | Who reported each plan, drive and move, newest first |

- A `load` is `empty` or `soup`, and an `outcome` is `clean`, `blocked` or `spilled`. A `purpose` is `prove_route` or `locate_trouble`.
- An aisle in one direction is written `{"aisle":["bar","t1"]}`, and a turn `{"turn":["kitchen","bar","t1"]}`.
- Each plan, drive and move adds 1 to the `revision`. Report a drive with the revision that you saw **before driving it**. If one of its aisles has changed since, or it's clean where another has failed since, it gets 409 `stale_drive`.
- The lists of restaurants and history take `?limit=` and `?from=`, which is the last page's `next`.
- Send an `Idempotency-Key` header to make a retry safe. An error is `{error, message}`.

NOTES.md has the limits, and what we decided where SPEC.md is silent.

## What's proved, and what's tested

**Proved**
- A drive makes an aisle or turn pass only if it was clean and went over it in that direction, and makes it pass for soup only if it carried soup.
- Once a failed drive is accepted, nothing on it still passes for the load that it carried.
- An accepted move withdraws the results of the aisles that it touches, both ways and with their turns, and leaves every other result as it was. A new plan makes nothing pass.
- A move marks those aisles with its revision, and a drive is refused if it quotes a revision below the mark on one of its aisles.
- A restaurant's name, floor and history can only be read after a role there was found, and that check lets a manager do nothing but read and report moves. That each route passes it the right person and action is only tested.

**Checked on every call**
- Each approved route leads from the kitchen to its table and back, and every aisle and turn on it has passed for its load. It's proved that no route gets into a report without that check.
- Only a restaurant's people change it, only its owner gives roles, and its history is never rewritten.

**Only tested**
- Every table that has a proven way is approved. A slow model checks that on generated floors, drives, moves and plans, along with which results a new plan keeps.
- The proposals end, failures lead to shorter drives, and the final report matches floors with hidden hazards.
- The choice of the most useful drive and the shortest route, the list of retests, and the checks on a plan.
- Accepted reports survive crashes, power failures and a full disk, and a late report undoes neither a move nor a failure.
- test/run.stet sets up two restaurants of 400 places on the built server.
