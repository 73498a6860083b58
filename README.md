# Teaching the Tray Robots

Tray robots need their routes proven before a restaurant opens. This HTTP service tells the installer which trial drive to do next, until every table has a proven way out and back, or has been shown to have none. The manager then reads the approved routes, the tables that are unsuitable for soup, and what has to be retested after furniture moves.

A restaurant's plan has places, which are its kitchen, tables and waiting spots, and aisles that join them. A table is approved once every aisle and turn on a way to it and back has *passed*, by being driven cleanly in that direction. That's judged for two loads, an empty tray and soup. When a drive fails, the service starts a *hunt*: it proposes shorter drives until it can *blame* one aisle or turn, which routes then avoid.

## Running it

    stet build && tmp/main

It listens on 127.0.0.1:8080 and keeps its data in data/. `HOST`, `PORT` and `DATA` change those. **Back the data up before an upgrade,** since an older release may refuse it afterward.

**Set `JOIN_CODE` wherever others can reach the server.** Without it, anyone can open an account and fill the server's memory. With it, `POST /join` needs that exact code in a `Join-Code` header. Choose a random one, such as the output of `openssl rand -hex 16`. A code under 16 bytes, even an empty one, stops the server from starting.

## A whole setup

With a new server running, paste this into another terminal. It needs python3, and curl 7.82 or later.

```sh
URL=http://127.0.0.1:8080
field() { python3 -c "import json, sys; print(json.load(sys.stdin)['$1'])"; }
TOKEN=$(curl -s $URL/join --json '{"name":"ann","password":"a long password"}' | field token)
api() { curl -s -w '\n' -H "Authorization: Bearer $TOKEN" "$@"; }
CAFE=$URL/restaurants/$(api $URL/restaurants --json '{"name":"Ladle"}' | field id)

api -X PUT $CAFE/plan --json '{"kitchen":"K", "tables":["T1","T2"], "revision":0, "aisles":[
  {"from":"K","to":"T1","length_cm":400}, {"from":"K","to":"T2","length_cm":250}]}'

api $CAFE/next-drive
api $CAFE/drives --json '{"path":["K","T1","K"],"load":"empty","outcome":"clean","revision":1}'
api $CAFE/next-drive
api $CAFE/drives --json '{"path":["K","T2","K"],"load":"empty","outcome":"clean","revision":2}'
api $CAFE/next-drive
api $CAFE/drives --json '{"path":["K","T1","K"],"load":"soup","outcome":"clean","revision":3}'
api $CAFE/next-drive
api $CAFE/drives --json '{"path":["K","T2","K"],"load":"soup","outcome":"spilled","reached":0,"revision":4}'
api $CAFE/next-drive
api $CAFE/drives --json '{"path":["K","T2"],"load":"soup","outcome":"spilled","revision":5}'
api $CAFE/next-drive
api $CAFE/report
```

Each drive that's reported here is the one that was just proposed. Soup spills on the way to T2, so that aisle is tried once more, and is then blamed. No drive is left, and the report has `"is_finished":true`. It approves T1 for both loads and T2 for an empty tray, and lists T2 as unsuitable for soup.

If T1 is moved later, this withdraws the results of its aisle, and the report lists them as retests.

```sh
api $CAFE/moves --json '{"places":["T1"],"note":"T1 is now by the window"}'
api $CAFE/report
```

## Using it

- **Quote the revision that you saw before driving.** Each plan, drive and move adds 1 to it. A drive that has been overtaken by a change or a failure on its path may get 409 `stale_drive`, and then has to be driven again.
- **Quote it in a plan too,** or 0 for the first. If another plan has been accepted since, yours gets 409 `stale_plan`. A plan without a `revision` replaces whatever is there.
- **Say how far a failed drive got.** `reached` is the position in `path`, from 0, of the last place where all was well. The path up to there counts as clean, and only the turn there and the next aisle fail.
- **Say where the robot stands,** with `next-drive?at=PLACE`, to get rounds that begin there and go from table to table. The drive then has an `approach`, which is the way to its first place. Drive that empty, and don't report it. If it's null, move the robot by hand.
- **Shorten the long routes.** Any proven way gets a table approved, even a very long one. Once no other drive is left, `next-drive?shorten=true` proposes drives for each route that's over a quarter longer than it has to be.
- **To clear a blame,** drive that aisle or turn with the load that `trouble` lists, and report it clean. A move that touches it clears it too.
- **Send an `Idempotency-Key` header** to make a retry safe. Without one, a failure that's sent twice counts as two.

## Routes

`POST /join` and `POST /login` take `{name, password}` and return a `token`, and `POST /logout` ends it. Whoever opens a restaurant is its owner, and may do all that an installer may.

| Route | Who | What |
|-|-|-|
| `POST /restaurants` | any account | Opens one, from `{name}` |
| `GET /restaurants` | any account | Lists the caller's |
| `DELETE /restaurants/:id` | owner | Deletes it, with its results and history |
| `GET /restaurants/:id/people` | its people | Lists them |
| `POST /restaurants/:id/people` | owner | Gives an account a role, from `{name, role}`: `installer` or `manager` |
| `DELETE /restaurants/:id/people/:member` | owner, or that person | Takes the role away |
| `PUT /restaurants/:id/plan` | installer | Enters or replaces `{kitchen, tables, waiting_spots, aisles, revision}` |
| `GET /restaurants/:id/plan` | its people | Returns `{revision, plan}` |
| `GET /restaurants/:id/next-drive` | its people | Returns `{revision, drive: {path, load, purpose, tests}}`, where `drive` is null if none is left |
| `POST /restaurants/:id/drives` | installer | Reports `{path, load, outcome, revision, reached}`, for a proposed drive or any other |
| `POST /restaurants/:id/moves` | installer or manager | Reports that furniture touched `{aisles: [{from, to}], places, note}` |
| `GET /restaurants/:id/report` | its people | Returns `approved_routes`, `waiting`, `unreachable`, `unsuitable_for_soup`, `trouble`, `retests`, `other_tests` and `is_finished` |
| `GET /restaurants/:id/history` | its people | Lists who reported each plan, drive and move, newest first |

A `load` is `empty` or `soup`, and an `outcome` is `clean`, `blocked` or `spilled`. A `purpose` is `prove_route`, `locate_trouble` or `shorten_route`. An aisle in one direction is written `{"aisle":["K","T1"]}`, and a turn `{"turn":["K","T1","K"]}`. The lists of restaurants and history take `?limit=` and `?from=`, which is the last page's `next`. An error is `{error, message}`.

## Limits to know

- It takes two failures to get an aisle or a turn blamed. But one guest can block two drives, or be the second failure where an earlier one still counts, even one whose trouble lay elsewhere.
- A spill that doesn't recur in its hunt is forgotten, however often that happens. Only the history shows it.
- A mistaken plan's lost passes have to be driven again. Putting the old plan back doesn't restore them.
- The turn from an approach into its drive isn't checked, and may be one that's blamed.
- A plan has at most 400 places, 800 aisles and 20,000 turns, and a drive has at most 50 aisles.
- A restaurant's history is full at 20,000 revisions, or sooner if its moves name very many places. The restaurant can then lose approvals but never gain one, and has to be entered again.

NOTES.md has the other limits, and the finer rules.

## What's proved, and what's tested

The compiler proves the following for every input. The proofs cover the calls that return, and ways of up to a million places. They assume that Stet's libraries do what they claim. They start from an empty store, and nothing checks that data from an older release meets what they assume.

- An aisle or a turn only passes when an installer reports that the robot got through it in that direction. It only passes for soup if the robot carried soup.
- A failed drive takes back its load's passes where it failed, unless that aisle has changed since the drive began. One failed drive alone gets nothing blamed. When an aisle is newly blamed for a block, neither direction keeps a pass.
- A move or a new plan withdraws the results of the aisles that it touches, and of their turns, and no others. A drive that began earlier can't bring them back.
- A table that has a proven way is approved. One is only called unreachable, or unsuitable for soup, if each of its ways has something that's blamed. The proposals don't stop until every table is approved or ruled out.
- A plan that quotes a revision never replaces a newer plan.
- Only a restaurant's people change its plan or results, and a manager can only report a move. Each change goes in the history, which is never rewritten. Only the owner gives roles, or deletes the restaurant.
- The code that works out a reply to a GET under /restaurants/:id gives an outsider the same refusal, whatever is stored.

Some rules are checked on every call instead, and a request fails rather than break one. Each route in a report has passed in every aisle and turn. No round, approach or drive to shorten a route crosses what's blamed for its load.

The rest is only tested, much of it against a slow model on generated floors:

- The proposals end, and the blame falls on the real trouble.
- Each approved route is the shortest that has passed, the next drive to prove a route is the most useful, and the report lists the right retests.
- Rounds set up a room in few drives, and `shorten=true` does shorten its routes.
- An accepted report survives a crash, a power failure or a full disk, and reports that race don't undo a move or a failure.
- No other reply tells an outsider about a restaurant. The server takes its join code from `JOIN_CODE`, and keeps it out of replies, logs and files.
- The server checks plans, reads requests and writes replies as this page says, and it copes with restaurants of 400 places.

`stet prove` runs the proofs, and `stet prove --list-claims` gives the exact words of these and of the smaller ones. `stet test --scripts` runs the tests.
