# Teaching the Tray Robots

An HTTP service that chooses which trial drive a restaurant's installer should do next, until every table has a proven way out and back. She enters the plan, does each proposed drive, and reports it as clean, blocked or spilled. The manager reads the approved routes, the tables that are unsuitable for soup, and the retests after furniture moves.

## Running it

    stet build && tmp/main

It listens on 127.0.0.1:8080 and keeps its data in data/. `HOST`, `PORT` and `DATA` change those. Back the data up before an upgrade, since an older release may refuse it afterward.

**Set `JOIN_CODE` wherever others can reach the server.** Without it, anyone can open an account and fill the server's memory. With it, `POST /join` needs that exact code in a `Join-Code` header, and otherwise gets 403 `bad_join_code`, whether or not the name is taken. Existing accounts log in as before. A code under 16 bytes, even an empty one, stops the server from starting. Choose a random one, such as the output of `openssl rand -hex 16`.

```sh
URL=http://127.0.0.1:8080
field() { python3 -c "import json, sys; print(json.load(sys.stdin)['$1'])"; }
TOKEN=$(curl -s $URL/join --json '{"name":"ann","password":"a long password"}' | field token)
api() { curl -s -w '\n' -H "Authorization: Bearer $TOKEN" "$@"; }
CAFE=$URL/restaurants/$(api $URL/restaurants --json '{"name":"Ladle"}' | field id)

api -X PUT $CAFE/plan --json '{"kitchen":"kitchen", "tables":["t1"], "waiting_spots":["bar"],
  "aisles":[{"from":"kitchen","to":"bar","length_cm":400}, {"from":"bar","to":"t1","length_cm":250}],
  "revision":0}'

api $CAFE/next-drive  # At revision 1: to t1 and back, with an empty tray.
api $CAFE/drives --json '{"path":["kitchen","bar","t1","bar","kitchen"],"load":"empty","outcome":"clean","revision":1}'
api $CAFE/next-drive  # The same with soup.
api $CAFE/drives --json '{"path":["kitchen","bar","t1","bar","kitchen"],"load":"soup","outcome":"spilled","revision":2}'
api $CAFE/next-drive  # A shorter drive, to locate the spill.
api $CAFE/report      # t1 is approved for an empty tray, and waiting for soup.

api $CAFE/moves --json '{"places":["t1"],"note":"t1 is now by the window"}'
api $CAFE/report      # Retests for the aisle to t1, and none for the one to the bar.
```

### Rounds and stops

Say where the robot stands, and the drive is a round that begins there and goes from table to table, for up to 50 aisles. If it fails, say how far it got, and what it drove before that still counts.

```sh
CAFE=$URL/restaurants/$(api $URL/restaurants --json '{"name":"Tureen"}' | field id)
api -X PUT $CAFE/plan --json '{"kitchen":"K", "tables":["T1","T2"], "waiting_spots":["a"], "aisles":[
  {"from":"K","to":"a","length_cm":100}, {"from":"a","to":"T1","length_cm":100}, {"from":"a","to":"T2","length_cm":100}]}'

api "$CAFE/next-drive?at=K"  # One round to both tables.
# The robot got to path[5], which is a, and was blocked on its way to T2.
api $CAFE/drives --json '{"path":["K","a","T1","a","K","a","T2","a","K"],"load":"empty","outcome":"blocked","reached":5,"revision":1}'
api $CAFE/report             # T1 is approved for an empty tray.
api "$CAFE/next-drive?at=a"  # K, a, T2 once more, with the approach a, K.
```

- A round drives at least one of the tests that the report lists for its load, and avoids what's blamed for that load or an empty tray. It aims for each table's shortest way, so it may drive tests that aren't listed. If no listed test is in reach, or trouble is being located, the drive is the one that you'd get without `at`. A place that isn't in the plan gets 422 `bad_place`.
- With `at`, a drive has an `approach`: the shortest way from there to its first place, with both ends, on which no failure counts against an empty tray. Drive it empty, and don't report it. If it's null, move the robot by hand.
- `reached` is the position in `path`, from 0, of the last place that the robot reached with all well. The path up to there counts as clean, and then the turn there and the next aisle fail. The last position or beyond gets 422 `bad_reached`, and so does a clean drive that has one.
- If such a report is late, its two pieces are judged apart, and it only gets 409 `stale_drive` if neither counts.

### Shortening the long routes

Any proven way gets a table approved, even a very long one. Once no other drive is left, `shorten=true` proposes drives along the short ways.

```sh
CAFE=$URL/restaurants/$(api $URL/restaurants --json '{"name":"Crouton"}' | field id)
api -X PUT $CAFE/plan --json '{"kitchen":"K", "tables":["T1","T2"], "aisles":[
  {"from":"K","to":"T1","length_cm":100}, {"from":"T1","to":"T2","length_cm":100}]}'
api $CAFE/drives --json '{"path":["K","T1","T2","T1","K"],"load":"soup","outcome":"clean","revision":1}'

api $CAFE/next-drive                 # No drive is left, though T1's route turns round at T2.
api "$CAFE/next-drive?shorten=true"  # K, T1, K with an empty tray, to shorten that route.
api $CAFE/drives --json '{"path":["K","T1","K"],"load":"empty","outcome":"clean","revision":2}'
api "$CAFE/next-drive?shorten=true"  # The same with soup.
```

- An approved route is a detour if it's over a quarter longer than the shortest way to its table and back that isn't blamed for its load or an empty tray. Detours for an empty tray come first, then the one with the most centimeters to save, and then the plan's order of tables.
- The drive is the shortest piece of that way that has all of its unproven aisles and turns. If that's over 50 aisles, it's the first 50, less any at their end that test nothing. With `at`, it's the same drive, and has its `approach`.
- Report it like any other drive. A detour stays approved meanwhile, unless a drive fails on it, and `is_finished` may be true while detours remain.
- `shorten=false` is the same as leaving it out, and any other value gets 400.

## Routes

`POST /join` and `POST /login` take `{name, password}` and return a `token`, and `POST /logout` ends it. Whoever opens a restaurant is its owner, and may do all that an installer may.

| Route | Who | What |
|-|-|-|
| `POST /restaurants` | any account | Opens one, from `{name}` |
| `GET /restaurants` | any account | Lists the caller's |
| `DELETE /restaurants/:id` | owner | Deletes it, with its results and history |
| `GET /restaurants/:id/people` | its people | Lists them |
| `POST /restaurants/:id/people` | owner | Gives an account a role, from `{name, role}`: `installer` or `manager` |
| `DELETE /restaurants/:id/people/:member` | owner, or that person | Takes the role away |
| `PUT /restaurants/:id/plan` | installer | Enters or replaces `{kitchen, tables, waiting_spots, aisles, revision}` |
| `GET /restaurants/:id/plan` | its people | `{revision, plan}` |
| `GET /restaurants/:id/next-drive` | its people | `{revision, drive: {path, load, purpose, tests}}`. `drive` is null when none is left. With `?at=PLACE`, it has `approach` too. With `?shorten=true`, it goes on to shorten detours |
| `POST /restaurants/:id/drives` | installer | Reports `{path, load, outcome, revision}`, for a proposed drive or any other. A failed one may have `reached` |
| `POST /restaurants/:id/moves` | installer or manager | Reports that furniture touched `{aisles: [{from, to}], places, note}` |
| `GET /restaurants/:id/report` | its people | `approved_routes`, `waiting`, `unreachable`, `unsuitable_for_soup`, `trouble`, `retests`, `other_tests` and `is_finished` |
| `GET /restaurants/:id/history` | its people | Who reported each plan, drive and move, newest first |

- A `load` is `empty` or `soup`, and an `outcome` is `clean`, `blocked` or `spilled`. A `purpose` is `prove_route`, `locate_trouble` or `shorten_route`.
- An aisle in one direction is written `{"aisle":["bar","t1"]}`, and a turn `{"turn":["kitchen","bar","t1"]}`.
- Each plan, drive and move adds 1 to the `revision`. Report a drive with the revision that you saw **before driving it**. A clean one gets 409 `stale_drive` if one of its aisles has changed since or been blamed for a block the other way, or another drive has failed there. A failed one still counts against the aisles that haven't changed, and gets that only if they all have.
- **Quote the `revision` in a plan too:** the one at which you read it, or 0 if there's no plan yet. If another plan has been accepted since, yours gets 409 `stale_plan` and changes nothing, so read the plan again. Drives and moves since then don't matter. A future revision gets 422 `bad_revision`, and a negative one 400. A plan without the field replaces whatever is there, even another installer's newer plan.
- One failed drive gets nothing blamed. When a drive of just one aisle, or of one turn's two aisles, is the first to fail there, `next-drive` proposes it once more. A guest who blocks both drives still gets that aisle or turn blamed, and so does one who blocks a longer drive and then the short one. To clear a blame, drive that aisle or turn unasked, with the load that `trouble` lists, and report it clean. A move that touches it clears it too.
- A cart blocks an aisle both ways. So when an aisle is newly blamed for a block, its other direction loses its passes for both loads, and has to be driven again before a route uses it.
- `retests` has the aisles and turns that a waiting table's way needs and whose results were withdrawn. `other_tests` has all the rest that those ways need, also before any move, as `{part, load, tables_waiting}`, once for each part and load. Empty comes before soup, then the plan's order of tables, then the order along the way. Both lists follow today's best ways, which later drives may change.
- The lists of restaurants and history take `?limit=` and `?from=`, which is the last page's `next`.
- Send an `Idempotency-Key` header to make a retry safe. An error is `{error, message}`.

### Three limits to know

- One guest can get an aisle or a turn blamed if an earlier failure still counts there, even one whose trouble lay elsewhere.
- A spill that doesn't recur on the repeat or the shorter drives is forgotten, however often that happens. Only the history shows it.
- A mistaken plan's lost passes have to be driven again. Putting the old plan back doesn't restore them.

NOTES.md has the other limits, and what we decided where SPEC.md is silent.

## What's proved, and what's tested

A proof covers the calls that return, and assumes that Stet's libraries do what they claim. The proofs start from an empty store. Several rely on facts that every request is proved to keep, but that nothing checks of data that's already saved.

A *floor* is a restaurant's plan and the results of its drives. A *way* leads from the kitchen to a table and back, through at most a million places. A drive is *stopped* if its report has `reached`. An installer may also be the owner.

**Proved of every request that saves, including any kind that's added later** (src/state.stet and src/floor_rules.stet)
- An aisle or a turn only gains a pass when an installer reports driving it in that direction, on a clean drive or before a stop. It only gains one for soup if the drive carried soup.
- Each change to a floor is its next revision, and has a new entry in the history under the caller's id. Only the restaurant's people make one, and a manager's can only be a move. Only a new plan changes the plan, and a floor is only removed with its restaurant.
- The passes change just as that entry says:
  - A clean drive gives passes on all of its path.
  - A failed drive takes them back, except where an aisle has changed since it began. A spill takes back only those for soup.
  - A stopped drive gives passes up to the stop, unless that piece is stale or the history is full. It then counts as a failed drive of the turn there and the next aisle.
  - A drive that gets an aisle newly blamed for a block also takes back the passes of its other direction, for both loads. Older clean drives that way are then stale for good.
  - A move or a plan takes back the passes of the aisles that it touches and their turns, and no others. Once the history is full, a plan also touches the aisles at each place whose kind it changes.
- Once the history is full, a plan gives no table a proven way that it didn't have, and one that ends a proven way takes back an aisle's pass. That a full history takes such a plan, and refuses a clean drive, is only tested.
- Only its owner deletes a restaurant or gives roles. It keeps its one owner, and its history is never rewritten.

**Proved of drives, moves and plans** (src/floor.stet and src/setup.stet)
- A new floor has the plan that was given, and no results.
- A floor accepts any drive along the plan's aisles that quotes the latest revision. It refuses a drive just when:
  - It quotes a future revision.
  - It's clean, and leaves the plan's aisles or is stale. It's stale if one of its aisles has changed or been blamed for a block the other way since it began, or a newer failure or blame on its path still stands against its load.
  - It failed, and all of its aisles have changed since it began.
  - It failed, and leaves the plan's aisles, though no aisle has been removed since it began.
  - It stopped, and neither its clean piece nor its failure counts.
- A floor accepts a move just when it names something, and all that it names is in the plan. It accepts a plan just when that passes the checks on a plan, which are only tested. What's refused changes nothing.
- Where an accepted drive failed, no pass is left for its load, unless that aisle or turn has changed since the drive began.
- When a drive gets an aisle newly blamed for a block, neither direction has a pass left for either load. That the other direction is listed as a retest is only tested.
- A move or a plan withdraws the results of the aisles that it touches, both ways and with their turns, and leaves every other result as it was. It shuts older drives out of those aisles for good, and out of no others.
- One report of a failure never gets an aisle or a turn blamed. That takes an earlier failure there, and then another on a drive of just that aisle or turn, or at a stop there. But one drive that's sent twice without an `Idempotency-Key` counts as two, and an old block counts against soup until soup passes there. A move or a plan brings no blame nearer. Blames that an older release saved may rest on one failure.
- What's saved is the drive, move or plan that was sent, apart from a move's repeats. A drive is judged by the revision that it quotes.
- A plan that quotes a revision is only saved if the floor has reached that revision, and the history has no plan after it.
- Packing a floor's results for saving, and unpacking them, gives the same results in the same order.

The server also refuses the wrong role, a spill with an empty tray, a bad `reached`, a plan that quotes a stale or future revision, and once the history is full, any change that takes back no aisle's pass. That it accepts and saves all the rest is only tested.

**Proved of the report and the next drive** (src/overview.stet and src/proposals.stet)
- A table that has a proven way for a load is approved for it.
- A table is called unreachable, or unsuitable for soup, only when each of its ways has an aisle or a turn that's blamed. That the blame falls on the real trouble is only tested.
- A finished report approves or rules out every table, for both loads, and the proposals don't stop before that. That they do stop is only tested.
- For each load, the `tables_waiting` of `retests` and `other_tests` add up to the waiting tables' `tests_left`. Which aisles and turns they list, and in what order, is only tested.
- While a failure's trouble is being located, the next drive is its repeat if one is due, and otherwise a shorter piece of it, with the same load. That a failure starts such a search, and that no needless repeat is due, is only tested.
- A `shorten_route` drive is only proposed on request, once no trouble is being located and every table is approved or ruled out for both loads. It drives an aisle or a turn that hasn't passed for its load. That it shortens a route is only tested.

These cover the functions that work out the report and the drive. That the server gives them the request's `at` and `shorten`, and sends their answers unchanged, is only tested.

**Proved of who sees what** (src/access.stet and src/privacy.stet)
- The check of a role lets in just those whose role allows the action. No other code can read a restaurant's name, floor or history, apart from the store's rules and the count of each history's size.
- The five GETs under /restaurants/:id give an outsider the same refusal whatever is stored, even if there's no such restaurant, and none of them depends on another restaurant's name or floor. This covers the functions that make those replies. It leaves out the signing in and the handlers around them, the list of restaurants, the replies to writes, and timing.

**Proved of joining** (src/main.stet and src/join_code.stet)
- Only `POST /join` signs someone up by name, and only after the check of the join code has passed. Where the check has a code, it only passes a header that matches it exactly. That it has the code from `JOIN_CODE`, and reads the `Join-Code` header, is only tested.

**Checked on every call**
- Each approved route leads from the kitchen to its table and back, and every aisle and turn on it has passed for its load. It's proved that no route gets into a report without that check.
- A round begins where the robot stands. Neither a round nor a `shorten_route` drive crosses what's blamed for its load or an empty tray. An approach leads from the robot to its drive, and crosses nothing where a failure counts against an empty tray. It's proved that none of these is proposed without its check. The turn from an approach into its drive isn't checked, and may be blamed.
- The limits on an account's restaurants, and on a restaurant's people and history.

**Only tested**
- A slow model follows generated drives, stops, late reports, moves and plans, with aisles of different lengths and a kitchen that moves. It checks that each approved route is the shortest and serves its table at the first visit, that a table with no way left is listed, that each blame is deserved, and what's waiting, what's to be tested or retested and which drive is the most useful.
- A round has a listed test, and is proposed whenever one is in reach. Rounds and approaches keep to the plan's aisles, and an approach is the shortest, and null only if there's none. `at` changes no load, purpose or locating drive.
- Rounds set up a room of 36 tables in at most 12 drives, or 28 with three bad aisles. There, and in a row, a ring and two columns of tables, no route ends up over 1.5 times the shortest. That isn't promised of every floor, since a robot that's shut in gets the drive that it would without `at`.
- `shorten=true` changes no other drive. Where none is left, it gives the right piece of the shortest way for the worst detour, or null if there's none. Those drives end, even where a short way is blocked, and on a floor whose hazards stay put, no route is then over a quarter longer than they allow.
- The proposals end wherever the robot stands, a failure starts a search for its trouble, a repeat is proposed just when it's due, and the final report matches floors with hidden hazards or a passing guest. A cart that turns up later, and is blamed, ends up on no route.
- A short join code stops the server, and the code is in no reply, log or saved file.
- A full history still takes a failure, a move or a plan that takes back an aisle's pass. Whether it takes a plan or refuses it, no approval is gained, and none is left that the plan would end.
- The checks on a plan, and the JSON of each request and reply.
- No route's reply tells an outsider, or someone who has left, that a restaurant exists or what happens there.
- Accepted reports survive crashes, power failures and a full disk. A late drive undoes neither a move nor a failure, even in a race or after a restart. Of the plans that race from one revision, just one is taken.
- test/run.stet sets up two restaurants of 400 places on the built server, and fills and deletes a third. test/rounds.stet sets up the same two in rounds. test/detours.stet shortens their first few routes, and slow/detours.stet, which is run by hand, shortens them all.
