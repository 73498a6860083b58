# Notes

## Rules that must always hold
1. A table is approved only when every aisle and turn to it and back has passed in that direction.
2. A pass with an empty tray never approves soup.
3. Moving furniture withdraws the results for the aisles it touches, and no others. A drive from before the move can't bring them back.
4. No route stays approved for a load where the last drive with that load failed, even if an older clean drive is reported afterward, or furniture has moved elsewhere on the failed drive's path.
5. A failure leads to shorter drives until the trouble is found, apart from the repeat below, and wherever the robot stands, the proposals end with every table either approved or shown to have no way.
6. Only a restaurant's own people see it, and only its installers say what has passed.
7. A report that was accepted is never lost.
8. With a join code set, nobody opens an account without it. The code is in no reply or log.
9. One failed drive alone never gets an aisle or a turn blamed.
10. For each load, the `tables_waiting` of `retests` and `other_tests` add up to the waiting tables' `tests_left`.
11. No round or approach crosses what's blamed for its load.
12. A stopped drive gives passes only for what it drove before the stop, and no route stays approved for its load over the turn or aisle where it failed.
13. No drive is proposed just to shorten a route without `shorten=true`, or while a table waits or trouble is being located. The option changes no other answer.
14. Each drive to shorten a route tests something that hasn't passed for its load, and crosses nothing that's blamed for that load or an empty tray.
15. Once an aisle is newly blamed for a block, no route uses either direction until that one passes again, and the proposals still end.
16. A plan that quotes a revision never replaces a newer plan.
17. A full history never gains an approval, or keeps one that a new plan would end.

## Other rules
- An aisle can be driven both ways, and two places share at most one. Names are compared exactly.
- A route may pass any place, and turn round at any. Its way out ends when it first reaches its table. Going straight on, turning round and the turn at the table all have to pass. Setting off from the kitchen and arriving there aren't turns.
- Soup has to be proven on the way back too, since a bowl may be sent back. A table whose only way back spills is unsuitable for soup.
- A pass with soup counts for an empty tray.
- A trial drive may begin and end at any place, so a crossing of aisles is entered as a waiting spot.
- Any proven way is good enough, and without `at` or `shorten=true`, nothing more is proposed for a table that has one. So a route may run on past its table and turn round further along, in a single row of tables even at the far end. If the installer drives a shorter way herself, that replaces it.
- No earlier pass survives a failed drive over it. All of that drive has to pass again, and other tables may lose their approval until it does.
- A report with `reached` is a clean drive as far as that place, and then a failure of the turn there and the next aisle. In these notes, its failed drive is just those two, and counts as that turn's own drive, or with `reached` 0 as the first aisle's. So if its clean piece passed the same turn, no earlier failure counts there.
- All of a stopped drive's path has to be in the plan, even beyond the stop, but a change there doesn't make it stale. Its failure counts for nothing once the aisle after the stop has changed. A negative `reached` gets 400.
- A spill takes back the passes for soup, and a block takes back those for both loads. An empty tray can't be reported as spilled.
- Trouble is located first, newest failure first and with the load that failed. Then come the drives with an empty tray, and then those with soup.
- The way to prove for a table is its shortest, counting 3 m more each time that it drives an aisle or a turn that hasn't passed for its load. For soup that's 6 m where an empty tray hasn't passed either, so soup prefers a way that an empty tray has passed. A drive's usefulness is the sum, over its unproven aisles and turns, of the tables that wait for each.
- A round proves each waiting table's shortest way that isn't blamed, counting just 1 cm for each test, even if the report lists a longer one that needs fewer tests. It does the same for a table whose approved route is over a quarter longer than that. No round is proposed just to shorten a route.
- A round goes on to the table that it can finish in the fewest aisles, and ends when no other fits. If that would drive none of the report's tests, it begins with the nearest of those.
- A round that would approve the last waiting table, and leave a route over a quarter too long, stops short of that if it can, so that another follows.
- `shorten=true` takes the shortest way that isn't blamed, as rounds do, both to judge a route and to drive. So a route that's only long because it goes round trouble isn't a detour until the blame is cleared.
- A short way that goes round trouble may drive an aisle or a turn twice. The drive to shorten a route only needs it once, and is the piece with the fewest aisles, or the earliest of those.
- `shorten` has to be exactly `true` or `false`, so an empty one gets 400.
- An empty `at` gets 422 `bad_place`, and so does an unknown one when no drive is left.
- An aisle's own drive is that aisle alone, and a turn's is just its two aisles. If one fails, and no earlier failure counts against that aisle or turn, nothing is blamed, and the same path and load are proposed once more. Whatever ends or prevents a search does so for this repeat too.
- An earlier failure is any failed drive over the aisle or turn, of any length, since it last passed for this load or was touched by a move or a plan. A block counts against both loads, and a spill against soup. Each accepted report is a drive, so one that's sent twice without an `Idempotency-Key` counts twice.
- An aisle is blamed when its own drive fails after an earlier failure. So is a turn, once each of its aisles has then passed. A clean drive with that load that began before the blame gets 409, as if the turn had failed then.
- A turn's open search that was saved by a release without repeats gets one, even if the turn had failed before. Blames that such a release saved stay.
- What's blamed for an empty tray is avoided for soup too. What's blamed for soup, even for a block, is avoided only for soup. A move there clears the blame, and so does a clean drive with that load.
- When an aisle is newly blamed for a block, with either load, its other direction loses its passes for both loads, and its turns keep theirs. That isn't a failure, so a first block there gets its repeat. A blame for a spill or of a turn does none of this, and nor does one that an older release saved, or another failure where that load's blame stands.
- That other direction is then a retest with the blame's revision, for each load that had passed there or was already withdrawn. A failure that counts against it stays, and for a load with no result it's in `other_tests`. A clean drive that way that began before the blame is stale, even once a later one has passed. A failed one counts as usual.
- An entry in `trouble` has the outcome that it was first blamed for, and the revision of the latest blame or failure there.
- A table is unreachable, or unsuitable for soup, only when every way is ruled out. An unreachable table is in both lists.
- A plan's `revision` is judged before its flaws or a full history, and a null one is the same as none. Any accepted plan makes older revisions stale, even if it changed nothing, or an older release took it.
- A move is saved without its repeats. Moving a place touches every aisle that ends at it. A new plan touches the aisles that it adds, removes or gives another length. Once the history is full, it also touches every aisle that ends at a place whose kind it changes: kitchen, table or waiting spot. A renamed place is a new one.
- A move or a plan that touches a failed drive ends the search for its trouble. So does being older than 64 other open searches. What was in doubt stays unproven.
- A failure that's reported after some of its aisles have changed takes back the passes of the others, and starts no search. If a plan has removed any aisle since a drive began, each aisle of the drive that isn't in the plan counts as changed.
- A withdrawn result is listed as a retest only while a waiting table's way needs it.
- A `Join-Code` header that's sent twice is a wrong one, and wrong ones aren't slowed down. HTTP drops the spaces at a header's ends, so a code that has any there lets nobody in.
- An owner can add any account by its name, and that person can leave. The owner can't be changed, and an account can't be deleted.
- A plan has at most 400 places, 800 aisles and 20,000 turns. A place's name has at most 64 bytes, an aisle is 1 cm to 1 km long, and a drive has at most 50 aisles.
- An account owns at most 200 restaurants. Each has at most 50 people. There's no quota on what an account stores, since those who have the join code are trusted.
- A history is full at 20,000 revisions, or once its drives and moves hold 1,020,000 names of places. A plan, a drive or a move then gets 409, unless it takes back an aisle's pass. A stopped drive then gives no passes.
- A full history is kept whole, so its restaurant can lose approvals but never gain one, and has to be entered again. Any of its people, even a manager, can fill it.
- The report is sent whole, with every route written out. At 400 places with long names it can be 85 MB, and one of about twice that gets 507.
