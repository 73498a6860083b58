# Notes

## Rules that must always hold
1. A table is approved only when every aisle and turn to it and back has passed in that direction.
2. A pass with an empty tray never approves soup.
3. Moving furniture withdraws the results for the aisles it touches, and no others. A drive from before the move can't bring them back.
4. A drive gives passes only for what it got through. No route stays approved for a load where the last drive with that load failed, even if an older clean drive is reported afterward, or furniture has moved elsewhere on the failed drive's path.
5. One failed drive alone never gets an aisle or a turn blamed.
6. Once an aisle is newly blamed for a block, no route uses either direction until that one passes again.
7. A failure leads to its repeat or to shorter drives until the trouble is found. Wherever the robot stands, the proposals end, with every table either approved or shown to have no way.
8. No round, approach or drive to shorten a route crosses what's blamed for its load or an empty tray.
9. A drive to shorten a route is only proposed with `shorten=true`, when there's no other drive to propose. It tests something that hasn't passed for its load.
10. For each load, the `tables_waiting` of `retests` and `other_tests` add up to the waiting tables' `tests_left`.
11. A plan that quotes a revision never replaces a newer plan.
12. A full history never gains an approval, or keeps one that a new plan would end.
13. Only a restaurant's own people see it, and only its installers say what has passed.
14. A report that was accepted is never lost.
15. With a join code set, nobody opens an account without it. The code is in no reply or log.

## Other rules

### Routes
- An aisle can be driven both ways, and two places share at most one. A drive may begin and end at any place, so a crossing is entered as a waiting spot. Names are compared exactly.
- A route may pass any place, and turn round at any. Its way out ends when it first reaches its table. Going straight on, turning round and the turn at the table all have to pass. Setting off from the kitchen and arriving there aren't turns.
- A pass with soup counts for an empty tray. Soup has to be proven on the way back too, since a bowl may be sent back.
- A table's route is its shortest proven way. Without `at` or `shorten=true`, nothing more is proposed for a table that has one, even if it runs on past the table to turn round.

### Failures, hunts and blame
- A failure counts against all of its drive, which has to pass again, so other tables may lose their approval meanwhile. A block counts against both loads, and a spill against soup, until that aisle or turn passes for the load or is touched by a move or a plan. An empty tray can't be reported as spilled.
- An aisle's own drive is that aisle alone, and a turn's is just its two aisles. If one fails where no earlier failure counts, it's proposed once more with the same load. Otherwise the aisle is blamed, or the turn is, once each of its aisles has passed. A turn's hunt that was saved by a release without repeats always gets one.
- With `reached`, the failure counts as the own drive of the turn at the stop, or of the first aisle if it's 0. It comes after the clean piece, so no earlier failure counts where that piece passed. The whole path still has to be in the plan. A `reached` at the last position or beyond, or on a clean drive, gets 422 `bad_reached`, and a negative one 400.
- A hunt, with its repeat, ends once all of its drive has passed, or any of it is blamed for that load or an empty tray. It also ends when a move or a plan touches its drive, or when 64 newer ones are open. What was in doubt stays unproven.
- What's blamed for an empty tray is avoided for soup too. What's blamed for soup, even for a block, is avoided only for soup.
- When an aisle is newly blamed for a block, with either load, its other direction is *recalled*. That direction loses its passes for both loads, and its turns keep theirs. A failure that counts against it stays, but a recall isn't one, so a first block there gets its repeat.

### Late reports
- A clean drive is stale if one of its aisles has changed or been recalled since it began, even if that has passed again. It's also stale while a newer failure or blame on its path counts against its load.
- A failed drive is only stale if all of its aisles have changed. If some have, it counts against the others, and starts no hunt. If a plan has removed any aisle since a drive began, each of the drive's aisles that isn't in the plan counts as changed.
- With `reached`, the two pieces are judged apart, and the report is only stale if neither counts. The failure counts for nothing once the aisle after the stop has changed, and a change beyond that doesn't matter.

### Moves and plans
- Moving a place touches every aisle that ends at it. A move is saved without its repeats.
- A new plan touches the aisles that it adds, removes or gives another length. A renamed place is a new one.
- A plan's `revision` is judged before its flaws or a full history. Null is the same as none, a future one gets 422 `bad_revision`, and a negative one 400. Any accepted plan makes older revisions stale, even if it changed nothing, and no drive or move does.

### The next drive
- Hunts come first, newest first and with the load that failed. Then come the drives with an empty tray, and then those with soup.
- The way to prove for a table is its shortest, counting 3 m more each time that it drives an aisle or a turn that hasn't passed for its load. For soup that's 6 m where an empty tray hasn't passed either. A drive's usefulness is the sum, over its unproven aisles and turns, of the tables that wait for each.
- A table's *short way* is its shortest that isn't blamed for the load or an empty tray. An approved route is a *detour* if it's over a quarter longer than that. So one that's only long because it goes round trouble isn't a detour until the blame is cleared.
- A round proves the short way of each table that's waiting or has a detour, counting 1 cm for each test, even if the report lists another way. It goes on to the table that it can finish in the fewest aisles, and ends when no other fits.
- A round drives at least one of the tests that the report lists for its load, and begins with the nearest if it otherwise wouldn't. If none is in reach, or a hunt is open, the drive is the one that you'd get without `at`.
- A round that would approve the last waiting table, and leave a detour, stops short of that if it can, so that another follows.
- An approach is the shortest way on which no failure counts against an empty tray, and has both of its ends. An `at` that's empty or isn't in the plan gets 422 `bad_place`, even when no drive is left.
- `shorten=true` takes the detours for an empty tray first, then the one with the most centimeters to save, and then the plan's order of tables. `shorten` has to be exactly `true` or `false`, or it gets 400.
- The drive to shorten a route is the piece of its short way that has each unproven aisle and turn at least once, in the fewest aisles, or the earliest of those. If that's over 50 aisles, it's the first 50, less any at their end that test nothing. With `at`, it's the same drive.

### The report
- A table is unreachable, or unsuitable for soup, only when every way is ruled out. An unreachable table is in both lists. `is_finished` may be true while detours remain.
- An entry in `trouble` has the outcome that it was first blamed for, and the revision of the latest blame or failure there.
- `retests` has the withdrawn results that a waiting table's way needs. A recall gives its revision to each load that had passed there or was already withdrawn.
- `other_tests` has all the rest that those ways need, once for each part and load. Empty comes before soup, then the plan's order of tables, then the order along the way. Both lists follow today's best ways, which later drives may change.
- The report is sent whole, with every route written out. At 400 places with long names it can be 85 MB, and one of about twice that gets 507.

### Accounts and limits
- A missing or wrong join code gets 403 `bad_join_code`, whether or not the name is taken, and isn't slowed down. Logging in needs none. A header that's sent twice is a wrong one. HTTP drops the spaces at a header's ends, so a code that has any there lets nobody in.
- An owner can add any account by its name, and that person can leave. Adding someone again changes their role. The owner can't be changed, and an account can't be deleted.
- An account owns at most 200 restaurants, and each has at most 50 people. There's no quota on what an account stores, since those who have the join code are trusted.
- A place's name has at most 64 bytes, and an aisle is 1 cm to 1 km long.
- A history is also full once its drives and moves hold 1,020,000 names of places, and any of its people, even a manager, can fill it. It's kept whole. A plan, a drive or a move then gets 409, unless it takes back an aisle's pass. A drive with `reached` then gives no passes, and a plan also touches every aisle at a place whose kind it changes: kitchen, table or waiting spot.
