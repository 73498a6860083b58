# Reviews

## 2027-01-08, at b8e8d71

Three small bugs. Two need a full history, and one is a typo. I saw no panic, no lost report, and no approved route that hadn't passed.

### What I tried
All of it was on the built server.
- 3,000 random floors with hidden hazards, in about 78,000 steps that mixed `at`, `shorten`, stops, unasked drives and moves. A separate model agreed on `tests`, the routes' lengths, each blame and the final report. Every setup ended, with no detour left.
- Names with spaces, control characters and look-alike accents, odd queries and numbers, and another account's page tokens.
- A stranger, a manager, wrong join codes, one report sent eight times at once with a key, clean drives racing a spill, and kills.
- 400 places with 64-byte names: 19,000 proven turns, 70 failed drives in a row, and one route over nearly 800 aisles both ways. No request took a second, even for an 85 MB report.
- Histories filled by revisions and by names, and the first release's data for 80 half-finished setups, all of which finished after the upgrade.

### Bugs, worst first
The first two begin alike. The kitchen is K, the tables are T1 and T2, and the waiting spots are a and b. The aisles are K–T1, K–T2, K–a and K–b, of 100 cm. Report K, T1, K and K, T2, K and K, a, K, each soup, clean. Then report a move of the place b until the revision is 20,000.

1. **A full history keeps routes approved after the kitchen has moved or a table has gone.**
   - Input: put a plan with the same aisles, in which b is the kitchen and K is a waiting spot. Or put one in which T2 is a waiting spot.
   - Right answer: the routes from K, or those to T2, stop being approved. README.md says "A full history never keeps a route approved". NOTES.md's limit allows the 409, so the two disagree here.
   - What it did: 409, "This restaurant's history is full." The report still approves all four routes from K, and `is_finished` is true, so the manager gets no warning.
2. **A full history can gain an approval.**
   - Input: put a plan that drops T2 and its aisle, and makes a into a table.
   - Right answer: no new approval, since NOTES.md says that such a restaurant "can lose approvals but never gain one".
   - What it did: 200, and a is approved for both loads. Its way had passed, so the harm is only that the note is untrue.
3. **The refusal of a bad `shorten` has a word twice.**
   - Input: `GET next-drive?shorten=%20true`, or `?shorten`.
   - Right answer: 400, with "shorten: it has to be true or false".
   - What it did: 400, with "shorten: it it has to be true or false".

### For the owner to decide
README.md and NOTES.md allow each of these, but they could hurt a user. I saw each happen.
- **One failure that's sent twice can close a table.** On K–a–T1, send K, a, T1, a, K, empty, blocked, `reached` 1, twice without an `Idempotency-Key`. Then drive the proposed a, T1 clean. The turn at a is blamed, T1 is unreachable, and nothing more is proposed.
- **An old block costs soup its repeat.** On K–T1, a guest blocks K, T1, K with an empty tray, and it's then driven clean. The very first soup drive spills, with `reached` 0. T1 is at once unsuitable for soup, and the report is finished.
- **A route can be approved though its only whole drive spilled.** On K–a–T1, K, a, T1, a, K passes empty and spills with soup. The two proposed halves are clean. That route is then approved for soup, and the report shows no trouble. A spill that builds up over a long run would be missed.
- **An approach and its drive can join by a blamed turn.** With the turn K, a, T1 blamed and the aisle a, T1 in doubt, `at=K` gives the approach K, a and then the drive a, T1. That's only safe if the robot can stop at a and set off afresh.
- **A drive to shorten a route can cost every approval.** On K–T1–T2, with K, T1, T2, T1, K clean for soup, the proposed K, T1, K tests one turn. If it's blocked, and reported without `reached`, all four routes lose their approval until they're driven again.
- **A mistaken plan can't be undone.** Misspell a table in a plan, and then put the old plan back. Its passes are gone, and `retests` is empty, since they're listed in `other_tests`. The history doesn't keep old plans.
- **A manager can end a setup for good.** Her 20,000 moves filled a history in 33 s. After that, `next-drive` still proposes drives, but reporting them clean gets 409.

## 2027-01-08, second review, at 5fb5673

One small bug, where the program and NOTES.md disagree. I saw no panic, no report lost by the server, and no approved route that hadn't passed. The code is as it was for the review above, so its three bugs still stand.

### What I tried
All of it was on the built server, and aimed at what the review above left out.
- 713 random floors in about 32,000 steps, with 14,500 reports sent late and out of order, passing guests, and plans that add, drop, resize and restore aisles or move the kitchen. A separate model agreed on each 409, route length, blame, repeat and approach length, and a round came whenever a test was in reach. Every setup ended.
- Six installers sending plans, moves and drives at once, with keyed retries, while the server was killed or stopped 18 times. Each of about 5,000 accepted changes counted just once.
- Data that was cut short, damaged, replaced while in use, reached through a link, or opened by a second server. The server refused to start or to write, or went on correctly, with one exception, which is the store's way: a file that's cut short after a kill loses its last reports, and only the log says so.
- Upgrades from da3fa89 and 8332035, each with 100 setups at various stages. Reports, histories and keyed retries were as before, and every setup ended with the right tables approved.
- 40 callers at once on plans of 400 places. 32 reports of 43 MB took 5 s and 1.8 GB, and the other eight got 429. Another account's writes took at most 0.13 s meanwhile.
- Races for the 200th restaurant and the 50th person, paging through the largest moves, deleting a history that had grown 60% past full, misspelled and doubled JSON fields, and README.md's examples.

### Bug
K is the kitchen, names with T are tables, and the rest are waiting spots. Aisles are 100 cm unless given.

1. **The way to prove for soup isn't the one that NOTES.md gives.**
   - Input: K–T1 is 1,000 cm, and K–a and a–T1 are 250 cm each. Report K, a, T1, a, K, empty, clean, and ask for `next-drive`.
   - Right answer: K, T1, K with soup. NOTES.md counts "3 m more for each test that it still needs", which gives 20 m + 3 tests = 29 m, against 10 m + 7 tests = 31 m by a. Those three tests are all that it needs, since that one clean drive finishes the setup.
   - What it did: K, a, T1, a, K with soup, and `tests_left` 7. That way is sound, so it may be the note that's wrong.

### For the owner to decide
README.md and NOTES.md allow each of these, but they could hurt a user. I saw each happen, and the first three matter most.
- **One guest can still close a table.** On K–T1 and K–T2, the aisle K, T1 is really blocked. Ask with `at=K`, and report the round blocked, without `reached`. Follow the proposals, without `at`, until K, T1 is blamed. A guest then blocks K, T2, K just once. It gets no repeat, its halves are clean, and the finished report calls T2 unreachable. The round's failure still counted there, though its trouble had been found elsewhere.
- **Routes stay approved through a blocked aisle, the other way.** On the ring K–T1–T2–K, report both directions clean with soup. Then K, T1 is blocked twice, and is blamed. All four routes come home by T1, K, the report is finished, and nothing asks for that direction to be driven again. A cart in the aisle would block both.
- **An aisle that spills every other time is approved for soup.** On K–T1, proven for soup, report K, T1, K spilled with `reached` 0, and then the proposed repeat clean. After 20 such spills, T1 is approved and `trouble` is empty. Only the history shows them.
- **One installer's plan silently undoes another's.** Bob reads the plan. Ann adds T2 and proves it. Bob adds a waiting spot to his copy, puts it, and gets 200. T2 is gone from a finished report, and putting it back doesn't restore its passes. Unlike a drive, a plan can't quote a revision.
- **An installer who opens a restaurant keeps it for good.** She can't hand it over or leave, and the manager can't remove her. She can delete it at any time, with its routes and history. No route changes or resets a password either.
- **Any account can put a look-alike in someone's list.** Eve opens another "Ladle" and adds Bob. His list has two entries that differ only in their ids, and she can add him again if he leaves. If she then removes someone, that person's keyed retries in their own restaurants get 409 `already_done` instead of the first reply. Nothing is counted twice.
- **The history stops saying who did what once they've left.** `by` is an account's id, and only the list of current people gives names for those.
