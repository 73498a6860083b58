# Reviews

## 2027-01-08, at b8e8d71

Three small bugs. Two need a full history, and one is a typo. I saw no panic, no lost report, and no approved route that hadn't passed.

### What I tried
All of it was on the built server.
- 3,000 random floors with hidden hazards, in about 78,000 steps that mixed `at`, `shorten`, stops, unasked drives and moves. A separate model agreed on `tests`, the routes' lengths, each blame and the final report. Every setup ended, with no detour left.
- Names with spaces, control characters and look-alike accents, odd queries and numbers, and another account's page tokens.
- A stranger, a manager, wrong join codes, one report sent eight times at once with a key, clean drives racing a spill, and kills.
- 400 places with 64-byte names: 19,000 proven turns, 70 failed drives in a row, and one route over nearly 800 aisles both ways. No request took a second, even for an 85 MB report.
- Histories filled by revisions and by names, and the first release's data for 80 half-finished setups, all of which finished after the upgrade.

### Bugs, worst first
The first two begin alike. The kitchen is K, the tables are T1 and T2, and the waiting spots are a and b. The aisles are K–T1, K–T2, K–a and K–b, of 100 cm. Report K, T1, K and K, T2, K and K, a, K, each soup, clean. Then report a move of the place b until the revision is 20,000.

1. **A full history keeps routes approved after the kitchen has moved or a table has gone.**
   - Input: put a plan with the same aisles, in which b is the kitchen and K is a waiting spot. Or put one in which T2 is a waiting spot.
   - Right answer: the routes from K, or those to T2, stop being approved. README.md says "A full history never keeps a route approved". NOTES.md's limit allows the 409, so the two disagree here.
   - What it did: 409, "This restaurant's history is full." The report still approves all four routes from K, and `is_finished` is true, so the manager gets no warning.
2. **A full history can gain an approval.**
   - Input: put a plan that drops T2 and its aisle, and makes a into a table.
   - Right answer: no new approval, since NOTES.md says that such a restaurant "can lose approvals but never gain one".
   - What it did: 200, and a is approved for both loads. Its way had passed, so the harm is only that the note is untrue.
3. **The refusal of a bad `shorten` has a word twice.**
   - Input: `GET next-drive?shorten=%20true`, or `?shorten`.
   - Right answer: 400, with "shorten: it has to be true or false".
   - What it did: 400, with "shorten: it it has to be true or false".

### For the owner to decide
README.md and NOTES.md allow each of these, but they could hurt a user. I saw each happen.
- **One failure that's sent twice can close a table.** On K–a–T1, send K, a, T1, a, K, empty, blocked, `reached` 1, twice without an `Idempotency-Key`. Then drive the proposed a, T1 clean. The turn at a is blamed, T1 is unreachable, and nothing more is proposed.
- **An old block costs soup its repeat.** On K–T1, a guest blocks K, T1, K with an empty tray, and it's then driven clean. The very first soup drive spills, with `reached` 0. T1 is at once unsuitable for soup, and the report is finished.
- **A route can be approved though its only whole drive spilled.** On K–a–T1, K, a, T1, a, K passes empty and spills with soup. The two proposed halves are clean. That route is then approved for soup, and the report shows no trouble. A spill that builds up over a long run would be missed.
- **An approach and its drive can join by a blamed turn.** With the turn K, a, T1 blamed and the aisle a, T1 in doubt, `at=K` gives the approach K, a and then the drive a, T1. That's only safe if the robot can stop at a and set off afresh.
- **A drive to shorten a route can cost every approval.** On K–T1–T2, with K, T1, T2, T1, K clean for soup, the proposed K, T1, K tests one turn. If it's blocked, and reported without `reached`, all four routes lose their approval until they're driven again.
- **A mistaken plan can't be undone.** Misspell a table in a plan, and then put the old plan back. Its passes are gone, and `retests` is empty, since they're listed in `other_tests`. The history doesn't keep old plans.
- **A manager can end a setup for good.** Her 20,000 moves filled a history in 33 s. After that, `next-drive` still proposes drives, but reporting them clean gets 409.
