# Reviews
Each describes the program at its own commit. The owner has since settled every question in these two, and README.md and NOTES.md say what holds today.

## 2027-01-06, at 3c15b37
**No bug was found.**

### What was tried
All of it ran on two built servers that shared one Postgres database.
- **Speeds:** 12,000 random steps on 60 tracks, with a trip after each, matched a model written for this review. They covered ties, ranges of 0.001 mile, both directions, scheduled starts, temporary repairs, changes of normal speed, both kinds of lift and paged lists. A start and an expiry were also watched on the real clock.
- **Callers and input:** every route as each role and as a stranger, and a token revoked while its request was arriving. Also odd numbers, times, text and cursors, and repeated or unknown names.
- **Races and repeats:** 1,000 rounds of a repair, a placing, three lifts, an approval and a withdrawal at once, in which the replies named exactly the lifts on record. Also 16 supervisors lifting neighboring stretches, and one `Idempotency-Key` sent eight times at once.
- **Failures:** a server killed while lifting 10,000 saved none, and the retry lifted them all. Cutting the idle database connections failed no later read. The database refused direct attempts to truncate the tables, or to delete, rewrite or unlift a restriction.
- **Size:** lifting 100,000 took 9 s. With that history and 100,000 old temporary repairs on the track, a trip and each list took under a second. The 503 for 40,000 under constant writes, and the 409 for a retry of a large reply, were as README.md says.

### For the owner to decide
Each of these follows README.md or NOTES.md, but could hurt a user. The worst is first. Each was seen on a 60 mph track with a defect at milepost 11.
1. **Undoing a mistyped restriction marks a real defect as repaired, for good.** Place 10 mph from 10 to 12, and by mistake another from 1 to 40. Lifting the mistake needs a recorded repair. After that, the defect is missing from `repaired=false`, and lifting the stretch from 5 to 20 also lifts the right restriction. `remaining` is empty, and trains get 60 over a rail that nobody mended. Only logging the defect again protects it, and nothing tells the inspector to. Should there be a way to cancel a mistake without a repair?
2. **A temporary repair's speed never slows a train.** With a restriction of 40, an approved temporary repair of 10 leaves trains at 40, and nobody is warned. Should that be refused, or flagged? (That a pending 10 leaves a holding 25 in force is already settled.)
3. **A trip without `until` is right only for that instant.** It gave 25 over a stop whose easing had a minute left, and 60 over another stop that was to start in a minute. The reply gives no sign of the second. Should `until` be required, or default to some hours ahead?
4. **Raising the normal speed speeds trains over unrestricted defects.** A restriction of 60 gets `not_slower`, and after a raise to 79, trains cross that defect at 79. Should an inspector be able to place it beforehand?
5. **Lifting a stretch gets 200 even if it leaves an unrepaired defect's restriction.** Only `remaining` shows it. This is the open question in NOTES.md.

### What's called proved
In a scratch copy, `stet prove` still proved all 49 claims with these three slips planted together. The committed code has none of them, but README.md read as if the proofs ruled them out.
- Dropping every 0 mph restriction just after the query in `find_in_force`.
- Taking a trip's normal speed and extent from track 1, whichever track was asked for.
- Having `check_token` pass when its query finds no account.

## 2027-01-07, at 06fe62f
**One small bug was found.** It affects no speed or record.

### The bug
**Retrying a token's issue or revocation under its `Idempotency-Key` does it again.**

*Input.* The admin sends these for an inspector's account, here number 5.
1. `DELETE /accounts/5/token`, with `Idempotency-Key: k1`. It gets 204.
2. `POST /accounts/5/token`, with `Idempotency-Key: k2`. It gets 201, and the new token works.
3. The first request again, with `k1`.

*The right answer* is 204, with the new token still working. README.md says "To retry a write safely, send an `Idempotency-Key` header", and NOTES.md says that such a retry "gets its first reply". Neither makes an exception for tokens.

*The program* replied 204 and revoked the new token, so the inspector got 401.

Issuing a token does the same, in two ways:
- Issue one under `k3`, revoke it, and retry the issue under `k3`. That got 201 with a different token, which worked, so the revoked account had a live token again.
- Hold back the body of an issue, retry it under the same key, and then let the first finish. Both got 201, and the retry's token, which is the one that the admin would hand over, then got 401.

A test, "a token isn't kept to answer a retry", expects a retried issue to get a new token, so for issuing it may be the documents that are wrong. No test covers a retried revocation.

### What was tried
It all ran on built servers and a real Postgres, and looked where the last review didn't. Nothing else went wrong.
- **A failing database:** its connection was cut at each exchange of a trip and of seven kinds of write, 218 cuts in all, including the commit and its reply. No write was half saved, no trip was wrong, and each write's retry under its key left it saved once. Stalling one server's stretch lift held up the other's for 3 s at most.
- **Upgrades and backups:** builds of 257660f and e695ebc kept writing while two new servers upgraded their database. No request failed, their tokens and keys still worked, and each old build started again afterwards. A dump and restore kept the records, the speeds and the database's rules.
- **Busy days:** up to 40 crews worked defects from logging to lifting, on their own tracks and then all on one. None of 46,000 requests failed. A token that was flooding writes from 100 connections was revoked in 0.2 s.
- **Another program's writes:** a restriction that psql inserted across its defect's repair was refused, at each of three isolation levels.
- **A whole railroad:** 300 tracks, with 500,000 defects, as many restrictions and a million temporary repairs. Trips and writes took under 0.1 s, and the slowest list, by `status` alone, took 2.3 s. Forty dispatchers at once each got a trip over 5,000 eased restrictions in about 2 s.
- **Odd HTTP:** chunked, compressed, doubled and unfinished bodies, other methods, and odd paths and query separators. Also keys reused across routes and callers, odd values of `ADMIN_TOKEN`, and README.md's example as it's written.

### For the owner to decide
These add to the last review's five. None breaks a rule, but each could hurt a user. The worst is first. The speeds are from a 60 mph track.
1. **A temporary repair also eases a stop that's scheduled for later.** Place 10 mph now, and 0 mph from two hours ahead, as a deadline for the real repair. Once a temporary repair of 25 mph for 720 hours was approved, a trip with `until` three hours away got 25. Likewise, a stop that was placed to override an easing went back to 25 when the next temporary repair was approved. The record that the supervisor approves doesn't say which restrictions it will ease. Should it?
2. **Withdrawing a temporary repair leaves its pending renewal open.** Over a stop, one held at 25 and another was pending at 40. The inspector withdrew the first, as they would if the joint bars had failed, and trains were stopped. Approving the second then gave them 40. Should a withdrawal end the defect's pending ones too?
3. **Restoring a backup silently undoes later withdrawals and revocations.** After a restore, a withdrawn temporary repair held again, and a revoked supervisor's token worked. README.md says nothing on backups. Should it list what to redo before dispatchers are let in?
4. **Names that look the same can be two tracks.** "Main 1" was accepted again with a narrow no-break space (U+202F), and so was "Évry" with a combining accent. With a stop on the first "Main 1", a trip on the second got 60, and neither track can be removed. Should matching cover those?
5. **An `Idempotency-Key` lasts 24 hours, which no document says.** Set a normal speed of 79 under a key, and then lower it to 30. With that key aged by 25 hours in the database, its retry raised the speed to 79 again. Should README.md give the limit?
