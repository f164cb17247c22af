# Reviews

## 2027-01-06, at 3c15b37
**No bug was found.**

### What was tried
All of it ran on two built servers that shared one Postgres database.
- **Speeds:** 12,000 random steps on 60 tracks, with a trip after each, matched a model written for this review. They covered ties, ranges of 0.001 mile, both directions, scheduled starts, temporary repairs, changes of normal speed, both kinds of lift and paged lists. A start and an expiry were also watched on the real clock.
- **Callers and input:** every route as each role and as a stranger, and a token revoked while its request was arriving. Also odd numbers, times, text and cursors, and repeated or unknown names.
- **Races and repeats:** 1,000 rounds of a repair, a placing, three lifts, an approval and a withdrawal at once, in which the replies named exactly the lifts on record. Also 16 supervisors lifting neighboring stretches, and one `Idempotency-Key` sent eight times at once.
- **Failures:** a server killed while lifting 10,000 saved none, and the retry lifted them all. Cutting the idle database connections failed no later read. The database refused direct attempts to truncate the tables, or to delete, rewrite or unlift a restriction.
- **Size:** lifting 100,000 took 9 s. With that history and 100,000 old temporary repairs on the track, a trip and each list took under a second. The 503 for 40,000 under constant writes, and the 409 for a retry of a large reply, were as README.md says.

### For the owner to decide
Each of these follows README.md or NOTES.md, but could hurt a user. The worst is first. Each was seen on a 60 mph track with a defect at milepost 11.
1. **Undoing a mistyped restriction marks a real defect as repaired, for good.** Place 10 mph from 10 to 12, and by mistake another from 1 to 40. Lifting the mistake needs a recorded repair. After that, the defect is missing from `repaired=false`, and lifting the stretch from 5 to 20 also lifts the right restriction. `remaining` is empty, and trains get 60 over a rail that nobody mended. Only logging the defect again protects it, and nothing tells the inspector to. Should there be a way to cancel a mistake without a repair?
2. **A temporary repair's speed never slows a train.** With a restriction of 40, an approved temporary repair of 10 leaves trains at 40, and nobody is warned. Should that be refused, or flagged? (That a pending 10 leaves a holding 25 in force is already settled.)
3. **A trip without `until` is right only for that instant.** It gave 25 over a stop whose easing had a minute left, and 60 over another stop that was to start in a minute. The reply gives no sign of the second. Should `until` be required, or default to some hours ahead?
4. **Raising the normal speed speeds trains over unrestricted defects.** A restriction of 60 gets `not_slower`, and after a raise to 79, trains cross that defect at 79. Should an inspector be able to place it beforehand?
5. **Lifting a stretch gets 200 even if it leaves an unrepaired defect's restriction.** Only `remaining` shows it. This is the open question in NOTES.md.

### What's called proved
In a scratch copy, `stet prove` still proved all 49 claims with these three slips planted together. The committed code has none of them, but README.md read as if the proofs ruled them out.
- Dropping every 0 mph restriction just after the query in `find_in_force`.
- Taking a trip's normal speed and extent from track 1, whichever track was asked for.
- Having `check_token` pass when its query finds no account.
