# Notes

## Open questions about the spec
- **Who records a repair?** The spec doesn't say. Only inspectors do, so that it takes two accounts to bring the speed back up: one to record the repair, and a supervisor's to lift the restriction.
- **Who adds tracks and accounts?** The spec doesn't say. An admin does, whose own token can't record findings or lift restrictions.
- **Is the admin trusted with everything?** Today, yes. They see each token that they issue, so alone they can record a repair and a lift in other people's names. They can also raise a normal speed. The database keeps no history of tokens or normal speeds. The alternative is to keep one, and to have people sign in through the railroad's own accounts.
- **Can one trip have tens of thousands of unlifted restrictions?** It's assumed not. Such a request may fail, and has to be made in parts (see README.md).
- **Should /healthz fail while the database is down?** It answers 200, and the other routes answer 503. Otherwise a load balancer would drop every copy at once.
- **Which restriction is responsible when two have the same speed?** Segments break only where the limit changes, so one segment can have several causes, end to end. Where equal restrictions overlap, the one that was placed first, which has the lower id, is named.
- **Can a repaired defect get a new restriction?** No, since the old repair would let it be lifted at once. The inspector logs a new defect. If the two are sent at once, the restriction is saved before the repair, or refused.
- **How is a mistaken restriction withdrawn?** The spec allows no lift without a repair, so an inspector records a repair that says what happened. That goes for a restriction that hasn't started yet, too.
- **Can a trip cross tracks, or a track have several normal speeds?** No. A track has one normal speed, and a trip runs along one track, in either direction. A longer journey is one request for each track.

## Rules that must always hold
1. A train is never given more than the present normal speed, or than any restriction in force on that ground, whatever the normal speed was when it was placed.
2. A train is never slowed without a reason: each slow stretch names the restriction and the defect responsible, and normal speed returns where no restriction remains.
3. A trip's segments cover all of it, in order, and break exactly where the limit changes.
4. No restriction is lifted until its defect has a recorded repair, and lifting one leaves every other in force.
5. The record of who placed and who lifted a restriction is never lost or rewritten. It names the caller, and that account's name and role never change.
6. Only inspectors record findings, only supervisors lift restrictions, and dispatchers change nothing.
7. No part of a query or a body is ignored. A route reads it, or refuses the request. Only /healthz is exempt.
8. Once a token has been revoked or replaced, nothing is saved with it, even by a request that was already under way.
9. No new restriction starts more than 90 days after it's placed.
10. No new track's name matches another track's. README.md says which names match.

## Other rules
- A defect has to be on its track, which includes both ends.
- A restriction has to lie on its defect's track, and reach the defect's milepost (either end will do).
- A defect can have several restrictions, and each is lifted by itself. It has one repair, and recording that changes no speed.
- A `starts_at` that has passed means at once, and is stored as null. A restriction never expires.
- `starts_too_late` comes after a placing's other 400s, and before `already_repaired`.
- A restriction that was saved before rule 9 keeps its start, however distant, and is lifted like any other. A start after the year 9999 in UTC is shown as `+010000-…`, which isn't RFC 3339.
- Speeds are never given for the past. An `until` that has passed counts as now, and the reply's `as_of` and `until` say which times were used.
- A restriction governs, and is named, only while it's below the present normal speed.
- For a track that was saved before `highest_normal_mph` was kept, that begins as its normal speed at the upgrade.
- Tracks with matching names that were saved before rule 10 stay separate tracks. A trip on one sees none of the other's restrictions.
- A track's name and extent, and an account's name and role, never change. Someone with a new role or a misspelled name gets a new account.
- Ids rise, but may skip numbers, so a gap doesn't mean that a record was lost.
- A name has 1 to 100 characters, and a description 1 to 1,000. Neither can be blank or contain a NUL.
