# Notes

## Rules that must always hold
1. A train is never given more than the present normal speed, or than the limit of any restriction in force on that ground, whatever the normal speed was when it was placed. A restriction's limit is its `mph`, or while it's eased, the higher of that and the temporary repair's. Every rule about speeds, segments, causes and ties goes by that limit.
2. A train is never slowed without a reason: each slow stretch names the restriction and the defect responsible, and normal speed returns where no restriction remains.
3. A trip's segments cover all of it, in order, and break exactly where the limit changes.
4. No restriction is lifted until its defect has a recorded repair, and lifting one leaves every other in force. A temporary repair never counts as that repair.
5. The record of who placed and who lifted a restriction is never lost or rewritten. It names the caller, and that account's name and role never change.
6. Only inspectors record findings and repairs, and record or withdraw temporary repairs. Only supervisors lift restrictions and approve temporary repairs, only the admin keeps tracks and accounts, and dispatchers change nothing.
7. No part of a query or a body is ignored. A route reads it, or refuses the request. Only /healthz is exempt.
8. Once a token has been revoked or replaced, nothing is saved with it, even by a request that was already under way.
9. No new restriction starts more than 90 days after it's placed.
10. No new track's name matches another track's. README.md says which names match.
11. A train is given more than the `mph` of a restriction in force only under a temporary repair of that defect, recorded after the restriction, approved by a supervisor, and holding through the trip's `until`. Even then it's never given more than that temporary repair's `mph`.
12. A temporary repair, and who recorded, approved and withdrew it, is never lost or rewritten. One that's withdrawn or superseded never holds again.
13. Lifting a stretch never changes a speed outside it.
14. The lifts of one call are saved together or not at all, and no reply shows only some of them as done.
15. A stretch's `lifted` names exactly what that call lifted, even when other lifts are sent at the same time.
16. While a newly recorded temporary repair is holding, and its defect is unrepaired, a restriction that reaches the defect keeps trains to that repair's `mph` or less.
17. Withdrawing a holding temporary repair leaves none of its defect's that were already recorded able to hold.
18. While its key lasts, a retried write is never done twice.

Starts and expiries go by the database's clock, and so do rules 16 and 17. README.md says what follows if it's set back.

## Other rules
- A defect has to be on its track, which includes both ends.
- A restriction has to lie on its defect's track, and reach the defect's milepost (either end will do).
- A defect can have several restrictions, and lifting one doesn't lift the others. It has one repair, and recording that changes no speed.
- A repaired defect gets no new restriction, so the inspector logs a new defect. If a restriction and the repair are sent at once, the restriction is saved before the repair, or refused.
- Even a mistaken restriction, or one that hasn't started, needs a recorded repair before it's lifted. Any recorded repair counts as real, so the inspector first logs the defect again and places its right restrictions, in the order that README.md gives.
- A placing or a repair that's saved while a stretch is being lifted may count as coming after that call. The new restriction is then in neither list, and the newly repaired one is in `remaining`.
- A `starts_at` that has passed means at once, and is stored as null. A restriction never expires.
- `starts_too_late` comes after a placing's other 400s, and before `already_repaired`.
- A restriction that was saved before rule 9 keeps its start, however distant, and is lifted like any other. A start after the year 9999 in UTC is shown as `+010000-…`, which isn't RFC 3339.
- Speeds are never given for the past. An `until` that has passed counts as now, and the reply's `as_of` and `until` say which times were used.
- A restriction governs, and is named, only while its limit is below the present normal speed.
- Which restrictions a temporary repair can ease is settled as it's recorded, by which have been saved, and not by their times or ids. One that's still being saved isn't eased.
- Of two temporary repairs, the one with the lower id was recorded earlier.
- If a temporary repair and its defect's repair are sent at once, the temporary repair is saved before the repair, or refused.
- A pending temporary repair can still be approved after its defect's repair.
- A temporary repair that was recorded before rule 16 may have no restriction at or below its `mph`. It can still be approved and hold, and slows no train.
- A withdrawal from before rule 17 ended only the one that it named, so its renewal can still be approved.
- When a retry under an `Idempotency-Key` gets its first reply, the `status` in it may be out of date. If that was sent before records had `raises_restriction_ids`, it lacks them.
- A token change from before rule 18 kept no key, so its first retry is still done.
- For a track that was saved before `highest_normal_mph` was kept, that begins as its normal speed at the upgrade. A retry of a write from before then, under its `Idempotency-Key`, gets its first reply, which lacks that field.
- Tracks with matching names that were saved before rule 10 stay separate tracks. A trip on one sees none of the other's restrictions.
- A track's name and extent, and an account's name and role, never change. Someone with a new role or a misspelled name gets a new account.
- Ids rise, but may skip numbers, so a gap doesn't mean that a record was lost.
- A name has 1 to 100 characters, and a description 1 to 1,000. Neither can be blank or contain a NUL.
