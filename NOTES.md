# Notes

## Rules that must always hold
1. A train is never given more than the present normal speed, or than the `mph` of any restriction in force on that ground, whatever the normal speed was when it was placed. The one exception to that `mph` is a temporary repair of the same defect that was recorded after the restriction, approved by a supervisor, and is holding through the trip's `until`. The restriction's limit is then the higher of their two speeds.
2. A train is never slowed without a reason: each slow segment names the restrictions and defects responsible, and normal speed returns where no restriction remains.
3. A trip's segments cover all of it, in order, and break exactly where the limit changes.
4. No restriction is lifted until its defect has a recorded repair, and lifting one leaves every other in force. A temporary repair never counts as that repair.
5. No restriction or temporary repair is lost or rewritten, and nor is the record of who placed, lifted, recorded, approved or withdrew it. That names the caller, whose account's name and role never change. A temporary repair that's withdrawn or superseded never holds again.
6. Only inspectors record findings and repairs, and record or withdraw temporary repairs. Only supervisors lift restrictions and approve temporary repairs, only the admin keeps tracks and accounts, and dispatchers change nothing.
7. No part of a query or a body is ignored. A route reads it, or refuses the request. Only /healthz is exempt.
8. Once a token has been revoked or replaced, nothing is saved with it, even by a request that was already under way.
9. No new restriction starts more than 90 days after it's placed.
10. No new track's name matches another track's. README.md says which names match.
11. Lifting a stretch never changes a speed outside it. Its lifts are saved together or not at all, no reply shows only some of them as done, and its `lifted` names exactly those, even when other lifts are sent at the same time.
12. While a newly recorded temporary repair is holding, and its defect is unrepaired, a restriction that reaches the defect keeps trains to that repair's `mph` or less.
13. Withdrawing a holding temporary repair leaves none of its defect's that were already recorded able to hold.
14. While its key lasts, a retried write is never done twice.

Rules 12 and 13 go by the database's clock, as starts and expiries do. README.md says what follows if it's set back.

## Other rules
- A name has 1 to 100 characters, and a description 1 to 1,000. Neither can be blank or contain a NUL.
- Ids rise, but may skip numbers, so a gap doesn't mean that a record was lost.
- A `starts_at` that has passed means at once, and is stored as null.
- A restriction governs, and is named, only while its limit is below the present normal speed.
- Which restrictions a temporary repair can ease is settled as it's recorded, by which have been saved, and not by their times or ids. One that's still being saved isn't eased.
- Of two temporary repairs, the one with the lower id was recorded earlier.
- If a restriction or a temporary repair is sent at the same time as its defect's repair, it's saved before that repair, or refused.
- A placing or a repair that's saved while a stretch is being lifted may count as coming after that call. The new restriction is then in neither list, and the newly repaired one is in `remaining`.
- A retry's reply is the first one as it was sent, so a `status` in it may be out of date.
- An upgraded database may have records that rules 9, 10, 12 and 13 wouldn't allow today, and they work like any others. So tracks with matching names stay separate, a temporary repair with no restriction at or below its `mph` can hold, and slows no train, and a renewal that outlived a withdrawal can be approved. A start after the year 9999 in UTC is shown as `+010000-…`, which isn't RFC 3339.
- For a track that was saved before `highest_normal_mph` was kept, that begins as its normal speed at the upgrade.
