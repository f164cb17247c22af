# Track Defect Restrictions

An HTTP service on Postgres that tracks rail defects and overlapping speed restrictions, and works out the governing limit for every stretch of track. Inspectors log defects, place restrictions and record repairs, including temporary ones. Supervisors approve temporary repairs and lift restrictions, singly or over a whole stretch. Dispatchers ask for the speed on each segment of a trip.

## Running it
Postgres 14 or later has to be installed. This builds the server and runs it at http://127.0.0.1:8080, on a development database:

    export ADMIN_TOKEN=$(openssl rand -hex 16)
    stet build
    kit/bin/with-database tmp/main &

For production, build with `stet release`, and set `DATABASE_URL`, `ADMIN_TOKEN`, and if need be `HOST`, `PORT` and `HOSTS` (the names that it answers to). It creates its own tables, and several copies can share a database.

**Admin: starts and expiries go by the database's clock, so don't let it be set back.** If it goes back to before a scheduled restriction's start, that restriction is no longer in force, even if it was the one that kept trains to a holding temporary repair's speed. If it goes back to before a temporary repair's expiry, that one is no longer expired. So a renewal that had already expired when the holding one was withdrawn is pending again.

**Admin: restoring a backup undoes all that was saved since.** That brings back withdrawn temporary repairs and revoked tokens, so have them withdrawn and revoked again.

## An example
This needs curl and jq.

    api() { curl -s "127.0.0.1:8080$2" -H "Authorization: Bearer $1" ${3:+--json} ${3:+"$3"}; echo; }
    hire() {
      id=$(api $ADMIN_TOKEN /accounts "{\"name\": \"$1\", \"role\": \"$2\"}" | jq .id)
      api $ADMIN_TOKEN /accounts/$id/token '{}' | jq -r .token
    }
    IDA=$(hire Ida inspector) SAM=$(hire Sam supervisor) DEE=$(hire Dee dispatcher)

    api $ADMIN_TOKEN /tracks '{"name": "Main", "from_milepost": 0, "to_milepost": 50, "normal_mph": 60}'
    api $IDA /tracks/1/defects '{"milepost": 12, "description": "fouled ballast"}'
    api $IDA /defects/1/restrictions '{"from_milepost": 10, "to_milepost": 15, "mph": 30}'
    api $IDA /tracks/1/defects '{"milepost": 14.8, "description": "cracked rail"}'
    api $IDA /defects/2/restrictions '{"from_milepost": 14.5, "to_milepost": 15.5, "mph": 10}'

    # 60 mph to milepost 10, then 30 to 14.5, then 10 to 15.5, then 60
    api $DEE '/tracks/1/speeds?from_milepost=5&to_milepost=20'

    # Joint bars raise that 10 to 25 for a day
    api $IDA /defects/2/temporary-repairs "$(jq -n '{description: "joint bars", mph: 25, expires_at: (now + 86400 | todate)}')"
    api $SAM /temporary-repairs/1/approve '{}'

    api $SAM /restrictions/2/lift '{}'    # refused, as not_repaired
    api $IDA /defects/2/repair '{"description": "rail replaced"}'
    api $SAM /restrictions/2/lift '{}'

    # 60 mph to milepost 10, then 30 to 15, then 60
    api $DEE '/tracks/1/speeds?from_milepost=5&to_milepost=20'

A segment looks like this. Its `causes` cover it end to end, and are empty at normal speed.

    {"from_milepost": 14.500, "to_milepost": 15.500, "mph": 10, "causes": [
      {"from_milepost": 14.500, "to_milepost": 15.500, "restriction_id": 2,
       "defect_id": 2, "defect_milepost": 14.800, "defect_description": "cracked rail",
       "temporary_repair_id": null, "eased_until": null}]}

## Routes
Send `Authorization: Bearer TOKEN`. Every role can read, and each write is for one role.

**The admin is trusted with everyone's tokens.** They see each one that they issue, so alone they could record a repair and a lift in other people's names. The database keeps no history of tokens, and of a track's past normal speeds only the highest.

**Admin: before you raise a normal speed above the track's `highest_normal_mph`, have its unrepaired defects inspected.** `GET /defects?track_id=…&repaired=false` lists them. The raise isn't refused, and until it's made, no restriction can be placed at or above that highest speed. So a defect that's safe at 60 and no faster has no restriction on a 60 mph track, and after a raise to 79, trains cross it at 79 until an inspector places one. Have them ready to do that as soon as you raise it.

| Write | Who | Body |
|-|-|-|
| `POST /accounts` | admin | `name`, `role` (`inspector`, `supervisor` or `dispatcher`) |
| `POST /accounts/:id/token` | admin | None. It shows a new token once, and ends the last one |
| `DELETE /accounts/:id/token` | admin | None |
| `POST /tracks` | admin | `name`, `from_milepost`, `to_milepost`, `normal_mph` |
| `PATCH /tracks/:id` | admin | `normal_mph` |
| `POST /tracks/:id/defects` | inspector | `milepost`, `description` |
| `POST /defects/:id/restrictions` | inspector | `from_milepost`, `to_milepost`, `mph`, and optionally `starts_at` |
| `POST /defects/:id/repair` | inspector | `description` |
| `POST /restrictions/:id/lift` | supervisor | None |
| `POST /tracks/:id/lift` | supervisor | `from_milepost`, `to_milepost` |
| `POST /defects/:id/temporary-repairs` | inspector | `description`, `mph` (at least 1), `expires_at` |
| `POST /temporary-repairs/:id/approve` | supervisor | None |
| `POST /temporary-repairs/:id/withdraw` | inspector | None |

| Read | Optional query |
|-|-|
| `GET /tracks/:id/speeds` | `from_milepost` and `to_milepost`, which default to the track's ends, and `until` |
| `GET /tracks`, `/tracks/:id`, `/accounts`, `/accounts/:id` | |
| `GET /defects`, `/defects/:id`, `/defects/:id/repair` | For the list, `track_id` and `repaired=true` or `false` |
| `GET /restrictions`, `/restrictions/:id` | For the list, `track_id`, `defect_id` and `lifted=true` or `false` |
| `GET /temporary-repairs`, `/temporary-repairs/:id` | For the list, `track_id`, `defect_id` and `status` |
| `GET /healthz` | It needs no token, ignores its query, and doesn't check the database |

- **Mileposts** are in miles, from 0 to 99999.999, with at most three decimal places. **Speeds** are whole mph up to 500, and a restriction of 0 stops trains.
- **A range** is the ground between its two mileposts. So 10–15 and 15–20 meet without overlapping, and a trip that ends at 10 enters neither. A trip may run down the mileposts, and its segments come in the order that the train meets them.
- **A trip** stays on one track, which has one normal speed. A longer journey is one request for each track.
- **A restriction** is in force at once, or from its `starts_at` (RFC 3339), until it's lifted. A start that's more than 90 days (2,160 hours) after the placing gets 400 `starts_too_late`. To plan a trip, give its arrival time as `until`, however distant, and restrictions that start by then count too.
- **A track's name** is saved and shown exactly as sent, but gets 409 `name_taken` if it matches another track's. Matching ignores the case of the letters A to Z, and leaves out every space, tab, carriage return, line feed and no-break space (U+00A0). All other characters are compared exactly. So "Main 1" matches "MAIN1" but not "Main-1", and "Évry" and "évry" are two tracks.
- **A track's record** shows `highest_normal_mph`, the highest normal speed that it has ever had. No caller can set it, and it never falls. A restriction at or above it is refused as `not_slower`. So one can be placed while the normal speed is lowered, and governs once that's raised above it.
- **Records** name people by account id, as in `placed_by` and `lifted_by`.
- **Lists** reply with up to 100 `items`, or `limit`. If there's a `next`, pass it as `after`.
- **Anything else in a query or a body is refused,** and so is a blank filter. A route that takes no body accepts `{}`.
- **A refusal** is JSON with an `error`, and often a `code` or a `field`.
- **To retry a write safely,** send an `Idempotency-Key` header. **Every key lasts 24 hours,** and after that a retry is done again. Until then it changes nothing, and gets the first reply. A write that was refused uses up no key, and a different request under a used one gets 409 `key_reused`.
- **A retried token change** changes nothing either. A revocation gets 204. An issue gets 409 `already_done` and shows no token, so an admin who lost the reply issues again under a new key. Without a key, each is done every time that it's sent.

## Undoing a mistaken restriction
**Inspectors: any recorded repair counts as real, whatever its description says.** The defect leaves `repaired=false` for good, and all of its restrictions can be lifted, the right ones too. Even a mistaken restriction needs that repair before it's lifted, so if the defect hasn't been mended, keep to this order:
1. Log the defect again.
2. Place all of its right restrictions for the new defect, including any scheduled ones.
3. Only then record the old defect's repair, and have a supervisor lift its restrictions.

A temporary repair of the old defect doesn't ease the new one's restrictions.

## Lifting a stretch
`POST /tracks/:id/lift` lifts each of that track's unlifted restrictions that lies wholly within the stretch, ends included, and whose defect has a recorded repair. It may be in force, scheduled or eased. The lifts are saved together or not at all, under the caller and with one `lifted_at`.

The reply is 200, even with nothing to lift. It has two lists of restrictions' records, each in order of id and not paged.
- **`lifted`** has those that this call lifted.
- **`remaining`** has those that overlap the stretch and are still unlifted, including scheduled ones. One that only meets it at an end isn't listed.

**Supervisors: a 200 doesn't mean that the stretch is clear, so read `remaining`.** Each restriction there reaches outside the stretch, or has no recorded repair for its defect.

After the usual refusals, it gets 400 `empty_range` unless `from_milepost` is below `to_milepost`, and then 400 `off_track` unless both are on the track.

No one reply shows only some of a call's lifts as done. But each page of a list is read by itself, so the call may fall between two pages.

## Temporary repairs
A temporary repair, such as joint bars on a broken rail, lets trains move until the real repair. The defect stays unrepaired, can get new restrictions, and needs its repair before any lift. Recording that repair doesn't end a temporary one.

**Inspectors: recording a slower temporary repair doesn't end a faster one that's holding. To slow trains at once, withdraw the faster one or place a restriction.** If one holds at 25 mph and you only record another at 10, trains are still given 25 while yours waits for a supervisor's approval.

**Inspectors: withdraw first, and then record any replacement.** Withdrawing one that's holding also withdraws all of its defect's pending ones, whatever their speeds, with the same `withdrawn_by` and `withdrawn_at`. The reply shows only the one that you named. One that's being recorded at that moment may count as coming afterward. Withdrawing a pending one ends only that one.

**Supervisors: before you approve one, check each restriction in its `raises_restriction_ids`.** Approving raises them all to its `mph`, even a stop that's scheduled for later. The list has those of its defect's restrictions that were already saved when it was recorded, and whose `mph` is below its own. It's in rising order, may be empty, and never changes.

- **Recording** is refused with the first that applies of 400 `not_slower`, at or above the track's `highest_normal_mph`; 400 `bad_expiry`, unless `expires_at` is in the future, by 720 hours at most; 409 `already_repaired`; and 409 `not_restricted`, unless its own defect has a restriction that has started, and whose own `mph` is at or below the temporary repair's. A temporary repair only raises limits, so place that restriction first.
- **The record** has the three fields sent, `id`, `defect_id`, `raises_restriction_ids`, `recorded_by`, `recorded_at`, `approved_by`, `approved_at`, `withdrawn_by`, `withdrawn_at` (null until done) and `status`, which is the first of these that applies.

| Status | When | Approving gets | Withdrawing gets |
|-|-|-|-|
| `withdrawn` | Any inspector has withdrawn it, by itself or along with a holding one | 409 `withdrawn` | 409 `withdrawn` |
| `superseded` | One that was recorded later for its defect has ever been approved | 409 `superseded` | 409 `superseded` |
| `expired` | From `expires_at` on | 409 `expired` | 409 `expired` |
| `holding` | It's approved | 409 `already_approved` | 200 |
| `pending` | Otherwise | 200 | 200 |

- **While it's holding, it eases** those of its own defect's restrictions that were already saved when it was recorded, including scheduled ones. An eased restriction's *limit* is the higher of its own `mph` and the temporary repair's. Speeds, segments, causes and ties all go by that limit, and the restriction's record doesn't change.
- **A trip counts an easing** only if `expires_at` is later than the reply's `until`. So dispatchers should give the arrival time, or an easing may expire while the train is on its way.
- **A cause** has the `temporary_repair_id`, and its expiry as `eased_until`, if that raised the restriction's limit for this trip. Otherwise both are null.

## What's proved, checked and tested
**Proved of every answer about a trip's speeds** (`is_right` in src/briefing.stet, and the claims in src/speeds.stet). The server first finds the track, its restrictions in force, and the temporary repairs that ease them. These rules are proved of what it found:
- No segment is faster than the normal speed, or than the limit of any restriction that overlaps it.
- A restriction is eased exactly when a temporary repair was found for it that expires after the reply's `until`. Only then can a train cross it faster than its own `mph`, and never faster than the higher of the two speeds.
- The segments run from the trip's start to its end, in the direction of travel, and neighbors never have the same speed.
- A segment below normal speed has causes that cover it end to end, in that direction too. Each names a restriction with exactly that limit on all of the cause's ground, and gives its defect's id, milepost and description. So normal speed applies wherever no limit is lower.
- A cause names a temporary repair and its expiry exactly when that raised its restriction's limit.
- Where restrictions with equal limits overlap, the one that was placed first (the lowest id) is named.
- The reply's `until` is the later of the one that was asked for and `as_of`. The search for restrictions is given that time, and the trip's track and ground.

**The finding is only tested,** both the SQL and the code that gathers its rows. So no proof says that:
- the normal speed and the track's ends are those of the track that was asked for;
- every restriction in force is counted, and no other, each with its own defect;
- a temporary repair is found for a restriction exactly when it's holding, is of the same defect, and was recorded after it.

Reading the request and writing the JSON are only tested too. So is that `as_of` is the present, and that a valid request gets an answer at all.

**Also proved:**
- Working out the segments always ends, and never panics, though it can run out of memory (see below).
- A trip's mileposts are accepted exactly when they differ and are both on the track.
- A restriction passes its input check exactly when it has a length, lies on its track, reaches its defect and is below the track's `highest_normal_mph`. No route can place one unless that check has passed in the same transaction. That it saves the values that it checked is only tested.
- A temporary repair passes its input check exactly when it's below the track's `highest_normal_mph`, and expires after the time that the check is given, by 720 hours at most. That the route makes this check, at the present time, is only tested.
- A stretch to lift passes its input check exactly when it runs up the mileposts and lies on its track. That the route makes this check is only tested, and so is which restrictions it lifts and reports.
- A signed-in caller is admitted as an inspector or a supervisor, under their own id, exactly when they have that role and their token passes a second check. That this check refuses a revoked or replaced token is only tested, and so is finding the account for a token.

**Checked by the database at run time,** whichever program writes, unless that program drops or disables the rules:
- A lifted restriction's defect has a repair, and a repaired defect gets no new restriction or temporary repair.
- A new restriction's `starts_at` is at most 2,160 hours after its `placed_at`, and a temporary repair expires within 720 hours after its `recorded_at`.
- A new temporary repair's defect has a restriction that has started by its `recorded_at`, with an `mph` at or below its own.
- A new track's name matches no other track's.
- No account, track, defect, repair, temporary repair or restriction is deleted or truncated.
- No defect, repair or restriction is updated, apart from one lift of a restriction. An account's name and role never change, and nor do a track's name and extent.
- A temporary repair changes only by one approval and one withdrawal, and never after its withdrawal.
- A track's `highest_normal_mph` rises with its normal speed, and nothing else changes it.
- A new defect, restriction, repair, temporary repair or withdrawal names an inspector, and a new lift or approval names a supervisor.

The database doesn't know who is calling. That each of those names the caller is **checked on every call** by this server, in src/access.stet.

**Only tested,** besides the above: who may call each route, that a lift leaves the other restrictions in force, a temporary repair's status and what that refuses, that trains keep to a holding one's speed, which ones a withdrawal ends, what's in `raises_restriction_ids`, that a retry isn't done twice, that every route refuses what it doesn't read, that text is saved exactly as it was sent, that a start within 90 days and a name that matches no other are accepted, the order of refusals, and that no reply depends on someone else's token.
- The server is compared with a section-by-section model, through placings, repairs, lifts by id and by stretch, temporary repairs, approvals, withdrawals, changes of normal speed, passing time and restarts. That test also checks that lifting a stretch changes no speed outside it, or for an unrepaired defect. It checks too that trains keep to a holding temporary repair's speed at its unrepaired defect, that none of the defect's can be made to hold once that's withdrawn, and that no restriction is eased unless the approved record named it.
- Every write is retried under its key after each other write, and has to change nothing.
- Generated cases try histories of normal speeds, starts in any time zone, and spellings of tracks' names.
- Other tests race lifts by id and by stretch, two matching names, two approvals, an approval against a withdrawal, a withdrawal against its renewal's recording or approval, two issues of a token under one key, a placing against a temporary repair, either of those against its defect's repair, each record's write against the end of its token, and writes against a dispatcher's reads. They also try crashes, a lost database, generated requests, and upgrades from earlier releases' tables, including ones with matching names, a distant start and older temporary repairs.
- A script runs two real servers with 5,000 restrictions on one track, and races issues of a token, approvals, withdrawals and lifts of the whole track between them.

The work for a trip grows with the square of the unlifted restrictions on it. With the longest descriptions, 10,000 took about a second, and 20,000 nested ones ran out of memory and got a 507. With short descriptions, 40,000 took 8 s, and 100,000 got a 504 after 30 s. Such a trip has to be asked for in parts. Other requests were still answered within 0.1 s. Easing 10,000 nested restrictions took 0.4 s with five temporary repairs on record for each, and 1.5 s when they all shared one defect that had 1,000.

A temporary repair's record grows with the restrictions that it raises. With 100,000, recording, approving and withdrawing each took under a second. A page of 100 records took 2 s with 10,000 each. With 100,000 each it got a 500, and needed a lower `limit`. Withdrawing 100,000 pending ones along with a holding one took 2 s.

Lifting a stretch took 0.03 s for 150 restrictions, 0.8 s for 10,000 and 9 s for 100,000. While an inspector kept writing to that track, 10,000 took 1.8 s and held those writes up for 0.8 s, and 40,000 got a 503 with nothing lifted. A reply of over 1 MiB, or about 4,600 records, isn't kept for a retry under its `Idempotency-Key`, which gets 409 `already_done`.
