# Track Defect Restrictions

This is an HTTP service on Postgres that tells a railroad how fast its trains may run over damaged track. An inspector who finds a *defect*, such as a cracked rail, logs it by milepost and places a speed *restriction* over it. Restrictions may overlap, and the lowest limit governs. A dispatcher asks for the speed on each segment of a trip, and is told which restriction and defect are responsible. Once the defect's repair is on record, a supervisor lifts the restriction.

Until then, an inspector can record a *temporary repair*, such as joint bars on a broken rail. Once a supervisor approves it, it's *holding*, and it *eases* the defect's restrictions, which means that it raises their limits to its own speed until it expires.

## Running it
You need Postgres 14 or later, curl and jq. These commands build the server, start it at http://127.0.0.1:8080 on a development database, and wait for it.

    export ADMIN_TOKEN=$(openssl rand -hex 16)
    stet build
    kit/bin/with-database tmp/main &
    curl -s --retry 60 --retry-delay 1 --retry-connrefused 127.0.0.1:8080/healthz; echo

While that database is still empty, this example takes a cracked rail from its finding to its lift.

    api() { curl -s "127.0.0.1:8080$2" -H "Authorization: Bearer $1" ${3:+--json} ${3:+"$3"}; echo; }
    hire() {
      id=$(api $ADMIN_TOKEN /accounts "{\"name\": \"$1\", \"role\": \"$2\"}" | jq .id)
      api $ADMIN_TOKEN /accounts/$id/token '{}' | jq -r .token
    }
    IDA=$(hire Ida inspector) SAM=$(hire Sam supervisor) DEE=$(hire Dee dispatcher)

    api $ADMIN_TOKEN /tracks '{"name": "Main", "from_milepost": 0, "to_milepost": 50, "normal_mph": 60}'
    api $IDA /tracks/1/defects '{"milepost": 12, "description": "fouled ballast"}'
    api $IDA /defects/1/restrictions '{"from_milepost": 10, "to_milepost": 15, "mph": 30}'
    api $IDA /tracks/1/defects '{"milepost": 14.8, "description": "cracked rail"}'
    api $IDA /defects/2/restrictions '{"from_milepost": 14.5, "to_milepost": 15.5, "mph": 10}'

    # 60 mph to milepost 10, then 30 to 14.5, then 10 to 15.5, then 60
    api $DEE '/tracks/1/speeds?from_milepost=5&to_milepost=20'

    # Joint bars raise that 10 to 25 for a day
    api $IDA /defects/2/temporary-repairs "$(jq -n '{description: "joint bars", mph: 25, expires_at: (now + 86400 | todate)}')"
    api $SAM /temporary-repairs/1/approve '{}'

    api $SAM /restrictions/2/lift '{}'    # refused, as not_repaired
    api $IDA /defects/2/repair '{"description": "rail replaced"}'
    api $SAM /restrictions/2/lift '{}'

    # 60 mph to milepost 10, then 30 to 15, then 60
    api $DEE '/tracks/1/speeds?from_milepost=5&to_milepost=20'

For production, build with `stet release`, and set `DATABASE_URL` and an `ADMIN_TOKEN` of at least 16 bytes. You can also set `HOST`, `PORT` and `HOSTS`, which lists the names that the server answers to. It creates its own tables, and several copies can share a database.

## Routes
Send `Authorization: Bearer TOKEN`. Each write is for one role, and every role can read.

| Write | Who | Body |
|-|-|-|
| `POST /accounts` | admin | `name`, `role` (`inspector`, `supervisor` or `dispatcher`) |
| `POST /accounts/:id/token` | admin | None |
| `DELETE /accounts/:id/token` | admin | None |
| `POST /tracks` | admin | `name`, `from_milepost`, `to_milepost`, `normal_mph` |
| `PATCH /tracks/:id` | admin | `normal_mph` |
| `POST /tracks/:id/defects` | inspector | `milepost`, `description` |
| `POST /defects/:id/restrictions` | inspector | `from_milepost`, `to_milepost`, `mph`, and optionally `starts_at` |
| `POST /defects/:id/repair` | inspector | `description` |
| `POST /defects/:id/temporary-repairs` | inspector | `description`, `mph` (at least 1), `expires_at` |
| `POST /temporary-repairs/:id/withdraw` | inspector | None |
| `POST /temporary-repairs/:id/approve` | supervisor | None |
| `POST /restrictions/:id/lift` | supervisor | None |
| `POST /tracks/:id/lift` | supervisor | `from_milepost`, `to_milepost` |

| Read | Optional query |
|-|-|
| `GET /tracks/:id/speeds` | `from_milepost`, `to_milepost`, `until` |
| `GET /tracks`, `/tracks/:id`, `/accounts`, `/accounts/:id` | |
| `GET /defects`, `/defects/:id`, `/defects/:id/repair` | For the list, `track_id` and `repaired=true` or `false` |
| `GET /restrictions`, `/restrictions/:id` | For the list, `track_id`, `defect_id` and `lifted=true` or `false` |
| `GET /temporary-repairs`, `/temporary-repairs/:id` | For the list, `track_id`, `defect_id` and `status` |
| `GET /healthz` | It needs no token, ignores its query, and doesn't check the database |

Mileposts are in miles, from 0 to 99999.999, with at most three decimal places. A range is the ground between two of them, so 10–15 and 15–20 meet without overlapping. Speeds are whole mph up to 500, and times are in RFC 3339. Records name people by account id, as in `placed_by`.

A list has up to 100 `items`, or a `limit` from 1 to 100. If it has a `next`, pass that as `after`. Anything else in a query or a body is refused, and so is a blank filter, but a route that takes no body accepts `{}`. A refusal is JSON with an `error`, and often a `code` or a `field`.

To retry a write safely, send an `Idempotency-Key` header. A retry then changes nothing, and gets the first reply. **A key lasts 24 hours, and after that a retry is done again.** A refused write uses up no key, and a different request under a used one gets 409 `key_reused`.

## For dispatchers
A trip stays on one track, so a longer journey takes one request for each. Its mileposts default to the track's ends, and it may run up or down them. Its segments come in the order that the train meets them, and a trip that ends at milepost 10 doesn't enter a restriction that begins there. A segment's `causes` cover it end to end, and are empty at normal speed.

    {"from_milepost": 14.500, "to_milepost": 15.500, "mph": 10, "causes": [
      {"from_milepost": 14.500, "to_milepost": 15.500, "restriction_id": 2,
       "defect_id": 2, "defect_milepost": 14.800, "defect_description": "cracked rail",
       "temporary_repair_id": null, "eased_until": null}]}

A restriction's *limit* is its own `mph`, or while it's eased, the higher of that and the temporary repair's. Speeds, segments, causes and ties all go by that limit. If a temporary repair raised it for this trip, the cause has that one's id, and its expiry as `eased_until`.

**Give the arrival time as `until`, or a restriction may start or an easing expire while the train is on its way.** Restrictions that start by then count too, however distant it is. An easing counts only if it expires later than that. Speeds are never given for the past, so an `until` that has passed counts as now, and the reply's `as_of` and `until` say which times were used.

## For inspectors
### Defects and restrictions
A defect has to be on its track, which includes both ends. It can have several restrictions, and one repair. Recording that repair changes no speed, but lets a supervisor lift them.

A restriction is in force at once, or from its `starts_at`, until it's lifted. One of 0 mph stops trains. Placing it is refused for the first of these that applies.

| Refusal | When |
|-|-|
| 400 `empty_range` | `from_milepost` isn't below `to_milepost` |
| 400 `off_track` | The range leaves the defect's track |
| 400 `misses_defect` | The range, with its ends, doesn't include the defect's milepost |
| 400 `not_slower` | `mph` isn't below the track's `highest_normal_mph`, the highest normal speed that it has ever had |
| 400 `starts_too_late` | It starts more than 90 days (2,160 hours) after the placing |
| 409 `already_repaired` | The defect has been repaired, so log a new one |

So a restriction can be placed while the normal speed is lowered, and it governs once that's raised above it.

### Undoing a mistaken restriction
**Any recorded repair counts as real, whatever its description says.** The defect leaves `repaired=false` for good, and all of its restrictions can be lifted, the right ones too. Even a mistaken restriction needs that repair before it's lifted, so if the defect hasn't been mended, keep to this order:
1. Log the defect again.
2. Place all of its right restrictions for the new defect, including any scheduled ones. A temporary repair of the old defect won't ease them.
3. Only then record the old defect's repair, and have a supervisor lift its restrictions.

### Recording and withdrawing a temporary repair
A temporary repair only raises limits, so first place a restriction that keeps trains to its speed. Recording it is refused for the first of these that applies.

| Refusal | When |
|-|-|
| 400 `not_slower` | `mph` isn't below the track's `highest_normal_mph` |
| 400 `bad_expiry` | `expires_at` isn't in the future, or is more than 720 hours away |
| 409 `already_repaired` | The defect has been repaired |
| 409 `not_restricted` | The defect has no restriction that has started and whose own `mph` is at or below this one's |

**Recording a slower temporary repair doesn't end a faster one that's holding. To slow trains at once, withdraw the faster one or place a restriction.** If one holds at 25 mph and you only record another at 10, trains are still given 25 while yours waits for approval.

**Withdraw first, and then record any replacement.** Withdrawing one that's holding also withdraws all of its defect's pending ones, whatever their speeds, with the same `withdrawn_by` and `withdrawn_at`. The reply shows only the one that you named, and one that's being recorded at that moment may count as coming afterward. Withdrawing a pending one ends only that one.

## For supervisors
### Approving a temporary repair
**Before you approve one, check each restriction in its `raises_restriction_ids`.** Approving raises them all to its `mph`, even a stop that's scheduled for later. The list has those of its defect's restrictions that were already saved when it was recorded, and whose `mph` is below its own. It's in rising order, may be empty, and never changes.

### Lifting
A restriction can be lifted once its defect has a recorded repair, and until then a lift by id gets 409 `not_repaired`. A second lift gets 409 `already_lifted`.

`POST /tracks/:id/lift` lifts a whole *stretch* of track. It lifts each restriction that lies wholly within the stretch, ends included, and whose defect has a recorded repair, whether it's in force, scheduled or eased. The lifts are saved together or not at all, under the caller and with one `lifted_at`. No reply shows only some of them as done, but the call may fall between two pages of a list. After the usual refusals, a stretch gets 400 `empty_range` unless it runs up the mileposts, and then 400 `off_track` unless it's on the track.

The reply is 200, even with nothing to lift, and has two lists of records that are in order of id and not paged. `lifted` has those that this call lifted. `remaining` has those that overlap the stretch and are still unlifted, including scheduled ones, but not one that only meets it at an end.

**A 200 doesn't mean that the stretch is clear, so read `remaining`.** Each restriction there reaches outside the stretch, or has no recorded repair for its defect.

## For the admin
**You're trusted with everyone's tokens.** You see each one that you issue, so alone you could record a repair and a lift in other people's names. The database keeps no history of tokens.

Someone with a new role or a misspelled name needs a new account. Issuing a token shows it once, and ends the account's last one. Retried under its key, a revocation gets 204, and an issue gets 409 `already_done` with no token. So if you lost the reply, issue again under a new key. Without a key, each is done every time that it's sent.

A track's name is saved and shown exactly as you send it, but gets 409 `name_taken` if it matches another track's. Matching ignores the case of the letters A to Z, and leaves out every space, tab, carriage return, line feed and no-break space (U+00A0). All other characters are compared exactly. So "Main 1" matches "MAIN1" but not "Main-1", and "Évry" and "évry" are two tracks.

A track has one normal speed. Of its past ones, only `highest_normal_mph` is kept, which no caller can set and which never falls.

**Before you raise a normal speed above `highest_normal_mph`, have the track's unrepaired defects inspected.** `GET /defects?track_id=…&repaired=false` lists them. The raise isn't refused, and until it's made, no restriction can be placed at or above that highest speed. So a defect that's safe at 60 and no faster has no restriction on a 60 mph track, and after a raise to 79, trains cross it at 79. Have an inspector ready to place one as soon as you raise it.

**Starts and expiries go by the database's clock, so don't let it be set back.** If it goes back to before a scheduled restriction's start, that restriction is no longer in force, even if it was what kept trains to a holding temporary repair's speed. If it goes back to before a temporary repair's expiry, that one is no longer expired. So a renewal that had already expired when the holding one was withdrawn is pending again.

**Restoring a backup undoes all that was saved since, so it brings back withdrawn temporary repairs and revoked tokens.** Have them withdrawn and revoked again.

## A temporary repair's status
Its record has the three fields that were sent, `id`, `defect_id`, `raises_restriction_ids`, and `recorded_by` and `recorded_at`. It has the same pair for `approved` and for `withdrawn`, which are null until that's done. Its `status` is the first of these that applies.

| Status | When | Approving gets | Withdrawing gets |
|-|-|-|-|
| `withdrawn` | Any inspector has withdrawn it, by itself or along with a holding one | 409 `withdrawn` | 409 `withdrawn` |
| `superseded` | One that was recorded later for its defect has ever been approved | 409 `superseded` | 409 `superseded` |
| `expired` | From `expires_at` on | 409 `expired` | 409 `expired` |
| `holding` | It's approved | 409 `already_approved` | 200 |
| `pending` | Otherwise | 200 | 200 |

While it's holding, it eases the restrictions in `raises_restriction_ids`, whose own records don't change. The defect stays unrepaired, can get new restrictions, and needs its repair before any lift. Recording that repair doesn't end a temporary one, and a pending one can still be approved afterward.

## Limits
- A request's body can have 65,536 bytes, and a larger one gets 413.
- A trip over 10,000 unlifted restrictions takes about a second. From about 20,000 it may get a 507 or a 504, and then has to be asked for in parts.
- Lifting a stretch of 10,000 restrictions takes a second or two, and can hold up other writes to that track. While those writes keep coming, one of 40,000 may get a 503 with nothing lifted.
- A page of temporary repairs that each raise 100,000 restrictions gets a 500, and needs a lower `limit`.
- A reply of over 1 MiB, or about 4,600 restrictions, isn't kept for a retry, which gets 409 `already_done`.

## What's proved, checked and tested
### Proved
To answer a dispatcher, the server first finds the track, its restrictions in force, and the temporary repairs that ease them. These rules are proved of every answer, given what it found (`is_right` in src/briefing.stet, and the claims in src/speeds.stet).
- No segment is faster than the normal speed, or than the limit of any restriction that overlaps it.
- A restriction is eased exactly when a temporary repair was found for it that expires after the reply's `until`. Only then can a train cross it faster than its own `mph`, and never faster than the higher of the two speeds.
- The segments run from the trip's start to its end, in the direction of travel, and neighbors never have the same speed.
- A segment below normal speed has causes that cover it end to end, in that direction too. Each names a restriction with exactly that limit on all of the cause's ground, and gives its defect's id, milepost and description. So normal speed applies wherever no limit is lower.
- A cause names a temporary repair and its expiry exactly when that raised its restriction's limit.
- Where restrictions with equal limits overlap, the one that was placed first (the lowest id) is named.
- The reply's `until` is the later of the one that was asked for and `as_of`. The search for restrictions is given that time, and the trip's track and ground.
- Working out the segments always ends, and never panics, though it can run out of memory.

These are proved of the checks on a request.
- A trip's mileposts are accepted exactly when they differ and are both on the track.
- A restriction passes its check exactly when it has a length, lies on its track, reaches its defect and is below the track's `highest_normal_mph`. No route can place one unless that check has passed in the same transaction. That it saves the values that it checked is only tested.
- A temporary repair passes its check exactly when it's below the track's `highest_normal_mph`, and expires after the time that the check is given, by 720 hours at most. That the route makes this check, at the present time, is only tested.
- A stretch passes its check exactly when it runs up the mileposts and lies on its track. That the route makes this check is only tested.
- A signed-in caller is admitted as an inspector or a supervisor, under their own id, exactly when they have that role and their token passes a second check. That this check refuses a revoked or replaced token is only tested, and so is finding the account for a token.

### Checked by the database
The database checks these at run time, whichever program writes, unless that program drops or disables the rules.
- A lifted restriction's defect has a repair, and a repaired defect gets no new restriction or temporary repair.
- A new restriction starts at most 2,160 hours after its `placed_at`, and a temporary repair expires within 720 hours after its `recorded_at`.
- A new temporary repair's defect has a restriction that has started by its `recorded_at`, with an `mph` at or below its own.
- A new track's name matches no other track's.
- No account, track, defect, repair, temporary repair or restriction is deleted or truncated.
- No defect, repair or restriction is updated, apart from one lift of a restriction. An account's name and role never change, and nor do a track's name and extent.
- A temporary repair changes only by one approval and one withdrawal, and never after its withdrawal.
- A track's `highest_normal_mph` rises with its normal speed, and nothing else changes it.
- A new defect, restriction, repair, temporary repair or withdrawal names an inspector, and a new lift or approval names a supervisor. The database doesn't know who is calling, so the server checks on every call that this is the caller (src/access.stet).

### Only tested
**Finding what a trip depends on is only tested,** both the SQL and the code that gathers its rows. No proof says that the right track was found, that every restriction in force is counted with its own defect and no other is, or that a temporary repair is found for just the restrictions that it eases. Nor does one say that `as_of` is the present, or that a valid request gets an answer at all.

Nothing else is proved either. Among what's only tested are reading requests and writing replies, refusing what a route doesn't read, who may call each route, the order of refusals, which restrictions a lift takes and leaves, a temporary repair's status and `raises_restriction_ids`, that trains keep to a holding one's speed, what a withdrawal ends, and that a retry isn't done twice.

`stet test --scripts` runs the tests. They compare the server with a separate model through generated histories, race requests against each other, and try crashes, a lost database and upgrades from earlier releases. One script runs two real servers with 5,000 restrictions on a track.
