#!/usr/bin/env python3
"""Runs two copies of the built server on one database. Many callers write at once, and then a
dispatcher asks for a track with far more restrictions than a real one has. Last, nearly all of
them are lifted in one call."""
import json
import os
import subprocess
import time
import urllib.error
import urllib.request
from concurrent.futures import ThreadPoolExecutor
from datetime import datetime, timedelta, timezone
from itertools import groupby

ADMIN = "the-admin-token-for-this-script"
PORTS = [int(os.environ["PORT"]), int(os.environ["PORT"]) + 1]
COUNT = int(os.environ.get("RESTRICTIONS", 5000))
LONGEST_DESCRIPTION = "\N{RAILWAY TRACK}" * 1000


def call(token, path, body=None, copy=0, key=None):
    """Sends a GET, or a POST if there's a body. Returns the status and the reply."""
    request = urllib.request.Request(
        f"http://127.0.0.1:{PORTS[copy % 2]}{path}",
        data=None if body is None else json.dumps(body).encode(),
        headers={"authorization": f"Bearer {token}", "content-type": "application/json"},
    )
    if key:
        request.add_header("idempotency-key", key)
    try:
        with urllib.request.urlopen(request, timeout=60) as reply:
            return reply.status, json.load(reply)
    except urllib.error.HTTPError as refusal:
        return refusal.code, refusal.read()


def must(token, path, body=None, copy=0):
    status, reply = call(token, path, body, copy)
    assert status in (200, 201), (path, status, reply)
    return reply


def wait_until_up(copy):
    for _ in range(300):
        try:
            return must(ADMIN, "/tracks", copy=copy)
        except OSError:
            time.sleep(0.1)
    raise TimeoutError("the server didn't start")


def hire(role):
    account = must(ADMIN, "/accounts", {"name": role, "role": role})
    return must(ADMIN, f"/accounts/{account['id']}/token", {})["token"]


def race_to_issue(key):
    """Both servers get the same request for a token, under one key."""
    account = must(ADMIN, "/accounts", {"name": key, "role": "dispatcher"})
    path = f"/accounts/{account['id']}/token"
    with ThreadPoolExecutor(2) as pair:
        replies = dict(pair.map(lambda copy: call(ADMIN, path, {}, copy, key), [0, 1]))
    assert sorted(replies) == [201, 409] and b"already_done" in replies[409], replies
    must(replies[201]["token"], "/tracks")


def check():
    inspector, supervisor, dispatcher = map(hire, ["inspector", "supervisor", "dispatcher"])
    miles = COUNT * 2
    must(ADMIN, "/tracks", {"name": "Main", "from_milepost": 0, "to_milepost": miles, "normal_mph": 500})

    # Each restriction lies inside the one before it, which makes the most pieces.
    def place(i):
        finding = {"milepost": COUNT, "description": LONGEST_DESCRIPTION}
        defect = must(inspector, "/tracks/1/defects", finding, i)
        order = {"from_milepost": i, "to_milepost": miles - i, "mph": 499 - i * 499 // COUNT}
        return must(inspector, f"/defects/{defect['id']}/restrictions", order, i)

    def repair(restriction):
        must(inspector, f"/defects/{restriction['defect_id']}/repair", {"description": "welded"})

    def race_to_lift(restriction):
        repair(restriction)
        path = f"/restrictions/{restriction['id']}/lift"
        with ThreadPoolExecutor(2) as pair:
            statuses = pair.map(lambda copy: call(supervisor, path, {}, copy)[0], [0, 1])
            assert sorted(statuses) == [200, 409]

    def record_temporary(restriction, mph):
        expiry = datetime.now(timezone.utc) + timedelta(hours=24)
        body = {"description": LONGEST_DESCRIPTION, "mph": mph, "expires_at": expiry.isoformat()}
        recorded = must(inspector, f"/defects/{restriction['defect_id']}/temporary-repairs", body)
        return f"/temporary-repairs/{recorded['id']}"

    def race_to_approve(restriction):
        """Returns the restriction with the limit that it should now have."""
        limit = max(restriction["mph"], 50)
        paths = [record_temporary(restriction, mph) for mph in (400, limit)]
        with ThreadPoolExecutor(2) as pair:
            earlier, later = pair.map(lambda i: call(supervisor, paths[i] + "/approve", {}, i), [0, 1])
        assert earlier[0] == 200 or json.loads(earlier[1])["code"] == "superseded", earlier
        assert later[0] == 200, later
        return {**restriction, "mph": limit}

    def race_to_withdraw(restriction):
        path = record_temporary(restriction, 499)
        with ThreadPoolExecutor(1) as other:
            approval = other.submit(call, supervisor, path + "/approve", {}, 1)
            withdrawn = must(inspector, path + "/withdraw", {})
        assert approval.result()[0] == (200 if withdrawn["approved_by"] else 409)

    def race_to_renew(restriction):
        """Whichever wins, nothing is left holding afterward."""
        holding, renewal = [record_temporary(restriction, 499) for _ in range(2)]
        must(supervisor, holding + "/approve", {})
        with ThreadPoolExecutor(1) as other:
            approval = other.submit(call, supervisor, renewal + "/approve", {}, 1)
            withdrawal = call(inspector, holding + "/withdraw", {})
        replies = dict([approval.result(), withdrawal])
        assert sorted(replies) == [200, 409], replies
        code = json.loads(replies[409])["code"]
        assert code == ("withdrawn" if withdrawal[0] == 200 else "superseded"), replies
        if code == "superseded":
            must(inspector, renewal + "/withdraw", {})

    def race_to_lift_track(repaired, unrepaired):
        """Both servers lift the whole track, while a few of its restrictions are lifted by id."""
        def ids(restrictions):
            return [each["id"] for each in restrictions]

        def lift_one(restriction):
            return call(supervisor, f"/restrictions/{restriction['id']}/lift", {}, restriction["id"])

        def first_unlifted():
            return ids(must(dispatcher, "/restrictions?lifted=false")["items"])

        began, before = time.monotonic(), first_unlifted()
        track, left = {"from_milepost": 0, "to_milepost": miles}, sorted(ids(unrepaired))
        with ThreadPoolExecutor(4) as racers:
            singles = [racers.submit(lift_one, repaired[0])]
            wholes = [racers.submit(must, supervisor, "/tracks/1/lift", track, copy) for copy in (0, 1)]
            singles += [racers.submit(lift_one, each) for each in repaired[1:20]]
            while not all(whole.done() for whole in wholes):
                assert first_unlifted() in (before, left)
        print(f"lifting {len(repaired)}: {time.monotonic() - began:.2f} s")

        reports, replies = [each.result() for each in wholes], [each.result() for each in singles]
        assert all(status == 200 or b"already_lifted" in reply for status, reply in replies), replies
        fewer, more = sorted((ids(report["lifted"]) for report in reports), key=len)
        by_id = {reply["id"] for status, reply in replies if status == 200}
        assert fewer == [] and more == sorted(set(ids(repaired)) - by_id)
        assert all(ids(report["remaining"]) == left for report in reports)

    def check_speeds(standing):
        began = time.monotonic()
        segments = must(dispatcher, "/tracks/1/speeds")["segments"]
        print(f"{len(standing)} restrictions: {time.monotonic() - began:.2f} s")

        speeds = [500] * miles
        for restriction in sorted(standing, key=lambda each: -each["mph"]):
            start, end = int(restriction["from_milepost"]), int(restriction["to_milepost"])
            speeds[start:end] = [restriction["mph"]] * (end - start)
        expected = [(mph, len(list(run))) for mph, run in groupby(speeds)]
        assert [(s["mph"], s["to_milepost"] - s["from_milepost"]) for s in segments] == expected

    with ThreadPoolExecutor(16) as callers:
        list(callers.map(race_to_issue, [f"key-{i}" for i in range(50)]))
        placed = list(callers.map(place, reversed(range(COUNT))))[::-1]
        check_speeds(placed)
        list(callers.map(race_to_lift, placed[:200]))
        check_speeds(placed[200:])
        list(callers.map(race_to_withdraw, placed[200:400]))
        list(callers.map(race_to_renew, placed[400:600]))
        eased = list(callers.map(race_to_approve, placed[-1000:]))
        check_speeds(placed[200:-1000] + eased)
        list(callers.map(repair, placed[300:]))
        race_to_lift_track(placed[300:], placed[200:300])
        check_speeds(placed[200:300])


servers = [
    subprocess.Popen(
        [os.environ["PROGRAM"]],
        env={**os.environ, "PORT": str(port), "ADMIN_TOKEN": ADMIN},
        stderr=open(f"server-{port}.log", "w"),
    )
    for port in PORTS
]
try:
    wait_until_up(0)
    wait_until_up(1)
    check()
finally:
    for server in servers:
        server.terminate()
        server.wait()
