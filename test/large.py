#!/usr/bin/env python3
"""Runs the built server on a large reference: 1,000 cases of the greatest length, which take ten
actions at each step and make ten promises, and ten changes that each affect all of them. It
accepts their new endings in one go, and then deletes those cases, and withdraws as many proposals. It
prints how long the slowest call of each kind took."""
import json
import os
import subprocess
import time
import urllib.request
import uuid

CASES, EVENTS, CHANGES = 1000, 40, 10
ACTIONS = [f"Send notice {number}" for number in range(10)]
URL = os.environ["URL"]
ADMIN = {"email": "admin@example.com", "password": "a-password"}
browser = urllib.request.build_opener(
    urllib.request.ProxyHandler({}), urllib.request.HTTPCookieProcessor()
)
slowest = {}


def call(export, **arguments):
    headers = {"content-type": "application/json", "origin": URL, "idempotency-key": str(uuid.uuid4())}
    request = urllib.request.Request(f"{URL}/_calls/{export}", json.dumps(arguments).encode(), headers)
    began = time.monotonic()
    body = browser.open(request, timeout=60).read()
    slowest[export] = max(slowest.get(export, 0), time.monotonic() - began)
    return json.loads(body or "null")


def wait_for_server():
    for _ in range(300):
        try:
            return browser.open(f"{URL}/healthz")
        except OSError:
            time.sleep(0.1)
    raise SystemExit("The server didn't start.")


def stakes(impact):
    cases = [
        {
            "id": it["case"]["id"],
            "expected": it["case"]["script"]["expected"],
            "before": it["before"]["ending"],
            "after": it["after"]["ending"],
            "promises": it["case"]["script"]["promises"],
            "totals_before": it["before"]["totals"],
            "totals_after": it["after"]["totals"],
        }
        for it in impact["differences"]
    ]
    return {"changes": impact["changes"], "cases": cases}


def change_renewals(next_state, actions=ACTIONS):
    """Saves a change, and returns its effect on each case that it affects."""
    trigger = {"state": "Active", "event": "Period ends"}
    outcome = {"next": next_state, "note": "n" * 1000, "actions": actions}
    proposal = call("proposals/open", trigger=trigger, outcome=outcome, summary={"title": "Renewals"})
    call("proposals/list")
    impact = call("changes/review", id=proposal)["replayed"]["impact"]
    call("proposals/save", id=proposal, seen=stakes(impact))
    return [it["effect"] for it in impact["differences"]]


def accept_new_endings():
    """Accepts what the latest change left unsettled, and returns how many cases that was."""
    left = call("acceptances/left_unsettled", change_id=call("changes/history")[0]["id"])
    seen = {
        it["id"]: {"script": it["details"]["script"], "ending": it["trail"]["ending"], "totals": it["trail"]["totals"]}
        for it in left
    }
    call("acceptances/accept", seen=seen)
    return len(seen)


def check():
    call("account/sign_in", **ADMIN)
    call("example/load")
    for name in ACTIONS:
        call("glossary/add", kind="action", name=name, description={})

    assert change_renewals("Active") == ["recounted"]
    promises = [{"action": name, "frequency": {"exactly": EVENTS}} for name in ACTIONS]
    script = {"start": "Active", "events": ["Period ends"] * EVENTS, "expected": "Active", "promises": promises}
    for number in range(CASES):
        case = call("cases/add", details={"title": f"Renews {number}", "script": script})

    # One of the example's own cases depends on this rule too.
    for _ in range(CHANGES // 2):
        assert change_renewals("Paused") == ["broken"] * (CASES + 1)
        assert call("cases/count_unsettled") == CASES + 3
        assert change_renewals("Active") == ["repaired"] * (CASES + 1)

    assert change_renewals("Active", ACTIONS[1:]) == ["recounted"] + ["broken"] * CASES
    shown = call("cases/one", id=case)["saved"]
    standing = {"script": script, "ending": shown["trail"]["ending"], "totals": shown["trail"]["totals"]}
    call("cases/accept_ending", id=case, seen=standing)
    promises[0]["frequency"] = {"exactly": 0}
    assert call("cases/count_unsettled") == CASES + 1
    assert accept_new_endings() == CASES - 1
    assert call("cases/count_unsettled") == 2
    assert all(it["details"]["script"] == script for it in call("cases/list")[6:])

    assert len(call("cases/list")) == CASES + 6
    assert len(call("changes/history")) == CHANGES + 3
    assert len(call("discussions/thread", subject_id=case)) == CHANGES + 2

    trigger = {"state": "Active", "event": "Period ends"}
    outcome = {"next": "Paused", "note": "n" * 1000, "actions": ACTIONS}
    for it in call("cases/list")[6:]:
        call("cases/delete", id=it["id"], seen=it["details"])
        proposal = call("proposals/open", trigger=trigger, outcome=outcome, summary={"title": "Again"})
        call("proposals/withdraw", id=proposal)

    assert len(call("cases/deleted")) == CASES
    assert len(call("changes/withdrawn", trigger=trigger)) == CASES
    assert call("cases/one", id=case)["deleted"]["details"]["script"] == script
    assert len(call("discussions/thread", subject_id=case)) == CHANGES + 2
    assert change_renewals("Paused") == ["broken"]


settings = {"ADMIN_EMAIL": ADMIN["email"], "ADMIN_PASSWORD": ADMIN["password"]}
server = subprocess.Popen([os.environ["PROGRAM"]], env=os.environ | settings, stderr=subprocess.DEVNULL)
try:
    wait_for_server()
    check()
finally:
    server.terminate()
    server.wait()

for export, seconds in slowest.items():
    print(f"{export}: {seconds * 1000:.0f} ms")
