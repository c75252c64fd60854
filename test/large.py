#!/usr/bin/env python3
"""Runs the built server on a large reference: 1,000 cases of the greatest length, which take ten
actions at each step and make ten promises, and ten changes that each affect all of them. It
accepts their new endings in one go, and then deletes those cases, and withdraws as many proposals. It
prints how long the slowest call of each kind took."""
import time

from client import ADD_ADMIN, ADMIN, Client, running_server, stakes, standing

CASES, EVENTS, CHANGES = 1000, 40, 10
ACTIONS = [f"Send notice {number}" for number in range(10)]
admin, slowest = Client(), {}


def timed(export, **arguments):
    """Makes a call as the admin, and notes how long it took."""
    began = time.monotonic()
    result = admin.call(export, **arguments)
    slowest[export] = max(slowest.get(export, 0), time.monotonic() - began)
    return result


def change_renewals(next_state, actions=ACTIONS):
    """Saves a change, and returns its effect on each case that it affects."""
    trigger = {"state": "Active", "event": "Period ends"}
    outcome = {"next": next_state, "note": "n" * 1000, "actions": actions}
    proposal = timed("proposals/open", trigger=trigger, outcome=outcome, summary={"title": "Renewals"})
    timed("proposals/list")
    impact = timed("changes/review", id=proposal)["replayed"]["impact"]
    timed("proposals/save", id=proposal, seen=stakes(impact))
    return [it["effect"] for it in impact["differences"]]


def accept_new_endings():
    """Accepts what the latest change left unsettled, and returns how many cases that was."""
    left = timed("acceptances/left_unsettled", change_id=timed("changes/history")[0]["id"])
    seen = {it["id"]: standing(it["details"]["script"], it["trail"]) for it in left}
    timed("acceptances/accept", seen=seen)
    return len(seen)


def check():
    timed("account/sign_in", **ADMIN)
    timed("example/load")
    for name in ACTIONS:
        timed("glossary/add", kind="action", name=name, description={})

    assert change_renewals("Active") == ["recounted"]
    promises = [{"action": name, "frequency": {"exactly": EVENTS}} for name in ACTIONS]
    script = {"start": "Active", "events": ["Period ends"] * EVENTS, "expected": "Active", "promises": promises}
    for number in range(CASES):
        case = timed("cases/add", details={"title": f"Renews {number}", "script": script})

    # One of the example's own cases depends on this rule too.
    for _ in range(CHANGES // 2):
        assert change_renewals("Paused") == ["broken"] * (CASES + 1)
        assert timed("cases/count_unsettled") == CASES + 3
        assert change_renewals("Active") == ["repaired"] * (CASES + 1)

    assert change_renewals("Active", ACTIONS[1:]) == ["recounted"] + ["broken"] * CASES
    shown = timed("cases/one", id=case)["saved"]
    timed("cases/accept_ending", id=case, seen=standing(script, shown["trail"]))
    promises[0]["frequency"] = {"exactly": 0}
    assert timed("cases/count_unsettled") == CASES + 1
    assert accept_new_endings() == CASES - 1
    assert timed("cases/count_unsettled") == 2
    assert all(it["details"]["script"] == script for it in timed("cases/list")[6:])

    assert len(timed("cases/list")) == CASES + 6
    assert len(timed("changes/history")) == CHANGES + 3
    assert len(timed("discussions/thread", subject_id=case)) == CHANGES + 2

    trigger = {"state": "Active", "event": "Period ends"}
    outcome = {"next": "Paused", "note": "n" * 1000, "actions": ACTIONS}
    for it in timed("cases/list")[6:]:
        timed("cases/delete", id=it["id"], seen=it["details"])
        proposal = timed("proposals/open", trigger=trigger, outcome=outcome, summary={"title": "Again"})
        timed("proposals/withdraw", id=proposal)

    assert len(timed("cases/deleted")) == CASES
    assert len(timed("changes/withdrawn", trigger=trigger)) == CASES
    assert timed("cases/one", id=case)["deleted"]["details"]["script"] == script
    assert len(timed("discussions/thread", subject_id=case)) == CHANGES + 2
    assert change_renewals("Paused") == ["broken"]


with running_server(**ADD_ADMIN):
    check()

for export, seconds in slowest.items():
    print(f"{export}: {seconds * 1000:.0f} ms")
