#!/usr/bin/env python3
"""Opens data that was saved before there were actions, by commit 388f780. It has that build's
example, two more changes, an open proposal, a deleted case and a withdrawn proposal.
before_actions/answers.jsonl has what that build said of them, which this one has to say too."""
import json
import os
import pathlib
import subprocess
import time
import urllib.request
import uuid

OLD = pathlib.Path(__file__).resolve().parent / "before_actions"
URL = os.environ["URL"]
NEW_FIELDS = {"actions": [], "promises": [], "totals": {}, "recounted": 0}
browser = urllib.request.build_opener(
    urllib.request.ProxyHandler({}), urllib.request.HTTPCookieProcessor()
)


def call(export, **arguments):
    headers = {"content-type": "application/json", "origin": URL, "idempotency-key": str(uuid.uuid4())}
    request = urllib.request.Request(f"{URL}/_calls/{export}", json.dumps(arguments).encode(), headers)
    return json.loads(browser.open(request, timeout=60).read() or "null")


def wait_for_server():
    for _ in range(300):
        try:
            return browser.open(f"{URL}/healthz")
        except OSError:
            time.sleep(0.1)
    raise SystemExit("The server didn't start.")


def in_old_shape(answer):
    """Leaves out the new fields, but only where they're empty."""
    if isinstance(answer, list):
        return [in_old_shape(item) for item in answer]
    if isinstance(answer, dict):
        return {name: in_old_shape(it) for name, it in answer.items() if (name, it) not in NEW_FIELDS.items()}
    return answer


def check():
    call("account/sign_in", email="admin@example.com", password="a-password")
    for line in (OLD / "answers.jsonl").read_text().splitlines():
        old = json.loads(line)
        assert in_old_shape(call(old["export"], **old["arguments"])) == old["answer"], old["export"]

    [proposal] = call("proposals/list")
    impact = call("changes/review", id=proposal["id"])["replayed"]["impact"]
    cases = [
        {
            "id": it["case"]["id"],
            "expected": it["case"]["script"]["expected"],
            "before": it["before"]["ending"],
            "after": it["after"]["ending"],
        }
        for it in impact["differences"]
    ]
    call("proposals/save", id=proposal["id"], seen={"changes": impact["changes"], "cases": cases})
    assert call("changes/history")[0]["title"] == "Be patient"
    assert call("cases/count_unsettled") == 3


os.mkdir("data", 0o700)
subprocess.run(["tar", "-xzf", OLD / "data.tar.gz", "-C", "data"], check=True)
server = subprocess.Popen([os.environ["PROGRAM"]], env=os.environ | {"DATA": "data"}, stderr=subprocess.DEVNULL)
try:
    wait_for_server()
    check()
finally:
    server.terminate()
    server.wait()
