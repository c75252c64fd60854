#!/usr/bin/env python3
"""Opens data that was saved before there were actions, by commit 388f780. It has that build's
example, two more changes, an open proposal, a deleted case and a withdrawn proposal.
before_actions/answers.jsonl has what that build said of them, which this one has to say too."""
import json
import os
import pathlib
import subprocess

from client import ADMIN, Client, running_server, stakes

OLD = pathlib.Path(__file__).resolve().parent / "before_actions"
NEW_FIELDS = {"actions": [], "promises": [], "totals": {}, "totals_before": {}, "totals_after": {}, "recounted": 0}


def in_old_shape(answer):
    """Leaves out the new fields, but only where they're empty."""
    if isinstance(answer, list):
        return [in_old_shape(item) for item in answer]
    if isinstance(answer, dict):
        return {name: in_old_shape(it) for name, it in answer.items() if (name, it) not in NEW_FIELDS.items()}
    return answer


def check():
    admin = Client()
    admin.call("account/sign_in", **ADMIN)
    for line in (OLD / "answers.jsonl").read_text().splitlines():
        old = json.loads(line)
        assert in_old_shape(admin.call(old["export"], **old["arguments"])) == old["answer"], old["export"]

    # The old shape is the point here too: a save still has to work with none of the new fields.
    [proposal] = admin.call("proposals/list")
    impact = admin.call("changes/review", id=proposal["id"])["replayed"]["impact"]
    admin.call("proposals/save", id=proposal["id"], seen=in_old_shape(stakes(impact)))
    assert admin.call("changes/history")[0]["title"] == "Be patient"
    assert admin.call("cases/count_unsettled") == 3


os.mkdir("data", 0o700)
subprocess.run(["tar", "-xzf", OLD / "data.tar.gz", "-C", "data"], check=True)

# No admin is added, so the one who signs in is from the old data.
with running_server(DATA="data"):
    check()
