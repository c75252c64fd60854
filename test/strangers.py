#!/usr/bin/env python3
"""Floods the built server with large requests from people who haven't been let in, and checks that
they're refused, that nothing changes and that its memory stays small."""
import contextlib
import os
import pathlib
import re
import threading
from concurrent.futures import ThreadPoolExecutor

from client import ADD_ADMIN, ADMIN, Client, encode, running_server, standing, wait_for

MOST_MB = 500
ACCEPT = "POST /_calls/acceptances/accept"


def joined(name):
    """With SMTP=log, the server prints the code that it would send."""
    person, details = Client(), {"name": name, "email": f"{name}@example.com", "password": "a-password"}
    person.call("account/join", **details)
    mail = rf'(?s)to "{name}@example.com".*?mail: +(\S+)\n'
    code = wait_for(f"the mail to {name}", lambda: re.search(mail, pathlib.Path("log").read_text()))[1]
    person.call("account/join", **details, code=code)
    return person


def flood(people, route, body, is_chunked=False):
    """Sends a request from each person, and returns their statuses. Each holds back its last byte
    until all the others have got that far, or the server has stopped reading them."""
    barrier = threading.Barrier(len(people), timeout=3)

    def pieces():
        yield memoryview(body)[:-1]
        with contextlib.suppress(threading.BrokenBarrierError):
            barrier.wait()
        yield body[-1:]

    def send(person):
        return person.send(route, pieces(), {} if is_chunked else {"content-length": len(body)}).status

    with ThreadPoolExecutor(len(people)) as pool:
        statuses = set(pool.map(send, people))

    with open(f"/proc/{server.pid}/status") as status:
        peak = int(re.search(r"VmHWM:\s*(\d+)", status.read())[1]) // 1000
    report = f"{len(people)} requests of {len(body):,} bytes to {route}: {peak} MB at most"
    assert peak < MOST_MB, report
    print(report)
    return statuses


def made_up_endings(count):
    script = {"start": "a", "events": ["a"] * 40, "expected": "a", "promises": []}
    made_up = standing(script, {"ending": {"reached": "a"}, "totals": {}})
    return encode(seen={f"{number:018}": made_up for number in range(count)})


def accept_a_thousand(admin, sam):
    actions = [f"Send notice {number}" for number in range(10)]
    for name in actions:
        admin.call("glossary/add", kind="action", name=name, description={})

    promises = [{"action": name, "frequency": {"exactly": 1}} for name in actions]
    script = {"start": "Active", "events": ["Period ends"] * 40, "expected": "Paused", "promises": promises}
    for number in range(1000):
        sam.call("cases/add", details={"title": f"Renews {number}", "script": script})

    assert sam.call("cases/count_unsettled") == 1002
    seen = {it["id"]: standing(script, it["trail"]) for it in sam.call("cases/list")[6:]}
    sam.call("acceptances/accept", seen=seen)
    assert sam.call("cases/count_unsettled") == 2


def check():
    admin, signed_out = Client(), Client()
    admin.call("account/sign_in", **ADMIN)
    admin.call("example/load")
    sam, waiting = joined("sam"), [joined(f"mal{letter}") for letter in "abcdefghijkl"]
    sam_id = next(it["id"] for it in admin.call("people/list") if it["name"] == "sam")
    admin.call("people/set_role", id=sam_id, role="support")
    cases = sam.call("cases/list")

    endings = made_up_endings(66_000)
    for people in [waiting[:1] * 12, waiting[:1] * 64, waiting, (waiting * 6)[:64]]:
        assert flood(people, ACCEPT, endings) == {403}

    assert flood(waiting, ACCEPT, endings, is_chunked=True) == {403}

    # Many smaller requests add up too, and some routes are open to anyone.
    for size in [32_000, 1_900_000]:
        endings = made_up_endings(size // 290)
        assert flood(waiting * 32, ACCEPT, endings) == {403}
        comment = encode(subject_id="a" * size, text="a")
        assert flood(waiting * 32, "POST /_calls/discussions/comment", comment) == {403}
        guess = encode(email="a" * size, password="a")
        assert flood([signed_out] * 384, "POST /_calls/account/sign_in", guess) <= {400, 413, 429}

    assert flood([signed_out] * 384, "GET /healthz", guess) <= {200, 503}

    assert sam.call("cases/list") == cases
    accept_a_thousand(admin, sam)

    # A colleague's request is still read, up to the sizes that README.md gives.
    nothing = encode(id="0", seen={"changes": [], "cases": []})
    assert admin.send("POST /_calls/proposals/save", nothing.ljust(2_000_000)).status == 404
    assert sam.send(ACCEPT, encode(seen={}).ljust(20_000_000)).status < 300


if not os.path.exists("/proc/self/status"):
    with open(os.environ["SKIP_FILE"], "w") as reason:
        reason.write("It reads the server's memory from Linux's /proc.")
    raise SystemExit

with running_server(**ADD_ADMIN, SMTP="log") as server:
    check()
