#!/usr/bin/env python3
"""Floods the built server with large requests from people who haven't been let in, and checks that
they're refused, that nothing changes and that its memory stays small."""
import contextlib
import http.client
import json
import os
import re
import subprocess
import threading
import time
import uuid
from concurrent.futures import ThreadPoolExecutor

MOST_MB = 500
URL, PORT = os.environ["URL"], int(os.environ["PORT"])


def post(cookie, export, body, more_headers={}):
    headers = {"content-type": "application/json", "origin": URL, "idempotency-key": str(uuid.uuid4())}
    headers |= more_headers | ({"cookie": cookie} if cookie else {})
    connection = http.client.HTTPConnection("127.0.0.1", PORT, timeout=60)
    method, path = ("GET", export) if export == "/healthz" else ("POST", f"/_calls/{export}")
    connection.request(method, path, body, headers)
    return connection.getresponse()


def encode(**arguments):
    return json.dumps(arguments, separators=(",", ":")).encode()


def call(cookie, export, **arguments):
    reply = post(cookie, export, encode(**arguments))
    body = reply.read()
    assert reply.status < 300, (export, reply.status, body)
    return json.loads(body or "null")


def session_from(export, **arguments):
    cookies = post(None, export, encode(**arguments)).headers.get_all("set-cookie")
    return "; ".join(cookie.split(";")[0] for cookie in cookies)


def wait_for_log(pattern):
    for _ in range(300):
        with open("log") as log:
            if found := re.search(pattern, log.read()):
                return found
        time.sleep(0.1)
    raise SystemExit(f"The server didn't print {pattern}.")


def joined(name):
    """With SMTP=log, the server prints the code that it would send."""
    details = {"name": name, "email": f"{name}@example.com", "password": "a-password"}
    post(None, "account/join", encode(**details)).read()
    code = wait_for_log(rf'(?s)to "{name}@example.com".*?mail: +(\S+)\n')[1]
    return session_from("account/join", **details, code=code)


def flood(cookies, export, body, is_chunked=False):
    """Sends a request for each cookie, and returns their statuses. Each holds back its last byte
    until all the others have got that far, or the server has stopped reading them."""
    barrier = threading.Barrier(len(cookies), timeout=3)

    def pieces():
        yield memoryview(body)[:-1]
        with contextlib.suppress(threading.BrokenBarrierError):
            barrier.wait()
        yield body[-1:]

    def send(cookie):
        return post(cookie, export, pieces(), {} if is_chunked else {"content-length": len(body)}).status

    with ThreadPoolExecutor(len(cookies)) as pool:
        statuses = set(pool.map(send, cookies))

    with open(f"/proc/{server.pid}/status") as status:
        peak = int(re.search(r"VmHWM:\s*(\d+)", status.read())[1]) // 1000
    report = f"{len(cookies)} requests of {len(body):,} bytes to {export}: {peak} MB at most"
    assert peak < MOST_MB, report
    print(report)
    return statuses


def made_up_endings(count):
    script = {"start": "a", "events": ["a"] * 40, "expected": "a", "promises": []}
    standing = {"script": script, "ending": {"reached": "a"}, "totals": {}}
    return encode(seen={f"{number:018}": standing for number in range(count)})


def accept_a_thousand(admin, sam):
    actions = [f"Send notice {number}" for number in range(10)]
    for name in actions:
        call(admin, "glossary/add", kind="action", name=name, description={})

    promises = [{"action": name, "frequency": {"exactly": 1}} for name in actions]
    script = {"start": "Active", "events": ["Period ends"] * 40, "expected": "Paused", "promises": promises}
    for number in range(1000):
        call(sam, "cases/add", details={"title": f"Renews {number}", "script": script})

    assert call(sam, "cases/count_unsettled") == 1002
    seen = {
        it["id"]: {"script": script, "ending": it["trail"]["ending"], "totals": it["trail"]["totals"]}
        for it in call(sam, "cases/list")[6:]
    }
    call(sam, "acceptances/accept", seen=seen)
    assert call(sam, "cases/count_unsettled") == 2


def check():
    wait_for_log("ready")
    admin = session_from("account/sign_in", email="admin@example.com", password="a-password")
    call(admin, "example/load")
    sam, waiting = joined("sam"), [joined(f"mal{letter}") for letter in "abcdefghijkl"]
    sam_id = next(it["id"] for it in call(admin, "people/list") if it["name"] == "sam")
    call(admin, "people/set_role", id=sam_id, role="support")
    cases = call(sam, "cases/list")

    endings = made_up_endings(66_000)
    for cookies in [waiting[:1] * 12, waiting[:1] * 64, waiting, (waiting * 6)[:64]]:
        assert flood(cookies, "acceptances/accept", endings) == {403}

    assert flood(waiting, "acceptances/accept", endings, is_chunked=True) == {403}

    # Many smaller requests add up too, and some routes are open to anyone.
    for size in [32_000, 1_900_000]:
        endings = made_up_endings(size // 290)
        assert flood(waiting * 32, "acceptances/accept", endings) == {403}
        comment = encode(subject_id="a" * size, text="a")
        assert flood(waiting * 32, "discussions/comment", comment) == {403}
        guess = encode(email="a" * size, password="a")
        assert flood([None] * 384, "account/sign_in", guess) <= {400, 413, 429}

    assert flood([None] * 384, "/healthz", guess) <= {200, 503}

    assert call(sam, "cases/list") == cases
    accept_a_thousand(admin, sam)

    # A colleague's request is still read, up to the sizes that README.md gives.
    nothing = encode(id="0", seen={"changes": [], "cases": []})
    assert post(admin, "proposals/save", nothing.ljust(2_000_000)).status == 404
    assert post(sam, "acceptances/accept", encode(seen={}).ljust(20_000_000)).status < 300


if not os.path.exists("/proc/self/status"):
    with open(os.environ["SKIP_FILE"], "w") as reason:
        reason.write("It reads the server's memory from Linux's /proc.")
    raise SystemExit

settings = {"ADMIN_EMAIL": "admin@example.com", "ADMIN_PASSWORD": "a-password", "SMTP": "log"}
with open("log", "w") as log:
    server = subprocess.Popen([os.environ["PROGRAM"]], env=os.environ | settings, stdout=log, stderr=log)
try:
    check()
finally:
    server.terminate()
    server.wait()
