"""What the Python scripts here share: starting the built server, and calling it as the page does.
This has no #! line, so `stet test --scripts` doesn't run it."""
import contextlib
import http.client
import json
import os
import subprocess
import time
import uuid

URL, PORT = os.environ["URL"], int(os.environ["PORT"])
ADMIN = {"email": "admin@example.com", "password": "a-password"}
ADD_ADMIN = {"ADMIN_EMAIL": ADMIN["email"], "ADMIN_PASSWORD": ADMIN["password"]}


def encode(**arguments):
    return json.dumps(arguments, separators=(",", ":")).encode()


class Client:
    """One person, who is signed out until a call signs them in."""

    cookie = None

    def send(self, route, body=None, more_headers={}):
        """Sends a request to a route such as "GET /healthz", and returns the reply unread."""
        method, path = route.split()
        headers = {"content-type": "application/json", "origin": URL, "idempotency-key": str(uuid.uuid4())}
        headers |= more_headers | ({"cookie": self.cookie} if self.cookie else {})
        connection = http.client.HTTPConnection("127.0.0.1", PORT, timeout=60)
        connection.request(method, path, body, headers)
        return connection.getresponse()

    def call(self, export, **arguments):
        """Returns the result of a query or a mutation, such as "cases/list", which has to succeed."""
        reply = self.send(f"POST /_calls/{export}", encode(**arguments))
        body = reply.read()
        assert reply.status < 300, (export, reply.status, body)
        if cookies := reply.headers.get_all("set-cookie"):
            self.cookie = "; ".join(cookie.split(";")[0] for cookie in cookies)
        return json.loads(body or "null")


def wait_for(what, find):
    """Returns what `find` does, once that's true."""
    for _ in range(300):
        if found := find():
            return found
        time.sleep(0.1)
    raise SystemExit(f"Gave up waiting for {what}.")


def is_serving():
    with contextlib.suppress(OSError):
        return Client().send("GET /healthz").status == 200


@contextlib.contextmanager
def running_server(**settings):
    """Gives the server's process, once it's ready. What it prints goes to the file `log`."""
    with open("log", "w") as log:
        server = subprocess.Popen([os.environ["PROGRAM"]], env=os.environ | settings, stdout=log, stderr=log)
    try:
        wait_for("the server to start", is_serving)
        yield server
    finally:
        server.terminate()
        server.wait()


def stakes(impact):
    """What a save sends back of the replay that was shown."""
    cases = [
        {
            "id": it["case"]["id"],
            "expected": it["case"]["script"]["expected"],
            "before": it["before"]["ending"],
            "after": it["after"]["ending"],
            "promises": it["case"]["script"]["promises"],
            "totals_before": it["before"]["totals"],
            "totals_after": it["after"]["totals"],
        }
        for it in impact["differences"]
    ]
    return {"changes": impact["changes"], "cases": cases}


def standing(script, trail):
    """What accepting an ending sends back of the case that was shown."""
    return {"script": script, "ending": trail["ending"], "totals": trail["totals"]}
