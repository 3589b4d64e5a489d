"""Helpers for scripts that run the built server. It has no #! line, so it isn't run itself."""
import json
import os
import subprocess
import time
import urllib.error
import urllib.request
from contextlib import contextmanager
from datetime import datetime, timedelta, timezone

ADMIN = "the-admin-token-for-this-script"
PORT = int(os.environ["PORT"])
ORIGIN = datetime(2024, 1, 1, 10, tzinfo=timezone.utc)
BATCH = 10_000
LONGEST_TAG = 100


def call(token, method, path, body=None, copy=0):
    """Takes a body that's bytes already, or a value to send as JSON."""
    request = urllib.request.Request(
        f"http://127.0.0.1:{PORT + copy}{path}",
        method=method,
        data=body if body is None or isinstance(body, bytes) else json.dumps(body).encode(),
        headers={"authorization": f"Bearer {token}", "content-type": "application/json"},
    )
    with urllib.request.urlopen(request, timeout=90) as reply:
        return json.loads(reply.read() or "null")


def sql(statement):
    command = ["psql", "-XqAtc", statement, os.environ["DATABASE_URL"]]
    return subprocess.run(command, check=True, stdout=subprocess.PIPE, text=True).stdout.strip()


def wait_until(is_done):
    deadline = time.monotonic() + 60
    while not is_done():
        assert time.monotonic() < deadline, "gave up waiting"
        time.sleep(0.2)


def timed(work):
    """Returns the seconds that it took, and its result."""
    began = time.monotonic()
    result = work()
    return time.monotonic() - began, result


def print_time(what, work):
    """Prints how long it took, and returns its result."""
    seconds, result = timed(work)
    print(f"{what}: {seconds:.2f} s", flush=True)
    return result


def at(second):
    """Spells a time as the server does, so that it can be compared with a reply's."""
    return (ORIGIN + timedelta(seconds=second)).isoformat(timespec="milliseconds").replace("+00:00", "Z")


def long_tag(name):
    return name.ljust(LONGEST_TAG, "x")


def event(tag, kind, second, **more):
    return {"tag": tag, "kind": kind, "at": at(second), **more}


def trip_and_clear(tag, seconds):
    """The alarm goes active at each of these seconds, and clears a second later."""
    return [one for s in seconds for one in (event(tag, "active", s), event(tag, "clear", s + 1))]


class Plant:
    def __init__(self, name, **rule):
        self.id = call(ADMIN, "POST", "/admin/plants", {"name": name, "rule": rule})["id"]
        self.path = f"/plants/{self.id}"
        self.field, self.supervisor = self.enrol("field"), self.enrol("supervisor")

    def enrol(self, role, areas=()):
        member = {"plant_id": self.id, "name": role, "role": role, "areas": areas}
        return call(ADMIN, "POST", "/admin/members", member)["token"]

    def define(self, tag, area=1, priority="medium", copy=0, **more):
        body = {"area": area, "priority": priority, **more}
        call(self.supervisor, "PUT", f"{self.path}/alarms/{tag}", body, copy)

    def define_many(self, prefix, count, area=1, tag_size=0, description=""):
        """Defines T0, T1 and so on, padded to tag_size. A request for each would take most of a script's time."""
        sql(f"""
            insert into alarm (plant_id, tag, description, area, priority)
            select {self.id}, name || repeat('x', {tag_size} - length(name)), '{description}', {area}, 'medium'
            from generate_series(0, {count - 1}) n, concat('{prefix}', n) name
            """)

    def post(self, events, copy=0):
        for start in range(0, len(events), BATCH):
            batch = events[start : start + BATCH]
            reply = call(self.field, "POST", f"{self.path}/events", {"events": batch}, copy)
            assert reply["accepted"] == len(batch), reply

    def floods(self, token=None, copy=0):
        return call(token or self.supervisor, "GET", f"{self.path}/floods", copy=copy)["items"]

    def make_period(self, tag, from_second, until_second):
        """Returns the nuisance period's path."""
        body = {"from": at(from_second), "until": at(until_second), "reason": "Loose wire"}
        made = call(self.supervisor, "POST", f"{self.path}/alarms/{tag}/nuisance-periods", body)
        return f"{self.path}/nuisance-periods/{made['id']}"

    def latched(self):
        """Waits for the latches, and returns each flood's first-out and count."""
        wait_until(lambda: all(flood["is_latched"] for flood in self.floods()))
        return [(flood["first_out"]["tag"], flood["alarm_count"]) for flood in self.floods()]


def is_up(copy):
    try:
        call(ADMIN, "GET", "/admin/plants", copy=copy)
        return True
    except (urllib.error.URLError, ConnectionError):
        return False


@contextmanager
def servers(count):
    """Runs this many copies on one database. A call's `copy` picks one, counting from 0."""
    started = [
        subprocess.Popen(
            [os.environ["PROGRAM"]],
            env={**os.environ, "PORT": str(PORT + copy), "ADMIN_TOKEN": ADMIN},
            stdout=subprocess.DEVNULL,
            stderr=open(f"server-{copy}.log", "w"),
        )
        for copy in range(count)
    ]
    try:
        wait_until(lambda: all(map(is_up, range(count))))
        yield
    except BaseException:
        for copy in range(count):
            print(*open(f"server-{copy}.log").readlines()[-10:], sep="")
        raise
    finally:
        for server in started:
            server.terminate()
        for server in started:
            server.wait()
