"""Starting the built server and calling it, for the scripts in this folder."""
import http.client
import itertools
import json
import os
import random
import subprocess
import time

LONGEST_TEXT = 40_000
MOST_VIEWS = 10_000_000_000


def token(name):
    return f"{name}-0123456789abcdef"


class Server:
    """Runs the built server for the length of a `with` block, on an empty data folder."""

    folders = (f"data-{number}" for number in itertools.count())

    def __init__(self, **settings):
        self.env = dict(
            os.environ,
            DATA=next(Server.folders),
            FORUM_TOKENS=f"forum:{token('forum')}",
            MODERATOR_TOKENS=",".join(f"{name}:{token(name)}" for name in ["ann", "bo", "cy"]),
            **settings,
        )

    def __enter__(self):
        self.start()
        return self

    def __exit__(self, *_):
        self.kill()

    def start(self):
        with open("server.log", "a") as log:
            self.process = subprocess.Popen(
                [os.environ["PROGRAM"]], env=self.env, stdout=subprocess.PIPE, stderr=log
            )
        assert self.process.stdout.readline(), "the server didn't start"

    def kill(self):
        self.process.kill()
        self.process.wait()

    def kill_and_restart(self):
        self.kill()
        self.start()

    def stop(self):
        self.process.terminate()
        assert self.process.wait(30) == 0, "the server didn't stop cleanly"


def wait_until(is_done, complaint):
    deadline = time.monotonic() + 60
    while not is_done():
        assert time.monotonic() < deadline, complaint
        time.sleep(0.05)


class Refused(Exception):
    pass


def call(name, method, path, body=None):
    connection = http.client.HTTPConnection("127.0.0.1", int(os.environ["PORT"]), timeout=60)
    headers = {"authorization": f"Bearer {token(name)}", "content-type": "application/json"}
    connection.request(method, path, None if body is None else json.dumps(body), headers)
    response = connection.getresponse()
    text = response.read()
    connection.close()
    if response.status >= 300:
        raise Refused(response.status, method, path, text)
    return json.loads(text) if text else None


def report(post, text="Buy cheap pills", reporter="rita", reason="spam", views=0):
    body = {"post": post, "text": text, "reporter": reporter, "reason": reason, "views": views}
    return call("forum", "POST", "/reports", body)


flood = itertools.count()


def fill_store():
    """Sends reports until not even a short one fits. Padding is stored, but is quick to compare."""
    for size in [LONGEST_TEXT, 2_000, 40]:
        try:
            for i in itertools.islice(flood, 10_000):
                text = random.Random(i).randbytes(20).hex().ljust(size)
                report(f"flood-{i}", text, reason="other")
            raise AssertionError("the store never filled")
        except Refused as refusal:
            assert refusal.args[0] == 507, refusal


def review(moderator, verdict, mark="confirmed"):
    case = call(moderator, "POST", "/claims")
    ruling = {"verdict": verdict}
    if mark:
        ruling[mark] = [variant["id"] for variant in case["variants"]]
    call(moderator, "POST", f"/cases/{case['id']}/decision", ruling)
    return case


def read_actions(after, count):
    """Waits for this many more actions, and returns them as (action, post) pairs."""
    found = []

    def has_all():
        while True:
            page = call("forum", "GET", f"/actions?after={after + len(found)}&limit=1000")
            found.extend((item["action"], item["post"]) for item in page["actions"])
            assert page["next"] == after + len(found)
            if not page["has_more"]:
                return len(found) >= count

    wait_until(has_all, f"fewer than {count} actions came")
    return found
