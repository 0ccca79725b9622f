"""Starting the built server and calling it, for the scripts in this folder."""
import http.client
import itertools
import json
import os
import random
import subprocess
import time

LONGEST_TEXT = 40_000
MOST_VIEWS = 10_000_000_000


def token(name):
    return f"{name}-0123456789abcdef"


def start(**settings):
    env = dict(
        os.environ,
        FORUM_TOKENS=f"forum:{token('forum')}",
        MODERATOR_TOKENS=",".join(f"{name}:{token(name)}" for name in ["ann", "bo", "cy"]),
        **settings,
    )
    server = subprocess.Popen(
        [os.environ["PROGRAM"]], env=env, stdout=subprocess.PIPE, stderr=open("server.log", "a")
    )
    assert server.stdout.readline(), "the server didn't start"
    return server


class Refused(Exception):
    pass


def call(name, method, path, body=None):
    connection = http.client.HTTPConnection("127.0.0.1", int(os.environ["PORT"]), timeout=60)
    headers = {"authorization": f"Bearer {token(name)}", "content-type": "application/json"}
    connection.request(method, path, None if body is None else json.dumps(body), headers)
    response = connection.getresponse()
    text = response.read()
    connection.close()
    if response.status >= 300:
        raise Refused(response.status, method, path, text)
    return json.loads(text) if text else None


def report(post, text="Buy cheap pills", reporter="rita", reason="spam", views=0):
    body = {"post": post, "text": text, "reporter": reporter, "reason": reason, "views": views}
    return call("forum", "POST", "/reports", body)


flood = itertools.count()


def fill_store():
    """Sends reports until not even a short one fits. Padding is stored, but is quick to compare."""
    for size in [LONGEST_TEXT, 2_000, 40]:
        try:
            for i in itertools.islice(flood, 10_000):
                text = random.Random(i).randbytes(20).hex().ljust(size)
                report(f"flood-{i}", text, reason="other")
            raise AssertionError("the store never filled")
        except Refused as refusal:
            assert refusal.args[0] == 507, refusal


def review(moderator, verdict, mark="confirmed"):
    case = call(moderator, "POST", "/claims")
    ruling = {"verdict": verdict}
    if mark:
        ruling[mark] = [variant["id"] for variant in case["variants"]]
    call(moderator, "POST", f"/cases/{case['id']}/decision", ruling)
    return case


def read_actions(after, count):
    """Waits for this many more actions, and returns them as (action, post) pairs."""
    found, deadline = [], time.monotonic() + 60
    while len(found) < count:
        assert time.monotonic() < deadline, f"only {len(found)} of {count} actions came"
        page = call("forum", "GET", f"/actions?after={after}&limit=1000")
        found += [(item["action"], item["post"]) for item in page["actions"]]
        after = page["next"]
        if not page["has_more"]:
            time.sleep(0.05)
    return found
