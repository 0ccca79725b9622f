#!/usr/bin/env python3
"""Tries the built server on reopening a text that has thousands of copies."""
from concurrent.futures import ThreadPoolExecutor

from service import Server, call, fill_store, read_actions, report, review, wait_until

TEXT = "Follow my channel"
COPIES = 3_000


def reliability(reporter):
    return call("forum", "GET", f"/reporters/{reporter}")["reliability"]


def queue():
    cases = call("ann", "GET", "/cases")["cases"]
    return [(case["id"], case["is_reopened"], case["priority"]) for case in cases]


def wait_for_reliability(reporters, expected):
    for name in reporters:
        wait_until(lambda: reliability(name) == expected, f"the verdict never reached {name}")


def try_report_behind_a_keep(server):
    """A keep that's still spreading passes over a later report, though the server is killed."""
    readers = [f"reader-{i}" for i in range(COPIES)]
    with ThreadPoolExecutor(16) as pool:
        list(pool.map(lambda reader: report(f"copy-of-{reader}", TEXT, reader), readers))
    review("ann", "keep")
    report("copy-of-reader-0", TEXT, "zoe", "violence")
    server.kill_and_restart()

    wait_for_reliability(readers, 33)
    assert reliability("zoe") == 50 and queue() == [(2, True, 3000)]
    assert call("ann", "GET", "/cases/2")["lead"]["waiting"] == {"violence": 1}


def try_nagging():
    """One person's thousands of reports count as one, and are judged once the memory is full."""
    report("first", TEXT)
    review("ann", "keep")
    posts, nagger = [f"copy-{i}".ljust(200, "p") for i in range(COPIES)], "n" * 200
    with ThreadPoolExecutor(16) as pool:
        list(pool.map(lambda post: report(post, TEXT, nagger), posts))
    for reporter in ["rex", "tom", "uma"]:
        report("first", TEXT, reporter)
    assert queue() == []
    report("first", TEXT, "vic")
    assert queue() == [(2, True, (COPIES + 4) * 2 * 50)]

    fill_store()
    assert review("bo", "remove")["lead"]["waiting"] == {"spam": COPIES + 4}
    assert sorted(read_actions(0, COPIES + 1)) == sorted(("hide", p) for p in posts + ["first"])
    wait_for_reliability([nagger], 98)
    wait_for_reliability(["rita", "rex", "vic"], 66)


def try_hidden_posts_moving_in(server):
    """Thousands of hidden posts wait for the text that they reopen, though the server is killed."""
    report("first", TEXT)
    review("ann", "keep")
    posts = [f"hidden-{i}".ljust(200, "p") for i in range(COPIES)]
    with ThreadPoolExecutor(16) as pool:
        list(pool.map(lambda post: report(post, "I know where you live", "sam"), posts))
        review("ann", "remove")
        assert sorted(read_actions(0, COPIES)) == sorted(("hide", post) for post in posts)
        for reason in ["hate", "child_safety"]:
            list(pool.map(lambda post: report(post, TEXT, "tom", reason), posts))
    server.kill_and_restart()

    assert call("forum", "GET", f"/actions?after={COPIES}")["actions"] == []
    fill_store()
    assert review("bo", "keep")["lead"]["waiting"] == {"child_safety": COPIES}
    assert read_actions(COPIES, COPIES) == sorted(("restore", post) for post in posts)


with Server(STET_MEMORY="256M") as server:
    try_report_behind_a_keep(server)
with Server(STET_MEMORY="256M"):
    try_nagging()
with Server(STET_MEMORY="256M") as server:
    try_hidden_posts_moving_in(server)
