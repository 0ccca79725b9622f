#!/usr/bin/env python3
"""Tries the built server on variants with megabytes of text, once its memory is full."""
import random
from concurrent.futures import ThreadPoolExecutor

from service import Refused, Server, call, fill_store, read_actions, report


def remove(moderator, case):
    """Confirms as many of the variants as the store has room for, and returns how many that was."""
    marks = [variant["id"] for variant in case["variants"]]
    while True:
        try:
            ruling = {"verdict": "remove", "confirmed": marks}
            call(moderator, "POST", f"/cases/{case['id']}/decision", ruling)
            return len(marks)
        except Refused as refusal:
            assert refusal.args[0] == 507 and marks, refusal
            marks = marks[: len(marks) // 2]


def try_huge_case():
    """100 of the longest variants don't block the threat behind them, and all get hidden."""
    text = random.Random("huge").randbytes(39_990 // 2).hex()
    posts = [f"huge-{i}" for i in range(100)]
    for i, post in enumerate(posts):
        report(post, f"{text} {i}", reporter=post, views=1_000)
    report("threat", "I know where you live", reason="violence")
    fill_store()

    left = len(posts) + 1
    while left > 0:
        left -= 1 + remove("ann", call("ann", "POST", "/claims"))
    assert sorted(read_actions(0, 101)) == sorted(("hide", post) for post in posts + ["threat"])


def try_longest_replies():
    """Two moderators at once can claim, read and decide variants of any size.

    The texts are control characters, each of which takes six bytes in a reply.
    """
    posts = []
    for size, count in [(2_000, 100), (2_001, 100), (9_000, 100), (40_000, 100)]:
        text = "".join(random.Random(size).choices([chr(c) for c in range(14, 28)], k=size - 2))
        for i in range(count):
            posts.append(f"{size}-{i}")
            report(posts[-1], f"{text}{i:02}", reporter=posts[-1], reason="child_safety")
    fill_store()

    def work(moderator):
        while "child_safety" in (case := call(moderator, "POST", "/claims"))["lead"]["reports"]:
            assert call(moderator, "GET", f"/cases/{case['id']}")["variants"] == case["variants"]
            remove(moderator, case)

    with ThreadPoolExecutor(2) as pool:
        list(pool.map(work, ["ann", "bo"]))
    assert sorted(read_actions(0, len(posts))) == sorted(("hide", post) for post in posts)


with Server(STET_MEMORY="256M"):
    try_huge_case()
with Server(STET_MEMORY="256M"):
    try_longest_replies()
