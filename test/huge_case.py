#!/usr/bin/env python3
"""Tries the built server on variants with megabytes of text, once its memory is full."""
import random

from service import Refused, call, fill_store, read_actions, report, start


def remove(moderator, case):
    """Confirms as many of the variants as the store has room for, and returns how many that was."""
    marks = [variant["id"] for variant in case["variants"]]
    while True:
        try:
            ruling = {"verdict": "remove", "confirmed": marks}
            call(moderator, "POST", f"/cases/{case['id']}/decision", ruling)
            return len(marks)
        except Refused as refusal:
            assert refusal.args[0] == 507 and marks, refusal
            marks = marks[: len(marks) // 2]


def try_huge_case():
    """100 of the longest variants don't block the threat behind them, and all get hidden."""
    text = random.Random("huge").randbytes(39_990 // 2).hex()
    posts = [f"huge-{i}" for i in range(100)]
    for i, post in enumerate(posts):
        report(post, f"{text} {i}", reporter=post, views=1_000)
    report("threat", "I know where you live", reason="violence")
    fill_store()

    left = len(posts) + 1
    while left > 0:
        left -= 1 + remove("ann", call("ann", "POST", "/claims"))
    assert sorted(read_actions(0, 101)) == sorted(("hide", post) for post in posts + ["threat"])


server = start(STET_MEMORY="256M")
try:
    try_huge_case()
finally:
    server.kill()
    server.wait()
