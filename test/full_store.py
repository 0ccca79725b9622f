#!/usr/bin/env python3
"""Tries the built server once reports have filled its memory, which a scene can't do."""
import itertools
import random
from concurrent.futures import ThreadPoolExecutor

from service import LONGEST_TEXT, MOST_VIEWS, Refused, read_actions, report, review, start

flood = itertools.count()


def fill_store():
    """Sends reports until not even a short one fits."""
    for size in [LONGEST_TEXT, 2_000, 40]:
        try:
            for i in itertools.islice(flood, 10_000):
                report(f"flood-{i}", random.Random(i).randbytes(size // 2).hex(), reason="other")
            raise AssertionError("the store never filled")
        except Refused as refusal:
            assert refusal.args[0] == 507, refusal


def try_full_store():
    """Once reports have filled the memory, a spam wave doesn't block the threat behind it."""
    posts = [f"wave-{i}" for i in range(1_000)]
    with ThreadPoolExecutor(16) as pool:
        list(pool.map(lambda post: report(post, reporter=post, views=1_000), posts))
    report("threat", "I know where you live", reason="child_safety", views=MOST_VIEWS)
    fill_store()
    review("ann", "remove")
    assert sorted(read_actions(0, len(posts))) == sorted(("hide", post) for post in posts)
    review("ann", "remove")
    assert read_actions(len(posts), 1) == [("hide", "threat")]


server = start(STET_MEMORY="64M")
try:
    try_full_store()
finally:
    server.kill()
