#!/usr/bin/env python3
"""Tries the built server once reports have filled its memory, which a scene can't do."""
import itertools
import random
from concurrent.futures import ThreadPoolExecutor

from service import MOST_VIEWS, Server, call, fill_store, read_actions, report, review, wait_until


def try_full_store():
    """Once reports have filled the memory, a spam wave doesn't block the threat behind it."""
    posts = [f"wave-{i}" for i in range(1_000)]
    with ThreadPoolExecutor(16) as pool:
        list(pool.map(lambda post: report(post, reporter=post, views=1_000), posts))
    report("threat", "I know where you live", reason="child_safety", views=MOST_VIEWS)
    fill_store()
    review("ann", "remove")
    assert sorted(read_actions(0, len(posts))) == sorted(("hide", post) for post in posts)
    review("ann", "remove")
    assert read_actions(len(posts), 1) == [("hide", "threat")]


def try_every_shape_when_full():
    """With the memory full, each shape of case can be decided, and its verdict does all its work.

    No variants are marked, since marks may not fit. Ids are as long as they can be, and each
    reporter has another report, which has to be weighed again.
    """
    shapes = list(itertools.product([1, 100, 500], [1, 100, 500], [0, 99]))
    other_case = report("waiting", "Hi", "walt", "other")["post"]["case"]
    call("bo", "POST", "/claims")  # so that Ann isn't given it
    all_posts, weight_left = [], 50
    for shape, (post_count, reporter_count, variant_count) in enumerate(shapes):
        text = random.Random(f"case {shape}").randbytes(40).hex()
        posts = [f"{shape}-{i}".ljust(200, "p") for i in range(post_count)]
        reporters = [f"{shape}-{i}".ljust(200, "r") for i in range(reporter_count)]

        def report_copy(i):
            post, reporter = posts[i % post_count], reporters[i % reporter_count]
            report(post, text, reporter, "child_safety", MOST_VIEWS)

        with ThreadPoolExecutor(16) as pool:
            list(pool.map(report_copy, range(max(post_count, reporter_count))))
            list(pool.map(lambda reporter: report("waiting", "Hi", reporter, "other"), reporters))
        for i in range(variant_count):
            report(f"variant-{shape}-{i}", f"{text} {i}", "vic", "other")
        all_posts += posts
        upheld = max(post_count, reporter_count) // reporter_count
        weight_left += reporter_count * (1 + 98 * (upheld + 1) // (upheld + 2))

    for _ in shapes:
        fill_store()
        review("ann", "remove", mark=None)
    assert sorted(read_actions(0, len(all_posts))) == sorted(("hide", post) for post in all_posts)

    wait_until(
        lambda: call("ann", "GET", f"/cases/{other_case}")["priority"] == weight_left,
        "the reporters' other case wasn't ranked again",
    )


with Server(STET_MEMORY="256M"):
    try_every_shape_when_full()
with Server(STET_MEMORY="64M"):
    try_full_store()
