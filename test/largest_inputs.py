#!/usr/bin/env python3
"""Tries the built server with its largest inputs, on real sockets and files."""
import asyncio
import json
import os
import random
import re
from concurrent.futures import ThreadPoolExecutor

from service import (
    LONGEST_TEXT, MOST_VIEWS, Refused, Server, call, read_actions, report, review, token,
)

WAVE = 5_000
BUSY_DAY = 101_000  # By default, the library allows one caller 100,000 keys in a day.


def try_spam_wave(server):
    """A verdict reaches every copy, though the server is killed as it spreads."""
    posts = [f"wave-{i}" for i in range(WAVE)]
    with ThreadPoolExecutor(16) as pool:
        list(pool.map(lambda post: report(post, reporter=f"reader-of-{post}"), posts))
    review("ann", "remove")
    server.kill_and_restart()
    assert sorted(read_actions(0, WAVE)) == sorted(("hide", post) for post in posts)

    call("forum", "POST", "/appeals", {"post": posts[0], "statement": "s" * 4000})
    assert call("ann", "POST", "/claims") is None
    review("bo", "keep")
    assert sorted(read_actions(WAVE, WAVE)) == sorted(("restore", post) for post in posts)


def try_fullest_case(size, case_count):
    """100 variants of this size fill so many cases, each of which can be read, and split up."""
    text = "".join(random.Random(size).choices("abcdefghijklmnopqrstuvwxyz ", k=size - 3))
    for i in range(100):
        report(f"{size}-{i}".ljust(200, "p"), f"{text}{i:03}", "r" * 200, "child_safety", MOST_VIEWS)
    for _ in range(case_count):
        assert len(review("ann", "remove", mark="different")["variants"]) == 100 // case_count - 1
    queue = call("ann", "GET", "/cases?limit=200")["cases"]
    assert sum(case["excerpt"] == text[:200] for case in queue) == 100 - case_count


def try_costliest_texts():
    report("escapes", "a".rjust(LONGEST_TEXT, "\x01"))
    report("ligatures", "\ufdfa" * (LONGEST_TEXT // 3))  # Each expands to 18 characters.
    report("accents", "a" + "\u0301\u0316" * (LONGEST_TEXT // 4 - 1))  # These have to be sorted.
    report("words", "a " * (LONGEST_TEXT // 2))


def try_longest_blank_text():
    try:
        report("blank", "\x01" * LONGEST_TEXT)
        raise AssertionError("a blank text was accepted")
    except Refused as refusal:
        assert refusal.args[0] == 400, refusal


def try_busy_day():
    """The forum can send an idempotency key with every report, however many it has."""

    async def send(numbers):
        reader, writer = await asyncio.open_connection("127.0.0.1", int(os.environ["PORT"]))
        for i in numbers:
            fields = {"post": f"busy-{i}", "text": "Hi", "reporter": "rita", "reason": "other"}
            body = json.dumps(dict(fields, views=0))
            writer.write(
                f"POST /reports HTTP/1.1\r\nhost: localhost\r\nidempotency-key: report-{i}\r\n"
                f"authorization: Bearer {token('forum')}\r\ncontent-type: application/json\r\n"
                f"content-length: {len(body)}\r\n\r\n{body}".encode()
            )
            head = await reader.readuntil(b"\r\n\r\n")
            reply = await reader.readexactly(int(re.search(rb"(?i)content-length: (\d+)", head)[1]))
            assert head.split()[1] == b"201", (i, head, reply)
        writer.close()

    async def send_all():
        await asyncio.gather(*(send(range(first, BUSY_DAY, 64)) for first in range(64)))
        await send([0])  # A retry gets the first reply, where a repeated report would get 200.

    asyncio.run(send_all())


with Server() as server:
    try_spam_wave(server)
    try_fullest_case(2_000, case_count=1)
    try_fullest_case(LONGEST_TEXT, case_count=20)
    try_costliest_texts()
    try_longest_blank_text()
    try_busy_day()
    server.stop()
