#!/usr/bin/env python3
"""Tries the built server on handing over its largest cases, once its memory is full."""
import random

from service import LONGEST_TEXT, Server, call, fill_store, report, review


def try_handovers_when_full():
    """With the memory full, the largest appeal and the largest case can be passed back and forth."""
    post = "a" * 200
    report(post, "a".rjust(LONGEST_TEXT, "\x01"))
    review("cy", "remove")
    call("forum", "POST", "/appeals", {"post": post, "statement": "\x01" * 4_000})
    text = "".join(random.Random(0).choices([chr(c) for c in range(14, 28)], k=1_998))
    for i in range(100):
        report(f"variant-{i}", f"{text}{i:02}", reason="child_safety")
    fill_store()

    largest, appeal = call("ann", "POST", "/claims"), call("bo", "POST", "/claims")
    assert len(largest["variants"]) == 99 and appeal["appeal"]["post"] == post

    def pass_along(case, moderators):
        for sender, colleague in zip(moderators, moderators[1:]):
            handed = call(sender, "POST", f"/cases/{case['id']}/handover", {"to": colleague})
            assert handed["claimed"]["moderator"] == colleague
            assert dict(handed, claimed=None) == dict(case, claimed=None)

    pass_along(largest, ["ann", "cy"] * 10)
    pass_along(appeal, ["bo", "ann"] * 10)


with Server(STET_MEMORY="256M"):
    try_handovers_when_full()
