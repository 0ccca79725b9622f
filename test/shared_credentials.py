#!/usr/bin/env python3
"""Checks that the built server won't start if the forum could be taken for a moderator."""
import os
import subprocess

from service import token

for moderators in [f"ann:{token('forum')}", f"forum:{token('ann')}"]:
    env = dict(os.environ, FORUM_TOKENS=f"forum:{token('forum')}", MODERATOR_TOKENS=moderators)
    ended = subprocess.run([os.environ["PROGRAM"]], env=env, capture_output=True, timeout=30)
    assert ended.returncode == 2 and b"MODERATOR_TOKENS" in ended.stderr, ended
