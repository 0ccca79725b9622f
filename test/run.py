#!/usr/bin/env python3
"""Tries the built server, on real sockets and files."""
import http.client
import json
import os
import subprocess


def token(name):
    return f"{name}-0123456789abcdef"


def start():
    env = dict(
        os.environ,
        FORUM_TOKENS=f"forum:{token('forum')}",
        MODERATOR_TOKENS=f"ann:{token('ann')},bo:{token('bo')}",
    )
    server = subprocess.Popen(
        [os.environ["PROGRAM"]], env=env, stdout=subprocess.PIPE, stderr=open("server.log", "a")
    )
    assert server.stdout.readline(), "the server didn't start"
    return server


def call(name, method, path, body=None):
    connection = http.client.HTTPConnection("127.0.0.1", int(os.environ["PORT"]), timeout=60)
    headers = {"authorization": f"Bearer {token(name)}", "content-type": "application/json"}
    connection.request(method, path, None if body is None else json.dumps(body), headers)
    response = connection.getresponse()
    text = response.read()
    connection.close()
    assert response.status < 300, (method, path, response.status, text)
    return json.loads(text) if text else None


def report(post, text="Buy cheap pills", reporter="rita", reason="spam", views=0):
    body = {"post": post, "text": text, "reporter": reporter, "reason": reason, "views": views}
    return call("forum", "POST", "/reports", body)


server = start()
try:
    assert not report("p1")["is_repeat"]
    server.kill()
    server.wait()
    server = start()
    assert report("p1")["is_repeat"]
    server.terminate()
    assert server.wait(30) == 0, "the server didn't stop cleanly"
finally:
    server.kill()
