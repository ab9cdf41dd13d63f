#!/usr/bin/env python3
"""Has more members embed one paragraph than a single change can announce it to."""
import time

from driver import MAX_REFERENCES, Member, running_server, timed

CROWD = 30  # With full quotas, about 27 use up a request's memory.


def reconnect(members):
    for member in members:
        member.connection.close()


def changes(member):
    events = [notice["event"] for notice in member.call("GET", "/inbox")["notices"]]
    return [(event["paragraph"], event["how"]) for event in events]


def wait_until_told(members, expected):
    deadline = time.monotonic() + 120
    while not changes(members[0]) == expected:
        assert time.monotonic() < deadline, changes(members[0])
        time.sleep(0.1)
    assert all(changes(member) == expected for member in members)


def expect_too_large(member, method, path, body=None):
    """It gets 413 if it runs out of memory first, and 422 if it runs out of time."""
    status, reply = member.send(method, path, body)
    assert status in (413, 422), (status, reply)


with running_server():
    ann, crowd = Member("author"), [Member(f"embedder{n}") for n in range(CROWD)]
    root = ann.create("Root", ["secret", "![[Root#p0]]"])
    for n, member in enumerate(crowd):
        reconnect([member])
        for i in range(MAX_REFERENCES // 200):
            member.create(f"Quotes {n} {i}", ["![[Root#p1]]"] * 200)
    reconnect([ann] + crowd)

    # A write that's refused as too large saves nothing.
    before = ann.call("GET", root), ann.call("GET", "/inbox")
    expect_too_large(ann, "PUT", f"{root}/paragraphs/p0", {"text": "edited", "private": False})
    expect_too_large(ann, "DELETE", root)
    assert (ann.call("GET", root), ann.call("GET", "/inbox")) == before
    wait_until_told(crowd, [])

    timed("make it private", lambda: ann.write(root, "p0", "secret", private=True))
    assert "secret" not in str(crowd[0].call("GET", root))
    timed("tell the crowd", lambda: wait_until_told(crowd, [("p0", "vanished")]))

    # The server is killed before its job can finish.
    timed("delete the other", lambda: ann.call("DELETE", f"{root}/paragraphs/p1"))

with running_server():
    reconnect(crowd)
    assert crowd[0].call("GET", root)["paragraphs"] == []
    timed("tell the crowd", lambda: wait_until_told(crowd, [("p1", "vanished"), ("p0", "vanished")]))
