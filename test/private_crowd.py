#!/usr/bin/env python3
"""Hides as much work in private paragraphs as making one private can take without a job."""
from driver import Member, reconnect, running_server, timed

CROWD = 12  # With one more, a job would send the notices.
NOTES = 100  # Each has 200 paragraphs with one embed, which fills a member's quota.

with running_server():
    ann, crowd = Member("author"), []
    root = ann.create("Root", ["secret"])
    for i in range(NOTES):
        ann.create(f"Embeds {i}", ["![[Root#p0]]"] * 200)
    for n in range(CROWD):
        crowd.append(Member(f"embedder{n}"))
        for i in range(NOTES):
            texts = [f"![[Embeds {i}#p{j}]]" for j in range(200)]
            crowd[-1].create(f"Hidden {n} {i}", texts, private=True)
    reconnect([ann] + crowd)

    timed("make it private", lambda: ann.write(root, "p0", "secret", private=True))
    for member in crowd:
        events = [notice["event"] for notice in member.call("GET", "/inbox")["notices"]]
        assert [(event["paragraph"], event["how"]) for event in events] == [("p0", "vanished")]
