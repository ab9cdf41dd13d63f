#!/usr/bin/env python3
"""Takes paragraphs back under idempotency keys with memory full, and repeats that after later work."""
from driver import Member, fill, reconnect, running_server


def send_both():
    ann.call("DELETE", f"{plan}/paragraphs/p0", status=204, key="delete")
    ann.call("PUT", f"{plan}/paragraphs/p1", {"text": "Budget 40.", "private": True}, 204, key="hide")


with running_server(STET_MEMORY="512M"):
    ann, bo = Member("ann"), Member("bo")
    plan = ann.create("Plan", ["Budget 40."] * 2)
    for n in range(3):
        Member(f"embedder{n}").create(f"Reply {n}", ["![[Plan#p0]]", "![[Plan#p1]]"])

    fillers = fill(bo)
    reconnect([ann])
    send_both()
    send_both()
    assert bo.call("GET", plan)["paragraphs"] == []

    for note in fillers[:20]:
        bo.call("DELETE", note)
    ann.write(plan, "p0", "New work.")
    ann.write(plan, "p1", "New private work.", private=True)

with running_server(STET_MEMORY="512M"):
    reconnect([ann])
    send_both()
    sources = {it["name"]: it["source"] for it in ann.call("GET", plan)["paragraphs"]}
    assert sources == {"p0": "New work.", "p1": "New private work."}, sources
