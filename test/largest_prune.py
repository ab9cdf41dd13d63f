#!/usr/bin/env python3
"""Prunes the most and the longest versions: with one quote, the slowest quotes, and a full store."""
import contextlib
import os
import shutil

from driver import MAX_REFERENCES, Member, fill, running_server, timed

MAX_EARLIER = 20_000
SLOWEST_TITLE = "\U0001d160" * 200


def text(number):
    return f"{number:05} " + "x" * 7_994


def prune(label):
    ann.connection.close()  # The server may have dropped it as idle.
    return timed(label, lambda: ann.send("POST", f"{goal}/prune"))


def numbers_left():
    numbers, cursor = [], ""
    while cursor is not None:
        page = ann.call("GET", f"{goal}/versions?limit=200&from={cursor}")
        numbers += [int(version["source"][:5]) for version in page["versions"]]
        cursor = page["next"]
    return numbers


@contextlib.contextmanager
def server_on_copy(**settings):
    copy = shutil.copytree(os.environ.get("DATA", "data"), os.path.abspath("copy"))
    with running_server(DATA=copy, **settings):
        for member in (ann, bo):
            member.connection.close()
        yield
    shutil.rmtree(copy)


with running_server():
    ann = Member("ann")
    plan = ann.create("Plan", [])
    goal = f"{plan}/paragraphs/goal"
    ids = []  # of the two oldest versions
    for number in range(MAX_EARLIER + 1):
        ann.write(plan, "goal", text(number))
        if number < 2:
            ids.append(ann.call("GET", goal)["version"])
    bo = Member("bo")
    reply = bo.create("Reply", [f"![[Plan#goal@{ids[0]}]]"])

with server_on_copy():
    assert prune("prune with one quote") == (200, {"erased": MAX_EARLIER - 1, "kept": 1})
    ann.write(plan, "goal", text(MAX_EARLIER + 1))
    assert numbers_left() == [MAX_EARLIER + 1, MAX_EARLIER, 0]
    assert bo.call("GET", f"{reply}/paragraphs/p0")["parts"][0]["status"] == "connected"

with server_on_copy():
    for title in [f"Name {n}" for n in range(9_998)] + [SLOWEST_TITLE]:
        ann.call("PUT", f"{plan}/title", {"title": title})
    cy = Member("cy")
    for n in range(MAX_REFERENCES // 200):
        cy.create(f"Quotes {n}", [f"![[{SLOWEST_TITLE}#goal@{ids[1]}]]"] * 200)
    pruned = prune("prune with the most titles, and one member's slowest quotes")
    assert pruned == (200, {"erased": MAX_EARLIER - 2, "kept": 2})

# Pruning needn't use the reserve, but it mustn't stop halfway.
with server_on_copy(STET_MEMORY="512M"):
    fill(bo)
    status, _ = prune("prune with memory full")
    assert (status, len(numbers_left())) in [(200, 2), (507, MAX_EARLIER + 1)]
