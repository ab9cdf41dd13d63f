#!/usr/bin/env python3
"""Prunes the most and the longest versions: with one quote, the slowest quotes, and a full store."""
from driver import MAX_EARLIER, Member, fill, longest_text, reconnect, running_server, server_on_copy, timed

SLOWEST_TITLE = "\U0001d160" * 200


def prune(label):
    reconnect([ann])
    return timed(label, lambda: ann.send("POST", f"{goal}/prune"))


def numbers_left():
    return [int(version["source"][:5]) for version in ann.listed(f"{goal}/versions", "versions")]


with running_server():
    ann = Member("ann")
    plan = ann.create("Plan", [])
    goal = f"{plan}/paragraphs/goal"
    ids = []  # of the two oldest versions
    for number in range(MAX_EARLIER + 1):
        ann.write(plan, "goal", longest_text(number))
        if number < 2:
            ids.append(ann.call("GET", goal)["version"])
    bo = Member("bo")
    reply = bo.create("Reply", [f"![[Plan#goal@{ids[0]}]]"])

with server_on_copy():
    reconnect([ann, bo])
    assert prune("prune with one quote") == (200, {"erased": MAX_EARLIER - 1, "kept": 1})
    ann.write(plan, "goal", longest_text(MAX_EARLIER + 1))
    assert numbers_left() == [MAX_EARLIER + 1, MAX_EARLIER, 0]
    assert bo.call("GET", f"{reply}/paragraphs/p0")["parts"][0]["status"] == "connected"

with server_on_copy():
    reconnect([ann, bo])
    for title in [f"Name {n}" for n in range(9_998)] + [SLOWEST_TITLE]:
        ann.call("PUT", f"{plan}/title", {"title": title})
    Member("cy").use_up_references("Quotes", f"![[{SLOWEST_TITLE}#goal@{ids[1]}]]")
    pruned = prune("prune with the most titles, and one member's slowest quotes")
    assert pruned == (200, {"erased": MAX_EARLIER - 2, "kept": 2})

# Pruning needn't use the reserve, but it mustn't stop halfway.
with server_on_copy(STET_MEMORY="512M"):
    reconnect([ann, bo])
    fill(bo)
    status, _ = prune("prune with memory full")
    assert (status, len(numbers_left())) in [(200, 2), (507, MAX_EARLIER + 1)]
