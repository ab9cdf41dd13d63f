#!/usr/bin/env python3
"""Gives a paragraph the most versions and quotes, and takes it back when the store's memory is full."""
from driver import (
    MAX_EARLIER, MAX_REFERENCES, Member, fill, longest_text, reconnect, running_server, server_on_copy, timed,
    wait_until,
)

NAME = "n" * 60


def all_ids(member, paragraph):
    """Checks each version's words too. They count down to 1, since the first is erased."""
    ids = []
    for version in member.listed(f"{paragraph}/versions", "versions"):
        assert version["source"] == longest_text(MAX_EARLIER + 1 - len(ids))
        ids.append(version["version"])
    return ids


def edit_past_quota():
    for number in range(MAX_EARLIER + 2):
        ann.write(plan, NAME, longest_text(number), status=204)


def told(member):
    return [it["event"]["how"] for it in member.call("GET", "/inbox")["notices"]]


def wait_for_room():
    """Saves half as much text as was erased, which only fits once those rows are gone."""
    paragraphs = [{"name": f"p{i}", "text": longest_text(i), "private": True} for i in range(200)]
    for n in range(MAX_EARLIER // 400):
        note = {"title": f"Room {n}", "paragraphs": paragraphs}
        wait_until(lambda: cy.send("POST", "/notes", note)[0] == 201)


with running_server():
    ann, bo, cy = Member("ann"), Member("bo"), Member("cy")
    plan = ann.create("Plan", [])
    paragraph = f"{plan}/paragraphs/{NAME}"
    timed("edit it past the quota", edit_past_quota)
    reconnect([ann, bo, cy])
    ids = timed("list its versions", lambda: all_ids(bo, paragraph))
    assert len(set(ids)) == MAX_EARLIER + 1

    quotes = [f"![[Plan#{NAME}@{id}]]" for id in ids]
    for start in range(0, MAX_REFERENCES, 200):
        reply = bo.create(f"Quotes {start}", quotes[start : start + 200])
        ann.create(f"Own quotes {start}", quotes[start : start + 200])
    dense = cy.create("Dense", ["".join(quotes[:80])] * 200)
    seen = timed("read the densest quotes", lambda: cy.call("GET", dense))["paragraphs"]
    statuses = [part["status"] for it in seen for part in it["parts"] if part["type"] == "embed"]
    assert statuses == ["connected"] * 250 + ["too_long"] * 15_750

for label, take_back in [
    ("make it private", lambda: ann.write(plan, NAME, longest_text(0), private=True, status=204)),
    ("delete it", lambda: ann.call("DELETE", paragraph, status=204)),
]:
    with server_on_copy(STET_MEMORY="512M"):
        reconnect([ann, bo, cy])
        fill(cy)
        ann.call("DELETE", f"{paragraph}/versions/{ids[1]}", status=204)
        fill(cy)
        reconnect([ann, bo, cy])
        timed(label, take_back)
        bo.call("GET", f"{paragraph}/versions", status=404)
        assert "xxx" not in str(bo.call("GET", reply))
        wait_until(lambda: told(bo) == told(cy) == ["vanished"])  # So many quotes take a job.
        timed("get the room back", wait_for_room)

# This withdraws each quote's notice too, which is more than a full store's reserve is for.
with running_server():
    reconnect([ann, bo, cy])
    timed("delete its note", lambda: ann.call("DELETE", plan, status=204))
    assert "xxx" not in str(bo.call("GET", reply))
