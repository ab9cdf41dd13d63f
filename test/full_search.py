#!/usr/bin/env python3
"""Deletes a paragraph when there's no memory even to search for its embedders."""
from driver import Member, fill, reconnect, running_server, wait_until

with running_server(STET_MEMORY="512M"):
    ann, bo, cy = Member("ann"), Member("bo"), Member("cy")
    plan = ann.create("Plan", ["secret"])
    for n in range(100):
        cy.create(f"Reply {n}", ["![[Plan#p0]]"] * 200)
    fillers = fill(bo)

# The same data is over seven eighths of this, so all but the smallest requests are stopped.
with running_server(STET_MEMORY="415M"):
    reconnect([ann, bo])
    paragraph = f"{plan}/paragraphs/p0"
    ann.call("DELETE", paragraph, status=507, key="delete")
    assert bo.call("GET", paragraph)["source"] == "secret"
    ann.call("DELETE", paragraph, status=204)
    bo.call("GET", paragraph, status=404)

with running_server(STET_MEMORY="512M"):
    reconnect([bo, cy])
    bo.call("DELETE", fillers[0])
    wait_until(lambda: cy.changes() == [(plan, "p0", "vanished")])
