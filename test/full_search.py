#!/usr/bin/env python3
"""Deletes a paragraph when there's no memory even to search for its embedders."""
from driver import Member, fill, reconnect, running_server, wait_until

with running_server(STET_MEMORY="512M"):
    ann, bo, cy = Member("ann"), Member("bo"), Member("cy")
    plan = ann.create("Plan", ["secret"])
    for n in range(100):
        cy.create(f"Reply {n}", ["![[Plan#p0]]"] * 200)
    fillers = fill(bo)

# The same data is over seven eighths of this, so all but the smallest requests are stopped.
with running_server(STET_MEMORY="415M"):
    reconnect([ann])
    paragraph = f"{plan}/paragraphs/p0"
    ann.call("DELETE", paragraph, status=507, key="delete")
    ann.call("DELETE", paragraph, status=204)  # This would get 404 if that had been saved.

with running_server(STET_MEMORY="512M"):
    reconnect([bo, cy])
    bo.call("GET", paragraph, status=404)
    bo.call("DELETE", fillers[0])
    wait_until(lambda: cy.changes() == [(plan, "p0", "vanished")])
