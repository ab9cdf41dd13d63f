#!/usr/bin/env python3
"""Deletes a paragraph when there's no memory even to search for its embedders.

A request gets a share of what's left under seven eighths of STET_MEMORY. For a few megabytes, that's enough
for the deletion but not for the search. Below those, any request may be stopped by chance. So this looks
for them, and runs on one core, since each of the others takes a varying amount.
"""
from driver import Member, fill, make_crowd, reconnect, running_server, server_on_copy, wait_until


def with_memory(megabytes):
    return {"STET_MEMORY": f"{megabytes}M", "STET_CORES": "1"}


def search_fits(megabytes):
    with server_on_copy(**with_memory(megabytes)):
        reconnect([ann])
        return ann.send("DELETE", paragraph, key="delete")[0] == 204


with running_server(STET_MEMORY="512M"):
    ann, bo = Member("ann"), Member("bo")
    plan = ann.create("Plan", ["secret"])
    paragraph = f"{plan}/paragraphs/p0"
    crowd = make_crowd(range(2), "![[Plan#p0]]")
    fillers = fill(bo)

# With so little memory, the server compacts its journal as it starts, and so not during the test.
with running_server(**with_memory(415)):
    pass

too_little = next(megabytes for megabytes in range(429, 400, -2) if not search_fits(megabytes))
with running_server(**with_memory(too_little - 1)):
    reconnect([ann])
    ann.call("DELETE", paragraph, status=507, key="delete")
    ann.call("DELETE", paragraph, status=204)  # This would get 404 if that had been saved.

with running_server(STET_MEMORY="512M"):
    reconnect([bo] + crowd)
    bo.call("GET", paragraph, status=404)
    bo.call("DELETE", fillers[0])
    wait_until(lambda: all(member.changes() == [(plan, "p0", "vanished")] for member in crowd))
