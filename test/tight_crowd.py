#!/usr/bin/env python3
"""Has a job tell a crowd whose embeds take up most of the server's memory."""
from driver import Member, make_crowd, reconnect, running_server, timed, wait_until

with running_server(STET_MEMORY="512M"):
    ann = Member("ann")
    plan = ann.create("Plan", ["secret"])
    crowd = make_crowd(range(30), "![[Plan#p0]]")

    reconnect([ann] + crowd)
    ann.write(plan, "p0", "secret", private=True, status=204)
    timed("tell the crowd", lambda: wait_until(crowd[0].changes))
    assert all(member.changes() == [(plan, "p0", "vanished")] for member in crowd)

    # It's no longer being announced, though deleting it may be too much for one change.
    reconnect([ann])
    status, reply = ann.send("DELETE", plan)
    assert status in (204, 413, 422) or (status, reply["error"]) == (507, "over_memory"), (status, reply)
