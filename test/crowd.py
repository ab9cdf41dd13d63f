#!/usr/bin/env python3
"""Has more members embed one paragraph than a single change can announce it to."""
from driver import Member, make_crowd, reconnect, running_server, timed, wait_until

# With full quotas, about 27 members use up a request's memory. But that cap is loose, and a request
# may finish with up to three times as much. So the crowd grows until the writes are refused.
CROWD_SIZES = [30, 45, 65, 100]


def vanished(member):
    events = [notice["event"] for notice in member.call("GET", "/inbox")["notices"]]
    return [f"/notes/{event['note']['id']}" for event in events if event.get("how") == "vanished"]


def wait_until_told(members, expected):
    wait_until(lambda: vanished(members[0]) == expected)
    reconnect(members)
    assert all(vanished(member) == expected for member in members)


def is_refused(author, others, note, method, path, body=None):
    """Sends a write, which has to be either saved, or refused as too large with nothing saved."""

    def seen():
        reconnect([author] + others)
        return author.send("GET", note), [it.call("GET", "/inbox") for it in [author] + others]

    note_before, inboxes_before = seen()
    status, reply = author.send(method, path, body)
    note_after, inboxes_after = seen()
    print(f"{status} for {method}, with a crowd of {len(others)}", flush=True)
    if status == 204:
        assert note_after != note_before
        assert all(after != before for after, before in zip(inboxes_after[1:], inboxes_before[1:]))
        return False

    # It gets 413 if it runs out of memory first, and 422 if it runs out of time.
    assert status in (413, 422), (status, reply)
    assert (note_after, inboxes_after) == (note_before, inboxes_before)
    return True


with running_server():
    # Each size has a note of its own, in case its deletion is accepted.
    ann, crowd = Member("author"), []
    roots = [ann.create(f"Root {size}", ["secret"]) for size in CROWD_SIZES]
    hub = ann.create("Hub", ["".join(f"![[Root {size}#p0]]" for size in CROWD_SIZES)])

    # The link's notice is delivered before the work that's too large, so it has to be taken back.
    edit = {"text": "See [[Reply 0 0]].", "private": False}
    for size, root in zip(CROWD_SIZES, roots):
        crowd += make_crowd(range(len(crowd), size), "![[Hub#p0]]")
        writes = [("PUT", f"{root}/paragraphs/p0", edit), ("DELETE", root)]
        if all(is_refused(ann, crowd, root, *write) for write in writes):
            break
    else:
        raise AssertionError("no crowd was large enough to get both writes refused")

    earlier = vanished(crowd[0])
    timed("make it private", lambda: ann.write(root, "p0", "secret", private=True))
    assert "secret" not in str(crowd[0].call("GET", root))
    timed("tell the crowd", lambda: wait_until_told(crowd, [root] + earlier))

    # The server is killed before its job can finish.
    reconnect([ann])
    timed("delete the other", lambda: ann.call("DELETE", f"{hub}/paragraphs/p0"))

with running_server():
    reconnect(crowd)
    assert crowd[0].call("GET", hub)["paragraphs"] == []
    timed("tell the crowd", lambda: wait_until_told(crowd, [hub, root] + earlier))
