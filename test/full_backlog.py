#!/usr/bin/env python3
"""Takes back more paragraphs with memory full than there's room to tell their embedders of."""
from driver import Member, fill, reconnect, running_server, timed, wait_until

with running_server(STET_MEMORY="512M"):
    ann, bo = Member("ann"), Member("bo")
    notes = [ann.create(f"N{n}", ["x"] * 200) for n in range(10)]
    ann.create("Hub", ["".join(f"![[N{n}#p{i}]]" for i in range(200)) for n in range(10)])
    crowd = [Member(f"embedder{n}") for n in range(30)]
    for n, member in enumerate(crowd):
        member.create(f"Reply {n}", [f"![[Hub#p{i}]]" for i in range(10)])

    fillers = fill(bo)
    reconnect([ann])
    for note in notes:
        for i in range(200):
            ann.write(note, f"p{i}", "x", private=True, status=204)
            bo.call("GET", f"{note}/paragraphs/p{i}", status=404)

with running_server(STET_MEMORY="512M"):
    reconnect([ann, bo] + crowd)
    for note in fillers[:60]:
        bo.call("DELETE", note)

    timed("tell the crowd", lambda: wait_until(lambda: crowd[0].call("GET", "/inbox")["unread"] == 2_000))
    expected = sorted((note, f"p{i}", "vanished") for note in notes for i in range(200))
    assert all(sorted(member.changes()) == expected for member in crowd)
    ann.call("DELETE", notes[9], status=204)
