#!/usr/bin/env python3
"""Fills the store's memory, and then has an author take her paragraphs back."""
from driver import Member, fill, running_server

with running_server(STET_MEMORY="512M"):
    ann, bo = Member("ann"), Member("bo")
    plans = [ann.create(f"Plan {n}", ["Ship in May."] * 4) for n in range(10)]
    for number, embedder in enumerate([bo] + [Member(name) for name in ("cy", "di", "ed")]):
        embedder.create(f"Reply {number}", [f"![[Plan {n}#p{i}]]" for n in range(10) for i in range(4)])

    # The server sometimes frees a little memory, so a round only counts if it's full at the end.
    for plan in plans:
        fill(bo)
        for member in (ann, bo):
            member.connection.close()  # The server may have dropped it as idle.

        # The four embedders' notices take more room than these free.
        told = bo.call("GET", "/inbox")["unread"]
        ann.write(plan, "p0", "Ship.", private=True, status=204)
        ann.write(plan, "p1", "Ship in May.", private=True, status=204)
        ann.call("DELETE", f"{plan}/paragraphs/p2", status=204)
        assert ann.call("GET", f"{plan}/paragraphs/p0")["source"] == "Ship."
        assert [it["name"] for it in bo.call("GET", plan)["paragraphs"]] == ["p3"]
        assert bo.call("GET", "/inbox")["unread"] == told + 3

        longer = {"text": "Ship in June.", "private": True}
        if ann.send("PUT", f"{plan}/paragraphs/p3", longer)[0] == 507:
            break
    else:
        raise AssertionError("the memory never stayed full")
