#!/usr/bin/env python3
"""Fills the store's memory, and then has an author take her paragraphs back."""
from driver import Member, fill, reconnect, running_server, wait_until

with running_server(STET_MEMORY="512M"):
    ann, bo = Member("ann"), Member("bo")
    plans = [ann.create(f"Plan {n}", ["Ship in May."] * 4) for n in range(10)]
    bo.create("Reply", [f"![[Plan {n}#p{i}]]" for n in range(10) for i in range(4)])

    # Their notices are more than the reserve lets one change add.
    crowd = [Member(f"quoter{n}") for n in range(10)]
    budgets = [ann.create(f"Budget {n}", ["Budget 40."] * 2) for n in range(10)]
    notes = [ann.call("GET", budget) for budget in budgets]
    quotes = [f"![[{note['title']}#{it['name']}@{it['version']}]]" for note in notes for it in note["paragraphs"]]
    for n, quoter in enumerate(crowd):
        quoter.create(f"Answer {n}", quotes)

    # The server sometimes frees a little memory, so a round only counts if it's full at the end.
    for plan, budget in zip(plans, budgets):
        fill(bo)
        reconnect([ann, bo] + crowd)

        told = bo.call("GET", "/inbox")["unread"]
        ann.write(plan, "p0", "Ship.", private=True, status=204)
        ann.write(plan, "p1", "Ship in May.", private=True, status=204)
        ann.call("DELETE", f"{plan}/paragraphs/p2", status=204)
        assert ann.call("GET", f"{plan}/paragraphs/p0")["source"] == "Ship."
        assert [it["name"] for it in bo.call("GET", plan)["paragraphs"]] == ["p3"]
        assert bo.call("GET", "/inbox")["unread"] == told + 3

        told = crowd[0].call("GET", "/inbox")["unread"]
        ann.write(budget, "p0", "Budget 40.", private=True, status=204)
        ann.call("DELETE", f"{budget}/paragraphs/p1", status=204)
        assert bo.call("GET", budget)["paragraphs"] == []
        wait_until(lambda: all(it.call("GET", "/inbox")["unread"] == told + 2 for it in crowd))

        # This grows by more than its version's row frees.
        longer = {"text": "Ship in June." * 100, "private": True}
        if ann.send("PUT", f"{plan}/paragraphs/p3", longer)[0] == 507:
            break
    else:
        raise AssertionError("the memory never stayed full")
