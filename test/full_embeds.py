#!/usr/bin/env python3
"""Makes paragraphs that hold the most links, embeds and quotes private, with memory full."""
import itertools
import string

from driver import Member, fill, reconnect, running_server

SHORT = string.ascii_lowercase + string.digits


def densest(form):
    """As many different ones as fit in a paragraph."""
    pieces = [form.format(title, name) for title, name in itertools.product(SHORT, SHORT)]
    return "".join(pieces[: 8_000 // len(pieces[0])])


with running_server(STET_MEMORY="512M"):
    ann, bo, cy = Member("ann"), Member("bo"), Member("cy")
    ann.create("Log", ["x"] * 200)
    for title in SHORT:
        cy.create(title, [])
    texts = ["secret " + " ".join(f"![[Log#p{i}]]" for i in range(count)) for count in (80, 200)]
    texts += [densest(form) for form in ("![[{}#{}]]", "![[{}#{}@0123456789abcdef]]", "[[{}#{}]]")]
    plan = ann.create("Plan", texts)

    fill(bo)
    reconnect([ann, cy])
    for i, text in enumerate(texts):
        ann.write(plan, f"p{i}", text, private=True, status=204)
        assert ann.call("GET", f"{plan}/paragraphs/p{i}")["source"] == text
        bo.call("GET", f"{plan}/paragraphs/p{i}", status=404)
    assert cy.call("GET", "/inbox")["notices"] == []
