#!/usr/bin/env python3
"""Fills each quota on the built server, and sends each route the most work that a member can."""
from driver import MAX_REFERENCES, Member, running_server, timed


def longest_note():
    ann = Member("longest")
    texts = ["\x01" * 8_000] * 200  # JSON spells each of these in six bytes.
    note = timed("create the longest note", lambda: ann.create("é" * 200, texts))
    assert [p["text"] for p in timed("read it", lambda: ann.call("GET", note))["paragraphs"]] == texts
    assert ann.write(note, "extra", "x", status=409)["error"] == "quota"
    assert ann.create("Too many", ["x"] * 201, 409)["error"] == "quota"
    ann.write(note, "p0", "x" * 8_001, status=400)
    assert ann.create("All links", ["[[a]]" * 1_600] * 200, 409)["error"] == "quota"


def most_waiting_links():
    ann, bo = Member("linked"), Member("linker")
    note = bo.use_up_references("Links", "See [[Popular]].")[-1]
    assert bo.write(note, "p0", "[[Popular]] [[Popular]]", status=409)["error"] == "quota"

    waiting = timed("list the waiting links", lambda: ann.call("GET", "/waiting"))["waiting"]
    assert [item["count"] for item in waiting] == [MAX_REFERENCES]
    assert len(waiting[0]["sources"]) == 10
    note = timed("connect them", lambda: ann.create("Popular", ["x"]))
    inbox = timed("read the inbox", lambda: ann.call("GET", "/inbox?limit=200"))
    assert inbox["unread"] == MAX_REFERENCES
    timed("delete their note", lambda: ann.call("DELETE", note))
    assert ann.call("GET", "/inbox")["unread"] == 0


def slowest_paragraphs():
    """Text that only looks like a link has to be parsed too, so it's no way round the quota."""
    ann, bo = Member("slow-linked"), Member("slow-linker")
    assert bo.create("Brackets", ["[[a#]]" * 1_300] * 200, 409)["error"] == "quota"
    fillers = ["[[" + "é " * 333 + "]]", "[[" + "\U0001d160" * 200 + "]]" + "[" + "x[" * 3_500]
    for n in range(MAX_REFERENCES // 400):
        bo.create(f"Slow {n}", ["[[Hard]] " + filler for filler in fillers] * 100)
    note = timed("connect the slowest paragraphs", lambda: ann.create("Hard", ["x"]))
    timed("read their notices", lambda: ann.call("GET", "/inbox?limit=200"))
    timed("delete their note", lambda: ann.call("DELETE", note))


def longest_sentences():
    """Each full stop looks ahead to the next word, past any spaces and quotation marks."""
    ann, bo = Member("long-linked"), Member("long-linker")
    fillers = ["a. " * 2_663 + "a ", "a." + " " * 7_987 + "a ", "a. " + "(" * 7_986 + "a "]
    texts = [fillers[i % 3] + "[[Long]]." for i in range(200)]
    ann.create("Long", ["x"])
    bo.create("Long sentences", texts)
    notices = timed("read the longest sentences", lambda: list(ann.listed("/inbox", "notices")))
    assert sorted(notice["event"]["sentence"] for notice in notices) == sorted(texts)


def densest_links():
    ann, bo = Member("dense-linked"), Member("dense-linker")
    texts = ["".join(f"[[D#{i}]]" for i in range(800))] * 25
    note = timed("write the densest links", lambda: bo.create("Dense", texts))
    timed("connect them", lambda: ann.create("D", ["x"]))
    timed("read them", lambda: ann.call("GET", note))
    inbox = timed("read their notices", lambda: ann.call("GET", "/inbox?limit=200"))
    assert inbox["unread"] == MAX_REFERENCES
    timed("delete them", lambda: bo.call("DELETE", note))


def deepest_embeds():
    ann, bo, cy = Member("embedded"), Member("embedder"), Member("reader")
    previous = "".join(f"![[Root#p{i}]]" for i in range(200))
    for n in range(MAX_REFERENCES // 200 - 1):
        texts = [previous] + [f"![[Chain {n}#p{i}]]" for i in range(199)]
        bo.create(f"Chain {n}", texts)
        previous = f"![[Chain {n}#p199]]"
    top = cy.create("Top", [previous])

    root = timed("connect 200 paragraphs to the deepest chain", lambda: ann.create("Root", ["x"] * 200))
    assert cy.call("GET", "/inbox")["unread"] == 200
    timed("make one private", lambda: ann.write(root, "p0", "x", private=True))
    assert cy.call("GET", "/inbox")["notices"][0]["event"]["how"] == "vanished"
    parts = timed("read the chain", lambda: cy.call("GET", top))["paragraphs"][0]["parts"]
    assert parts[-1]["status"] == "too_long" and parts[-1]["depth"] > 1_900
    timed("delete its root", lambda: ann.call("DELETE", root))


def most_paragraphs():
    ann = Member("prolific")
    for n in range(250):
        ann.create(f"Volume {n}", ["x"] * 200)
    assert ann.create("One more", ["x"], 409)["error"] == "quota"
    assert len(timed("list the notes", lambda: ann.call("GET", "/notes?limit=200"))["notes"]) == 200


def most_titles():
    ann = Member("renamer")
    note = ann.create("Name 0", ["x"])
    for n in range(1, 10_000):
        ann.call("PUT", f"{note}/title", {"title": f"Name {n}"})
    assert ann.call("PUT", f"{note}/title", {"title": "One more"}, 409)["error"] == "quota"
    found = timed("look up the oldest title", lambda: ann.call("GET", "/lookup?title=Name+0"))
    assert len(found["old_titles"]) == 9_999
    timed("edit that note", lambda: ann.write(note, "p0", "y"))
    timed("delete it", lambda: ann.call("DELETE", note))


CASES = [
    longest_note,
    most_waiting_links,
    slowest_paragraphs,
    longest_sentences,
    densest_links,
    deepest_embeds,
    most_paragraphs,
    most_titles,
]

with running_server():
    for case in CASES:
        timed(f"in all, for {case.__name__}", case)
