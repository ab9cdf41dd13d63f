#!/usr/bin/env python3
"""Takes back all sorts of paragraphs when memory is so full that even the store's reserve is gone."""
import random

from driver import Member, fill, reconnect, running_server, wait_until

rng = random.Random(29)


def any_text():
    """Words, links, embeds and quotes, which lead to Ann's note, to Bo's or to none."""
    forms = rng.sample(["words ", "[[{}]]", "[[{}#{}]]", "![[{}#{}]]", "![[{}#{}@0123456789abcdef]]"], 2)
    text = "x"
    for n in range(rng.choices([0, 1, 10, 2_000], weights=[5, 5, 5, 1])[0]):
        piece = rng.choice(forms).format(rng.choice(["Spare 0", "B", f"W{n}"]), n)
        if len(text + piece) <= 8_000:
            text += piece
    return text


def add_paragraph(note, title, name):
    """Gives it some versions and embedders, and returns its text and who has embedded it."""
    for draft in range(rng.choice([0, 0, 1, 2, 3, 120])):
        ann.write(note, name, str(draft))
    text = any_text()
    ann.write(note, name, text)
    version = ann.call("GET", f"{note}/paragraphs/{name}/versions")["versions"][0]["version"]
    ann.create(f"Hub {name}", [f"![[{title}#{name}]]"])

    embedders = rng.sample(crowd, rng.choice([0, 1, 2, 3, len(crowd)]))
    for n, member in enumerate(embedders):
        embed = rng.choice([f"![[{title}#{name}]]", f"![[{title}#{name}@{version}]]", f"![[Hub {name}#p0]]"])
        member.create(f"Reply {n} {name}", [embed], private=rng.random() < 0.3)
    return text, embedders


with running_server(STET_MEMORY="512M"):
    ann, bo = Member("ann"), Member("bo")
    crowd = [Member(f"embedder{n}") for n in range(8)]
    bo.create("B", [])
    paragraphs = {}
    for title in ["Plan", "é" * 200]:
        note = ann.create(title, [])
        for _ in range(150):
            name = str(len(paragraphs)).rjust(rng.choice([1, 60]), "n")
            paragraphs[note, name] = add_paragraph(note, title, name)

    # A large table packs its rows, so that removing one frees less.
    for n in range(100):
        spare = ann.create(f"Spare {n}", ["x"] * 200)
    fillers = fill(bo)

# The same data is over 80% of this, and from there the store refuses any change that adds a byte.
with running_server(STET_MEMORY="455M"):
    reconnect([ann, bo])
    kept = {}
    for (note, name), (text, _) in paragraphs.items():
        if rng.random() < 0.3:
            ann.call("DELETE", f"{note}/paragraphs/{name}", status=204)
        else:
            ann.write(note, name, text, private=True, status=204)
            kept[note, name] = text
        bo.call("GET", f"{note}/paragraphs/{name}", status=404)
    ann.write(spare, "p0", "x" * 200, private=True, status=507)

with running_server(STET_MEMORY="512M"):
    reconnect([ann, bo] + crowd)
    for note in fillers[:20]:
        bo.call("DELETE", note)
    for (note, name), text in kept.items():
        assert ann.call("GET", f"{note}/paragraphs/{name}")["source"] == text
    for member in crowd:
        expected = sorted((*at, "vanished") for at, (_, embedders) in paragraphs.items() if member in embedders)
        wait_until(lambda: sorted(member.changes()) == expected)
