#!/usr/bin/env python3
"""Has a job search deep, wide and tangled embeds, with little more room than their notices need."""
import random

from driver import Member, fill, reconnect, running_server, timed, wait_until

rng = random.Random(29)
SIZE = 80_000  # paragraphs in each shape

# For each paragraph, the numbers of those that it embeds. The one that's taken back is -1.
SHAPES = {
    "Deep": lambda n: [n - 1],
    "Wide": lambda n: [max(n - SIZE // 2, -1)],
    "Tangled": lambda n: [rng.randrange(-1, n), n - n % 200 + rng.randrange(200)],
}


def embed(shape, n):
    return f"![[{shape}#p0]]" if n < 0 else f"![[{shape} {n // 200}#p{n % 200}]]"


def build(shape):
    """Returns those who embed its root. The last does so only by way of its last paragraph."""
    members = []
    for start in range(0, SIZE, 200):
        if start % 10_000 == 0:
            members.append(Member(f"{shape}{start}"))
        texts = ["".join(embed(shape, it) for it in SHAPES[shape](n)) for n in range(start, start + 200)]
        members[-1].create(f"{shape} {start // 200}", texts)
    members.append(Member(f"{shape}-end"))
    members[-1].create(f"{shape} end", [embed(shape, SIZE - 1)], private=True)
    return members


with running_server(STET_MEMORY="512M"):
    ann, bo = Member("ann"), Member("bo")
    roots = {shape: ann.create(shape, ["secret"]) for shape in SHAPES}
    crowds = {shape: build(shape) for shape in SHAPES}
    reconnect([bo])
    bo.call("DELETE", fill(bo)[0])

    for shape, crowd in crowds.items():
        reconnect([ann] + crowd)
        ann.write(roots[shape], "p0", "secret", private=True, status=204)
        timed(shape, lambda: wait_until(crowd[0].changes))
        assert all(member.changes() == [(roots[shape], "p0", "vanished")] for member in crowd)
