#!/usr/bin/env python3
"""Upgrades data that the last release with the old title keys really wrote.

Run it from the project's top, after `stet build`. It builds that release from git, unless
OLD_PROGRAM names a build of it.
"""
import os
import subprocess
import sys
import tempfile

sys.path.insert(0, os.path.abspath("test"))
from driver import MAX_REFERENCES, Member, running_server, timed

OLD_COMMIT = "25ab8ea"
NEW = os.path.abspath("tmp/main")


def build_old(folder):
    subprocess.run(f"git archive {OLD_COMMIT} | tar -x -C {folder}", shell=True, check=True)
    subprocess.run(["stet", "build"], cwd=folder, check=True)
    return f"{folder}/tmp/main"


def refusal(program, **settings):
    ended = subprocess.run([program], capture_output=True, text=True, timeout=60, env={**os.environ, **settings})
    assert ended.returncode > 0, ended
    return ended.stderr


def get(member, path):
    member.connection.close()  # It was to the last server.
    return member.call("GET", path)


def inbox(member):
    return [(it["number"], it["read"], it["event"]["note"]["title"]) for it in get(member, "/inbox")["notices"]]


def link_to_budget():
    ann, bo = Member("ann"), Member("bo")
    for title in ("Plan", "Ann's budget"):
        ann.create(title, ["x"])
    bo.create("Reply", ["[[Plan]] [[Ann’s budget]]"])
    ann.call("POST", "/inbox/read", {"through": 1})
    return ann, bo


def waiting_link(old):
    with running_server(PROGRAM=old):
        ann, _ = link_to_budget()
    assert "bob" in refusal(NEW, FORMER_MEMBERS='["bob"]')
    with running_server(PROGRAM=old):
        assert inbox(ann) == [(1, True, "Plan")]
    for _ in range(2):
        with running_server(PROGRAM=NEW):
            assert inbox(ann) == [(2, False, "Ann's budget"), (1, True, "Plan")]
        refusal(old)  # It would misread the upgraded data.


def clashing_titles(old):
    with running_server(PROGRAM=old):
        ann, bo = link_to_budget()
        twin = bo.create("Ann’s budget", ["x"])
    assert "Ann's budget" in refusal(NEW)
    with running_server(PROGRAM=old):
        assert inbox(ann) == [(1, True, "Plan")] and get(bo, twin)["title"] == "Ann’s budget"
        bo.call("DELETE", twin)
    with running_server(PROGRAM=NEW):
        assert inbox(ann) == [(2, False, "Ann's budget"), (1, True, "Plan")]


def deepest_embeds(old):
    with running_server(PROGRAM=old):
        ann, bo = Member("ann"), Member("bo")
        previous = "x"
        for n in range(MAX_REFERENCES // 200):
            ann.create(f"Ann's {n}", [previous] + [f"![[Ann’s {n}#p{i}]]" for i in range(199)])
            previous = f"![[Ann’s {n}#p199]]"
        bo.create("Top", [previous])
    with running_server(PROGRAM=NEW):
        assert get(bo, "/inbox")["unread"] == MAX_REFERENCES


def waiting_crowd(old):
    """Their notices are more than a request's change may write."""
    with running_server(PROGRAM=old):
        ann, crowd = Member("ann"), []
        ann.create("Ann's budget", ["x"])
        for n in range(30):
            crowd.append(Member(f"embedder{n}"))
            for i in range(MAX_REFERENCES // 200):
                crowd[n].create(f"Quotes {n} {i}", ["![[Ann’s budget#p0]]"] * 200)
    for _ in range(2):
        with running_server(PROGRAM=NEW):
            assert get(ann, "/inbox")["unread"] == len(crowd) * MAX_REFERENCES
            assert all(inbox(member) == [(1, False, "Ann's budget")] for member in crowd)


os.environ.setdefault("PORT", "8091")
os.environ["DATA"] = "data"
with tempfile.TemporaryDirectory() as top:
    old_program = os.environ.get("OLD_PROGRAM") or build_old(top)
    for case in (waiting_link, clashing_titles, deepest_embeds, waiting_crowd):
        os.chdir(tempfile.mkdtemp(dir=top))
        timed(case.__name__, lambda: case(old_program))
