#!/usr/bin/env python3
"""Upgrades data that earlier releases really wrote.

Run it from the project's top, after `stet build`. It builds those releases from git, unless
OLD_PROGRAM and UNVERSIONED_PROGRAM name builds of them.
"""
import os
import subprocess
import sys
import tempfile

sys.path.insert(0, os.path.abspath("test"))
from driver import MAX_REFERENCES, Member, make_crowd, reconnect, running_server, timed

OLD_COMMIT = "25ab8ea"  # the last with the old title keys
UNVERSIONED_COMMIT = "f8788da"  # the last without versions
NEW = os.path.abspath("tmp/main")


def build(commit, top):
    folder = tempfile.mkdtemp(dir=top)
    subprocess.run(f"git archive {commit} | tar -x -C {folder}", shell=True, check=True)
    subprocess.run(["stet", "build"], cwd=folder, check=True)
    return f"{folder}/tmp/main"


def refusal(program, **settings):
    ended = subprocess.run([program], capture_output=True, text=True, timeout=60, env={**os.environ, **settings})
    assert ended.returncode > 0, ended
    return ended.stderr


def get(member, path):
    reconnect([member])
    return member.call("GET", path)


def inbox(member):
    return [(it["number"], it["read"], it["event"]["note"]["title"]) for it in get(member, "/inbox")["notices"]]


def link_to_budget():
    ann, bo = Member("ann"), Member("bo")
    for title in ("Plan", "Ann's budget"):
        ann.create(title, ["x"])
    bo.create("Reply", ["[[Plan]] [[Ann’s budget]]"])
    ann.call("POST", "/inbox/read", {"through": 1})
    return ann, bo


def waiting_link(old):
    with running_server(PROGRAM=old):
        ann, _ = link_to_budget()
    assert "bob" in refusal(NEW, FORMER_MEMBERS='["bob"]')
    with running_server(PROGRAM=old):
        assert inbox(ann) == [(1, True, "Plan")]
    for _ in range(2):
        with running_server(PROGRAM=NEW):
            assert inbox(ann) == [(2, False, "Ann's budget"), (1, True, "Plan")]
        refusal(old)  # It would misread the upgraded data.


def clashing_titles(old):
    with running_server(PROGRAM=old):
        ann, bo = link_to_budget()
        twin = bo.create("Ann’s budget", ["x"])
    assert "Ann's budget" in refusal(NEW)
    with running_server(PROGRAM=old):
        assert inbox(ann) == [(1, True, "Plan")] and get(bo, twin)["title"] == "Ann’s budget"
        bo.call("DELETE", twin)
    with running_server(PROGRAM=NEW):
        assert inbox(ann) == [(2, False, "Ann's budget"), (1, True, "Plan")]


def deepest_embeds(old):
    with running_server(PROGRAM=old):
        ann, bo = Member("ann"), Member("bo")
        previous = "x"
        for n in range(MAX_REFERENCES // 200):
            ann.create(f"Ann's {n}", [previous] + [f"![[Ann’s {n}#p{i}]]" for i in range(199)])
            previous = f"![[Ann’s {n}#p199]]"
        bo.create("Top", [previous])
    with running_server(PROGRAM=NEW):
        assert get(bo, "/inbox")["unread"] == MAX_REFERENCES


def waiting_crowd(old):
    """Their notices are more than a request's change may write."""
    with running_server(PROGRAM=old):
        ann = Member("ann")
        ann.create("Ann's budget", ["x"])
        crowd = make_crowd(range(30), "![[Ann’s budget#p0]]")
    for _ in range(2):
        with running_server(PROGRAM=NEW):
            assert get(ann, "/inbox")["unread"] == len(crowd) * MAX_REFERENCES
            assert all(inbox(member) == [(1, False, "Ann's budget")] for member in crowd)


def first_versions(old):
    with running_server(PROGRAM=old):
        ann, bo = Member("ann"), Member("bo")
        plan = ann.create("Plan", ["May."])
        bo.create("Reply", ["![[Plan#p0]]", "![[Plan#p0@0123456789abcdef]]"])
        ann.write(plan, "p0", "June.")
        bo.call("POST", "/inbox/read", {"through": 1})
        told = get(bo, "/inbox")
        assert inbox(ann) == [(1, False, "Plan")]
    assert "bob" in refusal(NEW, FORMER_MEMBERS='["bob"]')
    with running_server(PROGRAM=old):
        assert get(bo, "/inbox") == told
    with running_server(PROGRAM=NEW):
        versions = get(bo, f"{plan}/paragraphs/p0/versions")["versions"]
        assert [it["source"] for it in versions] == ["June."]
    refusal(old)  # Its edits would change a version's words.
    with running_server(PROGRAM=NEW):
        assert get(bo, f"{plan}/paragraphs/p0/versions")["versions"] == versions
        assert get(bo, "/inbox") == told and inbox(ann) == [(2, False, "Plan"), (1, False, "Plan")]
        ann.write(plan, "p0", "July.")
        assert get(bo, "/inbox")["notices"][0]["event"]["was"] == "June."


def quoting_crowd(old):
    with running_server(PROGRAM=old):
        ann = Member("ann")
        ann.create("Plan", ["x"])
        crowd = make_crowd(range(30), "![[Plan#p0@0123456789abcdef]]")
    for _ in range(2):
        with running_server(PROGRAM=NEW):
            assert get(ann, "/inbox")["unread"] == len(crowd) * MAX_REFERENCES and inbox(crowd[-1]) == []
            assert len({it["version"] for it in get(ann, "/lookup?title=Reply+29+99")["paragraphs"]}) == 200


os.environ.setdefault("PORT", "8091")
os.environ["DATA"] = "data"
with tempfile.TemporaryDirectory() as top:
    old_program = os.environ.get("OLD_PROGRAM") or build(OLD_COMMIT, top)
    unversioned_program = os.environ.get("UNVERSIONED_PROGRAM") or build(UNVERSIONED_COMMIT, top)
    for program, cases in [
        (old_program, [waiting_link, clashing_titles, deepest_embeds, waiting_crowd, first_versions]),
        (unversioned_program, [first_versions, quoting_crowd]),
    ]:
        for case in cases:
            os.chdir(tempfile.mkdtemp(dir=top))
            timed(case.__name__, lambda: case(program))
