#!/usr/bin/env python3
"""Has $PROGRAM write and apply the repair plans of a large site, and of one that fills the sheet."""
import json
import os
import signal
import sys

sys.dont_write_bytecode = True
from workbench import Site, run

signal.alarm(300)


def closets(count):
    """Two cores, and closets of 24 devices. The spares of the first ten lack networks 20 and 30."""
    site = Site()
    core_a = site.place("core-a", {"switch": 4096}, 0, 99)
    core_b = site.place("core-b", {"switch": 8192}, 1, 99)
    site.join(core_a, core_b, "all")
    for i in range(count):
        column, row = i % 100, i // 100 * 25
        closet = site.place(f"idf-{i + 1}", {"switch": 32768}, column, row)
        site.join(core_a, closet, "all")
        site.join(core_b, closet, "10" if i < 10 else "all")
        for k in range(24 if row < 75 else 23):
            site.join(closet, site.place(f"dev-{i + 1}-{k}", "device", column, row + 1 + k), "20")
    return site


def with_locks(site, first_unlocked):
    """Locks every cable but the spares of closets `first_unlocked` to 10."""
    spares = [cable for cable in site.cables if cable["a"]["allows"] == "10"]
    for cable in site.cables:
        cable["is_locked"] = cable not in spares[first_unlocked - 1:]
    return site


def check_plan(site, repaired=range(1, 11)):
    """Returns the processor's time for the whole run, so that a busy machine doesn't matter."""
    site.save([10, 20, 30])
    before = os.times().children_user
    run(b"fw\ry", b"changed.")
    seconds = os.times().children_user - before

    with open("site-repairs.txt", encoding="utf-8") as file:
        lines = file.read().splitlines()
    os.remove("site-repairs.txt")
    ports = [f"core-b:{n + 1}" for n in repaired]
    ports += [f"{name}:2" for name in sorted(f"idf-{n}" for n in repaired)]
    assert lines[0] == f"{len(ports)} ports to change.", lines[0]
    assert [line for line in lines if " goes " in line] == [f"{port} goes from 10 to 10,20" for port in ports]

    locked = sorted(" ↔ ".join(f"{site.nodes[cable[end]['node']]['name']}:{cable[end]['number']}" for end in "ab")
                    for cable in site.cables if cable.get("is_locked"))
    if locked:
        assert lines[-len(locked) - 1:] == [f"Locked cables ({len(locked)})"] + [f"  {name}" for name in locked]

    with open("site.json") as file:
        for was, cable in zip(site.cables, json.load(file)["cables"]):
            assert cable["is_locked"] == was.get("is_locked", False)
            gains = {} if cable["is_locked"] else {"10": "10,20"}
            for end in "ab":
                assert cable[end]["allows"] == gains.get(was[end]["allows"], was[end]["allows"])
    return seconds


seconds = check_plan(closets(60))
assert seconds < 2, f"{seconds:.1f} s for 60 closets"
check_plan(closets(400))
check_plan(with_locks(closets(400), first_unlocked=4), repaired=range(4, 11))
