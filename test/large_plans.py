#!/usr/bin/env python3
"""Has $PROGRAM write and apply the repair plans of a large site, and of one that fills the sheet."""
import json
import os
import signal
import sys

sys.dont_write_bytecode = True
from workbench import closets, run

signal.alarm(300)


def neglected_closets(count):
    """Closets that are full of devices on network 20. The spares of the first ten lack 20 and 30."""
    return closets(count, devices=lambda i: ["20"] * (24 if i < 300 else 23),
                   spares=lambda i: "10" if i < 10 else "all", cores_below=True)


def with_locks(site, first_unlocked):
    """Locks every cable but the spares of closets `first_unlocked` to 10."""
    spares = [cable for cable in site.cables if cable["a"]["allows"] == "10"]
    for cable in site.cables:
        cable["is_locked"] = cable not in spares[first_unlocked - 1:]
    return site


def check_plan(site, repaired=range(1, 11)):
    """Returns how many seconds the whole run took."""
    site.save([10, 20, 30])
    seconds = run(b"fw\ry", b"changed.")

    with open("site-repairs.txt", encoding="utf-8") as file:
        lines = file.read().splitlines()
    os.remove("site-repairs.txt")
    ports = [f"core-b:{n + 1}" for n in repaired]
    ports += [f"{name}:2" for name in sorted(f"idf-{n}" for n in repaired)]
    assert lines[0] == f"{len(ports)} ports to change.", lines[0]
    assert [line for line in lines if " goes " in line] == [f"{port} goes from 10 to 10,20" for port in ports]

    locked = sorted(" ↔ ".join(f"{site.nodes[cable[end]['node']]['name']}:{cable[end]['number']}" for end in "ab")
                    for cable in site.cables if cable.get("is_locked"))
    if locked:
        assert lines[-len(locked) - 1:] == [f"Locked cables ({len(locked)})"] + [f"  {name}" for name in locked]

    with open("site.json") as file:
        for was, cable in zip(site.cables, json.load(file)["cables"]):
            assert cable["is_locked"] == was.get("is_locked", False)
            gains = {} if cable["is_locked"] else {"10": "10,20"}
            for end in "ab":
                assert cable[end]["allows"] == gains.get(was[end]["allows"], was[end]["allows"])
    return seconds


seconds = check_plan(neglected_closets(60))
assert seconds < 2, f"{seconds:.1f} s for 60 closets"
check_plan(neglected_closets(400))
check_plan(with_locks(neglected_closets(400), first_unlocked=4), repaired=range(4, 11))
