#!/usr/bin/env python3
"""Stops $PROGRAM while it's busy, and looks for the edits that were made before.

This needs the built program, since work takes no time in a simulation.
"""
import glob
import json
import os
import signal
import sys
import time

sys.dont_write_bytecode = True
from workbench import Program, ring

signal.alarm(300)


def locks_in(name):
    with open(name) as file:
        return [at for at, cable in enumerate(json.load(file)["cables"]) if cable.get("is_locked")]


def contents():
    with open("site.json") as file:
        return file.read()


def change_from_outside():
    with open("site.json", "a") as file:
        file.write("\n")
    return contents()


def expect_rescue(program, theirs, locks):
    assert glob.glob("unsaved-*") == ["unsaved-1.json"], "the work wasn't rescued"
    assert locks_in("unsaved-1.json") == locks and contents() == theirs
    assert b"it's in unsaved-1.json" in program.process.stderr.read()
    os.remove("unsaved-1.json")


def expect_saved(locks):
    assert locks_in("site.json") == locks, "the work wasn't saved"
    assert glob.glob("unsaved-*") == []


def hang_up(program):
    program.close_terminal()


def terminate(program):
    program.process.terminate()
    program.wait_for_end()


# Its findings, its plan and its export each take far longer than a signal allows.
site, networks = ring(500, "all"), range(2, 502)

for stop in (hang_up, terminate):
    for slow_keys in (b"p", b"f", b"w\r"):
        site.save(networks)
        with Program() as program:
            theirs = change_from_outside()
            program.press(b"\tL", b"Not saved")
            program.press(slow_keys)
            time.sleep(1)
            stop(program)
            expect_rescue(program, theirs, [0])

    site.save(networks)
    with Program() as program:
        program.press(b"\tLf")
        time.sleep(1)
        stop(program)
        expect_saved([0])

# On this ring, even lighting one network takes that long. Each run of keys has a wait of another
# kind, and is given with the locks that it leaves.
site, networks = ring(3000, "all"), [2]
WAITS = [
    (b"\tL1", [0]),
    (b"\tL]", [0]),
    (b"\tL\tLu1", [0]),
    (b"\tLn9\r", [0]),  # This edit lights its network, so it's slow itself.
    (b"1\tL\tL", [0, 2999]),  # These were typed before the wait began.
    (b"\tLpL", [0]),  # These last keys are meant for a page, and aren't edits.
    (b"\tLfL", [0]),
    (b"\tLw\r", [0]),
]


def expect_networks(name, keys):
    with open(name) as file:
        assert [network["id"] for network in json.load(file)["networks"]] == ([2, 9] if b"n9" in keys else [2])


for number, (keys, locks) in enumerate(WAITS):
    for is_changed in (False, True):
        site.save(networks)
        with Program() as program:
            theirs = change_from_outside() if is_changed else None
            program.press(keys)
            time.sleep(1)
            (hang_up, terminate)[(number + is_changed) % 2](program)
            expect_networks("unsaved-1.json" if is_changed else "site.json", keys)
            expect_rescue(program, theirs, locks) if is_changed else expect_saved(locks)

# A closed terminal ends the wait even if it sends no signal, as under setsid.
site.save(networks)
with Program(gets_hangup=False) as program:
    theirs = change_from_outside()
    program.press(b"\tL", b"Not saved")
    program.press(b"1\t" + b"L" * 101 + b"f")
    time.sleep(1)
    os.close(program.keyboard)
    program.process.wait(timeout=10)
    expect_rescue(program, theirs, [0, 2999])

# Saving goes on during a wait, so even a kill would find the work in the file. If the file is then
# changed, the work is rescued.
site.save(networks)
with Program() as program:
    program.press(b"\tLf")
    deadline = time.monotonic() + 10
    while locks_in("site.json") != [0]:
        assert time.monotonic() < deadline, "the work wasn't saved during the wait"
        time.sleep(0.1)
    theirs = change_from_outside()
    terminate(program)
    expect_rescue(program, theirs, [0])
