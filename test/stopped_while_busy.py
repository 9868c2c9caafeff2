#!/usr/bin/env python3
"""Stops $PROGRAM while it's busy, and looks for the edits that were made before.

This needs the built program, since work takes no time in a simulation.
"""
import glob
import json
import os
import signal
import sys
import time

sys.dont_write_bytecode = True
from workbench import Program, ring

signal.alarm(300)


def locks_in(name):
    with open(name) as file:
        return [at for at, cable in enumerate(json.load(file)["cables"]) if cable.get("is_locked")]


def contents():
    with open("site.json") as file:
        return file.read()


def change_from_outside():
    with open("site.json", "a") as file:
        file.write("\n")
    return contents()


def expect_rescue(program, theirs, locks):
    assert glob.glob("unsaved-*") == ["unsaved-1.json"], "the work wasn't rescued"
    assert locks_in("unsaved-1.json") == locks and contents() == theirs
    assert b"it's in unsaved-1.json" in program.process.stderr.read()
    os.remove("unsaved-1.json")


def expect_saved(locks):
    assert locks_in("site.json") == locks, "the work wasn't saved"
    assert glob.glob("unsaved-*") == []


def hang_up(program):
    program.close_terminal()


def terminate(program):
    program.process.terminate()
    program.wait_for_end()


# Its findings, its plan and its export each take far longer than a signal allows.
site, networks = ring(500, "all"), range(2, 502)

for stop in (hang_up, terminate):
    for slow_keys in (b"p", b"f", b"w\r"):
        site.save(networks)
        with Program() as program:
            theirs = change_from_outside()
            program.press(b"\tL", b"Not saved")
            program.press(slow_keys)
            time.sleep(1)
            stop(program)
            expect_rescue(program, theirs, [0])

    site.save(networks)
    with Program() as program:
        program.press(b"\tLf")
        time.sleep(1)
        stop(program)
        expect_saved([0])
