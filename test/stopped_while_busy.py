#!/usr/bin/env python3
"""Stops $PROGRAM while it's busy, and looks for the edits that were made before.

This needs the built program, since work takes no time in a simulation.
"""
import glob
import json
import os
import signal
import sys
import time

sys.dont_write_bytecode = True
from workbench import Program, ring

signal.alarm(300)


def locks_in(name):
    with open(name) as file:
        return [at for at, cable in enumerate(json.load(file)["cables"]) if cable.get("is_locked")]


def contents():
    with open("site.json") as file:
        return file.read()


def change_from_outside():
    with open("site.json", "a") as file:
        file.write("\n")
    return contents()


def expect_rescue(program, theirs, locks):
    assert glob.glob("unsaved-*") == ["unsaved-1.json"], "the work wasn't rescued"
    assert locks_in("unsaved-1.json") == locks and contents() == theirs
    assert b"it's in unsaved-1.json" in program.process.stderr.read()
    os.remove("unsaved-1.json")


def expect_saved(locks):
    assert locks_in("site.json") == locks, "the work wasn't saved"
    assert glob.glob("unsaved-*") == []


def expect_networks(name, ids):
    with open(name) as file:
        assert [network["id"] for network in json.load(file)["networks"]] == ids


def hang_up(program):
    program.close_terminal()


def terminate(program):
    program.process.terminate()
    program.wait_for_end()


def save_site_with_slow_pages():
    """Its findings, its plan and its export each take far longer than a signal allows."""
    ring(500, "all").save(range(2, 502))


def save_site_with_slow_lighting():
    """On this ring, even lighting one network takes that long."""
    ring(3000, "all").save([2])


def unsaved_work_is_rescued(slow_keys, stop):
    save_site_with_slow_pages()
    with Program() as program:
        theirs = change_from_outside()
        program.press(b"\tL", b"Not saved")
        program.press(slow_keys)
        time.sleep(1)
        stop(program)
        expect_rescue(program, theirs, [0])


def an_edit_that_comes_with_the_slow_key_is_saved(stop):
    save_site_with_slow_pages()
    with Program() as program:
        program.press(b"\tLf")
        time.sleep(1)
        stop(program)
        expect_saved([0])


def edits_outlast_a_wait(keys, locks, networks, is_changed, stop):
    """They're saved, or else rescued if another program has changed the file."""
    save_site_with_slow_lighting()
    with Program() as program:
        theirs = change_from_outside() if is_changed else None
        program.press(keys)
        time.sleep(1)
        stop(program)
        if is_changed:
            expect_networks("unsaved-1.json", networks)
            expect_rescue(program, theirs, locks)
        else:
            expect_networks("site.json", networks)
            expect_saved(locks)


def a_closed_terminal_ends_the_wait_without_a_signal():
    """It sends none under setsid."""
    save_site_with_slow_lighting()
    with Program(gets_hangup=False) as program:
        theirs = change_from_outside()
        program.press(b"\tL", b"Not saved")
        program.press(b"1\t" + b"L" * 101 + b"f")
        time.sleep(1)
        os.close(program.keyboard)
        program.process.wait(timeout=10)
        expect_rescue(program, theirs, [0, 2999])


def saving_goes_on_during_a_wait():
    """So even a kill would find the work in the file. If that's then changed, the work is rescued."""
    save_site_with_slow_lighting()
    with Program() as program:
        program.press(b"\tLf")
        deadline = time.monotonic() + 10
        while locks_in("site.json") != [0]:
            assert time.monotonic() < deadline, "the work wasn't saved during the wait"
            time.sleep(0.1)
        theirs = change_from_outside()
        terminate(program)
        expect_rescue(program, theirs, [0])


def an_interrupted_export_leaves_no_file():
    ring(400, "all").save(range(2, 402))
    with Program() as program:
        program.press(b"\tLw\r")
        time.sleep(2)
        program.process.send_signal(signal.SIGINT)
        assert program.wait_for_end() == -signal.SIGINT
        expect_saved([0])
        assert os.listdir() == ["site.json"]


STOPS = (hang_up, terminate)

# Each run of keys has a wait of another kind, and is given with the locks and networks that it leaves.
WAITS = [
    (b"\tL1", [0], [2]),
    (b"\tL]", [0], [2]),
    (b"\tL\tLu1", [0], [2]),
    (b"\tLn9\r", [0], [2, 9]),  # This edit lights its network, so it's slow itself.
    (b"1\tL\tL", [0, 2999], [2]),  # These were typed before the wait began.
    (b"\tLpL", [0], [2]),  # These last keys are meant for a page, and aren't edits.
    (b"\tLfL", [0], [2]),
    (b"\tLw\r", [0], [2]),
    (b"\tLw\rL", [0], [2]),  # This last key may be meant for the export's question.
]

for stop in STOPS:
    for slow_keys in (b"p", b"f", b"w\r"):
        unsaved_work_is_rescued(slow_keys, stop)
    an_edit_that_comes_with_the_slow_key_is_saved(stop)

for number, wait in enumerate(WAITS):
    for is_changed in (False, True):
        edits_outlast_a_wait(*wait, is_changed, stop=STOPS[(number + is_changed) % 2])

a_closed_terminal_ends_the_wait_without_a_signal()
saving_goes_on_during_a_wait()
an_interrupted_export_leaves_no_file()
