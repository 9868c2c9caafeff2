#!/usr/bin/env python3
"""Checks that $PROGRAM is about as quick with networks that are listed one by one as with a range."""
import os
import signal
import sys

sys.dont_write_bytecode = True
from workbench import Program, Site, ring

signal.alarm(300)


def seconds_to_run(site, ids, keys, shown):
    """Counts the processor's time, so that a busy machine doesn't matter."""
    site.save(ids)
    if os.path.exists("site.txt"):
        os.remove("site.txt")
    before = os.times().children_user
    with Program() as program:
        program.press(keys, shown)
        program.press(b"qq")  # The first leaves the page, if there is one.
        assert program.wait_for_end() == 0
    return os.times().children_user - before


def compare(make_site, listed, keys, shown):
    """`make_site` takes a list of all the networks, as a port would have it."""
    in_range = range(2, len(listed) + 2)
    quick = seconds_to_run(make_site(f"2-{in_range[-1]}"), in_range, keys, shown)
    slow = seconds_to_run(make_site(",".join(map(str, listed))), listed, keys, shown)
    assert slow <= 3 * quick, f"{keys} took {slow:.1f} s, and {quick:.1f} s with a range"


def closed_ring(_):
    """The ring's ports allow only network 1, and each switch has a device."""
    site = ring(200, "1")
    for i in range(200):
        site.join(i, site.place(f"dev-{i}", "device", i % 100, 2 + i // 100), "all")
    return site


tens = range(10, 2001, 10)
compare(lambda allows: ring(200, allows), tens, b"p", b"Findings")
compare(lambda allows: ring(200, allows), tens, b"f", b"No ports to change.")
compare(closed_ring, tens, b"f", b"400 ports to change.")


def closets(trunks, devices):
    """Two cores, and 40 closets that each have a cable to both and a device."""
    site = Site()
    cores = [site.place(f"core-{i}", {"switch": 4096 * i}, i, 0) for i in range(2)]
    site.join(*cores, trunks)
    for i in range(40):
        closet = site.place(f"idf-{i}", {"switch": 32768}, i, 1)
        for core in cores:
            site.join(core, closet, trunks)
        site.join(closet, site.place(f"dev-{i}", "device", i, 2), devices)
    return site


# No list is longer than this. Each site has it on other ports, today or after its plan.
every_other = range(2, 4095, 2)
for make_site in (
    lambda allows: closets(allows, allows),
    lambda allows: closets("1", allows),
    lambda allows: closets(allows, "1"),
):
    for keys, shown in ((b"p", b"Findings"), (b"w\r", b"Exported"), (b"f", b"to change.")):
        compare(make_site, every_other, keys, shown)
