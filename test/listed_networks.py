#!/usr/bin/env python3
"""Checks that $PROGRAM is about as quick with networks that are listed one by one as with a range."""
import os
import signal
import sys

sys.dont_write_bytecode = True
from workbench import closets, ring, run

signal.alarm(300)


def compare(make_site, listed, keys, shown):
    """`make_site` takes a list of all the networks, as a port would have it."""
    def seconds_with(ids, allows):
        make_site(allows).save(ids)
        if os.path.exists("site.txt"):
            os.remove("site.txt")
        return run(keys, shown, quit_keys=b"qq")  # The first leaves the page, if there is one.

    in_range = range(2, len(listed) + 2)
    quick = seconds_with(in_range, f"2-{in_range[-1]}")
    slow = seconds_with(listed, ",".join(map(str, listed)))
    assert slow <= 3 * quick, f"{keys} took {slow:.1f} s, and {quick:.1f} s with a range"


def closed_ring(_):
    """The ring's ports allow only network 1, and each switch has a device."""
    site = ring(200, "1")
    for i in range(200):
        site.join(i, site.place(f"dev-{i}", "device", i % 100, 2 + i // 100), "all")
    return site


tens = range(10, 2001, 10)
compare(lambda allows: ring(200, allows), tens, b"p", b"Findings")
compare(lambda allows: ring(200, allows), tens, b"f", b"No ports to change.")
compare(closed_ring, tens, b"f", b"400 ports to change.")

# No list is longer than this. Each site has it on other ports, today or after its plan.
every_other = range(2, 4095, 2)
for make_site in (
    lambda allows: closets(40, trunks=allows, devices=lambda _: [allows]),
    lambda allows: closets(40, trunks="1", devices=lambda _: [allows]),
    lambda allows: closets(40, trunks=allows, devices=lambda _: ["1"]),
):
    for keys, shown in ((b"p", b"Findings"), (b"w\r", b"Exported"), (b"f", b"to change.")):
        compare(make_site, every_other, keys, shown)
