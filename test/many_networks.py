#!/usr/bin/env python3
"""Checks that $PROGRAM exports the findings of 200 networks about as quickly as it lights one."""
import os
import signal
import sys

sys.dont_write_bytecode = True
from workbench import Site, run

signal.alarm(300)
site = Site()

# There are two cores, and 200 switches that each have a cable to both and 24 devices.
cores = [site.place(f"core-{i}", {"switch": 4096 * i}, i, 0) for i in range(2)]
site.join(*cores, "all")
for i in range(200):
    column, row = i % 100, 1 + i // 100 * 25
    switch = site.place(f"sw-{i}", {"switch": 32768}, column, row)
    for core in cores:
        site.join(core, switch, "all")
    for k in range(24):
        bed = site.place(f"bed-{i}-{k}", "device", column, row + 1 + k)
        site.join(switch, bed, str(1 + (i + k) % 200))

site.save(range(1, 201))


def seconds_to_run(keys, shown):
    """Counts the processor's time, so that a busy machine doesn't matter."""
    before = os.times().children_user
    run(keys, shown)
    return os.times().children_user - before


lighting = seconds_to_run(b"1", b"from")
exporting = seconds_to_run(b"w\r", b"Exported")
assert exporting < 6 * lighting, f"{exporting:.1f} s to export, and {lighting:.1f} s to light one"

with open("site.txt", encoding="utf-8") as file:
    assert sum(line.startswith("Protected: ") for line in file) == 200 * 201
