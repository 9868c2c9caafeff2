#!/usr/bin/env python3
"""Checks that $PROGRAM exports the findings of 200 networks about as quickly as it lights one."""
import signal
import sys

sys.dont_write_bytecode = True
from workbench import closets, run

signal.alarm(300)

# Each closet has 24 devices, and each of those is on one of the networks.
site = closets(200, devices=lambda i: [str(1 + (i + k) % 200) for k in range(24)])
site.save(range(1, 201))

lighting = run(b"1", b"from")
exporting = run(b"w\r", b"Exported")
assert exporting < 6 * lighting, f"{exporting:.1f} s to export, and {lighting:.1f} s to light one"

with open("site.txt", encoding="utf-8") as file:
    assert sum(line.startswith("Protected: ") for line in file) == 200 * 201
