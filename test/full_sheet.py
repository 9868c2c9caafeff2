#!/usr/bin/env python3
"""Opens a diagram that fills the sheet in the built program, $PROGRAM, cuts a cable and exports it."""
import json
import signal
import sys

sys.dont_write_bytecode = True
from workbench import Site, run

signal.alarm(300)
site = Site()

# There are 400 switches in a grid, each amid 24 devices. Only the first column of switches carries
# network 20 downward, so the spares that would replace those cables lack it.
switches = {(x, y): site.place(f"sw-{x}-{y}", {"switch": 32768 if x or y else 0}, x * 5 + 2, y * 5 + 2)
            for y in range(20) for x in range(20)}
for (x, y), switch in switches.items():
    if y < 19:
        site.join(switch, switches[x, y + 1], "10" if x else "10,20")
    if x < 19:
        site.join(switch, switches[x + 1, y], "10" if x else "10,20")
    for i in range(25):
        if i != 12:
            bed = site.place(f"bed-{x}-{y}-{i}", "device", x * 5 + i % 5, y * 5 + i // 5)
            site.join(switch, bed, "10")

assert len(site.nodes) == 100 * 100
site.save([10, 20])
run(b"1\txw\r", b"Exported")

with open("site.json") as file:
    assert [at for at, cable in enumerate(json.load(file)["cables"]) if cable["is_cut"]] == [0]
with open("site.txt", encoding="utf-8") as file:
    lines = file.read().splitlines()
stranded = [line for line in lines if line.startswith("Stranded: ")]
assert stranded[0] == "Stranded: nobody" and stranded[1].startswith("Stranded: sw-0-1, "), stranded
assert len(lines) - lines.index("PORTS") - 2 == 2 * len(site.cables)
