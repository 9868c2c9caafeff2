#!/usr/bin/env python3
"""Opens a diagram that fills the sheet in the built program, $PROGRAM, cuts a cable and exports it."""
import fcntl
import json
import os
import pty
import signal
import struct
import subprocess
import termios

signal.alarm(300)
nodes, cables, ports_used = [], [], {}


def place(name, role, column, row):
    nodes.append({"name": name, "role": role, "spot": {"column": column, "row": row}})
    return len(nodes) - 1


def join(a, b, allows):
    for node in (a, b):
        ports_used[node] = ports_used.get(node, 0) + 1
    ends = [{"node": node, "number": ports_used[node], "allows": allows} for node in (a, b)]
    cables.append({"a": ends[0], "b": ends[1]})


# There are 400 switches in a grid, each amid 24 devices. Only the first column of switches carries
# network 20 downward, so the spares that would replace those cables lack it.
switches = {(x, y): place(f"sw-{x}-{y}", {"switch": 32768 if x or y else 0}, x * 5 + 2, y * 5 + 2)
            for y in range(20) for x in range(20)}
for (x, y), switch in switches.items():
    if y < 19:
        join(switch, switches[x, y + 1], "10" if x else "10,20")
    if x < 19:
        join(switch, switches[x + 1, y], "10" if x else "10,20")
    for i in range(25):
        if i != 12:
            join(switch, place(f"bed-{x}-{y}-{i}", "device", x * 5 + i % 5, y * 5 + i // 5), "10")

assert len(nodes) == 100 * 100
networks = [{"id": id, "name": "", "source": 0} for id in (10, 20)]
with open("site.json", "w") as file:
    json.dump({"nodes": nodes, "cables": cables, "networks": networks}, file)

keyboard, terminal = pty.openpty()
fcntl.ioctl(terminal, termios.TIOCSWINSZ, struct.pack("4H", 40, 120, 0, 0))
program = subprocess.Popen([os.environ["PROGRAM"], "site.json"], stdin=terminal, stdout=terminal)
os.close(terminal)


def wait_for(text):
    screen = b""
    while text not in screen:
        screen += os.read(keyboard, 65536)


try:
    wait_for(b"links")
    os.write(keyboard, b"1\txw\r")
    wait_for(b"Exported")
    os.write(keyboard, b"q")
    try:
        while os.read(keyboard, 65536):
            pass
    except OSError:
        pass  # On Linux, this is how a read says that the program has closed the terminal.
    assert program.wait() == 0
finally:
    program.kill()

with open("site.json") as file:
    assert [at for at, cable in enumerate(json.load(file)["cables"]) if cable["is_cut"]] == [0]
with open("site.txt", encoding="utf-8") as file:
    lines = file.read().splitlines()
stranded = [line for line in lines if line.startswith("Stranded: ")]
assert stranded[0] == "Stranded: nobody" and stranded[1].startswith("Stranded: sw-0-1, "), stranded
assert len(lines) - lines.index("PORTS") - 2 == 2 * len(cables)
