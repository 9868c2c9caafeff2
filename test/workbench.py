"""What the scripts share: large diagrams, and a way to type into the built program and time it."""
import fcntl
import json
import os
import pty
import struct
import subprocess
import termios


class Site:
    def __init__(self):
        self.nodes, self.cables, self.ports_used = [], [], {}

    def place(self, name, role, column, row):
        self.nodes.append({"name": name, "role": role, "spot": {"column": column, "row": row}})
        return len(self.nodes) - 1

    def join(self, a, b, allows):
        for node in (a, b):
            self.ports_used[node] = self.ports_used.get(node, 0) + 1
        ends = [{"node": node, "number": self.ports_used[node], "allows": allows} for node in (a, b)]
        self.cables.append({"a": ends[0], "b": ends[1]})

    def save(self, network_ids):
        """Writes site.json. Every network comes from the first node."""
        networks = [{"id": id, "name": "", "source": 0} for id in network_ids]
        with open("site.json", "w") as file:
            json.dump({"nodes": self.nodes, "cables": self.cables, "networks": networks}, file)


def ring(count, allows):
    """Switches that each have a cable from their port 1 to the next one's port 2."""
    site = Site()
    for i in range(count):
        site.place(f"sw-{i}", {"switch": 32768}, i % 100, i // 100)
    for i in range(count):
        site.join(i, (i + 1) % count, allows)
        site.cables[i]["a"]["number"], site.cables[i]["b"]["number"] = 1, 2
    return site


def closets(count, devices, trunks="all", spares=None, cores_below=False):
    """Two cores, and closets from idf-1 up, which each have a cable to both.

    Each closet stands in a column with its devices, of which there's room for 24, or 23 after the
    300th closet. `devices` takes a closet's position, and lists what each device's cable allows.
    `spares` takes the same, and says what its cable to core-b allows, if that isn't `trunks`.
    """
    site = Site()
    core_row, first_row = (99, 0) if cores_below else (0, 1)
    core_a = site.place("core-a", {"switch": 4096}, 0, core_row)
    core_b = site.place("core-b", {"switch": 8192}, 1, core_row)
    site.join(core_a, core_b, trunks)
    for i in range(count):
        column, row = i % 100, first_row + i // 100 * 25
        closet = site.place(f"idf-{i + 1}", {"switch": 32768}, column, row)
        site.join(core_a, closet, trunks)
        site.join(core_b, closet, spares(i) if spares else trunks)
        for k, allows in enumerate(devices(i)):
            site.join(closet, site.place(f"dev-{i + 1}-{k}", "device", column, row + 1 + k), allows)
    return site


class Program:
    """$PROGRAM, with site.json open on a terminal of its own. Use it in a `with`."""

    def __init__(self, gets_hangup=True):
        self.gets_hangup = gets_hangup

    def __enter__(self):
        self.keyboard, terminal = pty.openpty()
        fcntl.ioctl(terminal, termios.TIOCSWINSZ, struct.pack("4H", 40, 120, 0, 0))
        self.process = subprocess.Popen(
            [os.environ["PROGRAM"], "site.json"], stdin=terminal, stdout=terminal, stderr=subprocess.PIPE,
            start_new_session=True, preexec_fn=lambda: self.gets_hangup and fcntl.ioctl(0, termios.TIOCSCTTY, 0))
        os.close(terminal)
        self.press(b"", b"links")
        return self

    def __exit__(self, *_):
        self.process.kill()

    def press(self, keys, shown=b""):
        """Types the keys, and waits until the screen has `shown`."""
        os.write(self.keyboard, keys)
        screen = b""
        while shown not in screen:
            screen += os.read(self.keyboard, 65536)

    def close_terminal(self):
        os.close(self.keyboard)
        return self.process.wait()

    def wait_for_end(self):
        try:
            while os.read(self.keyboard, 65536):
                pass
        except OSError:
            pass  # On Linux, this is how a read says that the program has closed the terminal.
        return self.close_terminal()


def run(keys, shown, quit_keys=b"q"):
    """Opens site.json in $PROGRAM, types `keys`, and quits once the screen has `shown`.

    Returns how many seconds of the processor's time that took, so that a busy machine doesn't matter.
    """
    before = os.times().children_user
    with Program() as program:
        program.press(keys, shown)
        program.press(quit_keys)
        assert program.wait_for_end() == 0, program.process.stderr.read()
    return os.times().children_user - before
