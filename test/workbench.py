"""What the scripts share: a way to write a large diagram, and to type into the built program."""
import fcntl
import json
import os
import pty
import struct
import subprocess
import termios


class Site:
    def __init__(self):
        self.nodes, self.cables, self.ports_used = [], [], {}

    def place(self, name, role, column, row):
        self.nodes.append({"name": name, "role": role, "spot": {"column": column, "row": row}})
        return len(self.nodes) - 1

    def join(self, a, b, allows):
        for node in (a, b):
            self.ports_used[node] = self.ports_used.get(node, 0) + 1
        ends = [{"node": node, "number": self.ports_used[node], "allows": allows} for node in (a, b)]
        self.cables.append({"a": ends[0], "b": ends[1]})

    def save(self, network_ids):
        """Writes site.json. Every network comes from the first node."""
        networks = [{"id": id, "name": "", "source": 0} for id in network_ids]
        with open("site.json", "w") as file:
            json.dump({"nodes": self.nodes, "cables": self.cables, "networks": networks}, file)


def run(keys, shown):
    """Opens site.json in $PROGRAM, types `keys`, and quits once the screen has `shown`."""
    keyboard, terminal = pty.openpty()
    fcntl.ioctl(terminal, termios.TIOCSWINSZ, struct.pack("4H", 40, 120, 0, 0))
    program = subprocess.Popen([os.environ["PROGRAM"], "site.json"], stdin=terminal, stdout=terminal)
    os.close(terminal)

    def wait_for(text):
        screen = b""
        while text not in screen:
            screen += os.read(keyboard, 65536)

    try:
        wait_for(b"links")
        os.write(keyboard, keys)
        wait_for(shown)
        os.write(keyboard, b"q")
        try:
            while os.read(keyboard, 65536):
                pass
        except OSError:
            pass  # On Linux, this is how a read says that the program has closed the terminal.
        assert program.wait() == 0
    finally:
        program.kill()
