"""Runs the built program on a terminal of its own, for the Python scripts beside this one.

They can't use driver.stet. They're in Python because speed.py's digests depend on its random
numbers, and so that large.py's count shares nothing with the program.
"""
import fcntl, os, pty, select, struct, subprocess, termios, time

REDRAW = "\x0c"  # Otherwise only the characters that change are sent.


def press(terminal, keys, expected):
    start, seen = time.time(), b""
    os.write(terminal, keys.encode())
    while expected.encode() not in seen:
        assert select.select([terminal], [], [], 300)[0], f"it never showed {expected}"
        seen += os.read(terminal, 1 << 16)
    seconds = time.time() - start
    print(f"{expected}: {seconds:.2f} s")
    return seconds


def run(height, width, steps, options=()):
    """Opens in.csv, presses each step's keys and waits for its text, and then exports and quits.
    Returns the seconds that each text took to appear."""
    terminal, device = pty.openpty()
    fcntl.ioctl(device, termios.TIOCSWINSZ, struct.pack("HHHH", height, width, 0, 0))
    command = [os.environ["PROGRAM"], "in.csv", *options]
    env = {**os.environ, "TERM": "xterm"}
    child = subprocess.Popen(command, stdin=device, stdout=device, env=env)
    os.close(device)
    try:
        times = {
            expected: press(terminal, keys, expected)
            for keys, expected in [("", "Threshold"), *steps, ("e", "Exported")]
        }
        os.write(terminal, b"q")
        assert child.wait(30) == 0
        return times
    finally:
        child.kill()
        os.close(terminal)
