#!/usr/bin/env python3
"""Runs the built program on a big city's records, and checks the export against its own count.

Usage: large.py [RECORDS NEIGHBORHOODS TYPES]
"""
import collections, csv, fcntl, os, pty, random, select, struct, subprocess, sys, termios, time

THRESHOLD = 6
record_count, place_count, type_count = map(int, sys.argv[1:] or [1_000_000, 260, 200])


def long_tail(prefix, count):
    names = [f"{prefix} {n}" for n in range(count)]
    return random.choices(names, [1 / (n + 1) for n in range(count)], k=record_count)


def press(keys, expected):
    start, seen = time.time(), b""
    os.write(terminal, keys.encode())
    while expected.encode() not in seen:
        assert select.select([terminal], [], [], 120)[0], f"it never showed {expected}"
        seen += os.read(terminal, 1 << 16)
    print(f"{expected}: {time.time() - start:.2f} s")


random.seed(1)
records = list(zip(long_tail("Place", place_count), long_tail("Type", type_count)))
with open("in.csv", "w", newline="") as file:
    csv.writer(file).writerows([("neighborhood", "type")] + records)

terminal, device = pty.openpty()
fcntl.ioctl(device, termios.TIOCSWINSZ, struct.pack("HHHH", 40, 120, 0, 0))
command = [os.environ["PROGRAM"], "in.csv", "--threshold", str(THRESHOLD)]
child = subprocess.Popen(command, stdin=device, stdout=device, env={**os.environ, "TERM": "xterm"})
os.close(device)
try:
    press("", "Threshold")
    press("s", "Preview")
    press("\r", "rename")
    press("e", "Exported")
    os.write(terminal, b"q")
    assert child.wait(30) == 0
finally:
    child.kill()

with open("published.csv", newline="") as file:
    rows = list(csv.reader(file))
gap = rows.index([])
heading = {(field, category): under for field, category, under, *_ in rows[gap + 2 :]}
truth = collections.Counter()
for (place, kind), count in collections.Counter(records).items():
    for row in (heading["neighborhood", place], "Total"):
        for column in (heading["type", kind], "Total"):
            truth[row, column] += count

for row in rows[1:gap]:
    for column, cell in zip(rows[0][1:], row[1:]):
        count = truth[row[0], column]
        assert cell == "hidden" or (cell == str(count) and not 0 < count < THRESHOLD)
for line in rows[:gap] + list(zip(*rows[:gap])):
    assert line.count("hidden") != 1
assert rows[gap - 1][-1] == str(record_count)
