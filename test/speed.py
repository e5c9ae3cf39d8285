#!/usr/bin/env python3
"""Times the built program on tables whose cover is hard to find.

Each export has to match its digest. Don't change one to suit a faster search, since two different
tables of the same records can undo each other.
"""
import hashlib, os, random

import session
from inputs import long_tail, write_groups, write_records
from session import REDRAW

# About 1 s and 10 s are wanted. These leave room for a slow or busy machine.
STEP_LIMIT, SEARCH_LIMIT = 3, 30


def check(name, records, digest, branch_of=None):
    print(name)
    write_records((f"P {p}", f"T {t}") for p, t in records)
    write_groups(5, {f"P {p}": branch_of(p) for p, _ in records if branch_of})

    changes = [(f"+{REDRAW}", "Threshold 6"), (f"-{REDRAW}", "Threshold 5")]
    search = [("s", "Preview"), ("\r", "rename"), (f"u{REDRAW}", "too small")]
    for steps in [[("t", "Subtotals")] if branch_of else [], changes + search]:
        for text, seconds in session.run(40, 120, steps).items():
            limit = SEARCH_LIMIT if text == "Preview" else STEP_LIMIT
            assert seconds < limit, f"{text} took {seconds:.1f} s"
        with open("published.csv", "rb") as file:
            assert hashlib.sha256(file.read()).hexdigest().startswith(digest), "the export changed"
        os.remove("published.csv")


offices = [(t // 2, t) for t in range(1000) for _ in range(3 if t % 2 else 20 + t % 97)]
check("Each type in one office", offices, "e35e89087bbdaa9d")

random.seed(1)
blocks = list(zip(long_tail(10_000, 400_000), long_tail(20, 400_000)))
check("Blocks in 2,500 groups", blocks, "9b6c0be0600aa1cf", lambda p: [f"D{p % 2500}"])
check("Those groups in one more", blocks, "d6fe218e49a2f73e", lambda p: ["City", f"D{p % 2500}"])
check("Each block in its own group", blocks, "56737bafface5d9e", lambda p: [f"D{p}"])

random.seed(2)
scattered = [
    (p, t)
    for p in range(1000)
    for t in random.choices(range(1000), k=1 + p % 4)
    for _ in range(*random.choices([1, 1, 2, 3, 9, 30, 70]))
]
check("A few types in each row", scattered, "a5231b8ded06c02e")
check("Those rows in 250 groups", scattered, "ca8b9b6f135b05a6", lambda p: [f"D{p % 250}"])
