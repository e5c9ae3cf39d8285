#!/usr/bin/env python3
"""Runs the built program on a big city's records, and checks the export against its own count.
Then it does so again with subtotals for 12 districts, and then with shares too.

Usage: large.py [RECORDS NEIGHBORHOODS TYPES]
"""
import collections, csv, os, random, sys

import session
from inputs import long_tail, write_groups, write_records
from session import REDRAW

THRESHOLD = 6
DISTRICTS = [f"District {n}" for n in range(12)]
record_count, place_count, type_count = map(int, sys.argv[1:] or [1_000_000, 260, 200])


def run(height, width, steps, options=()):
    session.run(height, width, steps, ["--threshold", str(THRESHOLD), *options])


def take_export():
    with open("published.csv", newline="") as file:
        rows = list(csv.reader(file))
    os.remove("published.csv")
    return rows


def check_export(rows, district_of):
    """Returns the number of rows under the table's header."""
    gap = rows.index([])
    heading = {(field, category): under for field, category, under, *_ in rows[gap + 2 :]}
    truth, sums = collections.Counter(), collections.defaultdict(set)
    for (place, kind), count in collections.Counter(records).items():
        subtotals = [f"{district_of[place]} total"] if district_of else []
        counted_in = [heading["neighborhood", place], *subtotals, "Total"]
        for part, result in zip(counted_in, counted_in[1:]):
            sums[result] |= {part, result}
        for row in counted_in:
            for column in (heading["type", kind], "Total"):
                truth[row, column] += count

    for row in rows[1:gap]:
        for column, cell in zip(rows[0][1:], row[1:]):
            count = truth[row[0], column]
            assert cell == "hidden" or (cell == str(count) and not 0 < count < THRESHOLD)
        assert row.count("hidden") != 1
    for members in sums.values():
        for column in zip(*(row for row in rows[1:gap] if row[0] in members)):
            assert column.count("hidden") != 1
    assert rows[gap - 1][-1] == str(record_count)
    return gap - 1


def share(count, total):
    if "hidden" in (count, total):
        return "0.0" if count == "0" else ""
    tenths = (2000 * int(count) + int(total)) // (2 * int(total))
    return f"{tenths // 10}.{tenths % 10}"


def with_shares(rows):
    gap = rows.index([])
    header = [f"{rows[0][0]} (% of row)", *rows[0][1:]]
    shares = [[name, *(share(cell, cells[-1]) for cell in cells)] for name, *cells in rows[1:gap]]
    return [*rows[:gap], [], header, *shares, *rows[gap:]]


random.seed(1)
places, kinds = long_tail(place_count, record_count), long_tail(type_count, record_count)
records = [(f"Place {place}", f"Type {kind}") for place, kind in zip(places, kinds)]
write_records(records, line_end="\r\n")

run(40, 120, [("s", "Preview"), ("\r", "rename")])
check_export(take_export(), {})

district_of = {f"Place {n}": DISTRICTS[n % len(DISTRICTS)] for n in range(place_count)}
write_groups(THRESHOLD, {place: [district] for place, district in district_of.items()})

visits = [(f"/{district}\r{REDRAW}", f"{district} total") for district in DISTRICTS]
run(24, 80, [("t", "Subtotals"), *visits])
plain = take_export()
assert check_export(plain, district_of) == len({place for place, _ in records}) + len(DISTRICTS) + 1

run(24, 80, [], ["--shares"])
assert take_export() == with_shares(plain)
