"""Makes the records and the groups that the Python scripts beside this one open."""
import json, random


def long_tail(categories, records):
    """Draws a category's number for each record. The higher the number, the rarer it is."""
    return random.choices(range(categories), [1 / (n + 1) for n in range(categories)], k=records)


def write_records(records, line_end="\n"):
    with open("in.csv", "w", newline=line_end) as file:
        file.write("neighborhood,type\n" + "".join(f"{place},{kind}\n" for place, kind in records))


def write_groups(threshold, branches):
    """`branches` has the open groups around each neighborhood, from the outermost inward."""
    with open("groups.json", "w") as file:
        json.dump({"threshold": threshold, "trees": {"neighborhood": {"branches": branches}}}, file)
