# Small Count Grouper

This terminal program helps you publish a table of counts, such as a city's service requests by
neighborhood and type. A very small count could point to a household, so the program hides each count
that is above zero and below a threshold, which is 5 unless you change it.

That isn't enough by itself, since a reader could subtract the rest of the row from its total. So the
program also hides other counts, until none can be worked out that way. Those are called *cover*.

To hide less, you merge categories into broader groups, and watch how much detail survives. The
program suggests merges, and exports the table with the definitions of its groups.

## An example
examples/four_places.csv has 216 requests, one on each line. From this folder, with no groups.json or
published.csv left from an earlier run, build the program and open that file:

    stet build
    tmp/main examples/four_places.csv

```
 Threshold 5  █████████████████░░░░  83% of 216 records shown, in 4 of 8 counts
╭ neighborhood ────────╮╭ Table ───────────────────────────────────────────────╮
│ Ash                  ││                                                      │
│ Bay                  ││      Noise Pothole Total                             │
│ Cove                 ││──────────────────────────────────────────────────────│
│ Dell                 ││Ash      <5       ×    23                             │
│                      ││Bay      30      40    70                             │
│                      ││Cove      ×       ×    13                             │
│                      ││Dell     50      60   110                             │
│                      ││Total    89     127   216                             │
```

Ash has only 3 requests about noise, so that count is drawn as `<5`. The three `×` are its cover.

1. Press Space twice, to mark Ash and Bay.
2. Press `g`, type `North` and press Enter. The two become one row, and nothing is hidden any more.
3. Press `e` to export, and `q` to quit.

Your group is now saved in groups.json, and published.csv has the table and its definitions:

```
neighborhood by type,Noise,Pothole,Total
North,33,60,93
Cove,6,7,13
Dell,50,60,110
Total,89,127,216

Field,Category,Counted under,Group level 1
neighborhood,Ash,North,North
neighborhood,Bay,North,North
neighborhood,Cove,Cove,
neighborhood,Dell,Dell,
type,Noise,Noise,
type,Pothole,Pothole,
```

## Using it
| Key | What it does |
|-|-|
| Up, Down | Moves through the tree of categories and groups |
| Space, then `g` | Marks items, and puts them in a new, merged group. Groups can hold groups |
| Enter | Merges a group into one line (■), or opens it to publish its members (□) |
| Tab | Switches between the rows' tree and the columns' tree |
| `s` | Suggests merges, with a preview of each. `S` does so for the selected item. Escape stops a long search |
| `t` | Turns the rows' subtotals on or off |
| `+`, `-` | Changes the threshold |
| `e` | Exports to published.csv: the table, any shares, and the group definitions, with blank lines between |
| `?` | Lists the rest: move, rename, dissolve, find, undo, and view the hidden counts |

Besides small counts and their cover, a total is hidden if it equals the number of categories under
it, which would show that each has one record. It's drawn as `×`. The export writes every hidden count
as `hidden`.

The input is UTF-8 CSV, with a header and one row for each record. A record with nothing at all in it
isn't counted, since it looks just like a spreadsheet's empty row. One with anything in any column
is, and an empty category is called "(blank)".

Your groups and threshold are saved in groups.json as you work. If that file is deleted, it's written
again. If something else changes it, it's left alone. For as long as it doesn't hold your groups, the
screen says "Groups not saved", and leaving prints them, with exit code 1.

The table's rows come from the column called "neighborhood", and its columns from "type". Options
choose other columns or files, as for this larger example:

    tmp/main examples/requests.csv --rows type --columns neighborhood --threshold 10 \
      --groups tmp/groups.json --out tmp/table.csv

## Publishing two levels
To publish districts and their neighborhoods, put both in one table. Two exports would undo each other.
To go on from the first example, run `tmp/main examples/four_places.csv` again.

1. Press Enter to open North (□), so that Ash and Bay have their own rows.
2. Press Down three times and Space twice, to mark Cove and Dell.
3. Press `g`, type `South` and press Enter. Press Enter again to open South.
4. Press `t` for subtotals, `e` to export, `y` to replace the first export, and `q` to quit.

Now published.csv begins with this table:

```
neighborhood by type,Noise,Pothole,Total
Ash,hidden,hidden,23
Bay,hidden,hidden,70
North total,33,60,93
Cove,6,7,13
Dell,50,60,110
South total,56,67,123
Total,89,127,216
```

Each open group gets a subtotal after its last member, at any depth, and selecting the group brings
it into view. Only rows have subtotals. For subtotals of types, give the types the rows with `--rows`
and `--columns`. The setting is saved with the groups.

Subtotals give a reader more to subtract, so more may be hidden. Totals and subtotals are used as cover
only if ordinary cells won't do.

## Shares
Start the program with `--shares`, and each export has a second table, between the counts and the
definitions. It gives each count as a percentage of its row's total. For the table above, that's:

```
neighborhood by type (% of row),Noise,Pothole,Total
Ash,,,100.0
Bay,,,100.0
North total,35.5,64.5,100.0
Cove,46.2,53.8,100.0
Dell,45.5,54.5,100.0
South total,45.5,54.5,100.0
Total,41.2,58.8,100.0
```

A hidden count's share is left empty, since a reader could multiply it by the total. If a row's total
is hidden, only its zeros have a share, since any other count and its share could give the total away.

Each share is rounded by itself, and a half rounds up, so a row's shares needn't add up to exactly
100. The option isn't saved with the groups, and changes nothing on the screen or in the suggestions.

## How long it takes
These are rough times, in seconds. A search can be stopped, but no key works during an export.

| Rows by columns | Records | Subtotals | Opening | A change | An export | Suggestions |
|-|-:|-:|-:|-:|-:|-:|
| 260 by 200 | 1,000,000 | 0 or 12 | 0.3 | under 0.1 | under 0.1 | 0.3 to 2 |
| 500 by 1,000, each type in one row | 35,000 | 0 | 0.1 | 0.1 | 0.2 | 2 |
| 1,000 by 2,000, each type in one row | 70,000 | 0 | 0.7 | 0.7 | 1 | 8 |
| 1,000 by 1,000 | 1,000,000 | 0 | 0.6 | 0.1 | 1 | 3 |
| 1,000 by 1,000 | 1,000,000 | 12 | 1 | 0.6 | 1 | 9 |
| 10,000 by 20 | 400,000 | 0 | 0.3 | under 0.1 | 0.2 | 10 |
| 10,000 by 20 | 400,000 | 2,500 | 0.3 | 0.3 | 0.5 | 4 |
| 10,000 by 100 | 2,000,000 | 2,500 | 1.3 | 0.3 | 2 | 4 |
| 2,000 by 2,000 | 1,000,000 | 0 | 1 | 0.5 | 2.5 | 40 |
| 40,000 by 20 | 1,600,000 | 10,000 | 3 | 3 | 3.5 | 70 |

The last two are slow because suggestions weigh each line against every other, and because the time
to find cover can grow with the square of the number of subtotals.

## What's proved
These are proved for any records, groups and threshold, with subtotals or without:
- No published count, subtotal or total is above zero and below the threshold. If you give
  `--threshold`, the program starts with that one, and not the saved one.
- No published total of a row, subtotal or column equals the number of categories under it, at any
  depth.
- No row or column has exactly one hidden cell, counting its total as one of its cells. The same goes,
  in each column, for a subtotal or the Total row together with the rows that directly add up to it.
- Each row after the header that has anything in it is counted once, under its own two categories,
  and no other row is. Splitting the CSV into rows, numbering them in errors, and trimming names and
  matching them to the columns you named, are only tested.
- Each category belongs to exactly one ordinary row or column, however the groups are nested, and
  each published cell, subtotal and total is the number of records that belong to it. Which groups
  get a subtotal, and its place and heading, are only tested.
- If a count and its row's total are both published, the count has a share, which is right to the
  nearest tenth of a percent, with a half rounded up. A hidden count has no share. If a row's total is
  hidden, only its zeros have one, which is 0.0.
- Moving items, and dissolving or renaming a group, leave every category in just the groups that it
  should be in. Which groups stay merged, and where a new group goes, are only tested.
- A suggestion keeps the threshold and the subtotals setting, and raises the number of records shown
  by what it promises. Counting the records shown, and that a suggestion makes only the merge that it
  names, are only tested.

These are proved of the values in memory. Handing them from one part of the program to the next, and
writing the tables to the screen and the export, are only tested.

## What's checked on every export
An export is refused if either check fails, and it's proved that neither can be skipped.
- Every hidden count has a second value that fits all that's published, even for a reader who
  combines many rows, subtotals and columns, and knows that zeros are never hidden and that each
  category in the definitions has records. It's proved that a table which passes this audit has those
  values. That every table passes is only tested, with subtotals and without, on drawn tables of up
  to 200 by 150 and a few much larger ones.
- The export isn't the file of records or of groups, under any name. Catching that before the groups
  have first been saved is only tested.

## What's only tested
- The program never hides a zero, and hides few other records. It doesn't always find the fewest.
- With subtotals, cover comes in the order that NOTES.md gives, and a column's ordinary cells and
  its total never have exactly one hidden count among them.
- Exports are the same as earlier versions gave. The search for cover is compared with one that takes
  no shortcuts, on drawn tables, and six large exports are compared with their recorded digests.
- The export's group definitions match both trees, and it has a byte-order mark unless it's all ASCII.
- With `--shares`, the counts and the definitions are just what they'd be without it, and the shares
  have the counts' rows, columns and headings.
- A reader can't work out any one category's small count by adding and subtracting, even with the
  definitions and the shares. That's tried against every set of records that fits, on drawn files of
  up to 8 records.
- The table and the preview show hidden counts only after `v`. It's proved that both are drawn with
  that setting, but not what's drawn. The line above them gives a hidden grand total only after `v`
  too.
- Edits keep the groups' names unique. A groups file is checked for that when it's opened.
- Each change is saved at once, or you're told, whichever call to the disk fails. A power cut leaves
  the old groups or the new.
- A groups file that something else changed is never saved over, and you're told if it doesn't hold
  your groups. One that was deleted is written again.
- Escape, `q` and Ctrl-C work within a second during a search, and stopping one changes nothing. It's
  proved that the code which takes the keys never runs a search itself.
- Undo, the choice of suggestions, and the options for columns, files and shares work as described.

## What it doesn't protect against
- A reader can often narrow a hidden count to a short range, and one who reasons about why each
  cell was hidden may narrow it further, even to one value.
- Each export is protected by itself. Two different tables of the same records can give counts away
  when they're compared, so publish just one.
- The export names every category in the records, even one that has a single record. So a group of
  five categories with a published total of 6 shows that each has 1 or 2.
- A file that was cut short or joined to another, and is still valid CSV, is counted as it stands. A
  name that was cut off becomes a category, and a second header becomes a record.
- The screen is for you alone. Even without `v`, it says which counts are small, and its summary and
  suggestions are worked out from the hidden ones. At a threshold of 2, every small count is 1.

## Other limits
- A total is sometimes hidden though it could be shown, and so is an ordinary count. Cover is chosen
  for one count at a time, and may stay hidden when later cover has made it needless.
- Long headings are shortened on the screen, so two that begin alike may look the same, and a long
  subtotal's heading can lose its "total". The export has them whole.
- Two Unicode spellings of one name are two categories that look alike. For example, the "é" of
  "Café" can be one character, or an "e" followed by an accent.
- Records can't come from standard input, which is where the keys are read.
