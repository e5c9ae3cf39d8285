# Reviews
The four bugs below have since been mended, as has the counting of empty rows.

## 2027-01-08, at 95e9833
Two bugs were found. Neither puts a wrong or unprotected count in an export.

### Bug 1: with many groups, subtotals freeze the program, and a search takes minutes
The input is 400,000 records in 10,000 blocks by 20 types, with the blocks in 2,500 open groups of
four, as a city's blocks are in its tracts. Make it with this, run `tmp/main in.csv`, and press `t`.

```python
import json, random
random.seed(1)
draw = lambda n: random.choices(range(n), [1 / (i + 1) for i in range(n)], k=400_000)
rows = "".join(f"P {p},T {t}\n" for p, t in zip(draw(10_000), draw(20)))
open("in.csv", "w").write("neighborhood,type\n" + rows)
tree = {"branches": {f"P {p}": [f"D{p % 2500}"] for p in range(10_000)}}
json.dump({"threshold": 5, "trees": {"neighborhood": tree}}, open("groups.json", "w"))
```

It should take seconds at most. Subtotals add only a quarter more rows, and README.md gives about 10 s
for suggestions and 3 s for an export with 10,000 rows. The program took:

| | Subtotals off | Subtotals on |
|-|-|-|
| Opening | 0.2 s | 13 s |
| An export | 0.8 s | 15 s |
| Suggestions | 1.4 s | 167 s |

`t` itself held the screen for 16 s, and `+` afterward for 10 s, during which Ctrl-C had to wait.
With the same records in 200 groups, `t` took 0.1 s and suggestions 2.5 s. In 1,000 groups, they took
5 s and 66 s.

### Bug 2: a hidden grand total is on the screen without `v`
The input is 12 records of `Ash,Noise` and one of `Bay,Pothole`, at a threshold of 5. The table hides
the grand total as `×`, since it would give Bay's count away.

It shouldn't be shown until `v` is pressed. That's rule 8 of NOTES.md, whose one exception is saying
which counts are small. But the top line reads "92% of 13 records shown", above Ash's total of 12.
README.md warns that the summary is worked out from hidden counts, but this is the hidden count itself.
The export is right. If the owner wants this, rule 8 should say so.

### Gaps for the owner to decide
README.md names these two, and an earlier ticket accepted them.
- **A reader who has the program can recover a small count.** With Noise, Pothole and Trash, take Ash
  (4, 13, 12), Bay (6, 11, 12) and Cove (14, 10, 13). Nine tables fit the export, but at a threshold of
  5 the program gives that export only for the true one. So Ash had 4 Noise requests.
- **Two exports undo each other.** Ash (3, 20), Bay (30, 40) and Cove (6, 7) publishes Bay's 30. With
  Ash and Bay merged, it publishes their 33. Nothing on the screen warns of this.

README.md and NOTES.md don't name these two.
- **A damaged file that's still valid CSV is counted without a word.** One cut short in its last cell,
  as `A,No` for `A,Noise`, gets a type "No". Two files joined together get a neighborhood called
  "neighborhood", from the second header. Each such name is published in the definitions.
- **A spreadsheet's empty rows are records.** Seven lines of just `,` add 7 to the grand total, under
  "(blank)".

### What was tried, and held
All of it was through the built program, on a terminal.
- About 54,000 drawn files of up to 30 by 30, with nested groups on both axes, thresholds of 2 to 10,
  shares, and mostly subtotals. Each export's counts, shares and definitions matched a separate
  count, no zero was hidden, and none was refused. Up to 14 by 14, a separate search found a second
  value for each small count, no total hidden where ordinary cells would have covered everything, and,
  with subtotals, no cover in the Total row that could be spared.
- 840 sessions of 150 random keys, with resizing down to 1 by 1, pastes, the mouse, and wide or odd
  names. There was no panic, and the saved groups always opened and exported again.
- A byte-order mark, CR line ends, stray quotes, Latin-1, UTF-16, control characters, formulas, and
  categories called "Total", "hidden" and "North total". Each was counted rightly or refused.
- The export or the groups named through hard, symbolic and dangling links, as a folder, or in a
  missing folder, and two sessions on one groups file. Nothing was overwritten or lost unannounced.
- Sparse and dense tables of up to a million records. Escape and `q` stopped a long search at once.

## 2027-01-08, a second review, at 77af639
Two more bugs were found. Neither puts a wrong or unprotected count in an export. The code hasn't
changed since the review above, so its bugs are still open.

### Bug 1: the program takes groups for saved when they aren't, and loses them at exit
1. Run `tmp/main examples/requests.csv`. Press Space twice and `g`, and name the group East.
2. Meanwhile, replace groups.json with `{"threshold":5,"trees":{}}`, as a sync tool or a checkout
   might put back an older copy.
3. Press `+`. The screen rightly says "Groups not saved: something else has changed the groups file".
4. Press `-` or `u`, and then `q`.

East is still on the screen and in no file. So the warning should stay, and the groups should be
printed at exit, with code 1. NOTES.md says "my groups are never lost without my being told" (rule 7),
and "Groups that can't be saved are printed at exit". That does happen if `q` comes right after step 3.

Instead the warning goes away, just as when a save has worked. The program exits with 0 and prints
nothing, and the next session has no East. With `q`, or `e` and `q`, right after step 2, there's never
a warning at all. Nor is there if the file is deleted, and the next key is `q`.

### Bug 2: a sparse table takes seconds for each change, and most of a minute for a search
The input is 35,000 records in 500 rows by 1,000 types, with no groups and no subtotals. Each type is
in just one row, as when the rows are the offices that handle them, and every other type is rare.

```python
rows = "".join(f"P {t // 2},T {t}\n" * (3 if t % 2 else 20 + t % 97) for t in range(1000))
open("in.csv", "w").write("neighborhood,type\n" + rows)
```

Opening it and changing it should take a moment, and a search a few seconds. README.md gives 4 s for
suggestions in a table twice as large. The program took:

| | This file | With its types shuffled among the records |
|-|-|-|
| Opening, `+` or an export | 5 s each | under 0.2 s each |
| Suggestions | 40 to 65 s | 1.4 s |

Moving down to the next suggestion also held the screen for 5 s, and Ctrl-C after accepting one waited
4 s. With `range(2000)`, which is 70,000 records, nothing appeared for 77 s. A table of 1,000 by 1,000
with each row's records in one or two neighboring columns took 5 s to open, and 31 s to search.

### Gaps for the owner to decide
- **A total is sometimes hidden for nothing.** README.md says that the program doesn't always hide the
  fewest. With Noise and Pothole, Ash (0, 3), Bay (0, 14) and Cove (26, 2) hides Bay's 14 and Bay's
  total, though Ash and Cove cover each other. Of 5,895 drawn tables of up to 5 by 4, with many zeros
  and small counts, 1,087 had a hidden cell that could simply be shown, 47 such a total, and one such a
  grand total.
- **Long names that begin alike look the same in the table.** "Noise - Residential Day" and "Noise -
  Residential Night" are both headed "Noise - Residentia…", even in a terminal 200 wide that's mostly
  empty. The export has them whole.
- **Records can't come from standard input, and the message doesn't say so.** `cat in.csv | tmp/main
  /dev/stdin` ends with "can't use the terminal: the path or the operation is invalid".

### What was tried, and held
All of it was through the built program, on a terminal.
- 300 sessions of about 60 drawn actions, typed ahead: group, move, merge, rename, dissolve, undo, redo,
  `t`, `v` and the threshold, with restarts after SIGHUP, SIGTERM and SIGKILL. At 9,000 points, the
  tree, cells, summary and legend on the screen, and the export, matched a separate model.
- In 60 drawn tables of up to 77 by 20, `S` on each row and column never beat the best that `s` offered.
- Records through a pipe a byte at a time, records replaced during a session, an export given as the
  records, the terminal closed just after an edit, and keys pasted or typed into dialogs.
- Tables of 20 by 10,000 and of 2,000 by 40, and 2,500 merged groups. Each opened within a second, and
  was searched within 10 s.
