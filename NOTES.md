# Notes

## Open questions
- **Is guarding against one subtraction enough?** SPEC.md asks for no more, but two hidden cells that add up to 2 are both 1, and several rows taken together can give a cell away. The program takes the safer side, and hides enough that every hidden count has a second possible value. That can hide more than SPEC.md's rule alone would.
- **Do totals count as published counts?** Taken as yes. A small total is hidden, and the totals' own row and column are protected like any other.
- **What does it mean to "reveal more"?** Taken as: more records are in cells whose count is shown.

## Rules that must always hold
1. No published count is above zero and below the threshold.
2. No row or column with a published total has exactly one hidden cell.
3. Every original record contributes to exactly one cell, however the groups are nested.
4. Every published count is the true count.
5. No hidden count can be worked out exactly by adding and subtracting the published ones, even with the help of the group definitions.
6. A suggested merge reveals just what it promised.
7. My records are never overwritten, and my groups are never lost without my being told.
8. A hidden count is on the screen only after I press `v`, and is never in the export.

## Other rules
- Categories are trimmed, and otherwise compared exactly, so "Noise" and "noise" are two. An empty one is counted as "(blank)".
- Column names ignore case. A file with a damaged row, or no records, is refused whole.
- The threshold is 5 at first, and at least 2. One given by `--threshold` is saved like any other. The export doesn't state it.
- Totals are hidden to cover a small count only when no ordinary cells will do. An open group has no subtotal.
- At each level, groups come before categories, and each are in order of name.
- A new group is merged. Its name can't be that of another group in its tree, and it ends when its last member leaves.
- A heading that would repeat another, or "Total", gets "(group)" or "(category)" after it.
- A suggestion merges an open group, or two lines that are directly in the same group. The 20 that reveal the most records are offered. In a large table only the likeliest merges are tried.
- The screen's "counts" are the cells that aren't zero, leaving out totals.
- Groups are saved by column name, so they apply to any file with that column. A grouped category with no records stays in the tree, but isn't in the table or the export.
- A groups file is refused if it has a column twice, a group has no name, two groups of one tree have the same name, or a merged group has no members.
- A groups file that can't be read, or that something else has changed, is never saved over. Groups that can't be saved are printed at exit, with exit code 1.
- An export is refused if its audit can't find a second value for every hidden count. Only a bug could cause that.
- Undo lasts until the program ends. An export asks before it replaces a file, and creates the groups file first if there's none.
