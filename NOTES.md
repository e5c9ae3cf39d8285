# Notes

## Open questions
None.

## Rules that must always hold
1. No published count is above zero and below the threshold.
2. No row or column with a published total has exactly one hidden cell. Nor has any sum that subtotals add, counting its result: in each column, a subtotal is the sum of the rows and subtotals directly under it, and the Total row of those at the top level.
3. Every row after the header that has anything in it is one record, and no other row is. Every record contributes to exactly one ordinary cell, however the groups are nested, and is counted once in the grand total.
4. Every published count is the true count. A subtotal's is that of its group's records.
5. No hidden count can be worked out exactly by adding and subtracting the published ones, subtotals included, even with the help of the group definitions.
6. A suggested merge reveals just what it promised, and stopping a search changes nothing.
7. My records are never overwritten, my groups are never lost without my being told, and a groups file that something else changed is never saved over.
8. A hidden count is on the screen only after I press `v`, and is never in the export. The screen may say which counts are small, even at a threshold of 2, where each of them is 1.
9. No reader can work out from an export, by adding and subtracting with the help of its definitions, that a category has exactly some number of records below the threshold.
10. Every share that's given is the true count as a percentage of its row's true total, to one decimal place, with a half rounded up.
11. Shares tell a reader nothing that the table of counts doesn't. A hidden count has no share, and if a row's total is hidden, only its zeros have one. Every other cell has its share.
12. With `--shares`, the table of counts and the definitions are exactly what they would be without it.
13. Records with no empty rows give exactly the export that earlier versions gave, with the same groups and options, since two different tables of the same records can undo each other. That includes the choice among equally good covers.

## Other rules
- Categories are trimmed, and otherwise compared exactly, so "Noise" and "noise" are two. An empty one is counted as "(blank)".
- Column names ignore case. A file with a damaged row, or no records, is refused whole.
- A blank line is skipped, and so is a row whose cells are all empty once trimmed, however many it has, even above the header. An error's row number counts both, as a spreadsheet does. An error in the CSV itself, such as a stray quote, gives its line in the file.
- The threshold is 5 at first, and at least 2. One given by `--threshold` is saved like any other. The export doesn't state it.
- Totals and subtotals are published counts. A small one is hidden, and the totals' own row and column are protected like any other.
- A row's, subtotal's or column's total that equals the number of categories listed under it is hidden and covered, as a small count is. Only categories that have records count, at any depth of the group. On the screen it's `×` unless it's also small, and it's one of the hidden totals.
- Enough is hidden that every hidden count has a second possible value, however many subtractions a reader makes. That value may differ by only 1.
- Covers aren't chosen at random, and earlier exports aren't remembered.
- Totals, even the grand total, are hidden as cover only when no ordinary cells will do.
- In a table with subtotals, a count's cover comes from ordinary cells if they will do, then from the totals of ordinary rows, then from subtotals, and from the Total row only if nothing else will. No cover in the Total row could be spared by hiding more elsewhere.
- `t`, in either tree, turns subtotals on or off for the rows, and can be undone. They're off at first, and in groups saved before there were any. The setting is saved with the groups of the rows' field, and is kept but does nothing while that field gives the columns.
- With subtotals on, the table's title says "Subtotals", and each open group has one just after its last member, unless it has no records or is inside a merged group. If no group gets one, the table, suggestions and export are as with subtotals off.
- North's subtotal is headed "North total", with " (subtotal)" after it if that would repeat another row's heading. The export's definitions don't mention subtotals.
- Subtotals stand out on the screen. Selecting a group highlights its members, its subtotal and those inside it, and turns to the page that has its subtotal.
- At each level, groups come before categories, and each are in order of name.
- A new group is merged. Its name can't be that of another group in its tree, and it ends when its last member leaves.
- A heading that would repeat another, or "Total", gets "(group)" or "(category)" after it.
- To "reveal more" is to have more records in cells whose count is shown.
- A suggestion merges an open group, or two lines that are directly in the same group. The 20 that reveal the most records are offered. In a large table only the likeliest merges are tried.
- A suggestion keeps the subtotals setting, and never merges all the rows of a group that has a subtotal into one.
- Opening, a change and an export should take about a second each, and suggestions about ten, even in a sparse table or with thousands of subtotals. README.md gives the shapes and times of tables that take longer.
- A search that takes more than 0.3 s says "Searching". Within a second, Escape then goes back to the table as it was, and `q` or Ctrl-C ends the program. Other keys are ignored until it's over, and a stopped search's suggestions never appear. Keys typed during a quicker search act on its result.
- While the table or preview on the screen hides its grand total, and `v` is off, the top line leaves that number out: "92% of records shown". The percentage and the suggestions' figures stay.
- The screen's "counts" are the cells that aren't zero, leaving out totals and subtotals, as its records shown do. Each hidden count of a subtotal is one of the hidden totals.
- Groups are saved by column name, so they apply to any file with that column. A grouped category with no records stays in the tree, but isn't in the table or the export.
- A groups file is refused if it has a column twice, a group has no name, two groups of one tree have the same name, or a merged group has no members.
- The groups file is looked at after each key, twice a second, and at exit. One that was deleted is written again, and one that can't be read is never saved over. If there never was one, only looking makes none.
- The screen says "Groups not saved" for as long as the file doesn't hold the threshold and both trees that are on the screen. If it still doesn't at exit, they're printed, with exit code 1, even if nothing was edited. A file that something else changed raises no warning while it holds them.
- With `--shares`, the shares are a second table between the counts and the definitions, with a blank line on each side. Its rows, columns and headings are the counts', with " (% of row)" after the first heading. A cell with no share is empty.
- `--shares` isn't saved, and changes nothing on the screen or in the suggestions.
- An export that has any character outside ASCII begins with a UTF-8 byte-order mark, for Excel. Any other has none.
- An export is refused if its audit can't find a second value for every hidden count. Only a bug could cause that.
- Undo lasts until the program ends. An export asks before it replaces a file, and creates the groups file first if there's none.
