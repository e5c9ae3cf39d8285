# Notes

## Rules that must always hold
1. No published count, subtotal or total is above zero and below the threshold.
2. No row or column with a published total has exactly one hidden cell, and that includes the totals' own row and column. Nor has any sum that subtotals add, counting its result: in each column, a subtotal is the sum of the rows and subtotals directly under it, and the Total row of those at the top level.
3. Every row after the header that has anything in it is one record, and no other row is. Every record contributes to exactly one ordinary cell, however the groups are nested, and is counted once in the grand total.
4. Every published count is the true count. A subtotal's is that of its group's records.
5. By adding and subtracting an export's counts and subtotals, even with the help of its definitions, no reader can work out a hidden count, or that a category has exactly some number of records below the threshold. There's always a second possible value, though it may differ by only 1.
6. A suggested merge reveals just what it promised, and stopping a search changes nothing.
7. My records are never overwritten, my groups are never lost without my being told, and a groups file that something else changed is never saved over.
8. A hidden count is on the screen only after I press `v`, and is never in the export. The screen may say which counts are small, even at a threshold of 2, where each of them is 1.
9. Every share that's given is the true count as a percentage of its row's true total, to one decimal place, with a half rounded up.
10. Shares tell a reader nothing that the table of counts doesn't. A hidden count has no share, and if a row's total is hidden, only its zeros have one. Every other cell has its share.
11. With `--shares`, the table of counts and the definitions are exactly what they would be without it.
12. Records with no empty rows give exactly the export that earlier versions gave, with the same groups and options, since two different tables of the same records can undo each other. That includes the choice among equally good covers, which is never random and doesn't depend on earlier exports.

## Other rules
### Records
- Categories are trimmed, and otherwise compared exactly, so "Noise" and "noise" are two.
- Column names ignore case. A file with a damaged row, or no records, is refused whole.
- A blank line is skipped, and so is a row whose cells are all empty once trimmed, however many it has, even above the header. An error's row number counts both, as a spreadsheet does. An error in the CSV itself, such as a stray quote, gives its line in the file.

### What's hidden
- The threshold is at least 2. One given by `--threshold` is saved like any other. The export doesn't state it.
- When a total is compared with the number of categories under it, only those that have records count.
- A count's cover comes from ordinary cells if they will do, and otherwise from totals, even the grand total. In a table with subtotals, those go in order: the totals of ordinary rows, then subtotals, and then the Total row, where no cover could be spared by hiding more elsewhere.

### Groups and subtotals
- At each level, groups come before categories, and each are in order of name.
- A group's name can't be that of another group in its tree. A group ends when its last member leaves.
- A heading that would repeat another, or "Total", gets "(group)", "(category)" or "(subtotal)" after it.
- `t` works from either tree, and can be undone. Subtotals are off at first, and in a groups file that doesn't mention them. The setting belongs to the rows' field, and is kept but does nothing while that field gives the columns.
- An open group gets no subtotal if it has no records or is inside a merged group. If no group gets one, the setting does nothing to the table, the suggestions or the export.
- Undo lasts until the program ends.

### Suggestions
- To "reveal more" is to have more records in cells whose count is shown.
- A suggestion merges an open group, or two lines that are directly in the same group. It never merges all the rows of a group that has a subtotal into one.
- The 20 that reveal the most records are offered. In a large table only the likeliest merges are tried.
- A search that takes more than 0.3 s says "Searching". Keys other than Escape, `q` and Ctrl-C are then ignored until it's over, and a stopped search's suggestions never appear. Keys typed during a quicker search act on its result.

### The screen
- The screen's "counts" are the cells that aren't zero, leaving out totals and subtotals, as its records shown do. Its "hidden totals" are all the hidden cells of totals and subtotals.
- A small count is drawn as small, even if it's also a total that equals its number of categories.
- While the table or preview on the screen hides its grand total, and `v` is off, the top line has just the percentage: "92% of records shown".
- With subtotals on, the table's title says "Subtotals", and the subtotals stand out. Selecting a group highlights its members, its subtotal and those inside it, and turns to the page that has its subtotal.
- Opening, a change and an export should take about a second each, and suggestions about ten, even in a sparse table or with thousands of subtotals. README.md gives the shapes and times of tables that take longer.

### The groups file
- Groups are saved by column name, so they apply to any file with that column. A grouped category with no records stays in the tree, but isn't in the table or the export.
- A groups file is refused if it has a column twice, a group has no name, two groups of one tree have the same name, or a merged group has no members.
- The file is looked at after each key, twice a second, and at exit. One that can't be read is never saved over. If there never was one, only looking makes none.
- It holds my groups if it has the threshold and both trees that are on the screen, whoever wrote it. If it doesn't, I'm told even though I edited nothing.

### The export
- An export asks before it replaces a file, and creates the groups file first if there's none.
- Its definitions don't mention subtotals.
