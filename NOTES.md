# Notes

## Open questions
- **Is guarding against one subtraction enough?** SPEC.md asks for no more, but two hidden cells that add up to 2 are both 1, and several rows taken together can give a cell away. The program takes the safer side, and hides enough that every hidden count has a second possible value. That can hide more than SPEC.md's rule alone would.
- **Do totals count as published counts?** Taken as yes. A small total is hidden, and the totals' own row and column are protected like any other.
- **What does it mean to "reveal more"?** Taken as: more records are in cells whose count is shown.

## Rules that must always hold
1. No published count is above zero and below the threshold.
2. No row or column with a published total has exactly one hidden cell.
3. Every original record contributes to exactly one cell, however the groups are nested.
4. Every published count is the true count.
5. No hidden count can be worked out exactly by adding and subtracting the published ones.
6. A suggested merge reveals just what it promised.
7. My records are never overwritten, and my groups are never lost without my being told.
