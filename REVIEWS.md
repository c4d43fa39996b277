# Reviews

## 2027-01-08, of 2dadaef

**No bug found.**

### What was tried

All of it was on the built page, in Chromium.

- The ticket's seven cases, and the extremes: one potato, equal potatoes, and 1,000 at 0.01 g and 5,000 g.
- 1,461 random harvests by both rulers, at the suggested range and at every range that leaves up to twelve peaks. Their 46,000 "Divide them at" lines were compared with a vine that was worked out separately. Each weight was within a step of its dip's bottom, or on a floor under a millionth of a bell high. A line was missing only where README.md says so, for peaks that are 0.01 g apart. The peaks' counts added up, and the second opinion matched the switch.
- 5,170 settings of the slots against separately worked boundaries, and the number of peaks in 1,034 verdicts.
- Odd lists and files: a byte order mark, UTF-16, bare carriage returns, a heading, quotes, the same file twice, and 400,000 lines, which took 14 s to be refused. Also two tabs, a reload, and full storage, of which the page warns.
- Drags that leave the canvas or are undone, touch, phone widths, and the figures painted on the stakes, which matched the line.

### For the owner to decide

README.md gives each of these as a limit, and none breaks a ticket. The first two are by grams, at the suggested range.

1. **Should a giant make the dividing weight coarser?** Tip every whole gram from 96 to 112 and from 117 to 133, three times over, and then `800`. There are two sizes of 51 potatoes, with a clear gap between them. The page says "Divide them at 110 g", so six to nine of the small ones go in the big ones' bag. Any of 113 g to 116 g would part them exactly.
2. **Should a size's name be finer when the dividing weight falls outside the names?** Tip ten each of `99` and `104`, and then `800`. The page says that the sizes are near 99 g and 100 g, and "Divide them at 102 g". The weight is right, but it reads as if both sizes go in one bag.
3. **Which bag gets a potato that weighs exactly the dividing weight?** The figures are round, so it's common on kitchen scales. The bins send it to the heavier side, but the line and the legend don't say.

The limits that you've already settled still give a wrong answer without a warning, and need no new decision. `1 200` and `85,25,90,75` are read as two and four potatoes, and numbering from `4.` becomes potatoes. Weights of 4, 5 and 6 ounces, turned into grams, are called three sizes, and now get dividing weights too.
