# Reviews

## 2027-01-08, of 2dadaef

**No bug found.**

### What was tried

All of it was on the built page, in Chromium.

- The ticket's seven cases, and the extremes: one potato, equal potatoes, and 1,000 at 0.01 g and 5,000 g.
- 1,461 random harvests by both rulers, at the suggested range and at every range that leaves up to twelve peaks. Their 46,000 "Divide them at" lines were compared with a vine that was worked out separately. Each weight was within a step of its dip's bottom, or on a floor under a millionth of a bell high. A line was missing only where README.md says so, for peaks that are 0.01 g apart. The peaks' counts added up, and the second opinion matched the switch.
- 5,170 settings of the slots against separately worked boundaries, and the number of peaks in 1,034 verdicts.
- Odd lists and files: a byte order mark, UTF-16, bare carriage returns, a heading, quotes, the same file twice, and 400,000 lines, which took 14 s to be refused. Also two tabs, a reload, and full storage, of which the page warns.
- Drags that leave the canvas or are undone, touch, phone widths, and the figures painted on the stakes, which matched the line.

### For the owner to decide

README.md gives each of these as a limit, and none breaks a ticket. The first two are by grams, at the suggested range.

1. **Should a giant make the dividing weight coarser?** Tip every whole gram from 96 to 112 and from 117 to 133, three times over, and then `800`. There are two sizes of 51 potatoes, with a clear gap between them. The page says "Divide them at 110 g", so six to nine of the small ones go in the big ones' bag. Any of 113 g to 116 g would part them exactly.
2. **Should a size's name be finer when the dividing weight falls outside the names?** Tip ten each of `99` and `104`, and then `800`. The page says that the sizes are near 99 g and 100 g, and "Divide them at 102 g". The weight is right, but it reads as if both sizes go in one bag.
3. **Which bag gets a potato that weighs exactly the dividing weight?** The figures are round, so it's common on kitchen scales. The bins send it to the heavier side, but the line and the legend don't say.

The limits that you've already settled still give a wrong answer without a warning, and need no new decision. `1 200` and `85,25,90,75` are read as two and four potatoes, and numbering from `4.` becomes potatoes. Weights of 4, 5 and 6 ounces, turned into grams, are called three sizes, and now get dividing weights too.

## 2027-01-08, of c620451

**One bug found.** Here `200`×8 means eight potatoes of 200 g.

### The bug: where many potatoes weigh the same, one giant blurs two sizes into one

**Right answer.** Each harvest below is two sizes and a stray. README.md says that the suggested range leaves out far outliers, and that "however far off a giant is, it ends at most a sixth past that rule". Without its giant, the page calls each one two sizes by either ruler. It does so with the giant too, if the range by grams is ended at 25 g.

**What the page does,** at the suggested range:

1. Tip ten each of `90`, `95`, `100`, `105` and `110`, then `190`×2, `200`×8, `210`×2 and one `1800`.
   - By grams, it says "It looks like one size", of 62 potatoes near 120 g, though none weighs between 110 g and 190 g. There's no dividing weight. The range ends at 280 g, where without the giant it ends at 10 g.
   - By proportion it's one size too, with the range ending at 45% in place of 3.6%. So no second opinion warns her.
   - With four each of `190`, `200` and `210` as the twelve, both rulers are right, and the ranges end at 10 g and 3.6%.
2. As if on 25 g scales, tip `25`×10, `50`×60, `75`×5, `175`×3, `200`×6, `225`×3 and one `1000`.
   - By grams, it's one size of 87 potatoes near 48 g, with no dividing weight. By proportion it's right, so there is a second opinion.
   - The range ends at 25 g with no giant, at 50 g with this one, at 70 g with `1500`, and at 220 g with `5000`.

It isn't rare on coarse scales. I made up harvests of 80 potatoes at 50 ± 10 g and 15 at 180 ± 20 g, and rounded them to 25 g. All 100 were two sizes by grams, and adding one `1500` turned 39 of them into one size. Rounded to 10 g or 1 g, none turned.

### What was tried

All of it was on the built page, in Chromium, and apart from the bug and the questions below, nothing was wrong.

- The suggested range with many ties, with and without a giant, and with nine and ten far potatoes. Also evenly spaced harvests of up to 1,000.
- About 12,000 random actions on sacks, lists, rulers, sliders, sketches and the ledger, with and without motion, while the window was resized. After each, the thumbs matched their readings, and the ledger added up and kept its order. A sketch had the humps of the belt that it set, and nothing panicked.
- Jiggling and switching rulers while potatoes were falling. The painted counts then matched the ledger, and each of 90 potatoes had the right caption by either ruler.
- Editing an earlier entry, undoing a deleted list, 36 odd lists, empty and Latin-1 files, a damaged saved list, and storage that's denied.
- Dark mode, widths from 320 pixels, and speed. Tipping 1,000 potatoes took about 0.6 s.

### For the owner to decide

1. **Should one weight that's off the scales' marks undo the guess of their step?** `75`×30, `100`×60 and `125`×30 are one size. Add one `110`, as when she reads between two marks, and by grams it's three sizes, to be divided at 85.5 g and 114.6 g. The second opinion does say one. README.md says that the step is guessed, but warns only of ounces and steps over 25 g.
2. **Should the page fit a screen under 355 pixels wide?** With an unwashed sack, it scrolls sideways by 35 pixels at 320, and by 11 at 344. It fits at 360, and the tickets ask only for 390.
