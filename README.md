# The Potato Sorting Belt

Did you really grow two sizes of potato, or is it just the bins? On this page a harvest rides a belt and drops into crates, making a histogram. Change the slots, and humps come and go. Under the crates, each peak grows a root that's as long as the smoothing it survives.

It's written in Stet, whose pages are experimental. It has only been tried in Chromium.

    stet run --watch                  # serves the page, and prints its address
    stet prove --thorough
    stet test --thorough --scripts    # needs Node 22.15 or later, and Chromium

## Using it

- **Pick a sack,** or press **Weigh your own** to type, paste or add a file of weights in grams. Your list is kept in the browser, and is the same in every tab. The sacks are made up, so you can **wash** one to see what was really planted.
- **Choose a ruler.** **By grams** suits sizes that scatter by about as many grams as each other. **By proportion** suits a harvest whose big potatoes scatter more than its small ones, or one with a giant.
- **Bag the sizes apart** where the verdict says to divide them. A red stake stands at each of those weights, and a potato of exactly that weight goes in the heavier bag.
- **Set the slots** with the sliders, with **Jiggle**, by dragging the piles sideways, or by picking one of the twelve sketches.
- **Test the roots** with the slider, or with a mouse by dragging in the soil. Escape undoes a drag.
- **Point at or tap** a potato, a bin or a root to name it. The ledger has the figures as tables.

The page fits screens from 320 pixels wide. On a phone, the switch and the verdict are right under the picture, and the sliders come after them. A small sketch of the piles is just above **Bin width**, and follows the slots.

## The rules

1. Every potato lands in exactly one bin.
2. A weight on a boundary goes to the heavier side. Weights are whole hundredths of a gram, so this is exact.
3. A peak is called sturdy only if it persists across the stated range of smoothing, on the ruler that's chosen.
4. Switching rulers never adds, drops or alters a potato, and the second opinion is exactly the verdict that you get on switching.
5. Each dividing weight lies in the dip that it's for, and strictly between the names of the peaks on either side, on the ruler and at the range that are shown.
6. Ties never stop a far giant from being left out of the suggested range.
7. Bags sorted at the dividing weights hold just the potatoes that the peaks count. An end bag also holds any strays beyond it.

All but rule 4 hold by either ruler.

The brief left these open, and this is what was decided. They're put in grams here, and the next section says what differs by proportion.

- Smoothing is a Gaussian kernel estimate, at 20 to 60 levels that are each about an eighth heavier than the last. "Persists" means at each of those levels. Peaks on neighboring levels are the same peak if each is the other's nearest. A peak that has slid too far for that goes on from the nearest unmatched one that stood on its hill.
- The stated range begins at the lightest level, and you choose where it ends. The suggested end is Scott's rule of thumb, leaving out far outliers, and raised to the step of coarse scales, up to 25 g. Ten or more outliers on one side could pass for two sizes, so it's also raised to what they would get alone. It goes no further than the last level, which is at a third of the harvest's spread, or half a step of the scales if that's more.
- A far outlier is beyond a quartile by over three times the length between the quartiles. If they're the same weight, that length is taken to be the median gap from it to the potatoes of other weights, but no more than the fifth largest gap of all. It's then at least a step of the coarsest scales that have that weight.
- There's one suggested range for the whole harvest. So a wide size can blur two light ones together, one variety with a long heavy tail can pass for two, and nine or fewer far potatoes can be split into strays.
- The step of your scales is guessed, and you aren't asked for it. Steps over 25 g, and ounces turned into grams, aren't recognized, so on such scales each mark can pass for a size. One weight that's off the marks undoes the guess too. So 30 potatoes of 75 g, 60 of 100 g and 30 of 125 g are one size, but with one more of 110 g they're three by grams.
- A sturdy peak also needs five potatoes. Otherwise one giant, whose peak lasts a long way, would be a size of its own. Such a peak is called a stray.
- A peak's name is its weight, rounded. The step begins as the slots' sliders' step, and is made ten times finer for as long as it's over a tenth of the weight. Peaks that last through the range and would share a name are then made finer until they differ, but never finer than 0.01 g. So is one whose name would be on a dividing weight or past it, until it's on its own side. The name is the same in the verdict, on the root, in the captions and in the ledger.
- A peak is placed only to within about a twentieth of the smoothing, so a very light one's name can be finer than it's known. Beside a giant, a size of a gram or two can even be placed at 0 g or below. It's then named 0.01 g.
- A sturdy peak's pennant goes on the tallest hump between its two valleys.
- With up to three sizes, each one's root has its name by the dashed line. Names that are crowded lean apart, each on a string from its root's knot, and take the place of any mark of depth that they would cover. The line's tag moves along it if it would hide a size's knot. Strays, and four or more sizes, are named only where there's room.
- The belt takes up to 1,000 potatoes, of 0.01 g to 5,000 g. A list is either refused with a reason, or read whole and exactly. Nothing is skipped or rounded.
- A comma is refused as unclear where it could be a decimal mark. That's after an entry of all digits, if the word has just two entries, as `85,25` does, or if the next entry in the word is a single digit, with or without `g`. The advice quotes the first such pair, so `120,85,5,90,5` is refused for `85,5`. Two commas together count as one, and a comma followed by a space is a plain separator.
- A list is refused as numbered if three lines in a row begin with the entries 1, 2 and 3, in that order, and each holds a further entry. `1.` counts as 1. A blank line doesn't break the row, and nor does any other line with no entry, such as a spreadsheet's `,`. This advice comes before any other.
- No other guess is made about a list. `1 200` is two weights, even with a no-break space, `1.200` is 1.2 g, `85,25,90,75` is four weights, and numbering of any other form is taken for potatoes. The only warning is the dialog's count and range.
- A saved list that's refused stays in the dialog, as you typed it.

Sturdy doesn't mean statistically significant. Luck can make a sturdy peak, and close sizes can pass for one.

### The two rulers

- The page opens by grams. Your choice stays when another harvest is tipped, but not after a reload. Switching keeps the potatoes, washed or not, and goes to that ruler's first setting of the slots and its suggested range. It also ends a drag. Pressing the ruler that's already chosen does nothing.
- The verdict says which ruler it's by. If the other ruler, at its own suggested range, finds a different number of sturdy peaks from those shown, a second opinion says so, with a button that switches. Only the numbers are compared, so two rulers that find different pairs of sizes don't disagree.

By proportion, 20 g to 40 g is as long as 200 g to 400 g. The rules above are measured along that ruler, with these differences:

- A bin's width is a whole percent, from about a fiftieth of the harvest's length to about two fifths, and never under 1%. A harvest that's shorter than from 100 g to 120 g counts as that long, as one that spans under 10 g counts as 10 g by grams. That leaves room for twelve different sketches.
- The starting point is a boundary, in whole grams, from 100 g to under one width above that. So at 1% it can only be 100 g, and at a few percent a drag moves in jumps.
- Going up from there, each boundary is the last times 1 plus the width, rounded up to 0.01 g. Going down, it's the last divided by the same, rounded down to 0.01 g, and 0.01 g where that would be 0 g. These are exactly the boundaries that you read and that sort. Among potatoes of about a gram or less, the rounding makes bins uneven, so a hump can be just a wider bin, and the piles can stand off the vine.
- Smoothing is stated in percent. At 20%, a bell's standard deviation is the length from 100 g to 120 g. Each level is a round percent, and none is under 0.1%, so two sizes that are within 0.2% of each other can't be told apart.
- On coarse scales, the levels and the suggested range reach at least half the length from the fifth lightest potato, or the heaviest among fewer, to one step above it. That takes the place of raising the suggestion to a whole step. So five very light potatoes on coarse scales can blur the heavy sizes. If outliers don't fit the step of the rest, the suggestion also allows for that step, from the fifth lightest of the rest.
- A peak is named in grams, beginning from the step of the sliders by grams. Its weight is first rounded to 0.01 g, so two peaks that are closer than that can share a name.

### Where to divide

The verdict gives one dividing weight for each dip in the vine between the lightest size and the heaviest, lightest first. So a stray between two sizes has one on each side, and a stray beyond them adds none. With no such dip, or more than three, there's no line. The weights are in grams by either ruler. They follow the harvest, the ruler and the range, and never the slots.

- A dip's bottom is found to the nearest 0.01 g. If it's flat, the roundest weight on it is taken, nearest to its middle.
- The figure begins from the step that a peak's name would have at the bottom, and is within one such step of it. It's the nearest multiple that will do, and if none will, the step is made ten times finer.
- A figure will do if it's between the dip's two peaks, and nearer to the bottom than to either of them. At 0.01 g, it only has to be between them.
- At the first step, it also has to be between the peaks' names, so sizes at 106 g and 116 g that are called 110 g and 120 g are divided at 111 g. At a finer step, that only decides among the three nearest multiples. So where a name is rounded right past the bottom, the figure stays by the bottom, and the name is made finer: sizes at 99 g and 104 g aren't called 99 g and 100 g.
- If that figure would put a potato in the wrong bag, it's chosen again in the same way from the weights that wouldn't, and the names have no say. If none of those is within a step of the bottom, the nearest of them stands in for the bottom. That happens on a flat bottom that's full of potatoes, since the counts are parted at its light end.
- If no weight in a dip fills the bags rightly, there's no line. For instance, by proportion two peaks of a few grams or less can be just 0.01 g apart.

A stake's sign is on the plank, below every count and pennant, and takes the place of any figure of the ruler that it would cover. Its point is at its weight. Stakes that are crowded lean apart, so that each sign can be read.

## What's proved

These hold for every input and by either ruler, whenever the functions return. It isn't proved that they never panic. By proportion, what's said of smoothing, peaks, pennants and dips is proved of places on the ruler. Turning a weight into its place, and back into grams, is only tested.

Each level of smoothing has a *curve*, and the vine is the one at the end of the range. A peak's *hill* is the stretch of its curve from the valley on one side to the valley on the other.

**Typed weights.** Each entry becomes one potato, in order, of exactly the weight that was typed. Only separators and the unit `g` are passed over. A list is accepted exactly when it has 1 to 1,000 entries, all of them weights that the belt takes, no unclear comma and no numbered lines. Just the lists with such lines are refused as numbered, whatever else is wrong with them.

**Bins.**

- Rules 1 and 2. The piles add up to the harvest, and the bins have the chosen width, line up with the starting point and leave no gaps.
- By proportion, each boundary is exactly the one that's worked outward from the starting point, with the rounding given above, and none is 0 g. The width is a whole percent, and the starting point is whole grams, from 100 g to under one width above that.
- Each crate has its bin's count, and each potato is sent to its own bin's crate.
- In a row of heights, every hump is found and nothing else is. A flat top is one hump.

**Smoothing.**

- The curves are this harvest's, and reach past every potato. A curve is worked out at evenly spaced points. Its height at each is the sum of one bell for each potato within about eight standard deviations, to within two billionths of a bell.
- Each level is heavier than the last, by at most a sixth. The stated range takes in just the levels that a sturdy peak has to last through, and the suggested range has at least two.
- The suggested range reaches the rule of thumb, or a third of the spread if that's less. It ends at most a sixth past that rule, unless it's very short anyway. That means 5 g or less by grams. By proportion, it means a thousandth of the harvest's length, or 0.11% if that's more.
- Part of rule 6. However many potatoes weigh the same, up to four giants are picked out as far outliers, if they come after the top quartile and are far beyond all the rest. Far means over three times the rest's length, and over 75 g, or by proportion over three steps of the coarsest scales that have the lower quartile's weight. That the rule of thumb then takes no notice of them is only tested.
- By grams, if every weight is a multiple of 1, 2, 5, 10, 20 or 25 g, the suggested range reaches at least half that step. By proportion, it reaches half the length of the step that was guessed, up from the fifth lightest potato.
- Each peak of a curve has a hill that holds it. The hills meet at the valleys, with no gap or overlap.

**Peaks.**

- Rule 3. A sturdy peak is a peak of the harvest's curve at every level in the stated range, and the same peak from each level to the next, as that's defined above. Nothing is proved about smoothing between two levels.
- Every peak of the lightest level has a root, which ends only at the last level, or where the next has no peak that's the same. Two roots never meet.
- A peak's weight is where its root is at the end of the range, or at its tip if it's fleeting.
- No peak is named 0 g. A name is within a twentieth of the peak's weight, and within half a step of the slots' sliders by grams, except that a peak at 0 g or below is named 0.01 g.
- Two peaks that last through the range never share a name, unless both are at 0.01 g or below, or, by proportion, they're the same weight to the nearest 0.01 g.
- A peak's count is the number of potatoes on its hill there. No potato counts toward two peaks that last.
- A peak that lasts through the range is sturdy if that count is five or more, and a stray if it isn't. All the others are fleeting.

**Pennants.** A sturdy peak with any hump on its hill gets exactly one pennant, on the tallest, or on the nearest of those that are tallest. No other hump gets one. A hump is where its middle potato is.

**Dividing weights.**

- The dips that count are just those between the lightest sturdy peak and the heaviest, in order. There's a weight for each or for none, and never more than three.
- Rule 5. Each weight is over 0.01 g, and strictly between the weights of its dip's two peaks. Every peak that lasts is named on its own side of each weight, and never on it.
- Rule 7. A potato is as heavy as a dividing weight just when it's on a hill on the heavier side of that dip, and the hills are what the peaks count. That each of those hills has a peak in the verdict is only tested.
- With one to three dips, the line is left out only if one of them has no weight in it that fills the bags rightly.
- Each weight is within one step of what the code takes for the dip's bottom, if any such weight is. Otherwise it's at most a step further off than the nearest such weight. That step is no more than that of the sliders by grams, and no more than a tenth of the bottom's weight, or 0.01 g if that's more.

Finding the bottom is only tested, so it isn't proved that a weight is near the vine's lowest point.

**Switching** leaves the harvest and its washing as they were, and forgets the slots and the range that you had set. This rests on Stet's experimental model of a page's state.

## What's only tested

- That the second opinion is the verdict that you get on switching. Both come from the same survey, and a page test compares them for every sack.
- That equal proportions are equally long, that each level is exactly its stated percent, and where the ruler's marks go. All 500,000 weights are tried, to see that their places are in order and can be read back.
- The narrowest and widest bins, and the settings of the sketches, of Jiggle and of a drag.
- That the bells which are left out of a height are too small to matter, and that rounding doesn't ripple a flat top.
- That there are 20 to 60 levels, how the rule of thumb is worked out, which nearer or lighter outliers it leaves out, and which step is guessed. On random harvests that are full of ties, the suggested range doesn't follow a giant that's moved further off.
- That half a step is enough to merge two neighboring marks on the scales.
- That every peak at a heavier level has a root, so that the counts of the peaks that last add up to the harvest. One that appeared partway down would get none, and wouldn't be called sturdy.
- That no curve by grams has two peaks at 0.01 g or below, and that a name is rounded by just the step that the rule gives, and no finer.
- Finding a dip's bottom, taking a flat one at its roundest weight, and giving the roundest figure that will do. The search and the rounding have claims of their own, but the code that joins them has none. A plain model works the vine out afresh for every sack, for random clumps and for sizes that run into each other, at every range. It also fills the bags, and compares them with the counts.
- Which mistake is named when a list is refused, unless it's numbered, and what the advice quotes.
- All that's on the page, since the proofs stop at the values that the rules return. That's keeping her list, passing her choices to the rules, the sentences and figures, the drawing, the stakes, the roots' labels, the potatoes' motion and the gestures. Page tests read back its sentences and tables, and sample the canvas's pixels.

## How good the verdict is

This is only tested, at each ruler's suggested range, on 100 made-up harvests of each of four kinds. Both rulers get the same harvests. The figures say how many were called the number of sizes that was planted, and say nothing about other kinds.

| Kind of harvest | By grams | By proportion |
|-|-|-|
| **Mystery sacks,** whose varieties are bells of like count and width | 92 right, 8 too few | 71 right, 27 too few, 2 too many |
| **Like the Allotment,** with sizes near 60 g, 150 g and 245 g that are of much the same width | 100 right | 32 right, 68 too few |
| **Many small and a few large,** with 160 potatoes near 60 g and 40 near 250 g | 89 right, 11 too many | 99 right, 1 too many |
| **Like Mixed bed,** with 40 potatoes each near 30 g, 100 g and 300 g, each scattered by a fifth of its weight | none right, 100 too few | 100 right |

Each ruler has one smoothing for the whole harvest. By grams, a wide heavy size then blurs two light ones together, though in at least 80 of the mixed beds some shorter range shows the three. By proportion, it's the heavy sizes that are blurred.

## The code

In site/src, rules/ has the rules and their claims, scene/ works out where things are, and paint/ draws them. rules/measure.stet turns weights into places on either ruler, and the curves and roots know only places. rules/dividers.stet says where to divide, and gives the peaks as the page names them. garden.stet has what the gardener has chosen, hand.stet follows the pointer, words.stet has the sentences, and the rest are views.

It uses Stet's look, whose segmented buttons are the switch, and its data table, tabs, dialog, file button and icons. Two parts that might fit were left:

- widgets/range_slider, because a peak that survives heavy Gaussian smoothing is there at every lighter level too, so a second thumb would change nothing.
- widgets/tooltips, because they attach to elements, and potatoes on a canvas aren't elements.
