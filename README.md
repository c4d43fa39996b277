# The Potato Sorting Belt

This page tells a gardener whether she really grew two sizes of potato, and at what weight to bag them apart.

Her potatoes ride a belt and drop into bins, which makes a histogram. A histogram can mislead, because its humps come and go as the bins change. So the page also blurs the weights into a smooth curve, blurs them more and more, and sees which of the curve's peaks last. Under each peak it grows a root, which is as long as the smoothing that the peak survives.

## Sort a harvest

You need Stet, and Node 22.15 or later. Stet's pages are experimental, and this one has only been tried in Chromium. Run this in the project's folder, and open the address that it prints.

    stet run --watch

1. Press **Weigh your own**, paste these weights in grams, and press **Tip them on the belt**.

       62 70 74 78 81 85 93 168 177 185 190 198 211 640

2. Read the verdict. It says "It looks like two sizes", with 7 potatoes near 79 g and 6 near 186 g, and "Divide them at 137 g."
3. Look at the roots. The dashed line in the soil is the end of the *range* of smoothing, which here is 4 g to 36 g. A peak that lasts through the range with at least five potatoes is *sturdy*. It counts as a *size*, and its root is gold. The peak near 640 g lasts too, but it has just one potato, so it's a *stray*, and its root is blue. A peak that ends sooner is *fleeting*.
4. Look at the green *vine*, which is the curve at the end of the range. A red *stake* stands in the dip between the two sizes, at the *dividing weight* of 137 g.
5. Set **Bin width** to 20 g. The piles make 3 humps, and 2 of them have sturdy roots. Each of those flies a gold flag, called a *pennant*.
6. Set **Bin width** to 200 g. Now there are 2 humps, and the bins hide 1 sturdy peak. The verdict stays as it was, because it never depends on the bins.

There's more to try:

- You can pick a made-up sack, and **wash** it to see what was really planted. Your own list can be typed, pasted or added from a file.
- You can choose the *ruler* that the weights are laid along. **By grams** suits sizes that scatter by about as many grams as each other. **By proportion** suits a harvest whose big potatoes scatter more than its small ones, or one with a giant. If the other ruler finds a different number of sizes, a *second opinion* says so.
- You can set the *slots*, which are the bins' width and starting point, with the sliders, with **Jiggle**, by dragging the piles sideways, or by picking one of the twelve sketches.
- You can move the end of the range with its slider, or with a mouse by dragging in the soil. Escape undoes a drag.
- You can point at or tap a potato, a bin or a root to name it. The ledger has the figures as tables.

## What's proved and what's only tested

The page keeps seven rules, by either ruler. What's proved holds for every harvest, and what's tested holds for those that were tried.

| | Rule | Proved? | What's only tested |
|-|-|-|-|
| 1 | Every potato lands in exactly one bin. | Yes | That the page shows those bins is tested. |
| 2 | A weight on a boundary goes to the heavier side. | Yes | That the page shows those boundaries is tested. |
| 3 | A peak is called sturdy only if it persists across the stated range of smoothing, on the chosen ruler. | Yes, at each level that the page tries | That the page shows that range and verdict is tested. |
| 4 | Switching rulers never adds, drops or alters a potato, and the second opinion is exactly the verdict that you get on switching. | Partly. The potatoes are proved to stay the same. | The second opinion is tested for every sack. |
| 5 | Each dividing weight lies in the dip that it's for, and strictly between the weights that the page gives for the peaks on either side, on the ruler and at the range that are shown. | Yes | That it's near the dip's lowest point is tested. |
| 6 | Potatoes that weigh the same never stop a far giant from being left out when the page suggests a range. | Partly. Up to four giants are proved to be picked out. | That the suggestion then ignores them is tested. |
| 7 | Bags sorted at the dividing weights hold just the potatoes that the peaks count. An end bag also holds any strays beyond it. | Partly. They're proved to part the potatoes just where the counts do. | That every potato counts toward some peak is tested. |

Three things apply to all seven. The proofs stop at the values that the rules return, so the sentences and the drawing are only tested. It isn't proved that the code never panics. By proportion, turning a weight into its place on the ruler, and back into grams, is only tested.

These commands check it all. The tests need Chromium.

    stet prove --thorough
    stet test --thorough --scripts

## The fine print

The brief in SPEC.md left these rules open, and this is what was decided. They're put in grams, and "By proportion" says what differs on the other ruler.

### Your list

- A list is either refused with a reason, or read whole and exactly. Nothing is skipped or rounded. Weights are whole hundredths of a gram, which makes rule 2 exact.
- A comma is refused as unclear where it could be a decimal mark. That's after an entry of all digits, if the word has just two entries, as `85,25` does, or if the next entry in the word is a single digit, with or without `g`. The advice quotes the first such pair, so `120,85,5,90,5` is refused for `85,5`. Two commas together count as one, and a comma followed by a space is a plain separator.
- A list is refused as numbered if three lines in a row begin with the entries 1, 2 and 3, in that order, and each holds a further entry. `1.` counts as 1. A line with no entry, such as a blank one or a spreadsheet's `,`, doesn't break the row. This advice comes before any other.
- Your list is kept in the browser, and is the same in every tab. A saved list that's refused stays in the dialog, as you typed it.

### Smoothing and the range

- Smoothing is a Gaussian kernel estimate, which blurs each potato into a bell. It's tried at 20 to 60 *levels*, each about an eighth heavier than the last. The last is at a third of the harvest's spread, or half a step of your scales if that's more.
- A peak's *hill* is the stretch of its curve between the valleys on either side, and its count is of the potatoes there. A sturdy peak's pennant goes on the tallest hump on its hill. A size needs five potatoes because one giant, whose peak lasts a long way, would otherwise be a size.
- A peak *persists* if it's there at each level in the range. Peaks on neighboring levels are the same peak if each is the other's nearest. A peak that has slid too far for that goes on from the nearest unmatched one that stood on its hill.
- The range begins at the lightest level, and you choose where it ends. The suggested end is Scott's rule of thumb, leaving out far outliers, and raised to the step of coarse scales, up to 25 g. Ten or more outliers on one side could pass for two sizes, so it's also raised to what they would get alone. It goes no further than the last level.
- A *far outlier* is beyond a quartile by over three times the length between the quartiles. If the quartiles are the same weight, that length is taken to be the median gap from it to the potatoes of other weights, but no more than the fifth largest gap of all. It's then at least a step of the coarsest scales that have that weight.

### Names and dividing weights

The verdict gives one dividing weight for each dip in the vine between the lightest size and the heaviest, lightest first. So a stray between two sizes has one on each side, and a stray beyond them adds none. The weights are in grams by either ruler. They follow the harvest, the ruler and the range, and never the slots. A potato of exactly such a weight goes in the heavier bag.

A peak's *name* is its weight, rounded, and is the same in the verdict, on the root, in the captions and in the ledger. A dividing weight is its dip's bottom, rounded. The bottom is found to the nearest 0.01 g, and if it's flat, the roundest weight on it is taken, nearest to its middle.

Both are rounded by one rule. The *first step* is that of the slots' sliders, made ten times finer for as long as it's over a tenth of the weight. If that won't do, the step is made ten times finer again, but never finer than 0.01 g. They're settled in this order:

1. Each peak is named at its first step. Peaks that last and would share a name are made finer until they differ.
2. A dividing weight is the nearest multiple of the step that's between the dip's two peaks, within one first step of the bottom, and nearer to the bottom than to either peak. At 0.01 g, it needn't be nearer.
3. At the first step, it also has to be between the peaks' names, so sizes at 106 g and 116 g that are called 110 g and 120 g are divided at 111 g. At a finer step, that only decides among the three nearest multiples.
4. If that weight would put a potato in the wrong bag, it's chosen again in the same way from the weights that wouldn't, and the names have no say. So the bags may call for a figure such as 122.1 g. If none of those weights is within a first step of the bottom, the nearest of them stands in for the bottom. That's why a flat dip that's full of potatoes is divided at its light end, where the counts are parted.
5. A peak that lasts, and whose name is now on a dividing weight or past it, is named more finely until it's on its own side. So sizes at 99 g and 104 g aren't called 99 g and 100 g.

### Switching rulers

- The page opens by grams. Your choice stays when another harvest is tipped, but not after a reload. Switching keeps the potatoes, washed or not, ends a drag, and goes to that ruler's first setting of the slots and its suggested range. Pressing the ruler that's already chosen does nothing.
- The verdict says which ruler it's by. The second opinion compares the number of sturdy peaks that are shown with the other ruler's, at its own suggested range, and has a button that switches.

### By proportion

On this ruler, 20 g to 40 g is as long as 200 g to 400 g. The rules above are measured along it, with these differences.

- A bin's width is a whole percent, from about a fiftieth of the harvest's length to about two fifths, and never under 1%. A harvest that's shorter than from 100 g to 120 g counts as that long, as one that spans under 10 g counts as 10 g by grams. That leaves room for twelve different sketches.
- The starting point is a boundary, in whole grams, from 100 g to under one width above that.
- Going up from there, each boundary is the last times 1 plus the width, rounded up to 0.01 g. Going down, it's the last divided by the same, rounded down to 0.01 g, and 0.01 g where that would be 0 g. These are exactly the boundaries that you read and that sort.
- Smoothing is stated in percent, and each level is a round one. At 20%, a bell's standard deviation is the length from 100 g to 120 g.
- On coarse scales, the levels and the suggested range reach at least half the length from the fifth lightest potato, or the heaviest among fewer, to one step above it. That takes the place of raising the suggestion to a whole step. If outliers don't fit the step of the rest, the suggestion also allows for that step, from the fifth lightest of the rest.
- A peak is named in grams, beginning from the step of the sliders by grams. Its weight is first rounded to 0.01 g.

### The picture

- With up to three sizes, each one's root has its name by the dashed line, which it crosses at a knot. Names that are crowded lean apart, each on a string from its knot, and take the place of any mark of depth that they would cover. The line's tag moves along it if it would hide a size's knot.
- A stake's point is at its weight. Its sign is on the plank under the bins, below every count and pennant, and takes the place of any figure of the ruler that it would cover. Stakes that are crowded lean apart, so that each sign can be read.
- On a phone, the switch and the verdict are right under the picture, and the sliders come after them. A small sketch of the piles is just above **Bin width**, and follows the slots.

## Limits

**The verdict**

- Sturdy doesn't mean statistically significant. Luck can make a sturdy peak, and close sizes can pass for one.
- There's one suggested range for the whole harvest. So a wide size can blur two light ones together, and one variety with a long heavy tail can pass for two. Nine or fewer far potatoes can be split into strays, even beside a size whose potatoes all weigh the same.
- The step of your scales is guessed, and you aren't asked for it. Steps over 25 g, and ounces turned into grams, aren't recognized, so on such scales each mark can pass for a size. One weight that's off the marks undoes the guess too. So 30 potatoes of 75 g, 60 of 100 g and 30 of 125 g are one size, but with one more of 110 g they're three by grams.
- A peak is placed only to within about a twentieth of the smoothing, so a very light one's name can be finer than it's known. Beside a giant, a size of a gram or two can even be placed at 0 g or below. It's then named 0.01 g.
- The second opinion compares only numbers, so two rulers that find different pairs of sizes don't disagree.
- There are no dividing weights if the sizes have no dip between them, or more than three, or if any dip has no weight that fills the bags rightly. For instance, by proportion two peaks of a few grams or less can be just 0.01 g apart.

**Your list**

- The belt takes up to 1,000 potatoes, of 0.01 g to 5,000 g.
- Apart from unclear commas and numbered lines, no guess is made about a list. `1 200` is two weights, even with a no-break space, `1.200` is 1.2 g, `85,25,90,75` is four weights, and numbering of any other form is taken for potatoes. The only warning is the dialog's count and range.

**By proportion**

- No level is under 0.1%, so two sizes that are within 0.2% of each other can't be told apart. Two peaks that are under 0.01 g apart can share a name.
- Five very light potatoes on coarse scales can blur the heavy sizes.
- At a width of 1% the starting point can only be 100 g, and at a few percent a drag moves in jumps.
- Among potatoes of about a gram or less, the rounding makes bins uneven, so a hump can be just a wider bin, and the piles can stand off the vine.

**The picture**

- The page fits screens from 320 pixels wide.
- The roots of strays, and of four or more sizes, are named only where there's room.

## How good the verdict is

This is only tested, at each ruler's suggested range, on 100 made-up harvests of each of four kinds. Both rulers get the same harvests. The figures say how many were called the number of sizes that was planted, and say nothing about other kinds.

| Kind of harvest | By grams | By proportion |
|-|-|-|
| **Mystery sacks,** whose varieties are bells of like count and width | 92 right, 8 too few | 71 right, 27 too few, 2 too many |
| **Like the Allotment,** with sizes near 60 g, 150 g and 245 g that are of much the same width | 100 right | 32 right, 68 too few |
| **Many small and a few large,** with 160 potatoes near 60 g and 40 near 250 g | 89 right, 11 too many | 99 right, 1 too many |
| **Like Mixed bed,** with 40 potatoes each near 30 g, 100 g and 300 g, each scattered by a fifth of its weight | none right, 100 too few | 100 right |

Each ruler has one smoothing for the whole harvest. By grams, a wide heavy size then blurs two light ones together, though in at least 80 of the mixed beds some shorter range shows the three. By proportion, it's the heavy sizes that are blurred.

## Which of the fine print is proved

What's proved holds by either ruler, whenever the functions return. By proportion, what's said of smoothing, peaks, pennants and dips is proved of places on the ruler. Anything that isn't listed as proved is only tested.

**Your list.** It's proved that each entry becomes one potato, in order, of exactly the weight that was typed, and that only separators and the unit `g` are passed over. A list is accepted exactly when the rules and limits above allow it, and just the numbered ones are refused as numbered. Which other mistake is named, and what the advice quotes, are only tested.

**Bins.** It's proved that the piles add up to the harvest, and that the bins have the chosen width, line up with the starting point and leave no gaps. By proportion, the whole percents, the starting point and each boundary are proved to be as given above. Each crate in the picture has its bin's count, and each potato is sent to its own crate. The narrowest and widest bins, and the settings of the sketches, of Jiggle and of a drag, are only tested.

**Pennants.** It's proved that every hump is found and nothing else is, with a flat top as one hump. A sturdy peak with any hump on its hill gets exactly one pennant, on the nearest of the tallest, and no other hump gets one. A hump is where its middle potato is.

**Curves.** It's proved that they reach past every potato. At evenly spaced points, a curve's height is the sum of a bell for each potato within about eight standard deviations, to within two billionths of a bell. Each peak has a hill, and the hills meet at the valleys. It's only tested that the farther bells don't matter, and that rounding doesn't ripple a flat top.

**The range.** These are proved:

- Each level is heavier than the last, by at most a sixth. The stated range takes in just the levels that a sturdy peak has to last through, and the suggested range has at least two.
- The suggested range reaches the rule of thumb, or a third of the spread if that's less. It ends at most a sixth past that rule, unless it's very short anyway. That means 5 g or less, or by proportion a thousandth of the harvest's length, or 0.11% if that's more.
- Up to four giants are picked out as far outliers, if they come after the top quartile and are far beyond all the rest. Far means over three times the rest's length, and over 75 g, or by proportion over three steps of the coarsest scales that have the lower quartile's weight.
- By grams, if every weight is a multiple of 1, 2, 5, 10, 20 or 25 g, the suggested range reaches at least half that step. By proportion, it reaches half the length of the step that was guessed, up from the fifth lightest potato.

It's only tested how many levels there are, that each is exactly its stated percent, how the rule of thumb is worked out, which other outliers it leaves out, which step is guessed, and that half a step merges two marks on the scales.

**Peaks.** It's proved that a peak is sturdy, stray or fleeting just as defined above, though nothing is proved about smoothing between two levels. Every peak of the lightest level has a root, which goes on for as long as its peak does, and two roots never meet. A peak's weight and count are taken at the end of the range, or at its root's tip if it's fleeting, and no potato counts toward two peaks that last. It's only tested that every peak at a heavier level has a root, so that the counts add up to the harvest. One that appeared partway down would get none, and wouldn't be called sturdy.

**Names.** It's proved that a name is within a twentieth of the peak's weight and half a step of the sliders by grams, except that a peak at 0 g or below is named 0.01 g. Two peaks that last never share a name, unless both are at 0.01 g or below, or by proportion they're the same weight to the nearest 0.01 g. It's only tested that no curve by grams has two such light peaks, and that a name is no finer than the rule gives.

**Dividing weights.** It's proved which dips get one, and that they go without only as the limits say. Each weight is over 0.01 g, and every peak that lasts is named on its own side of it. It's within a first step of what the code takes for the dip's bottom, if any weight in the dip that fills the bags rightly is. Otherwise it's at most that step further off than the nearest such weight. A first step is proved to be no more than the sliders' step by grams, and no more than a tenth of the weight, or 0.01 g if that's more.

Finding the bottom, and giving the roundest figure that will do, are only tested. A plain model works the vine out afresh and fills the bags, at every range, for every sack and for random harvests.

**The rulers.** It's proved that switching leaves the harvest and its washing as they were, and forgets the slots and the range that you had set. This rests on Stet's experimental model of a page's state. It's only tested that equal proportions are equally long, and where the ruler's marks go. All 500,000 weights are tried, to see that their places are in order and can be read back.

**The page.** Keeping your list, passing your choices to the rules, the sentences, the drawing, the motion and the gestures are only tested. Page tests read back its sentences and tables, and sample the canvas's pixels.

## The code

The code is in site/src. The rules and their claims are in rules/, and a harvest goes through them in about this order.

| In rules/ | What's there |
|-|-|
| entry, sacks, weight | They read a typed list, or make a harvest up, in hundredths of a gram. |
| measure, ruler | They turn weights into places on either ruler. The curves and roots know only places. |
| ladder, outliers, scales | The ladder chooses the levels and suggests a range. The others pick out the far outliers and guess the scales' step for it. |
| curve, roots, survey | They smooth the harvest, follow each peak through the levels, and judge it. |
| peaks | It says which peaks last, and which are sizes. |
| dividers, figures, names, rounding | They find the dips, choose a weight in each, and name the peaks. Call `divide` to get the peaks as the page names them. |
| dials, bins, humps, flags, trials | They set the slots, sort the potatoes, find the humps and give out the pennants. |

Outside the rules, garden.stet has what the gardener has chosen, hand.stet follows the pointer, and words.stet has the sentences. The files in scene/ work out where things are, those in paint/ draw them, and picture.stet says in what order. The rest are views.

A file's tests are beside it, under the same name. These test files go by subject instead:

- layout.tests checks that the page fits its window, and names.tests that a peak has one name all over it.
- rules/suggested_range.tests checks what's found at the suggested range, and rules/dividers_model.tests has the plain model of dividing.
- helpers.tests, rules/helpers.tests and rules/harvests.tests have what the tests share.

Spec functions and the tests' plain models are kept apart from the code that they check, however alike they look, so that one slip can't change both.

The page uses Stet's look, whose segmented buttons are the switch, and its data table, tabs, dialog, file button and icons. Two parts that might fit were left:

- widgets/range_slider was left because a peak that survives heavy Gaussian smoothing is there at every lighter level too, so a second thumb would change nothing.
- widgets/tooltips were left because they attach to elements, and potatoes on a canvas aren't elements.
