# The Potato Sorting Belt

Did you really grow two sizes of potato, or is it just the bins? On this page a harvest rides a belt and drops into crates, making a histogram. Change the slots, and humps come and go. Under the crates, each peak grows a root that's as long as the smoothing it survives.

It's written in Stet, whose pages are experimental. It has only been tried in Chromium.

    stet run --watch                  # serves the page, and prints its address
    stet prove --thorough
    stet test --thorough --scripts    # needs Node 22.15 or later, and Chromium

## Using it

- **Pick a sack,** or press **Weigh your own** to type, paste or add a file of weights in grams. Your list is kept in the browser. The sacks are made up, so you can **wash** one to see what was really planted.
- **Set the slots** with the sliders, with **Jiggle**, by dragging the piles sideways, or by picking one of the twelve sketches.
- **Test the roots** with the slider, or with a mouse by dragging in the soil. Escape undoes a drag.
- **Point at or tap** a potato, a bin or a root to name it. The ledger has the figures as tables.

## The rules

1. Every potato lands in exactly one bin.
2. A weight on a boundary goes to the heavier side. Weights are whole hundredths of a gram, so this is exact.
3. A peak is called sturdy only if it persists across the stated range of smoothing.

The brief left these open, and this is what was decided:

- Smoothing is a Gaussian kernel estimate, at 20 to 60 levels that are each about an eighth heavier than the last. "Persists" means at each of those levels. Peaks on neighboring levels are the same peak if each is the other's nearest. A peak that has slid too far for that goes on from the nearest unmatched one that stood on its hill.
- The stated range begins at the lightest level, and you choose where it ends. The suggested end is Scott's rule of thumb, leaving out far outliers, and raised to the step of coarse scales.
- A sturdy peak also needs five potatoes. Otherwise one giant, whose peak lasts a long way, would be a size of its own. Such a peak is called a stray.
- A sturdy peak's pennant goes on the tallest hump between its two valleys.
- The belt takes up to 1,000 potatoes, of 0.01 g to 5,000 g. Every number in your list is taken as a weight. Nothing is skipped or rounded, and `85,5` is refused, since it could be one weight or two.

Sturdy doesn't mean statistically significant. Luck can make a sturdy peak, and close sizes can pass for one.

## What's proved

These hold for every input, whenever the functions return.

- Rules 1 and 2. The piles add up to the harvest, and the bins have the chosen width, line up with the starting point and leave no gaps.
- In a row of heights, every hump is found and nothing else is. A flat top is one hump.
- Rule 3, for the curves as they're computed: a sturdy peak is a peak of each curve in the range, and the same peak from each level to the next.
- A sturdy peak has at least five potatoes on its hill, and any root that lasts through the range with five is called sturdy. Finding the hill's edges is only tested.
- A root ends only where its peak does, or at the last level, and two roots that start apart never meet.
- A hump gets a pennant only on a sturdy peak's hill, and there are never more pennants than sturdy peaks. Working out a hump's weight, and choosing among humps, are only tested.

## What's only tested

- The smoothing itself, the choice of levels and the suggested range.
- That every peak at a heavier level has a root. One that appeared partway down would get none, and wouldn't be called sturdy.
- That the verdict is useful. Of 100 mystery sacks, it has to give the number of varieties planted for at least 80, and too many for at most 3. Its usual mistake is to see two where there are three.
- Reading typed weights, the potatoes' motion, the gestures, and all that the page says and draws. Page tests read back its sentences and tables, and sample the canvas's pixels.

## The code

In site/src, rules/ has the rules and their claims, scene/ works out where things are, and paint/ draws them. garden.stet has what the gardener has chosen, hand.stet follows the pointer, words.stet has the sentences, and the rest are views.

It uses Stet's look, data table, tabs, dialog, file button and icons. Two parts that might fit were left:

- widgets/range_slider, because a peak that survives heavy Gaussian smoothing is there at every lighter level too, so a second thumb would change nothing.
- widgets/tooltips, because they attach to elements, and potatoes on a canvas aren't elements.
