# Reviews

## 2027-01-08, at 8e513e9

I found two small bugs, and neither loses a grove. The first two questions below are likelier to hurt a player.

"The ticket's grove" is the first visit's, with a root dropped 3 meters east in year 21. Places are in meters east of the seedling, and above the ground. Each case was seen in the built page in Chromium, starting paused, from a kept copy of that grove.

### Bugs

1. **The page can ask about one cut, and then make another, or none.** It takes the mouse and the keys together.
   - Input: in year 120, turn Prune on, and press the mouse button on the pillar (3.15, 2.36), and keep it down. Press ↑ once, and then Enter. The page asks "Make this cut? This cut would bring down 32% of the tree." Let the button go, and click Cut.
   - Right: that cut is made, and 32% falls, since that's what was agreed to.
   - Seen: the pillar is cut instead, and 100% falls. Spread goes from 16 m to 0 m, and the hint is "Nothing is left alive." Put back does restore it.
   - Likewise in year 50: hold the button down on the pillar's top joint (3.15, 4.76), press Enter, let go, and click Cut. The 29% should fall, but nothing is cut.
2. **Cut roots don't return "the oldest first" once one of them has been put back before.**
   - Input: in year 50, drop a root at 7.5 east, play for a second, drop one at 8.5 east, and play for half a second. Cut the first root alone, play for a moment, and put it back. Then, while paused, cut the pillar's top joint, which takes both roots. Drop roots at 2 and 3 west, so that there's room for only one more, and put the cut back.
   - Right: the root at 7.40 east returns, as README.md says. It's the older, and at 135 cm the longer. It does return if the first cut is left out.
   - Seen: the younger one returns, at 8.66 east and 72 cm long, and the older is lost.

### For the owner to decide

1. **Should a cut that's put back after the fall bring back the limbs that fell for want of it?** Cut the pillar in year 109, when the hint gives 4%, and press U two seconds later, in year 110. The pillar returns with one joint, and Spread is 0 m. Uncut, it's 10 m. So a stray click in years 100 to 109 can still cost every limb. README.md gives this rule, but the ticket says that all that the cut took returns.
2. **Should a double click make two cuts?** In year 50, double-click high on the pillar, at (3.15, 3.8). The first click cuts the pillar, and the second cuts the nearest joint, which has been marked for a tenth of a second. U puts back only the second, so the pillar is gone for good.
3. **Should the news say so when some of a cut doesn't return?** It's always "The cut has been put back." That's so in the first question, when a root is left out because three hang, and when nothing returns at all. For the last, cut the limb at (-4, 5) in year 105, and press U in year 110.

### What I tried

- **In the built page, on a software GPU:** 150 random cuts, in groves of years 50 to 244, put back at once, later, across the fall, and too late. A separate model checked the kept text for support, the three roots, the wood that stays and returns, and that an instant Put back leaves no trace. All held.
- **By mouse, keys and touch:** double clicks, moving the mouse as the question opens, and U with Caps Lock, with Ctrl and after a click on a panel. In 31 sizes of window, with up to 272 pillars, no panel overflowed or covered another. The buttons narrowed to 22 pixels at worst.
- **In a native build of the rules:** the gardener crossed the land from 3,300 seeds, and from every grove that outlived the fall on one pillar, for 69 seeds. In 2,400 groves that were cut and put back at random, no tip was stranded or doubled, and none was refused on a reload.
- **The 7,500 joints that a reload accepts:** 2,300 cuts, each chosen to crowd the grove and put back in its tenth year, levelled off near 2,630.
- I didn't try a real GPU or phone, and I left damaged text and several tabs to the existing tests.
