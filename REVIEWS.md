# Reviews

## 2027-01-08, at 8e513e9

I found two small bugs, and neither loses a grove. The first two questions below are likelier to hurt a player.

"The ticket's grove" is the first visit's, with a root dropped 3 meters east in year 21. Places are in meters east of the seedling, and above the ground. Each case was seen in the built page in Chromium, starting paused, from a kept copy of that grove.

### Bugs

1. **The page can ask about one cut, and then make another, or none.** It takes the mouse and the keys together.
   - Input: in year 120, turn Prune on, and press the mouse button on the pillar (3.15, 2.36), and keep it down. Press ↑ once, and then Enter. The page asks "Make this cut? This cut would bring down 32% of the tree." Let the button go, and click Cut.
   - Right: that cut is made, and 32% falls, since that's what was agreed to.
   - Seen: the pillar is cut instead, and 100% falls. Spread goes from 16 m to 0 m, and the hint is "Nothing is left alive." Put back does restore it.
   - Likewise in year 50: hold the button down on the pillar's top joint (3.15, 4.76), press Enter, let go, and click Cut. The 29% should fall, but nothing is cut.
2. **Cut roots don't return "the oldest first" once one of them has been put back before.**
   - Input: in year 50, drop a root at 7.5 east, play for a second, drop one at 8.5 east, and play for half a second. Cut the first root alone, play for a moment, and put it back. Then, while paused, cut the pillar's top joint, which takes both roots. Drop roots at 2 and 3 west, so that there's room for only one more, and put the cut back.
   - Right: the root at 7.40 east returns, as README.md says. It's the older, and at 135 cm the longer. It does return if the first cut is left out.
   - Seen: the younger one returns, at 8.66 east and 72 cm long, and the older is lost.

### For the owner to decide

1. **Should a cut that's put back after the fall bring back the limbs that fell for want of it?** Cut the pillar in year 109, when the hint gives 4%, and press U two seconds later, in year 110. The pillar returns with one joint, and Spread is 0 m. Uncut, it's 10 m. So a stray click in years 100 to 109 can still cost every limb. README.md gives this rule, but the ticket says that all that the cut took returns.
2. **Should a double click make two cuts?** In year 50, double-click high on the pillar, at (3.15, 3.8). The first click cuts the pillar, and the second cuts the nearest joint, which has been marked for a tenth of a second. U puts back only the second, so the pillar is gone for good.
3. **Should the news say so when some of a cut doesn't return?** It's always "The cut has been put back." That's so in the first question, when a root is left out because three hang, and when nothing returns at all. For the last, cut the limb at (-4, 5) in year 105, and press U in year 110.

### What I tried

- **In the built page, on a software GPU:** 150 random cuts, in groves of years 50 to 244, put back at once, later, across the fall, and too late. A separate model checked the kept text for support, the three roots, the wood that stays and returns, and that an instant Put back leaves no trace. All held.
- **By mouse, keys and touch:** double clicks, moving the mouse as the question opens, and U with Caps Lock, with Ctrl and after a click on a panel. In 31 sizes of window, with up to 272 pillars, no panel overflowed or covered another. The buttons narrowed to 22 pixels at worst.
- **In a native build of the rules:** the gardener crossed the land from 3,300 seeds, and from every grove that outlived the fall on one pillar, for 69 seeds. In 2,400 groves that were cut and put back at random, no tip was stranded or doubled, and none was refused on a reload.
- **The 7,500 joints that a reload accepts:** 2,300 cuts, each chosen to crowd the grove and put back in its tenth year, levelled off near 2,630.
- I didn't try a real GPU or phone, and I left damaged text and several tabs to the existing tests.

## 2027-01-08, a second look, at 8002264

I looked where the review above didn't: at keeping a grove in a real browser, at other kinds of input, and at groves that nobody tends well. I found four bugs. The first two lose a grove without warning. The code hasn't changed, so all that's above is still open.

Each case was seen in the built page in headless Chromium. That has no keys of its own, so for F5 and Ctrl+R I sent the key to the page, and then reloaded it.

### Bugs

1. **Reloading an old tab by F5 destroys the newer grove.**
   - Input: open the page, and leave that tab. Open it in a second tab, press G and F, pause in year 51, and close that tab. Go back to the first, which shows year 2, and press F5.
   - Right: the grove of year 51 comes back, as it does after Ctrl+R. Opening the page brings back what's kept, and the browser's own keys aren't typing (fcc4a55).
   - Seen: the seedling of year 2 comes back. The 49 m grove and its 17 pillars are gone for good, and the page says nothing.
   - F11, Caps Lock and a volume key also make the old tab's grove the kept one. So does Ctrl+Enter or Command+Enter, which drops a root, though README.md says that a shortcut with those keys doesn't count.
2. **Back can bring up an old grove, which then replaces the newer one.** It takes only one tab.
   - Input: in year 30, go to another page. Open the game again in the same tab by its address, and play until year 70. Press Back twice, and click anywhere.
   - Right: the page shows year 70, since that's how the grove stood when this tab last left it. It's still in the storage until the click.
   - Seen: the browser restores the earlier page, in year 30, with no message. After the click, a reload gives year 30 too, with a Spread of 25 m and not 65 m.
3. **A stylus that doesn't hover can cut on its first tap.** I used Chromium's simulated pen.
   - Input: in year 50 of the ticket's grove, turn Prune on. Put the pen down on the pillar (3.15, 2.36), let it slip by one pixel, and lift it.
   - Right: that only chooses the pillar, which wasn't marked before the tap. The hint says "On a touch screen, tap it twice." A finger that slips only chooses, and so does a pen that doesn't slip.
   - Seen: the pillar is cut, and Spread goes from 16 m to 13 m.
4. **With large text, the Year is off the edge of a phone's screen.**
   - Input: set the browser's font size to 24 pixels, and open a gardener's grove of year 80 in a window 360 pixels wide.
   - Right: all six figures can be read. The Year matters, since a root has to land before year 108.
   - Seen: the Year's number is out of sight to the left, and the title and Shared are cut off. The page can't be scrolled to them. A 20-pixel font clips both numbers at 320 pixels wide.

### For the owner to decide

README.md gives the rules behind the first three, but each can cost a player a grove.

1. **Should an old tab ask before it replaces a newer grove?** One click on it, even on the title, replaced a grove of year 200 with one of year 30. Nothing shows that it's out of date.
2. **Should the only tab that's left be kept?** With the gardener on in year 30, open a second tab and close it. Watch the first until year 91, only scrolling, and then close it and open the page. It's year 30 again, and nothing had said that the grove wasn't being kept.
3. **Should text that can't be read be put aside?** The seedling overwrites it as the page opens. A grove of year 200 that had lost only its last five characters left nothing to mend.
4. **Should Enter cut after Prune was turned on by the mouse?** Click Prune, point at the pillar so that it's marked, and press Enter. That turns Prune off, since the button has the focus. A test asks for this, but README.md says that Enter cuts what's marked.

### What I tried

- **In the built page:** blocked storage, a crash of the GPU's process, windows from 1 to 9,000 pixels wide, turning a phone between two taps, a tap by two fingers, drags that end over a panel, and Enter held down or pressed twice on Plant again. Nothing else failed.
- **Long play:** a grove that spans the land ran for 300 years with the gardener, Hurry, the water and a marked cut all on, and its frames got no slower. In six minutes of ordinary play, the page's memory stayed level.
- **In a native build of the rules:** 5,200 groves had random roots, random cuts, or a gardener who left early or came late. All 4,739 that outlived the fall then reached both ends, both with the gardener and with a player who only clicks the ground under a glowing tip or at an obstacle's edge. A root that lands in the last tick of year 107 saves its limb, and one dropped a tick later doesn't.
- I didn't try a real GPU, phone or stylus, or any browser but Chromium. As the issue asked, I didn't check what README.md calls proved.
