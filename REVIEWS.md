# Reviews

## 2027-01-09, at 0e7d2f4

One small bug was found. No panic, wrong score or room that can't be solved was.

### Bug: tracing a chalked circle can cut nothing, and spoil a right card

**Input.** This is the ticket's case 3. Open `?turns=2&seed=5&cards=6733a64a` and switch on "Work backward". Cut J6, radius 4, and turn it back 60° clockwise, which gives 84%. Ring for a hint, and the butler chalks F7, radius 3. On the plan for after dark, press the chalked peg and drag east to I7.

**Right answer.** A new card, F7, radius 3, with J6 as it was. README.md and "How to play" say that to cut, you "press a peg on either plan, and drag outward". They give only the handle and the number as ways to change a turntable, and F7 is feet from both.

**What it did.** Nothing was cut. J6 became "turned back 30° clockwise", the score fell to 65%, and the chalk went. Dragging north or south gave 65% too, and dragging west did nothing. Undo mends it, and the same drag on the other plan does cut.

It happens in the house too, by touch at 390 by 844. In room V, make M6, radius 3, 120° clockwise, and then J3, radius 3, 90° clockwise, which gives 93%. The butler chalks G3, radius 2. Dragging from G3 down to G5 on the plan for visitors turns J3 to 60°, gives 81%, and cuts nothing.

### For the owner to decide

README.md allows each of these, but a player could mind.

1. **Should "From my cards" clear a saved game?** Set case 1's Guest Room, make its first turn (73%), press Back, and choose "From my cards" again, as one might to copy the address. The room's saved cards are erased, in any other tab too, and nothing says so. Undo brings them back, but after a reload they're gone for good.
2. **Should cards have to overlap in order?** This bears on the question in README.md. In room III, D6, L6 and H6, each of radius 3 and 90° clockwise, are refused because L6 misses D6, though H6 joins them. Of 300 random lists of each length, with radii of two or more, this rule refused 62% of those with two cards and about 80% of those with three to six.
3. **Is "no visible difference" too strict for a small circle?** In room I, H7, radius 1, 60° clockwise leaves the chess table plainly askew, and "From my cards" says that it makes no visible difference. Between a fifth and a third or so of the one-foot turns in each of the house's rooms are refused so.

### What was tried

- **In Chromium:** fourteen odd addresses, full storage, two tabs with one hidden, and making a Guest Room again. Keys in the menu, behind the help, after a button is disabled and while a card is lifted. Drags that end off the plan or on the other one. Repeated clicks on Turn in eleven windows, and on Undo, Start over and the way onward in four. Resizing a solved room.
- **In the rules:** 1,800 commissions of one to six turns were all made, hid their machines by day, and reversed exactly. Of 1,800 random lists of cards, the 590 that made a Guest Room read back from their codes, and the hints led to their turns from a random list. No extra one-foot turn leaves any of the house's rooms solved.
- **Not tried:** any other browser, a real phone, or the sounds.
