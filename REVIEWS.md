# Reviews

## 2027-01-09, at 0e7d2f4

One small bug was found. No panic, wrong score or room that can't be solved was.

### Bug: tracing a chalked circle can cut nothing, and spoil a right card

**Input.** This is the ticket's case 3. Open `?turns=2&seed=5&cards=6733a64a` and switch on "Work backward". Cut J6, radius 4, and turn it back 60° clockwise, which gives 84%. Ring for a hint, and the butler chalks F7, radius 3. On the plan for after dark, press the chalked peg and drag east to I7.

**Right answer.** A new card, F7, radius 3, with J6 as it was. README.md and "How to play" say that to cut, you "press a peg on either plan, and drag outward". They give only the handle and the number as ways to change a turntable, and F7 is feet from both.

**What it did.** Nothing was cut. J6 became "turned back 30° clockwise", the score fell to 65%, and the chalk went. Dragging north or south gave 65% too, and dragging west did nothing. Undo mends it, and the same drag on the other plan does cut.

It happens in the house too, by touch at 390 by 844. In room V, make M6, radius 3, 120° clockwise, and then J3, radius 3, 90° clockwise, which gives 93%. The butler chalks G3, radius 2. Dragging from G3 down to G5 on the plan for visitors turns J3 to 60°, gives 81%, and cuts nothing.

### For the owner to decide

README.md allows each of these, but a player could mind.

1. **Should "From my cards" clear a saved game?** Set case 1's Guest Room, make its first turn (73%), press Back, and choose "From my cards" again, as one might to copy the address. The room's saved cards are erased, in any other tab too, and nothing says so. Undo brings them back, but after a reload they're gone for good.
2. **Should cards have to overlap in order?** This bears on the question in README.md. In room III, D6, L6 and H6, each of radius 3 and 90° clockwise, are refused because L6 misses D6, though H6 joins them. Of 300 random lists of each length, with radii of two or more, this rule refused 62% of those with two cards and about 80% of those with three to six.
3. **Is "no visible difference" too strict for a small circle?** In room I, H7, radius 1, 60° clockwise leaves the chess table plainly askew, and "From my cards" says that it makes no visible difference. Between a fifth and a third or so of the one-foot turns in each of the house's rooms are refused so.

### What was tried

- **In Chromium:** fourteen odd addresses, full storage, two tabs with one hidden, and making a Guest Room again. Keys in the menu, behind the help, after a button is disabled and while a card is lifted. Drags that end off the plan or on the other one. Repeated clicks on Turn in eleven windows, and on Undo, Start over and the way onward in four. Resizing a solved room.
- **In the rules:** 1,800 commissions of one to six turns were all made, hid their machines by day, and reversed exactly. Of 1,800 random lists of cards, the 590 that made a Guest Room read back from their codes, and the hints led to their turns from a random list. No extra one-foot turn leaves any of the house's rooms solved.
- **Not tried:** any other browser, a real phone, or the sounds.

## 2027-01-09, a second review, at 13d6475

This one looked where the first didn't, mostly at what a device or a browser does to the page. It found three bugs. None loses a saved game or gives a wrong score, and the first review's bug is still open.

### Bug 1: on a phone, the page jumps while a card is dragged, and the card misses its place

**Input.** Use Chromium's phone emulation at 390 by 844, with touch (`mobile: true` in DevTools' `Emulation.setDeviceMetricsOverride`). In room III, cut I3, radius 3, and turn it 60° counterclockwise. Switch on "Work backward", cut E3, radius 3, and turn it back 120° counterclockwise. The list is I3, the marker, E3, at 90%. Scroll to the foot of the page. Over half a second, drag I3's dots straight down onto E3's, and let go.

**Right answer.** The page stays still, and I3 goes after E3, which solves the room. README.md says to drag the cards to change which goes first. The same drag does solve it in a desktop window of that size with a touch screen, and so in a page test with `resize` and `add_touch_screen`.

**What it did.** Partway through the drag, the page scrolled up by 193 or 312 pixels, which left the finger above the list. The order didn't change, and the score stayed at 90%. That happened in all nine tries, three each at 390 by 844, 360 by 740 and 412 by 915.

A card can also go the opposite way. In room III, list F7, radius 3, 90° clockwise, then J6, radius 4, 60° counterclockwise, then E4, radius 2, 30° clockwise, then the marker, and then L4, radius 2, turned back 150° counterclockwise. Dragging E4 down onto L4 made it card 1. Undo is then needed.

Of 30 different drags in lists of two or three cards with the marker between them, nine made the page jump, and seven of those missed. None that I tried jumped with the marker at either end, and nor did a few that took two seconds.

### Bug 2: once the browser's graphics are reset, both plans stay blank

**Input.** Open room III in a Chromium that draws canvases on the GPU, and make any turn. Then have its GPU process restart, as it does after a driver's crash. I used DevTools' `Browser.crashGpuProcess`, with the flags `--enable-gpu --use-angle=swiftshader --enable-unsafe-swiftshader --enable-gpu-rasterization --ignore-gpu-blocklist`. Both canvases get `contextlost` and then `contextrestored`, and the rest of the page is drawn as before.

**Right answer.** Both plans come back, at the latest with the next move. The owner's rule is that what a player sees on either plan is what they're judged on.

**What it did.** Both plans were empty, and nothing said why. The next move brought back the pegs, the circles and the lit machines, on black, with no floor, walls or furniture. The page went on scoring. More turns, Start over, Undo and the room's own link didn't bring the floor back. A reload or another room does, at the cost of Undo's steps.

### Bug 3, small: in a high-contrast theme, the chosen card can't be read

**Input.** Emulate `forced-colors: active`, as a Windows contrast theme sets it. With room I solved, open room III and press "New circle".

**Right answer.** The card says "H6, radius 3", as cards that aren't chosen do, and room I is marked as solved.

**What it did.** "H6, radius 3" was white on white in the light theme, and black on black in the dark one. Room I's link looked just like those of the unsolved rooms.

### For the owner to decide

1. **Should an old hint come back unasked?** In room I, ring for a hint, cut the chalked circle, solve the room, and press Start over. The butler at once chalks G3 again, which gives the circle away to whoever plays next. Escape and the bell don't dismiss it. README.md doesn't say what becomes of a hint once it has been followed.
2. **Should "New circle" stay under the finger on a phone?** With one card in the list, a tap adds a row, and the marker takes the button's place, so more taps there cut nothing. That's so at 320, 360, 390 and 667 pixels wide. README.md only keeps the buttons in place when a room is solved.

### What was tried, and held

- **The built page against a separate model,** which used sines and cosines: 1,800 random keys and reloads, in room IX, the commission of six turns with the largest seed, and a Guest Room of six large circles at odd angles. The cards, the marker, the chosen card, Undo, Redo and the score agreed after every step.
- **The browser:** coming Back to a cached page, and waking a frozen tab, after another tab had played. Blocked storage, a notebook of 2,000 rooms, turning a phone with a solved room, Caps Lock, a held key, and the marker's keys on a French keyboard. The letter keys do nothing on a Russian one, where the buttons still serve.
- **The cards:** every move in a list of four and the marker, by tapping and by dragging, at a desk and on a phone, apart from bug 1.
- **The sounds,** by the notes that were started: they begin with a first touch, and stop when a swivel ends or is undone, or the sound is turned off.
- **The maker:** 9,000 commissions of one to six turns were all made, and were solved by their owners' turns. Sixty of six turns each opened in about half a second.
- **Not tried:** any other browser, a real phone, a real contrast theme or a screen reader.
