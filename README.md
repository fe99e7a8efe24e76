# The Swiveling Room

This page is a puzzle. The owner of a mysterious house gives you two plans of one room: a parlor for visitors, and a workshop for after dark. You cut round turntables into the floor, and turn them until the first plan becomes the second.

## Solve the first room

You need Stet, whose pages are experimental, and Node 22.15 or later. The page has only been tried in Chromium.

    stet run --watch

1. Open http://127.0.0.1:8080. You're in the Front Parlor, and its plans are 85% alike.
2. The dots on a plan are pegs, which are named as on a map. On the plan for visitors, press the peg G3 and drag to J3. That cuts a turntable, with a brass handle at its top.
3. Drag the handle round to G6, which is half a turn. The plans are now 100% alike.
4. Press "Pull the candlestick", and the workshop swivels out of sight. Pull it again to bring it back.

There are buttons and keys for all of this too, and "How to play" lists the keys.

## The rules

### Turntables and cards

A turntable is a circle with its center on a peg and a radius of one to five feet, and it lies within the plan. It turns by whole steps of 30°, and its rim stays still. The floor takes up to eight.

Each turntable has a **card** in the list under the plans, and shows that card's **number** at its center. They turn in the order of the list, which you change by dragging a card. The **chosen** card is the one that has the handle, and that the buttons work on.

### Solving

Any turns that give the same picture as the owner's solve the room. So turns whose circles don't touch may be swapped, as the last two can in room VI.

The rules see a plan as the colors in the middles of its two-inch cells. They can miss a thinner sliver, and they take a gear for a plain disc. A difference is **visible** if it covers a square foot in all, in colors whose red, green and blue differ by 100 or more in total.

Once a room is solved, the Turn, Size, Move and Remove buttons stay where they are and do nothing, so a click, tap, Enter or Space too many neither leaves the room nor changes the turns. The way onward comes after them, and Tab goes straight to it. In a narrow window the candlestick takes the place of the cards, which go below. The page says "Just an innocent parlor" only once the candlestick has undone every turn.

### The marker

The **marker** is a row of the list that lets you work from both ends. It stands before, between or after the cards, and starts at the end. The plan for visitors shows the room after the cards before it. The plan for after dark shows the owner's plan with the cards past it **turned back** exactly, last first and each the other way. Its machines are unlit while there are any such cards.

- You move the marker with "Earlier" and "Later", or drag it like a card. That changes only what you see, since the score and the solving go by the whole list. In a solved room it stays at the end.
- A new card goes just before the marker, or just past it while "Work backward" is on.
- A card has its number and handle on its own side's plan, and turns that floor the way that you ask. Past the marker, a card or a hint gives the angle that it's turned back by.
- Moving or removing a card leaves the others on their sides.
- A dragged row lands in the gap that the list shows for it, though in a wide window the marker is narrower than a card. The rows are equally tall, so the page stays still during the drag, unless the row is held at the window's edge.

### Hints and differences

"Ring for a hint" has the butler name one step toward the owner's turns. If that's a circle to cut, he draws it on both plans in **chalk**, and its center is the chalked peg.

The last hint that you rang for shows whenever it fits the cards, so undoing what it asked for brings it back. Once the room is solved, no hint shows until you ring again, whatever makes it unsolved. There's one limit: a tab that was frozen while another solved the room and started over may keep its hint.

"Show differences" tints the plan for visitors wherever the two plans on show differ. It and "Work backward" are off when the page opens, and stay as they are from room to room.

### Drags and taps on a plan

The first of these that fits says what a drag does.

1. From within half a foot of the middle of the chosen turntable's number, it moves that turntable.
2. From within 0.8 of a foot of the middle of its handle, it turns it.
3. From anywhere inside a chosen circle that's not turned yet, it turns that too, unless the nearest peg is the chalked one. Half an inch on either side of the rim is the rim, and not the inside.
4. Any other drag, on either plan, cuts from the nearest peg, even from the chosen turntable's rim.

So the number and the handle win even on a chalked peg. To cut there, trace the circle on the other plan.

A tap chooses one of that plan's circles if it can, and otherwise one of the other's. A tap on the chosen turntable's rim, number or handle leaves it chosen, as does one inside it before it's turned.

### Rooms

The house has nine rooms, of one to five turns. "New room" commissions another of up to six from the **maker**, which builds rooms at random. A room's address always gives the same room, so you can send it to a friend. An address that names no room leads to the first unsolved one.

In every room, the two plans are visibly different. Each of the owner's turns makes a visible difference when it's made, and so would leaving it out. No circle is used twice, and each after the first reaches more than a foot into an earlier one. Several turns give a visibly different plan in the opposite order.

"From my cards", at the end of the "New room" menu, sets a **Guest Room** for a friend. It has the first plan of the room that you're in, even if that's another Guest Room. The owner's turns are just the cards in your list, wherever the marker stood.

- It takes one to six cards, which have to keep the rules of every room. Otherwise a notice says why, and nothing else changes. The notice goes after ten seconds, or once the cards or the room change.
- Its address is the usual one, then `&cards=`, and four lowercase hexadecimal digits for each turn: column (A is 1), row, radius, and steps clockwise. If those can't be read or would be refused, the address names no room.
- "From my cards" always opens it with no cards, and if you've played that very room before, Undo brings those cards back. Its address opens it as you left it.
- Its machines stay unlit and still on both plans, even once it's solved. "Commission another like it" gives a maker's room with as many turns as the owner has there.

### Saving, tabs and Undo

The browser's **notebook** has an entry for each room, Guest Rooms included, with its cards, its marker and whether it has been solved. An entry without a marker has it at the end. A browser that's killed may lose its last minute of saves.

If an entry can't be read, or its marker lies outside its list, that room starts afresh with no cards and no solved mark, and every other room keeps both. If the rooms can't be told apart, as when the notebook is no longer JSON, they all start afresh.

Tabs in the same room keep their cards and marker in step, and Undo takes back another tab's change as it would your own. Moving the marker isn't a step for Undo, but Undo and Redo put it back where it last stood with those cards. Moving a card across it is a step, in the tab where that's done, even if the order stays the same.

### Screen and sound

- In windows from 320 pixels up, both plans and the marker's controls are in view at once.
- The pegs' letters and numbers are in type of at least 10 pixels on any plan that's 272 pixels wide or more, as it is on a phone.
- In a high-contrast theme, the chosen card, the room that you're in and "Show differences" while it's on are filled with the theme's highlight, and a solved room's link has a tick. The plans keep their own colors.
- If the browser resets its graphics, both plans come back by themselves, and the cards, the marker and Undo's steps stay.
- With the sound on, your change to the cards or the marker clicks, or chimes if it solves the room. Undo and Redo are silent.

## What is proved

The proofs are about the rules, which see a plan as its cells.

- **A turn** moves nothing outside its circle. If its angle isn't zero, it moves every point inside but the center. The inside turns in one piece, and nothing crosses the rim.
- **Reversing** a list of turns, last first and each the other way, puts every point and every cell back exactly. Even a turn of 30° rounds nothing.
- **A plan's cell** has the color of the cell that its middle came from, so a turn changes no cell whose middle is outside its circle.
- **A room is solved,** and the score is 100%, just when your plan and the second have the same color in every cell. Every room starts unsolved, and its owner's turns fit on the floor and solve it.
- **Turning back** the owner's last turns gives, cell for cell, the room that the earlier ones make, and turning them all back gives the first plan. With the marker at the end, the plans on show are the two that are judged.
- **"Show differences"** finds just the cells whose colors differ between the plans on show, while a card is past the marker.
- **The marker** moves by one card for "Earlier" and "Later", which stop at the ends and change no card or their order. A new card goes right beside it, on the side that's asked for, and removing a card leaves the others on their sides. Past it, a Turn button or key works out a card's new angle the opposite way.
- **A drag on a plan** changes no card but the chosen one, and a drag that cuts changes none. Only a press on its handle takes hold to turn a card that's already turned, or any card from a chalked peg.
- **The owner's turns** keep the rules of every room, which are under "Rooms". So several turns don't solve a room in the opposite order, though they may in another. The maker gives as many turns as were asked for, and a workshop with at least one machine, not counting lanterns.
- **A Guest Room** has the first plan of the room that it's made in, the cards as the owner's turns, and what they make of that plan as its second. Cards are only refused for a reason that's true of them, and all of the above holds for any that aren't, though they may leave the machines hidden or in pieces.
- **A friend gets the same room,** on the same version of the page. An address's turn count, seed and cards read back as they were written, and give the very room that was set, even from another Guest Room. No two rooms are saved under the same name.
- **The candlestick** never sends the room the wrong way or past either end. It undoes the turns last first, and none swings past its own angle or past zero by more than a thousandth of a step. As each is undone, the plan is the one that the earlier turns make, and at the end it's the first plan.
- **A hint** agrees with the owner's turns. It never asks for a circle that's already cut or a turn that's already made, or to remove the only copy of one of the owner's turns.
- **Nothing overflows** or panics in turning a plan or judging your cards, and no turn takes floor off the plan.

The proofs have three limits.

- The rules for a room's turns and workshop are checked on every room, and what's proved is that no bad one gets past the checks. Nothing proves that the maker ever finishes, or that it can't panic while it furnishes a room.
- The rules about plans hold for lists of up to 50 turns, and a longer list or a point that's far off the plan is refused by a panic. Reversed turns count too, since a plan is always worked out from the first plan and one whole list, so as not to round its cells twice. The page never needs more than 14.
- The proofs take it on trust that their whole-number arithmetic is real geometry.

## What is only tested

Every other rule is only tested, as is all that the page draws, says and saves. These are the ones that border on a proof.

- The arithmetic agrees with sines and cosines, and scores below 100% are right.
- The maker finds a room for a seed, with its machines behind the walls by day and in view after dark.
- The page tells which side a card is on and gives it its new angle, turns back cards that aren't the owner's, and shows the right differences with the marker at the end.
- Dragging a row leaves the others in order and on their sides. The step that sends a solved room's marker to the end is proved, but not that the page always takes it.
- A drag on a plan takes hold at the right distances, knows which peg is chalked, and then does turn, move or cut. A tap changes no card.
- A swivel starts, is drawn at the candlestick's angles, is smooth and ends.
- There's always a hint, it stays until it's followed, and following them leads to the owner's turns.

Some tests reach only so far.

- The canvases are compared cell by cell with the plans that the rules judge in four of the house's rooms, three of them with cards turned back too, and in three Guest Rooms. That allows for the lighting, and leaves out gears, the edges of shapes, cells under a peg or a marking, and one sliver beside a rim.
- The tests pin the house's nine addresses and answers, and every cell of those rooms and 64 commissioned ones.
- A press too many is tried in four rooms and sixteen windows, and the still page on seven emulated phones.
- High contrast is measured against WCAG in Chromium's light and dark forced colors.
- A graphics reset is tried by restarting Chromium's GPU process, and by wiping each canvas. Timed by hand on an emulated GPU, the plans come back in 0.6 seconds with one card and 0.9 with eight.
- The tests check which changes make a sound, but not how it strikes the ear.

## The code

    stet prove            # proves the claims
    stet test             # runs the tests, and needs Chromium
    stet test --scripts   # also runs test/, which drives the built site in Chromium
    stet release          # writes the site to site/dist

The program is in site/src. A `Cut` is what the page calls a card, and an `Attempt` is the whole list with its marker. The side `yours` is the plan for visitors and the cards before the marker, and `owners` is the plan for after dark and the cards past it.

- **rules/** has no page in it. Begin with geometry.stet, which keeps each point as four whole numbers, and then read turntable.stet, puzzles.stet and attempts.stet. ideal.stet has the model that the geometry is proved against, and bounds.stet proves that the floor stays on the plan and its numbers stay small.
- **making/** builds a room from a seed, or a Guest Room from cards. The parlor is furnished as it stands by day. The workshop is fitted out as it stands after dark and then turned backward, which is why its machines are in pieces until the room is solved.
- **art/** has the furniture and the machines, as shapes that both the rules and **drawing/** read.
- The files at the top hold the page's state, and **views/** has its markup. Begin with game.stet.

The scripts in test/ are for what a page test can't reach, such as a phone or a sound. To run just one, run `stet build`, and then a line such as `SITE=site/tmp/site test/sounds.mjs`.

No room may change, since an address or a saved game holds only a room's seed, its number of turns and a Guest Room's cards. A change to making/, to rules/overlaps.stet, to the sizes or colors in art/, or to what `Puzzle.checked` discards can change a room, or refuse a Guest Room that has been sent. house.tests notices that, unless it's only a rare room that changes.

The page uses Stet's look, icons, sortable list, undo, dialog, menu, tooltips, shortcuts and toasts. It leaves out extra/zoomable and extra/gestures, since a drag on a plan cuts a circle and both plans have to stay in view. Only a refusal is a toast, since advice and hints stay in one line under the plans for as long as they apply.
