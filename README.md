# The Swiveling Room

The owner of a mysterious house gives you two plans of one room: a parlor for visitors, and a workshop for after dark. Cut turntables into the floor, and turn them until the first plan becomes the second. Then pull the candlestick, and the room swivels back and forth.

    stet run --watch      # serves it at http://127.0.0.1:8080, and needs Node 22.15 or later
    stet prove            # proves the claims
    stet test             # runs the tests, and needs Chromium
    stet test --scripts   # also runs test/, which drives the built site in Chromium
    stet release          # writes the site to site/dist

It's written in Stet, whose pages are experimental. It has only been tried in Chromium.

## How to play

- **Cut:** press a peg on either plan, and drag outward.
- **Turn:** drag the brass handle round. Drag the chosen turntable's number to move it. Any other drag cuts, even from its rim, but a circle that's not turned yet can also be turned from inside.
- **Order:** turntables turn one after another, so drag their cards to change which goes first.
- **Work backward:** switch it on, and each new circle is turned back on the plan for after dark, which uncovers the circles before it. "Earlier" and "Later" move the marker, where the two ends meet.
- **If you're stuck,** ring for a hint or show the differences. There are buttons and keys for all of this too, and "How to play" lists the keys.

The house has nine rooms, of one to five turns. "New room" makes another of up to six, and its address gives a friend the same room. The browser remembers your turns in each. Tabs that are in the same room keep in step, and Undo takes back another tab's change as it would your own.

"From my cards", at the end of that menu, sets your own cards as a room for a friend.

## The rules

A circle has its center on a peg and a radius of one to five feet, and lies within the plan. Its rim stays still. An angle is a whole number of 30° steps. The floor takes up to eight turntables.

The rules see a plan as the colors in the middles of its two-inch cells, so they can miss a sliver that's thinner than that, and they take a gear for a plain disc. A difference is *visible* if it covers a square foot in all, in colors whose red, green and blue differ by 100 or more in total.

**Any turns that give the same picture solve the room.** So turns whose circles don't touch may be swapped, as the last two can in room VI.

**A drag on a plan** turns the chosen turntable by its handle and moves it by its number. Any other drag cuts from the nearest peg, even from that turntable's rim.

- A press is on the number within half a foot of its middle, and otherwise on the handle within 0.8 of a foot of its middle. That's so even at a chalked peg, so to cut there, trace it on the other plan.
- The one exception is that a chosen circle that's not turned yet can be turned from anywhere inside it, unless the nearest peg is the chalked one. Half an inch on either side of the rim is the rim, and not the inside.

**The marker** stands before, between or after the cards, and starts at the end. The plan for visitors shows the room after the cards before it. The plan for after dark shows the owner's plan with the cards past it turned back, last first and each the other way, and its machines are unlit while there are any. Turning back is exact. Moving the marker changes only what you see, since the score and the solving go by the whole list. In a solved room it stays at the end.

- A new circle goes just before the marker, or just past it while "Work backward" is on. That switch is off when the page opens, and stays as it is from room to room.
- A card has its number and handle on its own side's plan, and turns that floor the way that you ask. Past the marker, the card and any hint give the angle that it's turned back by. A tap on a plan chooses one of that plan's circles if it can, and otherwise one of the other's.
- Moving or removing a card leaves the others on their sides. The marker can be dragged as a card can.
- "Show differences" marks, on the plan for visitors, where the two plans on show differ.
- Each room saves its marker, and tabs keep it in step. A game that was saved without one has it at the end, and an entry whose marker lies outside its list is damaged.
- Moving the marker isn't a step for Undo, but Undo and Redo put it back where it last stood with those cards. Moving a card across it is a step, in the tab where that's done, even if the order stays the same.

**The page stays still while a card or the marker is dragged,** unless it's held at the window's edge, and it lands where it's let go. For that, all the rows of the list are equally tall.

**A Guest Room** has the first plan of the room that it was made in, and the whole list of cards as the owner's turns, wherever the marker stood. One that's made in a Guest Room has that same first plan, and only the cards in the list.

- It takes one to six cards, which have to keep the rules of any room. Each makes a visible difference, no circle is used twice, each circle after the first reaches more than a foot into an earlier one, and the opposite order gives a visibly different plan. Otherwise a notice says why, and nothing else changes. The notice goes after ten seconds, or once the cards or the room change.
- Its address is the usual one, then `&cards=`, and four lowercase hexadecimal digits for each turn: column (A is 1), row, radius, and steps clockwise. If those can't be read or would be refused, it leads to the first unsolved room, as any address that names no room does.
- It has its own saved game. "From my cards" always opens it with no cards, so if you've played that very room before, Undo brings those cards back. Its address opens it as you left it.
- Its machines stay unlit and still on both plans, even once it's solved. "Commission another like it" gives a maker's room with as many turns as the owner has there.

**The last hint that was rung for** shows whenever it fits the cards, so undoing what it asked for brings it back. But once the room is solved, no hint shows until the bell is rung again, whatever makes it unsolved.

**A click too many does no harm.** Once a room is solved, the Turn, Size, Move and Remove buttons stay where they are and do nothing, so more clicks, taps or presses of Enter or Space neither leave the room nor change the turns. The way onward comes after them, and Tab goes straight to it. In a narrow window the candlestick takes the place of the cards, which go below.

**"Just an innocent parlor"** is said only once the candlestick has undone every turn. **The pegs' letters and numbers** are in type of at least 10 pixels on any plan that's 272 pixels wide or more, as it is on a phone.

**In a high-contrast theme,** the chosen card, the room that you're in and "Show differences" while it's on are filled with the theme's highlight, and a solved room's link has a tick. The plans keep their own colors.

**If the browser resets its graphics,** both plans come back by themselves, and the cards, the marker and Undo's steps stay.

**Each room's saved game stands alone.** A room whose entry in the notebook can't be read starts afresh, with no turns and no solved mark, and every other room keeps both. If the notebook is so damaged that its rooms can't be told apart, as when it's no longer JSON, they all start afresh. A browser that's killed may lose its last minute of saves.

**Proved:**

These are about the rules, which see a plan as its cells. What the page draws, says and saves is only tested.

- **A turn** moves nothing outside its circle. If its angle isn't zero, it moves every point inside but the center. The inside turns in one piece, and nothing crosses the rim.
- **Reversing:** making a list of turns last first and each the other way puts every point back exactly. Even a turn of 30° rounds nothing.
- **Plans:** after some turns, each cell has the color of the cell that its middle came from. A turn changes no cell whose middle is outside its circle, and a list of turns followed by its reverse leaves every cell as it was.
- **Solving:** a room counts as solved just when your plan and the second have the same color in every cell. Every room starts unsolved, and its owner's turns fit on the floor and solve it. The score is 100% just when the room is solved. Any lower score is only tested.
- **Turning back is exact.** If the cards past the marker are the owner's last turns, the plan for after dark is, cell for cell, the room that the owner's earlier turns make. If they're all of the owner's turns, it's the first plan. With the marker at the end, the two plans on show are the two that are judged.
- **"Show differences"** finds just the cells whose colors differ between the two plans on show. That's proved while a card is past the marker. With the marker at the end, it's only tested.
- **The marker:** "Earlier" and "Later" move it by one card, stop at the ends, and change no card or their order. A new circle goes right beside it, on the side that's asked for, and removing a card leaves the others on their sides. Past the marker, a Turn button or key works out a card's new angle the opposite way. Telling which side that card is on, and giving it the angle, are only tested.
- **A drag on a plan** changes no card but the chosen one, and a drag that cuts changes none. Only a press on its handle takes hold to turn a card that's already turned, or any card from a chalked peg. How near a press has to be, that the drag then does turn, move or cut, and that the page says which peg is chalked are only tested.
- **Every turn shows.** A room's two plans are visibly different, in just the sense above. Each of the owner's turns makes a visible difference when it's made, and so would leaving it out.
- **Order matters.** The owner has as many turns as were asked for, and never uses a circle twice. Each circle after the first reaches more than a foot into an earlier one. If there are several turns, making them in the opposite order gives a visibly different plan, and doesn't solve the room. Other changes of order may still solve it.
- **A workshop** is fitted out with at least one machine that isn't a lantern. That it's in view after dark is only tested, and a Guest Room's cards may leave it hidden or in pieces.
- **A Guest Room** has the first plan of the room that it's made in, the cards as the owner's turns, and what they make of that plan as its second. Cards are only refused for a reason that's true of them, and the rules above hold for any that aren't.
- **A friend gets the same room,** on the same version of the page. The turn count, seed and cards in an address read back as they were written, and give the very room that was set, even if that was done in another Guest Room. No two rooms are saved under the same name.
- **The candlestick** never sends the room the wrong way or past either end. It undoes the turns last first, and none swings past its own angle or past zero by more than a thousandth of a step. As each is undone, the plan is the one that the earlier turns make, and at the end it's the first plan.
- **A hint** agrees with the owner's turns. It never asks for a circle that's already cut or a turn that's already made, or to remove the only copy of one of the owner's turns.
- **No overflow:** no turn takes floor off the plan, and turning a plan or judging your cards never overflows or panics.

**Where the proofs stop:**

- "Every turn shows", "Order matters" and "A workshop" are checked on every room. The maker proposes rooms at random and discards those that fail, and what's proved is that none gets past the checks. Nothing proves that the maker ever finishes, or that it can't panic while it furnishes a room.
- The rules about plans hold for lists of up to 50 turns, counting any reversed ones, and the page never needs more than 14. A longer list, or a point that's far off the plan, is refused by a panic.
- A plan is always worked out from the first plan and a whole list of turns, so reversing adds to that list. Turning the second plan's cells back would round them twice, and the program never does that.
- The proofs take it on trust that their whole-number arithmetic is real geometry.

**Only tested:**

- That the whole-number arithmetic agrees with sines and cosines.
- That both canvases show the plans that the rules judge, in the passage as in the parlor. Four of the house's rooms are compared cell by cell, three of them with cards turned back too, and so are three Guest Rooms, allowing for the shadows, the night's tint and the lamps. That leaves out gears, the edges of shapes, cells under a peg or a marking, and one sliver beside a rim.
- That both plans come back as they were after a restart of Chromium's GPU process, or after any canvas is wiped. How soon is only timed by hand: 0.6 seconds with one card and 0.9 with eight, on a GPU that's emulated in software.
- That cards which aren't the owner's turns are turned back last first and each the other way, and that the machines are then unlit.
- That dragging a card or the marker leaves the others in order and on their sides, and that the marker goes to the end whenever the room is solved. The step that sends it there is proved, but not that the page takes it after every change.
- That the page stays still during such a drag, in Chromium's emulation of seven phones.
- That the page draws the candlestick's angles, that a swivel starts, is smooth and comes to its end, and that the parlor isn't announced before then.
- That the maker finds a room for a seed, and that the machines are behind the walls by day.
- That an address always gives the same room. The tests pin the house's nine addresses and answers, and the color of every cell in those rooms and 64 commissioned ones.
- That "From my cards" takes the whole list, that the page writes and follows the address, and that each room's game is saved under its own name and changes no other. That a Guest Room's machines stay unlit, and that a refusal is in view and changes nothing.
- That there's always a hint, that it stays until it's followed, that following them leads to the owner's turns, and that none outlasts the solving of the room.
- That more presses where a button solved the room do nothing. That's tried in four rooms and sixteen windows, two of the rooms with cards turned back.
- That every word, icon and set of dots has the contrast that WCAG asks for in Chromium's light and dark forced colors, and that those states can be told apart there.
- That a damaged entry costs no other room anything.
- Dragging, the keys, Undo, saving, several tabs, addresses, the wording of cards, hints and advice, the size of the pegs' type, and the layout in windows from 320 pixels up, where the marker's controls and both plans are in view at once.

Nothing checks what the sounds are like.

## The code

It's all in site/src. The scripts in test/ are for what a page test can't set up, which is a phone, a reset of the graphics or a high-contrast theme. To run just one, `stet build`, and then start it with `SITE=site/tmp/site`.

- **rules/** has no page in it. Begin with geometry.stet, which keeps each point as four whole numbers, and then turntable.stet and puzzles.stet. attempts.stet has the player's cards and the marker. ideal.stet has the model that the geometry is proved against, and bounds.stet proves that the floor stays on the plan and its numbers stay small.
- **making/** builds a room from a seed. The parlor is furnished as it stands by day. The workshop is fitted out as it stands after dark and then turned backward, which is why its machines are in pieces until the room is solved. maker.stet also sets a player's cards as a Guest Room.
- **art/** has the furniture and the machines, as shapes that both the rules and **drawing/** read.
- The files at the top hold the page's state, and **views/** has its markup.

An address or a saved game holds only a room's seed, its number of turns and a Guest Room's cards. So a change to making/, to the sizes or colors of things in art/, or to what `Puzzle.checked` discards can change the rooms, or refuse a Guest Room that has been sent. house.tests notices that, unless it's only a rare room that changes. The few rooms that once had only lanterns keep the layouts that they have now, and no other room may change.

The page uses Stet's look, icons, sortable list, undo, dialog, menu, tooltips, shortcuts and toasts. It leaves out extra/zoomable and extra/gestures, since a drag on a plan cuts a circle and both plans have to stay in view. Only a refusal is a toast, since advice and hints stay in one line under the plans for as long as they apply.
