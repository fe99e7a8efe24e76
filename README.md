# The Swiveling Room

The owner of a mysterious house gives you two plans of one room: a parlor for visitors, and a workshop for after dark. Cut turntables into the floor, and turn them until the first plan becomes the second. Then pull the candlestick, and the room swivels back and forth.

    stet run --watch    # serves it at http://127.0.0.1:8080, and needs Node 22.15 or later
    stet prove          # proves the claims
    stet test           # runs the tests, and needs Chromium
    stet release        # writes the site to site/dist

It's written in Stet, whose pages are experimental. It has only been tried in Chromium.

## How to play

- **Cut:** press a peg on either plan, and drag outward.
- **Turn:** drag the brass handle round. Drag a turntable's number to move it.
- **Order:** turntables turn one after another, so drag their cards to change which goes first.
- **If you're stuck,** ring for a hint or show the differences. There are buttons and keys for all of this too, and "How to play" lists the keys.

The house has nine rooms, of one to five turns. "New room" makes another of up to six, and its address gives a friend the same room. The browser remembers your turns in each.

## The rules

A circle has its center on a peg and a radius of one to five feet, and lies within the plan. Its rim stays still. An angle is a whole number of 30° steps. The floor takes up to eight turntables.

**Proved**, for every call that returns:

- A turn moves nothing outside its circle. If its angle isn't zero, it moves every point inside but the center. The inside turns in one piece, and nothing crosses the rim.
- For any list of turns, making them last first and each the other way puts every point back exactly. Points are kept as four whole numbers, so even a turn of 30° rounds nothing.
- No puzzle exists whose two plans look alike, or whose second plan would look the same with one of its turns left out. The maker proposes puzzles at random and this is checked on each. What's proved is that nothing gets past that check, and that it refuses nothing else.
- A room counts as solved just when your plan and the second have the same color in every cell. So the owner's turns always solve it, and so do any others that give the same picture. Only a solved room is 100% alike.

The rules see a plan as the colors in the middles of its two-inch cells, so they can miss a sliver that's thinner than that. A difference is *visible* if it covers a square foot in all, in colors whose red, green and blue differ by 100 or more in total.

**Only tested:**

- That the whole-number arithmetic agrees with sines and cosines, and that a plan's cells take their colors from the right places.
- That the canvas shows the plan that the rules judge, and that the candlestick undoes the last turn first and ends at the first plan.
- That the maker finds a room for a seed, that each turn shows at the moment when it's made, that order matters in a room of several turns, and that the machines are behind the walls by day.
- That following the hints leads to the owner's turns.
- Dragging, the keys, Undo, saving, addresses and the layout on a phone.

Nothing checks what the sounds are like.

## The code

It's all in site/src.

- **rules/** has no page in it. Begin with geometry.stet, turntable.stet and puzzles.stet. ideal.stet has the model that the geometry is proved against.
- **making/** builds a room from a seed. The parlor is furnished as it stands by day. The workshop is fitted out as it stands after dark and then turned backward, which is why its machines are in pieces until the room is solved.
- **art/** has the furniture and the machines, as shapes that both the rules and **drawing/** read.
- The files at the top hold the page's state, and **views/** has its markup.

An address or a saved game holds only a room's seed and its number of turns. So a change to making/, or to the sizes of things in art/, can change the rooms, and house.tests notices if three of the house's answers change.

The page uses Stet's look, icons, sortable list, undo, dialog, menu, tooltips and shortcuts. It leaves out extra/zoomable and extra/gestures, since a drag on a plan cuts a circle and both plans have to stay in view, and toasts, since advice and hints stay in one line under the plans for as long as they apply.
