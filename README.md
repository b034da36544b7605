# One More Firing

A game of drafting crushed glass, melting it into a landscape, and knowing when to stop. It's a web page written in Stet, whose pages are experimental. It has only been tried in Chromium.

    stet run        # serves it at http://127.0.0.1:8080, and needs Node 22.15 or later
    stet prove      # proves the rules
    stet test       # runs the tests, of which the page's need Chromium
    stet release    # writes the site to site/dist

## Questions for the owner

1. **Is a piece "unbroken" if a crack runs only partway into it?** Here it is, and it's paid for in full. Most panels have such a crack after three firings. The buyer could take something off for each.
2. **May color go round the end of a crack?** Here it may, through seams that hold, so a trace can reach the far side in three firings. Stopping that would also stop some blending across whole seams.
3. **Should the kiln refuse to fire when the game can't be saved?** Here play goes on under a notice, so a reload takes back such a firing. Refusing would shut out anyone whose browser allows no storage.

## How to play

1. **Draft.** Choose one of three trays, and lay all four of its scoops on the panel, by clicking, by dragging or with the keys. Each scoop has a color, and an expansion number from 1 to 6.
2. **Fire.** A die numbered 0 to 9 tests each seam where the numbers differ, so each point of difference is a 10% risk. Then colors flow between neighbors, toward the landscape that the buyer wants.
3. **Sell, or fire again.** Each firing makes the glass worth more, and tests the seams again. Before you fire a full panel again, you may cover one square with a new scoop. A panel gets seven firings at most, and the seventh waits for a full panel. Unfired glass can't be sold, so if you lay more after the sixth, you have to fill the panel to sell it.

Undo takes back scoops as far as the choice of all three trays, and never to before trays or dice that you've seen. So a scoop that brings new trays is final, and the line under the panel says so while it's held. The scoop that fills the panel brings none, so it can be undone, as can a touch-up.

There are six landscapes. Each sold panel hangs in your gallery, and can be saved as a PNG. The game and the gallery are kept in your browser. "How to play", on the page, has the prices and the keys.

## What's proved

The claims are in site/src/rules, site/src/paint and site/src/app.stet. Most are about calls that return, so they don't rule out a panic.

| What's proved | Where the proof stops |
|-|-|
| A seam cracks exactly when its roll is below the difference between its two expansion numbers. Matching glass never cracks, and no firing, scoop or sale heals a crack. | It holds for any dice, and doesn't say that they're fair. |
| A firing lists one die for each whole seam where the numbers differ, and no others. Each has the roll that decided its seam, and says truly whether that cracked. | At the list that the page is given to show. |
| A whole seam's risk is 10% for each point of difference, and the forecast never says "none" while a seam is at risk. | It says nothing of the forecast's other figures. The page says "slight" even where no crack could lower the offer. |
| Colors never blend across a crack, even one from the same firing. What a square becomes depends only on the landscape, its own glass, and neighbors that no crack parts it from. | Color can still go round a crack's end, by seams that hold. |
| A firing never moves a color away from the one that's wanted, changes no expansion number, and leaves no glass unfired. | It doesn't say that colors move at all. |
| The buyer pays for the squares of one unbroken piece of the game's own panel, as its cracks divide it. No piece is larger, and none of that size is dearer. A square's worth depends on no other square's glass, and no price is negative. | It doesn't say what one square is worth, or that an order's landscape is measured rightly. |
| You can sell after any firing, for the offer that it listed. A sale records the whole panel, cracks included. A sold game can't be laid on, fired or sold again, and the page records only the sale of a game that it has just sold, or that was saved as sold. | At one copy of a game. It doesn't say that every sale gets recorded, and leaves out storage, other tabs, and adding up the earnings. |
| Laying a scoop changes no other square, and covers no glass while a square is bare. The new glass has only its own color, and has to be fired before a sale. | It doesn't say which scoops are dealt, or that any can be laid. |
| The colors that a square is painted with depend only on its own glass, on neighbors that no crack parts it from, and on a diagonal square if no crack reaches the corner between them. | At those colors. It leaves out spreading them over the square, and cutting that to its outline. |
| Painting a panel calls for a line on every cracked seam, and on no other. The saved picture is painted from the panel that was sold. | At those calls. It leaves out the pixels, and which panel each canvas on the page is given. |

The claims about what the page calls also assume Stet's experimental model of a page.

## What's checked as it runs

- A saved game is tested as it's read. If its dice disagree with its cracks, it's sold but has trays, or it's out of firings with glass still to fire, the page drops it. A saved sale's price is taken on trust.
- A failed guard, such as an index that's out of range, panics. So does painting when the browser has no spare canvas.

## What's only tested

- That colors do flow, and by how much, and what a square is worth. Every square of every order asks for the color in stock that's most like it.
- That each seam's die is fair in each firing, that a tray has to be finished, and that a player always has a move.
- The risk of a lower offer, which the page estimates from 400 practice firings with other dice.
- What the page shows: its figures, each die on its seam and in the log, and the gold line round the priced piece.
- The pixels. All 38 seams are read back, both cracked and whole, from the board, the kiln, the gallery and the saved PNG. In the PNG, a square that has cracked all round is the same whatever lies outside it. The rest of a picture is read at a few points, and the PNG's caption is only seen to change with the order and the price.
- Saving. A firing is saved before it's shown, so neither Undo nor a reload takes it back, as long as the browser's storage has room. The game is kept where it outlasts a killed browser. Two tabs share one game, and are paid for it once, but if both move within a few milliseconds, one move is lost.
- Keeping a sale. Once it's in the gallery it stands, even if the game's own save missed it. If the gallery's save fails, the page says so, and tries again every five seconds and when it next opens on the sold game. The sale is lost if the page is closed before there's room, unless the sold game is still the one that's saved.

The sounds run in the tests, but nothing checks how they sound.

## The code

| In site/src | What it has |
|-|-|
| rules/ | The game as plain values, with no vars or views. Start at game.stet |
| paint/ | What's drawn on the canvases |
| views/ | The markup, each file with its styles |
| studio.stet and its neighbors | The page's state: the game, a firing's playback, the sales, dragging, keys and sound |

A landscape is eight layers of shapes, and each square of glass keeps a tint for every layer. In a firing, a tint takes in a neighbor's only if that brings it nearer to its layer's color. So the sun and the trees come out of the player's own glass, and stop short at a crack.

The page uses Stet's look, icons, dialogs, shortcuts and extra/undo. It leaves out these parts:

- extra/sortable, which reorders lists. A scoop is dropped on a square of a canvas.
- widgets/list_keys, which moves along one axis. The panel has two.
- widgets/toasts and widgets/tooltips. The one line of advice under the panel does their job, on a touch screen too.
