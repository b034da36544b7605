# One More Firing

A game of drafting crushed glass, melting it into a landscape, and knowing when to stop. It's a web page written in Stet, whose pages are experimental. It has only been tried in Chromium.

    stet run        # serves it at http://127.0.0.1:8080, and needs Node 22.15 or later
    stet prove      # proves the rules
    stet test       # runs the tests, of which the page's need Chromium
    stet release    # writes the site to site/dist

## How to play

1. **Draft.** Choose one of three trays, and lay all four of its scoops on the panel, by clicking, by dragging or with the keys. Each scoop has a color, and an expansion number from 1 to 6.
2. **Fire.** A die numbered 0 to 9 tests each seam where the numbers differ, so each point of difference is a 10% risk. Then colors flow between neighbors, toward the landscape that the buyer wants.
3. **Sell, or fire again.** Each firing makes the glass worth more, and tests the seams again. Before you fire a full panel again, you may cover one square with a new scoop. A panel gets seven firings at most.

There are six landscapes. Each sold panel hangs in your gallery, and can be saved as a PNG. The game and the gallery are kept in your browser. "How to play", on the page, has the prices and the keys.

## What's proved

- A seam cracks exactly when its roll is below the difference between its two expansion numbers. Matching glass never cracks, and neither a firing nor a new scoop heals a crack.
- Colors never blend across a crack, even one from the same firing. What a square becomes depends only on the landscape, its own glass, and neighbors that no crack parts it from. Color can still go round a crack's end, by seams that hold.
- Melting never moves a color away from the one that's wanted, and changes no expansion number.
- The buyer prices one unbroken piece, and no piece is larger. A square's worth depends on no other square's glass, and no price is negative.
- You can sell after any firing. A sale pays the offer and records the whole panel, cracks included. A sold game can't be fired or sold again.
- Laying a scoop changes only its own square, and the last firing leaves no glass unfired.

These claims are in site/src/rules, and are about calls that return.

## What's only tested

- That colors do flow, and by how much, and the sums behind a price. If pieces tie for largest, the buyer takes the dearest.
- That the dice are fair, that a tray has to be finished, and that a player always has a move.
- The risk of a lower offer, which the page estimates from 400 practice firings with other dice.
- Everything on the page: its figures, its dice, and the painted picture, which is read back at a few points. It's proved that no neighbor across a crack is chosen to shade a square, but mixing and painting those colors is only tested.
- Saving. A firing is saved before it's shown, so neither a reload nor Undo takes it back, and two tabs share one game.

The sounds run in the tests, but nothing checks how they sound.

## The code

| In site/src | What it has |
|-|-|
| rules/ | The game as plain values, with no vars or views. Start at game.stet |
| paint/ | What's drawn on the canvases |
| views/ | The markup, each file with its styles |
| studio.stet and its neighbors | The page's state: the game, a firing's playback, the sales, dragging, keys and sound |

A landscape is eight layers of shapes, and each square of glass keeps a tint for every layer. In a firing, a tint takes in a neighbor's only if that brings it nearer to its layer's color. So the sun and the trees come out of the player's own glass, and stop short at a crack.

The page uses Stet's look, icons, dialogs, shortcuts and extra/undo. It leaves out these parts:

- extra/sortable, which reorders lists. A scoop is dropped on a square of a canvas.
- widgets/list_keys, which moves along one axis. The panel has two.
- widgets/toasts and widgets/tooltips. The one line of advice under the panel does their job, on a touch screen too.
