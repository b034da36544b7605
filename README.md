# One More Firing

A game of drafting crushed glass, melting it into a landscape, and knowing when to stop. It's a web page written in Stet, whose pages are experimental. It has only been tried in Chromium.

    stet run              # serves it at http://127.0.0.1:8080, and needs Node 22.15 or later
    stet prove            # proves the rules
    stet test             # runs the tests, of which the page's need Chromium
    stet test --scripts   # also runs test/, which needs Python 3
    stet release          # writes the site to site/dist

## How to play

1. **Draft.** Choose one of three trays, and lay all four of its scoops on the panel, by clicking, by dragging or with the keys. Each scoop has a color, and an expansion number from 1 to 6.
2. **Fire.** A die numbered 0 to 9 tests each seam where the numbers differ, so each point of difference is a 10% risk. Then colors flow between neighbors, toward the landscape that the buyer wants.
3. **Sell, or fire again.** Each firing makes the glass worth more, and tests the seams again. Before you fire a full panel again, you may cover one square with a new scoop. A panel gets seven firings at most, and the seventh waits for a full panel. Unfired glass can't be sold, so if you lay more after the sixth, you have to fill the panel to sell it.

Undo takes back scoops as far as the choice of all three trays. A firing is final. So is a scoop that brings new trays, and the line under the panel says so while it's held. The scoop that fills the panel brings none, so it can be undone, as can a touch-up.

### Supplies

Your sales fill a purse, which buys two supplies for the scoop that you're holding, from a tray or as a touch-up. **Stain** changes its color to any other that the order's trays can hold, and **flux** changes its number. You may use both. Once it's laid, it's ordinary glass.

A panel's first supply costs $5, its second $10, its third $15, and so on, whichever kind each is. You pay when you lay the scoop, and can't choose more than the purse will pay for. Until then you can change your mind for nothing: choose the scoop's own color or number to remove a supply, or put the scoop down to remove both.

The supplies are under the trays. On a keyboard, S steps through the stains and X through the fluxes.

Undo refunds what the scoop cost, and returns it as it was dealt. Scrapping a panel refunds nothing. Offers, stars and "Your best" go by the price alone, and a sale's card, its line in the gallery and its caption add what its supplies cost.

### Starting over

"Start over", beside the order's title, clears the panel and brings back the three trays that it began with, just as they were dealt. You keep the order, and have a new panel with all seven firings and nothing to undo. It works on any unsold panel with glass on it, except while a firing is being shown.

It asks first, and says what you'd lose in supplies. Nothing is refunded, and the first supply costs $5 again. "Next order" and the order book deal a fresh opening.

### The gallery

There are six landscapes. Each sold panel hangs in your gallery, and can be saved as a PNG. The game, the purse and the gallery are kept in your browser. "How to play", on the page, has the prices and the keys.

## Rules

### Rules that always hold

- **Undo.** Undo never takes you back to before trays or dice that you've seen.
- **No dead ends.** You always have a move, and you can sell after any firing.
- **Fair supplies.** Treated glass cracks, blends and is priced exactly like dealt glass of that color and number. Supplies never change which trays are dealt, or what a seam's die rolls.
- **The same opening.** Starting over always gives you the same order, on a bare panel, with the three trays that it began with.
- **Asking first.** No panel is scrapped or started over unless you've agreed to lose that very panel. A failed save can still cost you one, as "Following" and "An unpaid panel" say.
- **An exact purse.** Your purse is your sales less your supplies, apart from the four [exceptions to an exact purse](#exceptions-to-an-exact-purse), and is never below $0. Every supply in a panel that you have, sold or not, is paid for once. No Undo, reload, second tab or failed save gives you one free, or charges you twice.
- **Every sale once.** A saved game never gets ahead of your gallery. No earlier sale is paid twice, and none is missing unless the browser has lost it.
- **No overwriting.** No tab overwrites a saved sale or move that it hasn't shown you. Only if two tabs move within a few milliseconds may one move be lost.
- **A safe panel.** Losing your gallery never costs you the panel on your bench, or puts you in debt. "Lost sales under an older save" gives the one limit to that.

### Ordinary play

- **Partial cracks.** A piece is unbroken while whole seams hold it together. A crack partway into it costs nothing, and color may go round the crack's end.
- **The forecast.** It shows only when the kiln can be fired, and has no line about falling when the offer is $0.
- **The next supply.** Its price counts the supplies that you've chosen for the scoop in your hand.
- **A new panel.** After starting over, the later trays and the dice are new, so you can't learn them. The old panel counts as scrapped, so its supplies stay paid for, and aren't counted in the new panel's sale.
- **The first trays.** A reload before a new player's first scoop deals other trays.
- **The screen.** Earned stars are solid, and the others are hollow. Forced colors add no lines to the panel. After a graphics reset, every picture comes back by itself. A swipe that begins on a scoop drags it, and doesn't scroll the page.
- **Older saves.** Games and sales from before there were supplies count in full, as having used none. A game that has spent all seven firings on an unfinished panel still opens, and can be sold.

### Failed saves and several tabs

- **A failed save.** Play and firings go on under a notice. Once you dismiss it, it stays away for as long as saves keep failing. A reload goes back to the last saved game. The moves since then are lost along with their cost, and so is any sale that could be saved nowhere.
- **Following.** All tabs share one game. As soon as one saves a move, a tab whose own save had failed gives up its unsaved moves and follows, with nothing to undo. A tab that missed a move, as a frozen one can, shows that in place of its own next move. A firing stops being shown once another tab has changed its panel.
- **Sales stand.** A sale that either tab made still stands. If both sold the same panel, the sale that was saved first is the one that counts.
- **An open question.** The question about scrapping or starting over goes away, and starts nothing, if another tab sells, replaces or empties the panel. If that tab only plays on, the question stays, and keeps its sum up to date.
- **An unpaid panel.** If a sale has spent the money for another panel's supplies, the sale stands, and that panel gives way to a bare one. That can happen to another tab's panel after a sale that couldn't be saved, or to a panel that comes back with supplies that you had undone.

### Exceptions to an exact purse

1. **Money spent twice.** Two tabs that can save nothing can't see each other, so each can sell a panel that was bought with the same money. Both sales stand, the purse shows $0, and the page says what you owe out of your next sales.
2. **Lost sales.** If the browser loses or damages sales in the gallery, the page says that they're gone. Every supply stays paid for, including those in the lost panels. The purse is what the remaining sales leave, or $0, and each later sale adds its whole price. If all the lost sales turn up again, the purse is exact again.
3. **Lost sales under an older save.** An older save has no list of its sales until your next move. It can tell that some are gone only if it finds them damaged, or if the rest could never have paid for the supplies of its own panel and the scrapped ones. Otherwise the page says nothing, and the purse is just smaller. If a remaining sale was at a loss, that can still leave a debt, or a bare panel.
4. **A damaged save.** It's replaced by a new game without a word. The supplies of its panel and of all scrapped ones are forgotten, as is the record of lost sales, so the purse can rise. If those supplies cost $30, a purse of $44 becomes $74.

### Limits

- A gallery that can't be opened shows as empty, with no warning, until a reload. The earnings and the purse leave out its sales meanwhile, but they aren't taken to be lost. This is a known bug.
- A saved sale's price is taken on trust, as is its count of supplies.

## What's proved

The proofs cover the game's rules, and a few things that the page does with them. These limits apply to all of them:

- **They're about one game in one tab.** Saving, reloading, Undo and other tabs are only tested, apart from what the table says of them.
- **They don't cover the screen.** That the page gives the rules your real panel and purse, and shows their answers truly, is only tested. So are the pixels of every picture.
- **Most don't rule out a panic,** which is an error that stops a move. Those about the page also rely on Stet's experimental model of a page.

| What's proved | What isn't |
|-|-|
| **Cracks.** A seam cracks exactly when its roll is below the difference between its two expansion numbers. Matching glass never cracks, and no firing, scoop or sale heals a crack. | That the dice are fair. |
| **Dice.** A firing lists one die for each whole seam where the numbers differ, and no others. Each gives the roll that decided its seam, and whether it cracked. | |
| **Risk.** The risk that's given for a whole seam is 10% for each point of difference. The forecast gives a risk of falling just when the offer is above $0, and never says "none" while a seam is at risk. | That the dice bear those risks out, or that the forecast's figures are right. It can say "slight" where no crack could lower the offer. |
| **Blending.** Colors never blend across a crack, even one from the same firing. A square takes color only from neighbors that no crack parts it from, so color can still go round a crack's end. | |
| **Melting.** A firing never moves a color away from the one that's wanted, changes no expansion number, and leaves no glass unfired. | That colors move at all. |
| **Firings.** Between trays, an unsold panel with glass on it can be fired six times, and a seventh just when it's full. Firing an unfinished panel leaves its trays as they were. | That there's always a tray to fill the panel from. |
| **The price.** The buyer pays for one unbroken piece. No piece is larger, and none of that size is dearer. A square's worth depends on no other square's glass, and no price is negative. | What one square is worth, or how its likeness to the landscape is measured. |
| **Selling.** Straight after any firing, you can sell for its offer. The sale includes the whole panel, with its cracks. A sold panel can't take glass, be fired or be sold again. The page hands the gallery only the sale of a sold panel, or one that came back with a saved game. | That the gallery gets every sale, keeps it unchanged and counts it once, or that your earnings add up. |
| **Laying.** A scoop changes no other square, and covers no glass while a square is bare. The new glass has only its own color, and has to be fired before a sale. | Which scoops are dealt, or that any can be laid. |
| **Final scoops.** A scoop that's said to bring new trays does bring three. Laying any other shows you no new scoop. | That Undo stops there, or at a firing. |
| **Supplies.** Each change of a scoop's color or number counts as one supply, and a stain is a color that the order's trays can hold. Firing and selling keep the count. The list of prices runs $5, $10, $15 and so on. No scoop costs more than you have to spend, and an untreated one is free. | That a panel is charged by that list, or that you can use every supply that you can afford. |
| **Treated glass.** A treated scoop is laid as ordinary glass of its new color and number. The trays that follow it, and the next firing's dice, are the same as if it were untreated. | The trays and dice after those. |
| **The purse.** Its sum moves by just the change in a panel's cost of supplies. A sale adds just its price, and starting another order neither refunds nor charges anything. A saved panel is given up just when the purse can't pay for its supplies. | That the purse is exactly your sales less your supplies, or that you never owe money. Only its changes are proved. |
| **Starting over.** It gives a bare panel of the same order, with no supplies used, and the three trays of four that it began with. No scoop, firing or earlier starting over changes which those are. The rules refuse it only for a bare panel or a sold one. | That the later trays and the dice are new, or that it waits while a firing is shown. |
| **Asking first.** The page starts a panel over only after a yes to the question about that same panel. It scraps an unsold panel with glass on it only after a yes about that one, too. | What the questions say, or when they go away. A panel that's given up for the purse's sake, or for another tab's game, isn't asked about. |
| **Lost sales.** If the gallery lacks any sale that a save lists, that's noted and nothing is owed, so the panel isn't given up. Nothing is written off while the gallery has them all. | How much is written off, that a save lists every sale, that the page tells you, or anything about an older save. |
| **Looking first.** The page saves a move only after it has looked for another tab's, and found none that it had missed. | That looking finds such a move, or what the page then shows. |
| **Shading.** The colors chosen to paint a square come only from its own glass, from neighbors that no crack parts it from, and from a diagonal square if no crack reaches the corner between them. | That the paint stays inside the square's outline. |
| **Pictures.** Painting a panel asks for a line on every cracked seam, and on no other. The saved picture is painted from the panel that was sold, with that sale's title on the left of its caption and that sale's details on the right. | That those details give the right firings, cracks, price and supplies, or that each button saves the right sale. |

The claims are in site/src/rules, site/src/paint and site/src/app.stet.

## What's checked as it runs

- A saved game is tested as it's read. If its dice disagree with its cracks, it's sold but has trays, or it's out of firings with glass still to fire, the page drops it.
- A failed guard, such as an index that's out of range, panics. So does painting when the browser has no spare canvas.

## What's only tested

- That colors do flow, and by how much, and what a square is worth. Every square of every order asks for the color in stock that's most like it.
- That each seam's die is fair in each firing, that a tray has to be finished, that a player always has a move, and that any new game can be filled, fired seven times and sold.
- Undo and its warning, after every move of a whole game.
- The risk of a lower offer, which the page estimates from 400 practice firings with other dice.
- What the page shows: its figures, each die on its seam and in the log, and the gold line round the priced piece.
- The pixels. All 38 seams are read back, both cracked and whole, from the board, the kiln, the gallery and the saved PNG. In the PNG, a square that has cracked all round is the same whatever lies outside it. The rest of a picture is read at a few points, and the PNG's caption is seen to change with each of the order, the firings, the cracks, the price and the supplies. The longest stays clear of every title. No test reads its letters.
- Saving. A firing is saved before it's shown, so neither Undo nor a reload takes it back, as long as the browser's storage has room. The game is kept where it outlasts a killed browser. Two tabs share one game, and are paid for it once.
- Following another tab, for every pair of an unsaved move and a saved one, and in a tab that missed the news. The question about scrapping, while another tab sells, replaces, empties or plays on.
- Losing any choice of three sales, in one tab and two, with full storage, and under an older save.
- Keeping a sale. Once it's in the gallery it stands, even if the game's own save missed it. If the gallery's save fails, the page says so, and tries again at each move and every five seconds. Until the gallery has it, the sale is also saved with the game, in the same write, and comes back with it. A sale that could be saved nowhere is known only to its own tab, and goes if that's closed.
- Supplies on the page: choosing them by mouse, touch and keys, their prices, Undo, and that they fit 1280 by 800 and a phone without moving the panel. Paying for them once, through full storage, reloads and two tabs. Saves that the page wrote before it had supplies.
- Starting over on the page: by mouse, touch and keys, the button's distance from Undo and the kiln's, the sum in its question, and that declining changes nothing. That lost supplies stay paid for, through reloads, two tabs, full storage and the new panel's sale. A save that the page wrote before it had the button.
- The stars' shapes, on an offer, a sale's card, the gallery and the order book.
- In a real Chromium, by the scripts in test/: a gallery that can't be saved while the game can, a graphics reset, and every seam with forced colors on. slow/ resets the graphics on the other screens, and is run by hand.

The sounds run in the tests, but nothing checks how they sound.

## The code

| In site/src | What it has |
|-|-|
| rules/ | The game as plain values, with no vars or views. Start at game.stet |
| paint/ | What's drawn on the canvases |
| views/ | The markup, each file with its styles |
| studio.stet and its neighbors | The page's state: the game, a firing's playback, the sales, dragging, keys and sound |

A landscape is eight layers of shapes, and each square of glass keeps a tint for every layer. In a firing, a tint takes in a neighbor's only if that brings it nearer to its layer's color. So the sun and the trees come out of the player's own glass, and stop short at a crack.

The purse is never saved. A game and its sale each count their own supplies, a scrapped panel's bill is saved in the write that replaces its game, and rules/purse.stet adds them up. Each save also lists the sales so far, so the page can tell when the gallery has lost some, and write off what the purse would be short.

A panel is known by its seed, which its bill and its sale are filed under. So one that's started over gets a new seed, and keeps the first one only to deal its opening.

The page uses Stet's look, icons, dialogs, toasts, shortcuts and extra/undo. It leaves out these parts:

- extra/sortable, which reorders lists. A scoop is dropped on a square of a canvas.
- widgets/list_keys, which moves along one axis. The panel has two, and each supply has a key of its own.
- widgets/menus. The stains and fluxes stay in sight, with their price, and take one press each.
- widgets/tooltips. The one line of advice under the panel does its job, on a touch screen too.
