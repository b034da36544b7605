# One More Firing

This is a game for anyone who likes making something pretty. You draft crushed glass, melt it into a landscape, and decide when to sell, since each firing adds beauty and may crack the panel. It's a web page written in Stet, whose pages are experimental, and it has only been tried in Chromium.

## Play a first panel

Run `stet run`, which needs Node 22.15 or later, and open http://127.0.0.1:8080. Your first order is Sunset Lake. These steps work whichever trays you're dealt.

1. Click the first scoop on the left tray, and then the panel's top left square. You've now drafted that tray, and have to lay all four of its scoops.
2. The next scoop is picked up for you each time, so click the next three squares of the top row. Three new trays arrive.
3. Press "Fire the kiln", and wait for the glass to cool. The buyer makes an offer.
4. Press "Sell", and then "Save picture". Your browser saves sunset-lake.png, and the panel also hangs in your gallery.

Four squares don't fetch much, so press "Next order" and fill all 24. There are six landscapes, and your browser keeps the game, the purse and the gallery. "How to play", on the page, lists the keys.

**Firing.** Each scoop has a color, and an expansion number from 1 to 6. A die numbered 0 to 9 tests each seam, and cracks it by rolling below the difference between its two numbers. Then colors flow between neighbors toward the landscape, but never across a crack. You may fire between trays. A panel gets seven firings at most, and the seventh waits for a full panel. Between firings, you may touch up one square of a full panel with a new scoop. Unfired glass can't be sold.

**The price.** The buyer pays only for the largest unbroken piece, which is edged in gold. A square that looks just like its part of the landscape is worth $10 after its first firing, and $14, $17, $20, $22, $24 and $25 after later ones. One that's half alike gets half, and the total is rounded down. So six squares whose likenesses add up to 559% fetch $55 after one firing.

**The stars.** A price of $200 earns one star, $320 two and $440 three. Offers, stars and "Your best" go by the price alone, whatever you spent.

**Supplies.** Your sales fill a purse, which buys supplies for the scoop in your hand. Stain changes its color to another that the order's trays can hold, flux changes its number, and you may use both. A panel's first supply costs $5, its second $10, its third $15, and so on. You can't choose more than you can afford, and you pay as you lay the scoop. Until then, choosing its own color or number removes a supply, and putting it down removes both. A sale's card, gallery line and caption say what its supplies cost.

**Changing your mind.** Undo returns scoops as they were dealt, with a refund, as far back as the choice of tray. A firing is final, and so is a scoop that brings new trays, as the line under the panel warns. "Start over" clears an unsold panel, except while a firing is being shown, and "Orders" scraps it for a fresh deal of any order. Both say what you'd lose in supplies, and refund nothing.

## Rules

### Rules that always hold

- **Undo.** Undo never takes you back to before trays or dice that you've seen.
- **No dead ends.** You always have a move, and you can sell after any firing.
- **Fair supplies.** Treated glass cracks, blends and is priced exactly like dealt glass of that color and number. Supplies never change which trays are dealt, or what a seam's die rolls.
- **The same opening.** Starting over always gives you the same order, on a bare panel, with the three trays that it began with.
- **Asking first.** No panel is scrapped or started over unless you've agreed to lose that very panel. A failed save can still cost you one, as "Following" and "An unpaid panel" say.
- **An exact purse.** Your purse is your sales less your supplies, apart from the four [exceptions to an exact purse](#exceptions-to-an-exact-purse), and is never below $0. Every supply in a panel that you have, sold or not, is paid for once. No Undo, reload, second tab or failed save gives you one free, or charges you twice.
- **Every sale once.** A saved game never gets ahead of your gallery. No earlier sale is paid twice, and none is missing unless the browser has lost it.
- **No overwriting.** No tab overwrites a saved sale or move that it hasn't shown you. Only if two tabs move within a few milliseconds may one move be lost.
- **A safe panel.** Losing your gallery never costs you the panel on your bench, or puts you in debt. "Lost sales under an older save" gives the one limit to that.

### Ordinary play

- **Partial cracks.** A piece is unbroken while whole seams hold it together. A crack partway into it costs nothing, and color may go round the crack's end.
- **The forecast.** It shows only when the kiln can be fired, and has no line about falling when the offer is $0.
- **The next supply.** Its price counts the supplies that you've chosen for the scoop in your hand.
- **A new panel.** After starting over, you have all seven firings and nothing to undo. The later trays and the dice are new, so you can't learn them. The old panel counts as scrapped, so its supplies stay paid for, and the new one's begin again at $5.
- **The first trays.** A reload before a new player's first scoop deals other trays.
- **The screen.** Earned stars are solid, and the others are hollow. Forced colors add no lines to the panel. After a graphics reset, every picture comes back by itself. A swipe that begins on a scoop drags it, and doesn't scroll the page.
- **Older saves.** Games and sales from before there were supplies count in full, as having used none. A game that has spent all seven firings on an unfinished panel still opens, and can be sold.

### Failed saves and several tabs

- **A failed save.** Play and firings go on under a notice. Once you dismiss it, it stays away for as long as saves keep failing. A reload goes back to the last saved game. The moves since then are lost along with their cost, and so is any sale that could be saved nowhere.
- **Following.** All tabs share one game. As soon as one saves a move, a tab whose own save had failed gives up its unsaved moves and follows, with nothing to undo. A tab that missed a move, as a frozen one can, shows that in place of its own next move. A firing stops being shown once another tab has changed its panel.
- **Sales stand.** A sale that either tab made still stands. If both sold the same panel, the sale that was saved first is the one that counts.
- **An open question.** The question about scrapping or starting over goes away, and starts nothing, if another tab sells, replaces or empties the panel. If that tab only plays on, the question stays, and keeps its sum up to date.
- **An unpaid panel.** If a sale has spent the money for another panel's supplies, the sale stands, and that panel gives way to a bare one. That can happen to another tab's panel after a sale that couldn't be saved, or to a panel that comes back with supplies that you had undone.

### Exceptions to an exact purse

1. **Money spent twice.** Two tabs that can save nothing can't see each other, so each can sell a panel that was bought with the same money. Both sales stand, the purse shows $0, and the page says what you owe out of your next sales.
2. **Lost sales.** If the browser loses or damages sales in the gallery, the page says that they're gone. Every supply stays paid for, including those in the lost panels. The purse is what the remaining sales leave, or $0, and each later sale adds its whole price. If all the lost sales turn up again, the purse is exact again.
3. **Lost sales under an older save.** An older save has no list of its sales until your next move. It can tell that some are gone only if it finds them damaged, or if the rest could never have paid for the supplies of its own panel and the scrapped ones. Otherwise the page says nothing, and the purse is just smaller. If a remaining sale was at a loss, that can still leave a debt, or a bare panel.
4. **A damaged save.** It's replaced by a new game without a word. The supplies of its panel and of all scrapped ones are forgotten, as is the record of lost sales, so the purse can rise. If those supplies cost $30, a purse of $44 becomes $74.

### Limits

- A gallery that can't be opened shows as empty, with no warning, until a reload. The earnings and the purse leave out its sales meanwhile, but they aren't taken to be lost. This is a known bug.
- A saved sale's price is taken on trust, as is its count of supplies.

## What's proved

The proofs are about one game in one tab, and none covers what reaches the screen. Most don't rule out a panic, which is an error that stops a move. Those about the page rely on Stet's experimental model of a page.

- **Cracks.** A seam cracks exactly when its roll is below the difference, so matching glass never does. No firing, scoop or sale heals a crack. A firing lists one die for each whole seam whose numbers differ, with its true roll and verdict.
- **Risk.** A whole seam's risk is given as 10% for each point of difference. The forecast gives a risk of falling just when the offer is above $0, and never says "none" while a seam is at risk. Its figures are only tested, and it can say "slight" where no crack could lower the offer.
- **Melting.** A square takes color only from neighbors that no crack parts it from, even a crack from the same firing. A firing moves no color away from the one that's wanted, changes no number, and leaves no glass unfired. That colors move at all is only tested.
- **Firings.** Between trays, an unsold panel with glass on it can be fired six times, and a seventh just when it's full. Firing an unfinished panel leaves its trays as they were.
- **The price.** The buyer pays for one unbroken piece. No piece is larger, none of that size is dearer, and no price is negative. A square's worth depends on no other square's glass. What it is worth, and its likeness, are only tested.
- **Selling.** After any firing, you can sell the whole panel, cracks included, for its offer. It then can't take glass, be fired or be sold again. The page hands the gallery only a sold panel's sale, or one that came back with a saved game. That the gallery keeps each sale and counts it once is only tested.
- **Laying.** A scoop changes no other square, and covers no glass while a square is bare. It has only its own color, and must be fired before a sale. One that's said to bring new trays brings three, and no other shows a new scoop. Dealing and Undo are only tested.
- **Supplies.** Each change of color or number is one supply, and a stain is a color that the order stocks. Firing and selling keep the count, and the prices run $5, $10, $15 and so on. No scoop costs more than you have, and an untreated one is free. A treated one is laid as ordinary glass, and changes neither the next trays nor the next dice. That a panel is charged by that list, and that you can use whatever you can afford, are only tested.
- **The purse.** Laying a scoop changes it by just the change in the panel's cost, a sale adds just its price, and starting another order leaves it alone. A saved panel is given up just when the purse can't pay for its supplies. That the total is exact is only tested.
- **Starting over.** It gives a bare panel of the same order, with no supplies used and the three trays that it began with, however it was played. The rules refuse it only for a bare panel or a sold one. That the later trays and dice are new is only tested.
- **Asking first.** The page scraps or starts over an unsold panel with glass on it only after a yes about that very panel. This doesn't cover a panel that gives way to the purse or to another tab. What the questions say, and when they go, is only tested.
- **Lost sales.** If the gallery lacks a sale that a save lists, that's noted and nothing is owed, so the panel stays. Nothing is written off while no sale is missing. The amount, the notice, the making of the list and older saves are only tested.
- **Looking first.** The page saves a move only after it has looked for another tab's, and found none that it had missed. That looking finds such a move is only tested.
- **Pictures.** A square is shaded only by its own glass, by neighbors that no crack parts it from, and by a diagonal square if no crack reaches their corner. Painting asks for a line on every cracked seam, and no other. The saved picture is painted from the sold panel, with that sale's title and details as its caption. The pixels and the details' words are only tested.

A saved game is also checked each time that it's read. It counts as damaged if its dice disagree with its cracks, if it's sold but has trays, or if it's out of firings with glass still to fire.

## What's only tested

Besides the parts named above, these are tested and not proved.

- The dice are fair, a tray has to be finished, you always have a move, and any new game can be filled, fired seven times and sold.
- The page shows the right figures, dice, gold line and stars. It can be played by mouse, touch and keys, and fits a laptop and a phone.
- All 38 seams are drawn truly on the board, in the kiln, in the gallery and in the saved picture. The rest of a picture is read at a few points. Its caption changes with each fact of the sale, but no test reads the letters.
- The game, the sales and the purse keep to the rules through reloads, a killed browser, full storage, lost sales, two tabs and older saves.
- In a real Chromium, the page copes with a gallery that can't be saved, a graphics reset and forced colors.

The sounds run in the tests, but nothing checks how they sound.

## Working on it

    stet prove            # proves the claims
    stet test             # runs the tests, of which the page's need Chromium
    stet test --scripts   # also runs test/, which needs Python 3
    stet release          # writes the site to site/dist

The script in slow/ is run by hand, as its first lines say. The code is in site/src.

- **rules/** has the game as plain values, so start at rules/game.stet. **paint/** draws on the canvases, and **views/** has the markup. The claims are in rules/, paint/ and app.stet.
- **moves.stet** has every move. A new one gets its game from `begin_move`, and ends in `move_to`. Views draw `bench.shown`, which trails `bench.game` while a firing plays out.
- **gallery.stet** stores the sales. **save.stet** stores the game apart from them, along with what its *past panels* cost, in the format of save_format.stet. **audit.stet** compares the two stores, and **tabs.stet** follows other tabs. The purse is never saved, but is added up by rules/purse.stet.

A landscape is eight layers of shapes, and each square keeps a tint for every layer. A tint takes in a neighbor's only if that brings it nearer to its layer's color, so the sun and the trees come out of the player's own glass.

A module's own tests lie beside it. A test of the page goes in the first of these folders of site/src/tests that fits, and tests/helpers has the steps that they share.

1. **tabs/** is for a test of what two tabs do to each other.
2. **storage/** is for reloads, and for storage that's full, damaged, stale, lost or from an older page.
3. **screen/** is for the layout, the help, the stars, and pictures of whole panels.
4. **play/** is for the rest, with a file for each thing that a player does.

The page uses Stet's look, icons, dialogs, toasts, shortcuts and extra/undo. It leaves out extra/sortable, since a scoop is dropped on a canvas and not into a list, and widgets/list_keys, since the panel has two axes. It needs no widgets/menus, since the supplies stay in sight, and no widgets/tooltips, since the line of advice under the panel works on a touch screen too.
