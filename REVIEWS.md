# Reviews

The bugs below have since been fixed, except the second review's second, about a gallery that can't be opened. README.md has the owner's answers to the questions.

## 2027-01-08, of d8c1ee4

Five bugs. Each needs two tabs, and all but the first also need a save that fails. I found none with one tab, and none in the rules for cracks or price.

### What I tried

I played the built page in a real Chromium.

- About 1,700 random moves in two tabs, by click, drag and key, with supplies, Undo, reloads, scrapping and starting over. After each I checked the purse against sums of my own, and at each firing the dice, the cracks, the largest piece and the forecast's next offer. All agreed.
- Killing the browser after a firing, a sale, a supply and starting over. Going back to a page that another tab had played on. Selling in two tabs at once. Nothing was lost or paid twice.
- Keys behind a question, a double tap on "Start over", the saved PNG, windows from 320 to 1280 wide, and a gallery of 2,000 sales, which loads in about a second.
- Full storage. Below, "the game can't be saved" means that I filled localStorage, and "the gallery can't be saved" that I set the site's quota to one byte, which stops only IndexedDB.

### Bugs, worst first

**1. "Scrap it" destroys a panel that it didn't ask about, and its supplies.**

- Input: with $67 earned, lay one tray of Poppy Field in tab A, and fire. Press Orders and "Start Red Mesa", and leave the question open. In tab B, sell that panel, start Northern Lights, fill it using $30 of flux, and fire. In A, press "Scrap it".
- Right: Northern Lights stays, or A asks again and names the $30. The yes was about another panel, and the owner asked (34aecfb) that the question say how much would be lost in supplies.
- Seen: the question never changed, and spoke of no supplies. Both tabs got a bare Red Mesa, and the panel, its $67 offer and the $30 were gone. The sum is also out of date if B only adds a supply to the same panel.

**2. A sale that was saved is lost for good.**

- Input: the gallery can't be saved. Lay one tray in tab A, and open B. While the game can't be saved, lay one scoop in A. Then give the game room again. In B, fill the panel, fire, sell for $93, press "Next order", lay a scoop and reload: the sale is still there. Close B, and lay a scoop in A. Give the gallery room, wait six seconds, and reload.
- Right: "$93 earned", and one picture. README.md says that no earlier sale is missing, and loses only one "that could be saved nowhere". This one had outlasted a reload. Without A's one failed save, it's kept.
- Seen: "$0 earned", "0 panels sold", and the sold panel back on the bench with six squares. Nothing said that a sale had gone.

**3. After one failed save, Undo erases another tab's game, back past trays and dice that were seen.**

- Input: lay one scoop in tab A, and open B. While the game can't be saved, lay a second in A. Then give it room again. In B, fill the panel and fire twice, for an offer of $140. In A, press Undo.
- Right: B's game stands. README.md says that "Undo never takes you back to before trays or dice that you've seen", and that a firing is final once it's saved.
- Seen: both tabs went back to "1 of 24", also after a reload. Playing on gave the same trays and the same dice again.

**4. If two tabs that can save nothing sell the same panel, one reports a sale that wasn't kept.**

- Input: lay five trays, and open a second tab. Neither the game nor the gallery can be saved. Fill the panel in both, with no supplies. Fire once in A and sell for $75. Fire three times in B and sell for $146. Give both room, and wait twelve seconds.
- Right: the panel is paid for once, and both tabs show the sale that stands, as they do when the two used different numbers of supplies.
- Seen: the gallery and the earnings have only the $146. A still shows "Sold for $75", and changes its warning to save the picture into "A picture of this panel now hangs in your gallery", which is false.

**5. The gold line can go round the wrong piece.**

- Input: with money to spend, lay one tray in tab A, fire, and open B. While the game can't be saved, lay two more trays in A, with one flux, and fire. Then give it room again, and fire in B, whose game A now follows.
- Right: the line goes round the four squares that are priced, as it does in B.
- Seen: A shows B's panel, "$14" and "4 of 24", but its line goes round twelve squares, eight of them bare.

### For the owner to decide

- **Should a tab whose save once failed give way to a game that's further on?** README.md lets it keep its unsaved moves, but doesn't say that its next move of any kind, however much later, replaces all that the other tab has saved. Bugs 2 and 3 both happen then.
- **Should a damaged save be mentioned?** I cut one short. The page dealt a new game without a word, and the purse rose from $75 to $95, as the supplies of a panel that I'd started over came back. README.md allows that, but also calls its last rule "the one exception" to an exact purse.
- **Should a new player's first trays outlast a reload?** Until the first scoop is laid, a reload deals others.

Two other gaps that README.md names behave as it says. Two tabs that could save nothing spent the same $66, and the page then said that I owed $12. Sales that I copied into storage by hand were paid in full.

## 2027-01-08, a second look, of f33b289

Four more bugs, each in one tab. Three need the browser to fail in some way, and the fourth needs a high-contrast setting. I found none in ordinary play. The code hasn't changed since the review above, so I didn't try its five again.

### What I tried

I played the built page in a real Chromium, and kept to what that review hadn't covered.

- Storage that can't be read: site data blocked, cleared while the page is open, cut short on disk, and out of reach for a while.
- A graphics reset, high contrast, and 29 window sizes from 320 to 2560 wide. Taking up a scoop never moved the panel or the trays.
- A tab that's frozen while another sells, and one left open from the release before "Start over". The first caught up. The second said that it couldn't save, and harmed nothing.
- Keys behind each dialog, also once its focused button has gone, clicks on its backdrop, two quick Escapes, and dragging with two fingers. None made a move that it shouldn't.
- Six games of seven firings with no reload. They didn't slow down, and left no animation running.
- The forecast's risk on 216 fired panels, each against 4,000 firings with other dice. It was never 7 points out, and "slight" was never above 4%.

### Bugs, worst first

**1. If the browser loses the gallery, the page also drops the panel on the bench, and says that you're in debt.**

- Input: with $138 earned, use $30 of flux and start over. Fill the new panel using $15 of flux, and fire, for an offer of $93. Quit the browser, cut each file in its profile's IndexedDB folder to half its length, and open the page. The game's save in localStorage is untouched.
- Right: the sales may be past saving, but the page says that they're gone, and nothing is owed. README.md allows a debt only after two tabs have spent the same money, and a bare panel only in place of one whose supplies were undone.
- Seen: "$0 earned", a bare panel, and "You owe $30 for supplies, out of your next sales". Nothing spoke of the gallery or the $93 panel. My next sale, of $55, left $25 to spend.

**2. A gallery that can't be opened is shown as empty, with no warning, until a reload.**

- Input: sell two panels for $135, use $50 of flux on a third, and quit. Move the profile's IndexedDB folder aside, and put a file in its place. Open the page, put the folder back, and wait 20 seconds. Then play on, and sell for $44.
- Right: the page says that it can't read the gallery, as it does when it can't save it. Once it can, it shows "$179 earned" and "$129 to spend". README.md says that no earlier sale is missing, and that the purse is exact.
- Seen: "$0 earned", and "You can't afford one with $0. Sell a panel to earn more", with no notice. While the folder is away, the gallery says "0 panels sold, for $0". The new sale was saved, and the page then showed "$44 earned" and "$0 to spend". A reload brought everything back, but nothing suggests one.

**3. After a graphics reset, every picture is blank, and new glass is drawn in the wrong place.**

- Input: run Chromium with accelerated canvases (I used SwiftShader), at 1280 by 800. Lay three trays on the top two rows, and fire. Restart its GPU process, as a driver's reset would, by DevTools' `Browser.crashGpuProcess`. Lay scoops on A3 and B3.
- Right: the pictures come back, since the browser restored all 21 canvases within seconds. The game can't be played without seeing its glass and cracks.
- Seen: the panel, its cracks, the gold line, the buyer's landscape, the scoops and the stains all stayed blank. The two new scoops were drawn too small, and partly over row 2. The next firing brought back the panel, but not the landscape. A reload mends it, and nothing is lost.

**4. In high contrast, a poor offer shows three stars.**

- Input: turn on forced colors, as Windows' contrast themes do (I used Chromium's emulation). Lay two trays and fire, for an offer of $17.
- Right: no star looks earned, since the first takes $200.
- Seen: three solid black stars. Each square also gets a black border, so whole seams are drawn about as heavily as cracks.

### For the owner to decide

- **Should a dismissed notice come back for a firing that isn't saved?** With storage full, I laid a scoop, dismissed the notice, finished the tray and fired. No notice showed, and a reload took back the tray and the firing. README.md says that the kiln "fires under a notice". It does return if a save works and a later one fails.
- **Should a swipe to scroll be able to make a final move?** In a phone's window of 390 by 664, the kiln's button is below the screen. A swipe up that begins on a scoop drags it onto the panel instead of scrolling. If it's the tray's last scoop, Undo can't take it back.
