# Reviews

## 8 January 2027, at 741326d

One bug was found. The built page was tried in Chromium, with a mouse and with emulated touch. No real phone was tried.

### Bug: on a phone, tapping Undo twice on closing day takes a hint, and forfeits the gold stamp

**Input.** Use a fresh browser with a 390 × 844 touch screen, on 1 March 2027, and open `?date=2027-03-01`.

1. Close the hotel after 8 days, by melting the first THE, STREAMING, FROM, THE, the R of HEARTHS, the first S of SPARKS, and the P of PARKS.
2. To go back two days, tap the middle of Undo, and then tap the same spot again.
3. Start over, and last 16 days. Melt the K of SPARKS, the R of SPARS, the R of STREAMING, the S of STEAMING, the R of HEARTHS, the S of HEATHS, the last H of HEATH, the first S of SPAS, TEAMING, FROM, the second THE, ARE, the H of HEAT, THE, and PAS.

**The right answer.** Step 2 ends on day 6, or at least takes no help, and step 3 earns a gold stamp. The player only meant to undo, and How to play says "you can undo as often as you like". Backing out of a dead end is the usual way to go for gold.

**What it did.** After the first tap, Hint is where Undo was. The second tap leaves the season on day 7, and says "Try P, letter 1 of PARKS." Step 3 ends with "That equals the record!" and "Plain stamp. It can't turn gold, since you've used Hint or Reveal the record here." Nothing can take that back for that date.

The same steps give gold if the second tap follows Undo to its new place. The second tap also hit Hint at 412 × 915 and 390 × 664. It hit no button at 360 × 740 or 375 × 667, or on three desktop sizes.

### For the owner to decide

Each of these was seen. None breaks a written rule.

- **A save that fails is silent.** With the browser's storage made to refuse writes, closing today's hotel says "Plain stamp" and "Streak 1". After a reload the hotel is on day 1, and nothing had warned of it.
- **A hint can talk a player out of a season that could still reach the record.** At `?date=2027-01-07`, melt TABLE and press Hint. It "sees a way to day 18, but none to the record from here", though a wider search gets from there to the record of 20. That was the only miss in 236 first melts, over 40 dates.
- **Checking your own link leaves a challenge for good.** The page then says "Your friend lasted 5 days. You tied with your friend.", and has no way to remove it.
- **A friend's carved hotel is easy to lose.** Open a challenge there, and press "Today's hotel" before melting anything. Hotels doesn't list it, so it takes the link or the sentence to get back.
- **Carve your own still says "send the page's address to challenge a friend".** That address brings no challenge. Only closing day's button does.
- **Two tabs that save at the same instant lose melts,** as README.md warns. It took a script to do it. Moves about a tenth of a second apart lost nothing.

### What else was tried, with no bug found

- About 2,800 random melts on the page, at dates through February 2028, against a separate model of melting and shade. Each season's copied poem was compared too, and its challenge was opened in another browser.
- The explanations of about 100,000 refused melts at all 385 daily hotels. None panicked, and about 200 were read. So were the word lists, for wrong plurals and pasts.
- Challenge links that were cut short, padded, moved, re-encoded or forged, and ones for a date that isn't open. Bad dates and sentences in links.
- A challenge opened in a second tab, Back after a challenge, closing just after midnight, damaged or blocked storage, no clipboard, and H and U inside each dialog.
- Carved sentences of 44 letters. The slowest took 2.6 s to open, and 1.6 s for a hint.
- A search over 25 times as wide, which beat none of the first 40 dates' records.

## 8 January 2027, a second review, at fabe64e

This one looked where the first didn't. It found one narrow bug, and one mistake in README.md. The released page was tried in Chromium, with a mouse, keys and emulated touch. No real device or screen reader was tried.

### Bug: on a tablet, a tap on a letter can press an unseen "Reveal the record", and forfeit the gold stamp

**Input.** Use a fresh browser with a 768 × 1024 touch screen, on 1 January 2027, and open `?date=2027-01-01`.

1. Melt the D of CARDS, and then BRING.
2. Tap the middle of the S of CARS, which closes the hotel. Within half a second, tap the middle of the C of CARS.
3. Start over, and last 12 days. Melt the B of TABLES, the T of TALES, the B of BRING, the D of CARDS, the second THE, CARS, THE, AND, RING, the S of ALES, and ALE.

**The right answer.** The second tap takes no help, and step 3 earns a gold stamp. The player only tapped letters, and nothing warns that a melt will be the last. How to play says that a refused melt costs nothing, so trying one letter after another is a fair way to play.

**What it did.** The second tap pressed "Reveal the record", while closing day's sheet was still invisible. Step 3 ends with "That equals the record!" and "Plain stamp. It can't turn gold, since you've used Hint or Reveal the record here." Nothing can take that back for that date. Without the second tap, the same steps give gold.

It takes a quick tap near the right end of the sentence. The button covers 70% of that S at 768 × 1024, and 10% to 25% at 810 × 1080, 820 × 1180, 800 × 360 and 844 × 390. It covers none of it at 1024 × 768, or on three desktop sizes.

### Corrections

- **A save that fails isn't silent.** The first review says that it is, and README.md now says "play goes on with no warning". The page showed "Your changes couldn't be saved on this device." at the foot of the window. It did so with storage that was really full, with writes refused, and with storage blocked. README.md still needs correcting, since this review changes only this file.
- **The first review's bug is still there, but needs a pause between the taps.** A second tap on Undo's place took a hint after 0.7 s. After 0.15 s it was dropped, so a test that uses a quick double tap would miss it.

### For the owner to decide

- **On a short screen, a refusal is out of sight.** At `?date=2027-03-01`, tap the P of SPARKS. At 844 × 390 and 375 × 553, "SARKS isn't a word that the hotel knows." is below the window's edge, and the page doesn't scroll to it.
- **Two daily sentences open with a verb labeled "adjective".** They're TRADED in THE POETS DRANK BRANDY AND TRADED STORIES (14 April 2027), and PLANTED in THEY DRAINED THE MOATS AND PLANTED WHEAT (9 November 2027). The grammar allows that reading, and play isn't affected.

### What else was tried, with no bug found

- Saves and links from four earlier builds (7496136, 2e4191d, 0827326 and 782a832), opened in this one, with the old tab still playing beside it.
- About 4,600 random steps in two tabs, mixing buttons, keys, dialogs, carving, reloads, resizing and jumps of the clock. Nothing panicked, and no best, stamp or note of help was lost.
- A hint in one tab while another was frozen, Back after another tab had started over, and a restart of the browser.
- The parts of speech of all 385 daily sentences, which were read.
- Today's hotel in eight locales, including Thai, Persian and Arabic, whose calendars or digits differ.
- The keyboard's focus on closing day and in nested dialogs, forced colors, a 320-pixel phone, a phone on its side, and tablets.
- A made-up ledger of five years' dates and 200 carved hotels. A melt, Hotels and the guest book each took under 0.2 s.
