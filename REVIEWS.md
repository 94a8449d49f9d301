# Reviews

## 8 January 2027, at 741326d

One bug was found. The built page was tried in Chromium, with a mouse and with emulated touch. No real phone was tried.

### Bug: on a phone, tapping Undo twice on closing day takes a hint, and forfeits the gold stamp

**Input.** Use a fresh browser with a 390 × 844 touch screen, on 1 March 2027, and open `?date=2027-03-01`.

1. Close the hotel after 8 days, by melting the first THE, STREAMING, FROM, THE, the R of HEARTHS, the first S of SPARKS, and the P of PARKS.
2. To go back two days, tap the middle of Undo, and then tap the same spot again.
3. Start over, and last 16 days. Melt the K of SPARKS, the R of SPARS, the R of STREAMING, the S of STEAMING, the R of HEARTHS, the S of HEATHS, the last H of HEATH, the first S of SPAS, TEAMING, FROM, the second THE, ARE, the H of HEAT, THE, and PAS.

**The right answer.** Step 2 ends on day 6, or at least takes no help, and step 3 earns a gold stamp. The player only meant to undo, and How to play says "you can undo as often as you like". Backing out of a dead end is the usual way to go for gold.

**What it did.** After the first tap, Hint is where Undo was. The second tap leaves the season on day 7, and says "Try P, letter 1 of PARKS." Step 3 ends with "That equals the record!" and "Plain stamp. It can't turn gold, since you've used Hint or Reveal the record here." Nothing can take that back for that date.

The same steps give gold if the second tap follows Undo to its new place. The second tap also hit Hint at 412 × 915 and 390 × 664. It hit no button at 360 × 740 or 375 × 667, or on three desktop sizes.

### For the owner to decide

Each of these was seen. None breaks a written rule.

- **A save that fails is silent.** With the browser's storage made to refuse writes, closing today's hotel says "Plain stamp" and "Streak 1". After a reload the hotel is on day 1, and nothing had warned of it.
- **A hint can talk a player out of a season that could still reach the record.** At `?date=2027-01-07`, melt TABLE and press Hint. It "sees a way to day 18, but none to the record from here", though a wider search gets from there to the record of 20. That was the only miss in 236 first melts, over 40 dates.
- **Checking your own link leaves a challenge for good.** The page then says "Your friend lasted 5 days. You tied with your friend.", and has no way to remove it.
- **A friend's carved hotel is easy to lose.** Open a challenge there, and press "Today's hotel" before melting anything. Hotels doesn't list it, so it takes the link or the sentence to get back.
- **Carve your own still says "send the page's address to challenge a friend".** That address brings no challenge. Only closing day's button does.
- **Two tabs that save at the same instant lose melts,** as README.md warns. It took a script to do it. Moves about a tenth of a second apart lost nothing.

### What else was tried, with no bug found

- About 2,800 random melts on the page, at dates through February 2028, against a separate model of melting and shade. Each season's copied poem was compared too, and its challenge was opened in another browser.
- The explanations of about 100,000 refused melts at all 385 daily hotels. None panicked, and about 200 were read. So were the word lists, for wrong plurals and pasts.
- Challenge links that were cut short, padded, moved, re-encoded or forged, and ones for a date that isn't open. Bad dates and sentences in links.
- A challenge opened in a second tab, Back after a challenge, closing just after midnight, damaged or blocked storage, no clipboard, and H and U inside each dialog.
- Carved sentences of 44 letters. The slowest took 2.6 s to open, and 1.6 s for a hint.
- A search over 25 times as wide, which beat none of the first 40 dates' records.
