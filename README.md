# The Melting Hotel Sentence

A word game on a canvas. An ice hotel stays open as long as the sentence over its door reads properly, and each day one letter or one word has to melt.

> The stranger splays the strings,\
> The stranger plays the strings,\
> The stranger pays the strings,\
> The stranger pays strings,\
> The stranger pays.

That season lasted five days. The record is twelve.

Click a letter to melt it, or the drop under a word to melt all of it. From the keyboard, Tab to the sentence and use the arrows and Enter, with H for a hint and U to undo. There are seven hotels, and you can carve a sentence of your own and share it by the page's address. Your sentences, seasons and bests are kept in the browser, and are found under Hotels, where a best of two days or more has its poem to read and copy.

There's also a new hotel every day, The Wayside Inn, which is the same for everyone. "Today's hotel" opens it. Close it on its own date to earn a stamp in the guest book, under Hotels, and come back each day to keep up a streak.

On closing day, "Challenge a friend" copies a link to that hotel with your best there. Whoever opens it is told how long you lasted, and on their own closing day, whether they beat you.

It's written in Stet, whose pages are experimental. It has been tried only in Chromium.

    stet run --watch    # serves the page, and needs Node 22.15 or later
    stet test           # runs the tests, which need Chromium
    stet prove          # proves the claims
    stet release        # writes the site to site/dist

## The rules

- Each day removes exactly one letter or one whole word, and nothing is reordered.
- What's left has to read properly, by a built-in vocabulary and a small grammar.
- A refusal names the unknown word, or the place where the grammar failed.
- On a sunny day, only one side can melt.
- The advertised record always comes from a real sequence of melts.
- Closing day brings a poem of every sentence that was displayed.
- A later release never shortens a saved season or best. Words and shapes of sentence may be added, but none that reads properly today may be taken away.

Where the brief is silent, these were decided:

- A refused melt costs nothing. The hotel closes on the day when no melt is allowed, and the score is the number of sentences that it displayed. Undo and hints are free too.
- A side is the first or last half of the words, even where a phone wraps them. A middle word is on both sides. The sun's rays fall on no shaded word, at any width, and fade as they near the shade. Each hotel has a week of weather, which repeats.
- A command, such as SING, is a sentence. The grammar judges form and not sense, so it passes some nonsense, and a few slips, such as SHE IS MERE and SHE DID BE COLD. It refuses English that it doesn't cover, such as DO NOT SING, YOU AND I SING, ALL SNOW MELTS and most questions.
- A word that comes more than once is named with its number, as in THE (word 4). A fault of grammar is counted in the sentence that would be left.
- Where only agreement kept the word before the fault from being the verb, the refusal adds that, as for THE STRANGER PLAY THE STRINGS. "Only" means that the grammar would have got past the fault if the verb had agreed, so nothing is added for THE STRANGER SLEEP THE STRINGS.
- Your own sentence may have up to 44 letters.
- A hotel's record is the longest of three seasons: the one that a bounded search found, your best there, and a friend's challenge. On a tie, they come in that order, and of your own, the earlier stays. Your record is kept in your browser, so the hotel's usual address doesn't bring it to a friend.
- Whenever today's sentence is the record's sentence for the same day, a hint sees at least as far as the record. Elsewhere it comes from the search alone, and can miss a way to the record.
- A best poem ends where that season did, even if it never closed. Reading it changes no season, and doesn't change which hotel is on show.
- The address always names the hotel on show. A link whose sentence can't be played opens the last hotel that was chosen or played at, or the first. It says so, with the reason that Carve your own gives, unless it has no words at all.
- That message goes when it's dismissed, or at a move: a melt that's accepted, Undo, Start over or a choice of hotel. A hint, a refused melt and another tab's move leave it. A reload ends it too, since the address no longer holds the link.
- Mute silences every sound, even a chime that has begun.
- Tabs at the same hotel play one season. A tab that was frozen catches up at its first move, in place of making it.

### Taps and small screens

These must always hold:

- A tap that's aimed at Undo, Start over or the ice never counts as help, and a hint or the record's poem is never shown without counting.
- You can always read why your melt was refused.

The rest:

- Hint never comes where Undo or Start over was, or within a finger's reach of there. So on a phone, its place is empty on closing day.
- If a move brings Hint or "Reveal the record" to where the ice stood, it takes no taps or clicks for 1.2 seconds. Anywhere else it works at once, and keys always do.
- Closing day says "Its poem is below." only where it is, in a window up to 760 pixels wide.
- In any window of at least 320 × 360, a refusal's whole message is in sight, and no letter moves. If its place on the desk is below the window's edge or under a toast, it rises to just above the ice, or else just below. Where there's no room for either, it covers the edge of the ice, and taps go through it. The marked sentence stays on the desk.

### The Wayside Inn

These must always hold:

- A date gives everyone the same sentence and weather, whatever they've saved, wherever they are, and in every later release.
- A stamp is earned only on its own date, and is then never lost or lowered, even if the clock goes back or the record rises.
- Playing at one hotel never changes another's season or best, and everything that an earlier release saved comes back whole.

The rest:

- Every date from 1 January 2027 on has a hotel. "Today" is the device's local date. The page and the poems' titles give the hotel's date.
- Its sentence has up to 44 letters, is no built-in hotel's, and doesn't come twice within 365 dates. Its week has cloud and both suns. At least three different sentences can follow day 1, and the search's record is at least 12 days.
- Each date keeps its own season, best and record. Carving its words, or linking to them, opens The Carver's Inn, with separate saves.
- An address like `?date=2027-03-01` opens any date from the first through tomorrow. Any other is treated like a bad sentence link, and says whether it's before the first, not yet open, or not a date. A date wins over a sentence, even if it's a bad one, and an empty date is ignored.
- The guest book shows a month at a time, and opens any date from the first through today. It shows each date's stamp, and any best of two days or more, with its poem.
- A date is stamped when your melt closes its hotel on that very date. Closing it on another date counts only for your best.
- The stamp is gold if that season is as long as the record, and you had never used Hint or "Reveal the record" at that hotel, in any tab. A plain stamp can turn gold on its date. A plain stamp is a ringed tick, and a gold one is a solid star.
- Your streak is the number of stamped dates in a row, ending today, or yesterday if today has no stamp yet. The guest book shows it, and so does closing day, with the stamp or why there's none.
- Midnight never interrupts a season. "Today's hotel", the guest book and the streak move on without a reload.

Where the ticket is silent, these were decided:

- A hotel that was closed early, by a link to tomorrow, has to be closed again on its date to be stamped. Help that was taken early counts.
- Pressing H at a closed hotel gives no hint, so it isn't help. Nor is reading your own best poem.
- The guest book also shows the stamp and best of a date after today, which a link to tomorrow or a clock that went back can leave, but doesn't open it.
- If the clock has gone back so far that a link wouldn't open the last hotel, the first hotel opens in its place. Its season waits for it.
- On a device whose date is before 2027, "Today's hotel" says when the first one opens.
- A poem's title has the hotel's date, but its season still starts on 21 March, as at every hotel. "Next hotel" leads to the first of the seven.

### Challenges

These must always hold:

- Opening a challenge never changes your season, best or stamp at any hotel.
- A challenge shows only at the hotel that it was sent from.
- Every link and save from before there were challenges works as it did.

The rest:

- At every hotel, closing day has "Challenge a friend". It copies a link with your best there, and says that it did, or that the browser wouldn't. The link is at most 120 characters longer than the hotel's usual address.
- Whoever opens it gets that hotel as they left it, at its usual address. While they play there, the page says "Your friend lasted 5 days." Closing day says whether that season beat the friend, tied or fell short, and by how many days.
- While the friend's season is longer than both the search's and your best, it's the hotel's record, everywhere on the page. It never counts as your best.
- The browser remembers one challenge for each hotel, the longest that it has opened. It outlasts a reload, Start over and a visit to another hotel.
- A carved hotel that has a challenge is listed once under Hotels, even before your first move there. With no challenge, a linked sentence waits for that move.
- A link that opens no hotel is treated like any bad link, and leaves no challenge.
- Opening a challenge isn't help, so a stamp can still turn gold.

Where the ticket is silent, these were decided:

- A link holds the season's melts and not a number, since a record has to be a real season. They're played again by the rules when it's opened.
- A link that was cut short, mistyped or moved to another hotel's address still opens the hotel that it names, but leaves no challenge, and says so. That guards against accidents. It can't show who played the season, or with what help.
- A friend's record is the record in every way: hints follow it, "Reveal the record" shows its poem, and a gold stamp needs a season as long. A stamp that's already gold stays gold.
- Once you equal a friend who had outlasted the search, the record is yours.
- Of two challenges that are equally long, the earlier stays. Your own link counts as a friend's if you open it.

## What's proved

These rules are proved for every sentence and forecast. "Reads properly" means that the built-in vocabulary and grammar accept it. The rules share three limits:

- The page's use of them is only tested. That includes what each button does, all that's shown, reading the address and the clock, and saving in the browser.
- They say nothing if the code panics or never finishes.
- Those about saved seasons and challenges suppose that a hotel's forecast never changes.

Melting (`sentence.stet`, `season.stet`, `weather.stet`):

- A melt takes exactly one letter or one word, and the other letters keep their order.
- A melt is accepted exactly when the weather allows it and what's left reads properly. A refused melt leaves the season as it was. The hotel closes exactly when no melt is allowed.
- Your season, your best, a friend's challenge and the record are always real sequences of such melts. Each scores one day more than it has melts.
- The sun reaches just the nearer half of the words, with any middle word. Clouds let any word melt. A forecast's days come in order, and repeat.

Refusals (`season.stet`, `judge.stet`, `explanation.stet`, `sentence.stet`, `stay.stet`):

- A refusal is about today's sentence. It blames the shade exactly when the letter or word is in the shade.
- Otherwise it's about the sentence that would be left. It names the first unknown word. If all are known, it names the first word that the grammar can't go on with, or the end if the sentence is unfinished. If no word would be left, it names none.
- Where the grammar fails at a word that comes more than once, the refusal gives the word's number.

Placing a refusal (`perch.stet`):

- A message that has to leave the desk gets a place that's all inside the window, if it's no taller than that. It covers no ice if any place wouldn't. Measuring the page, and deciding that it has to leave, are only tested.

The poem (`poem.stet`):

- The poem and its copy have every sentence of the season, letter for letter and in order. Only capitals are changed, and a comma or a full stop is added.
- The part that's picked out in each line is the very letter or word that melted.

Records and hints (`hotels.stet`, `stay.stet`):

- The record is the longest of the search's season, your best and a friend's challenge. On a tie, they come in that order. It has the same opening sentence and forecast as your season, and is never shorter.
- Your best grows whenever your season passes it. Undo and Start over leave it alone.
- A hint is an allowed melt, from which a real season reaches the day that it names. A longer season may exist.
- If the record had today's sentence on the same day and went on, there's always a hint, and it sees at least as far as the record.

Saved seasons (`season.stet`, `ledger.stet`):

- Saved melts are played again in order, up to the first that the rules forbid.
- Keeping a season gives that very season back, and makes it your best there if it's longer. No other hotel's season or best changes, even one with the same sentence.

Carving and links (`hotels.stet`, `links.stet`):

- A typed sentence is turned away only for a reason that's true of its words. Otherwise a hotel opens under just those words, and it's never a date's hotel. Splitting the text into words is only tested.
- A link's sentence is turned away just as a typed one is, and for the same reason. If it has no words, there's no message.
- A link with a date opens that date's hotel exactly when it's from 2027 through tomorrow, whatever sentence comes with it. Otherwise it's refused for the true reason. An empty date is ignored.
- A date's sentence and weather depend on nothing but the date. Which ones it gets is only tested.

Stamps (`guest_book.stet`):

- A melt earns a stamp exactly when it closes a hotel on that hotel's own date. No other date's stamp changes.
- The stamp is gold exactly when it was already, or the season is as long as the record and you had no help there. That Hint and "Reveal the record" count as help, and nothing else does, is only tested.
- No play and no change of date loses a stamp, lowers one or forgets help.
- The streak is the whole run of stamped dates that ends today, or yesterday if today has no stamp. Counting back from one date to the one before is only tested.

Challenges (`challenge_code.stet`, `links.stet`, `challenges.stet`, `stay.stet`):

- A challenge adds at most 120 characters to the hotel's address, for any sentence of up to 44 letters.
- A season's code gives back that very season at its own hotel. A code is accepted only if its melts are allowed and its checksum matches that hotel. That the checksum catches a damaged or moved link is only tested.
- Each hotel keeps its longest challenge, or the earlier on a tie. No other hotel's changes, even one with the same sentence.
- A hotel opens with its own challenge, and with your season and best as you left them, whatever challenges there are.

## What's only tested

- That the vocabulary and grammar agree with English, by examples. The word lists were written by hand, and haven't been checked against a dictionary.
- The reason that follows the place in a refusal, the remark on agreement, the parts of speech, and the poem's capitals and dates.
- That no season beats a built-in hotel's record, by trying every sentence that can be reached. That a hint is given where the record didn't pass, and that following the hints reaches the record.
- That a built-in hotel's sentence gets that hotel's forecast, even when it's typed, and that no release changes that forecast or shortens the record.
- That no released word has lost a role or its article, and that every released shape of sentence still reads, at any length. So do all 29,291 sentences that the built-in hotels could reach if the sun never shone.
- That each of the almanac's hotels meets the rules above, by trying them all, and that no release changes what a date gives. That its sentences are natural English was only judged by reading them.
- That the page follows the device's date, in three time zones and across midnight.
- That nothing panics, and that the door's pieces and shade agree with the rules, on random ways through the built-in hotels.
- That a challenge's link has your best and opens its hotel, that opening it leaves the ledger and the guest book as they were, and that a link that opens no hotel leaves no challenge. That the links which this release wrote still open. A browser's refusal to copy a link is tested with a stand-in for the clipboard.
- That the page saves its ledger, guest book and challenges and reads them back, with two tabs too, and links. A browser has no lock on its storage, so if two tabs save within a few milliseconds, one change may be lost. If the browser refuses to save, the page says so and play goes on, but it's lost at a reload.
- That stray taps take no help, and that a refusal is in sight and moves no letter. The tests measure and tap the page at a range of sizes, with Chromium's emulated touch and the usual size of text. No real phone or tablet has been tried.
- Which carved hotels are listed under Hotels.
- All that the page shows. Page tests read back its figures, messages and poems, which word a refusal marks, and some of the canvas's pixels. They look for rays at every shaded letter of a few sentences, at a phone's width and a desktop's, and follow one ray out of the shade.
- Which notes are played, that none is while the page is muted, and that Mute tells the speaker to cut off the rest. The compiler checks that every note goes through the one function that obeys Mute.
- Reduced motion. The canvas is checked by its pixels, but the poem's animations only by reading the style sheet.

That each built-in hotel's sentence reads properly is checked when the page is built, and again when it opens.

With a year of play saved, the guest book opened in about 60 ms in Chromium on a desktop. That was measured by hand.

Most of the scenery has only been looked at. The tests of sound stop at the speaker's port, so the browser's own output and its cutting off were only measured by hand in Chromium. Nobody has listened to them.

## The code

It's all in site/src. The rules are the files at its top, apart from `app`, `copier`, `game`, `keys`, `sound`, `speaker` and `today`, which hold the page's state. words/ has the word lists, scene/ lays out and draws the picture, and views/ has the markup.

almanac.txt has the daily hotels: 385 sentences, each with its week. The dates go through it in order and then start again, so a puzzle comes back after 385 dates. Never add, move or change a line, since that changes what a date gives.

challenge_code.stet has the form of a challenge in a link. People keep links, so a code that has been written must always read the same.

promised/ has the words and the grammar as they were released, for the tests to hold later releases to. When you release a new word or shape, add it there too, and never take one out. Don't build a new hotel on a sentence that could already be carved unless it keeps the carved weather, since players may have seasons there.

The page uses Stet's look, icons, dialog, tabs, toasts, shortcuts and list_keys. It leaves these parts:

- extra/undo, since a season already holds its whole history.
- extra/data_table, since the hotels are a list of buttons and the guest book is a calendar, with nothing to sort or filter.
- widgets/list_keys in the guest book, since it moves along one row or column, and a month is a grid.
- widgets/toasts for a bad link's message, since that marks a word of the sentence, and a toast holds only plain text.
- widgets/toasts and widgets/floating for a refusal, since either would be a second copy of the desk's message. A toast can also cover the letters and take their taps, and a floating panel doesn't keep clear of toasts.
- widgets/tooltips, since a tip on a letter would cover its neighbors. The calendar's days have only a plain `title`.
