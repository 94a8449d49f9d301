# The Melting Hotel Sentence

This is a word game for the browser. An ice hotel stays open as long as the sentence over its door reads properly, and each day one letter or one whole word has to melt. You try to keep it open for as much of spring as you can. On closing day, you get a poem of every sentence that it displayed.

There are seven built-in hotels, and a new one for every date. You can also carve a sentence of your own, or challenge a friend. There's no server, so your browser keeps all that you play.

## Play a season

The game is written in Stet, whose pages are experimental, and it has been tried only in Chromium. With Stet and Node 22.15 or later, run this in the project's folder, and open the address that it prints.

    stet run --watch

Your first visit opens The Stranger's Rest, under the sentence THE STRANGER SPLAYS THE STRINGS. Click a letter to melt it, or the drop under a word to melt the whole word. Try these four melts.

1. Melt the first S of SPLAYS.
2. Melt the L of PLAYS.
3. Melt the second THE. The sun is on the right today, so only the last half of the words can melt.
4. Melt the word STRINGS.

Nothing more can melt, so the hotel closes after five days, with this poem.

> The stranger splays the strings,\
> The stranger plays the strings,\
> The stranger pays the strings,\
> The stranger pays strings,\
> The stranger pays.

The record there is twelve days, so press Undo or Start over and look for a longer way. To play by keyboard, Tab to the sentence, move with the arrows, and melt with Enter. H gives a hint, and U undoes a day.

The desk under the picture shows each word's part of speech. That's one reading that the grammar allows, and not always the natural one. On 14 April 2027, it calls TRADED an adjective in THE POETS DRANK BRANDY AND TRADED STORIES.

## Rules that must always hold

- Each day removes exactly one letter or one whole word, and nothing is reordered. What's left has to read properly, and on a sunny day only one side can melt.
- A refusal names the unknown word or the place where the grammar failed, and you can always read why your melt was refused.
- The advertised record always comes from a real sequence of melts.
- Closing day brings a poem of every sentence that was displayed.
- Every save and link from an earlier release works as it did, and no saved season or best is shortened. So words and shapes of sentence may be added, but none may be taken away.
- A date gives everyone the same sentence and weather, whatever they've saved, wherever they are, and in every release.
- A stamp is earned only on its own date. It's then never lost or lowered, even if the clock goes back or the record rises.
- Playing at one hotel never changes another's season or best.
- A challenge shows only at the hotel that it was sent from, and opening one never changes your season, best or stamp anywhere.
- A tap that's aimed at Undo, Start over or the ice never counts as help. A hint or the record's poem is never shown without counting as help.

## The other rules

### Melting

- The hotel closes on the day when no melt is allowed. Your score is the number of sentences that it displayed, so refused melts, Undo and hints cost nothing.
- Each hotel has a week of weather, which repeats. A side is the first or last half of the words, however they wrap, and a middle word is on both. The sun's rays fall on no shaded word, and fade as they near the shade.
- A built-in vocabulary and a small grammar judge form, and not sense. They accept commands such as SING, some nonsense, and a few slips such as SHE IS MERE and SHE DID BE COLD. They refuse English that they don't cover, such as DO NOT SING, YOU AND I SING, ALL SNOW MELTS and most questions.
- A word that comes more than once is named with its number, as in THE (word 4). A fault of grammar is counted in the sentence that would be left.
- If the grammar would have got past a fault had the word before it agreed as a verb, the refusal says so. It does for THE STRANGER PLAY THE STRINGS, but not for THE STRANGER SLEEP THE STRINGS.
- Mute silences every sound, even a chime that has begun.

### Records, hints and poems

- A hotel's record is the longest of three seasons: the one that a bounded search found, your best, and a friend's challenge. On a tie they come in that order, so you take the record by equaling a friend who outlasted the search. Of two equal seasons of your own, the earlier stays.
- Hints, "Reveal the record" and gold stamps all go by that record, whoever set it.
- If today's sentence is the record's for the same day, a hint sees at least as far as the record. Elsewhere it comes from the search alone, and can miss a way to the record.
- Under Hotels, a best of two days or more has a poem to read and copy. It ends where that season did, even if the hotel never closed. Reading it changes no season, and leaves the same hotel on show.
- Every poem's season starts on 21 March, even at a hotel with a date.

### Hotels, saves and links

- Each hotel keeps its own season and best. Tabs at the same hotel play one season, and a tab that was frozen catches up at its first move, in place of making it.
- A sentence of your own may have up to 44 letters. It opens The Carver's Inn, unless it's one of the seven.
- Hotels lists a carved hotel once, from when you carve it, make a move there or open a challenge there. A plain link isn't enough.
- "Next hotel" goes through the seven in order, and leads from any other hotel to the first.
- The address always names the hotel on show, so you can share it. It doesn't bring your record with it.
- An address like `?date=2027-03-01` opens any date from 1 January 2027 through tomorrow. A date wins over a sentence, even if it's a bad date, but an empty one is ignored.
- A link that opens no hotel leads to the last one that you chose or played at. If there's none, or the clock has gone back so far that a link wouldn't open it, the first hotel opens and your season waits.
- The page says what was wrong with such a link, unless it has no words at all. A sentence gets the reason that Carve your own gives. A date is said to be before the first, not yet open, or not a date.
- That message goes when you dismiss it, reload, or make a move, which is an accepted melt, Undo, Start over or a choice of hotel. A hint, a refused melt or another tab's move leaves it.

### Today's hotel and the guest book

- Every date from 1 January 2027 has a hotel called The Wayside Inn, and the page and its poems' titles give that date. Carving its words, or linking to them, opens The Carver's Inn, with separate saves.
- Its sentence has up to 44 letters, is no built-in hotel's, and doesn't come twice within 365 dates. Its week has cloud and both suns. At least three different sentences can follow day 1, and the search finds at least 12 days.
- "Today's hotel" goes by the device's local date, and before 2027 it says when the first one opens. At midnight, it moves on without a reload, as the guest book and the streak do, but your season isn't interrupted.
- A date is stamped when your melt closes its hotel on that very date. Closing it earlier or later counts only for your best.
- The stamp is gold if that season is as long as the record, and you have never had help at that hotel, in any tab or on any day. A plain stamp can turn gold on its date. A plain one is a ringed tick, and a gold one is a solid star.
- Only Hint and "Reveal the record" are help. Opening a challenge isn't, and nor is reading your own poem, or pressing H at a closed hotel, which gives no hint.
- Your streak is the number of stamped dates in a row, ending today, or yesterday if today has no stamp yet. The guest book shows it, and so does closing day, with the stamp or why there's none.
- The guest book, under Hotels, shows a month at a time. It has each date's stamp, and any best of two days or more with its poem. It opens any date from the first through today, and shows a later one without opening it.

### Challenges

- On closing day at any hotel, "Challenge a friend" copies a link with your best there. The page says that it did, or that the browser wouldn't. The link is at most 120 characters longer than the hotel's usual address.
- Whoever opens it finds that hotel as they left it, at its usual address, with a line such as "Your friend lasted 5 days." Their closing day says whether they beat you, tied or fell short, and by how many days.
- The browser keeps the longest challenge that it has opened for each hotel, or the earlier on a tie. That outlasts a reload, Start over and a visit elsewhere. It never counts as your best, and your own link counts as a friend's.
- A link holds the season's melts, which are played again by the rules. It can't show who played them, or with what help.
- A challenge that was cut short, mistyped or moved to another hotel's address isn't kept. The hotel still opens, and the page says that the challenge can't be read. A link that opens no hotel leaves no challenge either.

### Taps and small screens

- Hint never comes within a finger's reach of where Undo or Start over was, so on a phone its place is empty on closing day. A second tap where Undo was takes no help, but it may not undo again, since the desk's text can move the button.
- If a move brings Hint or "Reveal the record" to where the ice stood, it takes no taps or clicks for 1.2 seconds. Anywhere else it works at once, and keys always do.
- In any window of at least 320 × 360, a refusal's whole message is in sight, and no letter moves. If its place on the desk is below the window's edge or under a toast, it rises to just above the ice, or else just below. With no room for either, it covers the edge of the ice, and taps go through it. Only the message rises, and its marked sentence stays on the desk.
- Closing day says "Its poem is below." only where that's true, in a window up to 760 pixels wide.

## What's proved

These rules are proved for every sentence and forecast, where "reads properly" means that the built-in vocabulary and grammar accept it. They cover the game's functions, and the page's use of those is only tested. They say nothing if the code panics or never finishes, and those about saves and challenges suppose that a hotel's forecast never changes.

**Melting**

- A melt takes exactly one letter or one word, and the other letters keep their order.
- A melt is accepted exactly when the weather allows it and what's left reads properly. A refused one leaves the season as it was. The hotel closes exactly when no melt is allowed.
- The sun reaches just the nearer half of the words, with any middle word, and clouds let any word melt. A forecast's days come in order, and repeat.
- Your season, your best, a friend's challenge and the record are always real sequences of such melts. Each scores one day more than it has melts.

**Refusals**

- A refusal is about today's sentence, and blames the shade exactly when the letter or word is in it.
- Otherwise it names the first unknown word in what would be left. If all are known, it names the first word that the grammar can't go on with, numbered if it comes more than once, or else the unfinished end. If no word would be left, it names none.
- A message that has to leave the desk is placed inside the window, if it's no taller than that, and off the ice if any place is. Measuring the page, and deciding that it has to leave, are only tested.

**Poems, records and hints**

- The poem and its copy have every sentence of the season, letter for letter and in order, with only capitals and punctuation changed. The part that's picked out in each line is the very part that melted.
- The record is the longest of the search's season, your best and a friend's challenge, in that order on a tie. It has your season's opening sentence and forecast, and is never shorter than your season.
- Your best grows whenever your season passes it. Undo and Start over leave it alone.
- A hint is an allowed melt, from which a real season reaches the day that it names, though a longer one may exist. If the record had today's sentence on the same day and went on, there's always a hint that sees at least as far.

**Saves and challenges**

- Saved melts are played again in order, up to the first that the rules forbid.
- Keeping a season gives that very season back, and makes it your best if it's longer. Each hotel keeps its longest challenge, or the earlier on a tie. Neither changes what's kept for another hotel, even one with the same sentence.
- A hotel opens with its own challenge, and with your season and best as you left them.
- A challenge adds at most 120 characters to the address, for any sentence of up to 44 letters. Its code gives back that very season at its own hotel, and is accepted only if its melts are allowed and its checksum matches that hotel. That the checksum catches a damaged or moved link is only tested.

**Carving, links and dates**

- A typed sentence is turned away only for a reason that's true of its words. Otherwise a hotel opens under just those words, and it's never a date's. Splitting the text into words is only tested.
- A link's sentence is turned away just as a typed one is, and for the same reason, but with no message if it has no words.
- A link with a date opens that date's hotel exactly when it's from 2027 through tomorrow, whatever sentence comes with it. Otherwise it's refused for the true reason. An empty date is ignored.
- A date's sentence and weather depend on nothing but the date. Which ones it gets is only tested.

**Stamps**

- A melt earns a stamp exactly when it closes a hotel on that hotel's own date, and no other date's stamp changes.
- The stamp is gold exactly when it was already, or the season is as long as the record and you had no help there. What counts as help is only tested.
- No play and no change of date loses a stamp, lowers one or forgets help.
- The streak is the whole run of stamped dates that ends today, or yesterday if today has no stamp. Counting back from one date to the one before is only tested.

## What's only tested

- The vocabulary and grammar are compared with English by examples, and the word lists haven't been checked against a dictionary. Examples also cover the reasons in refusals, the parts of speech, and the poem's capitals and dates.
- A search of every reachable sentence finds no season that beats a built-in hotel's record, and following the hints reaches each record. Random ways through those hotels bring no panic.
- Every daily hotel is tried against its rules. That its sentence is natural English was judged only by reading.
- The released words, shapes of sentence, forecasts, records and dates are compared with today's. Samples of released saves and links still open.
- Page tests press the buttons and keys, and read back the figures, messages, poems, list of hotels, links, saves and some of the canvas's pixels. They include two tabs, three time zones, midnight and reduced motion, though the poem's animations are checked only by reading the style sheet. A stand-in plays a browser that refuses to copy.
- Stray taps and the place of a refusal are tested at many sizes, with Chromium's emulated touch and the usual size of text. No real phone, tablet or screen reader has been tried.
- The notes that are played, and Mute, are tested as far as the speaker's port. The compiler checks that every note goes through the one function that obeys Mute.

Most of the scenery has only been looked at. The sound's output was measured by hand, and nobody has listened to it.

Saving has two limits. If two tabs save within a few milliseconds, one change may be lost. If the browser refuses to save, the page says so and play goes on, but that play is lost at a reload.

## Working on the code

    stet test       # runs the tests, which need Chromium
    stet prove      # proves the claims
    stet release    # writes the site to site/dist

The code is in site/src, and app.stet is the page.

- The rules are plain functions, in the files at the top. Start with season.stet, and then stay.stet. A `Venue` says which hotel is meant, and a `Hotel` adds its name and the search's season.
- A few files there hold the page's state. game.stet has the player's moves, saves.stet has the browser's storage, arrival.stet reads the link that opened the page, and sharing.stet writes links. `copier`, `keys`, `sound`, `speaker` and `today` deal with the device.
- views/ has the markup, scene/ draws the picture, and words/ has the word lists.
- The tests share their steps in player.tests, and their hotels and links in samples.tests.

Take care with these, since players' saves and links rely on them.

- almanac.txt has the 385 daily hotels, which the dates go through in order and then repeat. Never add, move or change a line.
- A hotel's key in venue.stet, and a code that challenge_code.stet has written, must always read the same.
- promised/ has the words and grammar as they were released. When you release a new word or shape, add it there too, and never take one out. It's a copy on purpose, as the spec functions and the tests' models are, so don't merge them with the code that they check.
- A new hotel whose sentence could already be carved has to keep the carved weather.

The page uses Stet's look, icons, dialog, tabs, toasts, shortcuts and list_keys. It leaves some parts that might seem to fit.

- It needs no extra/undo, since a season holds its whole history, and no extra/data_table, since nothing is sorted or filtered.
- The guest book doesn't use list_keys, which moves along one row or column, since a month is a grid.
- A bad link's message isn't a toast, since a toast can't mark a word.
- A refusal isn't a toast or a floating panel, since either would repeat the desk's message. A toast can also take the letters' taps, and a floating panel doesn't keep clear of toasts.
- There are no tooltips, since a tip on a letter would cover its neighbors. The forecast's days have a plain `title`.
