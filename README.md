# Swimming Over Dream Town

This is a dream journal for the terminal, which turns your recurring images into a town you can swim above. Words that recur become landmarks, streets join the things you dreamed together, and what you stop dreaming sinks under mist. When you leave, you get a question about two places that have lately drifted together.

## Trying it
A town takes a few mornings to rise, so begin by borrowing a winter of somebody else's dreams. These commands build the program, pipe that winter into a sample journal, and swim to one of its landmarks:

    stet release -o out/dreamtown
    out/dreamtown --journal tmp/sample --today 2027-01-06 < examples/winter.txt
    echo 'swim to heron' | out/dreamtown --journal tmp/sample --today 2027-01-06

After its greeting, the last one prints this:

    You lean out of the window, find the air as thick as water, and push off. The
    town spreads out beneath you: 32 landmarks, all yours. (Try swim, north, land
    or map, and wake to leave.)

    Below you is Heron, in Heron Terraces: a sturdy gargoyle of sea glass, built
    from 3 dreams. Swifts wheel around it, crying “the heron was wearing my coat”
    (2 January 2027). An echo comes back late: “a heron standing in the long grass
    like an umbrella” (27 December 2026).

    Streets run to Door (southeast), Orchard (south), Coat (southwest), Umbrella
    (east) and 3 others.

    You wake.

    Grandmother and Lighthouse have drifted together. They've shared 2 dreams in
    the last two weeks, though they had always kept apart. You wrote “I rowed soup
    across the harbour to Grandmother” (5 January 2027) and “who was waving from
    the lighthouse with both arms” (5 January 2027).

    Where in your waking life do Grandmother and Lighthouse stand this close?

Leave out the `echo` to swim around for yourself.

## Each morning
Run `out/dreamtown` with no options to open your own journal.

**Write.** Type last night's dream, and end it with a blank line. Its first line needs three words, or to end in `.`, `!`, `?` or `…`, or it's taken for a command. To write one for another morning, or once you're in the air, begin it with `today:`, `yesterday:` or a date such as `2027-01-03:`. The date may have a line to itself. A dream's date is the morning that you woke from it, in local time.

**Swim.** Type `swim` to take off, once a word has come back in a second dream.

| Type | To |
|-|-|
| `swim` | take off, or follow a street to somewhere new |
| `swim to heron`, or just `heron` | make for a landmark, by its name or any term that's joined to it |
| `north`, `se`, … | take one stroke |
| `look`, `streets`, `map`, `town` | look down again, list the streets from here, draw what's near, or list the neighborhoods |
| `land`, then `more` | touch down, and reread the dreams that built this place |
| `journal`, `read 3`, `delete 3` | list, read or delete entries |
| `help` | list the commands |

**Wake.** Type `wake` to leave, and to get your question. The end of the input counts as leaving too.

Your journal, with its rulings, is journal.json in ~/.local/share/dreamtown, or in `$XDG_DATA_HOME/dreamtown` if that variable is set. Only you can read it. Nothing else is saved, and the program can't use the network.

## Fixing a word
`fix 3 hreon to heron` replaces that word wherever it stands in entry 3. It doesn't ask first. Once the fix is saved, you're told how many places changed, and shown the entry and the town's news. The town follows the fixed text at once.

- The first is one whole word, spelled exactly as in the entry, capitals included. So `cat` doesn't match "Cat", "cats", "cat's" or "cat-flap", and `5` doesn't match -5, .5 or $5.
- The second is one to four words, and goes in as you typed it, with single spaces. `fix` and `to` may be in capitals.
- The spaces and marks around the word stay, so leave them out. `fix 3 parnets to parents` corrects "my parnets' house".
- A fix is refused if there's no such entry, if the word isn't in it, or if the text would stay the same.
- If a term is in no entry afterward, every ruling that mentions it goes, and you're told. It doesn't come back if you fix the word back.
- It works before and after takeoff. Held dreams go on waiting, and can still be appended to the entry that you fixed.

## Rulings
Only you know what your images are, so you can rule on a *term*, which is one to four words. It occurs where an entry has those words in order, whatever their case, plural or possessive, with nothing between them but spaces, one line break or a title's full stop.

| Type | To |
|-|-|
| `name black dog` | make the term an image of its own, even if its words are common |
| `banish annoyed` | stop it from being a landmark or naming a street |
| `join mother to mom` | count the first term as the second, which is treated as named. The line is split at its first `to` |
| `restore mother` | remove that term's ruling |
| `rulings` | list them, oldest first |

- Rulings apply to every entry, past and future, and change none. A landmark still needs two entries, and is called by its term as you typed it in the oldest ruling that mentions it, with each word capitalized.
- Where a phrase that a ruling mentions occurs, its words count for it alone. If such phrases overlap, the one that starts first wins, and then the longer.
- Joins can chain, and whatever is joined to a banished term is banished too.
- A term has one ruling at most, and a join belongs to its first term. A ruling is refused if its term has one, if it mentions a term that occurs in no entry, or if it's a join that would lead back to itself.
- When you delete the last entry that has a term, every ruling that mentions it goes too, and you're told.
- A command wins over a bare name, so a landmark called Name Tags needs `swim to name tags`.

## When a dream is held
The text can't always settle a dream's morning. So a dream is held, and isn't saved yet, when:
- its date is mistyped or in the future, or
- it has no date, and a dream has already been saved or held in this sitting.

A blank line ends a dream, so a second paragraph is held. So is a line that only looks dated, such as "May 1984 was on the calendar", with the lines after it. In the air, a paragraph with no date is only held if nothing but blank lines separates it from a dream that was saved or held. You're shown how the dream begins, and can answer, in capitals or not:

| Type | To |
|-|-|
| `keep today`, `keep yesterday`, `keep 2027-01-03` | save it as its own entry, for that morning |
| `append` | add it as a new paragraph to the entry of the dream that you typed just before it, which keeps its number and date |
| `cancel` | drop it |

Any other line is taken as usual, so you can paste in many dreams and answer afterward. An answer is always for the oldest. If it can't be carried out, you're told why, and the dream is still held. A mistyped date stays in the dream's text. A held dream counts for nothing in the town. If you leave, or the input ends, while any are held, each is printed in full as not saved, and the program exits with 1. The same happens if the journal can't be read or saved.

## Copies
A dream with the same morning and exactly the same text as an entry isn't saved again, so it's safe to pipe in a file twice, or to restart an import. You're told which entry has it, and it counts as saved there: a paragraph after it is held, and `append` adds to that entry.

An entry that you've since fixed or appended to no longer matches its old text, so piping that in again saves it as a new entry. Copies that your journal already has stay until you delete them.

## Limits

### Typing
- **The first dream of a sitting is today's, unless it begins with something that's noticed as a date.** "Yesterday I was a wolf", `yesterday - a wolf` and `Christmas Eve:` aren't noticed. Nor, in any dream, is a slip that makes another real date, such as 2026 for 2027. So check the date that's shown when a dream is saved. To correct it, delete the entry and type it again.
- **Some text is neither saved, held nor printed back.** That goes for a short paragraph such as `"Run!"` with its quotation marks, an undated dream that's typed in the air, and one that's typed at the question before deleting. Ctrl-C, or closing the window, also loses a dream that's half typed or held.
- **A first line that reads as a ruling or a fix needs `today:`.** "Name tags were everywhere" is a ruling, and "Fix 2 shelves to the wall" a fix, unless it has punctuation. That goes for the first line of each pasted paragraph, and for one such as "Swim to the far shore". Inside a dream, such a line is just text.
- The arrow, Home, End, Delete and similar keys move nothing. Their codes are left out of every line, and you're shown the line as it was taken. So `I saw a hron`, ← three times and `e` is "I saw a hrone". Use Backspace as you type, or `fix` afterward. Escape is left out too, but a letter after it stays, so a Mac's Option-← leaves a b. Codes that are already in an entry stay there.

### Pasting and importing
- **A terminal can cut a line short at about 4,000 characters, with no warning.** Piped input has no such limit.
- **A pasted line that's just `wake` or `cancel` is obeyed, and the exit code is still 0.** After `wake` or `quit`, no more is read, and `cancel` drops the dream that it's in.
- **An import has to be in UTF-8, or dreams can be lost with an exit code of 0.** A line that isn't UTF-8 is left out, though you're told and it's printed back. UTF-16 can be saved as junk under today's date, and bare CR line ends can make several dreams into one.
- A wrapped line that happens to begin with `today:` begins a dream of today's, which isn't held.
- Long imports are slow, since each dream is saved and the town is rebuilt before the next is read. With a dream of 250 words a day, one year took 15 seconds, and four years took 204.

### Fixing and saving
- **A wrong fix can't always be fixed back, and the old text isn't kept.** In "The cat chased teh dog", `fix 1 teh to cat` and then `fix 1 cat to the` change both cats.
- A mistyped fix, such as `fix 2 hreon to heron.` with a full stop, can begin a dream. Type `cancel` to drop it.
- A fix can remove a ruling on another term, as fixing the last "hreon" removes `join fox to hreon`.
- A fix, or any other change that's made over open water, moves you to the town's center without saying so.
- A journal that goes missing is taken for an empty one, even in the middle of a sitting.

### Words
- **A word that directly follows an emoji such as ❤️, ☀️ or ❄️ is taken for another word.** So "❤️heron" doesn't count for Heron, `fix` doesn't find it, and "☀️The" can raise a landmark.
- **A soft hyphen, a non-breaking hyphen or the hyphen U+2010 splits a word in two.** So `fix 1 cat to dog` also changes a pasted "cat-flap" that has one.
- Words are matched by spelling and short lists. "Heroes" doesn't match "hero", "he leaves" matches "a leaf", and a well, or a friend called May or Will, isn't a landmark until you name it. Rulings go by spelling too, so `name may` counts every "may".
- A name that ends in s is taken for a plural. So Frances and France are one landmark, which can make a street and a question.
- A number keeps its sign, currency and leading point where they follow a space, the start of a line, or an opening bracket or quotation mark. Anywhere else, as in `3–5` or `x=-5`, a dash or a point is punctuation, and a quotation may begin after it.

### The town
- **Most abbreviations end a sentence, so a quotation can stop at one with no ….** "I met Prof. Lee on the ferry" is quoted as “Lee on the ferry”. The titles Mr., Mrs., Ms., Dr. and St. don't end one. Nor do dotted letters, such as a.m. or U.S., if the next word begins in lower case.
- A long clause can be cut inside dotted letters, as in “to the U…”.
- Only an image that follows a word such as "a" or "the" can name a street, so some streets are just named for their ends.
- A word recurs when it's in two entries, and not when it's repeated in one. Only dreaming of a landmark lifts its mist, and visiting doesn't. If no two places have drifted together lately, there's no question.

## What's proved, and what's tested
The compiler proves the rules below for any journal. Where part of a job is only tested, its rule says so.

- **Quotations.** A quotation's phrase is an unbroken piece of an entry, and its date is that entry's. It begins and ends where words do, and includes the whole word or phrase of the image that it's about. It's only tested that it's about the landmark that it's shown with, that … marks where it was cut, and that its numbers are whole.
- **Landmarks.** An image is a landmark exactly when two or more entries have it, as they're read under your rulings, and it's only one landmark. Its count of dreams is the number of those entries, and the date when it was last dreamed is the latest of theirs. It's in mist from 14 days after that, and sunk from 30.
- **Streets.** Two landmarks have a street exactly when one entry has both of their images, and the street counts each such entry once. A landmark's list of streets has each of its streets once, and no others.
- **The question.** The pair that's chosen has shared a dream in the last two weeks, and a larger part of their dreams than before. Its counts for both periods are right, and the dream that it points to is a recent one that has both. There's no pair only if no two places have drifted together. Which pair is chosen, when several have, is only tested.
- **Deleting.** Deleting removes the entry with that number, date and text, and keeps every other. The journal is then read again, and the landmarks and streets are built from just its entries and rulings. It's only tested that it's the entry that you were shown, and that its words are left in no file.
- **Rulings.** Making or restoring a ruling changes no entry and no other ruling, and a refusal changes nothing. The town is worked out from just the entries and the standing rulings, so a restored one leaves no trace. A term that's banished, or joined to another, is never a landmark. No term gets a second ruling. A ruling is only made if its terms occur, and a deletion or a fix removes just the rulings that have lost a term. These are only tested:
  - that every occurrence of a named term counts, and which of two overlapping phrases wins
  - that a joined term counts for the one at the end of its joins, and that just the joins that would loop are refused as loops
  - that appending takes no term away
  - what a landmark is called
- **Holding.** Unless you answer for it, a dream is only saved under the date that it began with. If it has none, it's only saved under today, and only if no dream has been saved or held in the sitting. It's never saved under a future date, or one that's noticed as mistyped. Once a dream has been read to its end, it's saved or held, even if the save fails. `keep` only saves the oldest held dream's text, under the date that you gave. `keep` and `append` let go of nothing until a save has succeeded. It's only tested that a good date or answer is acted on, and that each held dream goes on waiting, through fixes and other commands, until it gets its own answer or is printed back.
- **Copies.** A dream gets a new entry and number exactly when no entry has its morning and text. Otherwise nothing changes, and either way the journal then has it. It's only tested that you're told which entry, and that `append` then adds to it.
- **Appending.** The entry keeps its number, its date and all of its old text, and the new paragraph follows that. No other entry changes. It's only tested that it's the entry of the dream just before.
- **Fixing.** The entry keeps its number and its date, and no other entry changes. The mistyped word is replaced wherever it stands, the rest of the text stays, and the count of places is right. A fix is refused just if there's no such entry, the word isn't in it or the text would stay the same, and then nothing changes. It's only reported once a save has succeeded, and the journal is then read again.
- **Saving.** A change to the journal takes the lock, reads and then saves, and only succeeds if the save did. Nothing else writes a file. It's only tested that the lock is held throughout, and that a dream is only called saved afterward.

The proofs stop in three places:
- **They stop short of the saved file.** They say what each change does to the journal in memory. Only tests show that a command makes just that change, and that the file then has it and keeps it, through crashes, power cuts, a failing disk and two windows at once.
- **They stop short of the printed text.** Tests read the names, counts, dates and quotations back from what's printed, and the lines from the map, and compare them with a plain model of generated journals.
- **They take an entry's words and date as given.** Where a word begins and ends is only tested, so it isn't proved that a fix or a quotation takes what you'd call whole words. Matching plurals, leaving out common words and finding where a term occurs are only tested too. So are leaving out the codes of keys, reading a typed date, answer, ruling or fix, and telling which lines belong to a dream.

Neighborhoods, the layout, street names and swimming are only tested. The proofs don't rule out a crash. A journal's numbering is checked each time that it's read. A test also runs the built program on thirty years of dreams.
