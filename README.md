# Swimming Over Dream Town

A dream journal that turns your recurring images into a town you can swim above. Words that recur become landmarks, streets join the things you dreamed together, and what you stop dreaming sinks under mist. When you leave, you get a question about two places that have lately drifted together.

    Below you is Heron, in Heron Terraces: a sturdy gargoyle of sea glass, built
    from 4 dreams. Swifts wheel around it, crying “The heron had my ticket” (6
    January 2027). An echo comes back late: “a heron standing in the long grass
    like an umbrella” (27 December 2026).

## Running it

    stet release -o out/dreamtown
    out/dreamtown

Type last night's dream, and end it with a blank line. To write one for another morning, or once you're in the air, begin it with `today:`, `yesterday:` or a date such as `2027-01-03:`. Most other ways of writing a date are noticed and refused. Any that isn't gets the dream filed under today, so check the date that's shown when it's saved. A dream is one paragraph: what follows a blank line is a new dream, with its own date.

| Type | To |
|-|-|
| `swim` | take off, or follow a street to somewhere new |
| `swim to heron`, or just `heron` | make for a landmark |
| `north`, `se`, … | take one stroke |
| `look`, `streets`, `map`, `town` | look down again, list the streets from here, draw what's near, or list the neighborhoods |
| `land`, then `more` | touch down, and reread the dreams that built this place |
| `journal`, `read 3`, `delete 3` | list, read or delete entries |
| `wake` | leave |

A town takes a few mornings to rise. To try one now, borrow a winter of somebody else's dreams:

    out/dreamtown --journal tmp/sample --today 2027-01-06 < examples/winter.txt
    out/dreamtown --journal tmp/sample --today 2027-01-06

Your own journal is journal.json in ~/.local/share/dreamtown (or under `$XDG_DATA_HOME`), which only you can read. Nothing else is saved, and the program can't use the network.

## What's proved, and what's tested
Proved, for any journal:
- **Quotations.** A quotation's phrase is an unbroken piece of an entry, and its date is that entry's. It begins and ends where words do, and has the word that it was asked for. That the right word is asked for, that … marks where it was cut, and that the phrase and its date are printed intact, is only tested.
- **Landmarks.** A word is a landmark exactly when two or more entries have it, and it's only one landmark. Its count of dreams is the number of those entries, and the date when it was last dreamed is the latest of theirs. It's in mist from 14 days after that, and sunk from 30.
- **Streets.** Two landmarks have a street exactly when one entry has both of their words, and the street counts each such entry once. A landmark's list of streets has each of its streets once, and no others.
- **The question.** The pair that's chosen has shared a dream in the last two weeks, and a larger part of their dreams than before. Its counts for both periods are right, and the dream that it points to is a recent one that has both. There's no pair only if no two places have drifted together. Which pair is chosen, when several have, is only tested.
- **Deleting.** Deleting removes the entry with that number, date and text, and keeps every other. The journal is then read again, and the landmarks and streets are built from just its entries. That it's the entry that you were shown, and that its words are left in no file, is only tested.
- **Saving.** A change to the journal takes the lock, reads and then saves, and only succeeds if the save did. Nothing else writes a file. What's in the saved file, that the lock is held throughout, and that "Saved" is said only afterward are only tested, through crashes, power cuts, a failing disk and two windows at once.

The proofs stop in two places:
- **They stop short of the printed text.** Tests read the names, counts, dates and quotations back from what's printed, and the lines from the map, and compare them with a plain model of generated journals.
- **They take an entry's words and date as given.** Words are proved to be in order and never empty, but where they're split, matching plurals and leaving out common words are only tested. So are reading a typed date, and telling which lines belong to it.

Neighborhoods, the layout, street names and swimming are only tested. The proofs don't rule out a crash. A journal's numbering is checked each time that it's read. A test also runs the built program on thirty years of dreams.
