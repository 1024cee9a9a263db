# Swimming Over Dream Town

A dream journal that turns your recurring images into a town you can swim above. Words that recur become landmarks, streets join the things you dreamed together, and what you stop dreaming sinks under mist. When you leave, you get a question about two places that have lately drifted together.

    Below you is Heron, in Heron Terraces: a sturdy gargoyle of sea glass, built
    from 4 dreams. Swifts wheel around it, crying “The heron had my ticket” (6
    January 2027). An echo comes back late: “a heron standing in the long grass
    like an umbrella” (27 December 2026).

## Running it

    stet release -o out/dreamtown
    out/dreamtown

Type last night's dream, and end it with a blank line. To write one for another morning, or once you're in the air, begin it with `today:`, `yesterday:` or a date such as `2027-01-03:`.

| Type | To |
|-|-|
| `swim` | take off, or follow a street to somewhere new |
| `swim to heron`, or just `heron` | make for a landmark |
| `north`, `se`, … | take one stroke |
| `look`, `streets`, `map`, `town` | look down again, list the streets from here, draw what's near, or list the neighborhoods |
| `land`, then `more` | touch down, and reread the dreams that built this place |
| `journal`, `read 3`, `delete 3` | list, read or delete entries |
| `wake` | leave |

A town takes a few mornings to rise. To try one now, borrow a winter of somebody else's dreams:

    out/dreamtown --journal tmp/sample --today 2027-01-06 < examples/winter.txt
    out/dreamtown --journal tmp/sample --today 2027-01-06

Your own journal is journal.json in ~/.local/share/dreamtown (or under `$XDG_DATA_HOME`), which only you can read. Nothing else is saved, and the program can't use the network.

## What's proved, and what's tested
Proved, for any journal:
- **Quotations.** A quotation's phrase is an unbroken piece of an entry, and its date is that entry's. That it's made of whole words, has the landmark's word and is printed intact is only tested.
- **Streets.** Two landmarks have a street exactly when one entry has both of their words. That the descriptions and the map show only those streets is only tested.
- **Deleting.** Deleting removes that entry and keeps every other. A town is built from just the entries that it's given, and a word is a landmark exactly when two or more of them have it. That the file is saved and the town is rebuilt after a deletion is only tested.
- **The question.** The pair that's chosen is two different places, which are both in an entry from the last two weeks. That they're closer than they were, and that a pair is found whenever there is one, is only tested.

These take an entry's words as given: splitting text into words, matching plurals and leaving out common words are only tested. So are neighborhoods, mist, swimming, and saving through crashes or from two windows at once. A test also runs the built program on thirty years of dreams.
