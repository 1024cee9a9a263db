# Notes

## Rules that must always hold
README.md's limits say where abbreviations, emoji and unusual hyphens defeat these.

1. Every quotation is my own words, word for word, with the date of the entry that it came from. It keeps each number's sign and leading point, and has … wherever it stops in the middle of a clause.
2. Two landmarks share a street only if I dreamed of both in one dream, and a street's name spells its landmarks as the town does.
3. An image is a landmark exactly when something counts for it in two or more of my dreams. Unless a ruling says otherwise, a word counts for itself, and a common word such as "the" for nothing. A banished term is never a landmark, and a joined term is never a landmark of its own.
4. The question that I get on leaving is about two places that really have drifted together lately.
5. Whatever I'm told is saved, or was already saved, is kept privately and never lost, even after a crash or with two windows open. That goes for a dream, a fix, a ruling and a restoring. One that's refused changes nothing.
6. An entry changes only when I delete it, append to it or fix it, and no other entry is touched. Appending keeps its number, its date and all of its old words. A fix keeps its number, its date and the rest of its text.
7. Deleting an entry removes everything that depended on it alone, and restoring a term leaves the town as if its ruling had never been made.
8. By the time I leave, each dream that I began has been saved, dropped by me, or printed back as not saved. A dream with no date that follows another is never saved until I say where it belongs.
9. A dream with the same morning and exactly the same text as an entry isn't saved again, even from two windows.
10. A term has one ruling at most, and no join leads back to itself.
11. No saved ruling mentions a term that occurs in no entry. A journal may come with one, if it was edited by hand, or has an older ruling on 5 where the only 5 is in .5. That ruling counts for nothing, and goes at the next deletion or fix, when I'm told.

## Other rules

### Typing a dream
- Before takeoff, a line of three or more words that isn't a command begins a dream. So does a line of one or two words that ends in `.`, `!`, `?` or `…`, unless it's a command but for those marks. That exception covers `Swim.`, `Look out!` and a landmark's name, but not the commands for rulings, so `Name tags.` begins a dream. In the air, such a line begins no dream just after `keep` or `append`.
- A date is mistyped if the dream begins with something like one, but not with `today:`, `yesterday:` or a real date such as `2027-01-03:`. That covers `2027-01-O3:`, `3 January 2027:`, `Monday:`, `a week ago:`, `yesterdy:`, and a date with no colon. Such words can still begin a dream, after `today:`.
- A landmark's name that looks like a date, such as May 1984, begins a held dream if only blank lines separate it from a dream that was saved or held. Otherwise it makes for the landmark.
- Besides a blank line, a dream ends at the end of the input, at a line that's just `swim`, `wake` or `quit`, or at one that begins with a date, even a mistyped one. A line that has nothing but keys' codes is blank.
- Blank lines are skipped between a date that's alone on its line, even a mistyped one, and the dream's first words. An answer in place of those words is still an answer.
- A line that's just `cancel` drops the dream that's being typed, and not a held one. A dream that's dropped in that way doesn't make the next one wait.
- If a line is left out because it isn't UTF-8, and it began with a date, the rest of its dream keeps that date, and a later dream with no date is held.
- A morning may have several entries, and each is its own dream. If several have a dream that's typed again, it counts as saved in the oldest. A fix or `append` may make one entry the same as another.

### Answering for a held dream
- `keep` is only an answer if all that follows it looks like a date, and has no end mark. So "Keep running." begins a dream.
- `append` is refused if the dream before was canceled while I typed it or had no words, or if its entry has changed on disk since this sitting saved it. A fix or another `append` in this sitting doesn't stop it, but one in another window does. It never reaches back to an earlier sitting.

### Changing the journal
- Deleting asks first, and an entry's number is never used again. An entry that has changed on disk since it was shown is kept. A dated line in place of the answer keeps the entry, and begins a dream. Any other line but `yes` or `y` just keeps it.
- A fix splits words as the town does, so 3.5 and 10:30 are two each. Its word has to match character for character, so ' doesn't match ’. What goes in is a term, so it may be "Dr. Jones" or "my parents'", and any other punctuation means that the line isn't a fix. The entry's number may be typed as #3.
- A fix whose word is typed with its mark, as in `fix 3 parnets' to parents'` or `fix 3 Mr. to Mrs.`, is refused with that reason, and begins no dream.
- If I've landed, any change to the journal, even a fix, puts me back in the air.
- If the journal can't be read or saved, the program says why, and reads no more input. It never overwrites a damaged journal.

### Words and terms
- Words are matched by the rules of English. Case, possessives and most plurals don't matter, but tenses do. Numbers, single letters, the titles Mr, Mrs, Ms, Dr and St, and the words in src/common_words.txt aren't landmarks unless I name them, or join something to them. A common word isn't taken for a plural, so `name doe` doesn't count "does".
- A number is one word with the sign, currency and leading point that it keeps, as in -5, –5, .5, -$5 or $-.50. Before one, a mark such as ' or ” counts as opening unless it directly follows a word or the end of a sentence. The signs of 50%, 30° and 5€ are part of their words too.
- In a term, an apostrophe after an s is part of its word, as in "parents' house". So it doesn't break a phrase or stop a line from being a ruling, even if it closes a quotation.
- A term still occurs where an overlapping phrase wins its words. So it can be ruled on, and its ruling stays.
- If the journal is edited by hand so that joins form a loop, their terms count for nothing until one is restored.

### The town
- A landmark's name keeps the capitals that I typed in its ruling, so `name NYC` gives NYC. A landmark that no ruling mentions is spelled as its word first was, even inside a phrase. So `name black dog` doesn't turn Dog into Dogs.
- A sunk landmark shows no phrases from the air, but can still be landed on.
- Closeness is the share of the dreams with either of two landmarks that have both. A landmark's neighborhood has its closest companion, and any other whose closeness is 60% or more. So a new entry can move landmarks.
- Two places have drifted together if they were closer in the last 14 days, counting today, than before that. The pair comes from the newest dream that has one.
- A street is named for an image from the first dream that its ends shared, but only one that isn't a landmark, and whose previous word is "a", "an", "the", "my" or "of". That may be a named phrase, but never one word of it. If there's none, the street is named for its ends, in the order of their singulars in lower case. So "Chris played tennis with penguins" gives Chris-Tennis Street, and not Played or Penguins Street.
- The map draws only the streets between landmarks that are next to each other.
- `swim to` takes any term. The other ways of making for a landmark only take several words if those are a landmark, so "Go to the old house" can begin a dream. If The End and End are both landmarks, `swim to the end` is for the first.

### Quotations
- A quotation that stops at a line break, a bracket or a quotation mark has … on that side, unless punctuation that ends a clause comes there too. A symbol or an emoji doesn't end one, so "I did not (quite 🙂) kill the heron" is quoted as “…kill the heron”.
- A title's full stop doesn't end a sentence even in "down Baker St. Then". Dotted letters are two or more single ones, so 3a.m. has them and Ph.D. doesn't.
- A long clause is never cut inside a number such as 3.5, 1,000 or 10:30.
- Runs of spaces are shown as one, a line break inside a quoted term as a space, and control characters as �, but the file keeps them.
