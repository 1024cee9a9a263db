# Notes

## Open questions
- **Is a paragraph with no date a dream, once I'm in the air?** We say no, as for any such line after takeoff. So if a dated dream is pasted there, its later paragraphs get "That isn't a command", and aren't held. We could hold every sentence.
- **Does a dream that I cancel as I type it make the next one wait?** We say no, since it was neither saved nor held. So a first dream can be canceled and typed again, and is today's.

## Rules that must always hold
1. Every quotation is my own words, word for word, with the date of the entry that it came from.
2. Two landmarks share a street only if I dreamed of both in one dream.
3. When I delete an entry, everything that depended on it alone is gone, and no other entry is touched.
4. A dream that I was told is saved is never lost, even after a crash or with two windows open.
5. A word is a landmark exactly when it has come up in two or more of my dreams, unless it's a common word such as "the".
6. The question that I get on leaving is about two places that really have drifted together lately.
7. A dream with no date that follows another is never saved until I say where it belongs.
8. By the time I leave, each dream that I began has been saved, dropped by me, or printed back as not saved.
9. Appending keeps all of the entry's old words and its date, and touches no other entry.

## Other rules
- Words are matched by the rules of English. Case, possessives and most plurals don't matter, but tenses do. Numbers, single letters, the titles Mr, Mrs, Ms, Dr and St, and the words in src/common_words.txt are never landmarks.
- A landmark is in mist once it hasn't been dreamed for 14 days, and sunk at 30. A sunk one shows no phrases from the air, but can still be landed on.
- Closeness is the share of the dreams with either of two landmarks that have both. A landmark's neighborhood has its closest companion, and any other whose closeness is 60% or more. So a new entry can move landmarks.
- Two places have drifted together if they were closer in the last 14 days, counting today, than before that. The pair comes from the newest dream that has one.
- A street is named for a word from the first dream that its ends shared, and one that isn't a landmark if it can be.
- A quotation that stops in the middle of a clause has … there, even at the end of a line. A title's full stop doesn't end a sentence, even in "down Baker St. Then". A number is quoted with its sign, as in -5, $5 or 50%. Runs of spaces are shown as one, and control characters as �, but the file keeps them.
- The map draws only the streets between landmarks that are next to each other.
- Before takeoff, a line of three or more words that isn't a command begins a dream. So does a line of one or two words that ends in `.`, `!`, `?` or `…`, unless it's a command but for those marks. That exception covers `Swim.`, `Look out!` and a landmark's name.
- A dream ends at a blank line, at the end of the input, at a line that's just `swim`, `wake` or `quit`, or at one that begins with a date, even a mistyped one. Blank lines are skipped between a date that's alone on its line, even a mistyped one, and the dream's first words. An answer in place of those words is still an answer. A line that's just `cancel` drops the dream that's being typed, and not a held one.
- A morning may have several entries, and each is its own dream.
- `append` is refused if the dream before was canceled while I typed it or had no words, or if its entry has changed on disk since this sitting saved it. It never reaches back to an earlier sitting.
- `keep` is only an answer if all that follows it looks like a date, and has no end mark. So "Keep running." begins a dream.
- A date is mistyped if the dream begins with something like one, but not with `today:`, `yesterday:` or a real date such as `2027-01-03:`. That covers `2027-01-O3:`, `3 January 2027:`, `Monday:`, `a week ago:`, `yesterdy:`, and a date with no colon. Such words can still begin a dream, after `today:`.
- A line that isn't UTF-8 is left out, and the program says so and prints it back. If it began with a date, the rest of its dream keeps that date, and a later dream with no date is held.
- Deleting asks first, and an entry's number is never used again. An entry that has changed on disk since it was shown is kept. A dated line in place of the answer keeps the entry, and begins a dream. Any other line but yes just keeps it.
- The end of the input counts as leaving.
- If the journal can't be read or saved, the program prints back each dream that it has read and not saved, says why and exits with 1. It reads no more input. It never overwrites a damaged journal.
