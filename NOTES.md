# Notes

## Open questions
- **Which date is a dream's?** We use the morning on which it's written down, in local time, and not the evening before.
- **What counts as recurring?** We say two different entries. A word that's repeated inside one entry isn't a landmark.
- **What counts as neglect?** We say not being dreamed. Visiting a landmark doesn't lift its mist.
- **What if nothing has drifted together lately?** We say so on leaving, and don't make up a pair.

## Rules that must always hold
1. Every quotation is my own words, word for word, with the date of the entry that it came from.
2. Two landmarks share a street only if I dreamed of both in one dream.
3. When I delete an entry, everything that depended on it alone is gone, and no other entry is touched.
4. A dream that I was told is saved is never lost, even after a crash or with two windows open.
5. A word is a landmark exactly when it has come up in two or more of my dreams, unless it's a common word such as "the".
6. The question that I get on leaving is about two places that really have drifted together lately.
