# Reviews

## 6 January 2027, at d5d63fa, after `fix` was added
Three bugs, all small, and each needs unusual text. Every run below starts with an empty journal and `--today 2027-01-06`. ⏎ ends a line, and ¶ ends a line and adds a blank one.

### Bugs, worst first
1. **A quotation drops a number's minus sign or leading point, and so gives another number.**
   - Input: `2027-01-05: The sign said '-5 degrees on the frozen lake'.`¶ `2027-01-06: There was just .5 inches of ice on the lake.`¶ `swim to lake`
   - Right: the quotations have -5 and .5. SPEC.md says that they're word for word, and NOTES.md that a number is quoted with its sign. Inside double quotation marks, the -5 is kept.
   - Seen: “5 degrees on the frozen lake” and “5 inches of ice on the lake”, with no …. Then `fix 1 -5 to -6` says that -5 isn't in entry 1. In the same way, `‘-40` is quoted as 40, `–5` (with an en dash) as 5, `$-500` as 500 and `$.50` as 50.
2. **A word that directly follows an emoji such as ❤️, ☀️ or ❄️ is taken for another word.** Each of these ends in U+FE0F, as when it's picked from an emoji keyboard.
   - Input: `2027-01-05: I saw a ❤️heron.`¶ `2027-01-06: The heron flew.`¶ `town`⏎ `fix 1 heron to egret`
   - Right: Heron is a landmark (rule 5), and the fix changes 1 place. That's what happens with 🐦 in place of ❤️.
   - Seen: "There's only open water so far", and "The word heron isn't in entry 1".
   - Also: `2027-01-05: ☀️The beach was hot.`¶ `2027-01-06: ❄️The piano froze.`¶ raises a landmark called "the", which rule 5 rules out. `swim to the` says that there's none.
3. **A fix changes part of a longer word, if that has a non-breaking or soft hyphen,** as pasted text can.
   - Input: `today: The cat used the cat<U+2011>flap and ate a cat<U+00AD>fish.`¶ `fix 1 cat to dog`, with those two characters in place of their codes.
   - Right: 1 place changes, since README.md says that `cat` matches a whole word, and not "cat-flap".
   - Seen: 3 places change, and "dog-flap" and "dogfish" are saved. The hyphen U+2010 does the same.

### For the owner to decide
These aren't counted as bugs, but each was seen, and could hurt. All but the first follow from README.md or NOTES.md.
- **A very long line is cut short with no warning.** A paragraph of 6,000 characters, pasted into a terminal as one line, was "Saved" with 4,094. The limit is the terminal's, and piped input doesn't have it. README.md doesn't mention it.
- **A pasted line that's just `wake` or `cancel` loses dreams, and the exit code is 0.** `2027-01-02: I swam after the ship, in its`⏎ `wake`¶ `2027-01-03: A fox bit me.`¶ saves the first dream without its last word, and never reads the second. With `cancel`, the first is dropped.
- **Some text is neither saved, held nor printed back.** That goes for a short second paragraph such as `"Run!"` with its quotation marks, an undated dream that's typed in the air, and one that's typed at "Delete this entry for good?". The first two get "That isn't a command", and the last just "Entry 1 is kept."
- **A fix that's slightly mistyped becomes today's dream.** `fix 2 hreon to heron.`, with a full stop, and `fix 2 her on to heron` each begin a dream. Typing the fix again adds a line to it, and `wake` saves it. In the ticket's journal C, that raised a landmark called Hreon.
- **A wrong fix can't always be fixed back.** In "The cat chased teh dog", `fix 1 teh to cat` and then `fix 1 cat to the` leave "The the chased the dog". The old text is neither shown nor kept.
- **A fix can remove a ruling on another term.** With `join hreon to heron` and `join fox to hreon`, fixing the last "hreon" to "heron" removes both, so "fox" stops counting for Heron. The program names each ruling that went.
- **`yesterday - a wolf sat down` is saved under today,** if it's the sitting's first dream.

### Tried, with nothing wrong
- 4,800 random fixes in 400 journals, against a separate model. The text and counts matched, and the town was the same as in a new sitting on the fixed text.
- 600 sittings of random commands and odd text, with no panic. Huge entry numbers, fixes in the air, and fixes between appends.
- Eight windows fixing one entry at once, and 40 kills during a run of fixes. No confirmed fix was lost.
- A journal that's cut short, empty, another program's or has an unknown field, each of which is refused. A linked folder works, as does a link within the folder. A journal.json that links out of its folder is refused.
- Piping the program into itself, and eight settings of TZ.
- A sitting with a fix took 0.7 s on 11,000 dreams, and 2.8 s when today's had 2,000 words. One with 200,000 places took 0.2 s.

One harmless oddity: a fix that's made over open water moves the swimmer to the town's center, without saying so.

## 6 January 2027, at 97f9024, a second look
This one looked at the town's wording, imports and a real terminal. It found three more bugs, none of which loses data. The runs start as above. The code hasn't changed, so the first three bugs are still open.

### Bugs, worst first
1. **A quotation stops in the middle of a clause with no …, at a bracket, a quoted word or an abbreviation.** That can turn its sense around.
   - Input: `2027-01-05: I did not (quite) kill the heron.`¶ `2027-01-06: I told the heron that the "doctor" was lying.`¶ `swim to heron`
   - Right: the whole clauses, or “…kill the heron” and “I told the heron that the…”. NOTES.md says, "A quotation that stops in the middle of a clause has … there".
   - Seen: “kill the heron” and “I told the heron that the”. In the same way, `The ferry left at 3 a.m. without me.` is quoted for Ferry as “The ferry left at 3 a.m”, and `I met Prof. Lee on the ferry.` as “Lee on the ferry”.
2. **Piping in four years of longer dreams takes over three minutes.**
   - Input: 1,461 dated dreams, one a day up to today, of about 250 words each (2.3 MB). The words were English sentences, drawn at random from Python's `pydoc_data.topics`.
   - Right: seconds, or the "about half a minute" that README.md gives for four years. Reading the finished journal and listing its town takes 0.3 s.
   - Seen: 198 s with the released program, and all were saved. With made-up words and `stet build`, it took 227 s. At 60 words a dream, four years took 48 s and one year 3 s.
3. **A street's name can misspell its landmarks, and passes over images that it should be named for.**
   - Input: `2027-01-05: Chris played tennis with penguins.`¶ `2027-01-06: Chris was bad at tennis.`¶ `swim to chris`⏎ `swim to tennis`
   - Right: a name such as Penguins Street. NOTES.md says that it's an image from the first shared dream, "and one that isn't a landmark if it can be". Failing that, Chris-Tennis Street.
   - Seen: "Chri-Tenni Street, which joins Chris to Tennis". `Frances was in Athens.` and `Frances left Athens.` give "Athen-France Street".

### For the owner to decide
Each was seen, and could hurt, but an owner could fairly accept it.
- **An arrow key puts junk in the dream.** In a terminal, typing `I saw a hron`, ← three times and `e` is "Saved", and reads back as `I saw a hron�[D�[D�[De`. Two such dreams raised a landmark called De. `fix 1 hron to heron` leaves the junk. README.md doesn't mention it.
- **Piping in the same file twice saves every dream twice, with no warning.** Every image then recurs, so examples/winter.txt goes from 32 landmarks to 97. The copies can only be deleted one at a time. Somebody who stops a slow import and starts it again would meet this.
- **A journal that goes missing is taken for an empty one, even in the middle of a sitting.** After a folder with two entries was moved, the next dream was "Saved as entry 1" in a new journal, and nothing else was said.
- **An old dream's wrapped line can get today's date.** `2026-11-03: The sign on the pier said closed`⏎ `today: no ferry until the heron returns.`¶ saves the second line as a dream of 6 January 2027, without holding it.
- **An import in another encoding loses dreams, and the exit code is 0.** In Windows-1252, each line with a curly apostrophe is left out, though it's printed back. In UTF-16, a dream of 4 January was saved under today, full of NULs. With bare CR line ends, two dreams became one entry under the first date.
- **A name that ends in s is taken for a plural, which can make a street and a question.** `Frances waved at Lucas.` and `I flew to France with Luca.` raise Frances and Lucas, who have "shared 2 dreams".

### Tried, with nothing wrong
- 400 random journals, with unsorted and tied dates, ages on both sides of 14 and 30 days, and the Februaries of 2028 and 2100, against a separate model. Landmarks, mist, streets, neighborhoods, `land` and `more`, the quotations' dates and the question's pair all agreed with it. After deleting while landed, a whole tour read as it did for a journal that never had those entries.
- 40 kills in the middle of a save, each of which left a temporary file. After the next `delete`, the deleted words were in no file.
- Every Unicode character in one dream, which was saved unchanged and read back. A 70 MB line, a byte-order mark, CR LF, and odd dates from the year 0 to 9999.
- Ctrl-D in a terminal, in a dream and at the question before deleting. Another window's fix while that question waited.
- Six settings of HOME and XDG_DATA_HOME, and journals that are `null`, `[]` or have a key twice, which are refused.
