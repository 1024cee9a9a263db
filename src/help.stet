// What the help command prints.

pub const text = """
  Type a dream in a few sentences, and end it with a blank line.
  For another morning, begin it with a date, as in 2027-01-03: or yesterday:

    swim              take off, or follow a street to somewhere new
    swim to heron     make for a landmark
    north, se, ...    take one stroke
    look              look down again
    streets           list every street from here
    map               draw what's near
    town              list the neighborhoods and their landmarks
    land              touch down, and reread the dreams that built this place
    journal           list your entries
    read 3            read entry 3
    delete 3          delete entry 3, and all that stood on it alone
    wake              leave, with a question to take along

  To correct a mistyped word:

    fix 3 hreon to heron   replace that word wherever it stands in entry 3

  The first is one whole word, spelled exactly as in the entry, capitals
  included. The second is one to four words, and goes in as you type it. The
  spaces and marks around the word stay. A fix is saved at once, without asking.
  If a dream's first line reads as a fix, put today: before it.

  Rulings say what counts as a landmark. A term is one to four words:

    name black dog       make a term an image of its own, even a common word
    banish annoyed       stop it from being a landmark or naming a street
    join mother to mom   count the first term as the second
    restore mother       remove that term's ruling
    rulings              list your rulings

  They go by spelling, so name may counts every "may". If a dream's first line
  reads as a ruling, put today: before it.

  A dream is held, and isn't saved yet, if its date is mistyped or in the
  future, or if it has no date and follows another. Answer for the oldest:

    keep today        save it as its own entry, for this morning
    keep 2027-01-03   or for another, which may be keep yesterday
    append            add it to the dream that you typed just before it
    cancel            drop it

  If you leave while any are held, they're printed back, and aren't saved.
  """
