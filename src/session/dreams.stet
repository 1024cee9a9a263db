// Takes down a dream, and saves it or holds it until it's answered for.
part of session

fn Session.write_dream(edit self, opening: Draft, is_date_alone: Bool) {
  // Unasked, a dream is only saved under its own date, or under today if it follows no other.
  claim before Session.save(_, date, _) {
    not date.is_after(old @view.today) and match opening.heading {
      :dated(typed) => date == typed
      :mistyped => false
      :undated => date == old @view.today and not old @held.has_dreamed
    }
  }

  claim if Session.save returned _ { @held.has_dreamed }

  // Whatever fails, the words that were read are saved or held.
  claim after Session.read_dream(_, _, _) returned some(words) {
    (any Session.save(_, _, text) returned _ { text == words })
      or any Holding.hold(_, draft) returned _ { draft.text == words }
  }

  say("(Go on, or end with a blank line. To drop this dream, type cancel.)")
  match (@read_dream(opening.text, is_date_alone), @held.morning(opening.heading, @view.today)) {
    (none, _) => {
      @held.note_dropped()
      say("Nothing was written down.")
    }
    (some(text), some(date)) => {
      entry = @save(date, text) catch e {
        @held.hold(Draft { ..opening, text })  // It's printed back on the way out.
        fail e
      }

      @held.note_saved(entry)
      @is_after_dream = true
      @tell_news()
    }
    (some(text), none) => {
      @held.hold(Draft { ..opening, text })
      @is_after_dream = true
      print(@held.notice(@view.today))
    }
  }

  @ask_for_an_answer()
}

fn Session.write_garbled_dream(edit self, heading: Heading) {
  @held.note_garbled()
  @write_dream(Draft { heading, text: "" }, is_date_alone: false)
}

// Returns none if the dream is empty or canceled.
fn Session.read_dream(edit self, start: Str, is_date_alone: Bool) -> Text? {
  var lines = List<Text>(), awaits_words = is_date_alone
  if not start.is_empty() { lines.push(start) }
  while @input.read_line() is some(line) {
    match commands.interpret_in_dream(line.text, @view, awaits_words) {
      :words(text) => {
        lines.push(text)
        awaits_words = false
      }
      :skipped => {}
      :end => break
      :next => {
        @input.put_back(line)
        break
      }
      :cancel => return none
    }
  }

  if lines.is_empty() { none } else { lines.join("\n") }
}

fn Session.save(self, date: Date, text: Str) -> Entry {
  claim if succeeds { storage.change returned _ }
  claim before Journal.add(_, morning, words) { morning == date and words == text }

  // The journal is saved even for a copy, since the run that wrote its entry may have stopped
  // before that was safe from a power cut.
  added = storage.change(@folder, (edit journal) => journal.add(date, text))
  entry = "entry {added.entry.number}, {prose.date(added.entry.date)}"
  say(if added.is_new { "Saved as {entry}." } else { "That dream is already in {entry}." })
  added.entry
}

fn Session.ask_for_an_answer(self) { print(@held.prompt(@view.today)) }

fn Session.apply_answer(edit self, answer: Answer) {
  // The oldest dream goes just where the answer says, and never to a morning that hasn't come.
  claim before Session.save(_, date, text) {
    answer == :keep(date)
      and not date.is_after(old @view.today)
      and (old @held.queue).first()?.draft.text == text
  }

  claim before Session.append(_, held) { answer is :append and (old @held.queue).first() == held }

  // It's held until it has been saved, unless I drop it.
  claim before Holding.release(_, _) {
    answer is :cancel or Session.save returned _ or Session.append returned some(_)
  }

  oldest = @held.queue.first() else return say("No dream is held, so there's nothing to answer.")
  match answer {
    :keep(none) => say_still_held("That isn't a date like {@view.today}")
    :keep(some(date)) if date.is_after(@view.today) =>
      say_still_held("{prose.date(date)} hasn't come yet")
    :keep(some(date)) => {
      @held.release(:saved(@save(date, oldest.draft.text)))
      @tell_news()
    }
    :append => if @append(oldest) is some(entry) {
      @held.release(:saved(entry))
      @tell_news()
    }
    :cancel => {
      @held.release(:dropped)
      say("That dream is dropped.")
    }
  }

  @ask_for_an_answer()
}

// If the dream can't be appended, this says why and returns none.
fn Session.append(edit self, oldest: Held) -> Entry? {
  claim if succeeds and result is not none { storage.change returned _ }
  claim before Journal.append(_, entry, words) {
    oldest.previous == :saved(entry) and words == oldest.draft.text
  }

  match oldest.previous {
    none => say_still_held("No dream was typed before it in this sitting")
    some(:dropped) => say_still_held("The dream before it was dropped or empty")
    some(:held) => panic("older dreams are answered first")
    some(:saved(entry)) => {
      longer = storage.change(@folder, (edit journal) => journal.append(entry, oldest.draft.text))
      if longer is some(now) {
        @held.note_changed(entry, now)
        say("Added to entry {entry.number}, {prose.date(entry.date)}.")
        return longer
      }

      if @journal.find(entry.number) is none {
        say_still_held("Entry {entry.number} has been deleted")
      } else {
        say_still_held("Entry {entry.number} has changed on disk")
      }
    }
  }

  none
}

fn say_still_held(reason: Str) { say("{reason}, so this dream is still held.") }
