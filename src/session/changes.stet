// The commands that change what's already in the journal: delete, fix and the rulings.
part of session

fn Session.delete_entry(edit self, number: Int) {
  // Once the deletion is saved, the town is rebuilt from the file.
  claim if succeeds {
    after storage.change(_, _) returned _ { Session.refresh returned _ }
  }

  // If a deletion failed at its last step, the entry looks gone, but a power cut would bring it
  // back.
  if @journal.find(number) is none { storage.sync(@folder) }

  entry = @find_entry(number) else return
  print(narration.entry(entry))
  say("Delete this entry for good? Type yes or no.")
  if not @hears_yes() { return say("Entry {number} is kept.") }

  match storage.change(@folder, (edit journal) => delete_shown(edit journal, entry)) {
    :deleted(lapsed) => {
      say("Entry {number} is deleted.")
      say_lapsed(lapsed)
    }
    :already_deleted => say("Entry {number} was already deleted.")
    :changed => say("Entry {number} has changed since it was shown, so it's kept.")
  }

  @tell_news()
}

// Another window may have deleted or changed the entry while the question waited.
type Deletion = deleted(lapsed: List<Ruling>) | already_deleted | changed

fn delete_shown(edit journal: Journal, shown: Entry) -> Deletion {
  if journal.remove(shown) is some(lapsed) { return :deleted(lapsed) }
  if journal.find(shown.number) is none { :already_deleted } else { :changed }
}

fn Session.hears_yes(edit self) -> Bool {
  line = @input.read_line() else return false
  reply = commands.interpret_reply(line.text)
  if reply is :next { @input.put_back(line) }
  reply is :yes
}

fn say_lapsed(lapsed: [Ruling]) {
  for ruling in lapsed {
    say("A ruling goes with it, as it mentions a term that's now in no entry: {ruling}")
  }
}

fn Session.fix(edit self, fix: Fix) {
  claim before Journal.fix(_, made) { made == fix }

  // It's only reported once it's saved, and the town is then rebuilt from the file.
  claim before say_fixed(_) { storage.change returned _ }
  claim if succeeds {
    after storage.change(_, _) returned _ { Session.refresh returned _ }
  }

  fixed = storage.change(@folder, (edit journal) => journal.fix(fix)) catch FixRefusal(reason) {
    return @refuse(reason)
  }

  @held.note_changed(fixed.was, fixed.now)
  say_fixed(fixed)
  @tell_news()
}

fn say_fixed(fixed: Fixed) {
  say("Fix saved: {fixed.places.with_noun("place", "places")} changed.")
  print(narration.entry(fixed.now))
  say_lapsed(fixed.lapsed)
}

fn Session.rule(edit self, ruling: Ruling) {
  claim before Session.confirm(_, _) { storage.change returned _ }

  storage.change(@folder, (edit journal) => journal.rule(ruling)) catch Refusal(reason) {
    return @refuse(reason)
  }

  @confirm("Ruling saved: {ruling}")
}

fn Session.restore(edit self, term: Term) {
  claim before Session.confirm(_, _) { storage.change returned _ }

  ruling = storage.change(@folder, (edit journal) => journal.restore(term)) catch Refusal(reason) {
    return @refuse(reason)
  }

  @confirm("Ruling removed: {ruling}")
}

fn Session.confirm(edit self, done: Str) {
  say(done)
  @tell_news()
}

fn Session.refuse(self, reason: any Shown) {
  // If the same command failed earlier at its last step, it looks done, but a power cut would undo
  // it.
  storage.sync(@folder)
  say("{reason}, so nothing has changed.")
}
