// One sitting: reads the writer's lines, and answers each in whole lines.
import system
import time { Date }
import zone
import ./commands { Answer, Context }
import ./console { Input, Line, print, say }
import ./fixes { Fix, FixRefusal }
import ./help
import ./holding { Draft, Heading, Held, Holding }
import ./journal { Entry, Fixed, Journal }
import ./narration
import ./news
import ./prose
import ./rulings { Refusal, Ruling }
import ./storage
import ./swimmer { Swimmer }
import ./terms { Term }
import ./town { Town }
import ./view { View }

pub type Session {
  folder: Path,
  fixed_date: Date?,
  input: Input,
  journal: Journal,
  view: View,
  swimmer: Swimmer,
  held: Holding,
  is_after_dream: Bool = false,  // Only blank lines have come since a dream was saved or held.
}
  // The town that's shown is never older than the journal that was last read.
  claim identical(@view.town, Town.of(@journal.entries, @journal.rulings))

pub type Ending = all_saved | some_unsaved

pub fn run(folder: Path, fixed_date: Date?) -> Ending {
  // Words only reach the journal, or leave the queue, by way of the claims on these functions.
  claim never uses Journal.add except [Session.save]
  claim never uses Session.save except [Session.write_dream, Session.apply_answer]
  claim never uses Journal.append except [Session.apply_answer]
  claim never uses Journal.fix except [Session.fix]
  claim never uses Holding.release except [Session.apply_answer]

  journal = storage.load(folder)
  view = View.of(journal.entries, today(fixed_date), journal.rulings)
  var session = Session {
    folder,
    fixed_date,
    input: Input.new(),
    journal,
    view,
    swimmer: Swimmer.new(),
    held: Holding.new(),
  }

  session.converse() catch e {
    session.print_unsaved()
    fail e
  }

  session.print_unsaved()
  if session.held.queue.is_empty() { :all_saved } else { :some_unsaved }
}

fn Session.converse(edit self) {
  @greet()
  while @input.read_line() is some(line) {
    @refresh() catch e {
      @input.put_back(line)
      fail e
    }

    if @handle_line(line) is :leave { break }
  }

  @refresh()
  print(prose.paragraphs(["You wake."] + narration.parting_question(@view)))
}

fn Session.print_unsaved(self) {
  for held in @held.queue { print(held.draft.printed_back()) }

  // If the journal has failed, another dream's first line may have been read already.
  line = @input.unread else return
  if commands.parse(line.text, @view) is :dream(opening) { print(opening.printed_back()) }
}

type Next = stay | leave

fn Session.handle_line(edit self, line: Line) -> Next {
  command = commands.interpret(line.text, @view, @context())
  if command is not :nothing { @is_after_dream = false }
  match command {
    :nothing => return :stay
    :help => Console.print(help.text)
    :list_entries => @list_entries()
    :read_entry(number) => if @find_entry(number) is some(entry) { print(narration.entry(entry)) }
    :delete_entry(number) => @delete_entry(number)
    :fix(fix) => @fix(fix)
    :impossible_fix(reason) => @refuse(reason)
    :rule(ruling) => @rule(ruling)
    :restore(term) => @restore(term)
    :list_rulings => @list_rulings()
    :move(move) => print(@swimmer.make(move, @view))
    :leave => return :leave
    :answer(answer) => @apply_answer(answer)
    :dream(opening) if line.is_garbled => @write_garbled_dream(opening.heading)
    :dream(opening) => @write_dream(opening, commands.is_date_alone(opening))
    :unknown(_) => {
      say("That isn't a command. Type help, or put today: before it if it's a dream.")
      @ask_for_an_answer()
    }
  }

  Console.print("")
  :stay
}

fn Session.context(self) -> Context {
  if @is_after_dream {
    :after_dream
  } else if @swimmer.spot() is none {
    :in_bed
  } else {
    :in_the_air
  }
}

// The clock is read each time, since a window may be left open overnight.
fn today(fixed_date: Date?) -> Date {
  fixed_date else zone.local(system.time_zone()).to_local(Clock.now()).date
}

// Another window may have written or deleted an entry.
fn Session.refresh(edit self) {
  claim if succeeds {
    any storage.load(_) returned saved {
      @journal.entries == saved.entries and @journal.rulings == saved.rulings
    }
  }

  @view.today = today(@fixed_date)
  journal = storage.load(@folder)
  if journal.entries == @journal.entries and journal.rulings == @journal.rulings { return }

  rebuilt = View.of(journal.entries, @view.today, journal.rulings)
  @swimmer.follow(@view, rebuilt)
  @journal = journal
  @view = rebuilt
}

fn Session.greet(self) {
  say("SWIMMING OVER DREAM TOWN, {prose.date(@view.today)}")
  if @journal.entries.any(entry => entry.date == @view.today) {
    say("This morning's dream is written down. (Type swim, or help.)")
  } else {
    say("What did you dream last night? (Or type swim, or help.)")
  }

  Console.print("")
}

fn Session.write_dream(edit self, opening: Draft, is_date_alone: Bool) {
  // Unasked, a dream is only saved under its own date, or under today if it follows no other.
  claim before Session.save(_, date, _) {
    not date.is_after(old @view.today) and match opening.heading {
      :dated(typed) => date == typed
      :mistyped => false
      :undated => date == old @view.today and not old @held.has_dreamed
    }
  }

  claim if Session.save returned _ { @held.has_dreamed }

  // Whatever fails, the words that were read are saved or held.
  claim after Session.read_dream(_, _, _) returned some(words) {
    (any Session.save(_, _, text) returned _ { text == words })
      or any Holding.hold(_, draft) returned _ { draft.text == words }
  }

  say("(Go on, or end with a blank line. To drop this dream, type cancel.)")
  match (@read_dream(opening.text, is_date_alone), @held.morning(opening.heading, @view.today)) {
    (none, _) => {
      @held.note_dropped()
      say("Nothing was written down.")
    }
    (some(text), some(date)) => {
      entry = @save(date, text) catch e {
        @held.hold(Draft { ..opening, text })  // It's printed back on the way out.
        fail e
      }

      @held.note_saved(entry)
      @is_after_dream = true
      @tell_news()
    }
    (some(text), none) => {
      @held.hold(Draft { ..opening, text })
      @is_after_dream = true
      print(@held.notice(@view.today))
    }
  }

  @ask_for_an_answer()
}

fn Session.write_garbled_dream(edit self, heading: Heading) {
  @held.note_garbled()
  @write_dream(Draft { heading, text: "" }, is_date_alone: false)
}

fn Session.save(self, date: Date, text: Str) -> Entry {
  claim if succeeds { storage.change returned _ }
  claim before Journal.add(_, morning, words) { morning == date and words == text }

  // The journal is saved even for a copy, since the run that wrote its entry may have stopped
  // before that was safe from a power cut.
  added = storage.change(@folder, (edit journal) => journal.add(date, text))
  outcome = if added.is_new { "Saved as" } else { "That dream is already in" }
  say("{outcome} entry {added.entry.number}, {prose.date(added.entry.date)}.")
  added.entry
}

fn Session.ask_for_an_answer(self) { print(@held.prompt(@view.today)) }

fn Session.apply_answer(edit self, answer: Answer) {
  // The oldest dream goes just where the answer says, and never to a morning that hasn't come.
  claim before Session.save(_, date, text) {
    answer == :keep(date)
      and not date.is_after(old @view.today)
      and (old @held.queue).first()?.draft.text == text
  }

  claim before Session.append(_, held) { answer is :append and (old @held.queue).first() == held }

  // It's held until it has been saved, unless I drop it.
  claim before Holding.release(_, _) {
    answer is :cancel or Session.save returned _ or Session.append returned some(_)
  }

  oldest = @held.queue.first() else return say("No dream is held, so there's nothing to answer.")
  match answer {
    :keep(none) => say_still_held("That isn't a date like {@view.today}")
    :keep(some(date)) if date.is_after(@view.today) =>
      say_still_held("{prose.date(date)} hasn't come yet")
    :keep(some(date)) => {
      @held.release(:saved(@save(date, oldest.draft.text)))
      @tell_news()
    }
    :append => if @append(oldest) is some(entry) {
      @held.release(:saved(entry))
      @tell_news()
    }
    :cancel => {
      @held.release(:dropped)
      say("That dream is dropped.")
    }
  }

  @ask_for_an_answer()
}

// If the dream can't be appended, this says why and returns none.
fn Session.append(edit self, oldest: Held) -> Entry? {
  claim if succeeds and result is not none { storage.change returned _ }
  claim before Journal.append(_, entry, words) {
    oldest.previous == :saved(entry) and words == oldest.draft.text
  }

  match oldest.previous {
    none => say_still_held("No dream was typed before it in this sitting")
    some(:dropped) => say_still_held("The dream before it was dropped or empty")
    some(:held) => panic("older dreams are answered first")
    some(:saved(entry)) => {
      longer = storage.change(@folder, (edit journal) => journal.append(entry, oldest.draft.text))
      if longer is some(now) {
        @held.note_changed(entry, now)
        say("Added to entry {entry.number}, {prose.date(entry.date)}.")
        return longer
      }

      outcome = if @journal.find(entry.number) is none { "been deleted" } else { "changed on disk" }
      say_still_held("Entry {entry.number} has {outcome}")
    }
  }

  none
}

fn say_still_held(reason: Str) { say("{reason}, so this dream is still held.") }

// Returns none if the dream is empty or canceled.
fn Session.read_dream(edit self, start: Str, is_date_alone: Bool) -> Text? {
  var lines = List<Text>(), awaits_words = is_date_alone
  if not start.is_empty() { lines.push(start) }
  while @input.read_line() is some(line) {
    match commands.interpret_in_dream(line.text, @view, awaits_words) {
      :words(text) => {
        lines.push(text)
        awaits_words = false
      }
      :skipped => {}
      :end => break
      :next => {
        @input.put_back(line)
        break
      }
      :cancel => return none
    }
  }

  if lines.is_empty() { none } else { lines.join("\n") }
}

fn Session.delete_entry(edit self, number: Int) {
  // Once the deletion is saved, the town is rebuilt from the file.
  claim if succeeds {
    after storage.change(_, _) returned _ { Session.refresh returned _ }
  }

  // If a deletion failed at its last step, the entry looks gone, but a power cut would bring it
  // back.
  if @journal.find(number) is none { storage.sync(@folder) }

  entry = @find_entry(number) else return
  print(narration.entry(entry))
  say("Delete this entry for good? Type yes or no.")
  if not @hears_yes() { return say("Entry {number} is kept.") }

  var lapsed = List<Ruling>()
  outcome = storage.change(@folder, (edit journal) => {
    if journal.remove(entry) is some(gone) {
      lapsed = gone
      return "is deleted"
    }

    if journal.find(number) is none { return "was already deleted" }
    "has changed since it was shown, so it's kept"
  })

  say("Entry {number} {outcome}.")
  say_lapsed(lapsed)
  @tell_news()
}

fn Session.hears_yes(edit self) -> Bool {
  line = @input.read_line() else return false
  reply = commands.interpret_reply(line.text)
  if reply is :next { @input.put_back(line) }
  reply is :yes
}

fn say_lapsed(lapsed: [Ruling]) {
  for ruling in lapsed {
    say("A ruling goes with it, as it mentions a term that's now in no entry: {ruling}")
  }
}

fn Session.fix(edit self, fix: Fix) {
  claim before Journal.fix(_, made) { made == fix }

  // It's only reported once it's saved, and the town is then rebuilt from the file.
  claim before say_fixed(_) { storage.change returned _ }
  claim if succeeds {
    after storage.change(_, _) returned _ { Session.refresh returned _ }
  }

  fixed = storage.change(@folder, (edit journal) => journal.fix(fix)) catch FixRefusal(reason) {
    return @refuse(reason)
  }

  @held.note_changed(fixed.was, fixed.now)
  say_fixed(fixed)
  @tell_news()
}

fn say_fixed(fixed: Fixed) {
  say("Fix saved: {fixed.places.with_noun("place", "places")} changed.")
  print(narration.entry(fixed.now))
  say_lapsed(fixed.lapsed)
}

fn Session.rule(edit self, ruling: Ruling) {
  claim before Session.confirm(_, _) { storage.change returned _ }

  storage.change(@folder, (edit journal) => journal.rule(ruling)) catch Refusal(reason) {
    return @refuse(reason)
  }

  @confirm("Ruling saved: {ruling}")
}

fn Session.restore(edit self, term: Term) {
  claim before Session.confirm(_, _) { storage.change returned _ }

  ruling = storage.change(@folder, (edit journal) => journal.restore(term)) catch Refusal(reason) {
    return @refuse(reason)
  }

  @confirm("Ruling removed: {ruling}")
}

fn Session.confirm(edit self, done: Str) {
  say(done)
  @tell_news()
}

fn Session.refuse(self, reason: any Shown) {
  // If the same command failed earlier at its last step, it looks done, but a power cut would undo
  // it.
  storage.sync(@folder)
  say("{reason}, so nothing has changed.")
}

fn Session.list_rulings(self) {
  if @journal.rulings.is_empty() { say("There are no rulings.") }
  for ruling in @journal.rulings { say("{ruling}") }
}

fn Session.tell_news(edit self) {
  before = copy @view
  @refresh()
  for sentence in news.between(before, @view) { say(sentence) }
}

fn Session.list_entries(self) {
  if @journal.entries.is_empty() { say("The journal is empty.") }
  for entry in @journal.entries.sorted_by(entry => entry.date.day_number()) {
    print(narration.entry(entry))
  }
}

fn Session.find_entry(self, number: Int) -> Entry? {
  entry = @journal.find(number)
  if entry is none { say("There's no entry {number}.") }
  entry
}
