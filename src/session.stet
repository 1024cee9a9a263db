// One sitting: reads the writer's lines, and answers each in whole lines.
part session/dreams, session/changes

import system
import time { Date }
import zone
import ./commands { Answer, Context }
import ./console { Input, Line, print, say }
import ./fixes { Fix, FixRefusal }
import ./help
import ./holding { Draft, Heading, Held, Holding }
import ./journal { Entry, Fixed, Journal }
import ./narration
import ./news
import ./prose
import ./rulings { Refusal, Ruling }
import ./storage
import ./swimmer { Swimmer }
import ./terms { Term }
import ./town { Town }
import ./view { View }

pub type Session {
  folder: Path,
  fixed_date: Date?,
  input: Input,
  journal: Journal,
  view: View,
  swimmer: Swimmer,
  held: Holding,
  is_after_dream: Bool = false,  // Only blank lines have come since a dream was saved or held.
}
  // The town that's shown is never older than the journal that was last read.
  claim identical(@view.town, Town.of(@journal.entries, @journal.rulings))

pub type Ending = all_saved | some_unsaved

pub fn run(folder: Path, fixed_date: Date?) -> Ending {
  // Words only reach the journal, or leave the queue, by way of the claims on these functions.
  claim never uses Journal.add except [Session.save]
  claim never uses Session.save except [Session.write_dream, Session.apply_answer]
  claim never uses Journal.append except [Session.apply_answer]
  claim never uses Journal.fix except [Session.fix]
  claim never uses Holding.release except [Session.apply_answer]

  journal = storage.load(folder)
  view = View.of(journal.entries, today(fixed_date), journal.rulings)
  var session = Session {
    folder,
    fixed_date,
    input: Input.new(),
    journal,
    view,
    swimmer: Swimmer.new(),
    held: Holding.new(),
  }

  session.converse() catch e {
    session.print_unsaved()
    fail e
  }

  session.print_unsaved()
  if session.held.queue.is_empty() { :all_saved } else { :some_unsaved }
}

fn Session.converse(edit self) {
  @greet()
  while @input.read_line() is some(line) {
    @refresh() catch e {
      @input.put_back(line)
      fail e
    }

    if @handle_line(line) is :leave { break }
  }

  @refresh()
  print(prose.paragraphs(["You wake."] + narration.parting_question(@view)))
}

fn Session.print_unsaved(self) {
  for held in @held.queue { print(held.draft.printed_back()) }

  // If the journal has failed, another dream's first line may have been read already.
  line = @input.unread else return
  if commands.parse(line.text, @view) is :dream(opening) { print(opening.printed_back()) }
}

type Next = stay | leave

fn Session.handle_line(edit self, line: Line) -> Next {
  command = commands.interpret(line.text, @view, @context())
  if command is not :nothing { @is_after_dream = false }
  match command {
    :nothing => return :stay
    :help => Console.print(help.text)
    :list_entries => @list_entries()
    :read_entry(number) => if @find_entry(number) is some(entry) { print(narration.entry(entry)) }
    :delete_entry(number) => @delete_entry(number)
    :fix(fix) => @fix(fix)
    :impossible_fix(reason) => @refuse(reason)
    :rule(ruling) => @rule(ruling)
    :restore(term) => @restore(term)
    :list_rulings => @list_rulings()
    :move(move) => print(@swimmer.make(move, @view))
    :leave => return :leave
    :answer(answer) => @apply_answer(answer)
    :dream(opening) if line.is_garbled => @write_garbled_dream(opening.heading)
    :dream(opening) => @write_dream(opening, commands.is_date_alone(opening))
    :unknown(_) => {
      say("That isn't a command. Type help, or put today: before it if it's a dream.")
      @ask_for_an_answer()
    }
  }

  Console.print("")
  :stay
}

fn Session.context(self) -> Context {
  if @is_after_dream {
    :after_dream
  } else if @swimmer.spot() is none {
    :in_bed
  } else {
    :in_the_air
  }
}

// The clock is read each time, since a window may be left open overnight.
fn today(fixed_date: Date?) -> Date {
  fixed_date else zone.local(system.time_zone()).to_local(Clock.now()).date
}

// Another window may have written or deleted an entry.
fn Session.refresh(edit self) {
  claim if succeeds {
    any storage.load(_) returned saved {
      @journal.entries == saved.entries and @journal.rulings == saved.rulings
    }
  }

  @view.today = today(@fixed_date)
  journal = storage.load(@folder)
  if journal.entries == @journal.entries and journal.rulings == @journal.rulings { return }

  rebuilt = View.of(journal.entries, @view.today, journal.rulings)
  @swimmer.follow(@view, rebuilt)
  @journal = journal
  @view = rebuilt
}

fn Session.greet(self) {
  say("SWIMMING OVER DREAM TOWN, {prose.date(@view.today)}")
  if @journal.entries.any(entry => entry.date == @view.today) {
    say("This morning's dream is written down. (Type swim, or help.)")
  } else {
    say("What did you dream last night? (Or type swim, or help.)")
  }

  Console.print("")
}

fn Session.list_rulings(self) {
  if @journal.rulings.is_empty() { say("There are no rulings.") }
  for ruling in @journal.rulings { say("{ruling}") }
}

fn Session.tell_news(edit self) {
  before = copy @view
  @refresh()
  for sentence in news.between(before, @view) { say(sentence) }
}

fn Session.list_entries(self) {
  if @journal.entries.is_empty() { say("The journal is empty.") }
  for entry in @journal.entries.sorted_by(entry => entry.date.day_number()) {
    print(narration.entry(entry))
  }
}

fn Session.find_entry(self, number: Int) -> Entry? {
  entry = @journal.find(number)
  if entry is none { say("There's no entry {number}.") }
  entry
}
