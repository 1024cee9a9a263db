// One sitting: reads the writer's lines, and answers each in whole lines.
import io
import system
import time { Date }
import unicode
import zone
import ./commands { Command }
import ./journal { Entry, Journal }
import ./prose
import ./storage

const help = """
  Type a dream in a few sentences, and end it with a blank line.
  For another morning, begin it with a date, as in 2027-01-03: or yesterday:

    journal           list your entries
    read 3            read entry 3
    wake              leave
  """

pub type Session { folder: Path, fixed_date: Date?, input: io.Reader, journal: Journal }

pub fn run(folder: Path, fixed_date: Date?) {
  var session = Session { folder, fixed_date, input: io.stdin(), journal: storage.load(folder) }
  session.greet()
  while session.read_line() is some(line) {
    session.refresh()
    if session.answer(commands.parse(line, session.today())) is :leave { break }
  }

  say("You wake.")
}

type Next = stay | leave

fn Session.answer(edit self, command: Command) -> Next {
  match command {
    :nothing => return :stay
    :help => Console.print(help)
    :list_entries => @list_entries()
    :read_entry(number) => if @find_entry(number) is some(entry) { show_entry(entry) }
    :leave => return :leave
    :dated_dream(date, start) => @write_dream(date, start)
    :sentence(start) => @write_dream(@today(), start)
    :unknown(_) => say("That isn't a command. Type help, or put today: before a very short dream.")
  }

  Console.print("")
  :stay
}

fn say(text: Str, indent: Str = "") {
  for row in prose.wrap(text, indent) { Console.print(row) }
}

// The clock is read each time, since a window may be left open overnight.
fn Session.today(self) -> Date {
  @fixed_date else zone.local(system.time_zone()).to_local(Clock.now()).date
}

fn Session.read_line(edit self) -> Text? {
  loop {
    line = try @input.read_line()
    if line.utf8() is some(text) { return text }
    say("That line isn't UTF-8, so it was left out. Please type it again.")
  }
}

// Another window may have written or deleted an entry.
fn Session.refresh(edit self) { @journal = storage.load(@folder) }

fn Session.greet(self) {
  today = @today()
  say("SWIMMING OVER DREAM TOWN, {prose.date(today)}")
  if @journal.entries.any(entry => entry.date == today) {
    say("This morning's dream is written down. (Type help for the commands.)")
  } else {
    say("What did you dream last night? (Or type help.)")
  }

  Console.print("")
}

fn Session.write_dream(edit self, date: Date, start: Str) {
  say("(Go on, or end with a blank line. To drop this dream, type cancel.)")
  text = @read_dream(start) else return say("Nothing was written down.")
  if date.is_after(@today()) {
    return say("{prose.date(date)} hasn't come yet, so nothing was written down.")
  }

  entry = storage.change(@folder, (edit journal) => journal.add(date, text))
  say("Saved as entry {entry.number}, {prose.date(entry.date)}.")
}

// Returns none if the dream is empty or canceled.
fn Session.read_dream(edit self, start: Str) -> Text? {
  var lines = List<Text>()
  if not start.is_empty() { lines.push(start) }
  while @read_line() is some(line) {
    text = unicode.trim(line)
    if text.is_empty() { break }
    if text.equals_no_case_ascii("cancel") { return none }
    lines.push(text)
  }

  if lines.is_empty() { none } else { lines.join("\n") }
}

fn Session.list_entries(self) {
  if @journal.entries.is_empty() { say("The journal is empty.") }
  for entry in @journal.entries.sorted_by(entry => entry.date.day_number()) { show_entry(entry) }
}

fn Session.find_entry(self, number: Int) -> Entry? {
  entry = @journal.find(number)
  if entry is none { say("There's no entry {number}.") }
  entry
}

fn show_entry(entry: Entry) {
  say("Entry {entry.number}, {prose.date(entry.date)}")
  say(entry.text, indent: "  | ")
}
