// A plain model of what becomes of each dream in a sitting. It calls none of the program.
import ../samples { Age }

pub type Step =
  | dated(Age)
  | future
  | mistyped
  | undated
  | undated_and_short
  | same_today
  | same_yesterday
  | same_undated
  | canceled_while_typing
  | keep_today
  | keep(Age)
  | keep_future
  | keep_mistyped
  | append
  | cancel
  | delete_newest
  | fix_each

type Fate = held | dropped | canceled_while_typing | in_entry(Int)
data Dream { text: Text, printed_date: Text, fate: Fate }
data Page { age: Age, text: Text, is_deleted: Bool = false }

pub type Model { pub readonly input: Text = "", dreams: List<Dream> = [], pages: List<Page> = [] }

pub fn Model.of(steps: [Step]) -> Model {
  var model = Model {}
  for step in steps { model.make(step) }
  model
}

// Every other dream has its own text.
const same_text = "Wolf came back."

fn Model.make(edit self, step: Step) {
  text = "Wolf {@dreams.size} came in."
  match step {
    :dated(age) => @type_dream("{samples.days_ago(age)}: ", text, @save(age, text))
    :future => @type_dream("2028-01-03: ", text, :held, printed_date: ", dated 3 January 2028,")
    :mistyped => @type_dream("", "2027-02-30: {text}", :held)
    :undated => @type_undated(text)
    :undated_and_short => @type_undated("Wolf {@dreams.size}!")
    :same_today => @type_dream("today: ", same_text, @save(0, same_text))
    :same_yesterday => @type_dream("yesterday: ", same_text, @save(1, same_text))
    :same_undated => @type_undated(same_text)
    :canceled_while_typing => @type_dream("", "{text}\ncancel", :canceled_while_typing)
    :keep_today => @keep("today", 0)
    :keep(age) => @keep("{samples.days_ago(age)}", age)
    :keep_future => @input.add("keep 2027-01-07\n")
    :keep_mistyped => @input.add("keep 2027-02-30\n")
    :append => @append()
    :cancel => {
      @input.add("cancel\n")
      if @oldest_held() is some(at) { @dreams[at].fate = :dropped }
    }
    :delete_newest => if @pages.find_last_where(page => not page.is_deleted) is some(at) {
      @input.add("delete {at + 1}\nyes\n")
      @pages[at].is_deleted = true
    }
    :fix_each => for at in 0..@pages.size {
      @input.add("fix {at + 1} Wolf to Old Wolf\n")
      @pages[at].text = @pages[at].text.replace("Wolf", "Old Wolf")
    }
  }
}

fn Model.type_dream(edit self, date: Str, text: Str, fate: Fate, printed_date: Str = "") {
  @input.add("{date}{text}\n\n")
  @dreams.push(Dream { text, printed_date, fate })
}

fn Model.type_undated(edit self, text: Str) {
  is_first = @dreams.all(dream => dream.fate is :canceled_while_typing)
  @type_dream("", text, if is_first { @save(0, text) } else { :held })
}

fn Model.save(edit self, age: Age, text: Str) -> Fate {
  page = Page { age, text }
  if @pages.find(page) is some(at) { return :in_entry(at) }
  @pages.push(page)
  :in_entry(@pages.size - 1)
}

fn Model.keep(edit self, date: Str, age: Age) {
  @input.add("keep {date}\n")
  at = @oldest_held() else return
  @dreams[at].fate = @save(age, @dreams[at].text)
}

fn Model.append(edit self) {
  @input.add("append\n")
  at = @oldest_held() else return
  some(:in_entry(page)) = @dreams.get(at - 1)?.fate else return
  if @pages[page].is_deleted { return }
  @pages[page].text.add(" | | {@dreams[at].text}")
  @dreams[at].fate = :in_entry(page)
}

fn Model.oldest_held(self) -> Size? { @dreams.find_where(dream => dream.fate is :held) }

// What `journal` should print afterward, on one line.
pub fn Model.journal(self) -> Text {
  var listed = List<Text>()
  for age in reverse 0..=45 {
    for at, page in @pages {
      if page.age != age or page.is_deleted { continue }
      listed.push("Entry {at + 1}, {samples.printed_date(age)} | {page.text}")
    }
  }

  if listed.is_empty() { "The journal is empty." } else { listed.join(" ") }
}

// What should be printed back on leaving.
pub fn Model.unsaved(self) -> List<Text> {
  @dreams
    .filter(dream => dream.fate is :held)
    .map(dream => "This dream{dream.printed_date} wasn't saved: | {dream.text}")
}
