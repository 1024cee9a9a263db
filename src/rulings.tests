// Checks generated histories of dreams, rulings, fixes and deletions against a plain model, which
// calls none of the program.
import time { Date }
import ./fixes { Fix, FixRefusal }
import ./journal { Journal }
import ./samples
import ./view { View }

// There are few words, so that phrases often overlap. "Well" is a common one.
type Noun = black | dog | well

table Gap | text: Str | is_close: Bool {
  space   | " "       | true
  spaces  | "  "      | true
  line    | "\n"      | true
  comma   | ", "      | false
  blank   | "\n\n"    | false
}

data Written { gap: Gap, noun: Noun, is_plural: Bool }
type Page = List<Written> where it.size <= 8
type Phrase = List<Noun> where 1 <= it.size <= 4
type Verdict = name | banish | join(Phrase)
data Rule { term: Phrase, verdict: Verdict }
type Step = write(Page) | rule(Rule) | restore(Phrase) | delete_oldest | fix_newest(Noun, Phrase)

// A fix can make a page longer than any that's drawn.
data Model { pages: List<List<Written>> = [], rules: List<Rule> = [] }

fn Rule.phrases(self) -> List<Phrase> {
  if @verdict is :join(target) { [@term, target] } else { [@term] }
}

fn begins_with(rest: [Written], phrase: Phrase) -> Bool {
  phrase.size <= rest.size
    and every at, noun in phrase { rest[at].noun == noun and (at == 0 or rest[at].gap.is_close) }
}

fn is_founded(pages: [List<Written>], rule: Rule) -> Bool {
  rule.phrases().all(phrase => pages.any(page => {
    any at in 0..page.size { begins_with(page[at..], phrase) }
  }))
}

fn Model.verdict(self, term: Phrase) -> Verdict? {
  @rules.first_where(rule => rule.term == term)?.verdict
}

fn Model.leads_to(self, from: Phrase, to: Phrase) -> Bool {
  from == to or (@verdict(from) is some(:join(next)) and @leads_to(next, to))
}

fn Model.counts_for(self, term: Phrase) -> Phrase? {
  match @verdict(term) {
    some(:banish) => none
    some(:join(target)) => @counts_for(target)
    else => term
  }
}

fn Model.make(edit self, step: Step) {
  match step {
    :write(page) => @pages.push(page)
    :rule(rule) => {
      is_loop = rule.verdict is :join(target) and @leads_to(target, rule.term)
      if @verdict(rule.term) is none and is_founded(@pages, rule) and not is_loop {
        @rules.push(rule)
      }
    }
    :restore(term) => @rules.retain(rule => rule.term != term)
    :delete_oldest => if not @pages.is_empty() {
      _ = @pages.remove(0)
      @rules = @rules.filter(rule => is_founded(@pages, rule))
    }
    :fix_newest(wrong, right) => if @pages.pop() is some(page) {
      @pages.push(page.flat_map(word => word.fixed(wrong, right)))
      @rules = @rules.filter(rule => is_founded(@pages, rule))
    }
  }
}

fn Written.fixed(self, wrong: Noun, right: Phrase) -> List<Written> {
  if @noun != wrong or @is_plural { return [self] }
  var put = right.map(noun => Written { gap: :space, noun, is_plural: false })
  put[0].gap = @gap
  put
}

// Each image in a page, with the words that first count for it.
fn Model.images(self, page: [Written]) -> Map<Text, Text> {
  mentioned = @rules.flat_map(rule => rule.phrases())
  var found = Map<Text, Text>(), at = 0
  while at < page.size {
    ruled = mentioned.filter(phrase => begins_with(page[at..], phrase))
    phrase: Phrase = ruled.max_by(rival => rival.size) else [page[at].noun]
    is_common = ruled.is_empty() and page[at].noun is :well
    if @counts_for(phrase) is some(image) and not is_common {
      occurrence = text_of(page[at..at + phrase.size])
      _ = found.get_or_insert(typed(image), occurrence.trim_prefix(page[at].gap.text))
    }

    at += phrase.size
  }

  found
}

fn text_of(page: [Written]) -> Text {
  page
    .map(word => "{word.gap.text}{word.noun.name}{if word.is_plural { "S" } else { "" }}")
    .join("")
}

fn typed(phrase: Phrase) -> Term { phrase.map(noun => noun.name).join(" ") }

fn Rule.ruling(self) -> Ruling {
  match @verdict {
    :name => :name(typed(@term))
    :banish => :banish(typed(@term))
    :join(target) => :join(typed(@term), typed(target))
  }
}

// Each page has its own morning, so that it's saved even if another has the same text.
fn next_morning(journal: Journal) -> Date { samples.days_ago(100 - journal.next_number) }

fn apply(edit journal: Journal, step: Step) {
  match step {
    :write(page) => _ = journal.add(next_morning(journal), text_of(page))
    :rule(rule) => journal.rule(rule.ruling())
    :restore(term) => _ = journal.restore(typed(term))
    :delete_oldest => if journal.entries.first() is some(oldest) { _ = journal.remove(oldest) }
    :fix_newest(wrong, right) => if journal.entries.last() is some(newest) {
      _ = journal.fix(Fix { number: newest.number, wrong: wrong.name, right: typed(right) })
    }
  }
}

fn expect_same_town(journal: Journal, model: Model) {
  view = View.of(journal.entries, samples.today, journal.rulings)
  images = model.pages.map(page => model.images(page))
  recurring =
    images.flat_map(found => found.keys()).filter(key => images.count(found => found.has(key)) >= 2)
  expect view.town.landmarks.size == Set.of(recurring).size
  for key in Set.of(recurring) {
    place = view.find(key) else panic("{key} recurs")
    for at, found in images {
      expect view.town.landmarks[place].dreams.has(at) == found.has(key)
      if found.get(key) is some(occurrence) {
        expect "{view.quote(place, at)}".contains(occurrence.replace("\n", " "))
      }
    }
  }
}

const long_page_words = 200

// Each fix can make a page four times as long, so in a long page it puts in just one word.
fn Model.bounded(self, step: Step) -> Step {
  if step is :fix_newest(wrong, right)
      and @pages.last() is some(page)
      and page.size > long_page_words {
    return :fix_newest(wrong, [right[0]])
  }

  step
}

fn expect_as_modeled(steps: [Step]) {
  var journal = Journal.new(), model = Model {}
  for drawn in steps {
    step = model.bounded(drawn)
    model.make(step)
    (apply(edit journal, step) catch Refusal(_) {}) catch FixRefusal(_) {}
    expect journal.entries.map(entry => entry.text) == model.pages.map(page => text_of(page))
    expect journal.rulings == model.rules.map(rule => rule.ruling())
    expect_same_town(journal, model)
  }
}

test "after any history, the rulings, landmarks and quotations are the model's" (
  pages: List<Page>,
  steps: List<Step>,
) {
  expect_as_modeled(pages.first_items(6).map(page => Step.write(page)) + steps.first_items(30))
}

// Drawn terms often occur nowhere, so drawn histories seldom have many rulings at once.
test "and so they are when every term is taken from a dream" (
  words: [Written; 8],
  other: Page,
  choices: List<(u8, u8, u8)>,
  right: Phrase,
) {
  page: Page = copy words[..]
  var steps: List<Step> = [:write(page), :write(page), :write(other)]
  for (term, kind, target) in choices.first_items(10) {
    verdict: Verdict = match kind % 4 {
      0 => :name
      1 => :banish
      else => :join(taken_from(page, target))
    }

    steps.push(:rule(Rule { term: taken_from(page, term), verdict }))
  }

  expect_as_modeled(steps + [:restore(taken_from(page, 0)), :delete_oldest, :delete_oldest])

  // Here the fix is to the last copy of that dream.
  expect_as_modeled(
    steps + [:write(page), :delete_oldest, :delete_oldest, :fix_newest(page[3].noun, right)]
  )
}

fn taken_from(page: Page, choice: Int) -> Phrase {
  page[choice % page.size..].first_items(1 + choice / page.size % 4).map(word => word.noun)
}
