import ./samples

fn ruled(texts: [Str], standing: [Ruling]) -> Journal {
  var journal = Journal.new()
  for at, text in texts { _ = journal.add(samples.days_ago(at), text) }
  for ruling in standing { journal.rule(ruling) }
  journal
}

test "a journal from before rulings still opens" {
  saved = `{"entries": [{"number": 1, "date": "2027-01-06", "text": "A wolf."}], "next_number": 2}`
  expect json.decode_saved<Journal>(saved) == ruled(["A wolf."], [])
}

test "copies that a journal already has stay, and the first of them has the dream" {
  entry = `"date": "2027-01-06", "text": "A wolf."`
  before = json.decode_saved<Journal>(
    `{"entries": [{"number": 1, @}, {"number": 2, @}], "next_number": 3}`.replace("@", entry)
  )
  var journal = copy before
  expect journal.add(samples.today, "A wolf.") == Added { entry: before.entries[0], is_new: false }
  expect journal == before and journal.entries.size == 2
}

test "a journal still opens if its ruling is on what's now only part of a number" {
  entry = `{"number": 1, "date": "2027-01-06", "text": "Just .5 inchs."}`
  var journal = json.decode_saved<Journal>(
    `{"entries": [@], "next_number": 2, "rulings": [{"name": "5"}]}`.replace("@", entry)
  )
  expect journal.fix(Fix { number: 1, wrong: "inchs", right: "inches" }).lapsed == [:name("5")]
}

test "rulings are read back as they were typed" {
  journal = ruled(["Dr. Who, mom, ma"], [:name("dr. WHO"), :banish("Moms"), :join("ma", "mom")])
  expect json.decode_saved<Journal>(json.encode(journal)) == journal
}

test "a refusal says why, and changes nothing" {
  before = ruled(["Mom, mother, heron."], [:join("mother", "mom"), :join("mom", "heron")])
  var journal = copy before
  expect journal.rule(:name("Mothers")) fails :has_ruling(:join("mother", "mom"))
  expect journal.rule(:banish("mother heron")) fails :in_no_entry("mother heron")
  expect journal.rule(each(:join("heron", "elk"), :join("elk", "heron"))) fails :in_no_entry("elk")
  expect journal.rule(:join("heron", each("herons", "mom", "mother"))) fails :circular
  expect journal.restore("heron") fails :has_no_ruling("heron")
  expect journal == before
}

test "a deletion takes every ruling that mentions a term that's gone, and no other" {
  var journal = ruled(
    ["A secret black dog.", "A black dog, a hat."],
    [:join("hat", "secret"), :name("black dog"), :banish("secret"), :banish("dog")],
  )
  expect journal.remove(journal.entries[0]) == [:join("hat", "secret"), :banish("secret")]
  expect journal.rulings == [:name("black dog"), :banish("dog")]
}

test "a fix changes one entry's text, and nothing else" {
  var journal = ruled(["A hreon.", "A hreon, a hreon.", "A hreon."], [:banish("hreon")])
  expect journal.fix(Fix { number: 2, wrong: "hreon", right: "heron" }).places == 2
  expect journal == ruled(["A hreon.", "A heron, a heron.", "A hreon."], [:banish("hreon")])
}

test "a fix that's refused says why, and changes nothing" {
  before = ruled(["A hreon.", "A coat."], [:name("hreon")])
  var journal = copy before
  expect journal.fix(Fix { number: 3, wrong: "hreon", right: "heron" }) fails :no_entry("3")
  expect journal.fix(Fix { number: 2, wrong: "hreon", right: "heron" }) fails :no_word(2, "hreon")
  expect journal.fix(Fix { number: 2, wrong: "coat", right: "coat" }) fails :same_text
  expect journal == before
}

test "a fix takes every ruling that mentions a term that's gone, even by parting its words" {
  var journal =
    ruled(["A black dog, a hat."], [:join("hat", "black dog"), :banish("dog"), :name("black dog")])
  expect journal.fix(Fix { number: 1, wrong: "dog", right: "Dogs" }).lapsed.is_empty()
  expect journal.fix(Fix { number: 1, wrong: "Dogs", right: "old dog" }).lapsed
    == [:join("hat", "black dog"), :name("black dog")]
  expect journal.rulings == [:banish("dog")]
}
