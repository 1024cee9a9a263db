// Helpers that read things back from printed text. They call none of the program.

// `text` is all that's between the quotation marks.
pub data Quotation { text: Text, date: Text }

pub fn quotations(shown: Str) -> List<Quotation> {
  shown.split_text("“").list()[1..].map(piece => {
    (text, some(_)) = piece.cut_text("” (") else panic("a date follows each quotation")
    Quotation { text, date: between(piece, "” (", ")") }
  })
}

// Without the … that marks a cut.
pub fn Quotation.phrase(self) -> Text { @text.trim_prefix("…").trim_suffix("…") }

pub fn between(text: Str, start: Str, end: Str) -> Text {
  (_, some(rest)) = text.cut_text(start) else panic("{text} should have {start}")
  (found, some(_)) = rest.cut_text(end) else panic("{rest} should have {end}")
  found
}
