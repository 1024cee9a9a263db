// Decides which of the marks beside a number's digits are part of its word.
import unicode
import ./characters { is_ambiguous_quote, is_opening, is_word_char }

// The size of what comes before the first digit of -5, .5, $5, -$5 or $-.50, if such a number
// begins at this position.
pub fn prefix_size(text: Str, at: Size) -> Size? {
  prefix = try marks_before_digit(text[at..])
  if can_follow(prefix, text[..at]) { prefix.size } else { none }
}

// A sign and a currency in either order, and then a point. Any of them may be left out.
fn marks_before_digit(text: Str) -> Str? {
  unsigned = skip_one(text, is_sign)
  var rest = skip_one(unsigned, is_currency)
  if unsigned.size == text.size { rest = skip_one(rest, is_sign) }
  rest = rest.trim_prefix(".")
  if unicode.is_digit(try rest.chars.first()) { text[..text.size - rest.size] } else { none }
}

fn skip_one(text: Str, is_skipped: fn(Char) -> Bool) -> Str {
  var rest = text
  if rest.next_char() is some(char) and is_skipped(char) { rest } else { text }
}

// Whether these marks begin a number after that text. In "wolves--5" or "3–5", they're punctuation.
fn can_follow(prefix: Str, take before: Str) -> Bool {
  previous = before.next_back() else return true

  // A currency alone is never punctuation, so "x=$5" keeps it, though "US$5" doesn't.
  if prefix.chars.all(is_currency) { return not is_word_char(previous) }
  if not is_ambiguous_quote(previous) { return previous.is_space() or is_opening(previous) }

  // It closes after a word or a sentence. But the space may just be missing, as in said"-5".
  outside = before.next_back() else ' '
  is_closing = is_word_char(outside) or outside is '.' | '!' | '?' | '…' | ')'
  not is_closing or (previous == '"' and prefix.chars.first() is some('-' | '−' | '+'))
}

// Whether the character between these texts ends a number, as in 50%, 30° or 5€, but not "50%-off".
pub fn is_unit(take before: Str, char: Char, take after: Str) -> Bool {
  (previous, next) = (before.next_back() else ' ', after.next_char() else ' ')
  unicode.is_digit(previous)
    and (char is '%' | '°' or is_currency(char))
    and not is_word_char(next)
    and next != '-'
}

fn is_sign(char: Char) -> Bool { char is '-' | '−' | '–' | '‐' | '‑' | '‒' | '+' | '±' }

fn is_currency(char: Char) -> Bool { unicode.category(char) is :currency_symbol }
