// The codes that keys such as the arrows send. A terminal that reads whole lines passes them on as
// if they were text.

// Each code begins with this, and the Escape key sends it alone.
const escape = '\u{1b}'

pub fn without_codes(line: Str) -> Text {
  claim not result.has(escape)

  var text = ""
  for at, piece in line.split(escape).list() {
    text.add(if at == 0 { piece } else { after_code(piece) })
  }

  text
}

const parameters = ascii_set("0123456789;:")

// Skips the rest of a code, such as [D, [1;5C, OH or the Linux console's [[A, if there is one.
fn after_code(text: Str) -> Str {
  body =
    text.strip_prefix("[[") else text.strip_prefix("[") else text.strip_prefix("O") else return text
  end = body.bytes.skip(0, parameters)
  if body.get(end) is some('@'..='~' | '$') { body[end + 1..] } else { text }
}
