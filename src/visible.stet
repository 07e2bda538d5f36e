// Text as a person sees it. What's pasted from a web page or a drawing often differs from what's
// typed in ways that no screen shows, and those mustn't turn one part into two.
import unicode

fn is_hidden(char: Char) -> Bool {
  unicode.is_default_ignorable(char) or unicode.category(char) is :control | :format
}

// Each line break becomes one space, even a CRLF, which is two characters.
pub fn on_one_line(text: Str) -> Text {
  text.replace("\r\n", " ").replace("\n", " ").replace("\r", " ")
}

// For text that keeps its line breaks, so that saving a list with CRLF doesn't change it.
pub fn with_lf_line_breaks(text: Str) -> Text { text.replace("\r\n", "\n") }

// Leaves out invisible characters and the spaces at each end, and has just one way to write a
// space, a hyphen or an accented letter.
pub fn form(text: Str) -> Text {
  claim if text.bytes.all(byte => ' ' <= byte <= '~') { result == unicode.trim(text) }

  if text.bytes.all(byte => ' ' <= byte <= '~') { return unicode.trim(text) }

  // An LF is a space like any other, and few texts have a CR, so most can skip this work.
  unwrapped: Text = if text.has('\r') { on_one_line(text) } else { text }
  var seen = ""
  for char in unwrapped.chars {
    if char.is_space() {
      seen.push(' ')
    } else if char is '\u{2010}' | '\u{2011}' {
      seen.push('-')
    } else if not is_hidden(char) {
      seen.push_char(char)
    }
  }

  unicode.nfc(unicode.trim(seen))
}
