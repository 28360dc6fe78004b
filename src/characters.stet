// Evens out the many kinds of space and line ending that come with typed or pasted text.
import unicode
import ./wording

// Besides LF. CR LF comes before CR, so that it ends just one line.
const other_line_endings = ["\r\n", "\r", "\u{b}", "\u{c}", "\u{85}", "\u{2028}", "\u{2029}"]

// Leaves a text with no space but the ordinary one, and no line ending but LF.
pub fn cleaned(text: Str) -> Text {
  claim result.lines() == wording.lines_in(wording.spaced(text))

  with_plain_endings(with_plain_spaces(text))
}

// Drops a byte order mark, and makes every line ending an LF.
pub fn with_plain_endings(text: Str) -> Text {
  claim result.lines() == wording.lines_in(text)

  var plain: Text = text.trim_prefix("\u{feff}")
  for ending in other_line_endings { plain = plain.replace(ending, "\n") }
  plain
}

// Makes every kind of space, and every character that can't be seen, one ordinary space. Line
// endings stay as they are.
pub fn with_plain_spaces(text: Str) -> Text {
  claim result == wording.spaced(text)

  Text.from_chars(text.char_list().map(c => if is_read_as_space(c) { ' ' } else { c }))
}

fn is_read_as_space(c: Char) -> Bool {
  claim result == wording.counts_as_space(c)

  match c {
    '!'..='~' | '\n'..='\r' | '\u{85}' | '\u{2028}' | '\u{2029}' => false
    '\u{0}'..='\u{a0}' => true  // the control characters, the space and the no-break space

    // Unicode doesn't list the blank braille pattern, or these marks of layout, as either kind.
    '\u{2800}' | '\u{fff9}'..='\u{fffb}' | '\u{13430}'..='\u{1343f}' => true
    else => c.is_space() or unicode.is_default_ignorable(c)
  }
}
