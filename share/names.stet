// Names that people type, which may be in a script that runs from right to left.

// Sets a name apart from the text around it, so that neither reorders the other. This is for plain
// text, such as a title or a message. In markup, put the name in a <bdi>.
pub fn isolated(name: Str) -> Text {
  for c in name.chars {
    if is_right_to_left(c) { return "\u{2068}{name}\u{2069}" }
  }

  name
}

// The ranges that Unicode keeps for such scripts, and the controls that turn text that way.
fn is_right_to_left(c: Char) -> Bool {
  c is '\u{590}'..='\u{8ff}' | '\u{fb1d}'..='\u{fdff}' | '\u{fe70}'..='\u{fefc}'
    or c is '\u{10800}'..='\u{10fff}' | '\u{1e800}'..='\u{1efff}'
    or c is '\u{200f}' | '\u{202b}' | '\u{202e}' | '\u{2067}'
}

test "a name is isolated just if something in it runs from right to left" {
  for name in ["سماق", "2% חלב", "Oat ދިވެހި", "ﻻ", "𞤀𞤁", "\u{202e}oat"] {
    expect isolated(name) == "\u{2068}{name}\u{2069}"
  }

  for name in ["Crêpes", "1%", "Гречка", "蕎麦", "🥖"] { expect isolated(name) == name }
}
