// Names as the page is sent them. They're saved as they were typed, but a text-direction mark in
// one would turn the words and figures around it backward. The server leaves the marks out, since
// the page can't do that everywhere: a form quotes a saved name in words of its own.
import ../share/sections { Section }

fn is_direction_mark(c: Char) -> Bool {
  c is '\u{61c}' | '\u{200e}' | '\u{200f}' | '\u{202a}'..='\u{202e}' | '\u{2066}'..='\u{2069}'
}

pub fn without_marks(text: Str) -> Text {
  claim never panics
  claim result.char_list() == text.char_list().filter(c => not is_direction_mark(c))

  var kept = ""
  for c in text.chars {
    if not is_direction_mark(c) { kept.push_char(c) }
  }

  kept
}

// A name can't be blank, but one may have had nothing but marks.
pub fn shown(name: Str) -> Text {
  claim every c in result.char_list() { not is_direction_mark(c) }

  plain = without_marks(name)
  if plain.is_blank() { "Unnamed" } else { plain }
}

// Claims use this. Code gets a saved section from `Insider.shown_section`, which calls it.
pub fn shown_section(section: Section) -> Section {
  claim never panics

  Section { ..section, name: shown(section.name) }
}
