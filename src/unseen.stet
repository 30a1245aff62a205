// Characters that a terminal would act on, or that a reader would miss or take for a plain space.
import unicode

// Unicode lists these as symbols, but they draw nothing.
const blank_symbols: [Char; 3] = ['\u{2800}', '\u{fffc}', '\u{1d159}']

// It's a plain space, a tab or the end of a line, or else it's no kind of control, space or
// invisible character.
pub spec fn can_be_printed(c: Char) -> Bool {
  c is ' ' | '\t' | '\n'
    or not (c.is_unsafe_to_print() or c.is_space() or unicode.is_default_ignorable(c))
}

// Writes each unseen character by its code, as in <U+00A0>.
pub fn spell_out(text: Str) -> Text {
  claim every c in result.char_list() { can_be_printed(c) }

  var spelled = ""
  for c in text.chars {
    if is_unseen(c) { spelled.add(code_of(c)) } else { spelled.push_char(c) }
  }

  spelled
}

fn code_of(c: Char) -> Text {
  claim every each in result.char_list() { '!' <= each <= '~' }

  "<U+{Int(c).hex(4).upper_ascii()}>"
}

fn is_unseen(c: Char) -> Bool {
  claim result or can_be_printed(c)

  if c is '\t' | '\n' { return false }
  not unicode.is_printable(c) or unicode.is_default_ignorable(c) or blank_symbols.has(c)
}
