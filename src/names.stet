// The names of pieces, doors and arrangements.
import unicode
import ./units { BadInput }

// Names are sent to terminals and printers, so they hold no control characters.
pub type Name = Text where is_name(it), "must be one line of text"

fn is_name(text: Str) -> Bool {
  not text.is_empty() and not text.chars.any(char => char < ' ' or char.is_unsafe_to_print())
}

pub fn read_name(typed: Str) -> Name {
  Name.of(unicode.trim(typed)) else fail BadInput { message: "Give it a name." }
}

expect read_name(" Canapé ") == "Canapé"
expect read_name(each("", "  ", "a\nb", "\x1b[2J")) fails BadInput { .. }
