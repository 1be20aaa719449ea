// Tidies and compares what she types as the name of a species, a habitat, a survey type or a site.
import text_search
import unicode

// Takes stray spaces and unseen marks out of a name, and leaves its spelling alone.
pub fn tidy(written: Str) -> Text {
  seen = unicode.split_where(written, is_unseen).map(piece => Text(piece)).join("")
  unicode.words(seen).map(word => Text(word)).join(" ")
}

// These come with pasted text. The joiners aren't among them, since some scripts spell with those.
fn is_unseen(mark: Char) -> Bool {
  mark is '\u{200b}' | '\u{200e}' | '\u{200f}' | '\u{2060}' | '\u{feff}'
}

// Whether two names of habitats or survey types would be taken for the same one.
pub fn are_alike(first: Str, second: Str) -> Bool {
  text_search.fold(tidy(first)) == text_search.fold(tidy(second))
}
