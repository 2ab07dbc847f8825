// What will do as a name or a title, and when two names count as the same, whether they're people's
// or departments'.
import calls
import unicode

pub fn are_same(a: Str, b: Str) -> Bool {
  claim if a == b { result }

  letters_of(a) == letters_of(b)
}

// What tells two names apart: their visible letters and numbers, and the accents on those.
fn letters_of(name: Str) -> Text {
  visible = unicode.split_where(name, c => not is_visible(c)).join("")
  words = unicode.split_where(visible, c => not (is_letter_or_number(c) or is_accent(c)))

  // An accent at the start of a word was on a space or a symbol.
  unicode.name_key(words.map(word => unicode.split_prefix_where(word, is_accent).1).join(""))
}

// This isn't a `where` on the types, since older data has names and titles that would fail it.
pub fn is_legible(text: Str) -> Bool { has_letter(text) and not has_control(text) }

pub fn check_legible(text: Str, field: Literal) {
  claim succeeds == is_legible(text)

  if has_control(text) {
    fail calls.invalid(
      "This has a hidden control character, or one that sets the direction of text. Try typing it afresh.",
      field: field,
    )
  }

  if not has_letter(text) {
    fail calls.invalid("This has no visible letter or number. Try typing it afresh.", field: field)
  }
}

fn has_letter(text: Str) -> Bool {
  text.chars.any(c => is_letter_or_number(c) and is_visible(c))
}

fn has_control(text: Str) -> Bool { text.chars.any(c => is_control(c)) }

// This includes Unicode's Bidi_Control characters, which set the direction of text.
fn is_control(c: Char) -> Bool {
  unicode.category(c) is :control
    or c is '\u{61c}' | '\u{200e}' | '\u{200f}' | '\u{202a}'..='\u{202e}' | '\u{2066}'..='\u{2069}'
}

// Ethiopic numerals aren't digits, but other numbers.
fn is_letter_or_number(c: Char) -> Bool {
  unicode.is_letter(c) or unicode.category(c) is :decimal_number | :letter_number | :other_number
}

fn is_accent(c: Char) -> Bool { unicode.category(c) is :nonspacing_mark | :spacing_mark }

// Unicode's list leaves out two blank hieroglyphs and a Khitan filler.
fn is_visible(c: Char) -> Bool {
  not (unicode.is_default_ignorable(c) or c is '\u{13441}' | '\u{13442}' | '\u{16fe4}')
}
