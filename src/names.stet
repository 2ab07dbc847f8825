// What will do as a name or a title, and when two names count as the same, whether they're people's
// or departments'.
import unicode

pub fn are_same(a: Str, b: Str) -> Bool {
  claim if a == b { result }

  words_of(a) == words_of(b)
}

// What a reader would tell two names apart by, which isn't case, spacing or what's invisible.
fn words_of(name: Str) -> List<Text> {
  visible = unicode.split_where(name, unicode.is_default_ignorable).join("")
  unicode.words(visible).map(word => unicode.name_key(word))
}

pub fn is_legible(text: Str) -> Bool {
  not text.chars.any(c => is_control(c))
    and text.chars.any(c => is_letter_or_number(c) and is_visible(c))
}

// This includes Unicode's Bidi_Control characters, which set the direction of text.
fn is_control(c: Char) -> Bool {
  unicode.category(c) is :control
    or c is '\u{61c}' | '\u{200e}' | '\u{200f}' | '\u{202a}'..='\u{202e}' | '\u{2066}'..='\u{2069}'
}

// Ethiopic numerals aren't digits, but other numbers.
fn is_letter_or_number(c: Char) -> Bool {
  unicode.is_letter(c) or unicode.category(c) is :decimal_number | :letter_number | :other_number
}

// Unicode's list leaves out two blank hieroglyphs and a Khitan filler.
fn is_visible(c: Char) -> Bool {
  not (unicode.is_default_ignorable(c) or c is '\u{13441}' | '\u{13442}' | '\u{16fe4}')
}
