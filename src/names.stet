// When two names count as the same, whether they're people's or departments'.
import unicode

pub fn are_same(a: Str, b: Str) -> Bool {
  claim if a == b { result }

  words_of(a) == words_of(b)
}

// What a reader would tell two names apart by, which isn't case, spacing or what's invisible.
fn words_of(name: Str) -> List<Text> {
  visible = unicode.split_where(name, unicode.is_default_ignorable).join("")
  unicode.words(visible).map(word => unicode.name_key(word))
}
