// Tells when two names are the same to a reader, though they were typed differently.
import unicode

// The key ignores case, invisible characters, the kind and number of spaces between words, and the
// kind of apostrophe or hyphen. Accents count.
pub fn spelling_key(name: Str) -> Text {
  var visible = ""
  for char in without_invisibles(name).chars { visible.push_char(plain_punctuation(char)) }

  // I is the capital of ı in Turkish and of i elsewhere, so all of i, I, ı and İ have to match.
  folded = unicode.name_key(unicode.nfkc(visible)).replace("ı", "i").replace("i\u{307}", "i")
  unicode.words(folded).join(" ")
}

pub fn without_invisibles(text: Str) -> Text {
  var visible = ""
  for char in text.chars {
    if not unicode.is_default_ignorable(char) { visible.push_char(char) }
  }

  visible
}

fn plain_punctuation(char: Char) -> Char {
  match char {
    '\u{2018}' | '\u{2019}' | '\u{2bc}' => '\''
    '\u{2010}'..='\u{2015}' => '-'
    else => char
  }
}
