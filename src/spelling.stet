// Tells when two names are the same to a reader, though they were typed differently.
import unicode

// The key is a name's words, whatever spaces, punctuation and symbols are between or around them.
// It ignores case and invisible characters. Accents count.
pub fn spelling_key(name: Str) -> Text {
  // Gaps are found both before and after NFKC, which turns ™ into letters, and ŉ into a mark and n.
  var spaced = ""
  for char in without_invisibles(name).chars {
    spaced.push_char(if is_gap(char) { ' ' } else { char })
  }

  // I is the capital of ı in Turkish and of i elsewhere, so all of i, I, ı and İ have to match.
  join_words(unicode.name_key(unicode.nfkc(spaced)).replace("ı", "i").replace("i\u{307}", "i"))
}

pub fn without_invisibles(text: Str) -> Text {
  var visible = ""
  for char in text.chars {
    if not unicode.is_default_ignorable(char) { visible.push_char(char) }
  }

  visible
}

// Puts one space in each gap between words, and none at either end.
fn join_words(text: Str) -> Text {
  var joined = "", is_in_gap = true
  for char in text.chars {
    // An accent that's on no letter is part of the gap, as when ≠ is saved in two pieces.
    if is_gap(char) or (is_in_gap and is_accent(char)) {
      is_in_gap = true
      continue
    }

    if is_in_gap and not joined.is_empty() { joined.push(' ') }
    joined.push_char(char)
    is_in_gap = false
  }

  joined
}

// Unicode calls U+02BB and U+02BC letters, but they're typed as apostrophes.
fn is_gap(char: Char) -> Bool {
  char.is_space() or unicode.is_punctuation_or_symbol(char) or char is '\u{2bb}' | '\u{2bc}'
}

fn is_accent(char: Char) -> Bool {
  unicode.category(char) is :nonspacing_mark | :spacing_mark | :enclosing_mark
}
