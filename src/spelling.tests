import unicode

// In each of these, all the spellings look the same in a spreadsheet, or differ only in case or in
// what fills a gap.
// No spelling in one could be taken for a spelling in another.
const letters: List<List<Text>> = [
  ["a", "A", "\u{ff41}"],
  ["e", "E"],
  ["é", "É", "e\u{301}", "E\u{200d}\u{301}"],
  ["i", "I", "ı", "İ", "I\u{307}"],
  ["ş", "Ş", "s\u{327}"],
  ["σ", "ς", "Σ"],
  ["1", "\u{ff11}"],
  ["a b", "A  B", "a\u{a0}b", "a \u{200b} b", "a'b", "a. - b", "a\u{b4}b"],
  ["ab", "a\u{ad}b", "\u{feff}AB\u{2060}"],
  ["o'", "O\u{2018}", "o\u{2019}", "o\u{2bc}", "o-", "O\u{2010}", "o\u{2011}", "o\u{2013}", "o "],
]

// Each pair picks a letter, and one of its spellings.
fn typed(picks: [(u8, u8)]) -> Text {
  picks
    .map(((letter, spelling)) => {
      spellings = letters[Int(letter) % letters.size]
      spellings[Int(spelling) % spellings.size][..]
    })
    .join("")
}

test "a name is one person however it's typed" (picks: List<(u8, u8)>) {
  expect spelling_key(typed(picks)) == spelling_key(typed(picks.map(pick => (pick.0, u8(0)))))
}

test "names that differ in a letter, an accent or a gap are two people" (
  before: List<(u8, u8)>,
  one: (u8, u8),
  other: (u8, u8),
  after: List<(u8, u8)>,
) {
  is_same =
    spelling_key(typed(before + [one] + after)) == spelling_key(typed(before + [other] + after))
  expect is_same == (Int(one.0) % letters.size == Int(other.0) % letters.size)
}

test "no space, invisible character or change of case in all of Unicode makes a second person" {
  for code in 0..=0x10ffff {
    char = Char.of(u32(code)) else continue
    if char.is_space() {
      expect spelling_key("{char}bo {char}lee{char}") == spelling_key("bo lee")
    }

    if unicode.is_default_ignorable(char) { expect spelling_key("b{char}o") == spelling_key("bo") }
    for other in [unicode.upper_char(char), unicode.lower_char(char)] {
      if other != char { expect spelling_key("{char}") == spelling_key("{other}") }
    }
  }
}

test "each mark in all of Unicode is a gap, in any normal form, and no letter or digit is" {
  for code in 0..=0x10ffff {
    char = Char.of(u32(code)) else continue
    label = unicode.category(char).label
    if label.starts_with("P") or label.starts_with("S") or code is 0x2bb | 0x2bc {
      for mark in ["{char}", unicode.nfd("{char}")] {
        expect spelling_key("o{mark}neil") == spelling_key("o'neil")
        expect spelling_key("{mark}o {mark}-neil{mark}") == spelling_key("o'neil")
      }
    } else if label is "Lu" | "Ll" | "Lt" | "Nd" {
      expect spelling_key("o{char}neil") != spelling_key("o'neil")
    }
  }
}

// Some systems save an acute accent that stands alone as a space with that accent on it.
expect spelling_key("O \u{301}Neil") == spelling_key("O\u{b4}Neil")
