import sim
import ./terms { Field }

fn counted_as(words: Str) -> Text { Field.role.value_in(Field.role.words_term(words)) }

// How a count shows each letter, and two other ways to write it.
table Letter | counted: Str     | one_way: Str               | another: Str {
  e          | "e"              | "É"                        | "e\u{301}"
  short_i    | "й"              | "Й"                        | "и\u{306}"
  kim        | "김"             | "\u{1100}\u{1175}\u{11b7}" | "기\u{11b7}"
  shi        | "シ"             | "シ\u{301}"                | "シ\u{fe00}"
  ji         | "ジ"             | "\u{30b7}\u{3099}"         | "\u{30b7}\u{301}\u{3099}"
  bu         | "부"             | "\u{1107}\u{116e}"         | "\u{1107}\u{301}\u{116e}"
  ko         | "\u{b95}\u{bca}" | "\u{b95}\u{bc6}\u{bbe}"    | "\u{b95}\u{bc6}\u{200c}\u{bbe}"
  apostrophe | "'"              | "’"                        | "‘"
}

const invisibles: List<Text> = [
  "",
  "",
  "\u{ad}",
  "\u{34f}",
  "\u{200b}",
  "\u{200e}",
  "\u{3164}",
  "\u{feff}",
  "\u{e0041}",
]

const spaces: List<Text> = [" ", " ", "\u{85}", "\u{a0}", "\u{2009}", "\u{2028}", "\u{3000}"]

fn some_spaces(at_least: Size) -> Text {
  List.filled_by(at_least + Sim.below(3), _ => sim.one_of(spaces)).join("")
}

fn Letter.spelled_somehow(self) -> Text { [@counted, @one_way, @another][Sim.below(3)] }

test "words are counted as they read, however they're pasted" (
  words: List<(Letter, List<Letter>)>,
) {
  var spelled = some_spaces(0), read_as = List<Text>()
  for (first, others) in words {
    letters = List.filled(1, first) + others
    if not read_as.is_empty() { spelled += some_spaces(1) }
    spelled += letters.map(letter => letter.spelled_somehow()).join("")
    read_as.push(letters.map(letter => letter.counted).join(""))
  }

  spelled += some_spaces(0)
  hidden = spelled.char_list().map(c => "{c}{sim.one_of(invisibles)}").join("")
  expect counted_as(spelled) == read_as.join(" ")
  expect counted_as(sim.one_of(invisibles) + hidden) == read_as.join(" ")
}

test "every invisible character, space and letter in parts reads as it looks" {
  set_time_limit(120s)
  for code in 0..=0x10ffff {
    c = Char.of(u32(code)) else continue
    if unicode.is_default_ignorable(c) {
      expect counted_as("{c} a{c}b {c} \u{1107}{c}\u{116e} {c}") == "ab 부"
    } else if c.is_space() {
      expect counted_as("{c}a{c}b{c}{c}c{c}") == "a b c"
    } else if unicode.category(c) is not :unassigned | :private_use {
      expect counted_as(unicode.nfd("{c}")) == counted_as("{c}")
      expect counted_as("{c} \u{1100}{c}\u{1175}") == counted_as("{c}  \u{1100}{c}\u{1175}")
    }
  }
}

test "a counted value finds what was counted under it" (words: Text) {
  expect counted_as(counted_as(words)) == counted_as(words)
}

test "a character is blank exactly if it would be counted under an empty value" {
  set_time_limit(120s)
  for code in 0..=0x10ffff {
    c = Char.of(u32(code)) else continue
    expect has_nothing_to_match("{c}") == counted_as("{c}").is_empty()
  }
}

test "a few characters keep a mark that's an accent elsewhere" {
  expect ["é", "ё", "е\u{308}", "ў"].map(text => counted_as(text)) == ["e", "е", "е", "у"]
  expect ["й", "и\u{306}", "=\u{338}"].map(text => counted_as(text)) == ["й", "й", "≠"]
}

test "an accent by itself leaves no extra space" {
  expect counted_as("\u{301} a \u{301} b \u{301}") == "a b"
}

// So an older store finds every value whose matching hasn't changed, without a merge.
test "a whole and visible character has the term that the first stores gave it" {
  set_time_limit(120s)
  for code in 0..=0x10ffff {
    c = Char.of(u32(code)) else continue
    words = "Ö{c} {c}b"
    if not unicode.is_default_ignorable(c) and not c.is_space() and unicode.nfc(words) == words {
      expect counted_as(words) == text_search.fold(words)
    }
  }
}

test "each meaning of blank takes in the one before it" {
  set_time_limit(120s)
  for code in 0..=0x10ffff {
    text = "{Char.of(u32(code)) else continue}"
    if is_only_white_space(text) { expect is_only_white_space_or_zero_width(text) }
    if is_only_white_space_or_zero_width(text) { expect has_nothing_to_match(text) }
  }
}

test "any character that an id may have is printed as it is" {
  set_time_limit(120s)
  for code in 0..=0x10ffff {
    c = Char.of(u32(code)) else continue
    if not is_barred_from_ids(c) { expect safe_to_print("{c}") == "{c}" }
  }
}
