// The rules for text: how it's matched, when it's blank, and how it's shown.
import text_search
import unicode

// How a text is matched and counted: in lower case, with whole letters and one space between words,
// and without accents or invisible characters. If this changes, or a later library folds more
// characters, `verify` reports the older terms, and `merge` builds them again.
pub fn plain_spelling(text: Str) -> Text {
  // Nearly every text takes one of these two quicker ways.
  if is_tidy(text) {
    if text.is_ascii() { return text.lower_ascii() }
    return text_search.fold(unicode.nfc(text))
  }

  var visible = ""
  for c in text.chars {
    if not unicode.is_default_ignorable(c) { visible.push_char(c) }
  }

  // Dropping an accent can bring together two parts of a letter, or two spaces.
  unicode.words(unicode.nfc(text_search.fold(unicode.nfc(visible)))).join(" ")
}

// Whether the text is words of ordinary characters, with one space between them.
fn is_tidy(text: Str) -> Bool {
  var previous: Char = ' '
  for c in text.chars {
    if not (if c == ' ' { previous != ' ' } else { is_ordinary(c) }) { return false }
    previous = c
  }

  previous != ' '
}

// Visible ASCII and visible letters are never dropped.
fn is_ordinary(c: Char) -> Bool {
  c is '!'..='~'
    or (unicode.category(c) is :uppercase_letter | :lowercase_letter | :other_letter
      and not unicode.is_default_ignorable(c))
}

// "Blank" has the next three meanings, and each takes in more texts than the one before.

// This is for stored text, and for any value in a query. No store has ever had such a text, so a
// query can't ask for one, even in quotes.
pub fn is_only_white_space(text: Str) -> Bool { unicode.trim(text).is_empty() }

// This is for a query's value that has no quotes. It looks as if it had been left out, so it's
// refused. In quotes it's allowed, since an older store may have it.
pub fn is_only_white_space_or_zero_width(text: Str) -> Bool { text.is_blank() }

// This is for the texts of a new profile. An older store may have such a text, and still has to be
// read. Most texts are settled by their first character.
pub fn has_nothing_to_match(text: Str) -> Bool {
  not text.chars.any(c => is_ordinary(c)) and plain_spelling(text).is_empty()
}

// An id has to be shown exactly as it is, so this has to bar every character that `safe_to_print`
// replaces. It also bars the invisible ones, which nobody could copy from a result.
pub fn is_barred_from_ids(c: Char) -> Bool {
  unicode.is_default_ignorable(c)
    or unicode.category(c) is :control | :line_separator | :paragraph_separator
}

// The library also calls some private characters unsafe, since they may stand for a file name's
// bytes. Here they're only ever themselves, and an id that has one has to be shown as it is.
pub fn safe_to_print(line: Str) -> Text {
  if not line.chars.any(c => c.is_unsafe_to_print()) { return line }
  var safe = ""
  for c in line.chars {
    is_unsafe = c.is_unsafe_to_print() and unicode.category(c) != :private_use
    safe.push_char(if is_unsafe { '\u{fffd}' } else { c })
  }

  safe
}
