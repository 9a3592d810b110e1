import crc
import text_search
import unicode

fn TermRange.has(self, term: Str) -> Bool { @first <= term < @end }

fn Comparison.holds(self, left: Int, right: Int) -> Bool {
  match self {
    :at_most => left <= right
    :at_least => left >= right
    :below => left < right
    :above => left > right
    :equal => left == right
  }
}

test "a range of terms compares as the numbers do" (
  stored: u16,
  comparison: Comparison,
  asked: u16,
) {
  field = Field.length
  range = field.terms_that_are(comparison, field.number_term(asked))
  expect range.has(field.number_term(stored)) == comparison.holds(stored, asked)
}

test "a term gives back its number" {
  for number in 0..=65_535 {
    expect Field.months.number_in(Field.months.number_term(u16(number))) == u16(number)
  }
}

test "a range of terms compares as the dates do, and never is the latest" (
  stored: time.Date?,
  comparison: Comparison,
  asked: time.Date?,
) {
  field = Field.expires
  range = field.terms_that_are(comparison, field.date_term(asked))
  expect range.has(field.date_term(stored)) == comparison.holds(day_of(stored), day_of(asked))
}

fn day_of(date: time.Date?) -> Int {
  if date is some(day) { day.day_number() } else { Int.max_value() }
}

test "a field's range has its own terms and no others" (field: Field, other: Field, words: Text) {
  expect field.all_terms().has(other.words_term(words)) == (field == other)
  expect not field.all_terms().has(EntryKind.job.term())
}

test "words match whole, whatever their case and accents" {
  range = TermRange.only(Field.home_port.words_term("Göcek"))
  expect range.has(Field.home_port.words_term(" GOCEK "))
  expect not range.has(Field.home_port.words_term("Göcek Marina"))
}

// Stored terms were folded by an earlier build. If a new library fails this, searches will miss
// profiles in existing stores until they're merged, so see to that before changing the checksum.
test "the library folds every character as it did when stores were written" {
  set_time_limit(120s)
  var checksum: u32 = 0, first_checksum: u32 = 0
  for code in 0..=0x10ffff {
    character = Char.of(u32(code)) else continue
    checksum = crc.crc32c(checksum, Field.role.words_term("{character}"))
    first_term = "role={text_search.fold(unicode.trim("{character}"))}"
    first_checksum = crc.crc32c(first_checksum, first_term)
  }

  expect (first_checksum, checksum) == (2030255807, 484138784)
}
