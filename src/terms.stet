// The fields that can be searched, and how their values are spelled as terms.
//
// A term is text such as `role=chef` or `length=00056`. The terms of one field sort together, and
// in the order of their values, so every comparison is one range of terms.
import time
import ./text_rules { plain_spelling }

pub type EntryKind = profile | job | certificate

pub table Form | is_ordered: Bool | description: Str {
  words        | false            | "a word, or words in quotes"
  yacht_type   | false            | "sail or motor"
  number       | true             | "a whole number up to 65535"
  date         | true             | "a date such as 2027-06-30, or never"
}

pub table Field | word: Str  | owner: EntryKind | form: Form {
  full_name     | "name"     | :profile         | :words
  home_port     | "port"     | :profile         | :words
  language      | "language" | :profile         | :words
  role          | "role"     | :job             | :words
  yacht         | "yacht"    | :job             | :words
  yacht_type    | "type"     | :job             | :yacht_type
  length        | "length"   | :job             | :number
  year          | "year"     | :job             | :number
  months        | "months"   | :job             | :number
  title         | "title"    | :certificate     | :words
  issuer        | "issuer"   | :certificate     | :words
  expires       | "expires"  | :certificate     | :date
}

pub fn Field.words_term(self, words: Str) -> Text { "{@word}={plain_spelling(words)}" }

pub fn Field.number_term(self, number: u16) -> Text { "{@word}={Int(number).zero_pad(5)}" }

// `never` sorts after every date.
pub fn Field.date_term(self, date: time.Date?) -> Text {
  if date is some(day) { "{@word}={day}" } else { "{@word}=never" }
}

pub fn Field.value_in(self, term: Str) -> Str { term.trim_prefix("{@word}=") }

// Returns the number that `number_term` was given.
pub fn Field.number_in(self, term: Str) -> u16? { u16.of(try @value_in(term).to_int()) }

// Every job and certificate has this term, which tells them apart among a profile's children.
pub fn EntryKind.term(self) -> Text { "entry={@name}" }

// The terms from `first` up to `end`, which isn't included.
pub data TermRange { first: Text, end: Text }

pub spec fn TermRange.covers(self, term: Text) -> Bool { @first <= term < @end }

pub fn TermRange.only(term: Str) -> TermRange { TermRange { first: term, end: just_after(term) } }

// `>` is the character after `=`.
pub fn Field.all_terms(self) -> TermRange { TermRange { first: "{@word}=", end: "{@word}>" } }

// A sign comes before any shorter one that it starts with, since a parser tries them in order.
pub table Comparison | sign: Str {
  at_most            | "<="
  at_least           | ">="
  below              | "<"
  above              | ">"
  equal              | "="
}

pub fn Field.terms_that_are(self, comparison: Comparison, term: Str) -> TermRange {
  match comparison {
    :at_most => TermRange { ..@all_terms(), end: just_after(term) }
    :at_least => TermRange { ..@all_terms(), first: term }
    :below => TermRange { ..@all_terms(), end: term }
    :above => TermRange { ..@all_terms(), first: just_after(term) }
    :equal => TermRange.only(term)
  }
}

// Nothing sorts between `text` and the result.
pub fn just_after(text: Str) -> Text { "{text}\0" }
