// Parses a search, such as `job(role="chief engineer" type=sail length>=50) not port=antibes`.
//
//     query   = [any_of]
//     any_of  = all_of {"or" all_of}
//     all_of  = factor {["and"] factor}
//     factor  = "not" factor | "(" any_of ")" | ("job" | "certificate") "(" [any_of] ")"
//             | "experience" "(" [any_of] ")" sign value | field sign value
import scan { Scanner }
import time
import ./matching { Condition, Threshold }
import ./profile { YachtType }
import ./terms { Comparison, EntryKind, Field, Form, TermRange }
import ./text_rules { is_only_white_space, is_only_white_space_or_zero_width }

pub type Query = Condition<TermRange>

pub spec fn has_a_sum(query: Query) -> Bool {
  match query {
    :has_term(_) => false
    :all_of(parts) | :any_of(parts) => any part in parts { has_a_sum(part) }
    :unless(inner) | :has_child(inner) => has_a_sum(inner)
    :has_experience(_, _) => true
  }
}

pub fn asks_for_experience(query: Query) -> Bool {
  claim result == has_a_sum(query)

  match query {
    :has_term(_) => false
    :all_of(parts) | :any_of(parts) => parts.any(part => asks_for_experience(part))
    :unless(inner) | :has_child(inner) => asks_for_experience(inner)
    :has_experience(_, _) => true
  }
}

const name_bytes = ascii_set_where(c => c is 'a'..='z' | 'A'..='Z' | '0'..='9' | '_')

// Where a condition stands, and the kind of entry that it's about there.
table Scope   | kind: EntryKind {
  top         | :profile
  job         | :job
  certificate | :certificate
  experience  | :job
}

const depth_limit = 1000  // This keeps a query from overflowing the stack.
const too_deep = "the query is nested too deeply"

type Parser {
  input: Scanner,
  depth: Size = 0,               // how many factors are open
  first_at_limit: Size? = none,  // the offset of the first factor that took the last level
}

// An empty query matches everyone.
pub fn parse(text: Str) -> Query {
  var parser = Parser { input: scan.new(text) }
  if parser.input.skip_to_token() is none { return :all_of([]) }
  query = parser.any_of(:top)
  parser.input.expect_end()
  query
}

// Parses one `experience(…)` with no sign or number, and returns what a job has to meet.
pub fn parse_rank(text: Str) -> Query {
  var input = scan.new(text)
  if not input.eat_keyword("experience", name_bytes) { fail input.error("expected experience(…)") }
  var parser = Parser { input }
  group = parser.group(:experience)
  parser.input.expect_end()

  // In a query, the `experience(…)` would take a level itself. A rank has to leave room for that.
  if parser.first_at_limit is some(offset) { fail parser.input.error_at(offset, too_deep) }
  group
}

fn Parser.any_of(edit self, scope: Scope) -> Query {
  var parts: List<Query> = [@all_of(scope)]
  while @input.eat_keyword("or", name_bytes) { parts.push(@all_of(scope)) }
  if parts.size == 1 { parts.remove(0) } else { :any_of(parts) }
}

fn Parser.all_of(edit self, scope: Scope) -> Query {
  var parts: List<Query> = [@nested_factor(scope)]
  while @input.eat_keyword("and", name_bytes) or is_at_factor(@input) {
    parts.push(@nested_factor(scope))
  }

  if parts.size == 1 { parts.remove(0) } else { :all_of(parts) }
}

fn is_at_factor(input: Scanner) -> Bool {
  var ahead = copy input
  ahead.skip_to_token() is some(next) and next != ')' and not ahead.eat_keyword("or", name_bytes)
}

fn Parser.nested_factor(edit self, scope: Scope) -> Query {
  if @depth == depth_limit { fail @input.error(too_deep) }
  @depth += 1
  if @depth == depth_limit and @first_at_limit is none { @first_at_limit = @input.offset() }
  factor = @factor(scope)
  @depth -= 1
  factor
}

fn Parser.factor(edit self, scope: Scope) -> Query {
  if @input.eat_token("(") {
    inner = @any_of(scope)
    @input.expect_token(")")
    return inner
  }

  word = @input.eat_word(name_bytes)
  start = @input.offset() - word.size
  if word == "not" { return :unless(@nested_factor(scope)) }
  if Scope.from_name(word) is some(group) and group != :top {
    if scope != :top {
      fail @input.error_at(start, "{word}(…) can't go inside {scope.name}(…)")
    }

    inner = @group(group)
    if group == :experience { return :has_experience(inner, parse_threshold(edit @input)) }
    return :has_child(inner)
  }

  field = Field.all.first_where(field => field.word == word) else fail @input.error_at(
    start,
    "expected a field: {Field.all.map(field => field.word).join(", ")}",
  )

  // A job's field is never searched by itself, so nobody gets a flat search by accident.
  if field.owner != scope.kind { fail @input.error_at(start, misplaced(field, scope)) }
  parse_comparison(edit @input, field)
}

fn misplaced(field: Field, scope: Scope) -> Text {
  if field.owner == :profile { return "{field.word} has to go outside {scope.name}(…)" }
  "{field.word} has to go inside {field.owner.name}(…)"
}

// Returns what a job or a certificate has to meet.
fn Parser.group(edit self, group: Scope) -> Query {
  @input.expect_token("(")
  is_of_kind: Query = :has_term(TermRange.only(group.kind.term()))
  if @input.eat_token(")") { return is_of_kind }
  inner = @any_of(group)
  @input.expect_token(")")
  :all_of([inner, is_of_kind])
}

fn parse_threshold(edit input: Scanner) -> Threshold {
  comparison = parse_sign(edit input, :number, "experience(…)")
  _ = input.skip_to_token()
  start = input.offset()
  months = number_for(parse_value(edit input))
    else fail input.error_at(start, "expected {Form.number.description}")
  Threshold { comparison, months }
}

fn parse_comparison(edit input: Scanner, field: Field) -> Query {
  comparison = parse_sign(edit input, field.form, field.word)
  _ = input.skip_to_token()
  start = input.offset()
  is_quoted = input.peek() == '"'
  value = parse_value(edit input)
  term = term_for(field, value) else fail input.error_at(start, "expected {field.form.description}")

  // Only a text field gets this far with such a value. Quotes wouldn't help any other.
  if not is_quoted and looks_mistyped(value) {
    fail input.error_at(start, "this value needs straight double quotes")
  }

  :has_term(field.terms_that_are(comparison, term))
}

// A list, a wildcard, the wrong quotes or a missing value would otherwise just find nobody.
fn looks_mistyped(value: Str) -> Bool {
  value.chars.any(c => c is ',' | ';' | '|' | '&' | '*' | '“' | '”')
    or value.chars.first() is some('\'' | '‘' | '’')
    or value is "and" | "or" | "not"
    or is_only_white_space_or_zero_width(value)
}

fn parse_sign(edit input: Scanner, form: Form, subject: Str) -> Comparison {
  allowed = Comparison.all.filter(comparison => comparison == :equal or form.is_ordered)
  for comparison in allowed {
    if input.eat_token(comparison.sign) { return comparison }
  }

  fail input.error("expected {allowed.map(each => each.sign).join(" or ")} after {subject}")
}

// Inside quotes, two quotes stand for one.
fn parse_value(edit input: Scanner) -> Text {
  if not input.eat(`"`) {
    return input.eat_chars_while(
      c => not c.is_space() and c is not '(' | ')' | '"' | '<' | '=' | '>'
    )
  }

  var value = ""
  loop {
    value += input.eat_until('"')
    if not input.eat(`"`) { fail input.error("expected a closing quote") }
    if not input.eat(`"`) { return value }
    value += `"`
  }
}

fn term_for(field: Field, value: Str) -> Text? {
  match field.form {
    :words => if is_only_white_space(value) { none } else { field.words_term(value) }
    :yacht_type => field.words_term((try YachtType.from_name(value.lower_ascii())).name)
    :number => field.number_term(try number_for(value))
    :date if value == "never" => field.date_term(none)
    :date => field.date_term(try time.Date.parse(value))
  }
}

fn number_for(value: Str) -> u16? { u16.of(try value.to_u64()) }
