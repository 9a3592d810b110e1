import ./profile { Label }

fn only(term: Str) -> Query { :has_term(TermRange.only(term)) }

test "not binds tighter than and, and and tighter than or" {
  expect parse("not port=a name=b or language=c")
    == :any_of([:all_of([:unless(only("port=a")), only("name=b")]), only("language=c")])
  expect parse(" port = a and(name=b or name=c) ")
    == :all_of([only("port=a"), :any_of([only("name=b"), only("name=c")])])
  expect parse(" ") == :all_of([])
}

test "a group asks for one child of its kind" {
  expect parse("job(not type=Sail)")
    == :has_child(:all_of([:unless(only("type=sail")), only("entry=job")]))
  expect parse("certificate()") == :has_child(only("entry=certificate"))
}

test "experience takes what a job group does, and then a sign and a number" {
  inside = each("", "role=chef", "not type=sail or (year<2020 and months>3)")
  :has_child(jobs) = parse("job({inside})") else panic("this is a group")
  (comparison, months, gap) = (each(Comparison.all), u16(each(0, 65_535)), each("", " "))
  expect parse("experience({inside}){gap}{comparison.sign}{gap}{months}")
    == :has_experience(jobs, Threshold { comparison, months })
}

test "a value may be any text" {
  expect parse(`name="Al ""Salty"" (Jr)"`) == only(`name=al "salty" (jr)`)
  expect parse("name=O'Néill") == only("name=o'neill")
  expect parse(`port="or"`) == only("port=or")
}

fn expect_found_in_quotes(field: Field, stored: Label) {
  condition = field.word + `="` + stored.replace(`"`, `""`) + `"`
  has_term = only(field.words_term(stored))
  if field.owner == :profile {
    expect parse(condition) == has_term
  } else {
    expect parse("{field.owner.name}({condition})")
      == :has_child(:all_of([has_term, only(field.owner.term())]))
  }
}

test "any text that can be stored can be asked for in quotes" (stored: Label) {
  for field in Field.all {
    if field.form == :words { expect_found_in_quotes(field, stored) }
  }
}

test "so can each character that can be stored by itself" {
  set_time_limit(120s)
  for code in 0..=0x10ffff {
    character = Char.of(u32(code)) else continue
    if Label.of("{character}") is some(stored) { expect_found_in_quotes(:full_name, stored) }
  }
}

fn complaint(text: Str) -> Text {
  _ = parse(text) catch e { return "{e.column}: {e.message}" }
  "none"
}

test "a field has to be in its own kind of group" {
  expect complaint("role=chef") == "1: role has to go inside job(…)"
  expect complaint("job(title=Y1)") == "5: title has to go inside certificate(…)"
  expect complaint("job(port=palma)") == "5: port has to go outside job(…)"
  expect complaint("job(certificate())") == "5: certificate(…) can't go inside job(…)"
}

test "a mistake is reported where it is" {
  expect complaint("port=a age=3").starts_with("8: expected a field: name, port,")
  expect complaint("port=a or").starts_with("10: expected a field")
  expect complaint("port>a") == "5: expected = after port"
  expect complaint("port=") == "6: expected a word, or words in quotes"
  expect complaint(`port=" "`) == "6: expected a word, or words in quotes"
  expect complaint("port=\u{200b}") == "6: this value needs straight double quotes"
  expect complaint(`port="a`) == "8: expected a closing quote"
  expect complaint("job(type=sailing)") == "10: expected sail or motor"
  expect complaint("job(length>65536)") == "12: expected a whole number up to 65535"
  expect complaint("certificate(expires<2027-02-30)").starts_with("21: expected a date")
  expect complaint("job(year=1").starts_with("11: expected")
  expect complaint("port=a)").starts_with("7: expected")
  expect complaint("(".repeat(100_000)).ends_with("the query is nested too deeply")
}

test "experience is refused inside a group, or without its sign or number" {
  for group in ["job", "certificate", "experience"] {
    expect complaint("{group}(not (experience()>1))")
      == "{group.size + 7}: experience(…) can't go inside {group}(…)"
    expect complaint("experience({group}())>1") == "12: {group}(…) can't go inside experience(…)"
  }

  expect complaint("experience(port=palma)>1") == "12: port has to go outside experience(…)"
  expect complaint("experience(title=Y1)>1") == "12: title has to go inside certificate(…)"
  expect complaint("experience(role=chef,)>1") == "17: this value needs straight double quotes"
  expect complaint("experience>1").starts_with("11: expected")
  for rest in ["", "36", "job()", "!=3"] {
    expect complaint("experience() {rest}")
      == "14: expected <= or >= or < or > or = after experience(…)"
  }

  for rest in ["", "65536", "-1", "+1", "1.5", "1,000", "3y", "or job()", "=3"] {
    expect complaint("experience()>= {rest}") == "16: expected a whole number up to 65535"
  }
}

test "a rank takes what a job group does" {
  inside = each("", "role=chef", "not type=sail or (year<2020 and months>3)")
  expect parse("job({inside})") == :has_child(parse_rank(" experience ({inside}) "))
}

fn rank_complaint(text: Str) -> Text {
  _ = parse_rank(text) catch e { return "{e.column}: {e.message}" }
  "none"
}

test "a rank is exactly one sum, with no sign or number" {
  for text in ["", "job()", "months", "(experience())", "not experience()", "experiences()"] {
    expect rank_complaint(" {text}") == "2: expected experience(…)"
  }

  for rest in [">=36", "=", "36", "experience()", "or experience()", "port=palma", ")"] {
    expect rank_complaint("experience() {rest}").starts_with("14: expected the end")
  }

  expect rank_complaint("experience").starts_with("11: expected")
  expect rank_complaint("experience(year=1").starts_with("18: expected")
}

test "a rank is refused for the same mistakes as a query" {
  inside = each("role=chef,", "port=palma", "job()", "experience()>1", "months>65536", "age=3")
  expect rank_complaint("experience({inside})") == complaint("experience({inside})>0")
  expect rank_complaint("experience({inside})") != "none"
}

test "a rank nests less than 1,000 deep, as a query does" {
  depth = each(999, 1000, 100_000)
  text = "experience" + "(".repeat(depth) + "year=1" + ")".repeat(depth)
  expect rank_complaint(text).ends_with(if depth < 1000 { "none" } else { "nested too deeply" })
}

test "text that's nested too deeply is refused at an exact column" {
  (depth, rest, expected) = each(
    (1000, "", "1011: the query is nested too deeply"),
    (1000, " x", "2018: expected the end"),
    (1001, "", "1012: the query is nested too deeply"),
    (1001, " x", "1012: the query is nested too deeply"),
  )

  text = "experience" + "(".repeat(depth) + "year=1" + ")".repeat(depth) + rest
  expect rank_complaint(text) == expected
  expect complaint("{text}>0") == "1011: the query is nested too deeply"
}

test "conditions side by side don't add to the depth" {
  years = "(year=1) ".repeat(2000)
  expect (complaint("job({years})"), rank_complaint("experience({years})")) == ("none", "none")
}

// What a value without quotes is made of, and where in one each piece is taken for a slip.
type Slip = anywhere | at_start | alone | nowhere

table Piece    | text: Str | slip: Slip {
  letter       | "é"       | :nowhere
  digit        | "5"       | :nowhere
  sail         | "sail"    | :nowhere
  for_life     | "never"   | :nowhere
  capitals     | "OR"      | :nowhere
  other_marks  | "-./+?«"  | :nowhere
  comma        | ","       | :anywhere
  semicolon    | ";"       | :anywhere
  bar          | "|"       | :anywhere
  ampersand    | "&"       | :anywhere
  star         | "*"       | :anywhere
  left_double  | "“"       | :anywhere
  right_double | "”"       | :anywhere
  apostrophe   | "'"       | :at_start
  left_single  | "‘"       | :at_start
  right_single | "’"       | :at_start
  and_word     | "and"     | :alone
  or_word      | "or"      | :alone
  not_word     | "not"     | :alone
}

// Returns what goes before and after a value of this field, at several depths.
fn surroundings(field: Field) -> List<(Text, Text)> {
  group = if field.owner == :profile { "(" } else { "{field.owner.name}(" }
  sign = if field.form.is_ordered { ">=" } else { "=" }
  var found: List<(Text, Text)> = [
    ("{group}{field.word}=", ")"),
    ("name=zoë or not ({group}not {field.word} {sign} ", " ) job())"),
  ]

  if field.owner == :profile { found.push(("{field.word}=", "")) }
  found
}

fn expect_refused_or_as_quoted(field: Field, pieces: [Piece]) {
  value = pieces.map(piece => piece.text).join("")
  is_slip = pieces.any(piece => piece.slip == :anywhere)
    or pieces[0].slip == :at_start
    or (pieces is [piece] and piece.slip == :alone)

  for (before, after) in surroundings(field) {
    (bare, quoted) = ("{before}{value}{after}", "{before}\"{value}\"{after}")
    column = before.char_count() + 1
    if field.form == :words and is_slip {
      expect (bare, complaint(bare)) == (bare, "{column}: this value needs straight double quotes")
      expect parse(quoted) succeeds
    } else if field.form != :words and (is_slip or complaint(quoted) != "none") {
      expect (bare, complaint(bare)) == (bare, "{column}: expected {field.form.description}")
    } else {
      expect parse(bare) == parse(quoted)
    }
  }
}

test "a value without quotes is refused if it looks like a slip, or else means what it says" {
  field = each(Field.all)
  for first in Piece.all {
    expect_refused_or_as_quoted(field, [first])
    for second in Piece.all {
      expect_refused_or_as_quoted(field, [first, second])
      expect_refused_or_as_quoted(field, [first, second, :letter])
    }
  }
}
