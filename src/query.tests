fn only(term: Str) -> Query { :has_term(TermRange.only(term)) }

test "not binds tighter than and, and and tighter than or" {
  expect parse("not port=a name=b or language=c")
    == :any_of([:all_of([:unless(only("port=a")), only("name=b")]), only("language=c")])
  expect parse(" port = a and(name=b or name=c) ")
    == :all_of([only("port=a"), :any_of([only("name=b"), only("name=c")])])
  expect parse(" ") == :all_of([])
}

test "a group asks for one child of its kind" {
  expect parse("job(not type=Sail)")
    == :has_child(:all_of([:unless(only("type=sail")), only("entry=job")]))
  expect parse("certificate()") == :has_child(only("entry=certificate"))
}

test "a value may be any text" {
  expect parse(`name="Al ""Salty"" (Jr)"`) == only(`name=al "salty" (jr)`)
  expect parse("name=O'Néill") == only("name=o'neill")
  expect parse("port=or") == only("port=or")
}

fn complaint(text: Str) -> Text {
  _ = parse(text) catch e { return "{e.column}: {e.message}" }
  "none"
}

test "a field has to be in its own kind of group" {
  expect complaint("role=chef") == "1: role has to go inside job(…)"
  expect complaint("job(title=Y1)") == "5: title has to go inside certificate(…)"
  expect complaint("job(port=palma)") == "5: port has to go outside job(…)"
  expect complaint("job(certificate())") == "5: certificate(…) can't go inside job(…)"
}

test "a mistake is reported where it is" {
  expect complaint("port=a age=3").starts_with("8: expected a field: name, port,")
  expect complaint("port=a or").starts_with("10: expected a field")
  expect complaint("port>a") == "5: expected = after port"
  expect complaint("port=") == "6: expected a word, or words in quotes"
  expect complaint(`port="a`) == "8: expected a closing quote"
  expect complaint("job(type=sailing)") == "10: expected sail or motor"
  expect complaint("job(length>65536)") == "12: expected a whole number up to 65535"
  expect complaint("certificate(expires<2027-02-30)").starts_with("21: expected a date")
  expect complaint("job(year=1").starts_with("11: expected")
  expect complaint("port=a)").starts_with("7: expected")
  expect complaint("(".repeat(100_000)).ends_with("the query is nested too deeply")
}
