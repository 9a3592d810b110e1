// Counts the candidates by language or home port.
part of search

fn Matches.count_by(self, field: Field, edit tally: Map<Text, Size>) {
  for (term, list) in @segment.terms_in(field.all_terms()) {
    candidates = list.count_among(@hits)
    if candidates > 0 { tally.get_or_insert(field.value_in(term), 0) += candidates }
  }
}

fn commonest_first(tally: Map<Text, Size>) -> List<Count> {
  counts = tally.map((value, candidates) => Count { value, candidates })
  counts.sorted_by(count => (-count.candidates, count.value[..]))
}
